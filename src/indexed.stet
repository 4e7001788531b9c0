// The vertices of an OBJ or PLY file, in pages that different cores can fill.
import ./batch { Batch }
import ./mesh { Point, Triangle }

pub const page_size = 1 << 13

// The indexes of a triangle's corners, counting from 0.
pub type Face = [u32; 3]

pub type Vertices { pages: List<List<Point>>, pub readonly size: Size }

pub fn Vertices.new(take pages: List<List<Point>>) -> Vertices {
  require pages.first_items(max(pages.size - 1, 0)).all(page => page.size == page_size)

  Vertices { size: pages.sum(page => page.size), pages }
}

inline fn Vertices.at(self, index: u32) -> Point { @pages[index / page_size][index % page_size] }

pub fn Vertices.batch_of(self, faces: [Face]) -> Batch {
  Batch.filled_by(faces.size, i => {
    Triangle { a: @at(faces[i][0]), b: @at(faces[i][1]), c: @at(faces[i][2]) }
  })
}
