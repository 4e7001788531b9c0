// What a survey gives the designer: a colored model, and a few lines of text.
import ./classes { Class }
import ./mesh { Triangle, Vector }
import ./survey { Survey }

const piece_size = 1 << 16

// Rounding first keeps a tiny negative number from printing as -0.000.
fn fixed(number: F64, places: Int) -> Text {
  require 0 <= places <= 15

  (number.round_to(places) + 0.0).to_fixed(places)
}

fn direction_text(direction: Vector) -> Text {
  "{fixed(direction.x, 6)},{fixed(direction.y, 6)},{fixed(direction.z, 6)}"
}

pub fn report(triangles: [Triangle], survey: Survey) -> Text {
  require survey.classes.size == triangles.size

  search = survey.search
  fit = search.best.fit
  var text = """
    Direction   {direction_text(search.direction())}
    Tilt        {fixed(search.best.tilt.degrees, 2)}° of {search.cone.max_tilt}° permitted
    Overhang    {fixed(fit.overhang, 3)} mm²·° ({fixed(search.tried[0].fit.overhang, 3)} with no tilt)
    Least lean  {fixed(fit.least_lean, 2)}°
    Tried       {search.tried.size.with_noun("direction", "directions")}

    Class            Color    Triangles         mm²

    """

  var counts = List.filled(Class.all.size, 0), areas = List.filled(Class.all.size, 0.0)
  for i, class in survey.classes {
    counts[Int(class)] += 1
    areas[Int(class)] += triangles[i].area()
  }

  for i, class in Class.all {
    count = counts[i].with_commas().pad_start(11)
    text.add("{class.label.pad_end(16)} {class.color.pad_end(6)} {count} ")
    text.add("{fixed(areas[i], 2).pad_start(11)}\n")
  }

  text
}

pub fn warning(survey: Survey) -> Text? {
  if survey.stray_area == 0.0 { return none }
  "{fixed(survey.stray_area, 2)} mm² of the surface above the rim is far outside it, and was counted. "
    + "Trim off other teeth and gum, and check that the rim belongs to this mesh."
}

fn model_header(size: Size, direction: Vector) -> Text {
  """
    ply
    format binary_little_endian 1.0
    comment crownseat direction {direction_text(direction)}
    element vertex {3 * size}
    property float x
    property float y
    property float z
    property uchar red
    property uchar green
    property uchar blue
    element face {size}
    property list uchar uint vertex_indices
    end_header

    """
}

// Writes a binary PLY file, a piece at a time. Many viewers only show the colors of vertices, so
// each triangle has three of its own, and the colors stay crisp.
pub fn write_model<E>(triangles: [Triangle], survey: Survey, add: fn([u8]) fails E) {
  require survey.classes.size == triangles.size

  var piece = model_header(triangles.size, survey.search.direction()).into_bytes()
  for i, triangle in triangles {
    for corner in triangle.corners() {
      mesh.put_point(edit piece, corner)
      piece.extend(survey.classes[i].rgb)
    }

    flush_if_full(edit piece, add)
  }

  for i in 0..triangles.size {
    piece.push(3)
    for corner in 0..3 { piece.put_le32(u32(3 * i + corner)) }
    flush_if_full(edit piece, add)
  }

  add(piece)
}

fn flush_if_full<E>(edit piece: List<u8>, add: fn([u8]) fails E) {
  if piece.size < piece_size { return }
  add(piece)
  piece.clear()
}
