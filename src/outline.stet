// What the rim encloses, seen from above.
import ./frame { Frame }
import ./mesh { Vector }
import ./rim { Rim }

const row_count = 256

// `across` is measured in rows, and each row has the places `along` it at which the rim crosses.
pub type Outline { center: Vector, along: Vector, across: Vector, rows: List<List<F64>> }

pub fn Outline.new(rim: Rim) -> Outline {
  Frame { east, north, .. } = Frame(rim.up)
  (along, across) = (east, north * (F64(row_count / 2) / rim.radius))
  places =
    rim.points().map(point => ((point - rim.center).dot(along), (point - rim.center).dot(across)))
  rows = List.filled_by(row_count, row => {
    y = F64(row - row_count / 2) + 0.5
    var crossings = List<F64>(), before = places[places.size - 1]
    for after in places {
      if (before.1 < y) != (after.1 < y) {
        crossings.push(before.0 + (after.0 - before.0) * (y - before.1) / (after.1 - before.1))
      }

      before = after
    }

    crossings
  })

  Outline { center: rim.center, along, across, rows }
}

pub inline fn Outline.has(self, point: Vector) -> Bool {
  offset = point - @center
  row = (offset.dot(@across) + F64(row_count / 2)).floor().to_int(0, row_count - 1)
    else return false
  x = offset.dot(@along)
  @rows[row].count(crossing => crossing < x) % 2 == 1
}
