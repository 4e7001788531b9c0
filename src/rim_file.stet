// A rim file has one point on each line, as x, y and z with spaces or commas between them. It may
// be wrapped in the BEGIN and END lines of a dental .pts file.
import ./mesh { Point }
import ./reading { Problem }

type Stage = bare | begun | ended

pub fn read(text: [u8]) -> List<Point> {
  var points = List<Point>(), stage = Stage.bare
  reading.each_line(text.replace(",", " "), words => {
    // A wrapper's line may name the tooth, but a longer one may hold a point.
    is_short = words.size < 3
    is_begin = is_short and words[0].starts_with("BEGIN")
    if stage == :ended or (is_begin and not points.is_empty()) { fail Problem.second_loop }
    if is_begin {
      stage = :begun
    } else if is_short and words[0].starts_with("END") {
      stage = :ended
    } else {
      points.push(reading.parse_point(words))
    }
  })

  if stage == :begun { fail reading.Error { problem: :cut_short } }
  points
}

// The BEGIN and END lines let a reader notice a file that was cut short.
pub fn write(points: [Point]) -> Text {
  var text = "BEGIN\n"
  for point in points { text.add("{point.x} {point.y} {point.z}\n") }
  text + "END\n"
}
