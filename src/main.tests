// These tests run the real main on a simulated machine.
import server/scenarios {
  CommandResult, check_all_or_nothing, read_file, read_file_bytes, run_command, write_file,
}
import ./lathe

// A pyramid on a square rim. Its walls lean by 5.7 degrees, but it's sheared so that one overhangs.
pub fn pyramid() -> Text {
  corners = ["1 1 0", "-1 1 0", "-1 -1 0", "1 -1 0"]
  var text = "solid pyramid\n"
  for i, corner in corners {
    text.add("facet normal 0 0 0\nouter loop\nvertex {corner}\nvertex {corners[(i + 1) % 4]}\n")
    text.add("vertex 2 0 10\nendloop\nendfacet\n")
  }

  text + "endsolid\n"
}

const square = "1 1 0\n-1 1 0\n-1 -1 0\n1 -1 0\n"

pub fn with_tool(scene: fn()) {
  scenarios.run(main, autostart: false, files: [("in.stl", pyramid()), ("rim", square)], scene)
}

pub fn write_tooth(triangles: [Triangle], points: [mesh.Point]) {
  write_file("in.stl", stl.write(triangles))
  write_file("rim", rim_file.write(points))
}

// Surveys along +Z, and tries no other direction.
pub const upright = "--axis 0,0,1 --max-tilt 0"

// Writes the tooth to in.stl and its rim to rim, and has `find` write its model to out.ply.
pub fn run_find(
  triangles: [Triangle],
  options: Str = upright,
  points: [mesh.Point] = lathe.square(4, 0),
) -> CommandResult {
  write_tooth(triangles, points)
  run_command("find in.stl rim -o out.ply {options}")
}

// Returns the report of a run that has to give one, with nothing on standard error.
pub fn quiet_report(run: CommandResult) -> Text {
  expect run.exit_code == 0 and run.stderr == ""
  run.stdout
}

pub data Face { class: classes.Class, depth: F32? }

// Reads each triangle's color from out.ply, and its depth if there was an allowance.
pub fn faces_in_model() -> List<Face> {
  model = read_file_bytes("out.ply") else panic("there's no model")
  (header, some(body)) = model.cut_bytes("end_header\n") else panic("there's no header")
  has_depths = header.contains("property float quality")
  size = body.size / (45 + if has_depths { 17 } else { 13 })
  List.filled_by(size, i => Face {
    class: classes.Class.all.first_where(class => body[45 * i + 12..][..3] == class.rgb)
      else panic("it's no class's color"),
    depth: if has_depths { F32.from_bits(body.load_le32(45 * size + 17 * i + 13)) } else { none },
  })
}

pub fn grays_in_model() -> List<Bool> { faces_in_model().map(face => face.class == :below_rim) }

pub fn refusal(message: Str, exit_code: u8 = 2) -> CommandResult {
  CommandResult { exit_code, stderr: "crownseat: {message}\n" }
}

pub fn refusal_by_height(message: Str) -> CommandResult {
  refusal(
    "{message}. But the rim doesn't part the surface, so everything went by height, which may be "
      + "the cause. Check for a fused neighbor, or triangles that aren't joined."
  )
}

// By hand: the wall at +X overhangs by atan(1/10) and has an area of sqrt(101), which makes 57.391.
// The wall at -X leans by atan(3/10), which is 16.7 degrees, and has an area of sqrt(109).
test "the report, when no tilt is permitted" with scenarios {
  with_tool(() => {
    expected = """
      Direction   0.000000,0.000000,1.000000
      Tilt        0.00° of 0° permitted
      Overhang    57.391 mm²·° (57.391 with no tilt)
      Least lean  -5.71°
      Tried       1 direction

      Class            Color    Triangles         mm²
      Overhang         red              1       10.05
      Good wall        blue             2       20.10
      Too much taper   yellow           1       10.44
      Top or shoulder  ivory            0        0.00
      No area          black            0        0.00
      Below the rim    gray             0        0.00

      """
    expect run_command("find in.stl rim -o out.ply --max-tilt 0")
      == CommandResult { stdout: expected, stderr: axis_note }
    expect read_file_bytes("out.ply") is some(model) and model.starts_with("ply\n")
  })
}

test "tilting clears the overhang, and the options are obeyed" with scenarios {
  with_tool(() => {
    report = run_command("find in.stl rim -o out.ply").stdout
    expect report.contains("Overhang    0.000 mm²·° (57.391 with no tilt)")
    expect run_command("find in.stl rim -o out.ply --max-tilt 3").stdout.contains("3.00° of 3°")
    expect run_command("find in.stl rim -o out.ply --max-tilt 0 --max-taper 17").stdout
      .contains("Good wall        blue             3 ")
    expect run_command("find in.stl rim -o out.ply --max-tilt 0 --axis -3,0,4").stdout
      .starts_with("Direction   -0.600000,0.000000,0.800000\n")
  })
}

test "the report and the model name one direction, which rounding leaves in the cone"
    with scenarios {
  with_tool(() => {
    for limit in 1..=5 {
      report = run_command("find in.stl rim -o out.ply --max-tilt {limit}").stdout
      printed = report.lines()[0].trim_prefix("Direction   ")
      [x, y, z] = printed.split(',').filter_map(part => part.to_float())
        else panic("a vector has three numbers")
      expect F64(limit) - 0.001 < x.hypot(y).atan2(z).to_degrees() <= F64(limit)
      expect read_file_bytes("out.ply") is some(model) and model.contains("direction {printed}\n")
    }
  })
}

test "a tooth gives the same report in every format" with scenarios {
  with_tool(() => {
    expected = run_command("find in.stl rim -o out.ply")
    vertices = square.lines().map(line => "v {line}\n").join("")
    write_file("IN.OBJ", "{vertices}v 2 0 10\nf 1 2 5\nf 2 3 5\nf 3 4 5\nf 4 1 5\n")
    expect run_command("find IN.OBJ rim -o out.ply") == expected
    expect run_command("find out.ply rim -o again.ply") == expected
    expect read_file_bytes("again.ply") == read_file_bytes("out.ply")
    expect run_command("find rim rim -o out.ply")
      == refusal("rim: a mesh's name has to end in .stl, .obj or .ply")
  })
}

test "the sample can be surveyed, and never replaces a file" with scenarios {
  with_tool(() => {
    expect run_command("sample -o demo --detail 16") == CommandResult {}
    expect run_command("find demo/tooth.stl demo/rim.pts -o out.ply").exit_code == 0
    write_file("demo/tooth.stl", "a real scan")
    expect run_command("sample -o demo --detail 16").exit_code == 3
    expect read_file("demo/tooth.stl") == "a real scan"
  })
}

test "bad input is refused, and nothing is written" with scenarios {
  with_tool(() => {
    write_file("short", "0 0 0\n1 1 0\n")
    write_file("high", square.replace(" 0", " 50"))
    write_file("cut.stl", pyramid()[..60])
    expect run_command("find no.stl rim -o out") == refusal("no.stl: no such file or folder")
    expect run_command("find in.stl short -o out")
      == refusal("short: a rim needs at least 3 points")
    expect run_command("find in.stl high -o out") == rim_is_off("high", 2, "40.125")
    for triangles in [lathe.skin([lathe.square(0.5, -3), lathe.square(1, 0)]), []] {
      write_file("root.stl", stl.write(triangles))
      expect run_command("find root.stl rim -o out")
        == refusal_by_height("root.stl: the mesh has no surface above the rim")
    }

    expect run_command("find cut.stl rim -o out")
      == refusal("cut.stl: line 5: this isn't the line that comes next in an STL file")
    for option in [
      "--max-tilt 91", "--max-tilt -1", "--max-tilt nan", "--max-taper 46", "--axis 0,0,0",
    ] {
      expect run_command("find in.stl rim -o out {option}").exit_code == 2
    }

    expect read_file_bytes("out") is none
  })
}

test "an input is never overwritten" with scenarios {
  with_tool(() => {
    expect run_command("find in.stl rim -o ./in.stl") == refusal("--out is one of the inputs")
    expect run_command("find in.stl rim -o rim") == refusal("--out is one of the inputs")
    expect read_file("in.stl") == pyramid()
    expect read_file("rim") == square
  })
}

test "whatever fails, the model is the old one or the whole new one" with scenarios {
  with_tool(() => {
    write_file("out.ply", "an earlier model")
    check_all_or_nothing("find in.stl rim -o out.ply --max-tilt 0")
  })
}

test "the report's tilt isn't rounded up past the permitted one" with scenarios {
  with_tool(() => {
    report = run_command("find in.stl rim -o out.ply --max-tilt 2.996").stdout
    expect report.lines()[1] == "Tilt        2.99° of 2.996° permitted"
  })
}

// The sample has a root, which would be surveyed if the rim took the wrong side for its top.
test "a tooth that's turned gets the same classes, along an axis that's turned with it"
    with scenarios {
  (quarters, tooth_axis) = each((1, "0,-1,0"), (2, "0,0,-1"), (3, "0,1,0"))
  with_tool(() => {
    expect classes_when_turned(quarters, tooth_axis) == classes_when_turned(0, "0,0,1")
  })
}

fn write_turned_sample(quarters: Int) {
  tooth = sample.Tooth { detail: 16 }
  triangles = lathe.moved(tooth.triangles(), point => lathe.turned(point, quarters))
  write_tooth(triangles, tooth.rim().map(point => lathe.turned(point, quarters)))
}

fn classes_when_turned(quarters: Int, tooth_axis: Str) -> Text {
  write_turned_sample(quarters)
  report = run_command("find in.stl rim -o out.ply --max-tilt 0 --axis {tooth_axis}").stdout
  report.cut_text("Class").1 else panic("a report has a table")
}

test "a tooth that points down isn't surveyed from its root in silence" with scenarios {
  with_tool(() => {
    write_turned_sample(2)
    run = run_command("find in.stl rim -o out.ply --max-tilt 0")
    expect run.exit_code == 0 and run.stderr.contains("--axis 0,0,-1")
  })
}

const axis_note =
  "crownseat: took the tooth to point along +Z. For one that points down, give --axis 0,0,-1\n"

test "an answer says which axis it took just if none was given, and is otherwise the same"
    with scenarios {
  (quarters, options) = (each(0, 2), each("--max-tilt 0", "--max-tilt 2 --max-taper 5"))
  with_tool(() => {
    write_turned_sample(quarters)
    given = run_command("find in.stl rim -o out.ply {options} --axis 0,0,1")
    expect given.exit_code == 0 and given.stderr == ""
    expect run_command("find in.stl rim -o out.ply {options}")
      == CommandResult { stdout: given.stdout, stderr: axis_note }
  })
}

pub fn rim_is_off(name: Str, point: Int, distance: Str) -> CommandResult {
  refusal("{name}: point {point} is {distance} mm away from the mesh, and has to be within 0.25 mm")
}

// Returns the report's overhang, and each class's triangles and area.
pub fn figures_of(run: CommandResult) -> Text {
  lines = run.stdout.lines()
  rows = lines[7..].map(line => line.words().list().last_items(2).join(" "))
  "{lines[2].words().list()[1]}: {rows.join(", ")}"
}

pub fn flipped_warning(edges: Str) -> Text {
  "crownseat: warning: triangles are flipped against their neighbors along {edges}, so an overhang "
    + "may be shown as a wall. Repair the mesh's normals.\n"
}

// Compares the edges of all the triangles by their coordinates.
pub fn count_flipped(triangles: [Triangle], grays: [Bool]) -> Int {
  var by_edge = Map<(Text, Text), List<(Bool, Bool)>>()
  for i, triangle in triangles {
    names = triangle.corners().map(p => "{p.x + 0.0} {p.y + 0.0} {p.z + 0.0}")
    is_judged = not grays[i] and triangle.area() > 0.0
    for k, from in names {
      to = names[(k + 1) % 3]
      by_edge.get_or_insert(if from < to { (from, to) } else { (to, from) }, [])
        .push((is_judged, from < to))
    }
  }

  by_edge.count(
    (_, users) => users is [(true, one_way), (true, other_way)] and one_way == other_way
  )
}

pub const inside_out =
  "in.stl: the triangles above the rim face into the tooth, so flip the mesh's normals"
