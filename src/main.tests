// These tests run the real main on a simulated machine.
import vectors { vec3 }
import server/scenarios {
  CommandResult, check_all_or_nothing, read_file, read_file_bytes, run_command, write_file,
}
import ./lathe
import ./made_up
import ./plain
import ./whole

// A pyramid on a square rim. Its walls lean by 5.7 degrees, but it's sheared so that one overhangs.
pub fn pyramid() -> Text {
  corners = ["1 1 0", "-1 1 0", "-1 -1 0", "1 -1 0"]
  var text = "solid pyramid\n"
  for i, corner in corners {
    text.add("facet normal 0 0 0\nouter loop\nvertex {corner}\nvertex {corners[(i + 1) % 4]}\n")
    text.add("vertex 2 0 10\nendloop\nendfacet\n")
  }

  text + "endsolid\n"
}

const square = "1 1 0\n-1 1 0\n-1 -1 0\n1 -1 0\n"

pub fn with_tool(scene: fn()) {
  scenarios.run(main, autostart: false, files: [("in.stl", pyramid()), ("rim", square)], scene)
}

pub fn write_tooth(triangles: [Triangle], points: [mesh.Point]) {
  write_file("in.stl", stl.write(triangles))
  write_file("rim", rim_file.write(points))
}

// Surveys along +Z, and tries no other direction.
pub const upright = "--axis 0,0,1 --max-tilt 0"

// Writes the tooth to in.stl and its rim to rim, and has `find` write its model to out.ply.
pub fn run_find(
  triangles: [Triangle],
  options: Str = upright,
  points: [mesh.Point] = lathe.square(4, 0),
) -> CommandResult {
  write_tooth(triangles, points)
  run_command("find in.stl rim -o out.ply {options}")
}

// Returns the report of a run that has to give one, with nothing on standard error.
pub fn quiet_report(run: CommandResult) -> Text {
  expect run.exit_code == 0 and run.stderr == ""
  run.stdout
}

pub data Face { class: classes.Class, depth: F32? }

// Reads each triangle's color from out.ply, and its depth if there was an allowance.
pub fn faces_in_model() -> List<Face> {
  model = read_file_bytes("out.ply") else panic("there's no model")
  (header, some(body)) = model.cut_bytes("end_header\n") else panic("there's no header")
  has_depths = header.contains("property float quality")
  size = body.size / (45 + if has_depths { 17 } else { 13 })
  List.filled_by(size, i => Face {
    class: classes.Class.all.first_where(class => body[45 * i + 12..][..3] == class.rgb)
      else panic("it's no class's color"),
    depth: if has_depths { F32.from_bits(body.load_le32(45 * size + 17 * i + 13)) } else { none },
  })
}

pub fn grays_in_model() -> List<Bool> { faces_in_model().map(face => face.class == :below_rim) }

pub fn refusal(message: Str, exit_code: u8 = 2) -> CommandResult {
  CommandResult { exit_code, stderr: "crownseat: {message}\n" }
}

pub fn refusal_by_height(message: Str) -> CommandResult {
  refusal(
    "{message}. But the rim doesn't part the surface, so everything went by height, which may be "
      + "the cause. Check for a fused neighbor, or triangles that aren't joined."
  )
}

// By hand: the wall at +X overhangs by atan(1/10) and has an area of sqrt(101), which makes 57.391.
// The wall at -X leans by atan(3/10), which is 16.7 degrees, and has an area of sqrt(109).
test "the report, when no tilt is permitted" with scenarios {
  with_tool(() => {
    expected = """
      Direction   0.000000,0.000000,1.000000
      Tilt        0.00° of 0° permitted
      Overhang    57.391 mm²·° (57.391 with no tilt)
      Least lean  -5.71°
      Tried       1 direction

      Class            Color    Triangles         mm²
      Overhang         red              1       10.05
      Good wall        blue             2       20.10
      Too much taper   yellow           1       10.44
      Top or shoulder  ivory            0        0.00
      No area          black            0        0.00
      Below the rim    gray             0        0.00

      """
    expect run_command("find in.stl rim -o out.ply --max-tilt 0")
      == CommandResult { stdout: expected, stderr: axis_note }
    expect read_file_bytes("out.ply") is some(model) and model.starts_with("ply\n")
  })
}

test "tilting clears the overhang, and the options are obeyed" with scenarios {
  with_tool(() => {
    report = run_command("find in.stl rim -o out.ply").stdout
    expect report.contains("Overhang    0.000 mm²·° (57.391 with no tilt)")
    expect run_command("find in.stl rim -o out.ply --max-tilt 3").stdout.contains("3.00° of 3°")
    expect run_command("find in.stl rim -o out.ply --max-tilt 0 --max-taper 17").stdout
      .contains("Good wall        blue             3 ")
    expect run_command("find in.stl rim -o out.ply --max-tilt 0 --axis -3,0,4").stdout
      .starts_with("Direction   -0.600000,0.000000,0.800000\n")
  })
}

test "the report and the model name one direction, which rounding leaves in the cone"
    with scenarios {
  with_tool(() => {
    for limit in 1..=5 {
      report = run_command("find in.stl rim -o out.ply --max-tilt {limit}").stdout
      printed = report.lines()[0].trim_prefix("Direction   ")
      [x, y, z] = printed.split(',').filter_map(part => part.to_float())
        else panic("a vector has three numbers")
      expect F64(limit) - 0.001 < x.hypot(y).atan2(z).to_degrees() <= F64(limit)
      expect read_file_bytes("out.ply") is some(model) and model.contains("direction {printed}\n")
    }
  })
}

test "a tooth gives the same report in every format" with scenarios {
  with_tool(() => {
    expected = run_command("find in.stl rim -o out.ply")
    vertices = square.lines().map(line => "v {line}\n").join("")
    write_file("IN.OBJ", "{vertices}v 2 0 10\nf 1 2 5\nf 2 3 5\nf 3 4 5\nf 4 1 5\n")
    expect run_command("find IN.OBJ rim -o out.ply") == expected
    expect run_command("find out.ply rim -o again.ply") == expected
    expect read_file_bytes("again.ply") == read_file_bytes("out.ply")
    expect run_command("find rim rim -o out.ply")
      == refusal("rim: a mesh's name has to end in .stl, .obj or .ply")
  })
}

test "the sample can be surveyed, and never replaces a file" with scenarios {
  with_tool(() => {
    expect run_command("sample -o demo --detail 16") == CommandResult {}
    expect run_command("find demo/tooth.stl demo/rim.pts -o out.ply").exit_code == 0
    write_file("demo/tooth.stl", "a real scan")
    expect run_command("sample -o demo --detail 16").exit_code == 3
    expect read_file("demo/tooth.stl") == "a real scan"
  })
}

test "bad input is refused, and nothing is written" with scenarios {
  with_tool(() => {
    write_file("short", "0 0 0\n1 1 0\n")
    write_file("high", square.replace(" 0", " 50"))
    write_file("cut.stl", pyramid()[..60])
    expect run_command("find no.stl rim -o out") == refusal("no.stl: no such file or folder")
    expect run_command("find in.stl short -o out")
      == refusal("short: a rim needs at least 3 points")
    expect run_command("find in.stl high -o out") == rim_is_off("high", 2, "40.125")
    for triangles in [lathe.skin([lathe.square(0.5, -3), lathe.square(1, 0)]), []] {
      write_file("root.stl", stl.write(triangles))
      expect run_command("find root.stl rim -o out")
        == refusal_by_height("root.stl: the mesh has no surface above the rim")
    }

    expect run_command("find cut.stl rim -o out")
      == refusal("cut.stl: line 5: this isn't the line that comes next in an STL file")
    for option in [
      "--max-tilt 91", "--max-tilt -1", "--max-tilt nan", "--max-taper 46", "--axis 0,0,0",
    ] {
      expect run_command("find in.stl rim -o out {option}").exit_code == 2
    }

    expect read_file_bytes("out") is none
  })
}

test "an input is never overwritten" with scenarios {
  with_tool(() => {
    expect run_command("find in.stl rim -o ./in.stl") == refusal("--out is one of the inputs")
    expect run_command("find in.stl rim -o rim") == refusal("--out is one of the inputs")
    expect read_file("in.stl") == pyramid()
    expect read_file("rim") == square
  })
}

test "whatever fails, the model is the old one or the whole new one" with scenarios {
  with_tool(() => {
    write_file("out.ply", "an earlier model")
    check_all_or_nothing("find in.stl rim -o out.ply --max-tilt 0")
  })
}

test "the report's tilt isn't rounded up past the permitted one" with scenarios {
  with_tool(() => {
    report = run_command("find in.stl rim -o out.ply --max-tilt 2.996").stdout
    expect report.lines()[1] == "Tilt        2.99° of 2.996° permitted"
  })
}

// The sample has a root, which would be surveyed if the rim took the wrong side for its top.
test "a tooth that's turned gets the same classes, along an axis that's turned with it"
    with scenarios {
  (quarters, tooth_axis) = each((1, "0,-1,0"), (2, "0,0,-1"), (3, "0,1,0"))
  with_tool(() => {
    expect classes_when_turned(quarters, tooth_axis) == classes_when_turned(0, "0,0,1")
  })
}

fn write_turned_sample(quarters: Int) {
  tooth = sample.Tooth { detail: 16 }
  triangles = lathe.moved(tooth.triangles(), point => lathe.turned(point, quarters))
  write_tooth(triangles, tooth.rim().map(point => lathe.turned(point, quarters)))
}

fn classes_when_turned(quarters: Int, tooth_axis: Str) -> Text {
  write_turned_sample(quarters)
  report = run_command("find in.stl rim -o out.ply --max-tilt 0 --axis {tooth_axis}").stdout
  report.cut_text("Class").1 else panic("a report has a table")
}

test "a tooth that points down isn't surveyed from its root in silence" with scenarios {
  with_tool(() => {
    write_turned_sample(2)
    run = run_command("find in.stl rim -o out.ply --max-tilt 0")
    expect run.exit_code == 0 and run.stderr.contains("--axis 0,0,-1")
  })
}

const axis_note =
  "crownseat: took the tooth to point along +Z. For one that points down, give --axis 0,0,-1\n"

test "an answer says which axis it took just if none was given, and is otherwise the same"
    with scenarios {
  (quarters, options) = (each(0, 2), each("--max-tilt 0", "--max-tilt 2 --max-taper 5"))
  with_tool(() => {
    write_turned_sample(quarters)
    given = run_command("find in.stl rim -o out.ply {options} --axis 0,0,1")
    expect given.exit_code == 0 and given.stderr == ""
    expect run_command("find in.stl rim -o out.ply {options}")
      == CommandResult { stdout: given.stdout, stderr: axis_note }
  })
}

pub fn rim_is_off(name: Str, point: Int, distance: Str) -> CommandResult {
  refusal("{name}: point {point} is {distance} mm away from the mesh, and has to be within 0.25 mm")
}

// Returns the report's overhang, and each class's triangles and area.
pub fn figures_of(run: CommandResult) -> Text {
  lines = run.stdout.lines()
  rows = lines[7..].map(line => line.words().list().last_items(2).join(" "))
  "{lines[2].words().list()[1]}: {rows.join(", ")}"
}

test "an undercut in a gutter is judged, though the rim is a little wide" with scenarios {
  points = lathe.square(each(4, 4.125), 0)
  with_tool(() => {
    run = run_find(lathe.square_root() + lathe.guttered_crown(), upright, points)
    expect figures_of(run) == "341.557: 8 12.86, 8 110.55, 0 0.00, 10 61.35, 0 0.00, 10 124.54"
    expect run.stderr == ""
  })
}

test "a cavity that's deeper than the rim is judged, in a tooth that points down" with scenarios {
  triangles = lathe.square_root()
    + lathe.square_tooth([(4, 0), (3, 0.5), (2.75, 3), (1.5, 3), (1.25, 0), (1.5, -1.5)])
  with_tool(() => {
    run = run_find(lathe.upside_down(triangles), "--axis 0,0,-1 --max-tilt 0")
    expect figures_of(run) == "158.282: 8 16.73, 16 90.90, 0 0.00, 18 61.55, 0 0.00, 10 124.54"
  })
}

test "gum and a neighbor don't tilt a clean tooth's direction" with scenarios {
  neighbor =
    lathe.quad([vec3(5.5, 5.5, 1), vec3(5.5, -5.5, 1), vec3(4.5, -5.5, 6), vec3(4.5, 5.5, 6)])
  with_tool(() => {
    run = run_find(lathe.square_gum() + neighbor + lathe.clean_crown(), "--axis 0,0,1")
    expect run.stdout.starts_with("Direction   0.000000,0.000000,1.000000\n") and run.stderr == ""
    expect figures_of(run) == "0.000: 0 0.00, 8 99.61, 0 0.00, 10 56.30, 0 0.00, 34 205.43"
  })
}

test "a trimmed tooth is judged whole, and loose pieces go by height" with scenarios {
  high = Triangle { a: vec3(0, 0, 6), b: vec3(1, 0, 6), c: vec3(0, 1, 6) }
  low = Triangle { a: vec3(0, 0, -2), b: vec3(2, 0, -2), c: vec3(0, 1, -2) }
  with_tool(() => {
    run = run_find(lathe.guttered_crown() + [high, low], upright, lathe.square(4, 0).reversed())
    expect figures_of(run) == "341.557: 8 12.86, 8 110.55, 0 0.00, 11 61.85, 0 0.00, 1 1.00"
    expect run.stderr == ""
  })
}

test "where a neighbor is fused to the tooth, everything goes by height, with a warning"
    with scenarios {
  var crown = lathe.square_tooth([(4, 0), (3, 0.5), (2.75, 3), (2.5, 5)])
  crown.remove_range(16, 18)
  bridge = lathe.quad([
    vec3(2.75, -2.75, 3),
    vec3(2.75, 2.75, 3),
    vec3(4.5, 3, 3.5),
    vec3(4.5, -3, 3.5),
  ]) + lathe.quad([vec3(4.5, -3, 3.5), vec3(4.5, 3, 3.5), vec3(5.5, 5.5, 1), vec3(5.5, -5.5, 1)])
  with_tool(() => {
    run = run_find(lathe.square_gum() + crown + bridge)
    expect figures_of(run) == "1273.961: 4 33.35, 14 89.53, 4 36.40, 18 79.78, 0 0.00, 20 89.46"
    expect run.exit_code == 0 and run.stderr.contains("height")
  })
}

test "whatever its shape, the crown's side is judged and the other is gray" (seed: u16)
    with scenarios {
  tooth = made_up.any_tooth(seed, is_fused: false)
  with_tool(() => {
    run = run_find(tooth.triangles, upright, tooth.rim)
    expect run.exit_code == 0

    // A repeated triangle runs the same way as its copy, which shows at the mesh's border.
    grays = grays_in_model()
    count = count_flipped(tooth.triangles, grays)
    expect run.stderr == if count == 0 { "" } else { flipped_warning(count.with_noun("edge")) }
    for i, is_gray in grays {
      expect tooth.sides[i] != if is_gray { :crown } else { :other }
    }
  })
}

test "whatever its shape, a tooth that isn't parted goes by height, with a warning" (seed: u16)
    with scenarios {
  tooth = made_up.any_tooth(seed, is_fused: true)
  margin = Rim(tooth.rim, plain.z_axis)
  with_tool(() => {
    run = run_find(tooth.triangles, upright, tooth.rim)

    // By height, the undersides of leaning neighbors may outweigh the tooth.
    _ = whole.surveyed(tooth.triangles, margin, Cone {
      axis: margin.up,
      max_tilt: 0.0,
    }) catch survey.Problem(_) {
      expect run == refusal_by_height("in.stl: {survey.Problem.inside_out.message}")
      return
    }

    expect run.exit_code == 0 and run.stderr.contains("height")
    expect grays_in_model() == tooth.triangles.map(each => margin.is_below(each))
  })
}

pub fn flipped_warning(edges: Str) -> Text {
  "crownseat: warning: triangles are flipped against their neighbors along {edges}, so an overhang "
    + "may be shown as a wall. Repair the mesh's normals.\n"
}

// Compares the edges of all the triangles by their coordinates.
pub fn count_flipped(triangles: [Triangle], grays: [Bool]) -> Int {
  var by_edge = Map<(Text, Text), List<(Bool, Bool)>>()
  for i, triangle in triangles {
    names = triangle.corners().map(p => "{p.x + 0.0} {p.y + 0.0} {p.z + 0.0}")
    is_judged = not grays[i] and triangle.area() > 0.0
    for k, from in names {
      to = names[(k + 1) % 3]
      by_edge.get_or_insert(if from < to { (from, to) } else { (to, from) }, [])
        .push((is_judged, from < to))
    }
  }

  by_edge.count(
    (_, users) => users is [(true, one_way), (true, other_way)] and one_way == other_way
  )
}

pub const inside_out =
  "in.stl: the triangles above the rim face into the tooth, so flip the mesh's normals"

// A wall and a top, which stand on the +X edge of gum whose border is `square(half, -1)`.
fn upright_neighbor(half: F32, x: F32, top: F32, far: F32) -> List<Triangle> {
  edge = [vec3(x, half, top), vec3(x, -half, top)]
  lathe.quad([vec3(half, half, -1), vec3(half, -half, -1), edge[1], edge[0]])
    + lathe.quad([edge[0], edge[1], vec3(far, -half, top), vec3(far, half, top)])
}

// Stands the tooth on a root with gum and a neighbor, all sloped down toward that neighbor.
fn on_a_slope(tooth: [Triangle]) -> List<Triangle> {
  gray = lathe.square_tube([(4.6, -1), (3.75, -1), (4, 0)]) + upright_neighbor(4.6, 4.7, 7, 9)
  lathe.moved(gray + tooth, point => lathe.sloped(point, 0.3))
}

fn sloped_rim() -> List<mesh.Point> { lathe.square(4, 0).map(point => lathe.sloped(point, 0.3)) }

fn expect_gray_first(gray: Size, judged: Size) {
  expect grays_in_model() == List.filled(gray, true) + List.filled(judged, false)
}

test "beside a neighbor, a hollow tooth is judged" with scenarios {
  with_tool(() => {
    hollow = lathe.square_tooth([(4, 0), (1.5, -0.3), (1.9, -3)])
    run = run_find(on_a_slope(hollow), upright, sloped_rim())
    expect figures_of(run) == "312.818: 8 37.14, 0 0.00, 0 0.00, 10 72.86, 0 0.00, 20 176.27"
    expect run.stderr == ""
    expect_gray_first(20, 18)
  })
}

test "whatever is around it, just the tooth is judged, and it's refused when it's flipped" (
  seed: u16,
  setting: made_up.Setting,
) with scenarios {
  scene = made_up.any_scene(seed, setting)
  with_tool(() => {
    run = run_find(scene.triangles, upright, scene.rim)
    expect run.exit_code == 0 and run.stderr == ""
    expect grays_in_model() == scene.sides.map(side => side == :other)

    // A loose hollow that's inside out looks like a loose root, so it can't be told from one.
    flipped = run_find(lathe.flipped(scene.triangles), upright, scene.rim)
    if setting == :seam and not scene.has_stump() {
      expect flipped.stderr.contains("everything went by height")
    } else {
      expect flipped == refusal(inside_out)
    }
  })
}

test "beside a neighbor, a stump is judged alone, though a seam parts it from its root"
    with scenarios {
  with_tool(() => {
    stump = lathe.square_tooth([(3.98, 0.01), (3, 0.5), (2.5, 4)])
    run = run_find(on_a_slope(stump), "{upright} --allowance 0.05", sloped_rim())
    expect_clean(run, "8 77.82, 0 0.00, 10 57.67, 0 0.00, 20 176.27")
    expect_gray_first(20, 18)
  })
}

// `figures` are those from the good walls on.
fn expect_clean(run: CommandResult, figures: Str) {
  (classed, ending) = run.stdout.cut_text("\nDeepest")
  expect figures_of(CommandResult { stdout: classed }) == "0.000: 0 0.00, 0 0.00, 0 0.00, {figures}"
  expect ending == "     0.00 mm\nUndercuts   0\nVerdict     seats\n"
  expect run.exit_code == 0 and run.stderr == ""
}

// Gum with a socket, and the root of the die that stands in it, 0.1 mm away.
fn socket_and_root() -> List<Triangle> {
  lathe.square_tooth([(6, -1), (4.1, 0), (2.6, -5.1)])
    + lathe.flipped(lathe.square_tooth([(4, 0), (2.5, -5)]))
}

test "a die's undercut is judged, whether the rim is nearer to it or to its socket" with scenarios {
  crown = lathe.square_tooth([(4, 0), (3, 0.5), (2.75, 3), (1.5, 3), (1.25, 0), (1.65, -2.5)])
  points = lathe.square(each(4.06, 4.05, 4), 0)
  with_tool(() => {
    run = run_find(socket_and_root() + crown, upright, points)
    expect figures_of(run) == "266.971: 8 29.37, 16 90.90, 0 0.00, 18 63.44, 0 0.00, 28 416.98"
    expect run.stderr == ""
    expect_gray_first(28, 42)
  })
}

test "a clean die seats, and the neighbor that's joined to its socket is gray" with scenarios {
  points = lathe.square(each(4.06, 4.05, 4), 0)
  with_tool(() => {
    triangles = socket_and_root() + upright_neighbor(6, 5, 6, 10) + lathe.clean_crown()
    run = run_find(triangles, "{upright} --allowance 0.05", points)
    expect_clean(run, "8 99.61, 0 0.00, 10 56.30, 0 0.00, 32 561.83")
    expect_gray_first(32, 18)
  })
}
