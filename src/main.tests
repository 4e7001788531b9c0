// Helpers for the tests in command/, which run the real main on a simulated machine, with a file
// for each subject.
//
// A test wraps its steps in `with_tool`, and calls `run_find` with a tooth from lathe.tests or
// made_up.tests. One that's about files or options can call `run_command` on the pyramid instead.
import server/scenarios { CommandResult, read_file_bytes, run_command, write_file }
import ./lathe

// The machine starts with the pyramid in in.stl, and its rim in rim.
pub fn with_tool(scene: fn()) {
  scenarios.run(main, autostart: false, files: [("in.stl", pyramid()), ("rim", pyramid_rim)], scene)
}

// A pyramid on a square rim. Its walls lean by 5.7 degrees, but it's sheared so that one overhangs.
pub fn pyramid() -> Text {
  corners = ["1 1 0", "-1 1 0", "-1 -1 0", "1 -1 0"]
  var text = "solid pyramid\n"
  for i, corner in corners {
    text.add("facet normal 0 0 0\nouter loop\nvertex {corner}\nvertex {corners[(i + 1) % 4]}\n")
    text.add("vertex 2 0 10\nendloop\nendfacet\n")
  }

  text + "endsolid\n"
}

pub const pyramid_rim = "1 1 0\n-1 1 0\n-1 -1 0\n1 -1 0\n"

pub fn write_tooth(triangles: [Triangle], points: [mesh.Point]) {
  write_file("in.stl", stl.write(triangles))
  write_file("rim", rim_file.write(points))
}

// Surveys along +Z, and tries no other direction.
pub const upright = "--axis 0,0,1 --max-tilt 0"

// Writes the tooth to in.stl and its rim to rim, and has `find` write its model to out.ply.
pub fn run_find(
  triangles: [Triangle],
  options: Str = upright,
  points: [mesh.Point] = lathe.square(4, 0),
) -> CommandResult {
  write_tooth(triangles, points)
  run_command("find in.stl rim -o out.ply {options}")
}

// Returns the report of a run that has to give one, with nothing on standard error.
pub fn quiet_report(run: CommandResult) -> Text {
  expect run.exit_code == 0 and run.stderr == ""
  run.stdout
}

// Returns the report's overhang, and each class's triangles and area.
pub fn figures_of(run: CommandResult) -> Text {
  lines = run.stdout.lines()
  rows = lines[7..].map(line => line.words().list().last_items(2).join(" "))
  "{lines[2].words().list()[1]}: {rows.join(", ")}"
}

pub data Face { class: classes.Class, depth: F32? }

// Reads each triangle's color from out.ply, and its depth if there was an allowance.
pub fn faces_in_model() -> List<Face> {
  model = read_file_bytes("out.ply") else panic("there's no model")
  (header, some(body)) = model.cut_bytes("end_header\n") else panic("there's no header")
  has_depths = header.contains("property float quality")
  size = body.size / (45 + if has_depths { 17 } else { 13 })
  List.filled_by(size, i => Face {
    class: classes.Class.all.first_where(class => body[45 * i + 12..][..3] == class.rgb)
      else panic("it's no class's color"),
    depth: if has_depths { F32.from_bits(body.load_le32(45 * size + 17 * i + 13)) } else { none },
  })
}

pub fn grays_in_model() -> List<Bool> { faces_in_model().map(face => face.class == :gray) }

// The model has as many triangles in each color as the report's table says.
pub fn expect_model_matches(report: Str) {
  faces = faces_in_model()
  rows = report.cut_text("\nClass ").1 else panic("a report has a table")
  for class in classes.Class.all {
    row = rows.lines().first_where(line => line.starts_with("{class.label} "))
    listed = row.map(line => line.words().list().last_items(2)[0].to_int()) else 0
    expect listed == faces.count(face => face.class == class)
  }
}

pub fn refusal(message: Str, exit_code: u8 = 2) -> CommandResult {
  CommandResult { exit_code, stderr: "crownseat: {message}\n" }
}

pub fn refusal_by_height(message: Str) -> CommandResult {
  refusal(
    "{message}. But the rim doesn't part the surface, so everything went by height, which may be "
      + "the cause. Check for a fused neighbor, or triangles that aren't joined."
  )
}

pub const inside_out =
  "in.stl: the triangles above the rim face into the tooth, so flip the mesh's normals"

pub fn rim_is_off(name: Str, point: Int, distance: Str) -> CommandResult {
  refusal("{name}: point {point} is {distance} mm away from the mesh, and has to be within 0.25 mm")
}

pub fn flipped_warning(edges: Str) -> Text {
  "crownseat: warning: triangles are flipped against their neighbors along {edges}, so an overhang "
    + "may be shown as a wall. Repair the mesh's normals.\n"
}

// The plain version of that warning's count. It compares the edges of all the triangles by their
// coordinates.
pub fn count_flipped(triangles: [Triangle], grays: [Bool]) -> Int {
  var by_edge = Map<(Text, Text), List<(Bool, Bool)>>()
  for i, triangle in triangles {
    names = triangle.corners().map(p => "{p.x + 0.0} {p.y + 0.0} {p.z + 0.0}")
    is_judged = not grays[i] and triangle.area() > 0.0
    for k, from in names {
      to = names[(k + 1) % 3]
      by_edge.get_or_insert(if from < to { (from, to) } else { (to, from) }, [])
        .push((is_judged, from < to))
    }
  }

  by_edge.count(
    (_, users) => users is [(true, one_way), (true, other_way)] and one_way == other_way
  )
}
