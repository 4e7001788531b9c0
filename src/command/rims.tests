// Tests the rims that `find` refuses: those that are off the mesh, out of order or cut short.
import random
import sim
import vectors { vec3 }
import server/scenarios { CommandResult, read_file_bytes, run_command, write_file }
import ../lathe
import ../main {
  figures_of, pyramid, refusal, rim_is_off, run_find, upright, with_tool, write_tooth,
}
import ../mesh { Triangle }
import ../plain
import ../rim_file
import ../stl

test "a rim that's beside the tooth is refused, or gets a warning if it lies on something"
    with scenarios {
  with_tool(() => {
    beside = rim_file.read("9 1 0\n7 1 0\n7 -1 0\n9 -1 0\n")
    expect run_find(stl.read(pyramid()), upright, beside) == rim_is_off("rim", 1, "7.961")
    run = run_find(stl.read(pyramid()) + lathe.quad(beside), upright, beside)
    expect run.exit_code == 0
    expect run.stderr.starts_with(
      "crownseat: warning: 40.59 mm² of the surface above the rim is far"
    )
  })
}

test "a rim that's too high is refused" with scenarios {
  with_tool(() => {
    expect run_find(lathe.square_root() + lathe.guttered_crown(), upright, lathe.square(4, 0.5))
      == rim_is_off("rim", 1, "0.500")
    expect read_file_bytes("out.ply") is none
  })
}

test "a rim is refused just if a point is over 0.25 mm from a box's faces, edges and corners" (
  seed: u16,
) with scenarios {
  var rng = random.new(seed)
  shake = rng.choice([0.3, 0.45, 2.0]) else 0.0
  corners = lathe.square(4, F32(4 * rng.below(2)))
  points = List.filled_by(8, i => {
    exact = corners[i / 2].mix(corners[(i + 1) / 2 % 4], 0.5)
    exact + (vec3(rng.float() - 0.5, rng.float() - 0.5, -rng.float() / 2.0) * shake).to_f32()
  })

  distances = points.map(point => {
    beyond = point.to_f64().abs() - vec3(4.0, 4.0, 4.0)
    most = max(beyond.x, max(beyond.y, beyond.z))
    if most < 0.0 { -most } else { beyond.max(mesh.Vector.zero()).length() }
  })

  worst = distances.find_max_by(distance => distance) else panic("it has points")
  with_tool(() => {
    run = run_find(lathe.square_tooth([(4, -4), (4, 1), (4, 4)]), upright, points)
    if distances[worst] <= 0.25 {
      expect run.exit_code == 0
    } else {
      expect run == rim_is_off("rim", worst + 1, max(distances[worst], 0.251).to_fixed(3))
      expect read_file_bytes("out.ply") is none
    }
  })
}

test "a rim that's out of order is refused" with scenarios {
  var points = lathe.square(4, 0)
  points.swap(1, 2)
  with_tool(() => {
    expect run_find(lathe.clean_tooth(), upright, points)
      == refusal("rim: the rim's points have to go once around the tooth, in order")
    expect read_file_bytes("out.ply") is none
  })
}

// The rim `square(4, 0)`, with a point every millimeter.
fn dotted_rim() -> List<mesh.Point> {
  corners = lathe.square(4, 0)
  List.filled_by(32, i => corners[i / 8].mix(corners[(i / 8 + 1) % 4], F32(i % 8) / 8.0))
}

// Its undercut is at -X, which that rim reaches last but one.
fn far_ledged_tooth() -> List<Triangle> {
  lathe.square_root() + lathe.capped([
    lathe.square(4, 0),
    lathe.square(3, 0.5),
    lathe.oblong(-2.3, 2.7, 2.7, 3.5),
    lathe.oblong(-2.85, 2.6, 2.6, 4.5),
    lathe.square(2.5, 6.5),
  ])
}

fn ends_are_apart(distance: Str) -> CommandResult {
  refusal(
    "rim: the rim's ends are {distance} mm apart, so it may be cut short. If it's whole, close it "
      + "by repeating the first point at the end."
  )
}

test "a rim that's cut short is refused" with scenarios {
  with_tool(() => {
    expect run_find(far_ledged_tooth(), "{upright} --allowance 0.05", dotted_rim()[..10])
      == ends_are_apart("8.062")
    expect read_file_bytes("out.ply") is none
  })
}

test "a rim with a long last step is closed by repeating its first point" with scenarios {
  with_tool(() => {
    run = run_find(far_ledged_tooth(), upright, dotted_rim()[..25] + [dotted_rim()[0]])
    expect figures_of(run) == "174.269: 2 6.05, 20 107.67, 2 17.56, 10 56.30, 0 0.00, 10 124.54"
    expect run.stderr == ""
  })
}

test "whatever it has lost, a rim gets an answer just if its ends are close" (
  seed: u16,
  is_wrapped: Bool,
) with scenarios {
  var rng = random.new(seed)
  (size, first) = (sim.one_of([12, 40, 200]), 360.0 * rng.float())
  var points = List.filled_by(size, i => {
    (plain.toward(90.0, first + 360.0 * (F64(i) + rng.float() / 2.0) / F64(size)) * 3.0).to_f32()
  })

  points.truncate(size - rng.below(sim.one_of([4, size / 2])))
  if Sim.below(4) == 0 { points.push(points[0]) }
  apart = (points[points.size - 1].to_f64() - points[0].to_f64()).length()
  steps = List.filled_by(points.size - 1, i => F64((points[i + 1] - points[i]).length()))
  with_tool(() => {
    write_tooth(lathe.quad(lathe.square(4, 0)), points)
    if not is_wrapped {
      write_file("rim", points.map(p => "{p.x} {p.y} {p.z}\n").join(""))
    }

    run = run_command("find in.stl rim -o out.ply")
    if apart > 1.0 and steps.all(step => apart > 2.0 * step) {
      expect run == ends_are_apart(max(apart, 1.001).to_fixed(3))
      expect read_file_bytes("out.ply") is none
    } else {
      expect run.exit_code == 0
    }
  })
}
