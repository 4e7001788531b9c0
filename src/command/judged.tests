// Tests which triangles are judged, and which are gray.
import vectors { vec3 }
import server/scenarios { CommandResult }
import ../lathe
import ../made_up
import ../main {
  count_flipped, expect_model_matches, figures_of, flipped_warning, grays_in_model, inside_out,
  refusal, refusal_by_height, run_find, upright, with_tool,
}
import ../mesh { Triangle }
import ../plain
import ../rim { Rim }
import ../whole

test "an undercut in a gutter is judged, though the rim is a little wide" with scenarios {
  points = lathe.square(each(4, 4.125), 0)
  with_tool(() => {
    run = run_find(lathe.square_root() + lathe.guttered_crown(), upright, points)
    expect figures_of(run) == "341.557: 8 12.86, 8 110.55, 0 0.00, 10 61.35, 0 0.00, 10 124.54"
    expect run.stderr == ""
  })
}

test "a cavity that's deeper than the rim is judged, in a tooth that points down" with scenarios {
  triangles = lathe.square_root()
    + lathe.square_tooth([(4, 0), (3, 0.5), (2.75, 3), (1.5, 3), (1.25, 0), (1.5, -1.5)])
  with_tool(() => {
    run = run_find(lathe.upside_down(triangles), "--axis 0,0,-1 --max-tilt 0")
    expect figures_of(run) == "158.282: 8 16.73, 16 90.90, 0 0.00, 18 61.55, 0 0.00, 10 124.54"
  })
}

test "gum and a neighbor don't tilt a clean tooth's direction" with scenarios {
  neighbor =
    lathe.quad([vec3(5.5, 5.5, 1), vec3(5.5, -5.5, 1), vec3(4.5, -5.5, 6), vec3(4.5, 5.5, 6)])
  with_tool(() => {
    run = run_find(lathe.square_gum() + neighbor + lathe.clean_crown(), "--axis 0,0,1")
    expect run.stdout.starts_with("Direction   0.000000,0.000000,1.000000\n") and run.stderr == ""
    expect figures_of(run) == "0.000: 0 0.00, 8 99.61, 0 0.00, 10 56.30, 0 0.00, 34 205.43"
  })
}

test "a trimmed tooth is judged whole, and loose pieces go by height" with scenarios {
  high = Triangle { a: vec3(0, 0, 6), b: vec3(1, 0, 6), c: vec3(0, 1, 6) }
  low = Triangle { a: vec3(0, 0, -2), b: vec3(2, 0, -2), c: vec3(0, 1, -2) }
  with_tool(() => {
    run = run_find(lathe.guttered_crown() + [high, low], upright, lathe.square(4, 0).reversed())
    expect figures_of(run) == "341.557: 8 12.86, 8 110.55, 0 0.00, 11 61.85, 0 0.00, 1 1.00"
    expect run.stderr == ""
  })
}

test "a loose wall that's far from the rim is judged, with a warning" with scenarios {
  wall = lathe.quad([vec3(12, 2, 1), vec3(12, -2, 1), vec3(11.5, -2, 5), vec3(11.5, 2, 5)])
  with_tool(() => {
    run = run_find(lathe.clean_tooth() + wall)
    expect run.stdout == """
      Direction   0.000000,0.000000,1.000000
      Tilt        0.00° of 0° permitted
      Overhang    114.887 mm²·° (114.887 with no tilt)
      Least lean  -7.13°
      Tried       1 direction

      Class            Color    Triangles         mm²
      Overhang         red              2       16.12
      Good wall        blue             8       99.61
      Too much taper   yellow           0        0.00
      Top or shoulder  ivory           10       56.30
      No area          black            0        0.00
      Below the rim    gray            10      124.54

      """
    expect run.exit_code == 0
    expect run.stderr.contains("warning: 16.12 mm² of the surface above the rim is far outside it")
    expect_model_matches(run.stdout)
  })
}

test "whatever its shape, the crown's side is judged and the other is gray" (seed: u16)
    with scenarios {
  tooth = made_up.any_tooth(seed, is_fused: false)
  with_tool(() => {
    run = run_find(tooth.triangles, upright, tooth.rim)
    expect run.exit_code == 0

    // A repeated triangle runs the same way as its copy, which shows at the mesh's border.
    grays = grays_in_model()
    count = count_flipped(tooth.triangles, grays)
    expect run.stderr == if count == 0 { "" } else { flipped_warning(count.with_noun("edge")) }
    for i, is_gray in grays {
      expect tooth.sides[i] != if is_gray { :crown } else { :other }
    }
  })
}

test "where a neighbor is fused to the tooth, everything goes by height, with a warning"
    with scenarios {
  var crown = lathe.square_tooth([(4, 0), (3, 0.5), (2.75, 3), (2.5, 5)])
  crown.remove_range(16, 18)
  bridge = lathe.quad([
    vec3(2.75, -2.75, 3),
    vec3(2.75, 2.75, 3),
    vec3(4.5, 3, 3.5),
    vec3(4.5, -3, 3.5),
  ]) + lathe.quad([vec3(4.5, -3, 3.5), vec3(4.5, 3, 3.5), vec3(5.5, 5.5, 1), vec3(5.5, -5.5, 1)])
  with_tool(() => {
    run = run_find(lathe.square_gum() + crown + bridge)
    expect figures_of(run) == "1273.961: 4 33.35, 14 89.53, 4 36.40, 18 79.78, 0 0.00, 20 89.46"
    expect run.exit_code == 0 and run.stderr.contains("height")
  })
}

test "whatever its shape, a tooth that isn't parted goes by height, with a warning" (seed: u16)
    with scenarios {
  tooth = made_up.any_tooth(seed, is_fused: true)
  rim = Rim(tooth.rim, plain.z_axis)
  with_tool(() => {
    run = run_find(tooth.triangles, upright, tooth.rim)

    // By height, the undersides of leaning neighbors may outweigh the tooth.
    if whole.facing_by_height(tooth.triangles, rim).is_inside_out {
      expect run == refusal_by_height(inside_out)
      return
    }

    expect run.exit_code == 0 and run.stderr.contains("height")
    expect grays_in_model() == tooth.triangles.map(each => rim.is_lower(each))
  })
}

// A wall and a top, which stand on the +X edge of gum whose border is `square(half, -1)`.
fn upright_neighbor(half: F32, x: F32, top: F32, far: F32) -> List<Triangle> {
  edge = [vec3(x, half, top), vec3(x, -half, top)]
  lathe.quad([vec3(half, half, -1), vec3(half, -half, -1), edge[1], edge[0]])
    + lathe.quad([edge[0], edge[1], vec3(far, -half, top), vec3(far, half, top)])
}

// Stands the tooth on a root with gum and a neighbor, all sloped down toward that neighbor.
fn on_a_slope(tooth: [Triangle]) -> List<Triangle> {
  gray = lathe.square_tube([(4.6, -1), (3.75, -1), (4, 0)]) + upright_neighbor(4.6, 4.7, 7, 9)
  lathe.moved(gray + tooth, point => lathe.sloped(point, 0.3))
}

fn sloped_rim() -> List<mesh.Point> { lathe.square(4, 0).map(point => lathe.sloped(point, 0.3)) }

fn expect_gray_first(gray: Size, judged: Size) {
  expect grays_in_model() == List.filled(gray, true) + List.filled(judged, false)
}

// `figures` are those from the good walls on.
fn expect_clean(run: CommandResult, figures: Str) {
  (classed, ending) = run.stdout.cut_text("\nDeepest")
  expect figures_of(CommandResult { stdout: classed }) == "0.000: 0 0.00, 0 0.00, 0 0.00, {figures}"
  expect ending == "     0.00 mm\nUndercuts   0\nVerdict     seats\n"
  expect run.exit_code == 0 and run.stderr == ""
}

test "beside a neighbor, a hollow tooth is judged" with scenarios {
  with_tool(() => {
    hollow = lathe.square_tooth([(4, 0), (1.5, -0.3), (1.9, -3)])
    run = run_find(on_a_slope(hollow), upright, sloped_rim())
    expect figures_of(run) == "312.818: 8 37.14, 0 0.00, 0 0.00, 10 72.86, 0 0.00, 20 176.27"
    expect run.stderr == ""
    expect_gray_first(20, 18)
  })
}

test "beside a neighbor, a stump is judged alone, though a seam parts it from its root"
    with scenarios {
  with_tool(() => {
    stump = lathe.square_tooth([(3.98, 0.01), (3, 0.5), (2.5, 4)])
    run = run_find(on_a_slope(stump), "{upright} --allowance 0.05", sloped_rim())
    expect_clean(run, "8 77.82, 0 0.00, 10 57.67, 0 0.00, 20 176.27")
    expect_gray_first(20, 18)
  })
}

// Gum with a socket, and the root of the die that stands in it, 0.1 mm away.
fn socket_and_root() -> List<Triangle> {
  lathe.square_tooth([(6, -1), (4.1, 0), (2.6, -5.1)])
    + lathe.flipped(lathe.square_tooth([(4, 0), (2.5, -5)]))
}

test "a die's undercut is judged, whether the rim is nearer to it or to its socket" with scenarios {
  crown = lathe.square_tooth([(4, 0), (3, 0.5), (2.75, 3), (1.5, 3), (1.25, 0), (1.65, -2.5)])
  points = lathe.square(each(4.06, 4.05, 4), 0)
  with_tool(() => {
    run = run_find(socket_and_root() + crown, upright, points)
    expect figures_of(run) == "266.971: 8 29.37, 16 90.90, 0 0.00, 18 63.44, 0 0.00, 28 416.98"
    expect run.stderr == ""
    expect_gray_first(28, 42)
  })
}

test "a clean die seats, and the neighbor that's joined to its socket is gray" with scenarios {
  points = lathe.square(each(4.06, 4.05, 4), 0)
  with_tool(() => {
    triangles = socket_and_root() + upright_neighbor(6, 5, 6, 10) + lathe.clean_crown()
    run = run_find(triangles, "{upright} --allowance 0.05", points)
    expect_clean(run, "8 99.61, 0 0.00, 10 56.30, 0 0.00, 32 561.83")
    expect_gray_first(32, 18)
  })
}

test "whatever is around it, just the tooth is judged, and it's refused when it's flipped" (
  seed: u16,
  setting: made_up.Setting,
) with scenarios {
  scene = made_up.any_scene(seed, setting)
  with_tool(() => {
    run = run_find(scene.triangles, upright, scene.rim)
    expect run.exit_code == 0 and run.stderr == ""
    expect grays_in_model() == scene.sides.map(side => side == :other)

    // A loose hollow that's inside out looks like a loose root, so it can't be told from one.
    flipped = run_find(lathe.flipped(scene.triangles), upright, scene.rim)
    if setting == :seam and not scene.has_stump() {
      expect flipped.stderr.contains("everything went by height")
    } else {
      expect flipped == refusal(inside_out)
    }
  })
}
