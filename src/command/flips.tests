// Tests meshes that are inside out, or have some triangles flipped.
import server/scenarios { read_file_bytes }
import ../lathe
import ../made_up
import ../main {
  count_flipped, figures_of, flipped_warning, grays_in_model, inside_out, refusal,
  refusal_by_height, run_find, upright, with_tool,
}

test "an inside-out mesh's refusal mentions height just if everything went by it" with scenarios {
  joined = lathe.flipped(lathe.square_tooth([(4, 0), (3, 5)]))
  with_tool(() => {
    expect run_find(joined) == refusal(inside_out)
    expect run_find(lathe.unjoined(joined)) == refusal_by_height(inside_out)
  })
}

test "an inside-out tooth whose triangles aren't joined is refused, and nothing is written"
    with scenarios {
  with_tool(() => {
    loose = lathe.unjoined(lathe.flipped(lathe.clean_crown()), step: 0.001)
    expect run_find(loose) == refusal_by_height(inside_out)
    expect read_file_bytes("out.ply") is none
  })
}

test "a tooth whose cavity has no floor is accepted, and refused when it's flipped" with scenarios {
  tooth = lathe.flipped(lathe.quad(lathe.square(3.25, -7)))
    + lathe.square_tube([(3.25, -7), (4, 0), (3.85, 1), (2.75, 1), (3, -3)])
  with_tool(() => {
    expect run_find(lathe.flipped(tooth)) == refusal(inside_out)
    run = run_find(tooth)
    expect figures_of(run) == "329.665: 8 92.18, 8 31.75, 0 0.00, 8 29.04, 0 0.00, 10 246.41"
    expect run.stderr == ""
  })
}

test "whatever holes are clear of its rim, a tooth is accepted one way out and refused the other" (
  seed: u16,
) with scenarios {
  (triangles, points) = made_up.any_holed_tooth(seed)
  with_tool(() => {
    run = run_find(triangles, upright, points)
    expect run.exit_code == 0 and run.stderr == ""
    expect run_find(lathe.flipped(triangles), upright, points) == refusal(inside_out)
  })
}

test "a flipped band along the rim doesn't decide which way the rest faces" with scenarios {
  crown = lathe.square_tooth([(4, 0), (3.8, 0.3), (3, 5)])
  banded = lathe.square_root() + lathe.flipped(crown[..8]) + crown[8..]
  with_tool(() => {
    expect run_find(banded).stderr == flipped_warning("4 edges")
    expect run_find(lathe.flipped(banded)) == refusal(inside_out)
  })
}

test "a loose stump that's inside out is refused, though its shoulder isn't" with scenarios {
  shoulder = lathe.square_root() + lathe.skin([lathe.square(4, 0), lathe.square(3.5, 0.2)])
  stump = lathe.square_tooth([(3.49, 0.2), (3, 5)])
  with_tool(() => {
    expect run_find(shoulder + stump).exit_code == 0
    expect run_find(shoulder + lathe.flipped(stump)) == refusal(inside_out)
  })
}

test "an overhang whose triangles are flipped gets a warning" with scenarios {
  crown = lathe.guttered_crown()
  with_tool(() => {
    run = run_find(lathe.square_root() + crown[..8] + lathe.flipped(crown[8..10]) + crown[10..])
    expect figures_of(run) == "256.168: 6 9.64, 8 110.55, 2 3.21, 10 61.35, 0 0.00, 10 124.54"
    expect run.exit_code == 0 and run.stderr == flipped_warning("4 edges")
  })
}

test "whichever triangles are flipped, the warning counts the judged edges that show it" (
  seed: u16,
  is_fused: Bool,
  flips: [u16; 2],
) with scenarios {
  var tooth = made_up.any_tooth(seed, is_fused)
  for flip in flips {
    edit triangle = tooth.triangles[Int(flip) % tooth.triangles.size]
    swap(edit triangle.b, edit triangle.c)
  }

  with_tool(() => {
    run = run_find(tooth.triangles, upright, tooth.rim)
    if run == if is_fused { refusal_by_height(inside_out) } else { refusal(inside_out) } { return }
    count = count_flipped(tooth.triangles, grays_in_model())
    expect run.exit_code == 0 and run.stderr.contains("flipped") == (count > 0)
    if count > 0 {
      expect run.stderr.contains(flipped_warning(count.with_noun("edge", "edges")))
    }
  })
}
