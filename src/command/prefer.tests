// Tests `--prefer`.
import random
import server/scenarios { CommandResult, read_file_bytes, run_command }
import ../axis { Axis }
import ../lathe
import ../main { expect_model_matches, quiet_report, run_find, upright, with_tool }

test "a preferred direction that's as good is taken" with scenarios {
  with_tool(() => {
    run = run_find(lathe.clean_tooth(), "--axis 0,0,1 --prefer 0.09,0,1")
    expect quiet_report(run) == """
      Direction   0.089638,0.000000,0.995974
      Tilt        5.14° of 15° permitted
      Overhang    0.000 mm²·° (0.000 with no tilt)
      Least lean  1.20°
      Tried       902 directions
      Preferred   taken

      Class            Color    Triangles         mm²
      Overhang         red              0        0.00
      Good wall        blue             6       74.71
      Too much taper   yellow           2       24.90
      Top or shoulder  ivory           10       56.30
      No area          black            0        0.00
      Below the rim    gray            10      124.54

      """
  })
}

test "a preferred direction with more overhang isn't taken" with scenarios {
  with_tool(() => {
    run = run_find(lathe.clean_tooth(), "--axis 0,0,1 --prefer 0.2,0,1")
    expect quiet_report(run) == """
      Direction   0.000000,0.000000,1.000000
      Tilt        0.00° of 15° permitted
      Overhang    0.000 mm²·° (0.000 with no tilt)
      Least lean  6.34°
      Tried       902 directions
      Preferred   not taken, overhang 123.758 mm²·°

      Class            Color    Triangles         mm²
      Overhang         red              0        0.00
      Good wall        blue             8       99.61
      Too much taper   yellow           0        0.00
      Top or shoulder  ivory           10       56.30
      No area          black            0        0.00
      Below the rim    gray            10      124.54

      """
  })
}

test "a preferred direction may have any length, and point down" with scenarios {
  with_tool(() => {
    down = lathe.upside_down(lathe.clean_tooth())
    run = run_find(down, "--axis 0,0,-1 --prefer -1,2,-40")
    expect quiet_report(run) == """
      Direction   -0.024961,0.049922,-0.998441
      Tilt        3.20° of 15° permitted
      Overhang    0.000 mm²·° (0.000 with no tilt)
      Least lean  3.48°
      Tried       902 directions
      Preferred   taken

      Class            Color    Triangles         mm²
      Overhang         red              0        0.00
      Good wall        blue             8       99.61
      Too much taper   yellow           0        0.00
      Top or shoulder  ivory           10       56.30
      No area          black            0        0.00
      Below the rim    gray            10      124.54

      """
  })
}

test "a preferred axis is tried again, and loses on a leaning tooth" with scenarios {
  with_tool(() => {
    run = run_find(lathe.leaning_tooth(), "--axis 0,0,1 --prefer 0,0,1")
    expect quiet_report(run) == """
      Direction   0.163920,0.000454,0.986474
      Tilt        9.43° of 15° permitted
      Overhang    0.000 mm²·° (165.062 with no tilt)
      Least lean  3.09°
      Tried       1,130 directions
      Preferred   not taken, overhang 165.062 mm²·°

      Class            Color    Triangles         mm²
      Overhang         red              0        0.00
      Good wall        blue             8      104.37
      Too much taper   yellow           0        0.00
      Top or shoulder  ivory           10       61.55
      No area          black            0        0.00
      Below the rim    gray            10      124.54

      """
  })
}

test "a leaning tooth seats along a preferred direction" with scenarios {
  with_tool(() => {
    run = run_find(lathe.leaning_tooth(), "--axis 0,0,1 --allowance 0.05 --prefer 0.13,0.02,1")
    expect quiet_report(run) == """
      Direction   0.128890,0.019829,0.991461
      Tilt        7.49° of 15° permitted
      Overhang    0.000 mm²·° (165.062 with no tilt)
      Least lean  1.07°
      Tried       1,130 directions
      Preferred   taken

      Class            Color    Triangles         mm²
      Overhang         red              0        0.00
      Slight overhang  pink             0        0.00
      In shadow        purple           0        0.00
      Good wall        blue             8      104.37
      Too much taper   yellow           0        0.00
      Top or shoulder  ivory           10       61.55
      No area          black            0        0.00
      Below the rim    gray            10      124.54

      Deepest     0.00 mm
      Undercuts   0
      Verdict     seats

      """
  })
}

test "if a preferred direction isn't taken, the depths are the search's" with scenarios {
  with_tool(() => {
    run = run_find(lathe.ledged_tooth(), "--axis 0,0,1 --allowance 0.12 --prefer -0.1,0,1")
    expect quiet_report(run) == """
      Direction   0.049937,-0.001982,0.998750
      Tilt        2.86° of 15° permitted
      Overhang    76.564 mm²·° (92.403 with no tilt)
      Least lean  -13.84°
      Tried       974 directions
      Preferred   not taken, overhang 124.002 mm²·°

      Class            Color    Triangles         mm²
      Overhang         red              1        2.82
      Slight overhang  pink             1        2.71
      In shadow        purple           0        0.00
      Good wall        blue            18       98.32
      Too much taper   yellow           4       27.65
      Top or shoulder  ivory           10       56.30
      No area          black            0        0.00
      Below the rim    gray            10      124.54

      Deepest     0.17 mm
      Undercuts   1
        0.17 mm deep, 2.82 mm², 4.06 mm from the rim, at 2.65,0.87,3.83
      Verdict     block out

      """
  })
}

test "with no tilt permitted, a preferred axis is taken, overhang and all" with scenarios {
  with_tool(() => {
    run = run_find(lathe.leaning_tooth(), "--axis 0,0,1 --max-tilt 0 --prefer 0,0,2")
    expect quiet_report(run) == """
      Direction   0.000000,0.000000,1.000000
      Tilt        0.00° of 0° permitted
      Overhang    165.062 mm²·° (165.062 with no tilt)
      Least lean  -6.34°
      Tried       2 directions
      Preferred   taken

      Class            Color    Triangles         mm²
      Overhang         red              2       26.03
      Good wall        blue             4       51.83
      Too much taper   yellow           2       26.51
      Top or shoulder  ivory           10       61.55
      No area          black            0        0.00
      Below the rim    gray            10      124.54

      """
  })
}

test "a preferred direction needs three numbers that aren't all zero" with scenarios {
  with_tool(() => {
    for bad in ["0,0,0", "0,1", "0,0,1,0", "up", "nan,0,1", "1e999,0,1"] {
      run = run_command("find in.stl rim -o out.ply --prefer {bad}")
      expect run.exit_code == 2 and run.stdout == ""
      expect run.stderr.contains("--prefer") and run.stderr.contains("three numbers")
    }

    expect read_file_bytes("out.ply") is none
  })
}

fn tilt_warning(tilt: Str, limit: Str) -> Text {
  "crownseat: warning: the preferred direction has no more overhang, but wasn't taken because "
    + "it's tilted {tilt}°, and --max-tilt permits {limit}°.\n"
}

// By hand: 0.16,0,1 is tilted 9.09 degrees, which clears the wall that overhangs by 6.34.
test "a preferred direction that's too tilted isn't taken or counted, though it has no overhang"
    with scenarios {
  limit = each("0", "3")
  with_tool(() => {
    options = "--axis 0,0,1 --max-tilt {limit}"
    without = quiet_report(run_find(lathe.leaning_tooth(), options))
    model = read_file_bytes("out.ply")
    expect run_command("find in.stl rim -o new.ply {options} --prefer 0.16,0,1") == CommandResult {
      stdout: without.replace("\n\n", "\nPreferred   not taken, overhang 0.000 mm²·°\n\n"),
      stderr: tilt_warning("9.09", limit),
    }

    expect read_file_bytes("new.ply") == model
  })
}

test "with a preferred direction that's too tilted, the report and the model are the axis's"
    with scenarios {
  with_tool(() => {
    run = run_find(lathe.leaning_tooth(), "{upright} --prefer 0.16,0,1")
    expect run.stdout == """
      Direction   0.000000,0.000000,1.000000
      Tilt        0.00° of 0° permitted
      Overhang    165.062 mm²·° (165.062 with no tilt)
      Least lean  -6.34°
      Tried       1 direction
      Preferred   not taken, overhang 0.000 mm²·°

      Class            Color    Triangles         mm²
      Overhang         red              2       26.03
      Good wall        blue             4       51.83
      Too much taper   yellow           2       26.51
      Top or shoulder  ivory           10       61.55
      No area          black            0        0.00
      Below the rim    gray            10      124.54

      """
    expect run.exit_code == 0 and run.stderr == tilt_warning("9.09", "0")
    expect_model_matches(run.stdout)
  })
}

test "a preferred direction that ties is counted, and one that's barely too tilted is shown so"
    with scenarios {
  with_tool(() => {
    run = run_find(lathe.clean_tooth(), "{upright} --prefer 1e-6,0,1")
    expect run.stdout.contains("2 directions\nPreferred   not taken, overhang 0.000 mm²·°\n")
    expect run.exit_code == 0 and run.stderr == tilt_warning("0.01", "0")
  })
}

test "the figures, colors and depths are all the preferred direction's, or all the search's" (
  seed: u16,
) with scenarios {
  // A loose roof doesn't overhang, so directions that tie have different depths under it.
  tooth = lathe.clean_tooth() + lathe.quad(lathe.square(2, 6))
  var rng = random.new(seed)
  mine = "{(rng.float() - 0.5) / 3.0},{(rng.float() - 0.5) / 3.0},1"
  with_tool(() => {
    lines = quiet_report(run_find(tooth, "--allowance 0.1 --axis 0,0,1 --prefer {mine}")).lines()
    model = read_file_bytes("out.ply")
    is_taken = lines[5] == "Preferred   taken"
    alone = if is_taken { "--axis {mine} --max-tilt 0" } else { "--axis 0,0,1" }
    expected = quiet_report(run_find(tooth, "--allowance 0.1 {alone}")).lines()
    expect read_file_bytes("out.ply") == model
    expect (lines[0], lines[3], lines[6..]) == (expected[0], expected[3], expected[5..])
    expect lines[2].cut('(').0 == expected[2].cut('(').0
    expect quiet_report(run_find(tooth, "--axis 0,0,1 --prefer {mine}")).lines()[..6] == lines[..6]
  })
}

test "a bridge's second tooth takes the first's direction, though that's on the cone's edge"
    with scenarios {
  options = "--axis {each("0,0,1", "1,2,100")} --max-tilt {each(1..=5)}"
  with_tool(() => {
    first = quiet_report(run_find(lathe.leaning_tooth(), options)).lines()
    direction = first[0].trim_prefix("Direction   ")
    second = quiet_report(run_find(lathe.clean_tooth(), "{options} --prefer {direction}")).lines()
    expect second[1] == first[1] and second[5] == "Preferred   taken"

    // Six decimals don't make a length of exactly 1, so the last digit may change.
    mine = Axis.read(direction)?.unit else panic("it's a vector")
    expect second[0].trim_prefix("Direction   ").split(',').filter_map(part => part.to_float())
      == [mine.x.round_to(6), mine.y.round_to(6), mine.z.round_to(6)]
  })
}
