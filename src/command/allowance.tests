// Tests `--allowance`: depths, undercuts and the verdict.
import vectors { vec3 }
import server/scenarios { CommandResult, read_file_bytes, run_command }
import ../axis { Axis }
import ../lathe
import ../made_up
import ../main { faces_in_model, run_find, with_tool }
import ../plain

test "an allowance is from 0.01 to 1, and anything else is refused with that range" with scenarios {
  with_tool(() => {
    for bad in ["0", "0.0099", "1.001", "-0.5", "nan", "inf", "deep", "0,1"] {
      run = run_command("find in.stl rim -o out.ply --allowance {bad}")
      expect run.exit_code == 2 and run.stdout == "" and run.stderr.contains("from 0.01 to 1 mm")
    }

    expect read_file_bytes("out.ply") is none
    for good in ["0.01", "1"] {
      expect run_command("find in.stl rim -o out.ply --allowance {good}").exit_code == 0
    }
  })
}

test "an allowance leaves the first five lines, and colors just what's deeper red or purple" (
  seed: u16,
  is_fused: Bool,
) with scenarios {
  tooth = made_up.any_tooth(seed, is_fused)
  allowance = F64(seed % 30 + 1) / 100.0
  with_tool(() => {
    without = run_find(tooth.triangles, "", tooth.rim)
    run = run_find(tooth.triangles, "--allowance {allowance}", tooth.rim)
    expect (run.exit_code, run.stderr) == (without.exit_code, without.stderr)
    expect run.stdout.lines().first_items(5) == without.stdout.lines().first_items(5)
    if without.exit_code != 0 { return }

    direction =
      Axis.read(run.stdout.lines()[0].trim_prefix("Direction")) else panic("it's a vector")
    for i, face in faces_in_model() {
      depth = face.depth else panic("the model has depths")
      expect (face.class is :overhang | :in_shadow) == (F64(depth) > allowance)
      if face.class is :no_area | :gray {
        expect depth == 0.0
      } else {
        lean = plain.lean(tooth.triangles[i], direction.unit)
        expect if face.class is :overhang | :slight_overhang {
          lean < -0.009
        } else {
          lean > -0.011
        }
      }
    }
  })
}

test "nothing gray changes a depth, though it leans over the tooth" with scenarios {
  crown = lathe.guttered_crown()
  neighbor =
    lathe.quad([vec3(5.5, 5.5, 1), vec3(5.5, -5.5, 1), vec3(2.5, -5.5, 7), vec3(2.5, 5.5, 7)])
  with_tool(() => {
    seen = [lathe.square_root(), lathe.square_gum() + neighbor].map(gray => {
      expect run_find(gray + crown, "--allowance 0.1").exit_code == 0
      copy faces_in_model()[gray.size..]
    })

    expect seen[0] == seen[1] and seen[0].any(face => face.depth is some(depth) and depth > 0.1)
  })
}

// Returns the report from the table's first row on.
fn table_of(run: CommandResult) -> Text {
  expect run.exit_code == 0
  run.stdout.cut_text("Triangles         mm²\n").1 else panic("a report has a table")
}

test "a ledge's undercut takes in the wall that's in its shadow" with scenarios {
  with_tool(() => {
    run = run_find(lathe.ledged_tooth(), "--max-tilt 0 --allowance 0.12")
    expect table_of(run) == """
      Overhang         red              1        2.82
      Slight overhang  pink             1        2.71
      In shadow        purple           1        8.19
      Good wall        blue            21      117.78
      Too much taper   yellow           0        0.00
      Top or shoulder  ivory           10       56.30
      No area          black            0        0.00
      Below the rim    gray            10      124.54

      Deepest     0.20 mm
      Undercuts   1
        0.20 mm deep, 11.01 mm², 2.82 mm from the rim, at 2.65,0.87,3.83
      Verdict     block out

      """
  })
}

test "a ledge whose triangles are flipped is still an undercut" with scenarios {
  tooth = lathe.ledged_tooth()
  with_tool(() => {
    flawed = tooth[..26] + lathe.flipped(tooth[26..28]) + tooth[28..]
    run = run_find(flawed, "--max-tilt 0 --allowance 0.12")
    expect table_of(run) == """
      Overhang         red              0        0.00
      Slight overhang  pink             0        0.00
      In shadow        purple           2       11.01
      Good wall        blue            21      117.78
      Too much taper   yellow           1        2.71
      Top or shoulder  ivory           10       56.30
      No area          black            0        0.00
      Below the rim    gray            10      124.54

      Deepest     0.20 mm
      Undercuts   1
        0.20 mm deep, 11.01 mm², 2.82 mm from the rim, at 2.65,0.87,3.83
      Verdict     block out

      """
  })
}

test "an undercut at the rim decides the verdict, in a tooth that points down" with scenarios {
  tooth = lathe.square_root() + lathe.capped([
    lathe.square(4, 0),
    lathe.oblong(-3.79, 3, 3, 0.05),
    lathe.oblong(-3.94, 2.95, 2.95, 0.8),
    lathe.oblong(-2.7, 2.35, 2.7, 3.5),
    lathe.oblong(-2.6, 2.8, 2.6, 4.5),
    lathe.square(2.5, 6),
  ])
  down = lathe.upside_down(tooth)
  with_tool(() => {
    run = run_find(down, "--axis 0,0,-1 --max-tilt 0 --allowance 0.03")
    expect table_of(run) == """
      Overhang         red              4       10.36
      Slight overhang  pink             0        0.00
      In shadow        purple           3       16.27
      Good wall        blue            22       86.26
      Too much taper   yellow           4       24.59
      Top or shoulder  ivory            9       47.68
      No area          black            0        0.00
      Below the rim    gray            10      124.54

      Deepest     0.30 mm
      Undercuts   2
        0.30 mm deep, 21.44 mm², 2.11 mm from the rim, at 2.50,-0.87,-3.83
        0.10 mm deep, 5.20 mm², 0.14 mm from the rim, at -3.84,0.98,-0.30
      Verdict     undercut at the rim

      """
  })
}

test "a leaning tooth seats along the chosen direction, under a gray neighbor" with scenarios {
  neighbor =
    lathe.quad([vec3(5.5, 5.5, 1), vec3(5.5, -5.5, 1), vec3(3.5, -5.5, 7), vec3(3.5, 5.5, 7)])
  with_tool(() => {
    run = run_find(
      lathe.square_gum() + neighbor + lathe.leaning_crown(),
      "--max-tilt 15 --allowance 0.05",
    )
    expect table_of(run) == """
      Overhang         red              0        0.00
      Slight overhang  pink             0        0.00
      In shadow        purple           0        0.00
      Good wall        blue             8      104.37
      Too much taper   yellow           0        0.00
      Top or shoulder  ivory           10       61.55
      No area          black            0        0.00
      Below the rim    gray            34      218.91

      Deepest     0.00 mm
      Undercuts   0
      Verdict     seats

      """
  })
}

test "the five deepest undercuts are listed, and a sixth still counts" with scenarios {
  tooth = lathe.lopsided_tooth([
    (3, 3.9, 0.05),
    (2.98, 3.96, 0.65),
    (2.95, 3.51, 1.55),
    (2.93, 3.6, 2.15),
    (2.9, 3.15, 3.05),
    (2.88, 3.27, 3.65),
    (2.85, 2.82, 4.55),
    (2.83, 2.97, 5.15),
    (2.8, 2.52, 6.05),
    (2.78, 2.7, 6.65),
    (2.75, 2.25, 7.55),
    (2.73, 2.46, 8.15),
    (2.7, 2.01, 9.05),
  ])
  with_tool(() => {
    run = run_find(tooth, "--max-tilt 0 --allowance 0.012")
    expect table_of(run) == """
      Overhang         red             12       21.20
      Slight overhang  pink             0        0.00
      In shadow        purple           3        5.92
      Good wall        blue            72      156.65
      Too much taper   yellow          10       28.71
      Top or shoulder  ivory            9       47.81
      No area          black            0        0.00
      Below the rim    gray            10      124.54

      Deepest     0.14 mm
      Undercuts   6
        0.14 mm deep, 6.25 mm², 7.42 mm from the rim, at 2.32,0.91,7.75
        0.12 mm deep, 6.31 mm², 5.90 mm from the rim, at 2.58,0.93,6.25
        0.10 mm deep, 3.51 mm², 4.88 mm from the rim, at 2.87,0.94,4.75
        0.08 mm deep, 3.54 mm², 3.35 mm from the rim, at 3.19,0.96,3.25
        0.06 mm deep, 3.57 mm², 1.81 mm from the rim, at 3.54,0.98,1.75
      Verdict     undercut at the rim

      """
  })
}

test "a slight overhang seats, but a hole in the top makes that unsure" with scenarios {
  with_tool(() => {
    run = run_find(lathe.ledged_tooth()[..43], "--max-tilt 0 --allowance 0.25")
    expect table_of(run) == """
      Overhang         red              0        0.00
      Slight overhang  pink             2        5.53
      In shadow        purple           0        0.00
      Good wall        blue            22      125.97
      Too much taper   yellow           0        0.00
      Top or shoulder  ivory            9       43.80
      No area          black            0        0.00
      Below the rim    gray            10      124.54

      Deepest     0.20 mm
      Undercuts   0
      Verdict     seats (unsure)

      """
  })
}

test "under a thin lip, the nearest open point is above it" with scenarios {
  with_tool(() => {
    tooth = lathe.lopsided_tooth([(3, 3, 0.5), (2.7, 2.7, 4.7), (2.5, 3.6, 5)])
    run = run_find(tooth, "--max-tilt 0 --allowance 0.15")
    expect table_of(run) == """
      Overhang         red              1        2.56
      Slight overhang  pink             1        2.37
      In shadow        purple           3       27.36
      Good wall        blue             6       72.00
      Too much taper   yellow           6        6.02
      Top or shoulder  ivory            9       58.45
      No area          black            0        0.00
      Below the rim    gray            10      124.54

      Deepest     0.80 mm
      Undercuts   1
        0.80 mm deep, 29.92 mm², 0.75 mm from the rim, at 2.80,-1.00,3.30
      Verdict     block out

      """
  })
}
