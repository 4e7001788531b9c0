// Tests the report and its direction, with `--max-tilt`, `--max-taper` and `--axis`.
import server/scenarios { CommandResult, read_file_bytes, run_command }
import ../lathe
import ../main { with_tool, write_tooth }
import ../sample

const axis_note =
  "crownseat: took the tooth to point along +Z. For one that points down, give --axis 0,0,-1\n"

// By hand: the wall at +X overhangs by atan(1/10) and has an area of sqrt(101), which makes 57.391.
// The wall at -X leans by atan(3/10), which is 16.7 degrees, and has an area of sqrt(109).
test "the report, when no tilt is permitted" with scenarios {
  with_tool(() => {
    expected = """
      Direction   0.000000,0.000000,1.000000
      Tilt        0.00° of 0° permitted
      Overhang    57.391 mm²·° (57.391 with no tilt)
      Least lean  -5.71°
      Tried       1 direction

      Class            Color    Triangles         mm²
      Overhang         red              1       10.05
      Good wall        blue             2       20.10
      Too much taper   yellow           1       10.44
      Top or shoulder  ivory            0        0.00
      No area          black            0        0.00
      Below the rim    gray             0        0.00

      """
    expect run_command("find in.stl rim -o out.ply --max-tilt 0")
      == CommandResult { stdout: expected, stderr: axis_note }
    expect read_file_bytes("out.ply") is some(model) and model.starts_with("ply\n")
  })
}

test "tilting clears the overhang, and the options are obeyed" with scenarios {
  with_tool(() => {
    report = run_command("find in.stl rim -o out.ply").stdout
    expect report.contains("Overhang    0.000 mm²·° (57.391 with no tilt)")
    expect run_command("find in.stl rim -o out.ply --max-tilt 3").stdout.contains("3.00° of 3°")
    expect run_command("find in.stl rim -o out.ply --max-tilt 0 --max-taper 17").stdout
      .contains("Good wall        blue             3 ")
    expect run_command("find in.stl rim -o out.ply --max-tilt 0 --axis -3,0,4").stdout
      .starts_with("Direction   -0.600000,0.000000,0.800000\n")
  })
}

test "the report and the model name one direction, which rounding leaves in the cone"
    with scenarios {
  with_tool(() => {
    for limit in 1..=5 {
      report = run_command("find in.stl rim -o out.ply --max-tilt {limit}").stdout
      printed = report.lines()[0].trim_prefix("Direction   ")
      [x, y, z] = printed.split(',').filter_map(part => part.to_float())
        else panic("a vector has three numbers")
      expect F64(limit) - 0.001 < x.hypot(y).atan2(z).to_degrees() <= F64(limit)
      expect read_file_bytes("out.ply") is some(model) and model.contains("direction {printed}\n")
    }
  })
}

test "the report's tilt isn't rounded up past the permitted one" with scenarios {
  with_tool(() => {
    report = run_command("find in.stl rim -o out.ply --max-tilt 2.996").stdout
    expect report.lines()[1] == "Tilt        2.99° of 2.996° permitted"
  })
}

fn write_turned_sample(quarters: Int) {
  tooth = sample.Tooth { detail: 16 }
  triangles = lathe.moved(tooth.triangles(), point => lathe.turned(point, quarters))
  write_tooth(triangles, tooth.rim().map(point => lathe.turned(point, quarters)))
}

fn classes_when_turned(quarters: Int, tooth_axis: Str) -> Text {
  write_turned_sample(quarters)
  report = run_command("find in.stl rim -o out.ply --max-tilt 0 --axis {tooth_axis}").stdout
  report.cut_text("Class").1 else panic("a report has a table")
}

// The sample has a root, which would be surveyed if the rim took the wrong side for its top.
test "a tooth that's turned gets the same classes, along an axis that's turned with it"
    with scenarios {
  (quarters, tooth_axis) = each((1, "0,-1,0"), (2, "0,0,-1"), (3, "0,1,0"))
  with_tool(() => {
    expect classes_when_turned(quarters, tooth_axis) == classes_when_turned(0, "0,0,1")
  })
}

test "a tooth that points down isn't surveyed from its root in silence" with scenarios {
  with_tool(() => {
    write_turned_sample(2)
    run = run_command("find in.stl rim -o out.ply --max-tilt 0")
    expect run.exit_code == 0 and run.stderr.contains("--axis 0,0,-1")
  })
}

test "an answer says which axis it took just if none was given, and is otherwise the same"
    with scenarios {
  (quarters, options) = (each(0, 2), each("--max-tilt 0", "--max-tilt 2 --max-taper 5"))
  with_tool(() => {
    write_turned_sample(quarters)
    given = run_command("find in.stl rim -o out.ply {options} --axis 0,0,1")
    expect given.exit_code == 0 and given.stderr == ""
    expect run_command("find in.stl rim -o out.ply {options}")
      == CommandResult { stdout: given.stdout, stderr: axis_note }
  })
}
