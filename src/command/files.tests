// Tests the files that the commands read and write.
import server/scenarios {
  CommandResult, check_all_or_nothing, read_file, read_file_bytes, run_command, write_file,
}
import ../lathe
import ../main {
  expect_model_matches, pyramid, pyramid_rim, quiet_report, refusal, refusal_by_height, rim_is_off,
  upright, with_tool,
}
import ../rim_file
import ../stl

test "a tooth gives the same report in every format" with scenarios {
  with_tool(() => {
    expected = run_command("find in.stl rim -o out.ply")
    vertices = pyramid_rim.lines().map(line => "v {line}\n").join("")
    write_file("IN.OBJ", "{vertices}v 2 0 10\nf 1 2 5\nf 2 3 5\nf 3 4 5\nf 4 1 5\n")
    expect run_command("find IN.OBJ rim -o out.ply") == expected
    expect run_command("find out.ply rim -o again.ply") == expected
    expect read_file_bytes("again.ply") == read_file_bytes("out.ply")
    expect run_command("find rim rim -o out.ply")
      == refusal("rim: a mesh's name has to end in .stl, .obj or .ply")
  })
}

// Its faces are quads, but for the last, which has no area.
const text_ply = """
  ply
  format ascii 1.0
  comment a scan
  element vertex 19
  property float x
  property float y
  property float z
  element face 15
  property list uchar int vertex_indices
  end_header
  -3 -3 -3
  -3 3 -3
  3 3 -3
  3 -3 -3
  4 4 0
  4 -4 0
  -4 4 0
  -4 -4 0
  3 3 0.5
  3 -3 0.5
  -3 3 0.5
  -3 -3 0.5
  2.4 2.75 5
  2.4 -2.75 5
  -2.75 2.75 5
  -2.75 -2.75 5
  0 0 6
  0 0 7
  0 0 8
  4 0 1 2 3
  4 3 2 4 5
  4 2 1 6 4
  4 1 0 7 6
  4 0 3 5 7
  4 5 4 8 9
  4 4 6 10 8
  4 6 7 11 10
  4 7 5 9 11
  4 9 8 12 13
  4 8 10 14 12
  4 10 11 15 14
  4 11 9 13 15
  4 13 12 14 15
  3 16 17 18

  """

test "a text PLY file of quads is surveyed, with a .pts rim that has commas" with scenarios {
  with_tool(() => {
    write_file("t.ply", text_ply)
    write_file("r.pts", "# tooth 36\nBEGIN_36\n4, -4, 0\n4, 4, 0\n-4, 4, 0\n-4, -4, 0\nEND_36\n")
    run = run_command("find t.ply r.pts -o out.ply {upright} --max-taper 5")
    expect quiet_report(run) == """
      Direction   0.000000,0.000000,1.000000
      Tilt        0.00° of 0° permitted
      Overhang    0.000 mm²·° (0.000 with no tilt)
      Least lean  3.18°
      Tried       1 direction

      Class            Color    Triangles         mm²
      Overhang         red              0        0.00
      Good wall        blue             6       76.17
      Too much taper   yellow           2       26.10
      Top or shoulder  ivory           10       59.63
      No area          black            1        0.00
      Below the rim    gray            10      124.54

      """
    expect_model_matches(run.stdout)
  })
}

test "the sample can be surveyed, and never replaces a file" with scenarios {
  with_tool(() => {
    expect run_command("sample -o demo --detail 16") == CommandResult {}
    expect run_command("find demo/tooth.stl demo/rim.pts -o out.ply").exit_code == 0
    write_file("demo/tooth.stl", "a real scan")
    expect run_command("sample -o demo --detail 16").exit_code == 3
    expect read_file("demo/tooth.stl") == "a real scan"
  })
}

test "a second sample in one folder leaves both files as they were" with scenarios {
  with_tool(() => {
    expect run_command("sample -o demo --detail 16") == CommandResult {}
    (tooth, points) = (read_file_bytes("demo/tooth.stl"), read_file_bytes("demo/rim.pts"))
    expect tooth is not none and points is not none

    again = run_command("sample -o demo --detail 16")
    expect again.exit_code == 3 and again.stdout == "" and again.stderr.contains("tooth.stl")
    expect (read_file_bytes("demo/tooth.stl"), read_file_bytes("demo/rim.pts")) == (tooth, points)
  })
}

test "bad input is refused, and nothing is written" with scenarios {
  with_tool(() => {
    write_file("short", "0 0 0\n1 1 0\n")
    write_file("high", pyramid_rim.replace(" 0", " 50"))
    write_file("cut.stl", pyramid()[..60])
    expect run_command("find no.stl rim -o out") == refusal("no.stl: no such file or folder")
    expect run_command("find in.stl short -o out")
      == refusal("short: a rim needs at least 3 points")
    expect run_command("find in.stl high -o out") == rim_is_off("high", 2, "40.125")
    for triangles in [lathe.skin([lathe.square(0.5, -3), lathe.square(1, 0)]), []] {
      write_file("root.stl", stl.write(triangles))
      expect run_command("find root.stl rim -o out")
        == refusal_by_height("root.stl: the mesh has no surface above the rim")
    }

    expect run_command("find cut.stl rim -o out")
      == refusal("cut.stl: line 5: this isn't the line that comes next in an STL file")
    for option in [
      "--max-tilt 91", "--max-tilt -1", "--max-tilt nan", "--max-taper 46", "--axis 0,0,0",
    ] {
      expect run_command("find in.stl rim -o out {option}").exit_code == 2
    }

    expect read_file_bytes("out") is none
  })
}

test "an input is never overwritten" with scenarios {
  with_tool(() => {
    expect run_command("find in.stl rim -o ./in.stl") == refusal("--out is one of the inputs")
    expect run_command("find in.stl rim -o rim") == refusal("--out is one of the inputs")
    expect read_file("in.stl") == pyramid()
    expect read_file("rim") == pyramid_rim
  })
}

test "an OBJ file is left as it was when it's named as the model" with scenarios {
  with_tool(() => {
    corners = lathe.clean_tooth().map(t => t.corners().map(p => "v {p.x} {p.y} {p.z}\n").join(""))
    text = corners.map(lines => "{lines}f -3 -2 -1\n").join("")
    write_file("t.obj", text)
    write_file("r.pts", rim_file.write(lathe.square(4, 0)))
    expect run_command("find t.obj r.pts -o ./t.obj {upright}")
      == refusal("--out is one of the inputs")
    expect read_file("t.obj") == text
  })
}

test "whatever fails, the model is the old one or the whole new one" with scenarios {
  with_tool(() => {
    write_file("out.ply", "an earlier model")
    check_all_or_nothing("find in.stl rim -o out.ply --max-tilt 0")
  })
}
