// Tests the files that the commands read and write.
import server/scenarios {
  CommandResult, check_all_or_nothing, read_file, read_file_bytes, run_command, write_file,
}
import ../lathe
import ../main { pyramid, refusal, refusal_by_height, rim_is_off, pyramid_rim, with_tool }
import ../stl

test "a tooth gives the same report in every format" with scenarios {
  with_tool(() => {
    expected = run_command("find in.stl rim -o out.ply")
    vertices = pyramid_rim.lines().map(line => "v {line}\n").join("")
    write_file("IN.OBJ", "{vertices}v 2 0 10\nf 1 2 5\nf 2 3 5\nf 3 4 5\nf 4 1 5\n")
    expect run_command("find IN.OBJ rim -o out.ply") == expected
    expect run_command("find out.ply rim -o again.ply") == expected
    expect read_file_bytes("again.ply") == read_file_bytes("out.ply")
    expect run_command("find rim rim -o out.ply")
      == refusal("rim: a mesh's name has to end in .stl, .obj or .ply")
  })
}

test "the sample can be surveyed, and never replaces a file" with scenarios {
  with_tool(() => {
    expect run_command("sample -o demo --detail 16") == CommandResult {}
    expect run_command("find demo/tooth.stl demo/rim.pts -o out.ply").exit_code == 0
    write_file("demo/tooth.stl", "a real scan")
    expect run_command("sample -o demo --detail 16").exit_code == 3
    expect read_file("demo/tooth.stl") == "a real scan"
  })
}

test "bad input is refused, and nothing is written" with scenarios {
  with_tool(() => {
    write_file("short", "0 0 0\n1 1 0\n")
    write_file("high", pyramid_rim.replace(" 0", " 50"))
    write_file("cut.stl", pyramid()[..60])
    expect run_command("find no.stl rim -o out") == refusal("no.stl: no such file or folder")
    expect run_command("find in.stl short -o out")
      == refusal("short: a rim needs at least 3 points")
    expect run_command("find in.stl high -o out") == rim_is_off("high", 2, "40.125")
    for triangles in [lathe.skin([lathe.square(0.5, -3), lathe.square(1, 0)]), []] {
      write_file("root.stl", stl.write(triangles))
      expect run_command("find root.stl rim -o out")
        == refusal_by_height("root.stl: the mesh has no surface above the rim")
    }

    expect run_command("find cut.stl rim -o out")
      == refusal("cut.stl: line 5: this isn't the line that comes next in an STL file")
    for option in [
      "--max-tilt 91", "--max-tilt -1", "--max-tilt nan", "--max-taper 46", "--axis 0,0,0",
    ] {
      expect run_command("find in.stl rim -o out {option}").exit_code == 2
    }

    expect read_file_bytes("out") is none
  })
}

test "an input is never overwritten" with scenarios {
  with_tool(() => {
    expect run_command("find in.stl rim -o ./in.stl") == refusal("--out is one of the inputs")
    expect run_command("find in.stl rim -o rim") == refusal("--out is one of the inputs")
    expect read_file("in.stl") == pyramid()
    expect read_file("rim") == pyramid_rim
  })
}

test "whatever fails, the model is the old one or the whole new one" with scenarios {
  with_tool(() => {
    write_file("out.ply", "an earlier model")
    check_all_or_nothing("find in.stl rim -o out.ply --max-tilt 0")
  })
}
