import vectors { vec3 }
import ./broken
import ./reading { Error }

test "points may have commas, comments, Windows line ends and a wrapper" {
  expected: List<Point> = [vec3(1, 2, 3), vec3(-0.5, 0, 40)]
  expect read("1 2 3\n-.5 0 4e1") == expected
  expect read("\u{feff}# margin\r\n1,2,3\r\n\r\n-0.5,\t+0, 40 # last\r\n") == expected
  expect read("BEGIN_16\n1 2 3\n-0.5 0 40\nEND_16\n") == expected
}

test "a damaged rim is refused" {
  line = each("1 2", "1 2 3 4", "1 2 x", "1 2 nan", "1 2 1e39", "1,5 2,5 3,5")
  expect read("0 0 0\n\n{line}\n") fails Error { problem: :bad_point, line: 3 }
  expect read("BEGIN\n1 2 3\n") fails Error { problem: :cut_short, .. }
  expect read("BEGIN_1\n1 2 3\nEND_1\nBEGIN_2\n") fails Error { problem: :second_loop, line: 4 }
}

test "a rim reads back as it was written" (points: List<Point>) {
  finite = points.filter(point => point.is_finite())
  expect read(write(finite)) == finite
}

test "a point isn't passed over as a part of the wrapper" {
  expect read("BEGIN 1 2 3\n4 5 6\nEND\n") fails Error { problem: :bad_point, line: 1 }
}

test "a broken rim file is refused or read whole" {
  text = each("1 2 3\n4 5 6\n7 8 9\n", "BEGIN_16\n1 2 3\n4 5 6\n7 8 9\nEND_16\n")
  for version in broken.versions_of(text) {
    points = read(version) catch _ { continue }
    expect points == read(text)
  }
}
