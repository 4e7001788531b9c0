// A list that different cores made a run of each, and that's never joined into one.

pub type Runs<T> { runs: List<List<T>>, ends: List<Size>, pub readonly joined: ProofOnly<List<T>> }
  claim @ends.size == @runs.size and @joined.size == (@ends.last() else 0)
  claim every i, run in @runs {
    run.size <= @ends[i] <= @joined.size and identical(run, @joined[@ends[i] - run.size..@ends[i]])
  }

pub fn Runs.new<T>() -> Runs<T> { Runs { runs: [], ends: [], joined: proof_only([]) } }

pub fn Runs.size(self) -> Size { @ends.last() else 0 }

pub fn Runs.push(edit self, take run: List<T>) {
  claim identical(@joined, old @joined + run)

  @ends.push(@size() + run.size)
  @joined = proof_only(@joined + run)
  @runs.push(run)
}

pub fn Runs.of<T>(take lists: List<List<T>>) -> Runs<T> {
  claim identical(result.joined, lists.flat_map(list => list))

  var all = Runs<T>()
  for list in take lists { all.push(list) }

  all
}

pub fn Runs.part<T: Copy>(self, first: Size, size: Size) -> List<T> {
  claim size == 0
    or (first + size <= @joined.size and identical(result, @joined[first..first + size]))

  var items = List<T>(), at = @ends.partition_point(end => end <= first)
  items.reserve(size)
  while items.size < size {
    run = @runs[at]
    items.extend(run[first + items.size - (@ends[at] - run.size)..].first_items(size - items.size))
    at += 1
  }

  items
}

test "a part is that of the joined list" (lists: List<List<u8>>, from: u8, size: u8) {
  var runs = Runs<u8>()
  for list in lists { runs.push(list) }
  joined = lists.flatten()
  first = min(Int(from % 8), joined.size)
  expected = joined[first..].first_items(size)
  expect runs.size() == joined.size
  expect runs.part(first, expected.size) == expected
}
