// The numbers below some size, sorted into groups by a small key.

pub type Groups { pub readonly members: List<u32>, starts: List<u32> }

pub inline fn Groups.new(size: Size, group_count: Size, group_of: fn(Size) -> Size) -> Groups {
  // Each group's entry moves back from its end to its start.
  var starts = List<u32>.filled(group_count + 1, 0), members = List<u32>.filled(size, 0)
  for i in 0..size { starts[group_of(i)] += 1 }
  for group in 0..group_count { starts[group + 1] += starts[group] }
  for i in reverse 0..size {
    edit start = starts[group_of(i)]
    start -= 1
    members[start] = u32(i)
  }

  Groups { members, starts }
}

pub inline fn Groups.get(self, group: Size) -> [u32] {
  @members[@starts[group]..@starts[group + 1]]
}

test "each group has its own numbers, in order" (keys: List<u8>) {
  groups = Groups(keys.size, 5, i => Int(keys[i] % 5))
  all = List.filled_by(keys.size, i => u32(i))
  for group in 0..5 {
    expect groups.get(group) == all.filter(i => Int(keys[i] % 5) == group)
  }
}
