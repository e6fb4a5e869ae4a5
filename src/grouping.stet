// Sorts numbers into groups by counting, with all the groups in one list.

pub type Groups { starts: List<u32>, all: List<u32> }

// Puts each number below `count` in the group that `group_of` names, or in none. A group is in
// order.
pub inline fn Groups.new(count: Size, group_count: Size, group_of: fn(Size) -> Size?) -> Groups {
  var starts = List.filled(group_count + 2, u32(0))
  for number in 0..count {
    if group_of(number) is some(group) { starts[group + 2] += 1 }
  }

  for at in 2..starts.size { starts[at] += starts[at - 1] }

  // Each group's start is kept one place on, where filling the group makes it the next one's.
  var all = List.filled(starts[group_count + 1], u32(0))
  for number in 0..count {
    group = group_of(number) else continue
    all[starts[group + 1]] = u32(number)
    starts[group + 1] += 1
  }

  starts.pop()
  Groups { starts, all }
}

pub fn Groups.count(self) -> Size { @starts.size - 1 }

// Every group's members, one group after another.
pub fn Groups.everyone(self) -> [u32] { @all }

// Where a group starts in `everyone`, which is where the one before it ends.
pub inline fn Groups.start(self, group: Size) -> Size { @starts[group] }

pub inline fn Groups.members(self, group: Size) -> [u32] {
  @all[@starts[group]..@starts[group + 1]]
}

// Sorts each group. Members with the same key stay in order.
pub inline fn Groups.sort_each(edit self, key: fn(u32) -> Int) {
  for group in 0..@count() {
    edit members = @all[@starts[group]..@starts[group + 1]]
    if not members.is_sorted_by(member => key(member)) { members.sort_by(member => key(member)) }
  }
}

test "each group has its own numbers, in order" (keys: List<u8>) {
  groups = Groups(keys.size, 4, at => if keys[at] % 5 < 4 { keys[at] % 5 } else { none })
  numbers = List.filled_by(keys.size, at => u32(at))
  for group in 0..groups.count() {
    expect groups.members(group) == numbers.filter(at => keys[at] % 5 == group)
  }
}
