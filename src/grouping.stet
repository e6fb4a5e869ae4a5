// Sorts numbers into groups by counting, with all the groups in one list.

import ./counting { item_at, place, seen }

pub type Groups { starts: List<u32>, all: List<u32> }
  claim @starts.size > 0 and @starts[0] == 0 and @starts[@starts.size - 1] == @all.size
  claim every j in 0..@starts.size {
    every i in 0..j { @starts[i] <= @starts[j] }
  }

// Puts each number below `count` in the group that `group_of` names, or in none. A group is in
// order.
pub inline fn Groups.new(count: Size, group_count: Size, group_of: fn(Size) -> Size?) -> Groups {
  claim result.count() == group_count
  claim every number in 0..count {
    if group_of(number) is some(group) { result.has(group, number) }
  }

  claim every group in 0..group_count {
    every at in result.start(group)..result.start(group + 1) {
      result.everyone()[at] < count and group_of(result.everyone()[at]) == group
    }
  }

  spec var keys: [Int] = []
  var starts = List.filled(group_count + 2, u32(0))
  for number in 0..count {
    invariant starts[0] == 0 and starts[1] == 0
    invariant every at in 2..starts.size { starts[at] == keys.count_of(at - 2) }
    invariant keys.size == number
    invariant every done in 0..number {
      keys[done] == Int(group_of(done) else -1) and keys[done] < group_count
    }

    key = group_of(number)
    spec keys += [Int(key else -1)]
    if key is some(group) { starts[group + 2] += 1 }
  }

  prove every at in 2..starts.size { starts[at] == seen(keys, count, at - 2) } by {
    counting.seen_is_a_count(keys, count, at - 2)
  }

  for at in 2..starts.size {
    invariant every done in 0..at { starts[done] == counting.start(keys, done - 1) }
    invariant every left in at..starts.size { starts[left] == seen(keys, count, left - 2) }

    starts[at] += starts[at - 1]
  }

  // Each group's start is kept one place on, where filling the group makes it the next one's.
  var all = List.filled(starts[group_count + 1], u32(0))
  for number in 0..count {
    invariant starts[0] == 0
    invariant every at in 1..group_count + 1 {
      starts[at] == counting.start(keys, at - 1) + seen(keys, number, at - 1)
    }

    invariant every done in 0..number {
      if keys[done] >= 0 { all.get(place(keys, done)) == done }
    }

    group = group_of(number) else continue
    prove starts[group + 1] == place(keys, number)
    prove every done in 0..number {
      if keys[done] >= 0 { place(keys, done) != place(keys, number) }
    } by {
      counting.places_differ(keys, done, number)
    }

    all[starts[group + 1]] = u32(number)
    starts[group + 1] += 1
  }

  starts.pop()
  prove every at in 0..starts.size { starts[at] == counting.start(keys, at) }
  prove every j in 0..starts.size {
    every i in 0..j { starts[i] <= starts[j] }
  } by {
    counting.starts_rise(keys, i, j)
  }

  prove every number in 0..count {
    if keys[number] >= 0 {
      starts[keys[number]] <= place(keys, number) < starts[keys[number] + 1]
    }
  } by {
    counting.place_is_in_its_group(keys, number)
  }

  prove every group in 0..group_count {
    every at in starts[group]..starts[group + 1] { all[at] < count and keys[all[at]] == group }
  } by {
    prove all[at] == item_at(keys, count, group, at)
  }

  groups = Groups { starts, all }
  prove every number in 0..count {
    if keys[number] >= 0 { groups.has(keys[number], number) }
  } by {
    prove groups.all[place(keys, number)] == number
  }

  groups
}

pub spec fn Groups.has(self, group: Int, number: Int) -> Bool {
  0 <= group < @count() and any at in @start(group)..@start(group + 1) { @all[at] == number }
}

pub fn Groups.count(self) -> Size { @starts.size - 1 }

// Every group's members, one group after another.
pub fn Groups.everyone(self) -> [u32] { @all }

// Where a group starts in `everyone`, which is where the one before it ends.
pub inline fn Groups.start(self, group: Size) -> Size { @starts[group] }

pub inline fn Groups.members(self, group: Size) -> [u32] {
  claim result == @members_of(group)

  @all[@starts[group]..@starts[group + 1]]
}

// The same for claims, where a group that doesn't exist is empty.
pub spec fn Groups.members_of(self, group: Int) -> [u32] {
  if 0 <= group < @count() { @all[@starts[group]..@starts[group + 1]] } else { [] }
}

pub proof fn Groups.has_its_members(self, group: Int, number: u32) {
  claim @has(group, number) == @members_of(group).has(number)
}

// Whoever is among everyone is in some group.
pub proof fn Groups.has_a_group_for(self, number: u32) {
  claim @everyone().has(number) == any group in 0..@count() { @members_of(group).has(number) }
}

// Sorts each group. Members with the same key stay in order.
pub inline fn Groups.sort_each(edit self, key: fn(u32) -> Int) {
  for group in 0..@count() {
    edit members = @all[@starts[group]..@starts[group + 1]]
    if not members.is_sorted_by(member => key(member)) { members.sort_by(member => key(member)) }
  }
}

test "each group has its own numbers, in order" (keys: List<u8>) {
  groups = Groups(keys.size, 4, at => if keys[at] % 5 < 4 { keys[at] % 5 } else { none })
  numbers = List.filled_by(keys.size, at => u32(at))
  for group in 0..groups.count() {
    expect groups.members(group) == numbers.filter(at => keys[at] % 5 == group)
  }
}
