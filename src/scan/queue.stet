// Lines the later people up for one earlier name.
part of scan

spec fn is_best_first(alike: [Likeness]) -> Bool {
  every j in 0..alike.size {
    every i in 0..j { alike[i].points >= alike[j].points }
  }
}

const rank_count = name_table.max_weight - score.unlike_forename + 1

inline fn rank_of(each: Likeness) -> Int { name_table.max_weight - Int(each.points) }

// Sorts by counting, since there are few possible points.
fn sort_best_first(alike: [Likeness], edit sorted: List<Likeness>) {
  claim is_best_first(sorted)
  claim every each in alike { sorted.has(each) }
  claim every each in sorted { alike.has(each) }

  spec keys = alike.map(each => rank_of(each))
  var starts = [u32(0); rank_count + 1]
  for at, each in alike {
    invariant starts[0] == 0
    invariant every done in 0..at { 0 <= keys[done] < rank_count }

    starts[Size(rank_of(each)) + 1] += 1
  }

  for at in 1..starts.size {
    invariant every done in 0..at { starts[done] == counting.start(keys, done) }
    invariant every left in at..starts.size {
      starts[left] == counting.seen(keys, keys.size, left - 1)
    }

    starts[at] += starts[at - 1]
  }

  sorted.clear()
  sorted.grow_to(alike.size, Likeness { name: 0, points: 0 })
  for at, each in alike {
    invariant every rank in 0..rank_count {
      starts[rank] == counting.start(keys, rank) + counting.seen(keys, at, rank)
    }

    invariant every done in 0..at { sorted.get(counting.place(keys, done)) == alike[done] }

    rank = rank_of(each)
    prove every done in 0..at { counting.place(keys, done) != counting.place(keys, at) } by {
      counting.places_differ(keys, done, at)
    }

    sorted[starts[rank]] = each
    starts[rank] += 1
  }

  proof placed_best_first(alike, keys, sorted)
}

proof fn placed_best_first(alike: [Likeness], keys: [Int], sorted: [Likeness]) {
  require keys.size == alike.size, sorted.size == alike.size
  require every at, key in keys { key == rank_of(alike[at]) and 0 <= key < rank_count }
  require every at, each in alike { sorted.get(counting.place(keys, at)) == each }

  claim is_best_first(sorted)
  claim every each in alike { sorted.has(each) }
  claim every each in sorted { alike.has(each) }

  prove every at in 0..sorted.size {
    alike.has(sorted[at])
      and counting.start(keys, rank_of(sorted[at])) <= at
      and at < counting.start(keys, rank_of(sorted[at]) + 1)
  } by {
    counting.all_are_placed(keys, rank_count)
    spec key = counting.key_at(keys, rank_count, at)
    spec item = counting.item_at(keys, keys.size, key, at)
    prove counting.place(keys, item) == at and keys[item] == key
    prove sorted[at] == alike[item]
  }

  prove every j in 0..sorted.size {
    every i in 0..j { sorted[i].points >= sorted[j].points }
  } by {
    if rank_of(sorted[j]) < rank_of(sorted[i]) {
      counting.starts_rise(keys, rank_of(sorted[j]) + 1, rank_of(sorted[i]))
    }
  }
}

// The later people of one section, in falling order of their points for one earlier name.
type Queue { columns: Columns = Columns {}, points: List<i8> = [], size: Size = 0 }

// Someone in a queue.
data Waiting { entry: Entry, points: i8 }

spec fn Queue.at(self, at: Int) -> Waiting {
  opaque

  Waiting { entry: @columns.entry(at), points: @points.get(at) else 0 }
}

spec fn Queue.has(self, waiting: Waiting) -> Bool {
  any at in 0..@size { @at(at) == waiting }
}

spec fn Queue.is_falling(self) -> Bool {
  opaque

  every j in 0..@size {
    every i in 0..j { @at(i).points >= @at(j).points }
  }
}

// It's someone in the section who has one of the names, with that name's points.
spec fn Waiting.is_drawn(self, from: Columns, section: Section, alike: [Likeness]) -> Bool {
  opaque

  any each in alike {
    @points == each.points and any place in section.start(each.name)..section.start(each.name + 1) {
      @entry == from.entry(place)
    }
  }
}

simd fn Queue.fill(edit self, from: Columns, section: Section, best_first: [Likeness]) {
  claim if is_best_first(best_first) { @is_falling() }
  claim every at in 0..@size { @at(at).is_drawn(from, section, best_first) }
  claim every each in best_first {
    every place in section.start(each.name)..section.start(each.name + 1) {
      @has(Waiting { entry: from.entry(place), points: each.points })
    }
  }

  simd512.enable()
  room = best_first.sum(each => section.count(each.name)) + lanes
  if @points.size < room {
    @points.grow_to(room, 0)
    @columns.grow_to(room)
  }

  @size = 0
  for number, each in best_first {
    invariant if is_best_first(best_first) {
      @is_falling() and every at in 0..@size {
        number > 0 and @at(at).points >= best_first[number - 1].points
      }
    }

    invariant every done in best_first[..number] {
      every place in section.start(done.name)..section.start(done.name + 1) {
        @has(Waiting { entry: from.entry(place), points: done.points })
      }
    }

    (first, count) = (Size(section.starts[each.name]), section.count(each.name))
    @append(from, first, count, each.points)
  }
}

// People are copied this many at a time, and the next name's overwrite any too many.
const stride = 32

inline fn Queue.append(edit self, from: Columns, first: Size, count: Size, points: i8) {
  claim @size == old @size + count
  claim every at in 0..old @size { @at(at) == (old self).at(at) }
  claim every at in old @size..@size {
    @at(at) == Waiting { entry: from.entry(first + at - old @size), points }
  }

  var done: Size = 0
  while done < count {
    @copy_people(from, first + done, @size + done, points)
    done += stride
  }

  @size += count
}

inline fn Queue.copy_people(edit self, from: Columns, start: Size, to: Size, points: i8) {
  claim @size == old @size
  claim every at in 0..to { @at(at) == (old self).at(at) }
  claim every at in to..to + stride {
    @at(at) == Waiting { entry: from.entry(start + at - to), points }
  }

  copy_stride(from.people, start, edit @columns.people, to)
  copy_stride(from.forenames, start, edit @columns.forenames, to)
  copy_stride(from.birthplaces, start, edit @columns.birthplaces, to)
  copy_stride(from.years, start, edit @columns.years, to)
  copy_stride(from.traits, start, edit @columns.traits, to)
  copy_stride([points; stride], 0, edit @points, to)
}

inline fn copy_stride<T: Plain>(from: [T], start: Size, edit to: [T], at: Size) {
  claim start + stride <= from.size and at + stride <= to.size
  claim every i in 0..at { identical(to[i], (old to)[i]) }
  claim every i in at..at + stride { identical(to[i], from[start + i - at]) }

  to[at..at + stride].copy_from(from[start..start + stride])
}
