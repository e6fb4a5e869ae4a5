// Lines the later people up for one earlier name.
part of scan

// Sorts by counting, since there are few possible points.
fn sort_best_first(alike: [Likeness], edit sorted: List<Likeness>) {
  var starts = [u32(0); profile.max_weight - score.unlike_forename + 2]
  for each in alike { starts[profile.max_weight - each.points + 1] += 1 }
  for at in 1..starts.size { starts[at] += starts[at - 1] }
  sorted.clear()
  sorted.grow_to(alike.size, Likeness { name: 0, points: 0 })
  for each in alike {
    edit start = starts[profile.max_weight - each.points]
    sorted[start] = each
    start += 1
  }
}

// The later people of one section, in falling order of their points for one earlier name.
type Queue { columns: Columns = Columns {}, points: List<i8> = [], size: Size = 0 }

// People are copied this many at a time, and the next name's overwrite any too many.
const stride = 32

inline fn copy_stride<T: Plain>(from: [T], start: Size, edit to: [T], at: Size) {
  to[at..at + stride].copy_from(from[start..start + stride])
}

simd fn Queue.fill(edit self, from: Columns, section: Section, best_first: [Likeness]) {
  simd512.enable()
  @size = best_first.sum(each => section.count(each.name))
  if @points.size < @size + lanes {
    @points.grow_to(@size + lanes, 0)
    @columns.grow_to(@size + lanes)
  }

  var filled: Size = 0
  for each in best_first {
    (first, count) = (Size(section.starts[each.name]), section.count(each.name))
    for done in 0..count by stride {
      (start, at) = (first + done, filled + done)
      copy_stride(from.people, start, edit @columns.people, at)
      copy_stride(from.forenames, start, edit @columns.forenames, at)
      copy_stride(from.birthplaces, start, edit @columns.birthplaces, at)
      copy_stride(from.years, start, edit @columns.years, at)
      copy_stride(from.traits, start, edit @columns.traits, at)
      edit points = @points[at..at + stride]
      for k in 0..stride { points[k] = each.points }
    }

    filled += count
  }
}
