// Says who counts as whose housemate.
import ./census { Census }
import ./grouping { Groups }
import ./spelling

// A larger household is an institution, such as a workhouse, where strangers match by chance.
pub const max_circle_size = 40

// A circle is the people who count as each other's housemates. That's a whole household, or in an
// institution, a run of people who have the same surname.
pub type Circles { pub readonly groups: Groups, of_person: List<u32> }

const left_out = u32.max_value()

pub fn Circles.new(census: Census, is_included: fn(Size) -> Bool) -> Circles {
  var of_person = List.filled(census.people.size, left_out), count: Size = 0
  for household in 0..census.households.count() {
    members = census.households.members(household)
    if members.size <= max_circle_size {
      for member in members {
        if is_included(member) { of_person[member] = u32(count) }
      }

      count += 1
      continue
    }

    // An illegible surname is nobody else's, so the person's own position stands in for it.
    included = members.filter(member => is_included(member))
    families = included.chunks_by(
      member => spelling.key(census.surnames.at(census.people[member].surname)) else "{member}"
    )
    for family in families {
      for circle in family.chunks(max_circle_size) {
        for member in circle { of_person[member] = u32(count) }
        count += 1
      }
    }
  }

  groups = Groups(of_person.size, count, person => circle_number(of_person[person]))
  Circles { groups, of_person }
}

pub inline fn Circles.of(self, person: Size) -> Size? { circle_number(@of_person[person]) }

inline fn circle_number(stored: u32) -> Size? {
  if stored == left_out { none } else { stored }
}
