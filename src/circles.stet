// Says who counts as whose housemate.
import ./census { Census, Side }
import ./county { is_born_since }
import ./grouping { Groups }
import ./spelling { Signature }

// A larger household is an institution, such as a workhouse, where strangers match by chance.
pub const max_circle_size = 40

// A circle is the people who count as each other's housemates. That's a whole household, or in an
// institution, a run of people who have the same surname.
pub type Circles { pub readonly groups: Groups, of_person: List<u32> }
  claim agree(@groups, @of_person)

spec fn agree(groups: Groups, of_person: [u32]) -> Bool {
  opaque

  every person: u32 {
    every circle: Int {
      groups.members_of(circle).has(person)
        == (circle != left_out and of_person.get(person) == circle)
    }
  }
}

// Someone's circle, or -1 if they have none.
pub spec fn Circles.number(self, person: u32) -> Int {
  opaque

  claim -1 <= result < left_out

  stored = @of_person.get(person) else left_out
  if stored == left_out { -1 } else { stored }
}

pub proof fn Circles.has_its_members(self, circle: u32, person: u32) {
  claim @groups.members_of(circle).has(person) == (@number(person) == circle)
}

pub proof fn Circles.has_everyone(self, person: u32) {
  claim @groups.everyone().has(person) == (@number(person) >= 0)

  @groups.has_a_group_for(person)
  if @number(person) >= 0 { @has_its_members(u32(@number(person)), person) }
}

const left_out = u32.max_value()

type CircleNumber = u32 where it < left_out

// Everyone is in a circle, except for children born since, if it's the later census.
pub fn Circles.new(census: Census, side: Side) -> Circles {
  claim every person: u32 {
    (result.number(person) >= 0) == is_included(census, side, person)
  }

  var of_person = List.filled(census.people.size, left_out), count: Size = 0
  for household in 0..census.households.count() {
    invariant every done in 0..household {
      every member in census.households.members_of(done) {
        if is_included(census, side, member) { of_person[member] != left_out }
      }
    }

    members = census.households.members(household)
    if members.size <= max_circle_size {
      for member in members {
        if is_included(census, side, member) { of_person[member] = CircleNumber(count) }
      }

      count += 1
    } else {
      included = members.filter(member => is_included(census, side, member))
      add_families(census, included, edit of_person, edit count)
    }
  }

  groups = Groups(of_person.size, count, person => circle_number(of_person[person]))

  Circles { groups, of_person }
}

pub inline fn is_included(census: Census, side: Side, person: Size) -> Bool {
  person < census.people.size and not (side == :later and is_born_since(census.people[person]))
}

// Gives each run of an institution's members who have one surname a circle, or several if it's
// long.
fn add_families(census: Census, members: [u32], edit of_person: [u32], edit count: Size) {
  claim every member in members { member < of_person.size and of_person[member] != left_out }
  claim every person, circle in of_person {
    circle == (old of_person)[person]
      or (circle != left_out and any member in members { member == person })
  }

  var family: Signature? = none, circle = CircleNumber(0), size = 0
  for member in members {
    // Someone whose surname is illegible is alone, and doesn't interrupt the family around them.
    key = spelling.key(census.surnames.at(census.people[member].surname)) else {
      of_person[member] = CircleNumber(count)
      count += 1
      continue
    }

    surname = Signature(key)
    if family != surname or size == max_circle_size {
      (family, circle, size) = (surname, CircleNumber(count), 0)
      count += 1
    }

    of_person[member] = circle
    size += 1
  }
}

pub inline fn Circles.of(self, person: u32) -> Size? {
  claim Int(result else -1) == @number(person)

  circle_number(@of_person[person])
}

inline fn circle_number(stored: u32) -> Size? {
  if stored == left_out { none } else { stored }
}
