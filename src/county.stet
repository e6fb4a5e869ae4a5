// Both censuses, any marriage register, and how much evidence a link needs among that many people.
import ./census { Census, Person, Side }
import ./profile { Profiles, years_apart }
import ./rarity
import ./register { Register }

// A pair is a close rival of another unless it's at least this many points behind.
pub const rival_margin = 6

// How many points short of the usual score a link may be. Each such pair would have been reviewed.
pub type Allowance = Int where 0 <= it <= 6

pub type County {
  pub readonly earlier: Census,
  pub readonly later: Census,
  pub readonly register: Register?,
  pub readonly profiles: Profiles,

  // What a link needs among this many people, with no allowance.
  pub readonly usual_points: Int,

  // The least score for a link to be proposed.
  pub readonly link_points: Int,
}
  claim @profiles.earlier.size == @earlier.people.size
    and @profiles.later.size == @later.people.size
  claim 14 <= @usual_points <= 100
  claim @usual_points - 6 <= @link_points <= @usual_points

pub fn County.new(
  take earlier: Census,
  take later: Census,
  take register: Register? = none,
  allowance: Allowance = 0,
) -> County {
  claim result.link_points == result.usual_points - allowance

  profiles = Profiles(earlier, later, register)
  usual_points = link_points_among(max(earlier.people.size, later.people.size))
  County { earlier, later, register, profiles, usual_points, link_points: usual_points - allowance }
}

pub fn County.census(self, side: Side) -> read Census {
  if side == :earlier { @earlier } else { @later }
}

// The least score for a pair to be a candidate. Every close rival of a link has this much.
pub fn County.candidate_points(self) -> Int { @link_points - rival_margin }

// The least score for a candidate to go to review, which an allowance doesn't lower.
pub fn County.review_points(self) -> Int { @usual_points - rival_margin }

// The least score that one pair needs, by itself, for two households to be compared.
pub fn County.shortlist_points(self) -> Int { @usual_points - 14 }

// The positions of the later people who weren't born since.
pub fn County.linkable(self) -> List<u32> {
  claim every position: u32 {
    result.has(position)
      == (position < @later.people.size and not is_born_since(@later.people[position]))
  }

  var positions = List<u32>()
  for position, person in @later.people {
    if not is_born_since(person) { positions.push(u32(position)) }
  }

  positions
}

// A link has to overcome the odds against two people picked at random, with 4 to 1 to spare. Even
// among a handful of people, an age and a sex aren't enough.
fn link_points_among(population: Size) -> Int {
  max(rarity.points_for_odds(max(population, 1), 1) + 4, 14)
}

// For someone in the later census. A year is allowed for a baby's age to have drifted.
pub fn is_born_since(person: Person) -> Bool { person.age is some(age) and age < years_apart - 1 }

expect link_points_among(0) == 14 and link_points_among(1024) == 24
