// Strengthens the pairs whose housemates also match.
//
// Two households are compared in full if any pair of their members is on the shortlist, so one
// clear match can recover a whole family whose entries have drifted.
import parallel
import ./census { Census, Person }
import ./county { County, is_born_since }
import ./decisions { Decisions }
import ./profile { Brief }
import ./scan { Shortlist }
import ./score
import ./spelling

const max_support = 40

// Housemates can only add to a score. One who was born, died or left adds nothing.
pub type Support = Int where 0 <= it <= max_support

// Two people who may be the same, by their positions in their censuses.
pub data Candidate {
  earlier: Size,
  later: Size,
  own_points: Int,
  family_points: Int,
  support: Support = 0,
}

pub fn Candidate.pair_points(self) -> Int { @own_points + @family_points }
pub fn Candidate.points(self) -> Int { @pair_points() + @support }

// A shared surname, birthplace and household aren't enough for a link, or a second wife would be
// taken for the first.
pub fn Candidate.is_borne_out(self) -> Bool { @own_points > 0 }

// Returns the pairs that score enough for review, once their housemates are counted, and those that
// volunteers have confirmed.
pub fn candidates(county: County, shortlist: Shortlist, decided: Decisions) -> List<Candidate> {
  earlier = Circles(county.earlier, _ => true)
  later = Circles(county.later, person => not is_born_since(person))

  leads = shortlist.hits.flatten().map(hit => (Size(hit.earlier), Size(hit.later)))
    + decided.confirmed.later_of.map((a, b) => (a, b))
  var circle_pairs =
    leads.filter_map(((a, b)) => (try earlier.of_person[a], try later.of_person[b]))
  circle_pairs.sort_by_int(((a, b)) => a * later.members.size + b)
  circle_pairs.dedup()
  parallel.fold(
    circle_pairs.size,
    64,
    List<Candidate>(),
    (edit found, at) => {
      (a, b) = circle_pairs[at]
      found.append(compare_circles(county, decided, earlier.members[a], later.members[b]))
    },
    (edit found, take more) => { found.append(more) },
  )
}

// A larger household is an institution, such as a workhouse, where strangers match by chance.
const max_circle_size = 40

// A circle is the people who count as each other's housemates. That's a whole household, or in an
// institution, a run of people who have the same surname.
type Circles { members: List<List<Size>>, of_person: List<Size?> }

fn Circles.new(census: Census, is_included: fn(Person) -> Bool) -> Circles {
  var members = List<List<Size>>()
  for household in census.households {
    included = household.members.filter(member => is_included(census.people[member]))
    if household.members.size <= max_circle_size {
      members.push(included)
      continue
    }

    // An illegible surname is nobody else's, so the person's own position stands in for it.
    families =
      included.chunks_by(member => spelling.key(census.people[member].surname) else "{member}")
    for family in families {
      for circle in family.chunks(max_circle_size) { members.push(copy circle) }
    }
  }

  var of_person = List<Size?>.filled(census.people.size, none)
  for number, circle in members {
    for member in circle { of_person[member] = number }
  }

  Circles { members, of_person }
}

// Returns false if a pair's own fields say that they're different people, whoever they live with.
fn is_plausible(pair: Candidate) -> Bool { pair.own_points >= -6 }

// A pair that a volunteer has confirmed vouches for its housemates at least as a typical match
// does.
const confirmed_own_points = 16

fn compare_circles(
  county: County,
  decided: Decisions,
  earlier: [Size],
  later: [Size],
) -> List<Candidate> {
  var pairs = List<Candidate>(), confirmed = List<Candidate>()
  for a in earlier {
    for b in later {
      pair = unsupported(county, a, b)
      if decided.confirmed.has(a, b) {
        confirmed.push(pair)
      } else if is_plausible(pair) or pair.points() >= county.review_points() {
        if decided.leave_open(a, b) { pairs.push(pair) }
      }
    }
  }

  matches = matching_housemates(pairs) + confirmed.map(pair => Candidate {
    ..pair,
    own_points: max(pair.own_points, confirmed_own_points),
  })

  for edit pair in pairs {
    if is_plausible(pair) { pair.support = support_for(county, pair, matches) }
  }

  for edit pair in confirmed { pair.support = support_for(county, pair, matches) }

  pairs.retain(pair => pair.points() >= county.review_points())
  pairs + confirmed
}

// Scores two people by their own entries alone.
pub fn unsupported(county: County, earlier: Size, later: Size) -> Candidate {
  a = county.profiles.earlier[earlier]
  b = county.profiles.later[later]
  Candidate {
    earlier,
    later,
    own_points: score.forename_part(county.profiles, a, b) + score.vital_part(a, b),
    family_points: score.surname_part(county.profiles, a, b)
      + score.birthplace_part(county.profiles, a, b),
  }
}

fn shares_a_person(a: Candidate, b: Candidate) -> Bool {
  a.earlier == b.earlier or a.later == b.later
}

// Pairs off the members of two circles who match well, best first, using nobody twice.
fn matching_housemates(pairs: [Candidate]) -> List<Candidate> {
  var good = pairs.filter(pair => pair.own_points >= 6 and pair.pair_points() >= 10)
  good.sort_by(pair => -pair.pair_points())

  var matches = List<Candidate>()
  for pair in good {
    if not matches.any(other => shares_a_person(pair, other)) { matches.push(pair) }
  }

  matches
}

// A housemate's surname and birthplace are mostly the pair's own over again, so only the rest of
// their score is new evidence. A relative lends half of that, and anyone else a quarter.
fn support_for(county: County, pair: Candidate, matches: [Candidate]) -> Support {
  var support = 0
  for housemate in matches {
    if shares_a_person(pair, housemate) { continue }
    is_relative = are_related(
      county.earlier, county.profiles.earlier, pair.earlier, housemate.earlier,
    ) or are_related(county.later, county.profiles.later, pair.later, housemate.later)
    support += housemate.own_points / (if is_relative { 2 } else { 4 })
  }

  Support(min(support, max_support))
}

// Housemates are related if they're both in the head's family, or share a surname as lodgers may.
fn are_related(census: Census, profiles: [Brief], a: Size, b: Size) -> Bool {
  (is_in_family(census.people[a]) and is_in_family(census.people[b]))
    or (profiles[a].surname != profile.illegible and profiles[a].surname == profiles[b].surname)
}

fn is_in_family(person: Person) -> Bool { person.role is some(role) and role != :unrelated }
