import random
import /test/invented
import ./census { Census, Person }
import ./county { Allowance, is_born_since }
import ./decisions { Decision, Decisions }
import ./name_table { Name }
import ./profile { Profile }
import ./register
import ./spelling
import ./helpers { county_of, decided }

// Returns the candidate for the first person of each census, if there is one.
fn first_pair(earlier: [Str], later: [Str], made: [Decision] = []) -> Candidate? {
  both = county_of(earlier, later)
  found = candidates(Households(both, decided(made)))
  found.first_where(pair => pair.earlier == 0 and pair.later == 0)
}

const john: [Str] = ["1,John,Lee,Head,M,40,Wick"]
const older_john: [Str] = ["1,John,Lee,Head,M,50,Wick"]
const mary: [Str] = ["1,Mary,Lee,Wife,F,38,Wick"]
const older_mary: [Str] = ["1,Mary,Lee,Wife,F,48,Wick"]

fn johns_support(earlier: [Str], later: [Str]) -> Support? {
  first_pair(john + earlier, older_john + later)?.support
}

test "a relative who matches lends half of her own points, and a servant a quarter" {
  expect johns_support([], []) == 0
  expect johns_support(mary, older_mary) == (2 + 8 + 2) / 2
  expect johns_support(["1,Mary,Moss,Servant,F,38,Wick"], ["1,Mary,Moss,Servant,F,48,Wick"])
    == (2 + 8 + 2) / 4
}

test "a shared surname shows a relative whose relation is illegible" {
  expect johns_support(["1,Mary,Lee,?,F,38,Wick"], ["1,Mary,Lee,?,F,48,Wick"]) == 6
}

test "lodgers called Smith and Smyth are relatives, however common each spelling is" {
  others = List.filled(each(0, 6), "2,?,Smith,?,?,?,?")
  lodgers: [Str] = ["1,John,Smith,Lodger,M,40,Wick", "1,Mary,Smyth,Lodger,F,38,Wick"]
  older: [Str] = ["1,John,Smith,Lodger,M,50,Wick", "1,Mary,Smyth,Lodger,F,48,Wick"]
  expect first_pair(lodgers + others, older)?.support == (2 + 8 + 2) / 2
}

test "a match in another household lends nothing" {
  expect johns_support(mary, ["2,Mary,Lee,Head,F,48,Wick"]) == 0
}

test "births, marriages and departures take nothing away" {
  left: [Str] = ["1,Silas,Lee,Son,M,19,Wick", "1,Ruth,Lee,Mother,F,70,Wick"]
  came: [Str] = ["1,Emma,Lee,Daur,F,3,Wick", "1,Lucy,Lee,Daughter in law,F,22,Saltby"]
  expect johns_support(left, came) == 0
  expect johns_support(mary + left, older_mary + came) == (4 + 8 + 2) / 2
}

test "a daughter who married and stayed at home still counts" {
  expect johns_support(["1,Ann,Lee,Daur,F,15,Wick"], ["1,Ann,Moss,Wife,F,25,Wick"]) == 6
}

test "one housemate can't be matched twice" {
  expect johns_support(mary, older_mary + older_mary) == (2 + 8 + 2) / 2
}

test "a child born since isn't taken for a dead one of the same name" {
  baby: [Str] = ["1,Ann,Lee,Daur,F,0,Wick"]
  expect first_pair(baby, ["1,Ann,Lee,Daur,F,8,Wick"]) is none
  expect first_pair(baby, ["1,Ann,Lee,Daur,F,9,Wick"]) is not none
}

test "housemates recover someone who isn't on the shortlist" {
  drifted: [Str] = ["1,John,Moss,Head,M,54,Wick"]
  family = ["1,Ann,Lee,Daur,F,9,Wick", "1,Silas,Lee,Son,M,5,Wick"] + mary
  older_family = ["1,Ann,Lee,Daur,F,19,Wick", "1,Silas,Lee,Son,M,15,Wick"] + older_mary
  expect first_pair(john, drifted) is none
  expect first_pair(john + family, drifted + older_family) is some(pair) and pair.pair_points() < 0
}

test "housemates don't make a father his son" {
  expect first_pair(john + mary, ["1,John,Lee,Head,M,25,Wick"] + older_mary) is none
}

test "in an institution, only a family that's listed together counts" {
  inmates = List.filled(max_circle_size, "1,Job,Moss,Inmate,M,60,Wick")
  older_inmates = List.filled(max_circle_size, "1,Job,Moss,Inmate,M,70,Wick")
  expect johns_support(inmates, older_inmates) == 0
  expect johns_support(mary + inmates, older_mary + older_inmates) == (10 + 8 + 2) / 2

  unnamed: [Str] = ["1,John,?,Inmate,M,40,Wick", "1,Mary,?,Inmate,F,38,Wick"]
  older_unnamed: [Str] = ["1,John,?,Inmate,M,50,Wick", "1,Mary,?,Inmate,F,48,Wick"]
  expect first_pair(unnamed + inmates, older_unnamed + older_inmates)?.support == 0
}

test "an illegible surname doesn't part the family around it" {
  inmates = List.filled(max_circle_size, "1,Job,Moss,Inmate,M,60,Wick")
  ann = each("1,Ann,Lee,Daur,F,9,Wick", "1,Ann,L??,Daur,F,9,Wick")
  expect johns_support([ann] + mary + inmates, older_mary) == (8 + 8 + 2) / 2
}

test "a housemate whom a volunteer has ruled out lends nothing" {
  decision = each(Decision.different(1, 1), Decision.not_in_later(1), Decision.not_in_earlier(1))
  expect first_pair(john + mary, older_john + older_mary, [decision])?.support == 0
}

test "confirmed housemates bring two households together, and lend support" {
  family = john + mary + ["1,Silas,Lee,Son,M,5,Wick"]
  drifted: [Str] = [
    "1,John,?,Head,M,56,?", "1,Ruth,Moss,Wife,F,60,Saltby", "1,Job,Moss,Son,M,25,Saltby",
  ]

  expect first_pair(family, drifted) is none
  expect first_pair(family, drifted, [:same(1, 1), :same(2, 2)]) is some(pair)
    and pair.pair_points() < 0
    and pair.support == 2 * (confirmed_own_points / 2)
}

test "a marriage brings two households together" {
  (earlier, later) = ("1,Keziah,Thackray,Wife,F,40,Ash", "1,Keziah,Pennifold,Head,F,52,Holt")
  others: List<Str> = List.filled(14, "2,Job,Moss,Head,M,90,Wick")
  both = helpers.county_with([earlier] + others, [later], ["Amos,Pennifold,Keziah,Thackray"])
  expect candidates(Households(both, Decisions())) is [pair]
    and pair.pair_points() < both.shortlist_points()
    and pair.from_marriage == 8 + 12
}

// The plain version compares each two circles in full, and then asks whether it should have.
fn plain_candidates(county: County, decided: Decisions) -> List<Candidate> {
  var found = List<Candidate>()
  later_circles = plain_circles(county.later, person => not is_born_since(person))
  for earlier in plain_circles(county.earlier, _ => true) {
    for later in later_circles {
      all = earlier.flat_map(
        a => later.map(b => plain_married(county, plain_pair(county, a, b), later))
      )
      is_lead = all.any(pair => {
        pair.points() >= county.usual_points - 14 or decided.confirmed.has(pair.earlier, pair.later)
      })

      if is_lead { found.append(plain_comparison(county, decided, all)) }
    }
  }

  children = decided.confirmed
    .map((a, b) => plain_married(county, plain_pair(county, a, b), []))
    .filter(pair => is_born_since(county.later.people[pair.later]))
  found + children
}

fn plain_circles(people: Census, is_included: fn(Person) -> Bool) -> List<List<Size>> {
  List
    .filled_by(people.households.count(), at => people.households.members(at))
    .flat_map(members => {
      included =
        members.map(member => Size(member)).filter(member => is_included(people.people[member]))
      if members.size <= 40 { return [included] }
      unnamed = included.filter(member => plain_surname(people, member) is none)
      families = included
        .filter(member => not unnamed.has(member))
        .chunks_by(member => plain_surname(people, member))
        .flat_map(family => family.chunks(40).map(circle => copy circle))
      families + unnamed.map(member => List.filled(1, member))
    })
}

fn plain_surname(people: Census, member: Size) -> spelling.Signature? {
  spelling.key(people.surnames.at(people.people[member].surname))
    .map(key => spelling.Signature(key))
}

fn plain_pair(county: County, earlier: Size, later: Size) -> Candidate {
  a = county.profiles.full(county.profiles.earlier[earlier])
  b = county.profiles.full(county.profiles.later[later])
  Candidate {
    earlier: u32(earlier),
    later: u32(later),
    own_points: i8(score.own_points(a, b)),
    family_points: i16(score.family_points(a, b)),
  }
}

// Tries every marriage in turn. `circle` is the later person's.
fn plain_married(county: County, pair: Candidate, circle: [Size]) -> Candidate {
  profiles = county.profiles
  var best = pair
  if pair.own_points < -6 { return best }
  for at, couple in profiles.couples {
    (a, b) =
      (profiles.full(profiles.earlier[pair.earlier]), profiles.full(profiles.later[pair.later]))
    bride =
      (profiles.forenames.get(couple.bride_forename), profiles.surnames.get(couple.bride_surname))
    groom =
      (profiles.forenames.get(couple.groom_forename), profiles.surnames.get(couple.groom_surname))
    if a.sex == :male or b.sex == :male { continue }
    if agreed(bride.0, a.forename) is none or agreed(bride.0, b.forename) is none { continue }
    (some(hers), some(his)) = (agreed(bride.1, a.surname), agreed(groom.1, b.surname)) else continue

    today = score.pair(a, b) - score.pair(Profile { ..a, surname: none }, b)
    if min(hers, his) <= today { continue }
    grooms = circle
      .filter(housemate => housemate != pair.later)
      .map(housemate => profiles.full(profiles.later[housemate]))
      .filter(housemate => agreed(groom.1, housemate.surname) is not none)
      .filter_map(housemate => agreed(groom.0, housemate.forename))

    points = min(hers, his) - today + (grooms.max() else 0) / 2
    if points > best.from_marriage {
      best = Candidate { ..pair, from_marriage: u8(points), marriage: u32(at) }
    }
  }

  best
}

// Two names' score, if they agree. That's when they'd keep at least half of a weight of 28.
fn agreed(first: Name?, second: Name?) -> Int? {
  (a, b) = (try first, try second)
  if name_score(Name { ..a, weight: 28 }, Name { ..b, weight: 28 }) < 14 { return none }
  name_score(a, b)
}

fn name_score(a: Name, b: Name) -> Int { score.pair(only(a), only(b)) }

fn only(name: Name) -> Profile {
  Profile { forename: name, surname: none, birthplace: none, born: none, sex: none, bride: :no }
}

fn plain_comparison(county: County, decided: Decisions, all: [Candidate]) -> List<Candidate> {
  confirmed = all.filter(pair => decided.confirmed.has(pair.earlier, pair.later))
  open = all.filter(pair => decided.leave_open(pair.earlier, pair.later))
  good = open.filter(pair => pair.own_points >= 6 and pair.pair_points() >= 10)
  var matches = List<Candidate>()
  for pair in good.sorted_by(pair => -pair.pair_points()) {
    if matches.all(other => other.earlier != pair.earlier and other.later != pair.later) {
      matches.push(pair)
    }
  }

  matches.append(confirmed.map(pair => Candidate { ..pair, own_points: max(pair.own_points, 16) }))
  supported = open.map(pair => {
    if pair.own_points >= -6 { plain_supported(county, pair, matches) } else { pair }
  })

  supported.filter(pair => pair.points() >= county.link_points - 6)
    + confirmed.map(pair => plain_supported(county, pair, matches))
}

fn plain_supported(county: County, pair: Candidate, matches: [Candidate]) -> Candidate {
  others = matches.filter(other => other.earlier != pair.earlier and other.later != pair.later)
  support = others.sum(other => {
    is_relative = plain_related(
      county.earlier, county.profiles.earlier, pair.earlier, other.earlier,
    ) or plain_related(county.later, county.profiles.later, pair.later, other.later)
    Int(other.own_points) / (if is_relative { 2 } else { 4 })
  })

  Candidate { ..pair, support: Support(min(support, 40)) }
}

fn plain_related(people: Census, briefs: [Brief], a: Size, b: Size) -> Bool {
  [a, b].all(at => people.role(people.people[at]) is some(role) and role.is_in_family)
    or (briefs[a].surname != illegible and briefs[a].surname == briefs[b].surname)
}

fn expect_plain_candidates(both: County, made: Decisions) {
  expect candidates(Households(both, made)).sorted_by(pair => (pair.earlier, pair.later))
    == plain_candidates(both, made).sorted_by(pair => (pair.earlier, pair.later))
}

test "an invented county has the plain version's candidates" {
  truth = invented.county(each(1, 2), 200)
  marriages = each(none, some(register.parse(truth.register)))
  both = County(census.parse(truth.earlier.text), census.parse(truth.later.text), marriages)
  expect_plain_candidates(both, Decisions())
}

test "households of any size, with any decisions, have the plain version's candidates" (seed: Int) {
  var rng = random.new(seed)
  (earlier, later) = (helpers.any_rows(edit rng, 0), helpers.any_rows(edit rng, 10))
  both = county_of(earlier.map(row => row[..]), later.map(row => row[..]))
  expect_plain_candidates(both, helpers.any_decisions(edit rng, both))
}

test "a county with any register has the plain version's candidates" (seed: Int) {
  set_time_limit(120s)
  var rng = random.new(seed)
  both = helpers.any_county(edit rng)
  expect_plain_candidates(both, helpers.any_decisions(edit rng, both))
}

test "a county with any allowance has the plain version's candidates" (
  seed: Int,
  allowance: Allowance,
) {
  set_time_limit(120s)
  var rng = random.new(seed)
  both = helpers.allowing(helpers.any_county(edit rng), allowance)
  expect_plain_candidates(both, helpers.any_decisions(edit rng, both))
}
