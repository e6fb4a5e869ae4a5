import random
import /test/invented
import ./census
import ./county { Allowance }
import ./helpers { county_of, decided }
import ./register

fn expect_accuracy(truth: invented.Transcripts) {
  (earlier, later) = (truth.earlier.identities, truth.later.identities)
  both = County(census.parse(truth.earlier.text), census.parse(truth.later.text))
  found = link(both, Decisions()).links.map((a, b) => earlier[a] == later[b])

  still_here = Set.of(earlier).intersection(Set.of(later)).size
  right = found.count(is_right => is_right)
  expect 100 * right >= 85 * still_here
  expect 100 * right >= 99 * found.size
}

test "an invented county's people are mostly found, and seldom mistaken" {
  set_time_limit(120s)
  expect_accuracy(invented.county(each(1, 2), 1500))
}

test "people are mostly found even if half of them have a middle name in only one census" {
  set_time_limit(120s)
  expect_accuracy(invented.varied_county(1, 1500, invented.Variety {
    surnames: 200,
    parishes: 22,
    middle_name_chance: 1.0,
    omission_chance: 0.5,
  }))
}

test "a confirmed link stands though nothing in it matches" {
  both = county_of(["1,Job,Lee,Head,M,80,Wick"], ["1,Ann,Moss,Daur,F,2,Saltby"])
  expect link(both, decided([:same(0, 0)])).linked.map(pair => pair.points()) == [-78]
}

// Each link's people and score.
fn links_between(earlier: [Str], later: [Str]) -> List<(u32, u32, Int)> {
  link(county_of(earlier, later), Decisions()).linked
    .map(pair => (pair.earlier, pair.later, pair.points()))
}

test "a bride whose sex is illegible isn't charged for her new surname" {
  wife: [Str] = ["1,Keziah,Brown,Wife,F,24,Ash"]
  expect links_between(["1,Keziah,Thackray,Daur,F,14,Ash"], wife) == [(0, 0, 14)]

  // She only lacks the 2 points for her sex, which leaves her just short of a link.
  found = link(county_of(["1,Keziah,Thackray,Daur,?,14,Ash"], wife), Decisions())
  expect found.cases.flatten().map(question => question.pair.points()) == [12]
}

test "a bride whose relation is illegible in either census isn't charged for her new surname" {
  (before, after) = each(("?", "Wife"), ("Daur", "?"), ("?", "?"))
  expect links_between(["1,Keziah,Thackray,{before},F,14,Ash"], ["1,Keziah,Brown,{after},F,24,Ash"])
    == [(0, 0, 14)]
}

test "a bride who is written as somebody's wife isn't charged for her new surname" {
  after = each("Son's Wife", "Wife of Head", "Lodger's wife")
  expect links_between(["1,Keziah,Thackray,Daur,F,14,Ash"], ["1,Keziah,Brown,{after},F,24,Ash"])
    == [(0, 0, 14)]
}

const neighbours: [Str] = ["2,John,Lee,Head,M,70,Wick", "2,Ann,Lee,Wife,F,71,Wick"]

test "a bride in her father-in-law's house isn't charged for her new surname" {
  earlier: List<Str> = ["1,Keziah,Thackray,Daur,F,14,Ash"]
  expect links_between(earlier + neighbours, ["1,Keziah,Brown,Daughter in law,F,24,Ash"])
    == [(0, 0, 14)]
}

test "an in-law's surname counts for her if she has kept it, in either census" {
  expect links_between(
    ["1,Keziah,Brown,Daur-in-law,F,24,Ash", "2,Ruth,Hall,Daur,F,50,Wick"],
    ["1,Keziah,Brown,Wife,F,34,?", "2,Ruth,Hall,Sister in law,F,60,?"],
  ) == [(0, 0, 14), (1, 1, 14)]
}

test "however it's marked, what's illegible gives the links that a ? does" {
  earlier: [Str] = ["1,John,Smith,Head,M,40,Ash", "1,Mary,Smith,Wife,F,38,Ash"]
  unknown = links_between(earlier, ["1,John,?,Head,M,50,?", "1,Mary,?,Wife,F,48,?"])
  expect unknown.map(link => (link.0, link.1)) == [(0, 0), (1, 1)]
  expect unknown == links_between(earlier, [
    "1,John,Sm[illegible],Head,M,50,[unreadable]", "1,Mary,S___h,Wife,F,48,[unreadable]",
  ])
}

test "a birthplace that's a ditto or isn't known doesn't lose a link" {
  place = each("Do Do", "Kent Not Known", "Unkn")
  expect links_between(["1,John,Lee,Head,M,40,Kent Ash"], ["1,John,Lee,Head,M,50,{place}"])
    == [(0, 0, 14)]
}

test "two entries aren't linked for being illegible in the same way" {
  mark = each("[unreadable]", "[water stain]", "S___h")
  expect links_between(["1,{mark},{mark},Head,M,40,{mark}"], ["1,{mark},{mark},Head,M,50,{mark}"])
    == []
}

test "blots on other people's birthplaces don't make a link" {
  others = List.filled(30, "?,?,?,?,?,?,{each("Ash", "?")}")
  expect outcome(["1,?,?,Head,M,40,Ash"] + others, ["1,?,?,Head,M,50,Ash"] + others)[0] == []
}

// Every pair that's linked, and then every one that's reviewed.
fn outcome(earlier: [Text], later: [Text]) -> List<List<Candidate>> {
  found = link(county_of(earlier.map(row => row[..]), later.map(row => row[..])), Decisions())
  [found.linked, found.cases.flatten().map(question => question.pair)]
}

test "in any column, any mark for what's illegible is the same as a ?" (seed: Int) {
  var rng = random.new(seed)
  (earlier, later) = (helpers.any_rows(edit rng, 0), helpers.any_rows(edit rng, 10))
  mark = helpers.one_of(edit rng, ["", "[unreadable]", "L__", "An[illegible]", "4?", "N.K."])
  expect outcome(earlier, later)
    == outcome(earlier.map(row => row.replace("?", mark)), later.map(row => row.replace("?", mark)))
}

test "letters that count as one can be swapped, with no change to any result" (seed: Int) {
  var rng = random.new(seed)
  (earlier, later) = (helpers.any_rows(edit rng, 0), helpers.any_rows(edit rng, 10))
  expect outcome(spelled_freely(earlier, edit rng), spelled_freely(later, edit rng))
    == outcome(with_name(earlier, "Sims"), with_name(later, "Sims"))
}

fn with_name(rows: [Text], name: Str) -> List<Text> {
  rows.map(row => row.replace(",Lee,", ",{name},").replace("Wick", name).replace("John", name))
}

fn spelled_freely(rows: [Text], edit rng: random.Rng) -> List<Text> {
  rows.flat_map(row => with_name([row], helpers.one_of(edit rng, ["Sims", "Syms", "Zimz"])))
}

test "a middle name in only one census doesn't lose the link" {
  expect links_between(["1,John,Thackray,Head,M,30,Ash"], ["1,John William,Thackray,Head,M,40,Ash"])
    == [(0, 0, 16)]
}

test "initials and short forms don't hide an added middle name, but two different ones count" {
  expect links_between(
    ["1,Jno Frederick,Thackray,Head,M,30,Ash", "2,Ann Elizabeth,Lee,Head,F,60,Wick"],
    ["1,John T,Thackray,Head,M,40,Ash", "2,Ann Charlotte,Lee,Head,F,70,Wick"],
  ) == [(0, 0, 17)]
}

test "a confirmed link counts its marriage, though her later age is that of a child" {
  both = helpers.county_with(
    ["1,Keziah,Thackray,Daur,F,?,Ash"],
    ["1,Keziah,Brown,Wife,F,2,Ash", "1,John,Brown,Head,M,30,Ash"],
    ["John,Brown,Keziah,Thackray"],
  )

  expect link(both, decided([:same(0, 0)])).linked.map(pair => pair.from_marriage) == [2]
}

test "no marriage counts for two links unless both are confirmed, and no score falls" (seed: Int) {
  set_time_limit(120s)
  var rng = random.new(seed)
  both = helpers.any_county(edit rng)
  made = helpers.any_decisions(edit rng, both)
  found = link(both, made)
  wed = found.linked.filter(pair => pair.from_marriage > 0)
  for pair in wed {
    expect made.confirmed.has(pair.earlier, pair.later)
      or wed.count(other => other.marriage == pair.marriage) == 1
  }

  for question in found.cases.flatten() {
    pair = question.pair
    is_taken = pair.from_marriage > 0 and wed.any(other => other.marriage == pair.marriage)
    expect (question.doubt == :taken) == is_taken
  }

  with_register = housemates.candidates(Households(both, made))
  for pair in housemates.candidates(Households(County(both.earlier, both.later), made)) {
    expect with_register.any(other => Candidate { ..other, from_marriage: 0, marriage: 0 } == pair)
  }
}

// An allowance only moves pairs from the review to the links, and those that they settle out of it.
fn expect_only_near_misses_gained(both: County, made: Decisions, allowance: Allowance) {
  lenient = helpers.allowing(both, allowance)
  few = Set.of(housemates.candidates(Households(both, made)))
  more = Set.of(housemates.candidates(Households(lenient, made)))
  expect more.has_all(few)
  for pair in more.difference(few) {
    expect made.leave_open(pair.earlier, pair.later) and pair.points() < both.link_points - 6
  }

  (usual, allowed) = (link(both, made), link(lenient, made))
  for pair in usual.linked { expect allowed.linked.has(pair) }

  asked = usual.cases.flatten().map(question => question.pair)
  for pair in allowed.linked.filter(pair => not usual.linked.has(pair)) {
    expect asked.has(pair) and pair.own_points > 0
    expect both.link_points - allowance <= pair.points() < both.link_points
  }

  expect allowed.cases.flatten().map(question => question.pair).sorted_by(people_of)
    == asked.filter(pair => allowed.links.are_free(pair.earlier, pair.later)).sorted_by(people_of)
}

fn people_of(pair: Candidate) -> (u32, u32) { (pair.earlier, pair.later) }

test "an allowance loses no link, changes no score and adds nothing to the review" (
  seed: Int,
  allowance: Allowance,
) {
  set_time_limit(120s)
  var rng = random.new(seed)
  both = helpers.any_county(edit rng)
  expect_only_near_misses_gained(both, helpers.any_decisions(edit rng, both), allowance)
}

test "in an invented county, an allowance only turns near misses into links" {
  set_time_limit(120s)
  truth = invented.county(1, 1500)
  both = County(
    census.parse(truth.earlier.text),
    census.parse(truth.later.text),
    register.parse(truth.register),
  )
  expect_only_near_misses_gained(both, Decisions(), each(1, 6))
}
