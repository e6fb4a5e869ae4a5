// Follows brides through the marriage register. marriages.stet has the plain rules.
import parallel
import cpu/simd512
import ./county { County }
import ./households { Households }
import ./housemates { Candidate, MarriagePoints }
import ./marriages { is_namesake }
import ./namesakes
import ./profile { Brief, NameNumber, Profiles }
import ./quick_score
import ./register { Couple }
import ./rivals
import ./scan { Hit }
import ./score

pub type Brides {
  // For each earlier person, the marriages whose bride has her names. It's empty with no marriages.
  marriages_of: List<List<u32>>,
}

pub spec fn Brides.are_of(self, profiles: Profiles) -> Bool {
  opaque

  every a: u32 {
    every marriage: u32 {
      has(@marriages_of, a, marriage) == could_be_hers(profiles, marriage, a)
    }
  }
}

spec fn has(marriages_of: [List<u32>], a: u32, marriage: u32) -> Bool {
  a < marriages_of.size and marriages_of[a].has(marriage)
}

spec fn could_be_hers(profiles: Profiles, marriage: Int, a: u32) -> Bool {
  profiles.couples.get(marriage) is some(couple)
    and is_namesake(profiles, couple, couple.bride_surname, profiles.earlier.get(a))
}

pub fn Brides.new(profiles: Profiles) -> Brides {
  claim result.are_of(profiles)

  if profiles.couples.is_empty() { return Brides { marriages_of: [] } }

  var marriages_of = List.filled(profiles.earlier.size, List<u32>())
  found = namesakes.find(profiles, :earlier)
  for marriage, women in found {
    invariant every a: u32 {
      every done: u32 {
        has(marriages_of, a, done) == (done < marriage and found[done].has(a))
      }
    }

    add_marriage(u32(marriage), women, edit marriages_of)
  }

  Brides { marriages_of }
}

inline fn add_marriage(marriage: u32, women: [u32], edit marriages_of: [List<u32>]) {
  claim every a: u32 {
    every each: u32 {
      has(marriages_of, a, each)
        == (has(old marriages_of, a, each) or (each == marriage and women.has(a)))
    }
  }

  for woman in women { marriages_of[woman].push(marriage) }
}

// Returns a pair that has only its own score, with its best marriage added.
pub inline fn Brides.with_marriage(self, households: Households, pair: Candidate) -> Candidate {
  proved require @are_of(households.county.profiles) and is_unsupported(pair, households)
  claim result == households.pair(pair.earlier, pair.later)

  var best = pair
  spec right = marriages.best(households, pair.earlier, pair.later)
  spec most = marriages.points(households, right, pair.earlier, pair.later)
  prove most == 0 or (pair.own_points >= -6 and has(@marriages_of, pair.earlier, u32(right)))
  prove most > 0 or right == 0
  if pair.earlier >= @marriages_of.size or pair.own_points < least_own_points { return best }
  hers = @marriages_of[pair.earlier]
  for at, marriage in hers {
    invariant best
      == Candidate { ..pair, marriage: best.marriage, from_marriage: best.from_marriage }
    invariant best.from_marriage < most or (best.from_marriage == most and best.marriage >= right)
    invariant if most == 0 or hers[..at].has(u32(right)) {
      best.from_marriage == most and best.marriage == right
    }

    gain = points(households, marriage, pair)
    if gain > best.from_marriage or (gain == best.from_marriage and marriage < best.marriage) {
      best = Candidate { ..pair, marriage, from_marriage: MarriagePoints(gain) }
    }
  }

  best
}

const least_own_points = -6

spec fn is_unsupported(pair: Candidate, households: Households) -> Bool {
  housemates.has_plain_score(pair, households.county.profiles)
    and pair.support == 0
    and pair.from_marriage == 0
    and pair.marriage == 0
}

// For a marriage whose bride has the earlier person's names.
inline fn points(households: Households, marriage: u32, pair: Candidate) -> Int {
  proved require could_be_hers(households.county.profiles, marriage, pair.earlier)
  proved require is_unsupported(pair, households) and pair.own_points >= -6
  claim result == marriages.points(households, marriage, pair.earlier, pair.later)

  profiles = households.county.profiles
  couple = profiles.couples[marriage]
  (ours, theirs) = (profiles.earlier[pair.earlier], profiles.later[pair.later])
  is_wife = quick_score.agree(profiles.surnames, couple.groom_surname, theirs.surname)
    and quick_score.agree(profiles.forenames, couple.bride_forename, theirs.forename)
    and not theirs.is_male()

  if not is_wife { return 0 }
  gain = min(
    surname_points(profiles, couple.bride_surname, ours.surname),
    surname_points(profiles, couple.groom_surname, theirs.surname),
  ) - quick_score.surname(profiles, ours, theirs)

  if gain > 0 { gain + groom_points(households, couple, pair.later) } else { 0 }
}

inline fn surname_points(profiles: Profiles, a: NameNumber, b: NameNumber) -> Int {
  quick_score.name_points(profiles.surnames, a, b, score.unlike_surname)
}

inline fn groom_points(households: Households, couple: Couple, wife: u32) -> Int {
  claim result == marriages.for_groom(households, couple, wife)

  circle = households.later.of(wife) else return 0
  profiles = households.county.profiles
  var best = 0
  for housemate in households.later.groups.members(circle) {
    person = profiles.later[housemate]
    if housemate != wife
        and quick_score.agree(profiles.forenames, couple.groom_forename, person.forename)
        and quick_score.agree(profiles.surnames, couple.groom_surname, person.surname) {
      best = max(
        best,
        quick_score.name_points(
          profiles.forenames, couple.groom_forename, person.forename, score.unlike_forename,
        ),
      )
    }
  }

  best / 2
}

// Someone in the later census who has a bride's married names, and the points that don't depend on
// who she was before.
data Wife { position: u32, brief: Brief, for_surname: i8, for_groom: i8 }

spec fn Wife.is_of(self, households: Households, couple: Couple, position: u32) -> Bool {
  profiles = households.county.profiles
  @position == position
    and profiles.later.get(position) == @brief
    and @for_surname == score.of_names(
      profiles.surnames, couple.groom_surname, @brief.surname, score.unlike_surname,
    )
    and @for_groom == marriages.for_groom(households, couple, position)
}

spec fn are_wives(wives: [List<Wife>], households: Households) -> Bool {
  profiles = households.county.profiles
  wives.size == profiles.couples.size and every at, couple in profiles.couples {
    every b: u32 {
      if is_namesake(profiles, couple, couple.groom_surname, profiles.later.get(b)) {
        any wife in wives[at] { wife.is_of(households, couple, b) }
      }
    }
  }
}

// The pair counts a marriage, and with it is within 14 points of a link.
spec fn is_lead(households: Households, a: u32, b: u32) -> Bool {
  pair = households.pair(a, b)
  pair.from_marriage > 0 and rivals.total(pair) >= households.county.usual_points - 14
}

// Each core takes this many earlier people at a time.
const batch_size = 1024

// Returns pairs that score enough for the shortlist, including all that count a marriage and do.
pub fn Brides.leads(self, households: Households) -> List<List<Hit>> {
  proved require @are_of(households.county.profiles)

  claim every a: u32 {
    every b: u32 {
      if is_lead(households, a, b) { scan.any_lists(result, a, b) }
    }
  }

  prove every a: u32 {
    every b: u32 {
      if is_lead(households, a, b) { a < @marriages_of.size }
    }
  }

  if @marriages_of.is_empty() { return [] }

  profiles = households.county.profiles
  found = namesakes.find(profiles, :later)
  wives = parallel.filled_by(found.size, marriage => {
    wives_among(found[marriage], households, profiles.couples[marriage])
  })

  batches = parallel.filled_by(@marriages_of.size.ceil_div(batch_size), batch => {
    @leads_from(
      batch * batch_size,
      min((batch + 1) * batch_size, @marriages_of.size),
      households,
      wives,
    )
  })

  prove every a: u32 {
    every b: u32 {
      if is_lead(households, a, b) { scan.any_lists(batches, a, b) }
    }
  } by {
    prove a / batch_size < batches.size and scan.lists(batches[a / batch_size], a, b)
  }

  batches
}

simd fn wives_among(women: [u32], households: Households, couple: Couple) -> List<Wife> {
  claim every b in women {
    any wife in result { wife.is_of(households, couple, b) }
  }

  simd512.enable()
  profiles = households.county.profiles
  women.map(position => Wife {
    position,
    brief: profiles.later[position],
    for_surname: i8(
      surname_points(profiles, couple.groom_surname, profiles.later[position].surname)
    ),
    for_groom: i8(groom_points(households, couple, position)),
  })
}

simd fn Brides.leads_from(
  self,
  first: Size,
  end: Size,
  households: Households,
  wives: [List<Wife>],
) -> List<Hit> {
  proved require @are_of(households.county.profiles) and are_wives(wives, households)

  claim every a: u32 {
    every b: u32 {
      if first <= a < end and is_lead(households, a, b) { scan.lists(result, a, b) }
    }
  }

  simd512.enable()
  var leads = List<Hit>()
  for earlier in first..end { @add_leads(u32(earlier), households, wives, edit leads) }
  leads
}

inline fn Brides.add_leads(
  self,
  earlier: u32,
  households: Households,
  wives: [List<Wife>],
  edit leads: List<Hit>,
) {
  proved require @are_of(households.county.profiles) and are_wives(wives, households)

  claim every lead in old leads { leads.has(lead) }
  claim every b: u32 {
    if is_lead(households, earlier, b) { scan.lists(leads, earlier, b) }
  }

  county = households.county
  found = promising(county, earlier, @marriages_of[earlier], wives)
  prove every b: u32 {
    if is_lead(households, earlier, b) { found.has(b) }
  } by {
    leads_are_promising(self, households, wives, earlier, b)
  }

  for later in found {
    pair = @with_marriage(households, housemates.unsupported(county, earlier, later))
    if pair.points() >= county.shortlist_points() { leads.push(Hit { earlier, later, points: 0 }) }
  }
}

// With the best forename that she could have, the wife would make a lead by this marriage.
spec fn could_lead(county: County, a: u32, marriage: u32, wife: Wife) -> Bool {
  opaque

  profiles = county.profiles
  ours = profiles.earlier.get(a) else return false
  couple = profiles.couples.get(marriage) else return false
  hers = score.of_names(profiles.surnames, couple.bride_surname, ours.surname, score.unlike_surname)
  profiles.forenames.measures[ours.forename].weight
      + min(hers, wife.for_surname)
      + wife.for_groom
      + score.of_years(ours.year, wife.brief.year)
      + score.of_sexes(ours.sex, wife.brief.sex)
      + score.of_birthplaces(profiles, ours, wife.brief)
    >= county.usual_points - 14
}

spec fn has_promising(
  found: Set<u32>,
  county: County,
  a: u32,
  marriage: u32,
  wives: [Wife],
) -> Bool {
  every wife in wives {
    if could_lead(county, a, marriage, wife) { found.has(wife.position) }
  }
}

// The wives who could make a lead with an earlier person, by one of her marriages.
inline fn promising(county: County, earlier: u32, hers: [u32], wives: [List<Wife>]) -> Set<u32> {
  claim every marriage in hers {
    marriage < wives.size and has_promising(result, county, earlier, marriage, wives[marriage])
  }

  var found = Set<u32>()
  for marriage in hers {
    add_promising(county, earlier, marriage, wives[marriage], edit found)
  }

  found
}

inline fn add_promising(
  county: County,
  earlier: u32,
  marriage: u32,
  wives: [Wife],
  edit found: Set<u32>,
) {
  claim has_promising(found, county, earlier, marriage, wives)
  claim every position in old found { found.has(position) }

  profiles = county.profiles
  ours = profiles.earlier[earlier]
  needed = county.shortlist_points() - profiles.forenames.measures[ours.forename].weight
  for_surname = surname_points(profiles, profiles.couples[marriage].bride_surname, ours.surname)
  for wife in wives {
    // What the pair's own surnames score is left out, since the marriage takes its place.
    most = min(for_surname, wife.for_surname)
      + wife.for_groom
      + quick_score.vitals(ours, wife.brief)
      + quick_score.birthplace(profiles, ours, wife.brief)

    if most >= needed { found.add(wife.position) }
  }
}

proof fn leads_are_promising(
  brides: Brides,
  households: Households,
  wives: [List<Wife>],
  a: u32,
  b: u32,
) {
  require brides.are_of(households.county.profiles), are_wives(wives, households)
  require is_lead(households, a, b)

  spec marriage = households.pair(a, b).marriage
  claim a < brides.marriages_of.size and brides.marriages_of[a].has(marriage)
  claim marriage < wives.size and any wife in wives[marriage] {
    wife.position == b and could_lead(households.county, a, marriage, wife)
  }
}
