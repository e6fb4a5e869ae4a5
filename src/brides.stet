// Follows brides through the marriage register. marriages.stet has the plain rules.
import parallel
import cpu/simd512
import ./county { County }
import ./households { Households }
import ./housemates { Candidate, MarriagePoints }
import ./namesakes
import ./profile { Brief, NameNumber, Profiles }
import ./quick_score
import ./register { Couple }
import ./scan { Hit }
import ./score

pub type Brides {
  // For each earlier person, the marriages whose bride has her names. It's empty with no marriages.
  marriages_of: List<List<u32>>,
}

pub fn Brides.new(profiles: Profiles) -> Brides {
  if profiles.couples.is_empty() { return Brides { marriages_of: [] } }

  var marriages_of = List.filled(profiles.earlier.size, List<u32>())
  for marriage, women in namesakes.find(profiles, :earlier) {
    for woman in women { marriages_of[woman].push(u32(marriage)) }
  }

  Brides { marriages_of }
}

// Returns a pair that has only its own score, with its best marriage added.
pub inline fn Brides.with_marriage(self, households: Households, pair: Candidate) -> Candidate {
  var best = pair
  if pair.earlier >= @marriages_of.size or pair.own_points < least_own_points { return best }
  for marriage in @marriages_of[pair.earlier] {
    gain = points(households, marriage, pair)
    if gain > best.from_marriage or (gain == best.from_marriage and marriage < best.marriage) {
      best = Candidate { ..pair, marriage, from_marriage: MarriagePoints(gain) }
    }
  }

  best
}

const least_own_points = -6

// For a marriage whose bride has the earlier person's names.
inline fn points(households: Households, marriage: u32, pair: Candidate) -> Int {
  profiles = households.county.profiles
  couple = profiles.couples[marriage]
  (ours, theirs) = (profiles.earlier[pair.earlier], profiles.later[pair.later])
  is_wife = quick_score.agree(profiles.surnames, couple.groom_surname, theirs.surname)
    and quick_score.agree(profiles.forenames, couple.bride_forename, theirs.forename)
    and not theirs.is_male()

  if not is_wife { return 0 }
  gain = min(
    surname_points(profiles, couple.bride_surname, ours.surname),
    surname_points(profiles, couple.groom_surname, theirs.surname),
  ) - quick_score.surname(profiles, ours, theirs)

  if gain > 0 { gain + groom_points(households, couple, pair.later) } else { 0 }
}

inline fn surname_points(profiles: Profiles, a: NameNumber, b: NameNumber) -> Int {
  quick_score.name_points(profiles.surnames, a, b, score.unlike_surname)
}

inline fn groom_points(households: Households, couple: Couple, wife: u32) -> Int {
  circle = households.later.of(wife) else return 0
  profiles = households.county.profiles
  var best = 0
  for housemate in households.later.groups.members(circle) {
    person = profiles.later[housemate]
    if housemate != wife
        and quick_score.agree(profiles.forenames, couple.groom_forename, person.forename)
        and quick_score.agree(profiles.surnames, couple.groom_surname, person.surname) {
      best = max(
        best,
        quick_score.name_points(
          profiles.forenames, couple.groom_forename, person.forename, score.unlike_forename,
        ),
      )
    }
  }

  best / 2
}

// Someone in the later census who has a bride's married names, and the points that don't depend on
// who she was before.
data Wife { position: u32, brief: Brief, for_surname: i8, for_groom: i8 }

// Each core takes this many earlier people at a time.
const batch_size = 1024

// Returns pairs that score enough for the shortlist, including all that count a marriage and do.
pub fn Brides.leads(self, households: Households) -> List<List<Hit>> {
  if @marriages_of.is_empty() { return [] }

  profiles = households.county.profiles
  found = namesakes.find(profiles, :later)
  wives = parallel.filled_by(found.size, marriage => {
    wives_among(found[marriage], households, profiles.couples[marriage])
  })

  parallel.filled_by(@marriages_of.size.ceil_div(batch_size), batch => {
    @leads_from(
      batch * batch_size,
      min((batch + 1) * batch_size, @marriages_of.size),
      households,
      wives,
    )
  })
}

simd fn wives_among(women: [u32], households: Households, couple: Couple) -> List<Wife> {
  simd512.enable()
  profiles = households.county.profiles
  women.map(position => Wife {
    position,
    brief: profiles.later[position],
    for_surname: i8(
      surname_points(profiles, couple.groom_surname, profiles.later[position].surname)
    ),
    for_groom: i8(groom_points(households, couple, position)),
  })
}

simd fn Brides.leads_from(
  self,
  first: Size,
  end: Size,
  households: Households,
  wives: [List<Wife>],
) -> List<Hit> {
  simd512.enable()
  county = households.county
  var leads = List<Hit>()
  for earlier in first..end {
    for later in promising(county, earlier, @marriages_of[earlier], wives) {
      pair = @with_marriage(households, housemates.unsupported(county, earlier, later))
      if pair.points() >= county.shortlist_points() {
        leads.push(Hit { earlier: pair.earlier, later: pair.later, points: 0 })
      }
    }
  }

  leads
}

// The wives who could make a lead with an earlier person, by one of her marriages.
inline fn promising(county: County, earlier: Size, hers: [u32], wives: [List<Wife>]) -> Set<u32> {
  profiles = county.profiles
  ours = profiles.earlier[earlier]
  needed = county.shortlist_points() - profiles.forenames.measures[ours.forename].weight
  var found = Set<u32>()
  for marriage in hers {
    for_surname = surname_points(profiles, profiles.couples[marriage].bride_surname, ours.surname)
    for wife in wives[marriage] {
      // What the pair's own surnames score is left out, since the marriage takes its place.
      most = min(for_surname, wife.for_surname)
        + wife.for_groom
        + quick_score.vitals(ours, wife.brief)
        + quick_score.birthplace(profiles, ours, wife.brief)

      if most >= needed { found.add(wife.position) }
    }
  }

  found
}
