// Finds the pairs that a marriage brings up to the shortlist.
//
// A Mary Jones may fit a thousand marriages, and each of those thousands of wives. So marriages are
// gathered by the names that they join, once for all the Mary Joneses. Each two women then meet
// once, and are only tried on those marriages if their ceiling is high enough.
part of brides

// The pair counts a marriage, and with it is within 14 points of the usual score, which is what a
// link needs without `--allow`. She wasn't born since.
spec fn is_lead(households: Households, a: u32, b: u32) -> Bool {
  pair = households.pair(a, b)
  households.later.number(b) >= 0
    and pair.from_marriage > 0
    and rivals.total(pair) >= households.county.usual_points - 14
}

// Each core takes this many earlier women at a time.
const batch_size = 256

// Returns pairs that score enough for the shortlist, including all that count a marriage and do.
pub fn Brides.leads(self, households: Households, birthplaces: Ceilings) -> List<List<Lead>> {
  proved require @are_of(households.county.profiles)
    and households.is_bounded(:birthplace, birthplaces)

  claim every a: u32 {
    every b: u32 {
      if is_lead(households, a, b) { lead.any_lists(result, a, b) }
    }
  }

  prove every a: u32 {
    every b: u32 {
      if is_lead(households, a, b) { @has(a, households.pair(a, b).marriage) }
    }
  } by {
    marriages.best_is_first(households, a, b)
  }

  if @name_of.is_empty() { return [] }

  search = Search { households, brides: self, birthplaces, wives: Wives(households, birthplaces) }
  women = @in_order_of_name()
  batches = parallel.filled_by(women.size.ceil_div(batch_size), batch => {
    search.leads_from(women[batch * batch_size..min((batch + 1) * batch_size, women.size)])
  })

  prove every at, a in women {
    every b: u32 {
      if is_lead(households, a, b) { lead.any_lists(batches, a, b) }
    }
  } by {
    spec batch = at / batch_size
    prove batch < batches.size and lead.lists(batches[batch], a, b)
  }

  batches
}

// The earlier women who have some bride's names.
fn Brides.in_order_of_name(self) -> List<u32> {
  claim every a: u32 {
    every marriage: u32 {
      if @has(a, marriage) { result.has(a) }
    }
  }

  by_name = Groups(@name_of.size, @marriages_of.size, at => {
    if @marriages_of[@name_of[at]].is_empty() { none } else { some(Size(@name_of[at])) }
  })

  by_name.everyone()
}

type Search {
  households: read Households,
  brides: read Brides,
  birthplaces: read Ceilings,
  wives: Wives,
}
  claim @brides.are_of(@households.county.profiles)
    and @households.is_bounded(:birthplace, @birthplaces)
    and @wives.are_of(@households, @birthplaces)

// The marriages that join an earlier full name to a later one, the most that the lesser of their
// two surnames scores, and the most that any of their grooms could add.
type Joins { marriages: List<u32> = [], for_surname: i8 = 0, for_groom: i8 = 0 }

// All the joins from one earlier name, by the number of the later.
type JoinsByName = Map<u32, Joins>

// `hers` is what the bride's surname scores, and `for_groom` the most that the groom could add.
spec fn has_join(
  joins: JoinsByName,
  marriage: u32,
  hers: Int,
  for_groom: Int,
  name: MarriedName,
) -> Bool {
  joins.get(name.number) is some(found)
    and found.marriages.has(marriage)
    and found.for_surname >= min(hers, name.for_surname)
    and found.for_groom >= for_groom
}

spec fn Search.has_joins(self, joins: JoinsByName, marriage: u32, surname: NameNumber) -> Bool {
  profiles = @households.county.profiles
  couple = profiles.couples.get(marriage) else return false
  hers = score.of_names(profiles.surnames, couple.bride_surname, surname, score.unlike_surname)
  groom = profiles.forenames.measures.get(couple.groom_forename) else return false
  marriage < @wives.of_marriage.size and every name in @wives.of_marriage[marriage] {
    has_join(joins, marriage, hers, groom.weight / 2, name)
  }
}

// The joins have each marriage whose bride has this name, unless it repeats one, and no other.
spec fn Search.are_joins(self, joins: JoinsByName, name: FullName) -> Bool {
  opaque

  profiles = @households.county.profiles
  (every marriage: u32 {
    if is_brides_name(profiles, marriage, name) and is_first(profiles, marriage) {
      @has_joins(joins, marriage, name.surname)
    }
  })
    and every _, found in joins {
      every marriage in found.marriages { is_brides_name(profiles, marriage, name) }
    }
}

spec fn is_brides_name(profiles: Profiles, marriage: u32, name: FullName) -> Bool {
  profiles.couples.get(marriage) is some(couple) and name.agrees(profiles, couple, :earlier)
}

inline fn Search.joins_from(self, earlier: u32) -> JoinsByName {
  claim @are_joins(result, FullName.of(@households.county.profiles.earlier[earlier]))

  profiles = @households.county.profiles
  surname = profiles.earlier[earlier].surname
  hers = @brides.marriages_of[@brides.name_of[earlier]]
  var joins = Map<u32, Joins>()
  for at, marriage in hers {
    invariant every done in hers[..at] { @has_joins(joins, done, surname) }
    invariant every _, found in joins {
      every each in found.marriages { hers.has(each) }
    }

    couple = profiles.couples[marriage]
    for_surname = i8(surname_points(profiles, couple.bride_surname, surname))
    for_groom = i8(profiles.forenames.measures[couple.groom_forename].weight / 2)
    add_joins(marriage, for_surname, for_groom, @wives.of_marriage[marriage], edit joins)
  }

  joins
}

inline fn add_joins(
  marriage: u32,
  hers: i8,
  for_groom: i8,
  names: [MarriedName],
  edit joins: JoinsByName,
) {
  claim every name in names { has_join(joins, marriage, hers, for_groom, name) }
  claim only_adds(old joins, joins, marriage)

  for at, name in names {
    invariant every done in names[..at] { has_join(joins, marriage, hers, for_groom, done) }
    invariant only_adds(old joins, joins, marriage)

    edit found = joins.get_or_insert(name.number, Joins {})
    found.marriages.push(marriage)
    found.for_groom = max(found.for_groom, for_groom)
    found.for_surname = max(found.for_surname, min(hers, name.for_surname))
  }
}

spec fn only_adds(before: JoinsByName, after: JoinsByName, marriage: u32) -> Bool {
  (every number, was in before {
    after.get(number) is some(now)
      and now.for_surname >= was.for_surname
      and now.for_groom >= was.for_groom
      and every each in was.marriages { now.marriages.has(each) }
  })
    and every number, now in after {
      every each in now.marriages {
        each == marriage or (before.get(number) is some(was) and was.marriages.has(each))
      }
    }
}

simd fn Search.leads_from(self, women: [u32]) -> List<Lead> {
  claim every a in women {
    every b: u32 {
      if is_lead(@households, a, b) { lead.lists(result, a, b) }
    }
  }

  simd512.enable()
  var leads = List<Lead>(), joins = Map<u32, Joins>(), joined: FullName? = none
  for earlier in women {
    invariant if joined is some(known) { @are_joins(joins, known) }

    name = FullName.of(@households.county.profiles.earlier[earlier])
    if joined != name { (joins, joined) = (@joins_from(earlier), name) }
    @add_leads(earlier, joins, edit leads)
  }

  leads
}

inline fn Search.add_leads(self, earlier: u32, joins: JoinsByName, edit leads: List<Lead>) {
  spec profiles = @households.county.profiles
  proved require earlier < profiles.earlier.size
    and @are_joins(joins, FullName.of(profiles.earlier[earlier]))

  claim every lead in old leads { leads.has(lead) }
  claim every b: u32 {
    if is_lead(@households, earlier, b) { lead.lists(leads, earlier, b) }
  }

  for name, found in joins {
    invariant every number, done in joins {
      if not _rest.has(number) {
        number < @wives.by_name.size and @has_found(leads, earlier, done, @wives.by_name[number])
      }
    }

    @add_leads_among(@wives.by_name[name], earlier, found, edit leads)
  }

  prove every b: u32 {
    if is_lead(@households, earlier, b) { lead.lists(leads, earlier, b) }
  } by {
    leads_are_joined(self, joins, earlier, b)
  }
}

// The wife's ceilings are high enough, and one of the joins' marriages makes her a lead.
spec fn Search.is_found(self, a: u32, joins: Joins, wife: Wife) -> Bool {
  opaque

  profiles = @households.county.profiles
  ours = profiles.earlier.get(a) else return false
  is_lead(@households, a, wife.position)
    and profiles.later.get(wife.position) == wife.brief
    and joins.marriages.has(@households.pair(a, wife.position).marriage)
    and ours.birthplace < @birthplaces.of_name.size
    and score.of_birthplaces(profiles, ours, wife.brief)
      <= @birthplaces.of_name[ours.birthplace][wife.birthplace]
    and score.of_own_fields(profiles, ours, wife.brief)
        + score.of_birthplaces(profiles, ours, wife.brief)
        + joins.for_surname
        + min(wife.for_groom, joins.for_groom)
      >= @households.county.usual_points - 14
}

spec fn Search.has_found(self, leads: [Lead], a: u32, joins: Joins, wives: [Wife]) -> Bool {
  every wife in wives {
    if @is_found(a, joins, wife) { lead.lists(leads, a, wife.position) }
  }
}

inline fn Search.add_leads_among(
  self,
  wives: [Wife],
  earlier: u32,
  joins: Joins,
  edit leads: List<Lead>,
) {
  proved require every marriage in joins.marriages {
    could_be_hers(@households.county.profiles, marriage, earlier)
  }

  claim every lead in old leads { leads.has(lead) }
  claim @has_found(leads, earlier, joins, wives)

  county = @households.county
  profiles = county.profiles
  ours = profiles.earlier[earlier]
  by_birthplace = @birthplaces.of_name[ours.birthplace]
  best_forename = profiles.forenames.measures[ours.forename].weight

  // What the pair's own surnames score is left out, since a marriage takes its place.
  needed = county.shortlist_points() - joins.for_surname
  for at, wife in wives {
    invariant @has_found(leads, earlier, joins, wives[..at])

    rest = min(wife.for_groom, joins.for_groom) + quick_score.vitals(ours, wife.brief)
    if rest + best_forename + by_birthplace[wife.birthplace] >= needed
        and rest
            + quick_score.forename(profiles, ours, wife.brief)
            + quick_score.birthplace(profiles, ours, wife.brief)
          >= needed
        and any_is_enough(@households, joins.marriages, earlier, wife.position) {
      leads.push(Lead { earlier, later: wife.position })
    }
  }
}

// Returns true if one of her marriages brings a pair up to the shortlist.
inline fn any_is_enough(households: Households, hers: [u32], earlier: u32, later: u32) -> Bool {
  proved require every marriage in hers {
    could_be_hers(households.county.profiles, marriage, earlier)
  }

  spec right = households.pair(earlier, later)
  claim if is_lead(households, earlier, later) and hers.has(right.marriage) { result }
  claim if result { rivals.total(right) >= households.county.usual_points - 14 }

  pair = housemates.unsupported(households.county, earlier, later)
  if not pair.is_plausible() { return false }
  needed = households.county.shortlist_points() - pair.points()
  for marriage in hers {
    if points(households, marriage, pair) >= needed { return true }
  }

  false
}

proof fn leads_are_joined(search: Search, joins: JoinsByName, a: u32, b: u32) {
  spec households = search.households
  spec profiles = households.county.profiles
  spec wives = search.wives

  require a < profiles.earlier.size, search.are_joins(joins, FullName.of(profiles.earlier[a]))
  require is_lead(households, a, b)

  claim b < wives.name_of.size
    and wives.name_of[b] < wives.by_name.size
    and joins.get(wives.name_of[b]) is some(found)
    and any wife in wives.by_name[wives.name_of[b]] {
      wife.position == b and search.is_found(a, found, wife)
    }

  marriages.best_is_first(households, a, b)
  households.later.has_everyone(b)
}
