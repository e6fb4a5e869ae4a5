// The women of the later census whom each marriage could have made a wife.
part of brides

// `for_groom` is the most that any marriage's groom could add, going by her housemates.
data Wife { position: u32, brief: Brief, birthplace: Class, for_groom: i8 }

spec fn Wife.is_of(self, households: Households, birthplaces: Ceilings, position: u32) -> Bool {
  opaque

  @position == position
    and households.county.profiles.later.get(position) == @brief
    and birthplaces.class_of.get(@brief.birthplace) == @birthplace
    and every couple: Couple {
      marriages.for_groom(households, couple, position) <= @for_groom
    }
}

inline fn Wife.new(households: Households, birthplaces: Ceilings, position: u32) -> Wife {
  claim result.is_of(households, birthplaces, position)

  brief = households.county.profiles.later[position]
  Wife {
    position,
    brief,
    birthplace: birthplaces.class_of[brief.birthplace],
    for_groom: i8(most_for_groom(households, position)),
  }
}

inline fn most_for_groom(households: Households, wife: u32) -> Int {
  claim every couple: Couple { marriages.for_groom(households, couple, wife) <= result }

  circle = households.later.of(wife) else return 0
  profiles = households.county.profiles
  members = households.later.groups.members(circle)
  var best = 0
  for housemate in members {
    if housemate != wife {
      best = max(best, profiles.forenames.measures[profiles.later[housemate].forename].weight)
    }
  }

  best / 2
}

// A later full name that agrees with a bride's married one, and its points against the groom's
// surname.
data MarriedName { number: u32, for_surname: i8 }

type Wives {
  name_of: List<u32>,  // for each later person, the number of her full name
  by_name: List<List<Wife>>,
  of_marriage: List<List<MarriedName>>,
}

// She's among the wives of her name.
spec fn is_listed(
  by_name: [List<Wife>],
  name_of: [u32],
  households: Households,
  birthplaces: Ceilings,
  b: u32,
) -> Bool {
  b < name_of.size
    and name_of[b] < by_name.size
    and any wife in by_name[name_of[b]] { wife.is_of(households, birthplaces, b) }
}

spec fn Wives.are_of(self, households: Households, birthplaces: Ceilings) -> Bool {
  opaque

  profiles = households.county.profiles
  @of_marriage.size == profiles.couples.size and every at, couple in profiles.couples {
    every b: u32 {
      if households.later.number(b) >= 0
          and is_namesake(profiles, couple, couple.groom_surname, profiles.later.get(b)) {
        is_listed(@by_name, @name_of, households, birthplaces, b)
          and has_married_name(
            @of_marriage[at],
            profiles,
            couple,
            @name_of[b],
            profiles.later[b].surname,
          )
      }
    }
  }
}

spec fn has_married_name(
  names: [MarriedName],
  profiles: Profiles,
  couple: Couple,
  number: u32,
  surname: NameNumber,
) -> Bool {
  any name in names {
    name.number == number
      and name.for_surname
        == score.of_names(profiles.surnames, couple.groom_surname, surname, score.unlike_surname)
  }
}

fn Wives.new(households: Households, birthplaces: Ceilings) -> Wives {
  claim result.are_of(households, birthplaces)

  profiles = households.county.profiles
  found = namesakes.find(profiles, :later)
  by_name = wives_by_name(households, birthplaces, found.of_person, found.names.size)
  of_marriage = parallel.filled_by(profiles.couples.size, at => {
    married_names(found.of_marriage[at], found.names, profiles, profiles.couples[at])
  })

  Wives { name_of: found.of_person, by_name, of_marriage }
}

fn wives_by_name(
  households: Households,
  birthplaces: Ceilings,
  name_of: [u32],
  name_count: Size,
) -> List<List<Wife>> {
  proved require name_of.size == households.county.profiles.later.size

  claim every b: u32 {
    if households.later.number(b) >= 0 and not households.county.profiles.later[b].is_male() {
      is_listed(result, name_of, households, birthplaces, b)
    }
  }

  women = Groups(households.county.profiles.later.size, name_count, at => {
    if may_be_wife(households, u32(at)) { some(Size(name_of[at])) } else { none }
  })

  parallel.filled_by(name_count, name => wives_among(women.members(name), households, birthplaces))
}

// She isn't male, and wasn't born since.
inline fn may_be_wife(households: Households, position: u32) -> Bool {
  not households.county.profiles.later[position].is_male()
    and households.later.of(position) is not none
}

fn wives_among(women: [u32], households: Households, birthplaces: Ceilings) -> List<Wife> {
  claim every b in women {
    any wife in result { wife.is_of(households, birthplaces, b) }
  }

  var wives = List<Wife>()
  wives.reserve(women.size)
  for position in women { wives.push(Wife(households, birthplaces, position)) }

  wives
}

simd fn married_names(
  numbers: [u32],
  names: [FullName],
  profiles: Profiles,
  couple: Couple,
) -> List<MarriedName> {
  claim every number in numbers {
    number < names.size
      and has_married_name(result, profiles, couple, number, names[number].surname)
  }

  simd512.enable()
  numbers.map(number => MarriedName {
    number,
    for_surname: i8(surname_points(profiles, couple.groom_surname, names[number].surname)),
  })
}
