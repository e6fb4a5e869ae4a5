// Invents a county, lets ten years pass, and transcribes both censuses with a volunteer's mistakes.
// Tests know who is who in it, so they can count the right and wrong links.
import random { Rng }

pub const lines_per_page = 25

// `identities` has a number for each row, which is the same for one person in both censuses.
pub data Transcript { text: Text, identities: List<Int> }

// `brides` are the identities of the women in the register of the marriages between the two.
pub data Transcripts { earlier: Transcript, later: Transcript, register: Text, brides: List<Int> }

// How many names there are to choose from, before they're misspelled. `omission_chance` is that of
// an enumerator leaving out a middle name.
pub data Variety {
  surnames: Int,
  parishes: Int,
  middle_name_chance: F64 = 0.0,
  omission_chance: F64 = 0.0,
}

pub fn county(seed: Int, population: Size) -> Transcripts {
  variety = Variety { surnames: 100 + population / 15, parishes: 20 + population / 600 }
  varied_county(seed, population, variety)
}

pub fn varied_county(seed: Int, population: Size, variety: Variety) -> Transcripts {
  var world = World { rng: random.new(seed), variety }, homes = List<Home>()
  while world.next_identity < population { homes.push(world.new_home()) }

  earlier = world.transcribe(homes)
  var later_homes = world.ten_years_on(homes)
  world.rng.shuffle(edit later_homes)
  later = world.transcribe(later_homes)
  brides = world.weddings.map(wedding => wedding.bride.identity)
  Transcripts { earlier, later, register: world.transcribe_weddings(), brides }
}

type Resident {
  identity: Int,
  forename: Text,
  surname: Text,
  relation: Text,
  is_female: Bool,
  age: Int,
  birthplace: Text,
}

type Home = List<Resident>
type Wedding { groom: Resident, bride: Resident }
type World { rng: Rng, variety: Variety, next_identity: Int = 0, weddings: List<Wedding> = [] }

const men = "John William Thomas James George Henry Joseph Charles Robert Edward Richard Samuel "
  + "Alfred Frederick Benjamin David Daniel Isaac Edwin Walter Arthur Peter Matthew Francis Abraham "
  + "Stephen Jacob Mark Philip Luke Job Enoch Silas Reuben Ebenezer Caleb Amos Jabez Obadiah Zebedee"

const women = "Mary Elizabeth Sarah Ann Jane Hannah Eliza Emma Ellen Martha Margaret Harriet Maria "
  + "Charlotte Alice Caroline Emily Susan Frances Catherine Louisa Lucy Rebecca Esther Ruth Rachel "
  + "Sophia Amelia Lydia Phoebe Matilda Grace Dinah Priscilla Dorcas Keziah Tabitha Mercy Zillah"

const forenames: [List<Text>; 2] = [words_of(men), words_of(women)]

const beginnings = words_of(
  "Ash Black Brad Cold Craw Dun East Fair Gold Green Hart High Holl Kirk Lang Mar Mill Nor Oak Pen "
    + "Rad Rush Salt Shep Stan Thack Thorn Under Wain West Whit Wood Yell Bux Cob Dray Frith Gaunt"
)

const middles = [""] + words_of("er ing en el i ock ow am is ur et an ol ys ub ev")

const endings = words_of(
  "ton ley by ford wick combe field worth well ham man son wright brook dale fold gate hurst land "
    + "more ridge shaw stead thorpe wray yard cott bury den low"
)

fn words_of(text: Str) -> List<Text> { text.words().map(word => copy word) }

// Returns a number below `count`. Low ones are far commoner, as the commonest names are.
fn World.skewed(edit self, count: Int, flatness: Int) -> Int {
  spread = F64(count + flatness) / F64(flatness)
  (F64(flatness) * spread.pow(@rng.float()) - F64(flatness)).to_int_clamped(0, count - 1)
}

fn compound_name(number: Int) -> Text {
  short_names = beginnings.size * endings.size
  mixed = number * 31 % short_names
  middle = middles[number / short_names % middles.size]
  "{beginnings[mixed % beginnings.size]}{middle}{endings[mixed / beginnings.size]}"
}

fn World.surname(edit self) -> Text { compound_name(@skewed(@variety.surnames, 10)) }

fn World.parish(edit self) -> Text { compound_name(500 + @skewed(@variety.parishes, 3)) }

fn World.forename(edit self, is_female: Bool) -> Text {
  names = forenames[Int(is_female)]
  first = names[@skewed(names.size, 2)]
  if @variety.middle_name_chance == 0.0 or not @rng.chance(@variety.middle_name_chance) {
    return first
  }

  "{first} {names[@skewed(names.size, 2)]}"
}

// Most people were born in their family's parish.
fn World.resident(
  edit self,
  relation: Str,
  is_female: Bool,
  age: Int,
  surname: Str,
  parish: Str,
) -> Resident {
  @next_identity += 1
  Resident {
    identity: @next_identity,
    forename: @forename(is_female),
    surname,
    relation,
    is_female,
    age,
    birthplace: if @rng.chance(0.7) { copy parish } else { @parish() },
  }
}

fn World.add_child(edit self, edit home: Home, age: Int) {
  is_female = @rng.chance(0.5)
  relation = if is_female { "Daur" } else { "Son" }
  child = @resident(relation, is_female, age, home[0].surname, home[0].birthplace)

  // A child may be named after a parent or a dead sibling, but not after a living one.
  if not home.any(other => other.forename == child.forename and other.relation == relation) {
    home.push(child)
  }
}

fn World.new_home(edit self) -> Home {
  (surname, parish, age) = (@surname(), @parish(), @rng.between(22, 70))
  var home: Home = [@resident("Head", @rng.chance(0.1), age, surname, parish)]
  if not home[0].is_female and @rng.chance(0.9) {
    home.push(@resident("Wife", true, age + @rng.between(-5, 2), surname, parish))
    for child_age in reverse max(age - 44, 0)..min(age - 21, 25) {
      if @rng.chance(0.3) { @add_child(edit home, child_age) }
    }
  }

  if @rng.chance(0.25) {
    home.push(@resident("Servant", @rng.chance(0.6), @rng.between(12, 30), @surname(), parish))
  }

  home
}

fn World.ten_years_on(edit self, homes: [Home]) -> List<Home> {
  var later = List<Home>(), leavers = List<Resident>()
  for home in homes {
    // One family left, and another came.
    if @rng.chance(0.08) {
      later.push(@new_home())
      continue
    }

    var staying: Home = []
    for before in home {
      resident = Resident { ..before, age: before.age + 10 }
      if @rng.chance(if resident.age > 60 { 0.4 } else { 0.08 }) { continue }
      is_grown = resident.relation is "Son" | "Daur" and resident.age >= 20 and @rng.chance(0.65)
      if is_grown or resident.relation == "Servant" {
        leavers.push(resident)
      } else {
        staying.push(resident)
      }
    }

    if not staying.is_empty() { later.push(staying) }
  }

  @rng.shuffle(edit leavers)
  var brides = leavers.filter(leaver => leaver.is_female)
  for groom in leavers.filter(leaver => not leaver.is_female) {
    var home: Home = [groom]
    if @rng.chance(0.7) and brides.pop() is some(bride) {
      home.push(Resident { ..bride, surname: groom.surname, relation: "Wife" })
      @weddings.push(Wedding { groom, bride })
    }

    later.push(home)
  }

  for edit home in later {
    home[0].relation = "Head"
    if home.get(1) is some(wife) and wife.relation == "Wife" {
      births = ages_of_new_children(wife.age)
      for age in births {
        if @rng.chance(0.25) { @add_child(edit home, age) }
      }
    }
  }

  for maid in brides {
    later[@rng.below(later.size)].push(Resident { ..maid, relation: "Servant" })
  }

  later
}

// The ages that a woman's children from the last ten years could have.
fn ages_of_new_children(mothers_age: Int) -> List<Int> {
  List.filled_by(10, years => 9 - years).filter(age => 20 <= mothers_age - age <= 42)
}

fn World.transcribe(edit self, homes: [Home]) -> Transcript {
  var text = "page,line,household,forename,surname,relation,sex,age,birthplace\n"
  var identities = List<Int>()
  for number, home in homes {
    family_name = @spelled(home[0].surname, 0.15)  // An enumerator misspells a whole family alike.
    for resident in home {
      row = identities.size
      surname = if resident.surname == home[0].surname { family_name } else { resident.surname }
      drift = if resident.age < 15 { 0.4 } else if @rng.chance(0.9) { 0.9 } else { 3.0 }
      age = (F64(resident.age) + drift * @rng.normal()).round().to_int_clamped(0, 110)
      fields: List<Text> = [
        @spelled(@as_given(resident.forename), 0.04),
        surname,
        resident.relation,
        if resident.is_female { "F" } else { "M" },
        "{age}",
        if @rng.chance(0.04) { @parish() } else { @spelled(resident.birthplace, 0.05) },
      ]

      text.add("{1 + row / lines_per_page},{1 + row % lines_per_page},{number + 1}")
      for field in fields {
        text.add(if @rng.chance(0.015) { ",?" } else { ",{field}" })
      }

      text.add("\n")
      identities.push(resident.identity)
    }
  }

  Transcript { text, identities }
}

fn World.transcribe_weddings(edit self) -> Text {
  var text = "page,line,groom_forename,groom_surname,bride_forename,bride_surname\n"
  for row, wedding in copy @weddings {
    text.add("{1 + row / lines_per_page},{1 + row % lines_per_page}")
    for spouse in [wedding.groom, wedding.bride] {
      for name in [@spelled(@as_given(spouse.forename), 0.04), @spelled(spouse.surname, 0.15)] {
        text.add(if @rng.chance(0.015) { ",?" } else { ",{name}" })
      }
    }

    text.add("\n")
  }

  text
}

fn World.as_given(edit self, forename: Str) -> Text {
  is_shortened = @variety.omission_chance > 0.0 and @rng.chance(@variety.omission_chance)
  if is_shortened { forename.cut(' ').0 } else { forename }
}

// Returns the name, or by the given chance the name with a letter changed, dropped or added.
fn World.spelled(edit self, name: Str, slip_chance: F64) -> Text {
  if not @rng.chance(slip_chance) { return name }
  at = @rng.between(1, name.size - 1)
  letter = Char("aeiouynrsl"[@rng.below(10)])
  match @rng.below(3) {
    0 => "{name[..at]}{letter}{name[at + 1..]}"
    1 => "{name[..at]}{name[at + 1..]}"
    else => "{name[..at]}{letter}{name[at..]}"
  }
}
