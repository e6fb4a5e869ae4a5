// Invents a county like a Welsh one, where a few names are very common. Every family has a son and
// a daughter, and one daughter in three marries.
import random { Rng }

pub data Files { earlier: Text, later: Text, register: Text }

// Some names, each with its share in a hundred, and the rare ones that share what's left.
type Pool { common: List<Text>, rare: List<Text> }

fn Pool.new(edit rng: Rng, shares: [(Str, Int)], rare_count: Size) -> Pool {
  letters = "abdefghilmnoprstuw"
  Pool {
    common: shares.flat_map(((name, share)) => List.filled(share, copy name)),
    rare: List.filled_by(rare_count, _ => {
      List.filled_by(7, _ => "{Char(letters[rng.below(letters.size)])}").join("")
    }),
  }
}

fn Pool.draw(self, edit rng: Rng) -> Text {
  @common.get(rng.below(100)) else @rare[rng.below(@rare.size)]
}

// How many families in a hundred have each of the common surnames, and how often a daughter has a
// middle name or a groom's surname is misspelled in the register.
pub data Shape {
  shares: List<Int> = [20, 10, 8, 7, 6, 6, 4, 3],
  middle_name_chance: F64 = 0.0,
  slip_chance: F64 = 0.0,
}

const common_surnames: [Str] = [
  "Jones", "Williams", "Davies", "Thomas", "Evans", "Roberts", "Hughes", "Lewis",
]

pub fn county(seed: Int, family_count: Size, shape: Shape = Shape {}) -> Files {
  var rng = random.new(seed)
  shares = List.filled_by(shape.shares.size, at => (common_surnames[at], shape.shares[at]))
  surnames = Pool(edit rng, shares, 5000)
  men = Pool(edit rng, [("John", 22), ("William", 16), ("Thomas", 12), ("David", 10)], 40)
  women = Pool(edit rng, [("Mary", 25), ("Elizabeth", 15), ("Ann", 14), ("Margaret", 11)], 30)
  parishes = Pool(edit rng, [], 1300)

  var earlier = List<Text>(), later = List<Text>(), marriages = List<Text>()
  for home in 0..family_count {
    (surname, parish) = (surnames.draw(edit rng), parishes.draw(edit rng))
    (age, brides_age) = (rng.between(35, 60), rng.between(10, 20))
    var bride = women.draw(edit rng)
    if rng.chance(shape.middle_name_chance) { bride.add(" {women.draw(edit rng)}") }

    family = [
      (men.draw(edit rng), "Head,M", age),
      (women.draw(edit rng), "Wife,F", age - 2),
      (men.draw(edit rng), "Son,M", rng.between(0, 20)),
      (bride, "Daur,F", brides_age),
    ]

    for (forename, role, years) in family {
      earlier.push("{home},{forename},{surname},{role},{years},{parish}")
      later.push("{home},{forename},{surname},{role},{years + 10},{parish}")
    }

    if home % 3 != 0 { continue }
    (groom, new_surname) = (men.draw(edit rng), surnames.draw(edit rng))
    slip = if rng.chance(shape.slip_chance) { "{Char("aeiouynrsl"[rng.below(10)])}" } else { "" }
    marriages.push("{groom},{new_surname}{slip},{bride},{surname}")
    _ = later.pop()
    later.push("{home}a,{groom},{new_surname},Head,M,{brides_age + 10},{parishes.draw(edit rng)}")
    later.push("{home}a,{bride},{new_surname},Wife,F,{brides_age + 10},{parish}")
  }

  people = "household,forename,surname,relation,sex,age,birthplace"
  Files {
    earlier: as_file(people, earlier),
    later: as_file(people, later),
    register: as_file("groom_forename,groom_surname,bride_forename,bride_surname", marriages),
  }
}

fn as_file(columns: Str, rows: [Text]) -> Text {
  var text = "page,line,{columns}\n"
  for page, row in rows { text.add("{page},1,{row}\n") }
  text
}
