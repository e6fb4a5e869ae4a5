// The marriage register: who married whom between the two censuses.
import ./census { Reference, Side }
import ./sheet { Headings, Sheet, unescaped }
import ./words { Index, Words }

// The names in one marriage, by their numbers.
pub data Couple { groom_forename: u32, groom_surname: u32, bride_forename: u32, bride_surname: u32 }

// A bride has her own surname in the earlier census, and the groom's in the later.
pub inline fn Couple.surname_in(self, side: Side) -> u32 {
  if side == :earlier { @bride_surname } else { @groom_surname }
}

// Both lists are in the order of the file. The couples' numbers are those of the register's words,
// which are as they were transcribed.
pub type Register {
  pub readonly references: List<Reference>,
  pub readonly couples: List<Couple>,
  pub readonly forenames: Words,
  pub readonly surnames: Words,
}

type Column = page | line | groom_forename | groom_surname | bride_forename | bride_surname

fn cell(sheet: Sheet, column: Column) -> Text { unescaped(sheet.cell(Int(column))) }

pub fn parse(text: Str) -> Register {
  headings = Headings(text, Column.all.map(column => column.name))
  var sheet = Sheet(text, headings, headings.end, text.size)
  var references = Set<Reference>(), couples = List<Couple>()
  var forenames = Index(), surnames = Index()
  while sheet.next() {
    reference = census.read_reference(sheet, cell(sheet, :page), cell(sheet, :line))
    if not references.add(reference) { fail sheet.mistake("{reference} appears twice") }
    couples.push(Couple {
      groom_forename: forenames.number(cell(sheet, :groom_forename)),
      groom_surname: surnames.number(cell(sheet, :groom_surname)),
      bride_forename: forenames.number(cell(sheet, :bride_forename)),
      bride_surname: surnames.number(cell(sheet, :bride_surname)),
    })
  }

  Register {
    references: references.keys(),
    couples,
    forenames: forenames.into_words(),
    surnames: surnames.into_words(),
  }
}
