import ./census { Census }
import ./county { County }
import ./decisions { Decision, Decisions }
import ./housemates { Candidate }

pub const heading = "page,line,household,forename,surname,relation,sex,age,birthplace\n"
pub const decisions_heading = "decision,earlier_page,earlier_line,later_page,later_line\n"

pub const sample_1851: Str = embed "../sample/1851.csv"
pub const sample_1861: Str = embed "../sample/1861.csv"

// Each row starts at its household. They're all on page 1, and a row's line is its position.
pub fn census_text(rows: [Str]) -> Text {
  var text: Text = heading
  for line, row in rows { text.add("1,{line},{row}\n") }
  text
}

pub fn census_of(rows: [Str]) -> Census { census.parse(census_text(rows)) }

pub fn county_of(earlier: [Str], later: [Str]) -> County {
  County(census_of(earlier), census_of(later))
}

pub fn scoring(earlier: Size, later: Size, points: Int) -> Candidate {
  Candidate { earlier, later, own_points: 10, family_points: points - 10 }
}

pub fn decided(made: [Decision]) -> Decisions {
  var decisions = Decisions()
  for decision in made { expect decisions.add(decision) }
  decisions
}
