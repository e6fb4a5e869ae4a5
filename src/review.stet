// Gathers the pairs that are still in doubt into cases for a volunteer.
import graph { UnionFind }
import ./choice { Rivals }
import ./decisions { Decisions }
import ./housemates { Candidate }
import ./links { Links }

pub table Doubt | text: Str {
  close_rival   | "another pair is close or better"
  own_fields    | "forename, age and sex don't bear it out"
  weak          | "too little evidence"
}

pub data Question { pair: Candidate, doubt: Doubt }

// Pairs that are tied together by the people whom they share, best first.
pub type Case = List<Question>

// Returns the candidates whose people are both unlinked, and that no volunteer has ruled out.
pub fn open_pairs(candidates: [Candidate], links: Links, decided: Decisions) -> List<Candidate> {
  candidates.filter(pair => {
    links.are_free(pair.earlier, pair.later) and decided.leave_open(pair.earlier, pair.later)
  })
}

// The cases are in order of their best pairs, so that the likeliest links are reviewed first.
pub fn cases(open: [Candidate]) -> List<Case> {
  // An earlier person is an even number here, and a later person an odd one.
  var people = UnionFind.new()
  for pair in open { _ = people.union(2 * pair.earlier, 2 * pair.later + 1) }

  rivals = Rivals(open)
  var by_root = Map<Size, Case>()
  for pair in open.sorted_by(pair => (-pair.points(), pair.earlier, pair.later)) {
    question = Question { pair, doubt: doubt_about(pair, rivals) }
    by_root.get_or_insert(people.find(2 * pair.earlier), []).push(question)
  }

  by_root.values()
}

fn doubt_about(pair: Candidate, open_rivals: Rivals) -> Doubt {
  if open_rivals.contest(pair, Links()) { return :close_rival }
  if pair.is_borne_out() { :weak } else { :own_fields }
}
