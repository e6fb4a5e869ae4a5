// Gathers the pairs that are still in doubt into cases for a volunteer.
import graph { UnionFind }
import ./candidate { Candidate }
import ./choice { Taken }
import ./decisions { Decisions }
import ./links { Links }
import ./rivals { Rivals }

pub table Doubt | text: Str {
  close_rival   | "another pair is close or better"
  own_fields    | "forename, age and sex don't bear it out"
  weak          | "too little evidence"
  taken         | "its marriage is taken"
}

pub data Question { pair: Candidate, doubt: Doubt, cluster: Size }

// Pairs that are tied together by the people and the marriages that they share, best first.
pub type Case = List<Question>

// Returns the candidates that score enough for review, whose people are both unlinked, and that no
// volunteer has ruled out.
pub fn open_pairs(
  candidates: [Candidate],
  review_points: Int,
  links: Links,
  decided: Decisions,
) -> List<Candidate> {
  candidates.filter(pair => {
    pair.points() >= review_points
      and links.are_free(pair.earlier, pair.later)
      and decided.leave_open(pair.earlier, pair.later)
  })
}

// The cases are in order of their best pairs, so that the likeliest links are reviewed first.
pub fn cases(open: [Candidate], link_points: Int, taken: Taken) -> List<Case> {
  claim every pair in open { is_asked(pair, result) }

  clusters = clusters_of(open)
  open_rivals = Rivals(open)
  best_first = open.sorted_by(pair => (-pair.points(), pair.earlier, pair.later))
  questions = best_first.map(pair => {
    doubt = doubt_about(pair, link_points, open_rivals, taken)
    Question { pair, doubt, cluster: clusters[pair.earlier] }
  })

  by_cluster(questions)
}

// Gives each earlier person a number, which is the same for those whom a chain of pairs joins.
fn clusters_of(pairs: [Candidate]) -> Map<Size, Size> {
  // An earlier person is an even number here, and a later person an odd one. A marriage is the
  // first earlier person to count it.
  var people = UnionFind.new(), bride_of = Map<u32, u32>(), clusters = Map<Size, Size>()
  for pair in pairs {
    _ = people.union(2 * pair.earlier, 2 * pair.later + 1)
    if pair.counts_marriage() {
      _ = people.union(2 * pair.earlier, 2 * bride_of.get_or_insert(pair.marriage, pair.earlier))
    }
  }

  for pair in pairs { clusters[pair.earlier] = people.find(2 * pair.earlier) }

  clusters
}

fn by_cluster(questions: [Question]) -> List<Case> {
  claim every question in questions {
    any case in result { case.has(question) }
  }

  questions.group_by(question => question.cluster).values()
}

pub spec fn is_asked(pair: Candidate, cases: [Case]) -> Bool {
  any case in cases {
    any question in case { question.pair == pair }
  }
}

fn doubt_about(pair: Candidate, link_points: Int, open_rivals: Rivals, taken: Taken) -> Doubt {
  if taken.has(pair) { return :taken }
  if open_rivals.contest(pair) { return :close_rival }
  if not pair.is_borne_out() { return :own_fields }

  // If it scores enough, all that can have held it back is a rival that's too weak to be reviewed.
  if pair.points() < link_points { :weak } else { :close_rival }
}
