// Runs the stages of linking in turn.
import parallel
import ./choice
import ./county { County }
import ./decisions { Decision, Decisions, stands }
import ./households { Households }
import ./housemates { Candidate }
import ./links { Links }
import ./review { Case, is_asked }
import ./splits { Move }

pub data Linkage {
  links: Links,
  linked: List<Candidate>,  // the links with their scores, in the order of the earlier census
  cases: List<Case>,
  moves: List<Move>,
}

// The rules about the rows of links.csv: nobody is in two of them, and every decision stands.
pub spec fn keep_the_rules(rows: [Candidate], decided: Decisions) -> Bool {
  (every i, a in rows {
    every b in rows[..i] { a.earlier != b.earlier and a.later != b.later }
  }) and every decision in decided.made { stands_in(decision, rows) }
}

spec fn stands_in(decision: Decision, rows: [Candidate]) -> Bool {
  match decision {
    :same(earlier, later) => any row in rows { row.earlier == earlier and row.later == later }
    :different(earlier, later) => every row in rows { row.earlier != earlier or row.later != later }
    :not_in_later(earlier) => every row in rows { row.earlier != earlier }
    :not_in_earlier(later) => every row in rows { row.later != later }
  }
}

// There's one row for each link, in the order of the earlier census, and no other.
spec fn are_rows_of(rows: [Candidate], links: Links) -> Bool {
  (every row in rows { links.has(row.earlier, row.later) })
    and (every i, a in rows {
      every b in rows[..i] { b.earlier < a.earlier }
    })
    and every earlier: Size {
      if links.later_of.has(earlier) {
        any row in rows { row.earlier == earlier }
      }
    }
}

pub fn link(county: County, decided: Decisions) -> Linkage {
  claim every decision in decided.made { stands(decision, result.links) }
  claim are_rows_of(result.linked, result.links)
  claim keep_the_rules(result.linked, decided)

  settle(county, housemates.candidates(Households(county, decided)), decided)
}

fn settle(county: County, candidates: [Candidate], decided: Decisions) -> Linkage {
  claim every decision in decided.made { stands(decision, result.links) }
  claim are_rows_of(result.linked, result.links)
  claim keep_the_rules(result.linked, decided)

  // No candidate is dropped silently. It's reviewed unless a link or a decision has settled it.
  claim every pair in candidates {
    result.links.later_of.has(pair.earlier)
      or result.links.earlier_of.has(pair.later)
      or not decided.leave_open(pair.earlier, pair.later)
      or is_asked(pair, result.cases)
  }

  chosen = choice.choose(candidates, county.link_points, decided)
  (cases, (linked, moves)) = parallel.both_complete(
    () => review.cases(review.open_pairs(candidates, chosen, decided)),
    () => parallel.both_complete(
      () => with_scores(county, chosen, candidates),
      () => splits.find(county, chosen),
    ),
  )

  proof rows_keep_the_rules(linked, chosen, decided)
  Linkage { links: chosen, linked, cases, moves }
}

proof fn rows_keep_the_rules(rows: [Candidate], links: Links, decided: Decisions) {
  require are_rows_of(rows, links)
  require every decision in decided.made { stands(decision, links) }

  claim keep_the_rules(rows, decided)
}

fn with_scores(county: County, chosen: Links, candidates: [Candidate]) -> List<Candidate> {
  claim are_rows_of(result, chosen)

  var place_of = List<u32?>.filled(county.earlier.people.size, none)
  for place, pair in candidates {
    invariant every earlier, known in place_of {
      if known is some(at) {
        at < candidates.size
          and candidates[at].earlier == earlier
          and chosen.has(earlier, candidates[at].later)
      }
    }

    if chosen.has(pair.earlier, pair.later) { place_of[pair.earlier] = u32(place) }
  }

  var rows = List<Candidate>()
  for earlier in 0..chosen.later_of.bound() {
    invariant every row in rows { row.earlier < earlier and chosen.has(row.earlier, row.later) }
    invariant every i, a in rows {
      every b in rows[..i] { b.earlier < a.earlier }
    }

    invariant every done in 0..earlier {
      if chosen.later_of.has(done) {
        any row in rows { row.earlier == done }
      }
    }

    later = chosen.later_of.get(earlier) else continue

    // A confirmed link isn't a candidate if its later person seemed too young.
    rows.push(
      if place_of[earlier] is some(place) {
        candidates[place]
      } else {
        housemates.unsupported(county, earlier, later)
      }
    )
  }

  rows
}
