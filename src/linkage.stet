// Runs the stages of linking in turn.
import ./choice
import ./county { County }
import ./decisions { Decisions, stands }
import ./housemates { Candidate }
import ./links { Links }
import ./review { Case, is_asked }
import ./scan
import ./splits { Split }

pub data Linkage {
  links: Links,
  linked: List<Candidate>,  // the links with their scores, in the order of the earlier census
  cases: List<Case>,
  splits: List<Split>,
}

pub fn link(county: County, decided: Decisions) -> Linkage {
  claim every decision in decided.made { stands(decision, result.links) }

  shortlist = scan.shortlist(county.profiles, county.shortlist_points(), county.linkable())
  settle(county, housemates.candidates(county, shortlist, decided), decided)
}

fn settle(county: County, candidates: [Candidate], decided: Decisions) -> Linkage {
  claim every decision in decided.made { stands(decision, result.links) }

  // No candidate is dropped silently. It's reviewed unless a link or a decision has settled it.
  claim every pair in candidates {
    result.links.later_of.has(pair.earlier)
      or result.links.earlier_of.has(pair.later)
      or not decided.leave_open(pair.earlier, pair.later)
      or is_asked(pair, result.cases)
  }

  chosen = choice.choose(candidates, county.link_points, decided)
  Linkage {
    links: chosen,
    linked: with_scores(county, chosen, candidates),
    cases: review.cases(review.open_pairs(candidates, chosen, decided)),
    splits: splits.find(county, chosen),
  }
}

fn with_scores(county: County, chosen: Links, candidates: [Candidate]) -> List<Candidate> {
  by_earlier = Map.of(
    candidates.filter(pair => chosen.has(pair.earlier, pair.later)),
    pair => (pair.earlier, pair),
  )

  // A confirmed link isn't a candidate if its later person seemed too young.
  linked = chosen.later_of.map((earlier, later) => {
    by_earlier.get(u32(earlier)) else housemates.unsupported(county, earlier, later)
  })

  linked.sorted_by(pair => pair.earlier)
}
