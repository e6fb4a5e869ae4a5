// Runs the stages of linking in turn.
import parallel
import ./choice
import ./county { County }
import ./decisions { Decisions, stands }
import ./housemates { Candidate }
import ./links { Links }
import ./review { Case, is_asked }
import ./scan
import ./splits { Move }

pub data Linkage {
  links: Links,
  linked: List<Candidate>,  // the links with their scores, in the order of the earlier census
  cases: List<Case>,
  moves: List<Move>,
}

pub fn link(county: County, decided: Decisions) -> Linkage {
  claim every decision in decided.made { stands(decision, result.links) }

  shortlist = scan.shortlist(county.profiles, county.shortlist_points(), county.linkable())
  settle(county, housemates.candidates(county, shortlist, decided), decided)
}

fn settle(county: County, candidates: [Candidate], decided: Decisions) -> Linkage {
  claim every decision in decided.made { stands(decision, result.links) }

  // No candidate is dropped silently. It's reviewed unless a link or a decision has settled it.
  claim every pair in candidates {
    result.links.later_of.has(pair.earlier)
      or result.links.earlier_of.has(pair.later)
      or not decided.leave_open(pair.earlier, pair.later)
      or is_asked(pair, result.cases)
  }

  chosen = choice.choose(candidates, county.link_points, decided)
  (cases, (linked, moves)) = parallel.both_complete(
    () => review.cases(review.open_pairs(candidates, chosen, decided)),
    () => parallel.both_complete(
      () => with_scores(county, chosen, candidates),
      () => splits.find(county, chosen),
    ),
  )

  Linkage { links: chosen, linked, cases, moves }
}

fn with_scores(county: County, chosen: Links, candidates: [Candidate]) -> List<Candidate> {
  var place_of = List<u32?>.filled(county.earlier.people.size, none)
  for place, pair in candidates {
    if chosen.has(pair.earlier, pair.later) { place_of[pair.earlier] = u32(place) }
  }

  // A confirmed link isn't a candidate if its later person seemed too young.
  chosen.map((earlier, later) => {
    if place_of[earlier] is some(place) {
      candidates[place]
    } else {
      housemates.unsupported(county, earlier, later)
    }
  })
}
