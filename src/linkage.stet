// Runs the stages of linking in turn.
import ./choice
import ./county { County }
import ./housemates { Candidate }
import ./links { Links }
import ./review { Case }
import ./scan
import ./splits { Split }

pub data Linkage {
  links: Links,
  linked: List<Candidate>,  // the links with their scores, in the order of the earlier census
  cases: List<Case>,
  splits: List<Split>,
}

pub fn link(county: County) -> Linkage {
  shortlist = scan.shortlist(county.profiles, i8(county.shortlist_points()))
  candidates = housemates.candidates(county, shortlist)
  chosen = choice.choose(candidates, county.link_points)
  linked = candidates.filter(pair => chosen.has(pair.earlier, pair.later))
  Linkage {
    links: chosen,
    linked: linked.sorted_by(pair => pair.earlier),
    cases: review.cases(review.open_pairs(candidates, chosen)),
    splits: splits.find(county, chosen),
  }
}
