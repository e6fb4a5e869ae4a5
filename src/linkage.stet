// Runs the stages of linking in turn.
import ./county { County }
import ./housemates { Candidate }
import ./links { Links }
import ./scan

pub data Linkage { candidates: List<Candidate>, links: Links }

pub fn link(county: County) -> Linkage {
  shortlist = scan.shortlist(county.profiles, i8(county.shortlist_points()))
  candidates = housemates.candidates(county, shortlist)
  chosen = links.choose(candidates, county.link_points)
  Linkage { candidates, links: chosen }
}
