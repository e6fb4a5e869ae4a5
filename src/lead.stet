// The pairs that get two households compared. They come from the scan, from the links that
// volunteers have confirmed, and from the marriage register, which brides.stet searches.
import parallel
import ./links { Links }
import ./scan { Hit }

// Two people, by their positions in their censuses.
pub data Lead { earlier: u32, later: u32 }

pub spec fn lists(leads: [Lead], earlier: u32, later: u32) -> Bool {
  any lead in leads { lead.earlier == earlier and lead.later == later }
}

pub spec fn any_lists(leads: [List<Lead>], earlier: u32, later: u32) -> Bool {
  any list in leads { lists(list, earlier, later) }
}

pub fn from_hits(take hits: List<List<Hit>>) -> List<List<Lead>> {
  claim every a: u32 {
    every b: u32 {
      if scan.any_lists(old hits, a, b) { any_lists(result, a, b) }
    }
  }

  parallel.map(hits, list => list.map(hit => Lead { earlier: hit.earlier, later: hit.later }))
}

pub fn from_links(confirmed: Links) -> List<Lead> {
  claim every a: u32 {
    every b: u32 {
      if confirmed.has(a, b) { lists(result, a, b) }
    }
  }

  var leads = List<Lead>()
  for earlier in 0..confirmed.later_of.bound() {
    if confirmed.later_of.get(earlier) is some(later) {
      leads.push(Lead { earlier: u32(earlier), later: u32(later) })
    }
  }

  leads
}
