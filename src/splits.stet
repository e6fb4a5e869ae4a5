// Finds the households whose members were living apart ten years later.
import ./census { is_illegible }
import ./county { County }
import ./links { Links }

pub data Move { earlier: Size, later: Size }

// The members of a household who were still together in one later household.
pub data Branch { later_household: Size, moves: List<Move> }

// Its branches are in the order that their first members had in the earlier household.
pub data Split { earlier_household: Size, branches: List<Branch> }

// Only linked people count, and not those whose later household is illegible.
pub fn find(county: County, links: Links) -> List<Split> {
  var splits = List<Split>()
  for earlier_household in 0..county.earlier.households.count() {
    var by_later_household = Map<Size, List<Move>>()
    for earlier in county.earlier.households.members(earlier_household) {
      later = links.later_of.get(earlier) else continue
      home = county.later.people[later].household
      if not is_illegible(county.later.label(home)) {
        by_later_household.get_or_insert(home, []).push(Move { earlier, later })
      }
    }

    if by_later_household.size > 1 {
      branches =
        by_later_household.map((later_household, moves) => Branch { later_household, moves })
      splits.push(Split { earlier_household, branches })
    }
  }

  splits
}
