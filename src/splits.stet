// Finds the households whose members were living apart ten years later.
import ./county { County }
import ./links { Links }

// A linked member of a household that split. A branch is the members who were still together in one
// later household. Both are numbered from 1, and branches are in the order of their first members.
pub data Move { split: u32, branch: u32, earlier: u32, later: u32 }

// Returns the moves in order of their splits and branches. Only linked people count, and not those
// whose later household is illegible.
pub fn find(county: County, links: Links) -> List<Move> {
  claim every move in result { links.has(move.earlier, move.later) }

  var moves = List<Move>(), split = u32(1)
  var branch_in = List.filled(county.later.households.count(), u32(0)), homes = List<u32>()
  for household in 0..county.earlier.households.count() {
    first = moves.size
    for earlier in county.earlier.households.members(household) {
      if links.later_of.get(Size(earlier) + 16) is some(ahead) {
        county.later.people.prefetch(ahead)
      }

      later = links.later_of.get(earlier) else continue
      home = county.later.people[later].household
      if not county.later.is_label_legible[home] { continue }
      if branch_in[home] == 0 {
        homes.push(home)
        branch_in[home] = u32(homes.size)
      }

      moves.push(Move { split, branch: branch_in[home], earlier, later: u32(later) })
    }

    if homes.size > 1 {
      moves[first..].sort_by(move => move.branch)
      split += 1
    } else {
      moves.truncate(first)
    }

    while homes.pop() is some(home) { branch_in[home] = 0 }
  }

  moves
}
