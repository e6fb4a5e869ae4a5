// Finds the households whose members were living apart ten years later.
import ./candidate { Candidate }
import ./county { County }
import ./links { Links }
import ./quick_score
import ./score

// A linked member of a household that split. A branch is the members who were still together in one
// later household. Both are numbered from 1, and branches are in the order of their first members.
pub data Move { split: u32, branch: u32, earlier: u32, later: u32, has_married: Bool = false }

// Returns the moves in order of their splits and branches. Only linked people count, and not those
// whose later household is illegible. `candidates` say which links count a marriage.
pub fn find(county: County, links: Links, candidates: [Candidate]) -> List<Move> {
  claim every move in result { links.has(move.earlier, move.later) }

  var moves = List<Move>(), split = u32(1)
  var branch_in = List.filled(county.later.households.count(), u32(0)), homes = List<u32>()
  for household in 0..county.earlier.households.count() {
    first = moves.size
    for earlier in county.earlier.households.members(household) {
      if links.later_of.get(Size(earlier) + 16) is some(ahead) {
        county.later.people.prefetch(ahead)
      }

      later = links.later_of.get(earlier) else continue
      home = county.later.people[later].household
      if not county.later.is_label_legible[home] { continue }
      if branch_in[home] == 0 {
        homes.push(home)
        branch_in[home] = u32(homes.size)
      }

      moves.push(Move { split, branch: branch_in[home], earlier, later: u32(later) })
    }

    if homes.size > 1 {
      moves[first..].sort_by(move => move.branch)
      split += 1
    } else {
      moves.truncate(first)
    }

    while homes.pop() is some(home) { branch_in[home] = 0 }
  }

  note_marriages(edit moves, county, brides_among(candidates, links))
  moves
}

// The earlier people whose links count a marriage.
fn brides_among(candidates: [Candidate], links: Links) -> Set<u32> {
  wed = candidates.filter(pair => pair.counts_marriage() and links.has(pair.earlier, pair.later))
  Set.of(wed.map(pair => pair.earlier))
}

fn note_marriages(edit moves: [Move], county: County, brides: Set<u32>) {
  claim every at, move in moves {
    move == Move { ..(old moves)[at], has_married: move.has_married }
  }

  moves.parallel_each((_, edit move) => {
    move.has_married =
      brides.has(move.earlier) or is_wife_by_a_new_name(county, move.earlier, move.later)
  })
}

// Without a marriage in the register, a woman is only said to have married if she has become a
// wife, and her two surnames are legible and quite different.
inline fn is_wife_by_a_new_name(county: County, earlier: Size, later: Size) -> Bool {
  (before, after) = (county.earlier.people[earlier], county.later.people[later])
  profiles = county.profiles
  before.sex != :male
    and county.earlier.role(before)?.is_wife == false
    and county.later.role(after)?.is_wife == true
    and quick_score.surname_as_written(profiles, profiles.earlier[earlier], profiles.later[later])
      == score.unlike_surname
}
