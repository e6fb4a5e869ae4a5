// Runs the stages of linking in turn.
import parallel
import ./candidate { Candidate }
import ./choice { Taken, are_consistent, are_explained, convinces, is_clear }
import ./circles { is_included }
import ./county { County }
import ./decisions { Decision, Decisions, stands }
import ./households { Households }
import ./housemates { deserves, has_all, has_pair, has_plain_score, is_right }
import ./links { Links }
import ./review { Case, is_asked }
import ./rivals { is_alone, share_a_marriage, total }
import ./scan
import ./score
import ./splits { Move }

pub data Linkage {
  links: Links,
  linked: List<Candidate>,  // the links with their scores, in the order of the earlier census
  cases: List<Case>,
  moves: List<Move>,
}

// The rules about the rows of links.csv: nobody is in two of them, no marriage is in two unless
// both are confirmed, and every decision stands.
pub spec fn keep_the_rules(rows: [Candidate], decided: Decisions) -> Bool {
  (every i, a in rows {
    every b in rows[..i] {
      a.earlier != b.earlier
        and a.later != b.later
        and if share_a_marriage(a, b) {
          decided.made.has(:same(a.earlier, a.later))
            and decided.made.has(:same(b.earlier, b.later))
        }
    }
  }) and every decision in decided.made { stands_in(decision, rows) }
}

spec fn stands_in(decision: Decision, rows: [Candidate]) -> Bool {
  match decision {
    :same(earlier, later) => any row in rows { row.earlier == earlier and row.later == later }
    :different(earlier, later) => every row in rows { row.earlier != earlier or row.later != later }
    :not_in_later(earlier) => every row in rows { row.earlier != earlier }
    :not_in_earlier(later) => every row in rows { row.later != later }
  }
}

// There's one row for each link, in the order of the earlier census, and no other.
spec fn are_rows_of(rows: [Candidate], links: Links) -> Bool {
  (every row in rows { links.has(row.earlier, row.later) })
    and (every i, a in rows {
      every b in rows[..i] { b.earlier < a.earlier }
    })
    and every earlier: Size {
      if links.later_of.has(earlier) {
        any row in rows { row.earlier == earlier }
      }
    }
}

// A rival of this pair is one that's open, is less than 6 points behind, and is in two circles that
// are compared. It has been settled if its other person is linked to someone else. If it only
// shares a marriage, that may be either of its people.
spec fn has_no_rival_left(households: Households, a: u32, b: u32, links: Links) -> Bool {
  least = households.points(a, b) - 5
  (every other: u32 {
    if contends(households, a, other, least) { links.earlier_of.has(other) }
  })
    and (every other: u32 {
      if contends(households, other, b, least) { links.later_of.has(other) }
    })
    and every c: u32 {
      every d: u32 {
        if contends(households, c, d, least)
            and share_a_marriage(households.pair(a, b), households.pair(c, d)) {
          not links.are_free(c, d)
        }
      }
    }
}

spec fn contends(households: Households, a: u32, b: u32, least: Int) -> Bool {
  households.are_compared(a, b) and households.is_open(a, b) and households.points(a, b) >= least
}

// The row has the plain score and support, which are enough for a link, and no rival is left.
spec fn is_earned(row: Candidate, households: Households, links: Links) -> Bool {
  is_right(households, row)
    and households.points(row.earlier, row.later) >= households.county.link_points
    and row.own_points > 0
    and has_no_rival_left(households, row.earlier, row.later, links)
}

// By their own entries and their marriage, two people score at least `least`, and no volunteer has
// settled it.
spec fn look_alike(households: Households, a: u32, b: u32, least: Int) -> Bool {
  scan.reaches(households.county.profiles, a, b, least - households.pair(a, b).from_marriage)
    and is_included(households.county.later, :later, b)
    and households.decided.leave_open(a, b)
}

spec fn is_settled_or_asked(a: u32, b: u32, found: Linkage) -> Bool {
  not found.links.are_free(a, b) or any case in found.cases {
    any question in case { question.pair.earlier == a and question.pair.later == b }
  }
}

// The pair scores enough and is borne out, and no other with one of its people or its marriage is
// even near that.
spec fn is_obvious(households: Households, a: u32, b: u32) -> Bool {
  contends(households, a, b, households.county.link_points)
    and households.pair(a, b).own_points > 0
    and (every other: u32 { other == b or not deserves(households, a, other) })
    and (every other: u32 { other == a or not deserves(households, other, b) })
    and every c: u32 {
      every d: u32 {
        if share_a_marriage(households.pair(a, b), households.pair(c, d)) {
          c == a or not deserves(households, c, d)
        }
      }
    }
}

pub fn link(county: County, decided: Decisions) -> Linkage {
  spec plain = Households(county, decided)
  claim every decision in decided.made { stands(decision, result.links) }
  claim are_rows_of(result.linked, result.links)
  claim keep_the_rules(result.linked, decided)
  claim every row in result.linked {
    has_plain_score(row, county.profiles)
      and (decided.confirmed.has(row.earlier, row.later) or is_earned(row, plain, result.links))
  }

  // Every row, confirmed or not, has the plain version's marriage, which never lowers its score.
  claim every row in result.linked {
    is_right(plain, row) and total(row) >= row.own_points + row.family_points + row.support
  }

  claim every a: u32 {
    every b: u32 {
      (if contends(plain, a, b, county.usual_points - 6) { is_settled_or_asked(a, b, result) })
        and if is_obvious(plain, a, b) { result.links.has(a, b) }
    }
  }

  // Whatever is made of housemates, no link is proposed while someone who looks nearly as likely is
  // left unlinked, and no likely pair is lost without a word.
  claim every row in result.linked {
    every other: u32 {
      decided.confirmed.has(row.earlier, row.later)
        or ((if look_alike(plain, row.earlier, other, total(row) - 5) {
          result.links.earlier_of.has(other)
        })
          and if look_alike(plain, other, row.later, total(row) - 5) {
            result.links.later_of.has(other)
          })
    }
  }

  claim every a: u32 {
    every b: u32 {
      if look_alike(plain, a, b, county.usual_points - 6) { is_settled_or_asked(a, b, result) }
    }
  }

  households = Households(county, decided)
  candidates = housemates.candidates(households)
  found = settle(county, candidates, decided)
  prove every row in found.linked {
    has_plain_score(row, county.profiles)
      and (decided.confirmed.has(row.earlier, row.later) or is_earned(row, households, found.links))
  } by {
    if not decided.confirmed.has(row.earlier, row.later) {
      clear_candidates_are_earned(households, candidates, row, found.links)
    }
  }

  prove every a: u32 {
    every b: u32 {
      if is_obvious(households, a, b) { found.links.has(a, b) }
    }
  } by {
    obvious_pairs_are_alone(households, candidates, a, b)
  }

  prove every a: u32 {
    every b: u32 {
      if contends(households, a, b, county.usual_points - 6) { is_settled_or_asked(a, b, found) }
    }
  } by {
    prove has_pair(candidates, a, b)
  }

  prove every a: u32 {
    every b: u32 {
      if look_alike(households, a, b, county.link_points - 6) {
        contends(
          households,
          a,
          b,
          score.of_pair(county.profiles, county.profiles.earlier[a], county.profiles.later[b])
            + households.pair(a, b).from_marriage,
        )
      }
    }
  } by {
    likely_pairs_are_compared(households, a, b)
  }

  prove every row in found.linked {
    if is_right(households, row) { total(row) == households.points(row.earlier, row.later) }
  }

  found
}

proof fn likely_pairs_are_compared(households: Households, a: u32, b: u32) {
  spec county = households.county

  require look_alike(households, a, b, county.link_points - 6)

  claim households.are_compared(a, b)
  claim households.points(a, b)
    >= score.of_pair(county.profiles, county.profiles.earlier[a], county.profiles.later[b])
      + households.pair(a, b).from_marriage

  // Such a pair brings its own two circles together.
  prove households.is_lead(a, b)
}

proof fn clear_candidates_are_earned(
  households: Households,
  candidates: [Candidate],
  row: Candidate,
  links: Links,
) {
  require has_all(households, candidates), every each in candidates { is_right(households, each) }
  require candidates.has(row)
  require any pair in candidates {
    pair.earlier == row.earlier
      and pair.later == row.later
      and is_clear(pair, candidates, households.county.link_points, households.decided, links)
  }

  claim is_earned(row, households, links)

  prove every each in candidates {
    total(each) == households.points(each.earlier, each.later)
      and each.own_points == households.pair(each.earlier, each.later).own_points
  }

  prove is_clear(row, candidates, households.county.link_points, households.decided, links)
  prove every a: u32 {
    every b: u32 {
      if contends(households, a, b, total(row) - 5) { has_pair(candidates, a, b) }
    }
  }
}

proof fn obvious_pairs_are_alone(households: Households, candidates: [Candidate], a: u32, b: u32) {
  require has_all(households, candidates), every each in candidates { is_right(households, each) }
  require is_obvious(households, a, b)

  claim any pair in candidates {
    pair.earlier == a
      and pair.later == b
      and convinces(pair, households.county.link_points)
      and is_alone(pair, candidates)
  }

  prove has_pair(candidates, a, b)
}

fn settle(county: County, candidates: [Candidate], decided: Decisions) -> Linkage {
  proved require are_consistent(candidates)

  claim every decision in decided.made { stands(decision, result.links) }
  claim are_rows_of(result.linked, result.links)
  claim keep_the_rules(result.linked, decided)

  claim are_explained(result.links, candidates, county.link_points, decided)
  claim every row in result.linked { candidates.has(row) }
  claim every pair in candidates {
    if convinces(pair, county.link_points)
        and decided.leave_open(pair.earlier, pair.later)
        and is_alone(pair, candidates) {
      result.links.has(pair.earlier, pair.later)
    }
  }

  // A candidate that scores enough for review is reviewed, unless a link or a decision settles it.
  claim every pair in candidates {
    total(pair) < county.usual_points - 6
      or result.links.later_of.has(pair.earlier)
      or result.links.earlier_of.has(pair.later)
      or not decided.leave_open(pair.earlier, pair.later)
      or is_asked(pair, result.cases)
  }

  chosen = choice.choose(candidates, county.link_points, decided)
  (cases, (linked, moves)) = parallel.both_complete(
    () => {
      open = review.open_pairs(candidates, county.review_points(), chosen, decided)
      review.cases(open, county.link_points, Taken(candidates, chosen))
    },
    () => parallel.both_complete(
      () => with_scores(county, chosen, candidates),
      () => splits.find(county, chosen, candidates),
    ),
  )

  Linkage { links: chosen, linked, cases, moves }
}

fn with_scores(county: County, chosen: Links, candidates: [Candidate]) -> List<Candidate> {
  claim are_rows_of(result, chosen)
  claim every row in result { candidates.has(row) }

  var place_of = List<u32?>.filled(county.earlier.people.size, none)
  for place, pair in candidates {
    invariant every earlier, known in place_of {
      if known is some(at) {
        at < candidates.size
          and candidates[at].earlier == earlier
          and chosen.has(earlier, candidates[at].later)
      }
    }

    if chosen.has(pair.earlier, pair.later) { place_of[pair.earlier] = u32(place) }
  }

  var rows = List<Candidate>()
  for earlier in 0..chosen.later_of.bound() {
    invariant every row in rows { row.earlier < earlier and chosen.has(row.earlier, row.later) }

    if not chosen.later_of.has(earlier) { continue }
    rows.push(candidates[place_of[earlier] else panic("every link is a candidate")])
  }

  rows
}
