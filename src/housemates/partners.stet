// Finds which circles to compare, a batch of earlier circles at a time.
part of housemates

// Each core takes a batch at a time, and there are at most about this many. A batch's size is a
// power of two.
const most_batches = 64

type BatchBits = Int where 0 <= it <= 32

inline fn batch_of(circle: u32, bits: BatchBits) -> Int { Int(circle) >> bits }

spec fn are_in_batches(leads: [Hit], bits: BatchBits) -> Bool {
  every j in 0..leads.size {
    every i in 0..j {
      batch_of(leads[i].earlier, bits) <= batch_of(leads[j].earlier, bits)
    }
  }
}

// `circles` is sorted into batches, and has the two circles of each lead whose people have them.
spec fn are_circles_of(
  households: Households,
  circles: [Hit],
  leads: [Hit],
  bits: BatchBits,
) -> Bool {
  opaque

  are_in_batches(circles, bits) and every lead in leads {
    (a, b) = (households.earlier.number(lead.earlier), households.later.number(lead.later))
    if a >= 0 and b >= 0 {
      any each in circles { each.earlier == a and each.later == b }
    }
  }
}

// Replaces the people in each lead with their circles, and sorts the leads into batches.
fn to_circles(households: Households, edit leads: List<Hit>, bits: BatchBits) {
  claim are_circles_of(households, leads, old leads, bits)

  (earlier, later) = (households.earlier, households.later)
  var kept: Size = 0
  for at in 0..leads.size {
    invariant kept <= at and leads.size == old leads.size
    invariant every left in at..leads.size { leads[left] == (old leads)[left] }
    invariant every lead in (old leads)[..at] {
      if earlier.number(lead.earlier) >= 0 and later.number(lead.later) >= 0 {
        any i in 0..kept {
          leads[i].earlier == earlier.number(lead.earlier)
            and leads[i].later == later.number(lead.later)
        }
      }
    }

    (some(a), some(b)) = (earlier.of(leads[at].earlier), later.of(leads[at].later)) else continue
    leads[kept] = Hit { earlier: u32(a), later: u32(b), points: 0 }
    kept += 1
  }

  leads.truncate(kept)
  leads.sort_by_int(lead => batch_of(lead.earlier, bits))
}

// Two circles that are compared. The later one's members are `size` lanes from `first`.
data Partner { earlier: u32, later: u32, first: u32 = 0, size: u32 = 0 }

spec fn Partner.has(self, households: Households, a: u32, b: u32) -> Bool {
  households.earlier.number(a) == @earlier and households.later.number(b) == @later
}

spec fn Partner.is_placed(self, later: Circles) -> Bool {
  @later < later.groups.count()
    and @first == later.groups.start(@later)
    and @first + @size == later.groups.start(@later + 1)
}

spec fn has_partner(partners: [Partner], lead: Hit) -> Bool {
  any partner in partners {
    partner.earlier == lead.earlier and partner.later == lead.later
  }
}

// Returns each two circles of a batch that a lead brings together, once and in order of the
// earlier.
fn partners_in(batch: Size, bits: BatchBits, leads: [List<Hit>], later: Circles) -> List<Partner> {
  claim every partner in result { partner.is_placed(later) }
  claim every list in leads {
    every lead in list {
      if are_in_batches(list, bits) and batch_of(lead.earlier, bits) == batch {
        has_partner(result, lead)
      }
    }
  }

  var ours = List<Hit>()
  for at, list in leads {
    invariant every done in leads[..at] {
      every lead in done {
        if are_in_batches(done, bits) and batch_of(lead.earlier, bits) == batch { ours.has(lead) }
      }
    }

    ours.extend(in_batch(list, batch, bits))
  }

  partners = without_repeats(ours, batch << bits, 1 << bits, later.groups.count())
  placed = partners.map(partner => Partner {
    ..partner,
    first: u32(later.groups.start(partner.later)),
    size: u32(later.groups.start(Int(partner.later) + 1) - later.groups.start(partner.later)),
  })

  placed
}

inline fn in_batch(leads: [Hit], batch: Size, bits: BatchBits) -> [Hit] {
  claim every lead in leads {
    if are_in_batches(leads, bits) and batch_of(lead.earlier, bits) == batch { result.has(lead) }
  }

  start = leads.partition_point(lead => batch_of(lead.earlier, bits) < batch)
  end = leads.partition_point(lead => batch_of(lead.earlier, bits) <= batch)

  leads[start..end]
}

// The leads' earlier circles are `count` from `first` on.
fn without_repeats(leads: [Hit], first: Size, count: Size, later_count: Size) -> List<Partner> {
  claim every lead in leads { has_partner(result, lead) }

  by_circle = Groups(leads.size, count, at => Size(leads[at].earlier - first))

  // For each later circle, which partner it was last in.
  var partners = List<Partner>(), latest = List.filled(later_count, u32(0))
  for place, at in by_circle.everyone() {
    invariant every done in by_circle.everyone()[..place] {
      done < leads.size and has_partner(partners, leads[done])
    }

    partner = Partner { earlier: leads[at].earlier, later: leads[at].later }
    if partners.get(latest[partner.later]) != partner {
      latest[partner.later] = u32(partners.size)
      partners.push(partner)
    }
  }

  partners
}
