// Finds which circles to compare, a batch of earlier circles at a time.
part of housemates

// Each core takes a batch at a time, and there are at most about this many. A batch's size is a
// power of two.
const most_batches = 64

type BatchBits = Int where 0 <= it <= 32

inline fn batch_of(circle: u32, bits: BatchBits) -> Int { Int(circle) >> bits }

// The two circles that a lead brings together. Several leads may give the same meeting.
data Meeting { earlier_circle: u32, later_circle: u32 }

spec fn has_meeting(meetings: [Meeting], ours: Int, theirs: Int) -> Bool {
  any meeting in meetings {
    meeting.earlier_circle == ours and meeting.later_circle == theirs
  }
}

spec fn are_in_batches(meetings: [Meeting], bits: BatchBits) -> Bool {
  every j in 0..meetings.size {
    every i in 0..j {
      batch_of(meetings[i].earlier_circle, bits) <= batch_of(meetings[j].earlier_circle, bits)
    }
  }
}

// The meetings are sorted into batches, and there's one for each lead whose people have circles.
spec fn are_meetings_of(
  households: Households,
  meetings: [Meeting],
  leads: [Lead],
  bits: BatchBits,
) -> Bool {
  opaque

  are_in_batches(meetings, bits) and every lead in leads {
    (a, b) = (households.earlier.number(lead.earlier), households.later.number(lead.later))
    if a >= 0 and b >= 0 { has_meeting(meetings, a, b) }
  }
}

// This takes the leads, so that their memory is free before the circles are compared.
fn all_meetings(
  households: Households,
  take leads: List<List<Lead>>,
  bits: BatchBits,
) -> List<List<Meeting>> {
  claim result.size == old leads.size
  claim every at, list in old leads { are_meetings_of(households, result[at], list, bits) }

  parallel.map(leads, list => meetings_of(households, list, bits))
}

fn meetings_of(households: Households, leads: [Lead], bits: BatchBits) -> List<Meeting> {
  claim are_meetings_of(households, result, leads, bits)

  var meetings = List<Meeting>()
  meetings.reserve(leads.size)
  for lead in leads {
    (some(a), some(b)) =
      (households.earlier.of(lead.earlier), households.later.of(lead.later)) else continue
    meetings.push(Meeting { earlier_circle: u32(a), later_circle: u32(b) })
  }

  meetings.sort_by_int(meeting => batch_of(meeting.earlier_circle, bits))
  meetings
}

// Two circles that are compared. The later one's members are `size` lanes from `first`.
data Partner { earlier: u32, later: u32, first: u32 = 0, size: u32 = 0 }

spec fn Partner.has(self, households: Households, a: u32, b: u32) -> Bool {
  households.earlier.number(a) == @earlier and households.later.number(b) == @later
}

spec fn Partner.is_placed(self, later: Circles) -> Bool {
  @later < later.groups.count()
    and @first == later.groups.start(@later)
    and @first + @size == later.groups.start(@later + 1)
}

spec fn has_partner(partners: [Partner], meeting: Meeting) -> Bool {
  any partner in partners {
    partner.earlier == meeting.earlier_circle and partner.later == meeting.later_circle
  }
}

// Returns each two circles of a batch that meet, once and in order of the earlier.
fn partners_in(
  batch: Size,
  bits: BatchBits,
  meetings: [List<Meeting>],
  later: Circles,
) -> List<Partner> {
  claim every partner in result { partner.is_placed(later) }
  claim every list in meetings {
    every meeting in list {
      if are_in_batches(list, bits) and batch_of(meeting.earlier_circle, bits) == batch {
        has_partner(result, meeting)
      }
    }
  }

  var ours = List<Meeting>()
  for at, list in meetings {
    invariant every done in meetings[..at] {
      every meeting in done {
        if are_in_batches(done, bits) and batch_of(meeting.earlier_circle, bits) == batch {
          ours.has(meeting)
        }
      }
    }

    ours.extend(in_batch(list, batch, bits))
  }

  partners = without_repeats(ours, batch << bits, 1 << bits, later.groups.count())
  placed = partners.map(partner => Partner {
    ..partner,
    first: u32(later.groups.start(partner.later)),
    size: u32(later.groups.start(Int(partner.later) + 1) - later.groups.start(partner.later)),
  })

  placed
}

inline fn in_batch(meetings: [Meeting], batch: Size, bits: BatchBits) -> [Meeting] {
  claim every meeting in meetings {
    if are_in_batches(meetings, bits) and batch_of(meeting.earlier_circle, bits) == batch {
      result.has(meeting)
    }
  }

  start = meetings.partition_point(meeting => batch_of(meeting.earlier_circle, bits) < batch)
  end = meetings.partition_point(meeting => batch_of(meeting.earlier_circle, bits) <= batch)

  meetings[start..end]
}

// The meetings' earlier circles are `count` from `first` on.
fn without_repeats(
  meetings: [Meeting],
  first: Size,
  count: Size,
  later_count: Size,
) -> List<Partner> {
  claim every meeting in meetings { has_partner(result, meeting) }

  by_circle = Groups(meetings.size, count, at => Size(meetings[at].earlier_circle - first))

  // For each later circle, which partner it was last in.
  var partners = List<Partner>(), latest = List.filled(later_count, u32(0))
  for place, at in by_circle.everyone() {
    invariant every done in by_circle.everyone()[..place] {
      done < meetings.size and has_partner(partners, meetings[done])
    }

    partner = Partner { earlier: meetings[at].earlier_circle, later: meetings[at].later_circle }
    if partners.get(latest[partner.later]) != partner {
      latest[partner.later] = u32(partners.size)
      partners.push(partner)
    }
  }

  partners
}
