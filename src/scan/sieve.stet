// Finds the people in a queue whose ceilings reach the floor.
part of scan

// What one earlier person could score against each class of name, code of traits and gap in years.
type Sieve { by_forename: Row, by_birthplace: Row, by_traits: Row, by_gap: Row, year: u8 }

inline fn Sieve.ceiling(
  self,
  points: i8,
  forename: u8,
  birthplace: u8,
  year: u8,
  traits: u8,
) -> i8 {
  gap = min(max(@year, year) -% min(@year, year), widest_gap)
  points
    +% @by_gap[gap]
    +% @by_traits[Int(traits & 63)]
    +% @by_forename[Int(forename & 63)]
    +% @by_birthplace[Int(birthplace & 63)]
}

spec fn Sieve.ceiling_of(self, waiting: Waiting) -> Int {
  opaque

  Entry { person: _, forename, birthplace, year, traits } = waiting.entry
  @ceiling(waiting.points, forename, birthplace, year, traits)
}

// Returns a bit for each of the people from `at` on whose ceiling reaches the floor.
inline fn Sieve.test(self, queue: Queue, at: Size, floor: i8) -> u64 {
  claim every place in at..at + lanes {
    has_bit(result, place - at) == (@ceiling_of(queue.at(place)) >= floor)
  }

  (points, years) = (queue.points[at..at + lanes], queue.columns.years[at..at + lanes])
  forenames = queue.columns.forenames[at..at + lanes]
  birthplaces = queue.columns.birthplaces[at..at + lanes]
  traits = queue.columns.traits[at..at + lanes]
  var ceiling = no_points
  for k in 0..lanes {
    invariant every done in 0..k { ceiling[done] == @ceiling_of(queue.at(at + done)) }

    ceiling[k] = @ceiling(points[k], forenames[k], birthplaces[k], years[k], traits[k])
  }

  masks.bitmask_x64(k => ceiling[k] >= floor)
}

spec fn Queue.suspect(self, seeker: u32, at: Int) -> Suspect {
  Suspect { seeker, later: @at(at).entry.person, points: @at(at).points }
}

// `after` has all of `before`, and any others are in the queue.
spec fn Queue.adds_to(self, seeker: u32, before: [Suspect], after: [Suspect]) -> Bool {
  before.size <= after.size
    and (every at in 0..before.size { after[at] == before[at] })
    and every added in before.size..after.size {
      any at in 0..@size { after[added] == @suspect(seeker, at) }
    }
}

// Few vectors have a suspect, so this many are tested before any is looked into.
const vectors_at_once = 64

// Adds each person in the queue who has the points that are needed, and whose ceiling reaches the
// floor.
inline fn Sieve.find_suspects(
  self,
  queue: Queue,
  needed: Int,
  floor: i8,
  seeker: u32,
  edit suspects: List<Suspect>,
) {
  // The lists have spare lanes. Saying so here saves testing it for each vector.
  require queue.size + lanes <= queue.points.size, queue.size + lanes <= queue.columns.years.size
  require queue.size + lanes <= queue.columns.forenames.size
  require queue.size + lanes <= queue.columns.birthplaces.size
  require queue.size + lanes <= queue.columns.traits.size

  claim queue.adds_to(seeker, old suspects, suspects)
  claim if queue.is_falling() {
    every at in 0..queue.size {
      if queue.at(at).points >= needed and @ceiling_of(queue.at(at)) >= floor {
        suspects.has(queue.suspect(seeker, at))
      }
    }
  }

  var at: Size = 0, passed = [u64(0); vectors_at_once], places = [u32(0); vectors_at_once]
  while at < queue.size and queue.points[at] >= needed {
    spec first = at
    var kept: Size = 0
    while kept < vectors_at_once and at < queue.size and queue.points[at] >= needed {
      invariant every done in first..at {
        if @ceiling_of(queue.at(done)) >= floor {
          any vector in 0..kept { has_bit(passed[vector], done - places[vector]) }
        }
      }

      mask = @test(queue, at, floor)
      passed[kept] = mask
      places[kept] = u32(at)
      kept += Int(mask != 0)
      at += lanes
    }

    for vector in 0..kept {
      invariant every done in 0..min(first, queue.size) {
        if @ceiling_of(queue.at(done)) >= floor { suspects.has(queue.suspect(seeker, done)) }
      }

      invariant every earlier in 0..vector {
        every done in 0..queue.size {
          if has_bit(passed[earlier], done - places[earlier]) {
            suspects.has(queue.suspect(seeker, done))
          }
        }
      }

      queue.add_suspects(passed[vector], places[vector], seeker, edit suspects)
    }
  }
}

// Adds the people from `first` on who have a bit in the mask.
inline fn Queue.add_suspects(
  self,
  mask: u64,
  first: u32,
  seeker: u32,
  edit suspects: List<Suspect>,
) {
  claim @adds_to(seeker, old suspects, suspects)
  claim every at in 0..@size {
    if has_bit(mask, at - first) { suspects.has(@suspect(seeker, at)) }
  }

  var rest = mask
  spec var from = 0
  while rest != 0 {
    invariant 0 <= from <= lanes and @adds_to(seeker, old suspects, suspects)
    invariant every k in 0..lanes { has_bit(rest, k) == (k >= from and has_bit(mask, k)) }

    lane = masks.first_set_bit(rest)
    at = first + lane
    if at >= @size { break }
    suspect = Suspect { seeker, later: @columns.people[at], points: @points[at] }
    prove suspect == @suspect(seeker, at)
    suspects.push(suspect)
    spec from = lane + 1
    rest = masks.clear_first_set_bit(rest)
  }
}

const gap_row = widened(score.points_by_gap)

fn widened(points: [i8]) -> Row {
  var row = no_points
  row[..points.size].copy_from(points)
  row
}
