// Finds the people in a queue whose ceilings reach the floor.
part of scan

// Few vectors have a suspect, so this many are tested before any is looked into.
const vectors_at_once = 64

// Adds each person in the queue whose ceiling with the seeker reaches the floor.
simd fn Plan.find_suspects(
  self,
  seeker: Seeker,
  number: u32,
  section: Section,
  queue: Queue,
  found: Shortlist,
  edit suspects: List<Suspect>,
) {
  simd512.enable()
  (person, needed, floor) = (seeker.brief, @needed(section, seeker), @floor)
  var by_forename = no_points, by_birthplace = no_points, by_gap = no_points
  if @pass != :forename { by_forename = found.forenames.of_name[person.forename] }
  if @pass == :surname { by_birthplace = found.birthplaces.of_name[person.birthplace] }
  if person.year != no_year { by_gap = gap_row }
  by_traits = trait_rows[Int(@pass)][seeker.traits]
  year = person.year

  end = queue.size.round_up(lanes)
  (points, years, traits) =
    (queue.points[..end], queue.columns.years[..end], queue.columns.traits[..end])
  (forenames, birthplaces) = (queue.columns.forenames[..end], queue.columns.birthplaces[..end])
  var at: Size = 0, passed = [u64(0); vectors_at_once], places = [u32(0); vectors_at_once]
  while at + lanes <= end and points[at] >= needed {
    var kept: Size = 0
    while kept < vectors_at_once and at + lanes <= end and points[at] >= needed {
      var ceiling = no_points
      for k in 0..lanes {
        gap = min(max(year, years[at + k]) -% min(year, years[at + k]), widest_gap)
        ceiling[k] = points[at + k]
          +% by_gap[gap]
          +% by_traits[Int(traits[at + k] & 63)]
          +% by_forename[Int(forenames[at + k] & 63)]
          +% by_birthplace[Int(birthplaces[at + k] & 63)]
      }

      mask = masks.bitmask_x64(k => ceiling[k] >= floor)
      passed[kept] = mask
      places[kept] = u32(at)
      kept += Int(mask != 0)
      at += lanes
    }

    for vector in 0..kept {
      var mask = passed[vector]
      while mask != 0 {
        lane = places[vector] + masks.first_set_bit(mask)
        if lane >= queue.size { break }
        suspects.push(Suspect {
          seeker: number,
          later: queue.columns.people[lane],
          points: points[lane],
        })

        mask = masks.clear_first_set_bit(mask)
      }
    }
  }
}

const gap_row = widened(score.points_by_gap)

fn widened(points: [i8]) -> Row {
  var row = no_points
  row[..points.size].copy_from(points)
  row
}
