// Places each correction in the gathering in which it happened.
import ./gatherings { Gathering }
import ./head_count { Correction }

pub data Placement {
  under: List<List<Correction>>,  // One list for each gathering.
  outside: List<Correction>,      // Those that happened in no gathering.
}

pub fn Placement.of(corrections: [Correction], found: [Gathering]) -> Placement {
  var under = List.filled(found.size, List<Correction>()), outside = List<Correction>()
  for correction in corrections {
    match first_under_way(found, correction.crossing.at) {
      some(place) => under[place].push(correction)
      none => outside.push(correction)
    }
  }

  Placement { under, outside }
}

// A gathering is under way at both its start and its end, so several can share a moment.
fn first_under_way(found: [Gathering], at: Moment) -> Int? {
  place = found.partition_point(gathering => gathering.span.end < at)
  if found.get(place) is some(gathering) and gathering.span.start <= at { place } else { none }
}
