// Places each correction in the gathering in which it happened.
import ./gatherings { Gathering }
import ./head_count { Correction }
import ./spans { follow_in_turn }

pub data Placement {
  under: List<List<Correction>>,  // One list for each gathering.
  outside: List<Correction>,      // Those that happened in no gathering.
}

spec fn happened_in(correction: Correction, gathering: Gathering) -> Bool {
  gathering.span.start <= correction.crossing.at <= gathering.span.end
}

spec fn place_of(correction: Correction, found: [Gathering]) -> Int? {
  found.find_where(gathering => happened_in(correction, gathering))
}

pub fn Placement.of(corrections: [Correction], found: [Gathering]) -> Placement {
  proved require follow_in_turn(found.map(gathering => gathering.span))

  // Each goes under the first gathering in which it happened, if any, and they keep their order.
  claim result.under.size == found.size
  claim every place, listed in result.under {
    listed == corrections.filter(each => place_of(each, found) == place)
  }

  claim result.outside == corrections.filter(each => place_of(each, found) is none)

  // No correction is lost, repeated or made up, even if two are alike.
  claim every one: Correction {
    result.under.sum(listed => listed.count(each => each == one))
        + result.outside.count(each => each == one)
      == corrections.count(each => each == one)
  }

  // No gathering has to answer for a correction from some other time.
  claim every place, gathering in found {
    every listed in result.under[place] {
      not (listed.crossing.at < gathering.span.start or gathering.span.end < listed.crossing.at)
    }
  }

  var under = List.filled(found.size, List<Correction>()), outside = List<Correction>()
  for correction in corrections {
    match first_under_way(found, correction.crossing.at) {
      some(place) => under[place].push(correction)
      none => outside.push(correction)
    }
  }

  Placement { under, outside }
}

// A gathering is under way at both its start and its end, so several can share a moment.
fn first_under_way(found: [Gathering], at: Moment) -> Int? {
  place = found.partition_point(gathering => gathering.span.end < at)
  if found.get(place) is some(gathering) and gathering.span.start <= at { place } else { none }
}
