// Finds the crowds that may have been keeping still while the room was taken for empty.
import ./doorway { Crossing }
import ./head_count { Correction }
import ./spans { Span, are_apart_and_in_order }
import ./stretches { Traffic, are_the_stretches }

// People who came in before a known empty time and left after it, so they may have been there.
pub data StillCrowd { since: Moment, people: Int }

// A smaller difference is taken for drift.
const smallest_still_crowd = 5

// Whether two stretches have only empty times between them, with no crossing from one to the next.
spec fn are_neighbors(found: [Traffic], before: Int, after: Int) -> Bool {
  0 <= before < after < found.size
    and every k in before + 1..after { found[k].entries == 0 and found[k].exits == 0 }
}

spec fn carried_over(before: Traffic, after: Traffic) -> Int {
  min(before.entries - before.exits, after.exits - after.entries)
}

// Whether the crowds are just those of five or more that carry over an empty time, in time order.
pub spec fn are_the_still_crowds(crowds: [StillCrowd], found: [Traffic], empty: [Span]) -> Bool {
  if found.size != empty.size + 1 { return false }

  all_are_found = every before, span in empty {
    every after, stretch in found {
      people = carried_over(found[before], stretch)
      if are_neighbors(found, before, after) and people >= 5 {
        any crowd in crowds { crowd.since == span.start and crowd.people == people }
      }
    }
  }

  all_are_found and every place, crowd in crowds {
    crowd.people >= 5
      and (every earlier in 0..place { crowds[earlier].since < crowd.since })
      and any before, span in empty {
        crowd.since == span.start and any after, stretch in found {
          are_neighbors(found, before, after)
            and crowd.people == carried_over(found[before], stretch)
        }
      }
  }
}

// A warning never has more people than the beams saw enter before it and leave after it.
pub proof fn no_crowd_is_made_up(
  crowds: [StillCrowd],
  found: [Traffic],
  crossings: [Crossing],
  corrections: [Correction],
  empty: [Span],
) {
  require are_apart_and_in_order(empty) and are_the_stretches(found, crossings, corrections, empty)
  require are_the_still_crowds(crowds, found, empty)
  claim every crowd in crowds {
    crowd.people <= entries_before(crowd.since, crossings)
      and crowd.people <= exits_after(crowd.since, crossings)
  }

  prove every before, span in empty {
    found[before].entries <= entries_before(span.start, crossings)
  }

  prove every before, span in empty {
    every after in before + 1..found.size {
      found[after].exits <= exits_after(span.start, crossings)
    }
  }
}

spec fn entries_before(at: Moment, crossings: [Crossing]) -> Int {
  crossings.count(seen => seen.direction is :entry and seen.at < at)
}

spec fn exits_after(at: Moment, crossings: [Crossing]) -> Int {
  crossings.count(seen => seen.direction is :exit and at < seen.at)
}

pub fn find(found: [Traffic], empty: [Span]) -> List<StillCrowd> {
  require found.size == empty.size + 1
  proved require are_apart_and_in_order(empty)
  claim are_the_still_crowds(result, found, empty)

  var crowds = List<StillCrowd>()
  var before = 0  // The latest stretch with a crossing. The empty times since then count as one.
  for after in 1..found.size {
    invariant 0 <= before < after
      and every k in before + 1..after { found[k].entries == 0 and found[k].exits == 0 }
    invariant before == 0 or found[before].crossings() > 0

    if found[after].crossings() == 0 { continue }

    people = min(found[before].surplus(), -found[after].surplus())
    if people >= smallest_still_crowd {
      crowds.push(StillCrowd { since: empty[before].start, people })
    }

    before = after
  }

  crowds
}
