// What the beams saw between one known empty time and the next, and how much of it was corrected.
import ./doorway { Crossing }
import ./head_count { Correction }
import ./spans { Span, Timed, are_apart_and_in_order, in_time_order }

pub data Stretch {
  entries: Size,  // These two are before any correction.
  exits: Size,
  corrected: Int = 0,  // How many crossings were added or removed.
}

// This many corrections are taken for a fault of the counter, and fewer for drift.
pub const heavy_correction = 10

pub fn Stretch.crossings(self) -> Int { @entries + @exits }

fn Stretch.surplus(self) -> Int { @entries - @exits }

// Whether a moment is after `empty[index - 1]` and before `empty[index]`. The first stretch begins
// with the log, and the last one ends with it.
pub spec fn is_within(at: Moment, empty: [Span], index: Int) -> Bool {
  0 <= index <= empty.size
    and (index == 0 or empty[index - 1].end < at)
    and (index == empty.size or at < empty[index].start)
}

// Additions and removals don't cancel, and each person who is added counts.
pub spec fn amount_of(corrections: [Correction]) -> Int {
  corrections.sum(listed => (listed.people - 1).abs())
}

pub spec fn are_the_stretches(
  found: [Stretch],
  crossings: [Crossing],
  corrections: [Correction],
  empty: [Span],
) -> Bool {
  found.size == empty.size + 1 and every index, stretch in found {
    own = crossings.filter(seen => is_within(seen.at, empty, index))
    stretch.entries == own.count(seen => seen.direction is :entry)
      and stretch.exits == own.count(seen => seen.direction is :exit)
      and stretch.corrected
        == amount_of(corrections.filter(listed => is_within(listed.crossing.at, empty, index)))
  }
}

// How many crossings are on the same side of every empty time as `at` is.
pub spec fn crossings_around(at: Moment, crossings: [Crossing], empty: [Span]) -> Int {
  crossings.count(seen => are_in_one_stretch(at, seen.at, empty))
}

// How many crossings were added or removed there.
pub spec fn corrected_around(at: Moment, corrections: [Correction], empty: [Span]) -> Int {
  amount_of(corrections.filter(listed => are_in_one_stretch(at, listed.crossing.at, empty)))
}

spec fn are_in_one_stretch(at: Moment, other: Moment, empty: [Span]) -> Bool {
  every span in empty {
    if span.end <= at { span.end < other } else { other < span.start }
  }
}

// Returns the stretch before each empty time, and then the one after the last.
pub fn find(crossings: [Crossing], corrections: [Correction], empty: [Span]) -> List<Stretch> {
  proved require in_time_order(crossings) and in_time_order(corrections)
  proved require are_apart_and_in_order(empty)
  claim are_the_stretches(result, crossings, corrections, empty)

  List.filled_by(empty.size + 1, index => {
    own = within(crossings, empty, index)
    listed = within(corrections, empty, index)
    Stretch {
      entries: own.count(seen => seen.direction is :entry),
      exits: own.count(seen => seen.direction is :exit),
      corrected: listed.sum(each => each.amount()),
    }
  })
}

// Returns the items that are in one stretch.
pub fn within<T: Timed + Equal>(items: [T], empty: [Span], index: Int) -> [T] {
  proved require in_time_order(items)
  proved require are_apart_and_in_order(empty)
  require 0 <= index <= empty.size
  claim result == items.filter(item => is_within(item.time(), empty, index))

  first = items.partition_point(item => index > 0 and item.time() <= empty[index - 1].end)
  end = items.partition_point(item => index == empty.size or item.time() < empty[index].start)
  items[first..end]
}

// People who came in before a known empty time and left after it, so they may have been there.
pub data StillCrowd { since: Moment, people: Int }

// A smaller difference is taken for drift.
const smallest_still_crowd = 5

// Whether two stretches have only empty times between them, with no crossing from one to the next.
spec fn are_neighbors(found: [Stretch], before: Int, after: Int) -> Bool {
  0 <= before < after < found.size
    and every k in before + 1..after { found[k].entries == 0 and found[k].exits == 0 }
}

spec fn carried_over(before: Stretch, after: Stretch) -> Int {
  min(before.entries - before.exits, after.exits - after.entries)
}

// Whether the crowds are just those of five or more that carry over an empty time, in time order.
pub spec fn are_the_still_crowds(crowds: [StillCrowd], found: [Stretch], empty: [Span]) -> Bool {
  if found.size != empty.size + 1 { return false }

  all_are_found = every before, span in empty {
    every after, stretch in found {
      people = carried_over(found[before], stretch)
      if are_neighbors(found, before, after) and people >= 5 {
        any crowd in crowds { crowd.since == span.start and crowd.people == people }
      }
    }
  }

  all_are_found and every place, crowd in crowds {
    crowd.people >= 5
      and (every earlier in 0..place { crowds[earlier].since < crowd.since })
      and any before, span in empty {
        crowd.since == span.start and any after, stretch in found {
          are_neighbors(found, before, after)
            and crowd.people == carried_over(found[before], stretch)
        }
      }
  }
}

// A warning never has more people than the beams saw enter before it and leave after it.
pub proof fn no_crowd_is_made_up(
  crowds: [StillCrowd],
  found: [Stretch],
  crossings: [Crossing],
  corrections: [Correction],
  empty: [Span],
) {
  require are_apart_and_in_order(empty) and are_the_stretches(found, crossings, corrections, empty)
  require are_the_still_crowds(crowds, found, empty)
  claim every crowd in crowds {
    crowd.people <= entries_before(crowd.since, crossings)
      and crowd.people <= exits_after(crowd.since, crossings)
  }

  prove every before, span in empty {
    found[before].entries <= entries_before(span.start, crossings)
  }

  prove every before, span in empty {
    every after in before + 1..found.size {
      found[after].exits <= exits_after(span.start, crossings)
    }
  }
}

spec fn entries_before(at: Moment, crossings: [Crossing]) -> Int {
  crossings.count(seen => seen.direction is :entry and seen.at < at)
}

spec fn exits_after(at: Moment, crossings: [Crossing]) -> Int {
  crossings.count(seen => seen.direction is :exit and at < seen.at)
}

pub fn still_crowds(found: [Stretch], empty: [Span]) -> List<StillCrowd> {
  require found.size == empty.size + 1
  proved require are_apart_and_in_order(empty)
  claim are_the_still_crowds(result, found, empty)

  var crowds = List<StillCrowd>()
  var before = 0  // The latest stretch with a crossing. The empty times since then count as one.
  for after in 1..found.size {
    invariant 0 <= before < after
      and every k in before + 1..after { found[k].entries == 0 and found[k].exits == 0 }
    invariant before == 0 or found[before].crossings() > 0

    if found[after].crossings() == 0 { continue }

    people = min(found[before].surplus(), -found[after].surplus())
    if people >= smallest_still_crowd {
      crowds.push(StillCrowd { since: empty[before].start, people })
    }

    before = after
  }

  crowds
}
