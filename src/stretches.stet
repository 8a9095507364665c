// What the beams saw between one known empty time and the next, and how much of it was corrected.
import ./doorway { Crossing }
import ./head_count { Correction }
import ./spans { Span, Timed, are_apart_and_in_order, in_time_order }

pub data Stretch {
  entries: Size,  // These two are before any correction.
  exits: Size,
  corrected: Int = 0,  // How many crossings were added or removed.
}

// This many corrections are taken for a fault of the counter, and fewer for drift.
pub const heavy_correction = 10

pub fn Stretch.crossings(self) -> Int { @entries + @exits }

// How many more came in than left.
pub fn Stretch.surplus(self) -> Int { @entries - @exits }

// Whether a moment is after `empty[index - 1]` and before `empty[index]`. The first stretch begins
// with the log, and the last one ends with it.
pub spec fn is_within(at: Moment, empty: [Span], index: Int) -> Bool {
  0 <= index <= empty.size
    and (index == 0 or empty[index - 1].end < at)
    and (index == empty.size or at < empty[index].start)
}

// Additions and removals don't cancel, and each person who is added counts.
pub spec fn amount_of(corrections: [Correction]) -> Int {
  corrections.sum(listed => (listed.people - 1).abs())
}

pub spec fn are_the_stretches(
  found: [Stretch],
  crossings: [Crossing],
  corrections: [Correction],
  empty: [Span],
) -> Bool {
  found.size == empty.size + 1 and every index, stretch in found {
    own = crossings.filter(seen => is_within(seen.at, empty, index))
    stretch.entries == own.count(seen => seen.direction is :entry)
      and stretch.exits == own.count(seen => seen.direction is :exit)
      and stretch.corrected
        == amount_of(corrections.filter(listed => is_within(listed.crossing.at, empty, index)))
  }
}

// How many crossings are on the same side of every empty time as `at` is.
pub spec fn crossings_around(at: Moment, crossings: [Crossing], empty: [Span]) -> Int {
  crossings.count(seen => are_in_one_stretch(at, seen.at, empty))
}

// How many crossings were added or removed there.
pub spec fn corrected_around(at: Moment, corrections: [Correction], empty: [Span]) -> Int {
  amount_of(corrections.filter(listed => are_in_one_stretch(at, listed.crossing.at, empty)))
}

spec fn are_in_one_stretch(at: Moment, other: Moment, empty: [Span]) -> Bool {
  every span in empty {
    if span.end <= at { span.end < other } else { other < span.start }
  }
}

// Returns the stretch before each empty time, and then the one after the last.
pub fn find(crossings: [Crossing], corrections: [Correction], empty: [Span]) -> List<Stretch> {
  proved require in_time_order(crossings) and in_time_order(corrections)
  proved require are_apart_and_in_order(empty)
  claim are_the_stretches(result, crossings, corrections, empty)

  List.filled_by(empty.size + 1, index => {
    own = within(crossings, empty, index)
    listed = within(corrections, empty, index)
    Stretch {
      entries: own.count(seen => seen.direction is :entry),
      exits: own.count(seen => seen.direction is :exit),
      corrected: listed.sum(each => each.amount()),
    }
  })
}

// Returns the items that are in one stretch.
pub fn within<T: Timed + Equal>(items: [T], empty: [Span], index: Int) -> [T] {
  proved require in_time_order(items)
  proved require are_apart_and_in_order(empty)
  require 0 <= index <= empty.size
  claim result == items.filter(item => is_within(item.time(), empty, index))

  first = items.partition_point(item => index > 0 and item.time() <= empty[index - 1].end)
  end = items.partition_point(item => index == empty.size or item.time() < empty[index].start)
  items[first..end]
}
