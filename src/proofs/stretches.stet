part of stretches

// A moment's stretch comes after just the empty times that have ended by then.
pub proof fn counts_its_own(
  found: [Stretch],
  crossings: [Crossing],
  empty: [Span],
  at: Moment,
  index: Int,
) {
  require are_apart_and_in_order(empty) and are_the_stretches(found, crossings, empty)
  require 0 <= index <= empty.size and every i, span in empty { (i < index) == (span.end <= at) }
  claim found[index].entries + found[index].exits == crossings_around(at, crossings, empty)

  prove every seen in crossings {
    are_in_one_stretch(at, seen.at, empty) == is_within(seen.at, empty, index)
  }

  own = crossings.filter(seen => is_within(seen.at, empty, index))
  prove found[index].entries + found[index].exits == own.size
  count_same(
    crossings,
    seen => are_in_one_stretch(at, seen.at, empty),
    seen => is_within(seen.at, empty, index),
  )
}

proof fn part_of_the_log(crossings: [Crossing], empty: [Span], index: Int, at: Moment) {
  require 0 <= index <= empty.size

  spec own = crossings.filter(seen => is_within(seen.at, empty, index))
  claim if index < empty.size and empty[index].start <= at {
    own.count(seen => seen.direction is :entry) <= entries_before(at, crossings)
  }

  claim if index > 0 and at <= empty[index - 1].end {
    own.count(seen => seen.direction is :exit) <= exits_after(at, crossings)
  }

  if crossings.size > 0 {
    part_of_the_log(crossings[..crossings.size - 1], empty, index, at)
  }
}
