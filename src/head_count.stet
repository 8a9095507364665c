// The corrected head count over a whole log, and the list of what was corrected.
import ./doorway { Crossing }
import ./drift
import ./spans { Span, Timed, are_apart_and_in_order, in_time_order }

part proofs/head_count

// The head count from one crossing to the next.
pub data Level { span: Span, people: Int }

// A crossing that was counted as `people` and not as one person. Zero means that it was removed.
pub data Correction { crossing: Crossing, people: Int }

pub Correction is Timed {
  fn time(self) -> Moment { @crossing.at }
}

// How many crossings it adds or removes.
pub fn Correction.amount(self) -> Int { (@people - 1).abs() }

// Whether there's one level before each crossing and one after the last, and they fill the period.
pub spec fn run_between_crossings(
  all_levels: [Level],
  period: Span,
  crossings: [Crossing],
) -> Bool {
  all_levels.size == crossings.size + 1
    and all_levels[0].span.start == period.start
    and all_levels[crossings.size].span.end == period.end
    and every k, crossing in crossings {
      all_levels[k].span.end == crossing.at and all_levels[k + 1].span.start == crossing.at
    }
}

// Whether the crossings in `first..end` are just those after `empty[index - 1]` and before
// `empty[index]`. The first stretch begins with the log, and the last one ends with it.
spec fn is_stretch(crossings: [Crossing], empty: [Span], index: Int, first: Int, end: Int) -> Bool {
  0 <= index <= empty.size
    and 0 <= first <= end <= crossings.size
    and every k, crossing in crossings {
      (k < first) == (index > 0 and crossing.at <= empty[index - 1].end)
        and (k < end) == (index == empty.size or crossing.at < empty[index].start)
    }
}

spec fn is_sparing(
  stretch: [Crossing],
  counts: [Int],
  starts_empty: Bool,
  ends_empty: Bool,
) -> Bool {
  opaque
  counts.has(0)
    and drift.corrects_least(stretch, counts, starts_empty, ends_empty)
    and (not drift.adds_up(stretch, starts_empty, ends_empty)
      or every k in 0..stretch.size { drift.people_at(stretch, counts, k) == 1 })
}

// Whether each stretch gets the fewest corrections that it can, and none if it adds up, and has no
// more people inside than its crossings show.
pub spec fn corrects_sparingly(counts: [Int], crossings: [Crossing], empty: [Span]) -> Bool {
  counts.size == crossings.size + 1 and every index in 0..=empty.size {
    every first in 0..=crossings.size {
      every end in first..=crossings.size {
        if is_stretch(crossings, empty, index, first, end) {
          is_sparing(crossings[first..end], counts[first..end + 1], index > 0, index < empty.size)
        }
      }
    }
  }
}

pub spec fn turns_none_around(counts: [Int], crossings: [Crossing]) -> Bool {
  every k in 0..crossings.size { drift.people_at(crossings, counts, k) >= 0 }
}

pub spec fn counts_in(all_levels: [Level]) -> [Int] { all_levels.map(level => level.people) }

// Returns the level before each crossing, and then after the last. `period` is what the log covers.
pub fn levels(period: Span, crossings: [Crossing], empty: [Span]) -> List<Level> {
  proved require in_time_order(crossings) and are_apart_and_in_order(empty)
  claim run_between_crossings(result, period, crossings)
  claim every level in result { level.people >= 0 }
  claim every level in result {
    every span in empty {
      if level.span.start <= span.end and span.start <= level.span.end { level.people == 0 }
    }
  }

  claim corrects_sparingly(counts_in(result), crossings, empty)
  claim turns_none_around(counts_in(result), crossings)

  counts = corrected_counts(crossings, empty)
  List.filled_by(counts.size, index => {
    start = if index == 0 { period.start } else { crossings[index - 1].at }
    end = if index == crossings.size { period.end } else { crossings[index].at }
    Level { span: Span { start, end }, people: counts[index] }
  })
}

// Whether the count after the first `k` crossings stands at some moment of the span.
spec fn stands_during(crossings: [Crossing], k: Int, span: Span) -> Bool {
  0 <= k <= crossings.size
    and (k == 0 or crossings[k - 1].at <= span.end)
    and (k == crossings.size or span.start <= crossings[k].at)
}

fn corrected_counts(crossings: [Crossing], empty: [Span]) -> List<Int> {
  proved require in_time_order(crossings) and are_apart_and_in_order(empty)
  claim result.size == crossings.size + 1
  claim every count in result { count >= 0 }
  claim every k, count in result {
    every span in empty {
      if stands_during(crossings, k, span) { count == 0 }
    }
  }

  claim corrects_sparingly(result, crossings, empty)
  claim turns_none_around(result, crossings)

  var counts = List<Int>()
  for index, span in empty {
    // The zero is the first count of the next stretch, which hasn't been added yet.
    invariant is_sparing_before(counts + [0], crossings, empty, index)
    invariant every count in counts { count >= 0 }
    invariant every k in 0..crossings.size {
      (k < counts.size) == (index > 0 and crossings[k].at <= empty[index - 1].end)
    }

    invariant every k, count in counts {
      every i in 0..empty.size {
        if stands_during(crossings, k, empty[i]) { count == 0 }
      }
    }

    first_during = crossings.partition_point(crossing => crossing.at < span.start)
    first_after = crossings.partition_point(crossing => crossing.at <= span.end)
    stretch = crossings[counts.size..first_during]
    corrected = drift.head_counts(stretch, starts_empty: index > 0, ends_empty: true)
    spec before = counts
    counts.extend(corrected[..stretch.size])

    // Whatever the beams saw while the room was empty wasn't a person.
    counts.grow_to(first_after, 0)
    proof add_stretch(before, corrected, counts + [0], crossings, empty, index, first_during)
  }

  rest = crossings[counts.size..]
  corrected = drift.head_counts(rest, starts_empty: not empty.is_empty(), ends_empty: false)

  // The last stretch is joined on as the others were.
  proof add_stretch(
    counts,
    corrected,
    counts + corrected,
    crossings,
    empty,
    empty.size,
    crossings.size,
  )
  counts + corrected
}

// Whether the list has each crossing that wasn't counted as one person, once and in order, with the
// number that it was counted as.
pub spec fn are_the_corrections(
  listed: [Correction],
  crossings: [Crossing],
  counts: [Int],
) -> Bool {
  changed = range_list(0, crossings.size).filter(k => drift.people_at(crossings, counts, k) != 1)
  listed.size == changed.size and every place, k in changed {
    crossings.get(k) == listed[place].crossing
      and listed[place].people == drift.people_at(crossings, counts, k)
  }
}

// The list is read back from the levels, so that no way of changing them can go unlisted.
pub fn corrections(crossings: [Crossing], corrected: [Level]) -> List<Correction> {
  require corrected.size == crossings.size + 1
  claim are_the_corrections(result, crossings, counts_in(corrected))
  claim if in_time_order(crossings) { in_time_order(result) }

  // Every crossing either moves the head count by one person, or is listed with how far it does.
  claim every k, crossing in crossings {
    change = corrected[k + 1].people - corrected[k].people
    change == crossing.direction.sign or any listed in result {
      listed.crossing == crossing and change == listed.people * crossing.direction.sign
    }
  }

  // The beams' own count and the list together account for the whole change in the head count.
  claim corrected[crossings.size].people - corrected[0].people
    == crossings.sum(crossing => crossing.direction.sign)
      + result.sum(listed => (listed.people - 1) * listed.crossing.direction.sign)

  var found = List<Correction>()
  spec counts = counts_in(corrected)
  for index, crossing in crossings {
    invariant found.size
      == range_list(0, index).filter(k => drift.people_at(crossings, counts, k) != 1).size
    invariant every place, at in range_list(0, index)
        .filter(k => drift.people_at(crossings, counts, k) != 1) {
      crossings.get(at) == found[place].crossing
        and found[place].people == drift.people_at(crossings, counts, at)
    }

    people = (corrected[index + 1].people - corrected[index].people) * crossing.direction.sign
    if people != 1 { found.push(Correction { crossing, people }) }
  }

  found
}
