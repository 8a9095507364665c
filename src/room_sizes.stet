// Shows what larger rooms would have done with the same gatherings, and which one would do.
import ./gatherings { Gathering }
import ./overflows { Overflow, Overflows }
import ./wall_clock

pub data SizeRow {
  capacity: Int,
  overflow_days: Int,
  gatherings_above: Int,
  trusted_micros: Int,
  uncertain_micros: Int,
}

pub data RoomSizes {
  rows: List<SizeRow>,
  covered_days: Int,
  needed: Int,
  needed_with_uncertain: Int,
}

// A room will do if it overflows on at most one day in this many.
const days_per_overflow = 20

const size_step = 5

pub fn RoomSizes.of(over: Overflows, trusted: [Gathering], capacity: Int) -> RoomSizes {
  covered_days = wall_clock.dates_by_place(over.covered, :day).sum()
  peaks = daily_peaks(over.trusted)
  needed = needed_size(peaks, covered_days, capacity)
  all_peaks = daily_peaks(over.trusted + over.uncertain)
  rows = sizes_to_show(capacity, trusted, needed).map(size => SizeRow {
    capacity: size,
    overflow_days: peaks.count(peak => peak > size),
    gatherings_above: trusted.count(gathering => gathering.peak > size),
    trusted_micros: micros_above(over.trusted, size),
    uncertain_micros: micros_above(over.uncertain, size),
  })

  RoomSizes {
    rows,
    covered_days,
    needed,
    needed_with_uncertain: needed_size(all_peaks, covered_days, capacity),
  }
}

// Returns the highest head count of each date that has an overflow.
fn daily_peaks(group: [Overflow]) -> List<Int> {
  var by_date = Map<Int, Int>()
  for overflow in group {
    for date in overflow.span.first(:day)..overflow.span.last(:day) + 1 {
      edit peak = by_date.get_or_insert(date, overflow.people)
      peak = max(peak, overflow.people)
    }
  }

  by_date.values()
}

// The room has to hold the highest peak that's left once the worst days are let off.
fn needed_size(peaks: [Int], covered_days: Int, capacity: Int) -> Int {
  let_off = covered_days / days_per_overflow
  if peaks.size <= let_off { return capacity }
  max(capacity, peaks.sorted()[peaks.size - 1 - let_off])
}

fn sizes_to_show(capacity: Int, trusted: [Gathering], needed: Int) -> List<Int> {
  highest = trusted.map(gathering => gathering.peak).max() else capacity
  var sizes: List<Int> = [capacity]
  for smaller in capacity..highest {
    size = smaller + 1
    if size % size_step == 0 or size == needed or size == highest { sizes.push(size) }
  }

  sizes
}

fn micros_above(group: [Overflow], size: Int) -> Int {
  group.sum(overflow => if overflow.people > size { overflow.span.micros() } else { 0 })
}
