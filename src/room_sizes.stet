// Shows what larger rooms would have done with the same gatherings, and which one would do.
import ./gatherings { Gathering }
import ./overflows { Overflow, Overflows }
import ./wall_clock

pub data SizeRow {
  capacity: Int,
  overflow_days: Int,
  gatherings_above: Int,
  trusted_micros: Int,
  uncertain_micros: Int,
}

pub data RoomSizes {
  rows: List<SizeRow>,
  covered_days: Int,
  needed: Int,
  needed_with_uncertain: Int,
}

// A room will do if it overflows on at most one day in this many.
const days_per_overflow = 20

const size_step = 5

spec fn SizeRow.improves_on(self, smaller: SizeRow) -> Bool {
  @capacity > smaller.capacity
    and @overflow_days <= smaller.overflow_days
    and @gatherings_above <= smaller.gatherings_above
    and @trusted_micros <= smaller.trusted_micros
    and @uncertain_micros <= smaller.uncertain_micros
}

spec fn micros_over(group: [Overflow], size: Int) -> Int {
  group.sum(overflow => if overflow.people > size {
    overflow.span.end - overflow.span.start
  } else {
    0
  })
}

// The limit is spelled out here, so that a slip in the constant can't change it too.
spec fn will_do(size: Int, peaks: [Int], covered_days: Int) -> Bool {
  peaks.count(peak => peak > size) * 20 <= covered_days
}

spec fn is_the_need(size: Int, peaks: [Int], covered_days: Int, capacity: Int) -> Bool {
  size >= capacity
    and will_do(size, peaks, covered_days)
    and every smaller in capacity..size { not will_do(smaller, peaks, covered_days) }
}

pub fn RoomSizes.of(over: Overflows, trusted: [Gathering], capacity: Int) -> RoomSizes {
  claim result.rows.size > 0 and result.rows[0].capacity == capacity
  claim every row in result.rows {
    row.trusted_micros == micros_over(over.trusted, row.capacity)
      and row.uncertain_micros == micros_over(over.uncertain, row.capacity)
  }

  // A larger room never shows more overflow.
  claim every i, larger in result.rows {
    every j in 0..i { larger.improves_on(result.rows[j]) }
  }

  claim is_the_need(
    result.needed,
    daily_peaks(over.trusted).values(),
    result.covered_days,
    capacity,
  )
  claim is_the_need(
    result.needed_with_uncertain,
    daily_peaks(over.trusted + over.uncertain).values(),
    result.covered_days,
    capacity,
  )
  claim every row in result.rows {
    row.overflow_days == daily_peaks(over.trusted).values().count(peak => peak > row.capacity)
  }

  covered_days = wall_clock.dates_by_place(over.covered, :day).sum()
  peaks = daily_peaks(over.trusted).values()
  needed = needed_size(peaks, covered_days, capacity)
  all_peaks = daily_peaks(over.trusted + over.uncertain).values()
  rows = sizes_to_show(capacity, trusted, needed).map(size => SizeRow {
    capacity: size,
    overflow_days: peaks.count(peak => peak > size),
    gatherings_above: trusted.count(gathering => gathering.peak > size),
    trusted_micros: micros_above(over.trusted, size),
    uncertain_micros: micros_above(over.uncertain, size),
  })

  RoomSizes {
    rows,
    covered_days,
    needed,
    needed_with_uncertain: needed_size(all_peaks, covered_days, capacity),
  }
}

// Returns the highest head count of each date that has an overflow.
fn daily_peaks(group: [Overflow]) -> Map<Int, Int> {
  claim every overflow in group {
    every date in overflow.span.first(:day)..=overflow.span.last(:day) {
      result.get(date) is some(peak) and peak >= overflow.people
    }
  }

  claim every date, peak in result {
    any overflow in group {
      overflow.people == peak and overflow.span.first(:day) <= date <= overflow.span.last(:day)
    }
  }

  var by_date = Map<Int, Int>()
  for overflow in group {
    for date in overflow.span.first(:day)..overflow.span.last(:day) + 1 {
      edit peak = by_date.get_or_insert(date, overflow.people)
      peak = max(peak, overflow.people)
    }
  }

  by_date
}

// The room has to hold the highest peak that's left once the worst days are let off.
fn needed_size(peaks: [Int], covered_days: Int, capacity: Int) -> Int {
  claim if covered_days >= 0 { is_the_need(result, peaks, covered_days, capacity) }

  let_off = covered_days / days_per_overflow
  if peaks.size <= let_off { return capacity }
  max(capacity, peaks.sorted()[peaks.size - 1 - let_off])
}

fn sizes_to_show(capacity: Int, trusted: [Gathering], needed: Int) -> List<Int> {
  claim result.size > 0 and result[0] == capacity
  claim every i, size in result {
    every j in 0..i { result[j] < size }
  }

  highest = trusted.map(gathering => gathering.peak).max() else capacity
  var sizes: List<Int> = [capacity]
  for smaller in capacity..highest {
    invariant every i, shown in sizes {
      shown <= smaller and every j in 0..i { sizes[j] < shown }
    }

    size = smaller + 1
    if size % size_step == 0 or size == needed or size == highest { sizes.push(size) }
  }

  sizes
}

fn micros_above(group: [Overflow], size: Int) -> Int {
  claim result == micros_over(group, size)

  group.sum(overflow => if overflow.people > size { overflow.span.micros() } else { 0 })
}
