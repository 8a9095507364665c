part of gatherings

// The time above capacity in those of the first `end` levels that are marked.
pub spec fn micros_marked(levels: [Level], marks: [Bool], capacity: Int, end: Int) -> Int {
  decreases end

  if end <= 0 or end > levels.size { return 0 }
  last = if marks.get(end - 1) == true { micros_over(levels[end - 1..end], capacity) } else { 0 }
  micros_marked(levels, marks, capacity, end - 1) + last
}

// A run of levels that are all marked adds its time, and one with no marked overflow adds none.
proof fn add_run(levels: [Level], marks: [Bool], capacity: Int, first: Int, end: Int) {
  require 0 <= first <= end <= levels.size and marks.size == levels.size
  claim if every k in first..end { marks[k] } {
    micros_marked(levels, marks, capacity, end)
      == micros_marked(levels, marks, capacity, first) + micros_over(levels[first..end], capacity)
  }

  claim if every k in first..end { not marks[k] or levels[k].people <= capacity } {
    micros_marked(levels, marks, capacity, end) == micros_marked(levels, marks, capacity, first)
  }

  decreases end

  if first < end { add_run(levels, marks, capacity, first, end - 1) }
}

// If each gathering's levels are all marked or all unmarked, the marked gatherings have just the
// marked levels' time above capacity, however the levels were grouped. This is for the first
// `done`.
pub proof fn grouping_keeps_time(
  found: [Gathering],
  levels: [Level],
  marks: [Bool],
  capacity: Int,
  fewest: Int,
  done: Int,
) {
  require fewest <= capacity + 1 and marks.size == levels.size and 0 <= done <= found.size
  require have_the_right_bounds(found, levels, fewest)
  require have_the_right_time_above(found, levels, capacity)
  require every gathering in found {
    every k in gathering.first_level..gathering.end_level {
      marks[k] == marks[gathering.first_level]
    }
  }

  spec end = if done < found.size { found[done].first_level } else { levels.size }
  claim found[..done].sum(each => if marks.get(each.first_level) == true {
    each.micros_above
  } else {
    0
  }) == micros_marked(levels, marks, capacity, end)

  decreases done

  gap = if done == 0 { 0 } else { found[done - 1].end_level }
  add_run(levels, marks, capacity, gap, end)
  if done > 0 {
    grouping_keeps_time(found, levels, marks, capacity, fewest, done - 1)
    add_run(levels, marks, capacity, found[done - 1].first_level, gap)
  }
}
