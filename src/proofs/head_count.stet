part of head_count

// `corrects_sparingly`, for the first `done` stretches.
spec fn is_sparing_before(counts: [Int], crossings: [Crossing], empty: [Span], done: Int) -> Bool {
  every index in 0..done {
    every first in 0..=crossings.size {
      every end in first..=crossings.size {
        if is_stretch(crossings, empty, index, first, end) {
          end < counts.size
            and is_sparing(
              crossings[first..end],
              counts[first..end + 1],
              index > 0,
              index < empty.size,
            )
        }
      }
    }
  }
}

// `after` is `before`, then the counts of the stretch that ends at `stop`, and then any zeros.
proof fn add_stretch(
  before: [Int],
  added: [Int],
  after: [Int],
  crossings: [Crossing],
  empty: [Span],
  done: Int,
  stop: Int,
) {
  require is_stretch(crossings, empty, done, before.size, stop)
  require before.size + added.size == stop + 1 and stop < after.size
  require if done == 0 { before.size == 0 } else { added[0] == 0 }
  require every k, count in after {
    count
      == if k < before.size { before[k] } else if k <= stop { added[k - before.size] } else { 0 }
  }

  require is_sparing_before(before + [0], crossings, empty, done)
  require is_sparing(crossings[before.size..stop], added, done > 0, done < empty.size)
  require turns_none_around(before + [0], crossings)
  require turns_none_around(added, crossings[before.size..stop])
  require after.size == stop + 1 or after[stop] == 0
  claim is_sparing_before(after, crossings, empty, done + 1)
  claim turns_none_around(after, crossings)

  prove every index in 0..done + 1 {
    every first in 0..=crossings.size {
      every end in first..=crossings.size {
        if is_stretch(crossings, empty, index, first, end) {
          end < after.size
            and is_sparing(
              crossings[first..end],
              after[first..end + 1],
              index > 0,
              index < empty.size,
            )
        }
      }
    }
  } by {
    if index == done {
      stretch_is_unique(crossings, empty, index, first, end, before.size, stop)
    }
  }
}

proof fn stretch_is_unique(
  crossings: [Crossing],
  empty: [Span],
  index: Int,
  first: Int,
  end: Int,
  other_first: Int,
  other_end: Int,
) {
  require is_stretch(crossings, empty, index, first, end)
  require is_stretch(crossings, empty, index, other_first, other_end)
  claim first == other_first and end == other_end
}
