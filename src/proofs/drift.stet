part of drift

proof fn mirrored_sum(forward: [Int], backward: [Int], k: Int) {
  require forward.size == backward.size and 0 <= k <= forward.size
  require every i in 0..forward.size { backward[i] == -forward[forward.size - 1 - i] }
  claim backward[k..].sum() == -forward[..forward.size - k].sum()
  decreases forward.size - k

  if k < forward.size { mirrored_sum(forward, backward, k + 1) }
}

// Each crossing before `end` that hasn't been removed is a candidate, just once.
spec fn are_offered(candidates: [Candidate], changes: [Int], end: Int) -> Bool {
  every k, change in changes {
    candidates.count(candidate => candidate.index == k)
      == if k < end and change != 0 { 1 } else { 0 }
  }
}

proof fn shortfall_has_candidate(candidates: [Candidate], changes: [Int], end: Int) {
  require 0 <= end <= changes.size and are_offered(candidates, changes, end)
  require changes[..end].sum() < 0
  claim candidates.size > 0
}

// Raising some changes and then lowering some corrects no more than the two amounts together.
proof fn corrects_at_most(
  crossings: [Crossing],
  counts: [Int],
  seen: [Int],
  raised: [Int],
  lowered: [Int],
  end: Int,
) {
  require 0 <= end <= crossings.size and counts.size == crossings.size + 1
  require seen.size == crossings.size and raised.size == seen.size and lowered.size == seen.size
  require every k, crossing in crossings {
    seen[k] == crossing.direction.sign
      and seen[k] <= raised[k]
      and lowered[k] <= raised[k]
      and counts[k + 1] - counts[k] == lowered[k]
  }

  claim amount_corrected(crossings, counts, end)
    <= 2 * raised[..end].sum() - seen[..end].sum() - lowered[..end].sum()
  decreases end

  if end > 0 {
    corrects_at_most(crossings, counts, seen, raised, lowered, end - 1)
  }
}

// Any counts have to correct the drift on each side of `middle`.
proof fn corrects_at_least(
  crossings: [Crossing],
  counts: [Int],
  seen: [Int],
  middle: Int,
  end: Int,
) {
  require 0 <= middle <= end <= crossings.size and counts.size == crossings.size + 1
  require seen.size == crossings.size
    and every k, crossing in crossings { seen[k] == crossing.direction.sign }
  claim amount_corrected(crossings, counts, end)
    >= (counts[middle] - counts[0] - seen[..middle].sum()).abs()
      + (counts[end] - counts[middle] - seen[middle..end].sum()).abs()
  decreases end

  if end > 0 {
    corrects_at_least(crossings, counts, seen, min(middle, end - 1), end - 1)
  }
}

// `raised` and `lowered` are the sum of the changes after each of the two passes.
proof fn none_corrects_less(
  crossings: [Crossing],
  counts: [Int],
  seen: [Int],
  raised: Int,
  lowered: Int,
  starts_empty: Bool,
  ends_empty: Bool,
) {
  require seen.size == crossings.size
    and every k, crossing in crossings { seen[k] == crossing.direction.sign }
  require amount_corrected(crossings, counts, crossings.size) <= 2 * raised - seen.sum() - lowered
  require if starts_empty {
    any k in 0..=seen.size { raised == seen[k..].sum() }
  } else {
    raised == seen.sum()
  }

  require if not ends_empty {
    lowered == raised
  } else if starts_empty {
    lowered == 0
  } else {
    any k in 0..=seen.size { lowered == seen[..k].sum() }
  }

  claim corrects_least(crossings, counts, starts_empty, ends_empty)

  size = crossings.size
  prove every other: List<Int> {
    if is_possible(other, size, starts_empty, ends_empty) {
      amount_corrected(crossings, counts, size) <= amount_corrected(crossings, other, size)
    }
  } by {
    prove every k in 0..=size {
      amount_corrected(crossings, other, size)
        >= (other[k] - other[0] - seen[..k].sum()).abs()
          + (other[size] - other[k] - seen[k..].sum()).abs()
    } by {
      corrects_at_least(crossings, other, seen, k, size)
    }
  }
}

proof fn lowest_at_the_end(changes: [Int], totals: [Int]) {
  require totals.size == changes.size + 1
  require every k in 0..=changes.size { totals[k] == changes[..k].sum() }
  claim if leaves_nobody_behind(changes) {
    every total in totals { total >= changes.sum() }
  }

  claim totals[0] == 0 and totals[changes.size] == changes.sum()
}
