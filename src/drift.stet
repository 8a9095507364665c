// Corrects the drift in one stretch of crossings, at the least cost.
//
// Counting on from an empty room, a count below zero shows that some crossing so far was misread,
// and the cheapest one is corrected. Counting back from an empty room is the same job with time
// reversed.
import ./doorway { Crossing, Doubt }

part proofs/drift

// The costs rank how unlikely each mistake is. They're judgments, and weren't measured at a door.
table cost_to_remove(doubt: Doubt) -> Int {
  :fleeting => 1
  :garbled  => 3
  :wavering => 5
  :slow     => 8
  :clean    => 12
}

table cost_to_add(doubt: Doubt) -> Int {
  :slow     => 2
  :garbled  => 3
  :wavering => 4
  :clean    => 10
  :fleeting => 20
}

// How many people the counts take a crossing for.
pub spec fn people_at(crossings: [Crossing], counts: [Int], k: Int) -> Int {
  if not (0 <= k < crossings.size and k + 1 < counts.size) { return 1 }
  if crossings[k].direction is :entry {
    counts[k + 1] - counts[k]
  } else {
    counts[k] - counts[k + 1]
  }
}

// How many people the counts add or remove, at the crossings before `end`.
pub spec fn amount_corrected(crossings: [Crossing], counts: [Int], end: Int) -> Int {
  claim result >= 0
  decreases end

  if end <= 0 { return 0 }
  amount_corrected(crossings, counts, end - 1) + (people_at(crossings, counts, end - 1) - 1).abs()
}

pub spec fn is_possible(counts: [Int], size: Int, starts_empty: Bool, ends_empty: Bool) -> Bool {
  size >= 0
    and counts.size == size + 1
    and (every count in counts { count >= 0 })
    and (not starts_empty or counts[0] == 0)
    and (not ends_empty or counts[size] == 0)
}

// Whether no other possible head count would take fewer corrections.
pub spec fn corrects_least(
  crossings: [Crossing],
  counts: [Int],
  starts_empty: Bool,
  ends_empty: Bool,
) -> Bool {
  opaque
  every other: List<Int> {
    if is_possible(other, crossings.size, starts_empty, ends_empty) {
      amount_corrected(crossings, counts, crossings.size)
        <= amount_corrected(crossings, other, crossings.size)
    }
  }
}

// Whether the beams' own count needs no correction: nobody leaves a room that began empty before
// they've entered it, and nobody is left in one that ends empty.
pub spec fn adds_up(crossings: [Crossing], starts_empty: Bool, ends_empty: Bool) -> Bool {
  seen = crossings.map(crossing => crossing.direction.sign)
  (not starts_empty or never_runs_short(seen)) and (not ends_empty or leaves_nobody_behind(seen))
}

// Returns the head count before each crossing, and then after the last. If the stretch doesn't
// start empty, it starts with the fewest people that explain it.
pub fn head_counts(crossings: [Crossing], starts_empty: Bool, ends_empty: Bool) -> List<Int> {
  claim result.size == crossings.size + 1
  claim every count in result { count >= 0 }
  claim if starts_empty { result[0] == 0 }
  claim if ends_empty { result[crossings.size] == 0 }

  // Nobody is supposed to be inside unless a crossing shows it.
  claim result.has(0)

  // No crossing is turned around.
  claim every k in 0..crossings.size { people_at(crossings, result, k) >= 0 }

  claim corrects_least(crossings, result, starts_empty, ends_empty)
  claim if adds_up(crossings, starts_empty, ends_empty) {
    every k in 0..crossings.size { people_at(crossings, result, k) == 1 }
  }

  doubts = crossings.map(crossing => crossing.doubt)
  var changes = crossings.map(crossing => crossing.direction.sign)
  spec seen = changes
  if starts_empty { cover_shortfall(edit changes, doubts) }
  spec raised = changes
  if ends_empty { clear_surplus(edit changes, doubts) }

  totals = running_totals(changes)
  lowest = totals.min() else panic("the totals begin with zero")
  proof lowest_at_the_end(changes, totals)
  counts = totals.map(total => total - lowest)
  proof corrects_at_most(crossings, counts, seen, raised, changes, crossings.size)
  proof none_corrects_less(
    crossings,
    counts,
    seen,
    raised.sum(),
    changes.sum(),
    starts_empty,
    ends_empty,
  )
  counts
}

fn running_totals(changes: [Int]) -> List<Int> {
  claim result.size == changes.size + 1
  claim every k in 0..=changes.size { result[k] == changes[..k].sum() }

  var totals: List<Int> = [0]
  for index, change in changes { totals.push(totals[index] + change) }
  totals
}

spec fn never_runs_short(changes: [Int]) -> Bool {
  every k in 0..=changes.size { changes[..k].sum() >= 0 }
}

spec fn leaves_nobody_behind(changes: [Int]) -> Bool {
  every k in 0..=changes.size { changes[k..].sum() <= 0 }
}

// An entry may become several, but an exit can only be removed.
spec fn is_raised(seen: Int, change: Int) -> Bool { seen <= change and (seen > 0 or change <= 0) }

// Adds entries and removes exits, until nobody leaves a room that's empty.
fn cover_shortfall(edit changes: [Int], doubts: [Doubt]) {
  require changes.size == doubts.size
  claim never_runs_short(changes)
  claim if leaves_nobody_behind(old changes) { changes.sum() == 0 }
  claim every k, change in changes { is_raised((old changes)[k], change) }

  // It makes up the deepest shortfall, and no more.
  claim if never_runs_short(old changes) { changes == old changes }
  claim any k in 0..=changes.size { changes.sum() == (old changes)[k..].sum() }

  var candidates = Heap<Candidate>(), inside = 0
  spec var deepest = 0
  for index in 0..changes.size {
    invariant every k, change in changes { is_raised((old changes)[k], change) }
    invariant 0 <= deepest <= index and inside == (old changes)[deepest..index].sum()
    invariant are_offered(candidates.items(), changes, index)
    invariant inside == changes[..index].sum()
    invariant every k in 0..=index { changes[..k].sum() >= 0 }
    invariant every k in index..changes.size { changes[k] == (old changes)[k] }
    invariant if leaves_nobody_behind(old changes) { inside + (old changes)[index..].sum() <= 0 }

    offer(edit candidates, index, changes[index], doubts[index])
    inside += changes[index]
    spec deepest = if inside < 0 { index + 1 } else { deepest }
    while inside < 0 {
      invariant every k, change in changes { is_raised((old changes)[k], change) }
      invariant max(inside, 0) == (old changes)[deepest..index + 1].sum()
      invariant are_offered(candidates.items(), changes, index + 1)

      // Raising a change never lowers a count, so the earlier counts stay covered.
      invariant every k in 0..=index { changes[..k].sum() >= 0 }
      invariant inside == changes[..index + 1].sum()
      invariant every candidate in candidates.items() { candidate.index <= index }

      // So the line below never panics.
      prove candidates.size > 0 by {
        shortfall_has_candidate(candidates.items(), changes, index + 1)
      }

      chosen = candidates.pop((a, b) => a < b) else panic("a shortfall has an exit to remove")
      changes[chosen.index] += 1
      inside += 1
      offer(edit candidates, chosen.index, changes[chosen.index], doubts[chosen.index])
    }
  }
}

// Adds exits and removes entries, until everyone who came in has left.
fn clear_surplus(edit changes: List<Int>, doubts: [Doubt]) {
  require changes.size == doubts.size
  claim changes.size == doubts.size
  claim leaves_nobody_behind(changes)
  claim if never_runs_short(old changes) { changes.sum() == 0 }
  claim every k, change in changes { is_raised(-(old changes)[k], -change) }
  claim if leaves_nobody_behind(old changes) { changes == old changes }
  claim any k in 0..=changes.size { changes.sum() == (old changes)[..k].sum() }

  var backward = played_backward(changes)
  cover_shortfall(edit backward, doubts.reversed())
  changes = played_backward(backward)
}

fn played_backward(changes: [Int]) -> List<Int> {
  claim result.size == changes.size and result.sum() == -changes.sum()
  claim if never_runs_short(changes) { leaves_nobody_behind(result) }
  claim if leaves_nobody_behind(changes) { never_runs_short(result) }
  claim every k, change in result { change == -changes[changes.size - 1 - k] }
  claim every k in 0..=changes.size { result[k..].sum() == -changes[..changes.size - k].sum() }

  backward = changes.reversed().map(change => -change)
  prove every k in 0..=changes.size {
    backward[k..].sum() == -changes[..changes.size - k].sum()
  } by {
    mirrored_sum(changes, backward, k)
  }

  backward
}

// A crossing whose change could be raised by one. The fields are compared in this order.
data Candidate { cost: Int, tiebreak: u64, index: Int }
Candidate is Ordered

// 2^64 over the golden ratio. Its multiples scatter evenly, so ties don't bunch at one end.
const golden_step: u64 = 0x9e37_79b9_7f4a_7c15

fn offer(edit candidates: Heap<Candidate>, index: Int, change: Int, doubt: Doubt) {
  // A removed crossing is never turned around.
  if change == 0 { return }

  // Each further person costs more than the last, which spreads them over the crossings.
  cost = if change < 0 { cost_to_remove(doubt) } else { cost_to_add(doubt) * change }
  candidates.push(
    Candidate { cost, tiebreak: u64(index + 1) *% golden_step, index },
    (a, b) => a < b,
  )
}
