// Corrects the drift in one stretch of crossings, at the least cost.
//
// Counting on from an empty room, a count below zero shows that some crossing so far was misread,
// and the cheapest one is corrected. Counting back from an empty room is the same job with time
// reversed.
import ./doorway { Crossing, Doubt }

// The costs rank how unlikely each mistake is. They're judgments, and weren't measured at a door.
table cost_to_remove(doubt: Doubt) -> Int {
  :fleeting => 1
  :garbled  => 3
  :wavering => 5
  :slow     => 8
  :clean    => 12
}

table cost_to_add(doubt: Doubt) -> Int {
  :slow     => 2
  :garbled  => 3
  :wavering => 4
  :clean    => 10
  :fleeting => 20
}

// Returns the head count before each crossing, and then after the last. If the stretch doesn't
// start empty, it starts with the fewest people that explain it.
pub fn head_counts(crossings: [Crossing], starts_empty: Bool, ends_empty: Bool) -> List<Int> {
  claim result.size == crossings.size + 1
  claim every count in result { count >= 0 }
  claim if starts_empty { result[0] == 0 }
  claim if ends_empty { result[crossings.size] == 0 }

  doubts = crossings.map(crossing => crossing.doubt)
  var changes = crossings.map(crossing => crossing.direction.sign)
  if starts_empty { cover_shortfall(edit changes, doubts) }
  if ends_empty { clear_surplus(edit changes, doubts) }

  totals = running_totals(changes)
  lowest = totals.min() else panic("the totals begin with zero")
  totals.map(total => total - lowest)
}

fn running_totals(changes: [Int]) -> List<Int> {
  claim result.size == changes.size + 1
  claim every k in 0..=changes.size { result[k] == changes[..k].sum() }

  var totals: List<Int> = [0]
  for index, change in changes { totals.push(totals[index] + change) }
  totals
}

spec fn never_runs_short(changes: [Int]) -> Bool {
  every k in 0..=changes.size { changes[..k].sum() >= 0 }
}

spec fn leaves_nobody_behind(changes: [Int]) -> Bool {
  every k in 0..=changes.size { changes[k..].sum() <= 0 }
}

// Adds entries and removes exits, until nobody leaves a room that's empty.
fn cover_shortfall(edit changes: [Int], doubts: [Doubt]) {
  require changes.size == doubts.size
  claim never_runs_short(changes)
  claim if leaves_nobody_behind(old changes) { changes.sum() == 0 }

  var candidates = Heap<Candidate>(), inside = 0
  for index in 0..changes.size {
    invariant inside == changes[..index].sum()
    invariant every k in 0..=index { changes[..k].sum() >= 0 }
    invariant every k in index..changes.size { changes[k] == (old changes)[k] }
    invariant if leaves_nobody_behind(old changes) { inside + (old changes)[index..].sum() <= 0 }

    offer(edit candidates, index, changes[index], doubts[index])
    inside += changes[index]
    while inside < 0 {
      // Raising a change never lowers a count, so the earlier counts stay covered.
      invariant every k in 0..=index { changes[..k].sum() >= 0 }
      invariant inside == changes[..index + 1].sum()
      invariant every candidate in candidates.items() { candidate.index <= index }

      chosen = candidates.pop((a, b) => a < b) else panic("a shortfall has an exit to remove")
      changes[chosen.index] += 1
      inside += 1
      offer(edit candidates, chosen.index, changes[chosen.index], doubts[chosen.index])
    }
  }
}

// Adds exits and removes entries, until everyone who came in has left.
fn clear_surplus(edit changes: List<Int>, doubts: [Doubt]) {
  require changes.size == doubts.size
  claim changes.size == doubts.size
  claim leaves_nobody_behind(changes)
  claim if never_runs_short(old changes) { changes.sum() == 0 }

  var backward = played_backward(changes)
  cover_shortfall(edit backward, doubts.reversed())
  changes = played_backward(backward)
}

fn played_backward(changes: [Int]) -> List<Int> {
  claim result.size == changes.size and result.sum() == -changes.sum()
  claim if never_runs_short(changes) { leaves_nobody_behind(result) }

  backward = changes.reversed().map(change => -change)
  prove every k in 0..=changes.size {
    backward[k..].sum() == -changes[..changes.size - k].sum()
  } by {
    mirrored_sum(changes, backward, k)
  }

  backward
}

proof fn mirrored_sum(forward: [Int], backward: [Int], k: Int) {
  require forward.size == backward.size and 0 <= k <= forward.size
  require every i in 0..forward.size { backward[i] == -forward[forward.size - 1 - i] }
  claim backward[k..].sum() == -forward[..forward.size - k].sum()
  decreases forward.size - k

  if k < forward.size { mirrored_sum(forward, backward, k + 1) }
}

// A crossing whose change could be raised by one. The fields are compared in this order.
data Candidate { cost: Int, tiebreak: u64, index: Int }
Candidate is Ordered

// 2^64 over the golden ratio. Its multiples scatter evenly, so ties don't bunch at one end.
const golden_step: u64 = 0x9e37_79b9_7f4a_7c15

fn offer(edit candidates: Heap<Candidate>, index: Int, change: Int, doubt: Doubt) {
  // A removed crossing is never turned around.
  if change == 0 { return }

  // Each further person costs more than the last, which spreads them over the crossings.
  cost = if change < 0 { cost_to_remove(doubt) } else { cost_to_add(doubt) * change }
  candidates.push(
    Candidate { cost, tiebreak: u64(index + 1) *% golden_step, index },
    (a, b) => a < b,
  )
}
