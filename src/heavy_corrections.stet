// Finds where so much was corrected that a gathering may be wrong or missing.
import ./doorway { Crossing }
import ./head_count { Correction }
import ./spans { Span, Timed, are_apart_and_in_order, in_time_order }
import ./stretches

// The span is from the first crossing of a stretch or a known empty time to its last.
pub data HeavyCorrection { span: Span, amount: Int }

// The warning, if any, for one stretch or empty time with these crossings and corrections.
spec fn warning_for(seen: [Crossing], listed: [Correction]) -> [(Moment?, Moment?, Int)] {
  opaque
  amount = stretches.amount_of(listed)
  if amount >= 10 { [(seen.first()?.at, seen.last()?.at, amount)] } else { [] }
}

// The warnings for the first `end` stretches, each followed by the one for the empty time after it.
spec fn warnings_before(
  end: Int,
  crossings: [Crossing],
  corrections: [Correction],
  empty: [Span],
) -> [(Moment?, Moment?, Int)] {
  decreases end

  if end <= 0 { return [] }
  so_far = warnings_before(end - 1, crossings, corrections, empty) + warning_for(
    crossings.filter(seen => stretches.is_within(seen.at, empty, end - 1)),
    corrections.filter(listed => stretches.is_within(listed.crossing.at, empty, end - 1)),
  )
  span = empty.get(end - 1) else return so_far
  so_far + warning_for(
    crossings.filter(seen => span.start <= seen.at <= span.end),
    corrections.filter(listed => span.start <= listed.crossing.at <= span.end),
  )
}

spec fn figures_of(found: [HeavyCorrection]) -> [(Moment?, Moment?, Int)] {
  found.map(heavy => (some(heavy.span.start), some(heavy.span.end), heavy.amount))
}

pub spec fn are_the_heavy_corrections(
  found: [HeavyCorrection],
  crossings: [Crossing],
  corrections: [Correction],
  empty: [Span],
) -> Bool {
  figures_of(found) == warnings_before(empty.size + 1, crossings, corrections, empty)
}

pub fn find(
  crossings: [Crossing],
  corrections: [Correction],
  empty: [Span],
) -> List<HeavyCorrection> {
  proved require in_time_order(crossings) and in_time_order(corrections)
  proved require are_apart_and_in_order(empty)
  claim are_the_heavy_corrections(result, crossings, corrections, empty)

  var found = List<HeavyCorrection>()
  for index in 0..empty.size + 1 {
    invariant figures_of(found) == warnings_before(index, crossings, corrections, empty)

    add_if_heavy(
      edit found,
      stretches.within(crossings, empty, index),
      stretches.within(corrections, empty, index),
    )
    if empty.get(index) is some(span) {
      add_if_heavy(edit found, during(crossings, span), during(corrections, span))
    }
  }

  found
}

fn add_if_heavy(edit found: List<HeavyCorrection>, seen: [Crossing], listed: [Correction]) {
  claim figures_of(found) == figures_of(old found) + warning_for(seen, listed)

  amount = listed.sum(correction => correction.amount())
  if amount >= stretches.heavy_correction {
    span = Span { start: seen[0].at, end: seen[seen.size - 1].at }
    found.push(HeavyCorrection { span, amount })
  }
}

fn during<T: Timed + Equal>(items: [T], span: Span) -> [T] {
  proved require span.start <= span.end and in_time_order(items)
  claim result == items.filter(item => span.start <= item.time() <= span.end)

  first = items.partition_point(item => item.time() < span.start)
  end = items.partition_point(item => item.time() <= span.end)
  items[first..end]
}
