// Finds where so much was corrected that a gathering may be wrong or missing.
import ./doorway { Crossing }
import ./head_count { Correction }
import ./spans { Span, in_time_order }
import ./stretches { Traffic }

// The span is from the first crossing of a stretch or a known empty time to its last.
pub data HeavyCorrection { span: Span, amount: Int }

// This many corrections are taken for a fault of the counter, and fewer for drift.
const smallest_heavy_amount = 10

pub fn is_heavy(traffic: Traffic) -> Bool { traffic.corrected >= smallest_heavy_amount }

// The warning, if any, for one stretch or empty time with these crossings and corrections. The
// limit is spelled out here, so that a slip in the constant can't change it too.
spec fn warning_for(seen: [Crossing], listed: [Correction]) -> [(Moment?, Moment?, Int)] {
  opaque
  amount = stretches.amount_of(listed)
  if amount >= 10 { [(seen.first()?.at, seen.last()?.at, amount)] } else { [] }
}

// The warnings for the first `end` stretches, each followed by the one for the empty time after it.
spec fn warnings_before(
  end: Int,
  crossings: [Crossing],
  corrections: [Correction],
  empty: [Span],
) -> [(Moment?, Moment?, Int)] {
  decreases end

  if end <= 0 { return [] }
  so_far = warnings_before(end - 1, crossings, corrections, empty) + warning_for(
    crossings.filter(seen => stretches.is_within(seen.at, empty, end - 1)),
    corrections.filter(listed => stretches.is_within(listed.crossing.at, empty, end - 1)),
  )
  span = empty.get(end - 1) else return so_far
  so_far + warning_for(
    crossings.filter(seen => span.start <= seen.at <= span.end),
    corrections.filter(listed => span.start <= listed.crossing.at <= span.end),
  )
}

spec fn figures_of(found: [HeavyCorrection]) -> [(Moment?, Moment?, Int)] {
  found.map(heavy => (some(heavy.span.start), some(heavy.span.end), heavy.amount))
}

pub spec fn are_the_heavy_corrections(
  found: [HeavyCorrection],
  crossings: [Crossing],
  corrections: [Correction],
  empty: [Span],
) -> Bool {
  figures_of(found) == warnings_before(empty.size + 1, crossings, corrections, empty)
}

// `between` has each stretch's traffic, as `stretches.find` returns it.
pub fn find(
  between: [Traffic],
  crossings: [Crossing],
  corrections: [Correction],
  empty: [Span],
) -> List<HeavyCorrection> {
  proved require in_time_order(crossings) and in_time_order(corrections)
  proved require stretches.are_the_stretches(between, crossings, corrections, empty)
  claim are_the_heavy_corrections(result, crossings, corrections, empty)

  var found = List<HeavyCorrection>()
  for index, stretch in between {
    invariant figures_of(found) == warnings_before(index, crossings, corrections, empty)

    add_if_heavy(edit found, stretch)
    if empty.get(index) is some(span) {
      add_if_heavy(edit found, stretches.traffic_while_empty(span, crossings, corrections))
    }
  }

  found
}

fn add_if_heavy(edit found: List<HeavyCorrection>, traffic: Traffic) {
  claim every seen: List<Crossing> {
    every listed: List<Correction> {
      if stretches.is_the_traffic(traffic, seen, listed) {
        figures_of(found) == figures_of(old found) + warning_for(seen, listed)
      }
    }
  }

  if is_heavy(traffic) {
    span = traffic.span else panic("every correction is at a crossing")
    found.push(HeavyCorrection { span, amount: traffic.corrected })
  }
}
