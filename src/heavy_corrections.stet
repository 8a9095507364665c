// Finds where so much was corrected that a gathering may be wrong or missing.
import ./spans { Span }
import ./stretches { Traffic }

// The span is from the first crossing of a stretch or a known empty time to its last.
pub data HeavyCorrection { span: Span, amount: Int }

// This many corrections are taken for a fault of the counter, and fewer for drift.
const smallest_heavy_amount = 10

pub fn is_heavy(traffic: Traffic) -> Bool { traffic.corrected >= smallest_heavy_amount }

// The limit is spelled out here, so that a slip in the constant can't change it too.
spec fn warning_for(traffic: Traffic) -> [(Span?, Int)] {
  opaque
  if traffic.corrected >= 10 { [(traffic.span, traffic.corrected)] } else { [] }
}

// The warnings for the first `end` stretches, each followed by the one for the empty time after it.
spec fn warnings_before(end: Int, between: [Traffic], while_empty: [Traffic]) -> [(Span?, Int)] {
  decreases end

  stretch = between.get(end - 1) else return []
  so_far = warnings_before(end - 1, between, while_empty) + warning_for(stretch)
  after = while_empty.get(end - 1) else return so_far
  so_far + warning_for(after)
}

spec fn figures_of(found: [HeavyCorrection]) -> [(Span?, Int)] {
  found.map(heavy => (some(heavy.span), heavy.amount))
}

pub spec fn are_the_heavy_corrections(
  found: [HeavyCorrection],
  between: [Traffic],
  while_empty: [Traffic],
) -> Bool {
  figures_of(found) == warnings_before(between.size, between, while_empty)
}

// `between` has the traffic of each stretch, and `while_empty` that of the empty time after it.
pub fn find(between: [Traffic], while_empty: [Traffic]) -> List<HeavyCorrection> {
  claim are_the_heavy_corrections(result, between, while_empty)

  var found = List<HeavyCorrection>()
  for index, stretch in between {
    invariant figures_of(found) == warnings_before(index, between, while_empty)

    add_if_heavy(edit found, stretch)
    if while_empty.get(index) is some(after) { add_if_heavy(edit found, after) }
  }

  found
}

fn add_if_heavy(edit found: List<HeavyCorrection>, traffic: Traffic) {
  claim figures_of(found) == figures_of(old found) + warning_for(traffic)

  if is_heavy(traffic) {
    span = traffic.span else panic("every correction is at a crossing")
    found.push(HeavyCorrection { span, amount: traffic.corrected })
  }
}
