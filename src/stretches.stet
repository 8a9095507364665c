// The known empty times cut a log into stretches. This totals what the beams saw in each stretch
// and in each empty time, and how much of it was corrected.
import ./doorway { Crossing }
import ./head_count { Correction }
import ./spans { Span, Timed, are_apart_and_in_order, in_time_order }

pub data Traffic {
  entries: Size,  // These two are before any correction.
  exits: Size,
  corrected: Int = 0,  // How many crossings were added or removed.
  span: Span? = none,  // From the first crossing to the last, if there are any.
}

pub fn Traffic.crossings(self) -> Int { @entries + @exits }

// How many more came in than left.
pub fn Traffic.surplus(self) -> Int { @entries - @exits }

// Whether a moment is after `empty[index - 1]` and before `empty[index]`. The first stretch begins
// with the log, and the last one ends with it.
pub spec fn is_within(at: Moment, empty: [Span], index: Int) -> Bool {
  0 <= index <= empty.size
    and (index == 0 or empty[index - 1].end < at)
    and (index == empty.size or at < empty[index].start)
}

// Additions and removals don't cancel, and each person who is added counts.
pub spec fn amount_of(corrections: [Correction]) -> Int {
  corrections.sum(listed => (listed.people - 1).abs())
}

pub spec fn is_the_traffic(traffic: Traffic, own: [Crossing], listed: [Correction]) -> Bool {
  opaque
  traffic.entries == own.count(seen => seen.direction is :entry)
    and traffic.exits == own.count(seen => seen.direction is :exit)
    and traffic.corrected == amount_of(listed)
    and traffic.span?.start == own.first()?.at
    and traffic.span?.end == own.last()?.at
}

pub spec fn are_the_stretches(
  found: [Traffic],
  crossings: [Crossing],
  corrections: [Correction],
  empty: [Span],
) -> Bool {
  found.size == empty.size + 1 and every index, stretch in found {
    is_the_traffic(
      stretch,
      crossings.filter(seen => is_within(seen.at, empty, index)),
      corrections.filter(listed => is_within(listed.crossing.at, empty, index)),
    )
  }
}

// How many crossings are on the same side of every empty time as `at` is.
pub spec fn crossings_around(at: Moment, crossings: [Crossing], empty: [Span]) -> Int {
  crossings.count(seen => are_in_one_stretch(at, seen.at, empty))
}

// How many crossings were added or removed there.
pub spec fn corrected_around(at: Moment, corrections: [Correction], empty: [Span]) -> Int {
  amount_of(corrections.filter(listed => are_in_one_stretch(at, listed.crossing.at, empty)))
}

spec fn are_in_one_stretch(at: Moment, other: Moment, empty: [Span]) -> Bool {
  every span in empty {
    if span.end <= at { span.end < other } else { other < span.start }
  }
}

// Returns the stretch before each empty time, and then the one after the last.
pub fn find(crossings: [Crossing], corrections: [Correction], empty: [Span]) -> List<Traffic> {
  proved require in_time_order(crossings) and in_time_order(corrections)
  proved require are_apart_and_in_order(empty)
  claim are_the_stretches(result, crossings, corrections, empty)

  List.filled_by(empty.size + 1, index => {
    traffic_in(:between(empty.get(index - 1), empty.get(index)), crossings, corrections)
  })
}

pub fn traffic_while_empty(
  span: Span,
  crossings: [Crossing],
  corrections: [Correction],
) -> Traffic {
  proved require in_time_order(crossings) and in_time_order(corrections)
  claim is_the_traffic(
    result,
    crossings.filter(seen => span.start <= seen.at <= span.end),
    corrections.filter(listed => span.start <= listed.crossing.at <= span.end),
  )

  traffic_in(:during(span), crossings, corrections)
}

// A stretch or an empty time. An empty time includes both of its ends, so a stretch includes
// neither. The first stretch has no empty time before it, and the last has none after it.
type LogPart = between(before: Span?, after: Span?) | during(Span)

fn LogPart.starts_after(self, at: Moment) -> Bool {
  match self {
    :between(before, _) => before is some(span) and at <= span.end
    :during(span) => at < span.start
  }
}

fn LogPart.ends_before(self, at: Moment) -> Bool {
  match self {
    :between(_, after) => after is some(span) and span.start <= at
    :during(span) => span.end < at
  }
}

spec fn LogPart.includes(self, at: Moment) -> Bool {
  match self {
    :between(before, after) => not (before is some(earlier) and at <= earlier.end)
      and not (after is some(later) and later.start <= at)
    :during(span) => span.start <= at <= span.end
  }
}

fn traffic_in(part: LogPart, crossings: [Crossing], corrections: [Correction]) -> Traffic {
  proved require in_time_order(crossings) and in_time_order(corrections)
  claim is_the_traffic(
    result,
    crossings.filter(seen => part.includes(seen.at)),
    corrections.filter(listed => part.includes(listed.crossing.at)),
  )

  own = within(part, crossings)
  Traffic {
    entries: own.count(seen => seen.direction is :entry),
    exits: own.count(seen => seen.direction is :exit),
    corrected: within(part, corrections).sum(listed => listed.amount()),
    span: own.first().map(first => Span { start: first.at, end: own[own.size - 1].at }),
  }
}

fn within<T: Timed + Equal>(part: LogPart, items: [T]) -> [T] {
  proved require in_time_order(items)
  claim result == items.filter(item => part.includes(item.time()))

  first = items.partition_point(item => part.starts_after(item.time()))
  end = items.partition_point(item => not part.ends_before(item.time()))
  items[first..end]
}
