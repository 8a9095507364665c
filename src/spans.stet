// Spans of time, and the ways in which a list can be in time order.
pub data Span { start: Moment, end: Moment }

pub fn Span.length(self) -> Duration { @end - @start }

// Something that happens at one moment.
pub trait Timed { time(self) -> Moment }

// Several items may share a moment.
pub spec fn in_time_order<T: Timed>(items: [T]) -> Bool {
  every i in 0..items.size {
    every j in 0..i { items[j].time() <= items[i].time() }
  }
}

// A span may start at the very moment that the one before it ends.
pub spec fn follow_in_turn(spans: [Span]) -> Bool {
  every i, span in spans {
    span.start <= span.end and every j in 0..i { spans[j].end <= span.start }
  }
}

// This is stricter than `follow_in_turn`, since no two spans may share a moment.
pub spec fn are_apart_and_in_order(spans: [Span]) -> Bool {
  every i in 0..spans.size {
    spans[i].start <= spans[i].end and every j in 0..i { spans[j].end < spans[i].start }
  }
}

// Whether a moment is in one of the spans, counting both of its ends.
pub fn is_during(spans: [Span], at: Moment) -> Bool {
  claim if are_apart_and_in_order(spans) {
    result == any span in spans { span.start <= at <= span.end }
  }

  spans.get(spans.partition_point(span => span.end < at)) is some(next) and next.start <= at
}
