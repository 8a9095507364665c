// Finds when the room is known to be empty, from the motion sensor's long stillness.
import ./doorway { Crossing }
import ./sensor_log { SensorLog }

pub data Span { start: Moment, end: Moment }

pub fn Span.length(self) -> Duration { @end - @start }

pub spec fn are_apart_and_in_order(spans: [Span]) -> Bool {
  every i in 0..spans.size {
    spans[i].start <= spans[i].end and every j in 0..i { spans[j].end < spans[i].start }
  }
}

// The beams see the first arrival before the motion sensor does, and the last leaver after it. So
// this much at each end of a stillness isn't known to be empty.
const margin = 30s

pub type StillFor = Duration where it >= margin * 2, "must be at least 1m"

pub fn known_empty(log: SensorLog, crossings: [Crossing], still_for: StillFor) -> List<Span> {
  claim are_apart_and_in_order(result)

  var empty = List<Span>(), still_since: Moment? = none
  for event in log.events {
    match event.signal {
      :still => {
        // A second "still" may only be a reminder. But if anyone has crossed since the first, the
        // "moving" between them may have been lost, and to carry on would erase a whole gathering.
        is_reminder =
          still_since is some(start) and not has_crossing(crossings, start + margin, event.at)
        if not is_reminder { still_since = event.at }
      }
      :moving => if empty_part(still_since.take(), event.at, still_for) is some(span) {
        empty.push(span)
      }
      :broken(_) | :cleared(_) => {}
    }
  }

  if log.events.last() is some(last) and empty_part(still_since, last.at, still_for) is some(span) {
    empty.push(span)
  }

  empty
}

fn empty_part(still_since: Moment?, until: Moment, still_for: StillFor) -> Span? {
  since = try still_since
  if until - since < still_for { return none }
  Span { start: since + margin, end: until - margin }
}

fn has_crossing(crossings: [Crossing], after: Moment, until: Moment) -> Bool {
  next = crossings.partition_point(crossing => crossing.at <= after)
  crossings.get(next) is some(crossing) and crossing.at <= until
}

// The spans have to be in order, as `known_empty` returns them.
pub fn is_during(spans: [Span], at: Moment) -> Bool {
  spans.get(spans.partition_point(span => span.end < at)) is some(next) and next.start <= at
}
