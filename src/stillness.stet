// Finds when the room is known to be empty, from the motion sensor's long stillness.
import ./doorway { Crossing }
import ./sensor_log { Event, SensorLog }
import ./spans { Span, are_apart_and_in_order, in_time_order }

// The beams see the first arrival before the motion sensor does, and the last leaver after it. So
// this much at each end of a stillness isn't known to be empty.
const margin = 30s

pub type StillFor = Duration where it >= margin * 2, "must be at least 1m"

// A stillness is broken by motion, or by a repeated "still" once someone has crossed. The rules
// here spell out the margin, so that a slip in the constant can't change them too.
spec fn breaks_stillness(event: Event, since: Moment, crossings: [Crossing]) -> Bool {
  event.signal is :moving
    or (event.signal is :still and any seen in crossings { since + 30s < seen.at <= event.at })
}

spec fn is_unbroken(events: [Event], crossings: [Crossing], first: Int, end: Int) -> Bool {
  0 <= first < end <= events.size
    and every k in first + 1..end { not breaks_stillness(events[k], events[first].at, crossings) }
}

// Any "still" begins a stillness, unless it's part of an earlier one.
spec fn begins_stillness(events: [Event], crossings: [Crossing], index: Int) -> Bool {
  decreases index

  0 <= index < events.size and events[index].signal is :still and every earlier in 0..index {
    not (begins_stillness(events, crossings, earlier)
      and is_unbroken(events, crossings, earlier, index + 1))
  }
}

// Whether `events[stop]` breaks a stillness, which is then known to have lasted until
// `events[last]`. That's the motion that broke it, or else the last "still" before the break.
spec fn is_ended(events: [Event], crossings: [Crossing], first: Int, last: Int, stop: Int) -> Bool {
  first <= last <= stop < events.size
    and is_unbroken(events, crossings, first, stop)
    and breaks_stillness(events[stop], events[first].at, crossings)
    and if events[stop].signal is :moving {
      last == stop
    } else {
      is_last_still(events, last, stop)
    }
}

spec fn is_last_still(events: [Event], last: Int, end: Int) -> Bool {
  0 <= last < end <= events.size
    and events[last].signal is :still
    and every k in last + 1..end { events[k].signal is not :still }
}

// Whether a stillness runs from one event to another. If nothing breaks it, it ends with the log.
pub spec fn is_stillness(events: [Event], crossings: [Crossing], first: Int, last: Int) -> Bool {
  begins_stillness(events, crossings, first)
    and if is_unbroken(events, crossings, first, events.size) {
      last == events.size - 1
    } else {
      any stop in 0..events.size { is_ended(events, crossings, first, last, stop) }
    }
}

spec fn without_margins(since: Moment, until: Moment) -> Span {
  Span { start: since + 30s, end: until - 30s }
}

// Whether the spans are all of the long stillnesses, less their margins, and nothing else.
pub spec fn are_the_empty_times(
  spans: [Span],
  events: [Event],
  crossings: [Crossing],
  still_for: Duration,
) -> Bool {
  all_are_found = every first, began in events {
    every last, ended in events {
      if is_stillness(events, crossings, first, last) and ended.at - began.at >= still_for {
        spans.has(without_margins(began.at, ended.at))
      }
    }
  }

  all_are_found and every span in spans {
    any first, began in events {
      any last, ended in events {
        is_stillness(events, crossings, first, last)
          and ended.at - began.at >= still_for
          and span == without_margins(began.at, ended.at)
      }
    }
  }
}

// Whether the sensor said "still" at both events, and nobody moved or crossed between them.
spec fn is_confirmed(events: [Event], crossings: [Crossing], first: Int, last: Int) -> Bool {
  0 <= first <= last < events.size
    and events[first].signal is :still
    and events[last].signal is :still
    and (every k in first..last { events[k].signal is not :moving })
    and every seen in crossings { not (events[first].at < seen.at <= events[last].at) }
}

// Whether the spans cover each long stillness that was confirmed, whatever came before or after it.
pub spec fn cover_the_confirmed(
  spans: [Span],
  events: [Event],
  crossings: [Crossing],
  still_for: Duration,
) -> Bool {
  every first, began in events {
    every last, ended in events {
      if is_confirmed(events, crossings, first, last) and ended.at - began.at >= still_for {
        any span in spans { span.start <= began.at + 30s and ended.at - 30s <= span.end }
      }
    }
  }
}

pub fn known_empty(log: SensorLog, crossings: [Crossing], still_for: StillFor) -> List<Span> {
  proved require in_time_order(crossings)
  claim are_apart_and_in_order(result)
  claim are_the_empty_times(result, log.events, crossings, still_for)

  // An empty room is never forgotten, which would carry one prayer's drift into the next.
  claim cover_the_confirmed(result, log.events, crossings, still_for)

  // The room is never taken for empty when someone was seen to move.
  claim every span in result {
    every event in log.events {
      if event.signal is :moving { event.at < span.start or span.end < event.at }
    }
  }

  var empty = List<Span>()
  var under_way: Span? = none  // From a stillness's first "still" to its latest.
  spec events = log.events
  spec var current = 0  // The event that began the stillness under way.
  spec var latest = 0   // The last "still" so far.
  for index, event in log.events {
    invariant if under_way is some(still) {
      begins_stillness(events, crossings, current)
        and is_unbroken(events, crossings, current, index)
        and is_last_still(events, latest, index)
        and still == Span { start: events[current].at, end: events[latest].at }
    }

    invariant every first in 0..index {
      if begins_stillness(events, crossings, first)
          and is_unbroken(events, crossings, first, index) {
        under_way is not none and first == current
      }
    }

    invariant every span in empty { index > 0 and span.end < events[index - 1].at }
    invariant if under_way is some(still) {
      every span in empty { span.end < still.start }
    }

    // Each long stillness that has ended has been found.
    invariant every first, began in events {
      every last in 0..index {
        every stop in 0..index {
          if begins_stillness(events, crossings, first)
              and is_ended(events, crossings, first, last, stop)
              and events[last].at - began.at >= still_for {
            empty.has(without_margins(began.at, events[last].at))
          }
        }
      }
    }

    // Nothing else has.
    invariant every span in empty {
      any first, began in events {
        any last, ended in events {
          is_stillness(events, crossings, first, last)
            and ended.at - began.at >= still_for
            and span == without_margins(began.at, ended.at)
        }
      }
    }

    // Each long stillness that's been confirmed is covered, or is part of the one under way.
    invariant every first, began in events {
      every last in 0..index {
        if is_confirmed(events, crossings, first, last)
            and events[last].at - began.at >= still_for {
          (under_way is not none and current <= first) or any span in empty {
            span.start <= began.at + 30s and events[last].at - 30s <= span.end
          }
        }
      }
    }

    match event.signal {
      // A second "still" may only be a reminder. But if anyone has crossed since the first, a
      // "moving" may have been lost, and to carry on would erase a whole gathering. So the
      // stillness ends at its last reminder, and a new one begins.
      :still => if edit under_way is some(still)
          and not has_crossing(crossings, still.start + margin, event.at) {
        still.end = event.at
      } else {
        if under_way is some(ended) { add_if_long(edit empty, ended, still_for) }
        under_way = Span { start: event.at, end: event.at }
        spec current = index
      }
      :moving => if under_way.take() is some(still) {
        add_if_long(edit empty, Span { ..still, end: event.at }, still_for)
      }
      :broken(_) | :cleared(_) => {}
    }

    spec latest = if event.signal is :still { index } else { latest }
  }

  if under_way is some(still) and log.events.last() is some(last) {
    add_if_long(edit empty, Span { ..still, end: last.at }, still_for)
  }

  empty
}

fn add_if_long(edit empty: List<Span>, still: Span, still_for: StillFor) {
  if still.length() >= still_for {
    empty.push(Span { start: still.start + margin, end: still.end - margin })
  }
}

fn has_crossing(crossings: [Crossing], after: Moment, until: Moment) -> Bool {
  proved require in_time_order(crossings)
  claim result == any seen in crossings { after < seen.at <= until }

  next = crossings.partition_point(crossing => crossing.at <= after)
  crossings.get(next) is some(crossing) and crossing.at <= until
}
