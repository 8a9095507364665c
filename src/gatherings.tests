import ./sensor_log { Event, SensorLog }

fn minutes(start: Int, end: Int) -> Span {
  Span { start: Moment.from_seconds(start * 60), end: Moment.from_seconds(end * 60) }
}

fn each_minute(counts: [Int]) -> List<Level> {
  List.filled_by(counts.size, minute => Level {
    span: minutes(minute, minute + 1),
    people: counts[minute],
  })
}

test "a gathering ends when too few people are left" {
  found = find(each_minute([0, 1, 2, 3, 2, 1, 2, 0, 1]), capacity: 9, min_people: 2)
  expect found.map(gathering => (gathering.span, gathering.peak))
    == [(minutes(2, 5), 3), (minutes(6, 7), 2)]
}

test "a full room isn't over capacity" {
  expect find(each_minute([0, 3, 0]), capacity: 3, min_people: 2)
    == [Gathering { span: minutes(1, 2), peak: 3, first_level: 1, end_level: 2, longest_lull: 1m }]
}

test "a dip between overflows isn't time above capacity" {
  found = find(each_minute([2, 4, 3, 5, 4, 2]), capacity: 3, min_people: 2)
  expect found.size == 1 and found[0].overflow == minutes(1, 5)
  expect found[0].micros_above * 1us == 3m
  expect (found[0].first_level, found[0].end_level) == (0, 6)
}

test "an overflow is a gathering even if it's smaller than the minimum" {
  expect find(each_minute([3, 4, 3]), capacity: 3, min_people: 9).map(found => found.span)
    == [minutes(1, 2)]
}

const quiet = Traffic { entries: 250, exits: 250 }

test "a gathering is trusted only between empty rooms, and without a long lull" {
  gathering = Gathering { span: minutes(10, 90), peak: 5, longest_lull: 1h }
  (before, after, door) = (minutes(0, 9), minutes(91, 99), blocked_during([]))
  expect gathering.caveat([before, after], door, quiet) is none
  expect gathering.caveat([], door, quiet) == :not_empty_before
  expect gathering.caveat([after], door, quiet) == :not_empty_before
  expect gathering.caveat([before], door, quiet) == :not_empty_after
  expect Gathering { ..gathering, longest_lull: 61m }.caveat([before, after], door, quiet)
    == :long_lull
}

fn blocked_during(spans: [Span], stuck_since: Moment? = none) -> Doorway {
  var log = SensorLog()
  for span in spans {
    log.add(Event { at: span.start, signal: :broken(:outer) })
    log.add(Event { at: span.end, signal: :cleared(:outer) })
  }

  if stuck_since is some(at) { log.add(Event { at, signal: :broken(:outer) }) }
  Doorway.of(log)
}

test "a blockage reaches exactly ten minutes each way, even across an empty room" {
  gathering = Gathering { span: minutes(30, 40), peak: 5 }
  empty = [minutes(25, 26), minutes(44, 45)]
  beyond = each(0us, 1us)
  earlier = Span { ..minutes(10, 20), end: gathering.span.start - 10m - beyond }
  later = Span { ..minutes(50, 60), start: gathering.span.end + 10m + beyond }
  for door in [
    blocked_during([minutes(0, 1), earlier, minutes(90, 91)]),
    blocked_during([minutes(0, 1), later, minutes(90, 91)]),
    blocked_during([minutes(0, 1)], stuck_since: later.start),
  ] {
    expect gathering.caveat(empty, door, quiet)
      == if beyond == 0us { :blocked_doorway } else { none }
  }
}
