import ./sensor_log { Event, Signal }

fn minute(number: Int) -> Moment { Moment.from_seconds(number * 60) }

// Takes times in minutes, and returns the start and end of each empty span in seconds.
fn empty_spans(signals: [(Int, Signal)], entries: [Int] = []) -> List<(Int, Int)> {
  var log = SensorLog()
  for (at, signal) in signals { log.add(Event { at: minute(at), signal }) }
  crossings = entries.map(at => Crossing { at: minute(at), direction: :entry, doubt: :clean })
  known_empty(log, crossings, 20m).map(span => (span.start.seconds(), span.end.seconds()))
}

test "only a long stillness shows an empty room, and not at its very ends" {
  expect empty_spans([(0, :still), (20, :moving), (30, :still), (49, :moving)]) == [(30, 1170)]
  expect empty_spans([(0, :moving), (90, :moving)]).is_empty()
  expect empty_spans([]).is_empty()
}

test "a last stillness is only known to last until the log's last line" {
  expect empty_spans([(0, :still)]).is_empty()
  expect empty_spans([(0, :still), (30, each(Signal.still, :broken(:outer)))]) == [(30, 1770)]
}

test "a crossing that the motion sensor doesn't confirm leaves the room empty" {
  expect empty_spans([(0, :still), (30, :moving)], entries: [15]) == [(30, 1770)]
}

test "a repeated still starts again only if someone has crossed" {
  signals: List<(Int, Signal)> = [(0, :still), (60, :still), (90, :moving)]
  expect empty_spans(signals) == [(30, 5370)]
  expect empty_spans(signals, entries: [40]) == [(3630, 5370)]
}

test "a stillness that starts again is known up to its last reminder, if that's long enough" {
  expect empty_spans(
    [(0, :still), (10, :still), (20, :still), (60, :still), (90, :moving)],
    entries: [40],
  ) == [(30, 1170), (3630, 5370)]
  expect empty_spans([(0, :still), (19, :still), (60, :still)], entries: [40]).is_empty()
}

test "signals at the same instant are taken in the log's order" {
  expect empty_spans([(0, :still), (20, :moving), (20, :still), (40, :moving)])
    == [(30, 1170), (1230, 2370)]
  expect empty_spans([(0, :still), (0, :moving), (40, :moving)]).is_empty()
}
