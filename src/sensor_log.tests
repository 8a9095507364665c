fn events_in(text: [u8]) -> List<Event> {
  var log = SensorLog()
  for line in text.split('\n') { log.add_line(line) }
  log.events
}

test "each sensor's states are read" {
  lines = [
    "outer break", "inner break", "outer clear", "inner clear", "motion still", "motion moving",
  ]
  events = events_in(lines.map(line => "2027-01-08T12:00:00Z {line}").join("\n"))
  expect events.map(event => event.signal)
    == [:broken(:outer), :broken(:inner), :cleared(:outer), :cleared(:inner), :still, :moving]
}

test "comments, blank lines and extra spaces are skipped" {
  expect events_in("# door 1\n\n 1970-01-01T01:00:01.250+01:00 \t motion  still # at last\n")
    == [Event { at: Moment.from_ms(1250), signal: :still }]
}

test "the clocks may go back if the offset says so" {
  events = events_in("2027-10-31T01:59:00+01:00 motion still\n2027-10-31T01:01:00Z motion moving")
  expect events[1].at - events[0].at == 2m
}

test "a line that can't be trusted is refused" {
  expect events_in([0xff]) fails :not_text
  expect events_in("2027-01-08T12:00:00Z outer") fails :wrong_shape
  expect events_in("2027-01-08T12:00:00Z outer break twice") fails :wrong_shape
  expect events_in("2027-01-08T12:00:00 outer break") fails :bad_time
  expect events_in("2027-02-30T12:00:00Z outer break") fails :bad_time
  expect events_in("2027-01-08T12:00:00Z motion break") fails :bad_signal
  expect events_in(
    "2027-01-08T12:00:01Z outer break\n2027-01-08T12:00:00Z outer clear"
  ) fails :out_of_order
}

// With so few times, sensors and states, most logs have repeats of every kind.
test "just the events with their sensor's previous time and state are ignored" (
  reports: List<(Bool, Sensor, Bool)>,
) {
  var second = 0, previous = Map<Sensor, Text>(), written = "", expected = List<Event>()
  for (is_later, sensor, is_first_state) in reports {
    if is_later { second += 1 }
    states = if sensor is :motion { ["still", "moving"] } else { ["break", "clear"] }
    line =
      "{Moment.from_seconds(second)} {sensor.name} {states[if is_first_state { 0 } else { 1 }]}\n"
    written.add(line)
    if previous.get(sensor) != line { expected.append(events_in(line)) }
    previous[sensor] = line
  }

  expect events_in(written) == expected
}

test "a duplicate is ignored after a later line, but an older one is still out of order" {
  (broken, later) = ("2027-01-08T12:00:00Z outer break\n", "2027-01-08T12:00:01Z")
  expect events_in("{broken}{later} inner break\n{broken}").size == 2
  expect events_in("{broken}{later} outer clear\n{broken}") fails :out_of_order
}

test "a duplicate goes by its time, however that's written" {
  expect events_in("2027-01-08T12:00:00Z outer break\n2027-01-08T13:00:00.0+01:00 outer break").size
    == 1
}
