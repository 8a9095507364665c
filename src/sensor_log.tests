import ./log_lines { Line, beams, enters, leaves, motion, report_of, still }

fn events_in(text: [u8]) -> List<Event> {
  var log = SensorLog()
  for line in text.split('\n') { log.add_line(line) }
  log.events
}

test "each sensor's states are read" {
  lines = [
    "outer break", "inner break", "outer clear", "inner clear", "motion still", "motion moving",
  ]
  events = events_in(lines.map(line => "2027-01-08T12:00:00Z {line}").join("\n"))
  expect events.map(event => event.signal)
    == [:broken(:outer), :broken(:inner), :cleared(:outer), :cleared(:inner), :still, :moving]
}

test "comments, blank lines and extra spaces are skipped" {
  expect events_in("# door 1\n\n 1970-01-01T01:00:01.250+01:00 \t motion  still # at last\n")
    == [Event { at: Moment.from_ms(1250), signal: :still }]
}

test "the clocks may go back if the offset says so" {
  events = events_in("2027-10-31T01:59:00+01:00 motion still\n2027-10-31T01:01:00Z motion moving")
  expect events[1].at - events[0].at == 2m
}

test "a line that can't be trusted is refused" {
  expect events_in([0xff]) fails :not_text
  expect events_in("2027-01-08T12:00:00Z outer") fails :wrong_shape
  expect events_in("2027-01-08T12:00:00Z outer break twice") fails :wrong_shape
  expect events_in("2027-01-08T12:00:00 outer break") fails :bad_time
  expect events_in("2027-02-30T12:00:00Z outer break") fails :bad_time
  expect events_in("2027-01-08T12:00:00Z motion break") fails :bad_signal
  expect events_in(
    "2027-01-08T12:00:01Z outer break\n2027-01-08T12:00:00Z outer clear"
  ) fails :out_of_order
}

// With so few times, sensors and states, most logs have repeats of every kind.
test "just the events with their sensor's previous time and state are ignored" (
  reports: List<(Bool, Sensor, Bool)>,
) {
  var second = 0, previous = Map<Sensor, Text>(), written = "", expected = List<Event>()
  for (is_later, sensor, is_first_state) in reports {
    if is_later { second += 1 }
    states = if sensor is :motion { ["still", "moving"] } else { ["break", "clear"] }
    line =
      "{Moment.from_seconds(second)} {sensor.name} {states[if is_first_state { 0 } else { 1 }]}\n"
    written.add(line)
    if previous.get(sensor) != line { expected.append(events_in(line)) }
    previous[sensor] = line
  }

  expect events_in(written) == expected
}

test "a duplicate is ignored after a later line, but an older one is still out of order" {
  (broken, later) = ("2027-01-08T12:00:00Z outer break\n", "2027-01-08T12:00:01Z")
  expect events_in("{broken}{later} inner break\n{broken}").size == 2
  expect events_in("{broken}{later} outer clear\n{broken}") fails :out_of_order
}

test "a duplicate goes by its time, however that's written" {
  expect events_in("2027-01-08T12:00:00Z outer break\n2027-01-08T13:00:00.0+01:00 outer break").size
    == 1
}

fn twice(lines: [Line]) -> List<Line> { lines.flat_map(line => List.filled(2, line)) }

// The third entry is slow, and is taken for two people.
fn four_at_noon() -> List<Line> {
  still("10:00:00", "11:59:55")
    + beams("12:00:00", enters, 2)
    + beams("12:01:00", enters, pace: 700ms)
    + beams("12:20:00", leaves, 4)
    + motion("12:20:35", "still")
}

test "lines that are logged twice are ignored, but a repeat at another time isn't" {
  parts = [
    twice(four_at_noon() + motion("14:59:55", "moving") + beams("15:00:00", enters, 2)),
    twice(beams("15:02:00", "O") + beams("15:02:01", enters)),
    twice(beams("15:10:00", leaves, 3) + motion("15:10:25", "still") + motion("16:00:00", "still")),
  ]
  expect report_of(3, parts) == """
    From Mon 2027-01-04 10:00:00 UTC to Mon 2027-01-04 16:00:00 UTC
    Capacity: 3 people
    Above capacity: 1 of 2 gatherings, for 19m 00s in all. Highest likely peak: 4.

    Gatherings
    Began                         Lasted  Likely peak  Above capacity  Notes
    Mon 2027-01-04 12:00:10 UTC  20m 10s            4         19m 00s  overflow between 12:01:00 and 12:20:00
    Mon 2027-01-04 15:00:10 UTC  10m 00s            3               -

    Corrections
    When                             Change         The crossing seen then
    Mon 2027-01-04 12:01:00.000 UTC  added 1 entry  slow enough to be several people

    Sensors
    The beams saw 6 entries, 7 exits and 0 turnbacks.
    Lines are missing: a beam repeated its state 1 time.
    The room was known to be empty 3 times.

    """
}

test "a line that's logged twice is ignored with another sensor's line between" {
  moving = motion("12:01:00", "moving")
  parts = [moving, four_at_noon(), moving, four_at_noon(), twice(motion("14:00:00", "still"))]
  expect report_of(3, parts) == """
    From Mon 2027-01-04 10:00:00 UTC to Mon 2027-01-04 14:00:00 UTC
    Capacity: 3 people
    Above capacity: 1 of 1 gathering, for 19m 00s in all. Highest likely peak: 4.

    Gatherings
    Began                         Lasted  Likely peak  Above capacity  Notes
    Mon 2027-01-04 12:00:10 UTC  20m 10s            4         19m 00s  overflow between 12:01:00 and 12:20:00

    Corrections
    When                             Change         The crossing seen then
    Mon 2027-01-04 12:01:00.000 UTC  added 1 entry  slow enough to be several people

    Sensors
    The beams saw 3 entries, 4 exits and 0 turnbacks.
    The room was known to be empty 2 times.

    """
}
