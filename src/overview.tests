// Whole reports with an overview, in UTC.
import ./log_lines { Line, beams, enters, leaves, log_of, motion, on, still }
import ./report
import ./survey { Room }

fn report_of(capacity: Int, parts: [List<Line>], min_people: Int = 2) -> Text {
  room = Room { capacity, min_people, still_for: 20m }
  found = Survey.of(log_of(parts), room) else panic("the log has events")
  report.write(found, Zone.new_utc(), with_overview: true)
}

// People arrive ten seconds apart, and the room is moving from five seconds before the first.
fn arrive(clock: Str, people: Int) -> List<Line> {
  lines = beams(clock, enters, people)
  lines + [(lines[3].0 - 5s, "motion moving")]
}

// The room is still from five seconds after the last has left.
fn leave(clock: Str, people: Int) -> List<Line> {
  lines = beams(clock, leaves, people)
  lines + [(lines[lines.size - 1].0 + 5s, "motion still")]
}

fn prayer(from: Str, until: Str, people: Int) -> List<Line> {
  arrive(from, people) + leave(until, people)
}

fn midnight(day: Int) -> List<Line> { on(day, motion("00:00:00", "still")) }

test "an overflow that passes midnight counts on both days" {
  parts = [
    motion("09:00:00", "still"),
    prayer("12:00:00", "12:10:00", 3),
    on(10, arrive("23:40:00", 4)),
    on(11, beams("00:30:00", leaves) + leave("01:00:00", 3) + motion("15:00:00", "still")),
  ]
  expect report_of(2, parts) == """
    From Mon 2027-01-04 09:00:00 UTC to Mon 2027-01-11 15:00:00 UTC
    Capacity: 2 people
    Above capacity: 2 of 2 gatherings, for 1h 29m 20s in all. Highest likely peak: 4.

    Days of the week
    Day  Overflow days  Likely peak  Above capacity  Uncertain
    Mon         2 of 2            4      1h 09m 40s          -
    Tue         0 of 1            -               -          -
    Wed         0 of 1            -               -          -
    Thu         0 of 1            -               -          -
    Fri         0 of 1            -               -          -
    Sat         0 of 1            -               -          -
    Sun         1 of 1            4         19m 40s          -

    Gatherings
    Began                            Lasted  Likely peak  Above capacity  Notes
    Mon 2027-01-04 12:00:10 UTC     10m 00s            3          9m 40s  overflow between 12:00:20 and 12:10:00
    Sun 2027-01-10 23:40:10 UTC  1h 20m 00s            4      1h 19m 40s  overflow between 23:40:20 and 01:00:00

    Corrections
    None.

    Sensors
    The beams saw 7 entries, 7 exits and 0 turnbacks.
    The room was known to be empty 3 times.

    """
}

test "a log that ends with a crowd inside has only uncertain time" {
  parts = [
    still("10:00:00", "11:59:00"),
    beams("12:00:00", enters, 4),
    motion("12:30:00", "moving"),
  ]
  expect report_of(2, parts) == """
    From Mon 2027-01-04 10:00:00 UTC to Mon 2027-01-04 12:30:00 UTC
    Capacity: 2 people
    Uncertain, so counted apart: 1 gathering, with 1 above capacity, for 29m 40s in all. Highest likely peak: 4.

    Days of the week
    Day  Overflow days  Likely peak  Above capacity  Uncertain
    Mon         0 of 1            -               -    29m 40s

    Gatherings
    Began                         Lasted  Likely peak  Above capacity  Notes
    Mon 2027-01-04 12:00:10 UTC  29m 50s            4         29m 40s  overflow between 12:00:20 and 12:30:00; uncertain: not known empty after

    Corrections
    None.

    Sensors
    The beams saw 4 entries, 0 exits and 0 turnbacks.
    The room was known to be empty 1 time.

    """
}

test "a log of one line covers no day" {
  parts = [motion("12:00:00", "still")]
  expect report_of(12, parts) == """
    From Mon 2027-01-04 12:00:00 UTC to Mon 2027-01-04 12:00:00 UTC
    Capacity: 12 people
    There were no gatherings.

    Days of the week
    None.

    Gatherings
    None.

    Corrections
    None.

    Sensors
    The beams saw 0 entries, 0 exits and 0 turnbacks.
    The room was never known to be empty, so drift couldn't be corrected.

    """
}
