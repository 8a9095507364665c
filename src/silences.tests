// The warning that no crossing was seen for over a day.
import ./log_lines { Line, beams, enters, findings, leaves, motion, on, report_of }

test "a day without a crossing isn't pointed out, but any more is, whatever the turnbacks" {
  parts = [
    motion("11:00:00", "still"),
    on(5, motion("11:59:55", "moving") + beams("12:00:00", enters, 3)),
    on(5, beams("12:10:00", leaves, 3) + motion("12:10:25", "still")),
    on(6, motion("12:10:15", "moving") + beams("12:10:20", enters, 3)),
    on(6, beams("12:20:00", leaves, 3) + motion("12:20:25", "still")),
    on(7, motion("11:59:55", "moving") + beams("11:59:59.800", "Oo", 3, pace: 400ms)),
    on(7, beams("12:10:00", "Oo", 3, pace: 400ms) + motion("12:10:25", "still")),
    on(8, motion("00:00:00", "still")),
  ]
  expect report_of(2, parts, with_overview: true) == """
    From Mon 2027-01-04 11:00:00 UTC to Fri 2027-01-08 00:00:00 UTC
    Capacity: 2 people
    Above capacity: 2 of 2 gatherings, for 19m 00s in all. Highest likely peak: 3.
    No crossing was seen between Mon 2027-01-04 11:00:00 UTC and Tue 2027-01-05 12:00:00 UTC, so overflows may be missing.
    No crossing was seen between Wed 2027-01-06 12:20:20 UTC and Fri 2027-01-08 00:00:00 UTC, so overflows may be missing.

    Days of the week
    Day  Overflow days  Likely peak  Above capacity  Uncertain
    Mon         0 of 1            -               -          -
    Tue         1 of 1            3          9m 40s          -
    Wed         1 of 1            3          9m 20s          -
    Thu         0 of 1            -               -          -

    Worst hours
    Hour       Overflow days  Likely peak  Above capacity  Uncertain
    Tue 12:00         1 of 1            3          9m 40s          -
    Wed 12:00         1 of 1            3          9m 20s          -

    Room sizes
    Capacity  Overflow days  Gatherings above  Above capacity  Uncertain
    2                2 of 4                 2         19m 00s          -
    3                0 of 4                 0               -          -
    For at most one overflow day in twenty, the room must hold 3 people.

    Gatherings
    Began                         Lasted  Likely peak  Above capacity  Notes
    Tue 2027-01-05 12:00:10 UTC  10m 00s            3          9m 40s  overflow between 12:00:20 and 12:10:00
    Wed 2027-01-06 12:10:30 UTC   9m 40s            3          9m 20s  overflow between 12:10:40 and 12:20:00

    Corrections
    None.

    Sensors
    The beams saw 6 entries, 6 exits and 6 turnbacks.
    The room was known to be empty 4 times.

    """
}

test "a first line from a clock that wasn't set is pointed out" {
  unset: List<Line> = [(Moment.epoch(), "motion still")]
  expect findings(report_of(12, [unset, beams("12:00:00", enters)])) == [
    "There were no gatherings.",
    "No crossing was seen between Thu 1970-01-01 00:00:00 UTC and Mon 2027-01-04 12:00:00 UTC, so overflows may be missing.",
  ]
}

test "a log with no crossing is pointed out once it's longer than a day" {
  start = motion("12:00:00", "still")
  expect findings(report_of(12, [start, on(5, start)])) == ["There were no gatherings."]
  expect findings(report_of(12, [start, on(5, motion("12:00:00.000001", "still"))])) == [
    "There were no gatherings.",
    "No crossing was seen between Mon 2027-01-04 12:00:00 UTC and Tue 2027-01-05 12:00:00 UTC, so overflows may be missing.",
  ]
}
