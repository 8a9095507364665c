// Whole reports with an overview, in UTC.
import ./log_lines { Line, beams, enters, leaves, motion, on, report_of, still }

// People arrive ten seconds apart, and the room is moving from five seconds before the first.
fn arrive(clock: Str, people: Int) -> List<Line> {
  lines = beams(clock, enters, people)
  lines + [(lines[3].0 - 5s, "motion moving")]
}

// The room is still from five seconds after the last has left.
fn leave(clock: Str, people: Int) -> List<Line> {
  lines = beams(clock, leaves, people)
  lines + [(lines[lines.size - 1].0 + 5s, "motion still")]
}

fn prayer(from: Str, until: Str, people: Int) -> List<Line> {
  arrive(from, people) + leave(until, people)
}

fn midnight(day: Int) -> List<Line> { on(day, motion("00:00:00", "still")) }

test "an overflow is split where the hour changes, and the day after the last midnight isn't covered" {
  parts = [
    midnight(4),
    prayer("12:50:00", "13:05:00", 7),
    on(5, prayer("12:50:00", "13:05:00", 3)),
    midnight(6),
  ]
  expect report_of(3, parts, with_overview: true) == """
    From Mon 2027-01-04 00:00:00 UTC to Wed 2027-01-06 00:00:00 UTC
    Capacity: 3 people
    Above capacity: 1 of 2 gatherings, for 15m 00s in all. Highest likely peak: 7.

    Days of the week
    Day  Overflow days  Likely peak  Above capacity  Uncertain
    Mon         1 of 1            7         15m 00s          -
    Tue         0 of 1            -               -          -

    Worst hours
    Hour       Overflow days  Likely peak  Above capacity  Uncertain
    Mon 12:00         1 of 1            7          9m 30s          -
    Mon 13:00         1 of 1            7          5m 30s          -

    Room sizes
    Capacity  Overflow days  Gatherings above  Above capacity  Uncertain
    3                1 of 2                 1         15m 00s          -
    5                1 of 2                 1         14m 20s          -
    7                0 of 2                 0               -          -
    For at most one overflow day in twenty, the room must hold 7 people.

    Gatherings
    Began                         Lasted  Likely peak  Above capacity  Notes
    Mon 2027-01-04 12:50:10 UTC  15m 40s            7         15m 00s  overflow between 12:50:30 and 13:05:30
    Tue 2027-01-05 12:50:10 UTC  15m 00s            3               -

    Corrections
    None.

    Sensors
    The beams saw 10 entries, 10 exits and 0 turnbacks.
    The room was known to be empty 3 times.

    """
}

test "an overflow that passes midnight counts on both days" {
  parts = [
    motion("09:00:00", "still"),
    prayer("12:00:00", "12:10:00", 3),
    on(10, arrive("23:40:00", 4)),
    on(11, beams("00:30:00", leaves) + leave("01:00:00", 3) + motion("15:00:00", "still")),
  ]
  expect report_of(2, parts, with_overview: true) == """
    From Mon 2027-01-04 09:00:00 UTC to Mon 2027-01-11 15:00:00 UTC
    Capacity: 2 people
    Above capacity: 2 of 2 gatherings, for 1h 29m 20s in all. Highest likely peak: 4.
    No crossing was seen between Mon 2027-01-04 12:10:20 UTC and Sun 2027-01-10 23:40:00 UTC, so overflows may be missing.

    Days of the week
    Day  Overflow days  Likely peak  Above capacity  Uncertain
    Mon         2 of 2            4      1h 09m 40s          -
    Tue         0 of 1            -               -          -
    Wed         0 of 1            -               -          -
    Thu         0 of 1            -               -          -
    Fri         0 of 1            -               -          -
    Sat         0 of 1            -               -          -
    Sun         1 of 1            4         19m 40s          -

    Worst hours
    Hour       Overflow days  Likely peak  Above capacity  Uncertain
    Mon 00:00         1 of 1            4      1h 00m 00s          -
    Sun 23:00         1 of 1            4         19m 40s          -
    Mon 12:00         1 of 2            3          9m 40s          -

    Room sizes
    Capacity  Overflow days  Gatherings above  Above capacity  Uncertain
    2                3 of 8                 2      1h 29m 20s          -
    4                0 of 8                 0               -          -
    For at most one overflow day in twenty, the room must hold 4 people.

    Gatherings
    Began                            Lasted  Likely peak  Above capacity  Notes
    Mon 2027-01-04 12:00:10 UTC     10m 00s            3          9m 40s  overflow between 12:00:20 and 12:10:00
    Sun 2027-01-10 23:40:10 UTC  1h 20m 00s            4      1h 19m 40s  overflow between 23:40:20 and 01:00:00

    Corrections
    None.

    Sensors
    The beams saw 7 entries, 7 exits and 0 turnbacks.
    The room was known to be empty 3 times.

    """
}

test "uncertain gatherings are counted apart, and can call for a larger room" {
  parts = [
    midnight(4),
    arrive("12:00:00", 2) + beams("12:01:00", enters, pace: 700ms) + leave("12:20:00", 4),
    on(5, prayer("12:00:00", "12:40:00", 6) + beams("12:10:00", "Oo", pace: 90s)),
    on(6, arrive("12:00:00", 5) + still("12:00:45", "12:28:55") + leave("12:29:00", 5)),
    midnight(7),
  ]
  expect report_of(2, parts, with_overview: true) == """
    From Mon 2027-01-04 00:00:00 UTC to Thu 2027-01-07 00:00:00 UTC
    Capacity: 2 people
    Above capacity: 1 of 1 gathering, for 19m 10s in all. Highest likely peak: 4.
    Uncertain, so counted apart: 1 gathering, with 1 above capacity, for 40m 10s in all. Highest likely peak: 6.
    Counted as empty from Wed 2027-01-06 12:01:15 UTC, but 5 people may have been keeping still.

    Days of the week
    Day  Overflow days  Likely peak  Above capacity  Uncertain
    Mon         1 of 1            4         19m 10s          -
    Tue         0 of 1            -               -    40m 10s
    Wed         0 of 1            -               -          -

    Worst hours
    Hour       Overflow days  Likely peak  Above capacity  Uncertain
    Mon 12:00         1 of 1            4         19m 10s          -
    Tue 12:00         0 of 1            -               -    40m 10s

    Room sizes
    Capacity  Overflow days  Gatherings above  Above capacity  Uncertain
    2                1 of 3                 1         19m 10s    40m 10s
    4                0 of 3                 0               -    39m 30s
    For at most one overflow day in twenty, the room must hold 4 people.
    For at most one overflow day in twenty, counting uncertain gatherings, the room must hold 6 people.

    Gatherings
    Began                         Lasted  Likely peak  Above capacity  Notes
    Mon 2027-01-04 12:00:10 UTC  20m 10s            4         19m 10s  overflow between 12:01:00 and 12:20:10
    Tue 2027-01-05 12:00:10 UTC  40m 30s            6         40m 10s  overflow between 12:00:20 and 12:40:30; uncertain: doorway blocked

    Corrections
    When                             Change           The crossing seen then
    Mon 2027-01-04 12:01:00.000 UTC  added 1 entry    slow enough to be several people
    Wed 2027-01-06 12:00:00.000 UTC  removed 1 entry  looked clean
    Wed 2027-01-06 12:00:10.000 UTC  removed 1 entry  looked clean
    Wed 2027-01-06 12:00:20.000 UTC  removed 1 entry  looked clean
    Wed 2027-01-06 12:00:30.000 UTC  removed 1 entry  looked clean
    Wed 2027-01-06 12:00:40.000 UTC  removed 1 entry  looked clean
    Wed 2027-01-06 12:29:00.000 UTC  removed 1 exit   looked clean
    Wed 2027-01-06 12:29:10.000 UTC  removed 1 exit   looked clean
    Wed 2027-01-06 12:29:20.000 UTC  removed 1 exit   looked clean
    Wed 2027-01-06 12:29:30.000 UTC  removed 1 exit   looked clean
    Wed 2027-01-06 12:29:40.000 UTC  removed 1 exit   looked clean

    Sensors
    The beams saw 14 entries, 15 exits and 1 turnback.
    The doorway was blocked for 1m 30s from Tue 2027-01-05 12:08:30 UTC.
    The room was known to be empty 5 times.

    """
}

test "ten hours are ranked, and the rest are joined" {
  daily = prayer("06:00:00", "06:10:00", 2)
    + prayer("12:00:00", "12:10:00", 2)
    + prayer("18:00:00", "18:10:00", 2)
  parts = [
    midnight(9),
    on(9, daily + prayer("20:00:00", "20:20:00", 2)),
    on(10, daily + prayer("18:45:00", "18:50:00", 2) + beams("18:48:00", "Oo", pace: 1m)),
    on(11, daily + prayer("09:00:00", "09:05:00", 3)),
    on(11, prayer("21:00:00", "21:30:00", 4) + beams("21:10:00", "Oo", pace: 1m)),
    midnight(12),
  ]
  expect report_of(1, parts, with_overview: true) == """
    From Sat 2027-01-09 00:00:00 UTC to Tue 2027-01-12 00:00:00 UTC
    Capacity: 1 person
    Above capacity: 11 of 11 gatherings, for 1h 53m 20s in all. Highest likely peak: 3.
    Uncertain, so counted apart: 2 gatherings, with 2 above capacity, for 35m 00s in all. Highest likely peak: 4.

    Days of the week
    Day  Overflow days  Likely peak  Above capacity  Uncertain
    Mon         1 of 1            3         34m 30s    30m 10s
    Sat         1 of 1            2         49m 20s          -
    Sun         1 of 1            2         29m 30s     4m 50s

    Worst hours
    Hour       Overflow days  Likely peak  Above capacity  Uncertain
    Sat 20:00         1 of 1            2         19m 50s          -
    Sun 18:00         1 of 1            2          9m 50s     4m 50s
    Mon 06:00         1 of 1            2          9m 50s          -
    Mon 12:00         1 of 1            2          9m 50s          -
    Mon 18:00         1 of 1            2          9m 50s          -
    Sat 06:00         1 of 1            2          9m 50s          -
    Sat 12:00         1 of 1            2          9m 50s          -
    Sat 18:00         1 of 1            2          9m 50s          -
    Sun 06:00         1 of 1            2          9m 50s          -
    Sun 12:00         1 of 1            2          9m 50s          -
    Others                              3          5m 00s    30m 10s

    Room sizes
    Capacity  Overflow days  Gatherings above  Above capacity  Uncertain
    1                3 of 3                11      1h 53m 20s    35m 00s
    3                0 of 3                 0               -    29m 30s
    For at most one overflow day in twenty, the room must hold 3 people.
    For at most one overflow day in twenty, counting uncertain gatherings, the room must hold 4 people.

    Gatherings
    Began                         Lasted  Likely peak  Above capacity  Notes
    Sat 2027-01-09 06:00:10 UTC   9m 50s            2          9m 50s  overflow between 06:00:10 and 06:10:00
    Sat 2027-01-09 12:00:10 UTC   9m 50s            2          9m 50s  overflow between 12:00:10 and 12:10:00
    Sat 2027-01-09 18:00:10 UTC   9m 50s            2          9m 50s  overflow between 18:00:10 and 18:10:00
    Sat 2027-01-09 20:00:10 UTC  19m 50s            2         19m 50s  overflow between 20:00:10 and 20:20:00
    Sun 2027-01-10 06:00:10 UTC   9m 50s            2          9m 50s  overflow between 06:00:10 and 06:10:00
    Sun 2027-01-10 12:00:10 UTC   9m 50s            2          9m 50s  overflow between 12:00:10 and 12:10:00
    Sun 2027-01-10 18:00:10 UTC   9m 50s            2          9m 50s  overflow between 18:00:10 and 18:10:00
    Sun 2027-01-10 18:45:10 UTC   4m 50s            2          4m 50s  overflow between 18:45:10 and 18:50:00; uncertain: doorway blocked
    Mon 2027-01-11 06:00:10 UTC   9m 50s            2          9m 50s  overflow between 06:00:10 and 06:10:00
    Mon 2027-01-11 09:00:10 UTC   5m 00s            3          5m 00s  overflow between 09:00:10 and 09:05:10
    Mon 2027-01-11 12:00:10 UTC   9m 50s            2          9m 50s  overflow between 12:00:10 and 12:10:00
    Mon 2027-01-11 18:00:10 UTC   9m 50s            2          9m 50s  overflow between 18:00:10 and 18:10:00
    Mon 2027-01-11 21:00:10 UTC  30m 10s            4         30m 10s  overflow between 21:00:10 and 21:30:20; uncertain: doorway blocked

    Corrections
    None.

    Sensors
    The beams saw 29 entries, 29 exits and 2 turnbacks.
    The doorway was blocked for 1m 00s from Sun 2027-01-10 18:47:00 UTC.
    The doorway was blocked for 1m 00s from Mon 2027-01-11 21:09:00 UTC.
    The room was known to be empty 14 times.

    """
}

test "twenty days allow one overflow day" {
  parts = [
    midnight(4),
    on(8, prayer("12:20:00", "12:40:00", 12) + prayer("18:00:00", "18:10:00", 9)),
    on(15, prayer("12:20:00", "12:40:00", 7)),
    on(19, prayer("06:00:00", "06:10:00", 5)),
    midnight(24),
  ]
  expect report_of(4, parts, with_overview: true) == """
    From Mon 2027-01-04 00:00:00 UTC to Sun 2027-01-24 00:00:00 UTC
    Capacity: 4 people
    Above capacity: 4 of 4 gatherings, for 59m 30s in all. Highest likely peak: 12.
    No crossing was seen between Mon 2027-01-04 00:00:00 UTC and Fri 2027-01-08 12:20:00 UTC, so overflows may be missing.
    No crossing was seen between Fri 2027-01-08 18:11:20 UTC and Fri 2027-01-15 12:20:00 UTC, so overflows may be missing.
    No crossing was seen between Fri 2027-01-15 12:41:00 UTC and Tue 2027-01-19 06:00:00 UTC, so overflows may be missing.
    No crossing was seen between Tue 2027-01-19 06:10:40 UTC and Sun 2027-01-24 00:00:00 UTC, so overflows may be missing.

    Days of the week
    Day  Overflow days  Likely peak  Above capacity  Uncertain
    Mon         0 of 3            -               -          -
    Tue         1 of 3            5          9m 20s          -
    Wed         0 of 3            -               -          -
    Thu         0 of 3            -               -          -
    Fri         2 of 3           12         50m 10s          -
    Sat         0 of 3            -               -          -
    Sun         0 of 2            -               -          -

    Worst hours
    Hour       Overflow days  Likely peak  Above capacity  Uncertain
    Fri 12:00         2 of 3           12         40m 10s          -
    Fri 18:00         1 of 3            9         10m 00s          -
    Tue 06:00         1 of 3            5          9m 20s          -

    Room sizes
    Capacity  Overflow days  Gatherings above  Above capacity  Uncertain
    4               3 of 20                 4         59m 30s          -
    5               2 of 20                 3         49m 10s          -
    7               1 of 20                 2         28m 30s          -
    10              1 of 20                 1         18m 30s          -
    12              0 of 20                 0               -          -
    For at most one overflow day in twenty, the room must hold 7 people.

    Gatherings
    Began                         Lasted  Likely peak  Above capacity  Notes
    Fri 2027-01-08 12:20:10 UTC  21m 30s           12         20m 30s  overflow between 12:20:40 and 12:41:10
    Fri 2027-01-08 18:00:10 UTC  11m 00s            9         10m 00s  overflow between 18:00:40 and 18:10:40
    Fri 2027-01-15 12:20:10 UTC  20m 40s            7         19m 40s  overflow between 12:20:40 and 12:40:20
    Tue 2027-01-19 06:00:10 UTC  10m 20s            5          9m 20s  overflow between 06:00:40 and 06:10:00

    Corrections
    None.

    Sensors
    The beams saw 33 entries, 33 exits and 0 turnbacks.
    The room was known to be empty 5 times.

    """
}

test "each figure is rounded once, and a head count that lasts no time counts for no day" {
  parts = [
    motion("06:00:00", "still"),
    arrive("12:00:00", 6) + beams("12:10:00", leaves, 2),
    beams("12:20:00", enters, 2) + leave("12:30:00.500", 6),
    prayer("15:00:00", "15:10:00.500", 4),
    on(5, beams("12:05:00", enters) + beams("12:05:00", leaves, pace: 0s)),
    on(5, prayer("12:00:00", "12:10:00", 3) + motion("20:00:00", "still")),
  ]
  expect report_of(3, parts, min_people: 8, with_overview: true) == """
    From Mon 2027-01-04 06:00:00 UTC to Tue 2027-01-05 20:00:00 UTC
    Capacity: 3 people
    Above capacity: 3 of 3 gatherings, for 39m 21s in all. Highest likely peak: 6.

    Days of the week
    Day  Overflow days  Likely peak  Above capacity  Uncertain
    Mon         1 of 1            6         39m 21s          -
    Tue         0 of 1            -               -          -

    Worst hours
    Hour       Overflow days  Likely peak  Above capacity  Uncertain
    Mon 12:00         1 of 1            6         29m 50s          -
    Mon 15:00         1 of 1            4          9m 30s          -

    Room sizes
    Capacity  Overflow days  Gatherings above  Above capacity  Uncertain
    3                1 of 2                 3         39m 21s          -
    5                1 of 2                 1         19m 00s          -
    6                0 of 2                 0               -          -
    For at most one overflow day in twenty, the room must hold 6 people.

    Gatherings
    Began                         Lasted  Likely peak  Above capacity  Notes
    Mon 2027-01-04 12:00:30 UTC  29m 50s            6         29m 50s  overflow between 12:00:30 and 12:30:20
    Mon 2027-01-04 15:00:30 UTC   9m 30s            4          9m 30s  overflow between 15:00:30 and 15:10:00
    Tue 2027-01-05 12:05:00 UTC       0s            4              0s  overflow between 12:05:00 and 12:05:00

    Corrections
    None.

    Sensors
    The beams saw 16 entries, 16 exits and 0 turnbacks.
    The room was known to be empty 4 times.

    """
}

test "a log that ends with a crowd inside has only uncertain time" {
  parts = [
    still("10:00:00", "11:59:00"),
    beams("12:00:00", enters, 4),
    motion("12:30:00", "moving"),
  ]
  expect report_of(2, parts, with_overview: true) == """
    From Mon 2027-01-04 10:00:00 UTC to Mon 2027-01-04 12:30:00 UTC
    Capacity: 2 people
    Uncertain, so counted apart: 1 gathering, with 1 above capacity, for 29m 40s in all. Highest likely peak: 4.

    Days of the week
    Day  Overflow days  Likely peak  Above capacity  Uncertain
    Mon         0 of 1            -               -    29m 40s

    Worst hours
    Hour       Overflow days  Likely peak  Above capacity  Uncertain
    Mon 12:00         0 of 1            -               -    29m 40s

    Room sizes
    Capacity  Overflow days  Gatherings above  Above capacity  Uncertain
    2                0 of 1                 0               -    29m 40s
    For at most one overflow day in twenty, counting uncertain gatherings, the room must hold 4 people.

    Gatherings
    Began                         Lasted  Likely peak  Above capacity  Notes
    Mon 2027-01-04 12:00:10 UTC  29m 50s            4         29m 40s  overflow between 12:00:20 and 12:30:00; uncertain: not known empty after

    Corrections
    None.

    Sensors
    The beams saw 4 entries, 0 exits and 0 turnbacks.
    The room was known to be empty 1 time.

    """
}

test "a log of one line covers no day" {
  parts = [motion("12:00:00", "still")]
  expect report_of(12, parts, with_overview: true) == """
    From Mon 2027-01-04 12:00:00 UTC to Mon 2027-01-04 12:00:00 UTC
    Capacity: 12 people
    There were no gatherings.

    Days of the week
    None.

    Worst hours
    None.

    Room sizes
    Capacity  Overflow days  Gatherings above  Above capacity  Uncertain
    12               0 of 0                 0               -          -

    Gatherings
    None.

    Corrections
    None.

    Sensors
    The beams saw 0 entries, 0 exits and 0 turnbacks.
    The room was never known to be empty, so drift couldn't be corrected.

    """
}

test "a size takes a comma in the closing line, as in the summary, but not in the table" {
  printed = report_of(
    1000,
    [midnight(4), prayer("08:00:00", "12:00:00", 1200), midnight(5)],
    with_overview: true,
  )
  expect printed.contains("\n1000  ") and printed.contains("the room must hold 1,200 people.\n")
}
