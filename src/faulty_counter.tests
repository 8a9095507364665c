// Reports of the logs that a faulty counter writes, in UTC.
import ./log_lines { Line, beams, enters, leaves, motion, on, report_of, still }

fn still_until_evening(from: Str) -> List<Line> {
  motion(from, "still") + motion("20:00:00", "still")
}

test "nine corrections are trusted, but not the ten exits that a power cut hid" {
  parts = [
    still("08:00:00", "08:59:53"),
    beams("09:00:00", enters, 9, pace: 700ms),
    beams("09:20:00", leaves, 18),
    still("09:22:55", "11:59:55"),
    beams("12:00:00", enters, 10),
    beams("12:45:00", enters, 10),
    beams("13:05:00", leaves, 10),
    still_until_evening("13:06:35"),
  ]
  expect report_of(12, parts, with_overview: true) == """
    From Mon 2027-01-04 08:00:00 UTC to Mon 2027-01-04 20:00:00 UTC
    Capacity: 12 people
    Above capacity: 1 of 1 gathering, for 19m 50s in all. Highest likely peak: 18.
    Uncertain, so counted apart: 1 gathering, with 1 above capacity, for 20m 10s in all. Highest likely peak: 20.
    10 crossings were added or removed between Mon 2027-01-04 12:00:00 UTC and Mon 2027-01-04 13:06:30 UTC, so a gathering may be wrong or missing.

    Days of the week
    Day  Overflow days  Likely peak  Above capacity  Uncertain
    Mon         1 of 1           18         19m 50s    20m 10s

    Worst hours
    Hour       Overflow days  Likely peak  Above capacity  Uncertain
    Mon 09:00         1 of 1           18         19m 50s          -
    Mon 12:00         0 of 1            -               -    14m 40s
    Mon 13:00         0 of 1            -               -     5m 30s

    Room sizes
    Capacity  Overflow days  Gatherings above  Above capacity  Uncertain
    12               1 of 1                 1         19m 50s    20m 10s
    15               1 of 1                 1         19m 10s    19m 30s
    18               0 of 1                 0               -    18m 40s
    For at most one overflow day in twenty, the room must hold 18 people.
    For at most one overflow day in twenty, counting uncertain gatherings, the room must hold 20 people.

    Gatherings
    Began                            Lasted  Likely peak  Above capacity  Notes
    Mon 2027-01-04 09:00:00 UTC     22m 40s           18         19m 50s  overflow between 09:01:00 and 09:20:50
    Mon 2027-01-04 12:00:10 UTC  1h 06m 20s           20         20m 10s  overflow between 12:45:20 and 13:05:30; uncertain: 10 or more crossings added or removed

    Corrections
    When                             Change         The crossing seen then
    Mon 2027-01-04 09:00:00.000 UTC  added 1 entry  slow enough to be several people
    Mon 2027-01-04 09:00:10.000 UTC  added 1 entry  slow enough to be several people
    Mon 2027-01-04 09:00:20.000 UTC  added 1 entry  slow enough to be several people
    Mon 2027-01-04 09:00:30.000 UTC  added 1 entry  slow enough to be several people
    Mon 2027-01-04 09:00:40.000 UTC  added 1 entry  slow enough to be several people
    Mon 2027-01-04 09:00:50.000 UTC  added 1 entry  slow enough to be several people
    Mon 2027-01-04 09:01:00.000 UTC  added 1 entry  slow enough to be several people
    Mon 2027-01-04 09:01:10.000 UTC  added 1 entry  slow enough to be several people
    Mon 2027-01-04 09:01:20.000 UTC  added 1 entry  slow enough to be several people
    Mon 2027-01-04 13:05:00.000 UTC  added 1 exit   looked clean
    Mon 2027-01-04 13:05:10.000 UTC  added 1 exit   looked clean
    Mon 2027-01-04 13:05:20.000 UTC  added 1 exit   looked clean
    Mon 2027-01-04 13:05:30.000 UTC  added 1 exit   looked clean
    Mon 2027-01-04 13:05:40.000 UTC  added 1 exit   looked clean
    Mon 2027-01-04 13:05:50.000 UTC  added 1 exit   looked clean
    Mon 2027-01-04 13:06:00.000 UTC  added 1 exit   looked clean
    Mon 2027-01-04 13:06:10.000 UTC  added 1 exit   looked clean
    Mon 2027-01-04 13:06:20.000 UTC  added 1 exit   looked clean
    Mon 2027-01-04 13:06:30.000 UTC  added 1 exit   looked clean

    Sensors
    The beams saw 29 entries, 28 exits and 0 turnbacks.
    The room was known to be empty 3 times.

    """
}

test "additions and removals count together, against the whole stretch, as its last reason" {
  parts = [
    still("08:00:00", "11:59:53"),
    beams("12:00:00", enters, 4, pace: 700ms),
    beams("12:06:00", "Oo", pace: 1m),
    beams("12:10:00", leaves, 12),
    beams("12:40:00", enters, 7),
    beams("12:45:00", enters, 2, pace: 30ms),
    beams("13:00:00", leaves, 7),
    still_until_evening("13:01:05"),
  ]
  expect report_of(6, parts) == """
    From Mon 2027-01-04 08:00:00 UTC to Mon 2027-01-04 20:00:00 UTC
    Capacity: 6 people
    Uncertain, so counted apart: 2 gatherings, with 2 above capacity, for 29m 30s in all. Highest likely peak: 12.
    10 crossings were added or removed between Mon 2027-01-04 12:00:00 UTC and Mon 2027-01-04 13:01:00 UTC, so a gathering may be wrong or missing.

    Gatherings
    Began                         Lasted  Likely peak  Above capacity  Notes
    Mon 2027-01-04 12:00:00 UTC  11m 40s           12         10m 30s  overflow between 12:00:20 and 12:10:50; uncertain: doorway blocked
    Mon 2027-01-04 12:40:10 UTC  20m 40s            7         19m 00s  overflow between 12:41:00 and 13:00:00; uncertain: 10 or more crossings added or removed

    Corrections
    When                             Change           The crossing seen then
    Mon 2027-01-04 12:00:00.000 UTC  added 2 entries  slow enough to be several people
    Mon 2027-01-04 12:00:10.000 UTC  added 2 entries  slow enough to be several people
    Mon 2027-01-04 12:00:20.000 UTC  added 2 entries  slow enough to be several people
    Mon 2027-01-04 12:00:30.000 UTC  added 2 entries  slow enough to be several people
    Mon 2027-01-04 12:45:00.000 UTC  removed 1 entry  too quick for a person
    Mon 2027-01-04 12:45:10.000 UTC  removed 1 entry  too quick for a person

    Sensors
    The beams saw 13 entries, 19 exits and 1 turnback.
    The doorway was blocked for 1m 00s from Mon 2027-01-04 12:05:00 UTC.
    The room was known to be empty 2 times.

    """
}

test "a gathering that left past a suitcase is pointed out, though it vanished" {
  parts = [
    still("08:00:00", "11:59:55"),
    beams("12:00:00", enters, 15),
    beams("12:25:00", "Oo", pace: 6m),
    still("12:25:05", "17:59:55"),
    beams("18:00:00", enters, 2),
    beams("18:01:00", enters, pace: 700ms),
    beams("18:20:00", leaves, 4),
    still_until_evening("18:20:35"),
  ]
  expect report_of(12, parts, by_gathering: true) == """
    From Mon 2027-01-04 08:00:00 UTC to Mon 2027-01-04 20:00:00 UTC
    Capacity: 12 people
    Above capacity: 0 of 1 gathering, for 0s in all. Highest likely peak: 4.
    15 crossings were added or removed between Mon 2027-01-04 12:00:00 UTC and Mon 2027-01-04 12:02:20 UTC, so a gathering may be wrong or missing.

    Gatherings
    Began                         Lasted  Likely peak  Above capacity  Notes
    Mon 2027-01-04 18:00:10 UTC  20m 10s            4               -
      Mon 2027-01-04 18:01:00.000 UTC  added 1 entry: slow enough to be several people

    Corrections
    When                             Change           The crossing seen then
    Mon 2027-01-04 12:00:00.000 UTC  removed 1 entry  looked clean
    Mon 2027-01-04 12:00:10.000 UTC  removed 1 entry  looked clean
    Mon 2027-01-04 12:00:20.000 UTC  removed 1 entry  looked clean
    Mon 2027-01-04 12:00:30.000 UTC  removed 1 entry  looked clean
    Mon 2027-01-04 12:00:40.000 UTC  removed 1 entry  looked clean
    Mon 2027-01-04 12:00:50.000 UTC  removed 1 entry  looked clean
    Mon 2027-01-04 12:01:00.000 UTC  removed 1 entry  looked clean
    Mon 2027-01-04 12:01:10.000 UTC  removed 1 entry  looked clean
    Mon 2027-01-04 12:01:20.000 UTC  removed 1 entry  looked clean
    Mon 2027-01-04 12:01:30.000 UTC  removed 1 entry  looked clean
    Mon 2027-01-04 12:01:40.000 UTC  removed 1 entry  looked clean
    Mon 2027-01-04 12:01:50.000 UTC  removed 1 entry  looked clean
    Mon 2027-01-04 12:02:00.000 UTC  removed 1 entry  looked clean
    Mon 2027-01-04 12:02:10.000 UTC  removed 1 entry  looked clean
    Mon 2027-01-04 12:02:20.000 UTC  removed 1 entry  looked clean

    Sensors
    The beams saw 18 entries, 4 exits and 1 turnback.
    The doorway was blocked for 6m 00s from Mon 2027-01-04 12:19:00 UTC.
    The room was known to be empty 3 times.

    """
}

// Returns the lines after the period and the capacity.
fn findings(printed: Str) -> List<Str> { copy printed.cut_text("\n\n").0.lines()[2..] }

test "a motion sensor that sticks at still is pointed out, with a comma in the number" {
  parts = [
    still("08:00:00", "20:00:00"),
    beams("12:00:00", enters, 600),
    beams("14:00:00", leaves, 600),
  ]
  expect findings(report_of(12, parts)) == [
    "There were no gatherings.",
    "1,200 crossings were added or removed between Mon 2027-01-04 12:00:00 UTC and Mon 2027-01-04 15:39:50 UTC, so a gathering may be wrong or missing.",
  ]
}

test "two sittings in a row that keep still are pointed out" {
  parts = [
    still("08:00:00", "11:59:55"),
    beams("12:00:00", enters, 15),
    still("12:05:00", "12:28:00"),
    beams("12:29:00", leaves, 15),
    beams("12:35:00", enters, 15),
    still("12:40:00", "13:03:00"),
    beams("13:04:00", leaves, 15),
    still_until_evening("13:07:00"),
  ]
  expect findings(report_of(12, parts)) == [
    "There were no gatherings.",
    "15 crossings were added or removed between Mon 2027-01-04 12:00:00 UTC and Mon 2027-01-04 12:02:20 UTC, so a gathering may be wrong or missing.",
    "30 crossings were added or removed between Mon 2027-01-04 12:29:00 UTC and Mon 2027-01-04 12:37:20 UTC, so a gathering may be wrong or missing.",
    "15 crossings were added or removed between Mon 2027-01-04 13:04:00 UTC and Mon 2027-01-04 13:06:20 UTC, so a gathering may be wrong or missing.",
  ]
}

test "a lull or a blockage counts against a gathering while two or more stay on" {
  parts = [
    still("05:00:00", "05:59:55"),
    beams("06:00:00", enters, 2),
    beams("08:00:00", enters, 4),
    beams("08:20:00", leaves, 6),
    still("08:20:55", "11:59:55"),
    beams("12:00:00", enters, 6),
    beams("12:10:00", leaves, 4),
    beams("12:40:00", "Oo", pace: 2m),
    beams("12:45:00", leaves, 2),
    still("12:45:15", "17:59:55"),
    beams("18:00:00", enters),
    beams("20:00:00", enters, 5),
    beams("20:20:00", leaves, 6),
    motion("20:20:55", "still") + motion("22:00:00", "still"),
  ]
  expect report_of(5, parts, min_people: 5) == """
    From Mon 2027-01-04 05:00:00 UTC to Mon 2027-01-04 22:00:00 UTC
    Capacity: 5 people
    Above capacity: 1 of 1 gathering, for 19m 20s in all. Highest likely peak: 6.
    Uncertain, so counted apart: 2 gatherings, with 2 above capacity, for 28m 40s in all. Highest likely peak: 6.

    Gatherings
    Began                         Lasted  Likely peak  Above capacity  Notes
    Mon 2027-01-04 08:00:20 UTC  19m 50s            6         19m 30s  overflow between 08:00:30 and 08:20:00; uncertain: no crossing for over an hour
    Mon 2027-01-04 12:00:40 UTC   9m 30s            6          9m 10s  overflow between 12:00:50 and 12:10:00; uncertain: doorway blocked
    Mon 2027-01-04 20:00:30 UTC  19m 40s            6         19m 20s  overflow between 20:00:40 and 20:20:00

    Corrections
    None.

    Sensors
    The beams saw 18 entries, 18 exits and 1 turnback.
    The doorway was blocked for 2m 00s from Mon 2027-01-04 12:38:00 UTC.
    The room was known to be empty 4 times.

    """
}

test "raising --min-people doesn't make a false overflow trusted" {
  parts = [
    still("08:00:00", "11:59:55"),
    beams("12:00:00", enters, 4),
    beams("15:00:00", enters, 10),
    beams("15:20:00", leaves, 10),
    still_until_evening("15:21:35"),
  ]
  printed = report_of(12, parts, min_people: each(2, 5, 99))
  expect findings(printed).size == 1
  expect findings(printed)[0].starts_with("Uncertain, so counted apart: 1 gathering, with 1 above")
  expect printed.contains("; uncertain: no crossing for over an hour\n")
}

test "a day without a crossing isn't pointed out, but any more is, whatever the turnbacks" {
  parts = [
    motion("11:00:00", "still"),
    on(5, motion("11:59:55", "moving") + beams("12:00:00", enters, 3)),
    on(5, beams("12:10:00", leaves, 3) + motion("12:10:25", "still")),
    on(6, motion("12:10:15", "moving") + beams("12:10:20", enters, 3)),
    on(6, beams("12:20:00", leaves, 3) + motion("12:20:25", "still")),
    on(7, motion("11:59:55", "moving") + beams("11:59:59.800", "Oo", 3, pace: 400ms)),
    on(7, beams("12:10:00", "Oo", 3, pace: 400ms) + motion("12:10:25", "still")),
    on(8, motion("00:00:00", "still")),
  ]
  expect report_of(2, parts, with_overview: true) == """
    From Mon 2027-01-04 11:00:00 UTC to Fri 2027-01-08 00:00:00 UTC
    Capacity: 2 people
    Above capacity: 2 of 2 gatherings, for 19m 00s in all. Highest likely peak: 3.
    No crossing was seen between Mon 2027-01-04 11:00:00 UTC and Tue 2027-01-05 12:00:00 UTC, so overflows may be missing.
    No crossing was seen between Wed 2027-01-06 12:20:20 UTC and Fri 2027-01-08 00:00:00 UTC, so overflows may be missing.

    Days of the week
    Day  Overflow days  Likely peak  Above capacity  Uncertain
    Mon         0 of 1            -               -          -
    Tue         1 of 1            3          9m 40s          -
    Wed         1 of 1            3          9m 20s          -
    Thu         0 of 1            -               -          -

    Worst hours
    Hour       Overflow days  Likely peak  Above capacity  Uncertain
    Tue 12:00         1 of 1            3          9m 40s          -
    Wed 12:00         1 of 1            3          9m 20s          -

    Room sizes
    Capacity  Overflow days  Gatherings above  Above capacity  Uncertain
    2                2 of 4                 2         19m 00s          -
    3                0 of 4                 0               -          -
    For at most one overflow day in twenty, the room must hold 3 people.

    Gatherings
    Began                         Lasted  Likely peak  Above capacity  Notes
    Tue 2027-01-05 12:00:10 UTC  10m 00s            3          9m 40s  overflow between 12:00:20 and 12:10:00
    Wed 2027-01-06 12:10:30 UTC   9m 40s            3          9m 20s  overflow between 12:10:40 and 12:20:00

    Corrections
    None.

    Sensors
    The beams saw 6 entries, 6 exits and 6 turnbacks.
    The room was known to be empty 4 times.

    """
}

test "a removed crossing counts as seen, and each kind of warning comes in turn" {
  parts = [
    motion("08:00:00", "still"),
    beams("12:00:00", enters, 5),
    beams("12:20:00", leaves, 5),
    on(5, motion("14:59:55", "moving") + beams("15:00:00", enters, 5)),
    on(5, still("15:02:00", "15:29:00") + beams("15:30:00", leaves, 5)),
    on(5, still_until_evening("15:30:45")),
  ]
  expect report_of(4, parts) == """
    From Mon 2027-01-04 08:00:00 UTC to Tue 2027-01-05 20:00:00 UTC
    Capacity: 4 people
    There were no gatherings.
    Counted as empty from Tue 2027-01-05 15:02:30 UTC, but 5 people may have been keeping still.
    10 crossings were added or removed between Mon 2027-01-04 12:00:00 UTC and Mon 2027-01-04 12:20:40 UTC, so a gathering may be wrong or missing.
    No crossing was seen between Mon 2027-01-04 12:20:40 UTC and Tue 2027-01-05 15:00:00 UTC, so overflows may be missing.

    Gatherings
    None.

    Corrections
    When                             Change           The crossing seen then
    Mon 2027-01-04 12:00:00.000 UTC  removed 1 entry  came while the room was known to be empty
    Mon 2027-01-04 12:00:10.000 UTC  removed 1 entry  came while the room was known to be empty
    Mon 2027-01-04 12:00:20.000 UTC  removed 1 entry  came while the room was known to be empty
    Mon 2027-01-04 12:00:30.000 UTC  removed 1 entry  came while the room was known to be empty
    Mon 2027-01-04 12:00:40.000 UTC  removed 1 entry  came while the room was known to be empty
    Mon 2027-01-04 12:20:00.000 UTC  removed 1 exit   came while the room was known to be empty
    Mon 2027-01-04 12:20:10.000 UTC  removed 1 exit   came while the room was known to be empty
    Mon 2027-01-04 12:20:20.000 UTC  removed 1 exit   came while the room was known to be empty
    Mon 2027-01-04 12:20:30.000 UTC  removed 1 exit   came while the room was known to be empty
    Mon 2027-01-04 12:20:40.000 UTC  removed 1 exit   came while the room was known to be empty
    Tue 2027-01-05 15:00:00.000 UTC  removed 1 entry  looked clean
    Tue 2027-01-05 15:00:10.000 UTC  removed 1 entry  looked clean
    Tue 2027-01-05 15:00:20.000 UTC  removed 1 entry  looked clean
    Tue 2027-01-05 15:00:30.000 UTC  removed 1 entry  looked clean
    Tue 2027-01-05 15:00:40.000 UTC  removed 1 entry  looked clean
    Tue 2027-01-05 15:30:00.000 UTC  removed 1 exit   looked clean
    Tue 2027-01-05 15:30:10.000 UTC  removed 1 exit   looked clean
    Tue 2027-01-05 15:30:20.000 UTC  removed 1 exit   looked clean
    Tue 2027-01-05 15:30:30.000 UTC  removed 1 exit   looked clean
    Tue 2027-01-05 15:30:40.000 UTC  removed 1 exit   looked clean

    Sensors
    The beams saw 10 entries, 10 exits and 0 turnbacks.
    The room was known to be empty 3 times.

    """
}

test "a first line from a clock that wasn't set is pointed out" {
  unset: List<Line> = [(Moment.epoch(), "motion still")]
  expect findings(report_of(12, [unset, beams("12:00:00", enters)])) == [
    "There were no gatherings.",
    "No crossing was seen between Thu 1970-01-01 00:00:00 UTC and Mon 2027-01-04 12:00:00 UTC, so overflows may be missing.",
  ]
}

test "a log with no crossing is pointed out once it's longer than a day" {
  start = motion("12:00:00", "still")
  expect findings(report_of(12, [start, on(5, start)])) == ["There were no gatherings."]
  expect findings(report_of(12, [start, on(5, motion("12:00:00.000001", "still"))])) == [
    "There were no gatherings.",
    "No crossing was seen between Mon 2027-01-04 12:00:00 UTC and Tue 2027-01-05 12:00:00 UTC, so overflows may be missing.",
  ]
}

fn twice(lines: [Line]) -> List<Line> { lines.flat_map(line => List.filled(2, line)) }

// The third entry is slow, and is taken for two people.
fn four_at_noon() -> List<Line> {
  still("10:00:00", "11:59:55")
    + beams("12:00:00", enters, 2)
    + beams("12:01:00", enters, pace: 700ms)
    + beams("12:20:00", leaves, 4)
    + motion("12:20:35", "still")
}

test "lines that are logged twice are ignored, but a repeat at another time isn't" {
  parts = [
    twice(four_at_noon() + motion("14:59:55", "moving") + beams("15:00:00", enters, 2)),
    twice(beams("15:02:00", "O") + beams("15:02:01", enters)),
    twice(beams("15:10:00", leaves, 3) + motion("15:10:25", "still") + motion("16:00:00", "still")),
  ]
  expect report_of(3, parts) == """
    From Mon 2027-01-04 10:00:00 UTC to Mon 2027-01-04 16:00:00 UTC
    Capacity: 3 people
    Above capacity: 1 of 2 gatherings, for 19m 00s in all. Highest likely peak: 4.

    Gatherings
    Began                         Lasted  Likely peak  Above capacity  Notes
    Mon 2027-01-04 12:00:10 UTC  20m 10s            4         19m 00s  overflow between 12:01:00 and 12:20:00
    Mon 2027-01-04 15:00:10 UTC  10m 00s            3               -

    Corrections
    When                             Change         The crossing seen then
    Mon 2027-01-04 12:01:00.000 UTC  added 1 entry  slow enough to be several people

    Sensors
    The beams saw 6 entries, 7 exits and 0 turnbacks.
    Lines are missing: a beam repeated its state 1 time.
    The room was known to be empty 3 times.

    """
}

test "a line that's logged twice is ignored with another sensor's line between" {
  moving = motion("12:01:00", "moving")
  parts = [moving, four_at_noon(), moving, four_at_noon(), twice(motion("14:00:00", "still"))]
  expect report_of(3, parts) == """
    From Mon 2027-01-04 10:00:00 UTC to Mon 2027-01-04 14:00:00 UTC
    Capacity: 3 people
    Above capacity: 1 of 1 gathering, for 19m 00s in all. Highest likely peak: 4.

    Gatherings
    Began                         Lasted  Likely peak  Above capacity  Notes
    Mon 2027-01-04 12:00:10 UTC  20m 10s            4         19m 00s  overflow between 12:01:00 and 12:20:00

    Corrections
    When                             Change         The crossing seen then
    Mon 2027-01-04 12:01:00.000 UTC  added 1 entry  slow enough to be several people

    Sensors
    The beams saw 3 entries, 4 exits and 0 turnbacks.
    The room was known to be empty 2 times.

    """
}
