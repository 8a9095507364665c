// Whole reports of the logs whose counts can't be trusted. All of the times are on one day, in UTC.
import ./log_lines { Line, beams, enters, leaves, motion, report_of, still }

fn empty_morning_and_evening() -> List<Line> {
  still("11:00:00", "12:00:00") + motion("18:00:00", "still") + motion("19:00:00", "still")
}

// Three people stay while 247 others come and go, which makes 500 crossings.
fn busy_noon() -> List<Line> {
  beams("12:00:10", enters, 3)
    + beams("12:01:00", enters, 247, apart: 20s)
    + beams("12:01:10", leaves, 247, apart: 20s)
    + beams("13:30:00", leaves, 3)
}

test "500 crossings are trusted, even with a turnback and a crossing in the empty room" {
  parts = [
    empty_morning_and_evening(),
    beams("11:30:00", enters),
    busy_noon(),
    beams("13:40:00", "OIio"),
  ]
  expect report_of(3, parts) == """
    From Mon 2027-01-04 11:00:00 UTC to Mon 2027-01-04 19:00:00 UTC
    Capacity: 3 people
    Above capacity: 1 of 1 gathering, for 41m 10s in all. Highest likely peak: 4.

    Gatherings
    Began                            Lasted  Likely peak  Above capacity  Notes
    Mon 2027-01-04 12:00:20 UTC  1h 29m 50s            4         41m 10s  overflow between 12:01:00 and 13:23:10

    Corrections
    When                             Change           The crossing seen then
    Mon 2027-01-04 11:30:00.000 UTC  removed 1 entry  came while the room was known to be empty

    Sensors
    The beams saw 251 entries, 250 exits and 1 turnback.
    The room was known to be empty 2 times.

    """
}

test "501 crossings make their own stretch's gatherings uncertain" {
  parts = [
    empty_morning_and_evening(),
    busy_noon(),
    beams("13:40:00", enters, pace: 30ms),
    still("14:00:00", "15:00:00"),
    beams("15:00:10", enters, 2),
    beams("15:10:00", leaves, 2),
  ]
  expect report_of(3, parts) == """
    From Mon 2027-01-04 11:00:00 UTC to Mon 2027-01-04 19:00:00 UTC
    Capacity: 3 people
    Above capacity: 0 of 1 gathering, for 0s in all. Highest likely peak: 2.
    Uncertain, so counted apart: 1 gathering, with 1 above capacity, for 41m 10s in all. Highest likely peak: 4.

    Gatherings
    Began                            Lasted  Likely peak  Above capacity  Notes
    Mon 2027-01-04 12:00:20 UTC  1h 29m 50s            4         41m 10s  overflow between 12:01:00 and 13:23:10; uncertain: over 500 crossings between empty times
    Mon 2027-01-04 15:00:20 UTC      9m 40s            2               -

    Corrections
    When                             Change           The crossing seen then
    Mon 2027-01-04 13:40:00.000 UTC  removed 1 entry  too quick for a person

    Sensors
    The beams saw 253 entries, 252 exits and 0 turnbacks.
    The room was known to be empty 3 times.

    """
}

test "a crowd that leaves in one unbroken line is uncertain" {
  parts = [
    empty_morning_and_evening(),
    beams("12:00:10", enters, 5),
    beams("12:20:00", leaves, pace: 30s),
  ]
  expect report_of(4, parts) == """
    From Mon 2027-01-04 11:00:00 UTC to Mon 2027-01-04 19:00:00 UTC
    Capacity: 4 people
    Uncertain, so counted apart: 1 gathering, with 1 above capacity, for 19m 10s in all. Highest likely peak: 5.

    Gatherings
    Began                         Lasted  Likely peak  Above capacity  Notes
    Mon 2027-01-04 12:00:20 UTC  19m 40s            5         19m 10s  overflow between 12:00:50 and 12:20:00; uncertain: doorway blocked

    Corrections
    When                             Change         The crossing seen then
    Mon 2027-01-04 12:20:00.000 UTC  added 4 exits  slow enough to be several people

    Sensors
    The beams saw 5 entries, 1 exit and 0 turnbacks.
    The doorway was blocked for 1m 30s from Mon 2027-01-04 12:18:30 UTC.
    The room was known to be empty 2 times.

    """
}

test "a blockage has to last a minute, and come within ten minutes" {
  parts = [
    empty_morning_and_evening(),
    beams("12:02:00", "Oo", pace: 1m),
    beams("12:11:50", enters, 3),
    beams("12:30:00", leaves, 3),
    beams("14:00:00", enters, 3),
    beams("14:10:00", "Oo", pace: 59s),
    beams("14:20:00", leaves, 3),
    beams("14:31:11", "Oo", pace: 1m),
  ]
  expect report_of(2, parts) == """
    From Mon 2027-01-04 11:00:00 UTC to Mon 2027-01-04 19:00:00 UTC
    Capacity: 2 people
    Above capacity: 1 of 1 gathering, for 19m 40s in all. Highest likely peak: 3.
    Uncertain, so counted apart: 1 gathering, with 1 above capacity, for 17m 50s in all. Highest likely peak: 3.

    Gatherings
    Began                         Lasted  Likely peak  Above capacity  Notes
    Mon 2027-01-04 12:12:00 UTC  18m 10s            3         17m 50s  overflow between 12:12:10 and 12:30:00; uncertain: doorway blocked
    Mon 2027-01-04 14:00:10 UTC  20m 00s            3         19m 40s  overflow between 14:00:20 and 14:20:00

    Corrections
    None.

    Sensors
    The beams saw 6 entries, 6 exits and 3 turnbacks.
    The doorway was blocked for 1m 00s from Mon 2027-01-04 12:01:00 UTC.
    The doorway was blocked for 1m 00s from Mon 2027-01-04 14:30:11 UTC.
    The room was known to be empty 2 times.

    """
}

// The gathering lasts from 12:00:20 to 12:20:10.
fn three_at_noon() -> List<Line> { beams("12:00:10", enters, 3) + beams("12:20:00", leaves, 3) }

test "a beam that never clears is a blockage" {
  parts = [empty_morning_and_evening(), three_at_noon(), beams("12:30:10", "O")]
  expect report_of(2, parts) == """
    From Mon 2027-01-04 11:00:00 UTC to Mon 2027-01-04 19:00:00 UTC
    Capacity: 2 people
    Uncertain, so counted apart: 1 gathering, with 1 above capacity, for 19m 30s in all. Highest likely peak: 3.

    Gatherings
    Began                         Lasted  Likely peak  Above capacity  Notes
    Mon 2027-01-04 12:00:20 UTC  19m 50s            3         19m 30s  overflow between 12:00:30 and 12:20:00; uncertain: doorway blocked

    Corrections
    None.

    Sensors
    The beams saw 3 entries, 3 exits and 0 turnbacks.
    Nothing is counted after Mon 2027-01-04 12:30:10 UTC: a beam never cleared.
    The room was known to be empty 2 times.

    """
}

test "a row gives only its first reason" {
  parts = [
    motion("12:00:00", "moving"),
    three_at_noon(),
    beams("12:10:00", "Oo", pace: 90s),
    motion("13:00:00", "still"),
    motion("14:00:00", "still"),
  ]
  expect report_of(2, parts) == """
    From Mon 2027-01-04 12:00:00 UTC to Mon 2027-01-04 14:00:00 UTC
    Capacity: 2 people
    Uncertain, so counted apart: 1 gathering, with 1 above capacity, for 19m 30s in all. Highest likely peak: 3.

    Gatherings
    Began                         Lasted  Likely peak  Above capacity  Notes
    Mon 2027-01-04 12:00:20 UTC  19m 50s            3         19m 30s  overflow between 12:00:30 and 12:20:00; uncertain: not known empty before

    Corrections
    None.

    Sensors
    The beams saw 3 entries, 3 exits and 1 turnback.
    The doorway was blocked for 1m 30s from Mon 2027-01-04 12:08:30 UTC.
    The room was known to be empty 1 time.

    """
}

test "a congregation that keeps still is pointed out" {
  parts = [
    empty_morning_and_evening(),
    beams("12:00:10", enters, 15),
    still("12:05:00", "12:28:00"),
    beams("12:29:00", leaves, 15),
  ]
  expect report_of(12, parts) == """
    From Mon 2027-01-04 11:00:00 UTC to Mon 2027-01-04 19:00:00 UTC
    Capacity: 12 people
    There were no gatherings.
    Counted as empty from Mon 2027-01-04 12:05:30 UTC, but 15 people may have been keeping still.
    15 crossings were added or removed between Mon 2027-01-04 12:00:10 UTC and Mon 2027-01-04 12:02:30 UTC, so a gathering may be wrong or missing.
    15 crossings were added or removed between Mon 2027-01-04 12:29:00 UTC and Mon 2027-01-04 12:31:20 UTC, so a gathering may be wrong or missing.

    Gatherings
    None.

    Corrections
    When                             Change           The crossing seen then
    Mon 2027-01-04 12:00:10.000 UTC  removed 1 entry  looked clean
    Mon 2027-01-04 12:00:20.000 UTC  removed 1 entry  looked clean
    Mon 2027-01-04 12:00:30.000 UTC  removed 1 entry  looked clean
    Mon 2027-01-04 12:00:40.000 UTC  removed 1 entry  looked clean
    Mon 2027-01-04 12:00:50.000 UTC  removed 1 entry  looked clean
    Mon 2027-01-04 12:01:00.000 UTC  removed 1 entry  looked clean
    Mon 2027-01-04 12:01:10.000 UTC  removed 1 entry  looked clean
    Mon 2027-01-04 12:01:20.000 UTC  removed 1 entry  looked clean
    Mon 2027-01-04 12:01:30.000 UTC  removed 1 entry  looked clean
    Mon 2027-01-04 12:01:40.000 UTC  removed 1 entry  looked clean
    Mon 2027-01-04 12:01:50.000 UTC  removed 1 entry  looked clean
    Mon 2027-01-04 12:02:00.000 UTC  removed 1 entry  looked clean
    Mon 2027-01-04 12:02:10.000 UTC  removed 1 entry  looked clean
    Mon 2027-01-04 12:02:20.000 UTC  removed 1 entry  looked clean
    Mon 2027-01-04 12:02:30.000 UTC  removed 1 entry  looked clean
    Mon 2027-01-04 12:29:00.000 UTC  removed 1 exit   looked clean
    Mon 2027-01-04 12:29:10.000 UTC  removed 1 exit   looked clean
    Mon 2027-01-04 12:29:20.000 UTC  removed 1 exit   looked clean
    Mon 2027-01-04 12:29:30.000 UTC  removed 1 exit   looked clean
    Mon 2027-01-04 12:29:40.000 UTC  removed 1 exit   looked clean
    Mon 2027-01-04 12:29:50.000 UTC  removed 1 exit   looked clean
    Mon 2027-01-04 12:30:00.000 UTC  removed 1 exit   looked clean
    Mon 2027-01-04 12:30:10.000 UTC  removed 1 exit   looked clean
    Mon 2027-01-04 12:30:20.000 UTC  removed 1 exit   looked clean
    Mon 2027-01-04 12:30:30.000 UTC  removed 1 exit   looked clean
    Mon 2027-01-04 12:30:40.000 UTC  removed 1 exit   looked clean
    Mon 2027-01-04 12:30:50.000 UTC  removed 1 exit   looked clean
    Mon 2027-01-04 12:31:00.000 UTC  removed 1 exit   looked clean
    Mon 2027-01-04 12:31:10.000 UTC  removed 1 exit   looked clean
    Mon 2027-01-04 12:31:20.000 UTC  removed 1 exit   looked clean

    Sensors
    The beams saw 15 entries, 15 exits and 0 turnbacks.
    The room was known to be empty 3 times.

    """
}

test "it takes five people each way, and empty times with no crossing between them are one" {
  parts = [
    empty_morning_and_evening(),
    beams("12:00:10", enters, 6),
    still("12:05:00", "12:28:00"),
    still("12:29:00", "12:50:00"),
    beams("12:51:00", leaves, 5),
    still("13:00:00", "14:00:00"),
    beams("14:00:10", enters, 4),
    still("14:05:00", "14:28:00"),
    beams("14:29:00", leaves, 5),
    still("15:00:00", "16:00:00"),
    beams("16:00:10", enters, 3),
    beams("16:20:00", leaves, 3),
  ]
  expect report_of(2, parts) == """
    From Mon 2027-01-04 11:00:00 UTC to Mon 2027-01-04 19:00:00 UTC
    Capacity: 2 people
    Above capacity: 1 of 1 gathering, for 19m 30s in all. Highest likely peak: 3.
    Counted as empty from Mon 2027-01-04 12:05:30 UTC, but 5 people may have been keeping still.

    Gatherings
    Began                         Lasted  Likely peak  Above capacity  Notes
    Mon 2027-01-04 16:00:20 UTC  19m 50s            3         19m 30s  overflow between 16:00:30 and 16:20:00

    Corrections
    When                             Change           The crossing seen then
    Mon 2027-01-04 12:00:10.000 UTC  removed 1 entry  looked clean
    Mon 2027-01-04 12:00:20.000 UTC  removed 1 entry  looked clean
    Mon 2027-01-04 12:00:30.000 UTC  removed 1 entry  looked clean
    Mon 2027-01-04 12:00:40.000 UTC  removed 1 entry  looked clean
    Mon 2027-01-04 12:00:50.000 UTC  removed 1 entry  looked clean
    Mon 2027-01-04 12:01:00.000 UTC  removed 1 entry  looked clean
    Mon 2027-01-04 12:51:00.000 UTC  removed 1 exit   looked clean
    Mon 2027-01-04 12:51:10.000 UTC  removed 1 exit   looked clean
    Mon 2027-01-04 12:51:20.000 UTC  removed 1 exit   looked clean
    Mon 2027-01-04 12:51:30.000 UTC  removed 1 exit   looked clean
    Mon 2027-01-04 12:51:40.000 UTC  removed 1 exit   looked clean
    Mon 2027-01-04 14:00:10.000 UTC  removed 1 entry  looked clean
    Mon 2027-01-04 14:00:20.000 UTC  removed 1 entry  looked clean
    Mon 2027-01-04 14:00:30.000 UTC  removed 1 entry  looked clean
    Mon 2027-01-04 14:00:40.000 UTC  removed 1 entry  looked clean
    Mon 2027-01-04 14:29:00.000 UTC  removed 1 exit   looked clean
    Mon 2027-01-04 14:29:10.000 UTC  removed 1 exit   looked clean
    Mon 2027-01-04 14:29:20.000 UTC  removed 1 exit   looked clean
    Mon 2027-01-04 14:29:30.000 UTC  removed 1 exit   looked clean
    Mon 2027-01-04 14:29:40.000 UTC  removed 1 exit   looked clean

    Sensors
    The beams saw 13 entries, 13 exits and 0 turnbacks.
    The room was known to be empty 7 times.

    """
}
