// Whole reports, for what no one step decides. Each reason, warning and option has its own tests.
import ./log_lines { beams, enters, leaves, motion, on, report_of, still, still_until_evening }

test "a removed crossing counts as seen, and each kind of warning comes in turn" {
  parts = [
    motion("08:00:00", "still"),
    beams("12:00:00", enters, 5),
    beams("12:20:00", leaves, 5),
    on(5, motion("14:59:55", "moving") + beams("15:00:00", enters, 5)),
    on(5, still("15:02:00", "15:29:00") + beams("15:30:00", leaves, 5)),
    on(5, still_until_evening("15:30:45")),
  ]
  expect report_of(4, parts) == """
    From Mon 2027-01-04 08:00:00 UTC to Tue 2027-01-05 20:00:00 UTC
    Capacity: 4 people
    There were no gatherings.
    Counted as empty from Tue 2027-01-05 15:02:30 UTC, but 5 people may have been keeping still.
    10 crossings were added or removed between Mon 2027-01-04 12:00:00 UTC and Mon 2027-01-04 12:20:40 UTC, so a gathering may be wrong or missing.
    No crossing was seen between Mon 2027-01-04 12:20:40 UTC and Tue 2027-01-05 15:00:00 UTC, so overflows may be missing.

    Gatherings
    None.

    Corrections
    When                             Change           The crossing seen then
    Mon 2027-01-04 12:00:00.000 UTC  removed 1 entry  came while the room was known to be empty
    Mon 2027-01-04 12:00:10.000 UTC  removed 1 entry  came while the room was known to be empty
    Mon 2027-01-04 12:00:20.000 UTC  removed 1 entry  came while the room was known to be empty
    Mon 2027-01-04 12:00:30.000 UTC  removed 1 entry  came while the room was known to be empty
    Mon 2027-01-04 12:00:40.000 UTC  removed 1 entry  came while the room was known to be empty
    Mon 2027-01-04 12:20:00.000 UTC  removed 1 exit   came while the room was known to be empty
    Mon 2027-01-04 12:20:10.000 UTC  removed 1 exit   came while the room was known to be empty
    Mon 2027-01-04 12:20:20.000 UTC  removed 1 exit   came while the room was known to be empty
    Mon 2027-01-04 12:20:30.000 UTC  removed 1 exit   came while the room was known to be empty
    Mon 2027-01-04 12:20:40.000 UTC  removed 1 exit   came while the room was known to be empty
    Tue 2027-01-05 15:00:00.000 UTC  removed 1 entry  looked clean
    Tue 2027-01-05 15:00:10.000 UTC  removed 1 entry  looked clean
    Tue 2027-01-05 15:00:20.000 UTC  removed 1 entry  looked clean
    Tue 2027-01-05 15:00:30.000 UTC  removed 1 entry  looked clean
    Tue 2027-01-05 15:00:40.000 UTC  removed 1 entry  looked clean
    Tue 2027-01-05 15:30:00.000 UTC  removed 1 exit   looked clean
    Tue 2027-01-05 15:30:10.000 UTC  removed 1 exit   looked clean
    Tue 2027-01-05 15:30:20.000 UTC  removed 1 exit   looked clean
    Tue 2027-01-05 15:30:30.000 UTC  removed 1 exit   looked clean
    Tue 2027-01-05 15:30:40.000 UTC  removed 1 exit   looked clean

    Sensors
    The beams saw 10 entries, 10 exits and 0 turnbacks.
    The room was known to be empty 3 times.

    """
}

test "a correction says that its crossing wavered or was garbled" {
  parts = [
    still("10:00:00", "11:59:55"),
    beams("12:00:00", enters, 2),
    beams("12:01:00", "OIiIoi"),
    beams("12:20:00", leaves, 4),
    still("12:20:35", "14:59:55"),
    beams("15:00:00", enters, 3),
    beams("15:05:00", "IOOio"),
    beams("15:20:00", leaves, 3),
    motion("15:20:25", "still") + motion("18:00:00", "still"),
  ]
  expect report_of(3, parts) == """
    From Mon 2027-01-04 10:00:00 UTC to Mon 2027-01-04 18:00:00 UTC
    Capacity: 3 people
    Above capacity: 1 of 2 gatherings, for 19m 00s in all. Highest likely peak: 4.

    Gatherings
    Began                         Lasted  Likely peak  Above capacity  Notes
    Mon 2027-01-04 12:00:10 UTC  20m 10s            4         19m 00s  overflow between 12:01:00 and 12:20:00
    Mon 2027-01-04 15:00:10 UTC  20m 00s            3               -

    Corrections
    When                             Change          The crossing seen then
    Mon 2027-01-04 12:01:00.000 UTC  added 1 entry   went back and forth in the beams
    Mon 2027-01-04 15:05:00.000 UTC  removed 1 exit  beam signals missing or simultaneous

    Sensors
    The beams saw 6 entries, 8 exits and 0 turnbacks.
    Lines are missing: a beam repeated its state 1 time.
    The room was known to be empty 3 times.

    """
}

test "a brief overflow is shown, and so is one between a fleeting entry and a fleeting exit" {
  parts = [
    still("10:00:00", "11:59:55"),
    beams("12:00:00", enters, 2),
    beams("12:05:00", enters) + beams("12:05:00.700", leaves),
    beams("12:10:00", leaves, 2),
    still("12:10:15", "14:59:55"),
    beams("15:00:00", enters, 2),
    beams("15:02:00", enters, pace: 30ms) + beams("15:18:00", leaves, pace: 30ms),
    beams("15:20:00", leaves, 2),
    motion("15:20:15", "still") + motion("18:00:00", "still"),
  ]
  expect report_of(2, parts) == """
    From Mon 2027-01-04 10:00:00 UTC to Mon 2027-01-04 18:00:00 UTC
    Capacity: 2 people
    Above capacity: 2 of 2 gatherings, for 16m 00s in all. Highest likely peak: 3.

    Gatherings
    Began                         Lasted  Likely peak  Above capacity  Notes
    Mon 2027-01-04 12:00:10 UTC   9m 50s            3        under 1s  overflow between 12:05:00 and 12:05:00
    Mon 2027-01-04 15:00:10 UTC  19m 50s            3         16m 00s  overflow between 15:02:00 and 15:18:00

    Corrections
    None.

    Sensors
    The beams saw 6 entries, 6 exits and 0 turnbacks.
    The room was known to be empty 3 times.

    """
}
