// The warning that people may have been keeping still.
import ./fixtures { crossings_at, span }
import ./log_lines { beams, empty_morning_and_evening, enters, leaves, report_of, still }

test "a congregation that keeps still is pointed out" {
  parts = [
    empty_morning_and_evening(),
    beams("12:00:10", enters, 15),
    still("12:05:00", "12:28:00"),
    beams("12:29:00", leaves, 15),
  ]
  expect report_of(12, parts) == """
    From Mon 2027-01-04 11:00:00 UTC to Mon 2027-01-04 19:00:00 UTC
    Capacity: 12 people
    There were no gatherings.
    Counted as empty from Mon 2027-01-04 12:05:30 UTC, but 15 people may have been keeping still.
    15 crossings were added or removed between Mon 2027-01-04 12:00:10 UTC and Mon 2027-01-04 12:02:30 UTC, so a gathering may be wrong or missing.
    15 crossings were added or removed between Mon 2027-01-04 12:29:00 UTC and Mon 2027-01-04 12:31:20 UTC, so a gathering may be wrong or missing.

    Gatherings
    None.

    Corrections
    When                             Change           The crossing seen then
    Mon 2027-01-04 12:00:10.000 UTC  removed 1 entry  looked clean
    Mon 2027-01-04 12:00:20.000 UTC  removed 1 entry  looked clean
    Mon 2027-01-04 12:00:30.000 UTC  removed 1 entry  looked clean
    Mon 2027-01-04 12:00:40.000 UTC  removed 1 entry  looked clean
    Mon 2027-01-04 12:00:50.000 UTC  removed 1 entry  looked clean
    Mon 2027-01-04 12:01:00.000 UTC  removed 1 entry  looked clean
    Mon 2027-01-04 12:01:10.000 UTC  removed 1 entry  looked clean
    Mon 2027-01-04 12:01:20.000 UTC  removed 1 entry  looked clean
    Mon 2027-01-04 12:01:30.000 UTC  removed 1 entry  looked clean
    Mon 2027-01-04 12:01:40.000 UTC  removed 1 entry  looked clean
    Mon 2027-01-04 12:01:50.000 UTC  removed 1 entry  looked clean
    Mon 2027-01-04 12:02:00.000 UTC  removed 1 entry  looked clean
    Mon 2027-01-04 12:02:10.000 UTC  removed 1 entry  looked clean
    Mon 2027-01-04 12:02:20.000 UTC  removed 1 entry  looked clean
    Mon 2027-01-04 12:02:30.000 UTC  removed 1 entry  looked clean
    Mon 2027-01-04 12:29:00.000 UTC  removed 1 exit   looked clean
    Mon 2027-01-04 12:29:10.000 UTC  removed 1 exit   looked clean
    Mon 2027-01-04 12:29:20.000 UTC  removed 1 exit   looked clean
    Mon 2027-01-04 12:29:30.000 UTC  removed 1 exit   looked clean
    Mon 2027-01-04 12:29:40.000 UTC  removed 1 exit   looked clean
    Mon 2027-01-04 12:29:50.000 UTC  removed 1 exit   looked clean
    Mon 2027-01-04 12:30:00.000 UTC  removed 1 exit   looked clean
    Mon 2027-01-04 12:30:10.000 UTC  removed 1 exit   looked clean
    Mon 2027-01-04 12:30:20.000 UTC  removed 1 exit   looked clean
    Mon 2027-01-04 12:30:30.000 UTC  removed 1 exit   looked clean
    Mon 2027-01-04 12:30:40.000 UTC  removed 1 exit   looked clean
    Mon 2027-01-04 12:30:50.000 UTC  removed 1 exit   looked clean
    Mon 2027-01-04 12:31:00.000 UTC  removed 1 exit   looked clean
    Mon 2027-01-04 12:31:10.000 UTC  removed 1 exit   looked clean
    Mon 2027-01-04 12:31:20.000 UTC  removed 1 exit   looked clean

    Sensors
    The beams saw 15 entries, 15 exits and 0 turnbacks.
    The room was known to be empty 3 times.

    """
}

test "it takes five people each way, and empty times with no crossing between them are one" {
  parts = [
    empty_morning_and_evening(),
    beams("12:00:10", enters, 6),
    still("12:05:00", "12:28:00"),
    still("12:29:00", "12:50:00"),
    beams("12:51:00", leaves, 5),
    still("13:00:00", "14:00:00"),
    beams("14:00:10", enters, 4),
    still("14:05:00", "14:28:00"),
    beams("14:29:00", leaves, 5),
    still("15:00:00", "16:00:00"),
    beams("16:00:10", enters, 3),
    beams("16:20:00", leaves, 3),
  ]
  expect report_of(2, parts) == """
    From Mon 2027-01-04 11:00:00 UTC to Mon 2027-01-04 19:00:00 UTC
    Capacity: 2 people
    Above capacity: 1 of 1 gathering, for 19m 30s in all. Highest likely peak: 3.
    Counted as empty from Mon 2027-01-04 12:05:30 UTC, but 5 people may have been keeping still.

    Gatherings
    Began                         Lasted  Likely peak  Above capacity  Notes
    Mon 2027-01-04 16:00:20 UTC  19m 50s            3         19m 30s  overflow between 16:00:30 and 16:20:00

    Corrections
    When                             Change           The crossing seen then
    Mon 2027-01-04 12:00:10.000 UTC  removed 1 entry  looked clean
    Mon 2027-01-04 12:00:20.000 UTC  removed 1 entry  looked clean
    Mon 2027-01-04 12:00:30.000 UTC  removed 1 entry  looked clean
    Mon 2027-01-04 12:00:40.000 UTC  removed 1 entry  looked clean
    Mon 2027-01-04 12:00:50.000 UTC  removed 1 entry  looked clean
    Mon 2027-01-04 12:01:00.000 UTC  removed 1 entry  looked clean
    Mon 2027-01-04 12:51:00.000 UTC  removed 1 exit   looked clean
    Mon 2027-01-04 12:51:10.000 UTC  removed 1 exit   looked clean
    Mon 2027-01-04 12:51:20.000 UTC  removed 1 exit   looked clean
    Mon 2027-01-04 12:51:30.000 UTC  removed 1 exit   looked clean
    Mon 2027-01-04 12:51:40.000 UTC  removed 1 exit   looked clean
    Mon 2027-01-04 14:00:10.000 UTC  removed 1 entry  looked clean
    Mon 2027-01-04 14:00:20.000 UTC  removed 1 entry  looked clean
    Mon 2027-01-04 14:00:30.000 UTC  removed 1 entry  looked clean
    Mon 2027-01-04 14:00:40.000 UTC  removed 1 entry  looked clean
    Mon 2027-01-04 14:29:00.000 UTC  removed 1 exit   looked clean
    Mon 2027-01-04 14:29:10.000 UTC  removed 1 exit   looked clean
    Mon 2027-01-04 14:29:20.000 UTC  removed 1 exit   looked clean
    Mon 2027-01-04 14:29:30.000 UTC  removed 1 exit   looked clean
    Mon 2027-01-04 14:29:40.000 UTC  removed 1 exit   looked clean

    Sensors
    The beams saw 13 entries, 13 exits and 0 turnbacks.
    The room was known to be empty 7 times.

    """
}

test "one latecomer between two stillnesses keeps them apart, so neither has a crowd" {
  crossings =
    crossings_at([1, 2, 3, 4, 5, 25], :entry) + crossings_at([41, 42, 43, 44, 45, 46], :exit)
  empty = [span(10, 20), span(30, 40)]
  expect find(stretches.find(crossings, [], empty), empty).is_empty()
}
