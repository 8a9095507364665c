// Whole reports, for what no one step decides. Each reason, warning and option has its own tests.
import ./log_lines { beams, enters, leaves, motion, on, report_of, still, still_until_evening }

test "a removed crossing counts as seen, and each kind of warning comes in turn" {
  parts = [
    motion("08:00:00", "still"),
    beams("12:00:00", enters, 5),
    beams("12:20:00", leaves, 5),
    on(5, motion("14:59:55", "moving") + beams("15:00:00", enters, 5)),
    on(5, still("15:02:00", "15:29:00") + beams("15:30:00", leaves, 5)),
    on(5, still_until_evening("15:30:45")),
  ]
  expect report_of(4, parts) == """
    From Mon 2027-01-04 08:00:00 UTC to Tue 2027-01-05 20:00:00 UTC
    Capacity: 4 people
    There were no gatherings.
    Counted as empty from Tue 2027-01-05 15:02:30 UTC, but 5 people may have been keeping still.
    10 crossings were added or removed between Mon 2027-01-04 12:00:00 UTC and Mon 2027-01-04 12:20:40 UTC, so a gathering may be wrong or missing.
    No crossing was seen between Mon 2027-01-04 12:20:40 UTC and Tue 2027-01-05 15:00:00 UTC, so overflows may be missing.

    Gatherings
    None.

    Corrections
    When                             Change           The crossing seen then
    Mon 2027-01-04 12:00:00.000 UTC  removed 1 entry  came while the room was known to be empty
    Mon 2027-01-04 12:00:10.000 UTC  removed 1 entry  came while the room was known to be empty
    Mon 2027-01-04 12:00:20.000 UTC  removed 1 entry  came while the room was known to be empty
    Mon 2027-01-04 12:00:30.000 UTC  removed 1 entry  came while the room was known to be empty
    Mon 2027-01-04 12:00:40.000 UTC  removed 1 entry  came while the room was known to be empty
    Mon 2027-01-04 12:20:00.000 UTC  removed 1 exit   came while the room was known to be empty
    Mon 2027-01-04 12:20:10.000 UTC  removed 1 exit   came while the room was known to be empty
    Mon 2027-01-04 12:20:20.000 UTC  removed 1 exit   came while the room was known to be empty
    Mon 2027-01-04 12:20:30.000 UTC  removed 1 exit   came while the room was known to be empty
    Mon 2027-01-04 12:20:40.000 UTC  removed 1 exit   came while the room was known to be empty
    Tue 2027-01-05 15:00:00.000 UTC  removed 1 entry  looked clean
    Tue 2027-01-05 15:00:10.000 UTC  removed 1 entry  looked clean
    Tue 2027-01-05 15:00:20.000 UTC  removed 1 entry  looked clean
    Tue 2027-01-05 15:00:30.000 UTC  removed 1 entry  looked clean
    Tue 2027-01-05 15:00:40.000 UTC  removed 1 entry  looked clean
    Tue 2027-01-05 15:30:00.000 UTC  removed 1 exit   looked clean
    Tue 2027-01-05 15:30:10.000 UTC  removed 1 exit   looked clean
    Tue 2027-01-05 15:30:20.000 UTC  removed 1 exit   looked clean
    Tue 2027-01-05 15:30:30.000 UTC  removed 1 exit   looked clean
    Tue 2027-01-05 15:30:40.000 UTC  removed 1 exit   looked clean

    Sensors
    The beams saw 10 entries, 10 exits and 0 turnbacks.
    The room was known to be empty 3 times.

    """
}
