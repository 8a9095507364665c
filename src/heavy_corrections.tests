// The warning that many crossings were added or removed.
import ./log_lines { beams, enters, findings, leaves, report_of, still, still_until_evening }

test "a gathering that left past a suitcase is pointed out, though it vanished" {
  parts = [
    still("08:00:00", "11:59:55"),
    beams("12:00:00", enters, 15),
    beams("12:25:00", "Oo", pace: 6m),
    still("12:25:05", "17:59:55"),
    beams("18:00:00", enters, 2),
    beams("18:01:00", enters, pace: 700ms),
    beams("18:20:00", leaves, 4),
    still_until_evening("18:20:35"),
  ]
  expect report_of(12, parts, by_gathering: true) == """
    From Mon 2027-01-04 08:00:00 UTC to Mon 2027-01-04 20:00:00 UTC
    Capacity: 12 people
    Above capacity: 0 of 1 gathering, for 0s in all. Highest likely peak: 4.
    15 crossings were added or removed between Mon 2027-01-04 12:00:00 UTC and Mon 2027-01-04 12:02:20 UTC, so a gathering may be wrong or missing.

    Gatherings
    Began                         Lasted  Likely peak  Above capacity  Notes
    Mon 2027-01-04 18:00:10 UTC  20m 10s            4               -
      Mon 2027-01-04 18:01:00.000 UTC  added 1 entry: slow enough to be several people

    Corrections
    When                             Change           The crossing seen then
    Mon 2027-01-04 12:00:00.000 UTC  removed 1 entry  looked clean
    Mon 2027-01-04 12:00:10.000 UTC  removed 1 entry  looked clean
    Mon 2027-01-04 12:00:20.000 UTC  removed 1 entry  looked clean
    Mon 2027-01-04 12:00:30.000 UTC  removed 1 entry  looked clean
    Mon 2027-01-04 12:00:40.000 UTC  removed 1 entry  looked clean
    Mon 2027-01-04 12:00:50.000 UTC  removed 1 entry  looked clean
    Mon 2027-01-04 12:01:00.000 UTC  removed 1 entry  looked clean
    Mon 2027-01-04 12:01:10.000 UTC  removed 1 entry  looked clean
    Mon 2027-01-04 12:01:20.000 UTC  removed 1 entry  looked clean
    Mon 2027-01-04 12:01:30.000 UTC  removed 1 entry  looked clean
    Mon 2027-01-04 12:01:40.000 UTC  removed 1 entry  looked clean
    Mon 2027-01-04 12:01:50.000 UTC  removed 1 entry  looked clean
    Mon 2027-01-04 12:02:00.000 UTC  removed 1 entry  looked clean
    Mon 2027-01-04 12:02:10.000 UTC  removed 1 entry  looked clean
    Mon 2027-01-04 12:02:20.000 UTC  removed 1 entry  looked clean

    Sensors
    The beams saw 18 entries, 4 exits and 1 turnback.
    The doorway was blocked for 6m 00s from Mon 2027-01-04 12:19:00 UTC.
    The room was known to be empty 3 times.

    """
}

test "a motion sensor that sticks at still is pointed out, with a comma in the number" {
  parts = [
    still("08:00:00", "20:00:00"),
    beams("12:00:00", enters, 600),
    beams("14:00:00", leaves, 600),
  ]
  expect findings(report_of(12, parts)) == [
    "There were no gatherings.",
    "1,200 crossings were added or removed between Mon 2027-01-04 12:00:00 UTC and Mon 2027-01-04 15:39:50 UTC, so a gathering may be wrong or missing.",
  ]
}

test "two sittings in a row that keep still are pointed out" {
  parts = [
    still("08:00:00", "11:59:55"),
    beams("12:00:00", enters, 15),
    still("12:05:00", "12:28:00"),
    beams("12:29:00", leaves, 15),
    beams("12:35:00", enters, 15),
    still("12:40:00", "13:03:00"),
    beams("13:04:00", leaves, 15),
    still_until_evening("13:07:00"),
  ]
  expect findings(report_of(12, parts)) == [
    "There were no gatherings.",
    "15 crossings were added or removed between Mon 2027-01-04 12:00:00 UTC and Mon 2027-01-04 12:02:20 UTC, so a gathering may be wrong or missing.",
    "30 crossings were added or removed between Mon 2027-01-04 12:29:00 UTC and Mon 2027-01-04 12:37:20 UTC, so a gathering may be wrong or missing.",
    "15 crossings were added or removed between Mon 2027-01-04 13:04:00 UTC and Mon 2027-01-04 13:06:20 UTC, so a gathering may be wrong or missing.",
  ]
}
