// The six reasons that make a gathering uncertain.
import ./log_lines {
  Line, beams, empty_morning_and_evening, enters, findings, leaves, motion, report_of, shifted,
  still, still_until_evening, survey_of,
}
import ./survey { Reason }

// Returns the reason to distrust the log's one gathering.
fn reason_in(parts: [List<Line>]) -> Reason? {
  found = survey_of(12, parts, still_for: 2m)
  [gathering] = found.gatherings else panic("the log has one gathering")
  found.reason_to_distrust(gathering)
}

test "a gathering is trusted only between empty rooms, and without a long lull" {
  (before, after) = (still("11:00:00", "11:59:00"), still("14:00:00", "15:00:00"))
  arrive = beams("12:00:00", enters, 250, apart: 1s)  // The last one is in at 12:04:09.
  hour = arrive + beams("13:04:09", leaves, 250, apart: 1s)
  longer = arrive + beams("13:05:09", leaves, 250, apart: 1s)
  expect reason_in([before, hour, after]) is none
  expect reason_in([hour]) == :not_empty_before
  expect reason_in([hour, after]) == :not_empty_before
  expect reason_in([before, hour]) == :not_empty_after
  expect reason_in([before, longer, after]) == :long_lull
}

test "a blockage reaches exactly ten minutes each way, even across an empty room" {
  // The gathering lasts from 12:30 to 12:40.
  common = beams("12:01:00", "Oo", pace: 1m)
    + still("12:24:30", "12:26:30")
    + beams("12:29:50", enters, 2)
    + beams("12:40:00", leaves, 2)
    + still("12:43:30", "12:45:30")
  distant = beams("13:31:00", "Oo", pace: 1m)
  beyond = each(0us, 1us)
  earlier = shifted(-beyond, beams("12:20:00", "Oo", pace: 10m))
  later = shifted(beyond, beams("13:00:00", "Oo", pace: 10m))
  never_clears = shifted(beyond, beams("12:50:00", "O"))
  for blocked in [earlier + distant, later + distant, never_clears] {
    expect reason_in([common, blocked]) == if beyond == 0us { :blocked_doorway } else { none }
  }
}

test "a crowd that leaves in one unbroken line is uncertain" {
  parts = [
    empty_morning_and_evening(),
    beams("12:00:10", enters, 5),
    beams("12:20:00", leaves, pace: 30s),
  ]
  expect report_of(4, parts) == """
    From Mon 2027-01-04 11:00:00 UTC to Mon 2027-01-04 19:00:00 UTC
    Capacity: 4 people
    Uncertain, so counted apart: 1 gathering, with 1 above capacity, for 19m 10s in all. Highest likely peak: 5.

    Gatherings
    Began                         Lasted  Likely peak  Above capacity  Notes
    Mon 2027-01-04 12:00:20 UTC  19m 40s            5         19m 10s  overflow between 12:00:50 and 12:20:00; uncertain: doorway blocked

    Corrections
    When                             Change         The crossing seen then
    Mon 2027-01-04 12:20:00.000 UTC  added 4 exits  slow enough to be several people

    Sensors
    The beams saw 5 entries, 1 exit and 0 turnbacks.
    The doorway was blocked for 1m 30s from Mon 2027-01-04 12:18:30 UTC.
    The room was known to be empty 2 times.

    """
}

test "a blockage has to last a minute, and come within ten minutes" {
  parts = [
    empty_morning_and_evening(),
    beams("12:02:00", "Oo", pace: 1m),
    beams("12:11:50", enters, 3),
    beams("12:30:00", leaves, 3),
    beams("14:00:00", enters, 3),
    beams("14:10:00", "Oo", pace: 59s),
    beams("14:20:00", leaves, 3),
    beams("14:31:11", "Oo", pace: 1m),
  ]
  expect report_of(2, parts) == """
    From Mon 2027-01-04 11:00:00 UTC to Mon 2027-01-04 19:00:00 UTC
    Capacity: 2 people
    Above capacity: 1 of 1 gathering, for 19m 40s in all. Highest likely peak: 3.
    Uncertain, so counted apart: 1 gathering, with 1 above capacity, for 17m 50s in all. Highest likely peak: 3.

    Gatherings
    Began                         Lasted  Likely peak  Above capacity  Notes
    Mon 2027-01-04 12:12:00 UTC  18m 10s            3         17m 50s  overflow between 12:12:10 and 12:30:00; uncertain: doorway blocked
    Mon 2027-01-04 14:00:10 UTC  20m 00s            3         19m 40s  overflow between 14:00:20 and 14:20:00

    Corrections
    None.

    Sensors
    The beams saw 6 entries, 6 exits and 3 turnbacks.
    The doorway was blocked for 1m 00s from Mon 2027-01-04 12:01:00 UTC.
    The doorway was blocked for 1m 00s from Mon 2027-01-04 14:30:11 UTC.
    The room was known to be empty 2 times.

    """
}

// The gathering lasts from 12:00:20 to 12:20:10.
fn three_at_noon() -> List<Line> { beams("12:00:10", enters, 3) + beams("12:20:00", leaves, 3) }

test "a beam that never clears is a blockage" {
  parts = [empty_morning_and_evening(), three_at_noon(), beams("12:30:10", "O")]
  expect report_of(2, parts) == """
    From Mon 2027-01-04 11:00:00 UTC to Mon 2027-01-04 19:00:00 UTC
    Capacity: 2 people
    Uncertain, so counted apart: 1 gathering, with 1 above capacity, for 19m 30s in all. Highest likely peak: 3.

    Gatherings
    Began                         Lasted  Likely peak  Above capacity  Notes
    Mon 2027-01-04 12:00:20 UTC  19m 50s            3         19m 30s  overflow between 12:00:30 and 12:20:00; uncertain: doorway blocked

    Corrections
    None.

    Sensors
    The beams saw 3 entries, 3 exits and 0 turnbacks.
    Nothing is counted after Mon 2027-01-04 12:30:10 UTC: a beam never cleared.
    The room was known to be empty 2 times.

    """
}

// Three people stay while 247 others come and go, which makes 500 crossings.
fn busy_noon() -> List<Line> {
  beams("12:00:10", enters, 3)
    + beams("12:01:00", enters, 247, apart: 20s)
    + beams("12:01:10", leaves, 247, apart: 20s)
    + beams("13:30:00", leaves, 3)
}

test "500 crossings are trusted, even with a turnback and a crossing in the empty room" {
  parts = [
    empty_morning_and_evening(),
    beams("11:30:00", enters),
    busy_noon(),
    beams("13:40:00", "OIio"),
  ]
  expect report_of(3, parts) == """
    From Mon 2027-01-04 11:00:00 UTC to Mon 2027-01-04 19:00:00 UTC
    Capacity: 3 people
    Above capacity: 1 of 1 gathering, for 41m 10s in all. Highest likely peak: 4.

    Gatherings
    Began                            Lasted  Likely peak  Above capacity  Notes
    Mon 2027-01-04 12:00:20 UTC  1h 29m 50s            4         41m 10s  overflow between 12:01:00 and 13:23:10

    Corrections
    When                             Change           The crossing seen then
    Mon 2027-01-04 11:30:00.000 UTC  removed 1 entry  came while the room was known to be empty

    Sensors
    The beams saw 251 entries, 250 exits and 1 turnback.
    The room was known to be empty 2 times.

    """
}

test "501 crossings make their own stretch's gatherings uncertain" {
  parts = [
    empty_morning_and_evening(),
    busy_noon(),
    beams("13:40:00", enters, pace: 30ms),
    still("14:00:00", "15:00:00"),
    beams("15:00:10", enters, 2),
    beams("15:10:00", leaves, 2),
  ]
  expect report_of(3, parts) == """
    From Mon 2027-01-04 11:00:00 UTC to Mon 2027-01-04 19:00:00 UTC
    Capacity: 3 people
    Above capacity: 0 of 1 gathering, for 0s in all. Highest likely peak: 2.
    Uncertain, so counted apart: 1 gathering, with 1 above capacity, for 41m 10s in all. Highest likely peak: 4.

    Gatherings
    Began                            Lasted  Likely peak  Above capacity  Notes
    Mon 2027-01-04 12:00:20 UTC  1h 29m 50s            4         41m 10s  overflow between 12:01:00 and 13:23:10; uncertain: over 500 crossings between empty times
    Mon 2027-01-04 15:00:20 UTC      9m 40s            2               -

    Corrections
    When                             Change           The crossing seen then
    Mon 2027-01-04 13:40:00.000 UTC  removed 1 entry  too quick for a person

    Sensors
    The beams saw 253 entries, 252 exits and 0 turnbacks.
    The room was known to be empty 3 times.

    """
}

test "nine corrections are trusted, but not the ten exits that a power cut hid" {
  parts = [
    still("08:00:00", "08:59:53"),
    beams("09:00:00", enters, 9, pace: 700ms),
    beams("09:20:00", leaves, 18),
    still("09:22:55", "11:59:55"),
    beams("12:00:00", enters, 10),
    beams("12:45:00", enters, 10),
    beams("13:05:00", leaves, 10),
    still_until_evening("13:06:35"),
  ]
  expect report_of(12, parts, with_overview: true) == """
    From Mon 2027-01-04 08:00:00 UTC to Mon 2027-01-04 20:00:00 UTC
    Capacity: 12 people
    Above capacity: 1 of 1 gathering, for 19m 50s in all. Highest likely peak: 18.
    Uncertain, so counted apart: 1 gathering, with 1 above capacity, for 20m 10s in all. Highest likely peak: 20.
    10 crossings were added or removed between Mon 2027-01-04 12:00:00 UTC and Mon 2027-01-04 13:06:30 UTC, so a gathering may be wrong or missing.

    Days of the week
    Day  Overflow days  Likely peak  Above capacity  Uncertain
    Mon         1 of 1           18         19m 50s    20m 10s

    Worst hours
    Hour       Overflow days  Likely peak  Above capacity  Uncertain
    Mon 09:00         1 of 1           18         19m 50s          -
    Mon 12:00         0 of 1            -               -    14m 40s
    Mon 13:00         0 of 1            -               -     5m 30s

    Room sizes
    Capacity  Overflow days  Gatherings above  Above capacity  Uncertain
    12               1 of 1                 1         19m 50s    20m 10s
    15               1 of 1                 1         19m 10s    19m 30s
    18               0 of 1                 0               -    18m 40s
    For at most one overflow day in twenty, the room must hold 18 people.
    For at most one overflow day in twenty, counting uncertain gatherings, the room must hold 20 people.

    Gatherings
    Began                            Lasted  Likely peak  Above capacity  Notes
    Mon 2027-01-04 09:00:00 UTC     22m 40s           18         19m 50s  overflow between 09:01:00 and 09:20:50
    Mon 2027-01-04 12:00:10 UTC  1h 06m 20s           20         20m 10s  overflow between 12:45:20 and 13:05:30; uncertain: 10 or more crossings added or removed

    Corrections
    When                             Change         The crossing seen then
    Mon 2027-01-04 09:00:00.000 UTC  added 1 entry  slow enough to be several people
    Mon 2027-01-04 09:00:10.000 UTC  added 1 entry  slow enough to be several people
    Mon 2027-01-04 09:00:20.000 UTC  added 1 entry  slow enough to be several people
    Mon 2027-01-04 09:00:30.000 UTC  added 1 entry  slow enough to be several people
    Mon 2027-01-04 09:00:40.000 UTC  added 1 entry  slow enough to be several people
    Mon 2027-01-04 09:00:50.000 UTC  added 1 entry  slow enough to be several people
    Mon 2027-01-04 09:01:00.000 UTC  added 1 entry  slow enough to be several people
    Mon 2027-01-04 09:01:10.000 UTC  added 1 entry  slow enough to be several people
    Mon 2027-01-04 09:01:20.000 UTC  added 1 entry  slow enough to be several people
    Mon 2027-01-04 13:05:00.000 UTC  added 1 exit   looked clean
    Mon 2027-01-04 13:05:10.000 UTC  added 1 exit   looked clean
    Mon 2027-01-04 13:05:20.000 UTC  added 1 exit   looked clean
    Mon 2027-01-04 13:05:30.000 UTC  added 1 exit   looked clean
    Mon 2027-01-04 13:05:40.000 UTC  added 1 exit   looked clean
    Mon 2027-01-04 13:05:50.000 UTC  added 1 exit   looked clean
    Mon 2027-01-04 13:06:00.000 UTC  added 1 exit   looked clean
    Mon 2027-01-04 13:06:10.000 UTC  added 1 exit   looked clean
    Mon 2027-01-04 13:06:20.000 UTC  added 1 exit   looked clean
    Mon 2027-01-04 13:06:30.000 UTC  added 1 exit   looked clean

    Sensors
    The beams saw 29 entries, 28 exits and 0 turnbacks.
    The room was known to be empty 3 times.

    """
}

test "additions and removals count together, against the whole stretch, as its last reason" {
  parts = [
    still("08:00:00", "11:59:53"),
    beams("12:00:00", enters, 4, pace: 700ms),
    beams("12:06:00", "Oo", pace: 1m),
    beams("12:10:00", leaves, 12),
    beams("12:40:00", enters, 7),
    beams("12:45:00", enters, 2, pace: 30ms),
    beams("13:00:00", leaves, 7),
    still_until_evening("13:01:05"),
  ]
  expect report_of(6, parts) == """
    From Mon 2027-01-04 08:00:00 UTC to Mon 2027-01-04 20:00:00 UTC
    Capacity: 6 people
    Uncertain, so counted apart: 2 gatherings, with 2 above capacity, for 29m 30s in all. Highest likely peak: 12.
    10 crossings were added or removed between Mon 2027-01-04 12:00:00 UTC and Mon 2027-01-04 13:01:00 UTC, so a gathering may be wrong or missing.

    Gatherings
    Began                         Lasted  Likely peak  Above capacity  Notes
    Mon 2027-01-04 12:00:00 UTC  11m 40s           12         10m 30s  overflow between 12:00:20 and 12:10:50; uncertain: doorway blocked
    Mon 2027-01-04 12:40:10 UTC  20m 40s            7         19m 00s  overflow between 12:41:00 and 13:00:00; uncertain: 10 or more crossings added or removed

    Corrections
    When                             Change           The crossing seen then
    Mon 2027-01-04 12:00:00.000 UTC  added 2 entries  slow enough to be several people
    Mon 2027-01-04 12:00:10.000 UTC  added 2 entries  slow enough to be several people
    Mon 2027-01-04 12:00:20.000 UTC  added 2 entries  slow enough to be several people
    Mon 2027-01-04 12:00:30.000 UTC  added 2 entries  slow enough to be several people
    Mon 2027-01-04 12:45:00.000 UTC  removed 1 entry  too quick for a person
    Mon 2027-01-04 12:45:10.000 UTC  removed 1 entry  too quick for a person

    Sensors
    The beams saw 13 entries, 19 exits and 1 turnback.
    The doorway was blocked for 1m 00s from Mon 2027-01-04 12:05:00 UTC.
    The room was known to be empty 2 times.

    """
}

test "a row gives only its first reason" {
  parts = [
    motion("12:00:00", "moving"),
    three_at_noon(),
    beams("12:10:00", "Oo", pace: 90s),
    motion("13:00:00", "still"),
    motion("14:00:00", "still"),
  ]
  expect report_of(2, parts) == """
    From Mon 2027-01-04 12:00:00 UTC to Mon 2027-01-04 14:00:00 UTC
    Capacity: 2 people
    Uncertain, so counted apart: 1 gathering, with 1 above capacity, for 19m 30s in all. Highest likely peak: 3.

    Gatherings
    Began                         Lasted  Likely peak  Above capacity  Notes
    Mon 2027-01-04 12:00:20 UTC  19m 50s            3         19m 30s  overflow between 12:00:30 and 12:20:00; uncertain: not known empty before

    Corrections
    None.

    Sensors
    The beams saw 3 entries, 3 exits and 1 turnback.
    The doorway was blocked for 1m 30s from Mon 2027-01-04 12:08:30 UTC.
    The room was known to be empty 1 time.

    """
}

test "a lull or a blockage counts against a gathering while two or more stay on" {
  parts = [
    still("05:00:00", "05:59:55"),
    beams("06:00:00", enters, 2),
    beams("08:00:00", enters, 4),
    beams("08:20:00", leaves, 6),
    still("08:20:55", "11:59:55"),
    beams("12:00:00", enters, 6),
    beams("12:10:00", leaves, 4),
    beams("12:40:00", "Oo", pace: 2m),
    beams("12:45:00", leaves, 2),
    still("12:45:15", "17:59:55"),
    beams("18:00:00", enters),
    beams("20:00:00", enters, 5),
    beams("20:20:00", leaves, 6),
    motion("20:20:55", "still") + motion("22:00:00", "still"),
  ]
  expect report_of(5, parts, min_people: 5) == """
    From Mon 2027-01-04 05:00:00 UTC to Mon 2027-01-04 22:00:00 UTC
    Capacity: 5 people
    Above capacity: 1 of 1 gathering, for 19m 20s in all. Highest likely peak: 6.
    Uncertain, so counted apart: 2 gatherings, with 2 above capacity, for 28m 40s in all. Highest likely peak: 6.

    Gatherings
    Began                         Lasted  Likely peak  Above capacity  Notes
    Mon 2027-01-04 08:00:20 UTC  19m 50s            6         19m 30s  overflow between 08:00:30 and 08:20:00; uncertain: no crossing for over an hour
    Mon 2027-01-04 12:00:40 UTC   9m 30s            6          9m 10s  overflow between 12:00:50 and 12:10:00; uncertain: doorway blocked
    Mon 2027-01-04 20:00:30 UTC  19m 40s            6         19m 20s  overflow between 20:00:40 and 20:20:00

    Corrections
    None.

    Sensors
    The beams saw 18 entries, 18 exits and 1 turnback.
    The doorway was blocked for 2m 00s from Mon 2027-01-04 12:38:00 UTC.
    The room was known to be empty 4 times.

    """
}

test "raising --min-people doesn't make a false overflow trusted" {
  parts = [
    still("08:00:00", "11:59:55"),
    beams("12:00:00", enters, 4),
    beams("15:00:00", enters, 10),
    beams("15:20:00", leaves, 10),
    still_until_evening("15:21:35"),
  ]
  printed = report_of(12, parts, min_people: each(2, 5, 99))
  expect findings(printed).size == 1
  expect findings(printed)[0].starts_with("Uncertain, so counted apart: 1 gathering, with 1 above")
  expect printed.contains("; uncertain: no crossing for over an hour\n")
}

test "with --min-people 1, one person is a gathering, and a lull while they're alone counts" {
  parts = [
    still("08:00:00", "08:59:55"),
    beams("09:00:00", enters) + beams("09:05:00", leaves),
    still("09:05:05", "11:59:55"),
    beams("12:00:00", enters),
    beams("13:30:00", enters, 2),
    beams("13:50:00", leaves, 3),
    motion("13:50:25", "still") + motion("16:00:00", "still"),
  ]
  expect report_of(2, parts, min_people: 1, with_overview: true) == """
    From Mon 2027-01-04 08:00:00 UTC to Mon 2027-01-04 16:00:00 UTC
    Capacity: 2 people
    Above capacity: 0 of 1 gathering, for 0s in all. Highest likely peak: 1.
    Uncertain, so counted apart: 1 gathering, with 1 above capacity, for 19m 50s in all. Highest likely peak: 3.

    Days of the week
    Day  Overflow days  Likely peak  Above capacity  Uncertain
    Mon         0 of 1            -               -    19m 50s

    Worst hours
    Hour       Overflow days  Likely peak  Above capacity  Uncertain
    Mon 13:00         0 of 1            -               -    19m 50s

    Room sizes
    Capacity  Overflow days  Gatherings above  Above capacity  Uncertain
    2                0 of 1                 0               -    19m 50s
    For at most one overflow day in twenty, counting uncertain gatherings, the room must hold 3 people.

    Gatherings
    Began                            Lasted  Likely peak  Above capacity  Notes
    Mon 2027-01-04 09:00:00 UTC      5m 00s            1               -
    Mon 2027-01-04 12:00:00 UTC  1h 50m 20s            3         19m 50s  overflow between 13:30:10 and 13:50:00; uncertain: no crossing for over an hour

    Corrections
    None.

    Sensors
    The beams saw 4 entries, 4 exits and 0 turnbacks.
    The room was known to be empty 3 times.

    """
}
