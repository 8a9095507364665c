// Places corrections among made-up gatherings, and then checks whole reports with --by-gathering.
import ./doorway { Crossing }
import ./log_lines { beams, enters, leaves, motion, on, report_of, still }
import ./spans { Span }

fn moment(micros: Int) -> Moment { Moment.epoch() + 1us * micros }

fn removed_at(times: [Int]) -> List<Correction> {
  times.map(micros => Correction {
    crossing: Crossing { at: moment(micros), direction: :entry, doubt: :fleeting },
    people: 0,
  })
}

fn placed(times: [Int], spans: [(Int, Int)]) -> Placement {
  found = spans.map(((start, end)) => Gathering {
    span: Span { start: moment(start), end: moment(end) },
    peak: 2,
  })

  Placement.of(removed_at(times), found)
}

test "a gathering includes its start and its end, and not a microsecond more" {
  expect placed([9, 10, 20, 21, 29, 35, 41], [(10, 20), (30, 40)]) == Placement {
    under: [removed_at([10, 20]), removed_at([35])],
    outside: removed_at([9, 21, 29, 41]),
  }
}

test "a shared moment goes to the first gathering, even one that lasts no time" {
  expect placed([20, 20, 21], [(10, 20), (20, 20), (20, 30)])
    == Placement { under: [removed_at([20, 20]), [], removed_at([21])], outside: [] }
  expect placed([20], [(20, 20), (20, 30)])
    == Placement { under: [removed_at([20]), []], outside: [] }
}

test "there may be no gatherings, or no corrections" {
  expect placed([5, 5], []) == Placement { under: [], outside: removed_at([5, 5]) }
  expect placed([], [(10, 20)]) == Placement { under: [[]], outside: [] }
}

test "each correction goes under its own gathering, and the emptied section goes" {
  parts = [
    still("00:00:00", "05:59:55"),
    beams("06:00:00", enters, 2),
    beams("06:01:00", enters, pace: 700ms),
    beams("06:20:00", leaves, 4),
    still("06:20:35", "11:59:55"),
    beams("12:00:00", enters, 3),
    beams("12:10:00", leaves, 3),
    still("12:10:25", "17:59:55"),
    beams("18:00:00", enters, 3),
    beams("18:05:00.250", leaves, pace: 30ms),
    beams("18:20:00", leaves, 3),
    motion("18:20:25", "still"),
    on(5, motion("00:00:00", "still")),
  ]
  expect report_of(3, parts, by_gathering: true) == """
    From Mon 2027-01-04 00:00:00 UTC to Tue 2027-01-05 00:00:00 UTC
    Capacity: 3 people
    Above capacity: 1 of 3 gatherings, for 19m 00s in all. Highest likely peak: 4.

    Gatherings
    Began                         Lasted  Likely peak  Above capacity  Notes
    Mon 2027-01-04 06:00:10 UTC  20m 10s            4         19m 00s  overflow between 06:01:00 and 06:20:00
      Mon 2027-01-04 06:01:00.000 UTC  added 1 entry: slow enough to be several people
    Mon 2027-01-04 12:00:10 UTC  10m 00s            3               -
    Mon 2027-01-04 18:00:10 UTC  20m 00s            3               -
      Mon 2027-01-04 18:05:00.250 UTC  removed 1 exit: too quick for a person

    Sensors
    The beams saw 9 entries, 11 exits and 0 turnbacks.
    The room was known to be empty 4 times.

    """
}

test "a correction that starts or ends a gathering goes under it" {
  parts = [
    still("00:00:00", "08:59:53"),
    beams("09:00:00", enters, pace: 700ms),
    beams("09:10:00", leaves, 2),
    still("09:10:15", "14:59:55"),
    beams("15:00:00", enters, 2),
    beams("15:10:00", leaves, pace: 700ms),
    motion("15:10:05", "still"),
    on(5, motion("00:00:00", "still")),
  ]
  expect report_of(3, parts, by_gathering: true) == """
    From Mon 2027-01-04 00:00:00 UTC to Tue 2027-01-05 00:00:00 UTC
    Capacity: 3 people
    Above capacity: 0 of 2 gatherings, for 0s in all. Highest likely peak: 2.

    Gatherings
    Began                         Lasted  Likely peak  Above capacity  Notes
    Mon 2027-01-04 09:00:00 UTC  10m 00s            2               -
      Mon 2027-01-04 09:00:00.000 UTC  added 1 entry: slow enough to be several people
    Mon 2027-01-04 15:00:10 UTC   9m 50s            2               -
      Mon 2027-01-04 15:10:00.000 UTC  added 1 exit: slow enough to be several people

    Sensors
    The beams saw 3 entries, 3 exits and 0 turnbacks.
    The room was known to be empty 3 times.

    """
}

test "a gathering's lines keep their order past midnight, and aren't padded" {
  parts = [
    still("20:00:00", "23:49:55"),
    beams("23:50:00", enters, 5),
    beams("23:55:00", enters, pace: 30ms),
    on(5, beams("00:05:00", leaves, pace: 700ms)),
    on(5, beams("00:07:00", enters, pace: 30ms)),
    on(5, beams("00:10:00", leaves, 3)),
    on(5, motion("00:10:25", "still") + motion("03:00:00", "still")),
  ]
  expect report_of(4, parts, by_gathering: true) == """
    From Mon 2027-01-04 20:00:00 UTC to Tue 2027-01-05 03:00:00 UTC
    Capacity: 4 people
    Above capacity: 1 of 1 gathering, for 14m 20s in all. Highest likely peak: 5.

    Gatherings
    Began                         Lasted  Likely peak  Above capacity  Notes
    Mon 2027-01-04 23:50:10 UTC  20m 00s            5         14m 20s  overflow between 23:50:40 and 00:05:00
      Mon 2027-01-04 23:55:00.000 UTC  removed 1 entry: too quick for a person
      Tue 2027-01-05 00:05:00.000 UTC  added 1 exit: slow enough to be several people
      Tue 2027-01-05 00:07:00.000 UTC  removed 1 entry: too quick for a person

    Sensors
    The beams saw 7 entries, 4 exits and 0 turnbacks.
    The room was known to be empty 2 times.

    """
}

test "an uncertain gathering has its corrections too, with the overview" {
  parts = [
    still("00:00:00", "11:59:55"),
    beams("12:00:00", enters, 3),
    beams("12:15:00", leaves, 3),
    motion("12:15:25", "still"),
    on(5, motion("11:59:55", "moving")),
    on(5, beams("12:00:00", enters, 2)),
    on(5, beams("12:01:00", enters, pace: 700ms)),
    on(5, beams("12:10:00", "Oo", pace: 90s)),
    on(5, beams("12:40:00", leaves, 5)),
    on(5, motion("12:40:45", "still")),
    on(6, motion("00:00:00", "still")),
  ]
  expect report_of(2, parts, with_overview: true, by_gathering: true) == """
    From Mon 2027-01-04 00:00:00 UTC to Wed 2027-01-06 00:00:00 UTC
    Capacity: 2 people
    Above capacity: 1 of 1 gathering, for 14m 40s in all. Highest likely peak: 3.
    Uncertain, so counted apart: 1 gathering, with 1 above capacity, for 39m 20s in all. Highest likely peak: 5.

    Days of the week
    Day  Overflow days  Likely peak  Above capacity  Uncertain
    Mon         1 of 1            3         14m 40s          -
    Tue         0 of 1            -               -    39m 20s

    Worst hours
    Hour       Overflow days  Likely peak  Above capacity  Uncertain
    Mon 12:00         1 of 1            3         14m 40s          -
    Tue 12:00         0 of 1            -               -    39m 20s

    Room sizes
    Capacity  Overflow days  Gatherings above  Above capacity  Uncertain
    2                1 of 2                 1         14m 40s    39m 20s
    3                0 of 2                 0               -    39m 10s
    For at most one overflow day in twenty, the room must hold 3 people.
    For at most one overflow day in twenty, counting uncertain gatherings, the room must hold 5 people.

    Gatherings
    Began                         Lasted  Likely peak  Above capacity  Notes
    Mon 2027-01-04 12:00:10 UTC  15m 00s            3         14m 40s  overflow between 12:00:20 and 12:15:00
    Tue 2027-01-05 12:00:10 UTC  40m 20s            5         39m 20s  overflow between 12:01:00 and 12:40:20; uncertain: doorway blocked
      Tue 2027-01-05 12:01:00.000 UTC  added 2 entries: slow enough to be several people

    Sensors
    The beams saw 6 entries, 8 exits and 1 turnback.
    The doorway was blocked for 1m 30s from Tue 2027-01-05 12:08:30 UTC.
    The room was known to be empty 3 times.

    """
}

test "the section goes if nothing was corrected" {
  parts = [
    still("10:00:00", "11:59:55"),
    beams("12:00:00", enters, 3),
    beams("12:10:00", leaves, 3),
    motion("12:10:25", "still") + motion("14:00:00", "still"),
  ]
  expect report_of(2, parts, by_gathering: true) == """
    From Mon 2027-01-04 10:00:00 UTC to Mon 2027-01-04 14:00:00 UTC
    Capacity: 2 people
    Above capacity: 1 of 1 gathering, for 9m 40s in all. Highest likely peak: 3.

    Gatherings
    Began                         Lasted  Likely peak  Above capacity  Notes
    Mon 2027-01-04 12:00:10 UTC  10m 00s            3          9m 40s  overflow between 12:00:20 and 12:10:00

    Sensors
    The beams saw 3 entries, 3 exits and 0 turnbacks.
    The room was known to be empty 2 times.

    """
}

test "a correction at a moment that two gatherings share is shown under the first alone" {
  parts = [
    still("10:00:00", "11:59:55"),
    beams("12:00:00", enters, 2),
    beams("12:10:00", leaves),
    beams("12:10:00", enters, 2, apart: 0s, pace: 0s),
    beams("12:20:00", leaves, 2),
    motion("12:20:15", "still") + motion("14:00:00", "still"),
  ]
  expect report_of(5, parts, by_gathering: true) == """
    From Mon 2027-01-04 10:00:00 UTC to Mon 2027-01-04 14:00:00 UTC
    Capacity: 5 people
    Above capacity: 0 of 2 gatherings, for 0s in all. Highest likely peak: 2.

    Gatherings
    Began                         Lasted  Likely peak  Above capacity  Notes
    Mon 2027-01-04 12:00:10 UTC   9m 50s            2               -
      Mon 2027-01-04 12:10:00.000 UTC  removed 1 entry: too quick for a person
    Mon 2027-01-04 12:10:00 UTC  10m 00s            2               -

    Sensors
    The beams saw 4 entries, 3 exits and 0 turnbacks.
    The room was known to be empty 2 times.

    """
}

test "corrections that happened in no gathering stay in their section" {
  parts = [
    still("10:00:00", "11:59:55"),
    beams("11:00:00", leaves),
    beams("12:00:00", enters),
    beams("12:00:10", enters, pace: 700ms),
    beams("12:10:00", leaves, 4),
    still("12:10:35", "12:59:55"),
    beams("13:00:00", enters, 2),
    beams("13:10:00", leaves, 2),
    beams("13:10:00.100", leaves, pace: 30ms),
    motion("13:10:15", "still") + motion("14:00:00", "still"),
  ]
  expect report_of(2, parts, by_gathering: true) == """
    From Mon 2027-01-04 10:00:00 UTC to Mon 2027-01-04 14:00:00 UTC
    Capacity: 2 people
    Above capacity: 1 of 2 gatherings, for 10m 00s in all. Highest likely peak: 4.

    Gatherings
    Began                         Lasted  Likely peak  Above capacity  Notes
    Mon 2027-01-04 12:00:10 UTC  10m 10s            4         10m 00s  overflow between 12:00:10 and 12:10:10
      Mon 2027-01-04 12:00:10.000 UTC  added 2 entries: slow enough to be several people
    Mon 2027-01-04 13:00:10 UTC   9m 50s            2               -

    Corrections
    When                             Change          The crossing seen then
    Mon 2027-01-04 11:00:00.000 UTC  removed 1 exit  came while the room was known to be empty
    Mon 2027-01-04 13:10:00.100 UTC  removed 1 exit  too quick for a person

    Sensors
    The beams saw 4 entries, 8 exits and 0 turnbacks.
    The room was known to be empty 3 times.

    """
}

test "with no gatherings, every correction stays in its section" {
  parts = [still("10:00:00", "14:00:00"), beams("11:00:00", leaves)]
  expect report_of(2, parts, by_gathering: true) == """
    From Mon 2027-01-04 10:00:00 UTC to Mon 2027-01-04 14:00:00 UTC
    Capacity: 2 people
    There were no gatherings.

    Gatherings
    None.

    Corrections
    When                             Change          The crossing seen then
    Mon 2027-01-04 11:00:00.000 UTC  removed 1 exit  came while the room was known to be empty

    Sensors
    The beams saw 0 entries, 1 exit and 0 turnbacks.
    The room was known to be empty 1 time.

    """
}
