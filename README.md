# How Full the Room Was

`roomfull` gives an airport chaplain evidence that a prayer room is too small, with no cameras or names.
It reads the log of a doorway counter, which has two light beams across the door and a motion sensor in
the room. It then reports each time that people gathered, how many there probably were, and for how long
there were more than the room holds.

Such a counter makes mistakes, so the figures are estimates. The report lists every correction that it
makes to the count, and sets apart the figures that are too uncertain to use as evidence.

## The log

Each line of the log is an *event*: a time with its offset from UTC, a sensor and a state. The lines
have to be in time order, and the times need fractions of a second. `#` begins a comment. In this log,
somebody walks into an empty room:

    2027-01-08T11:00:00.000+01:00 motion still
    2027-01-08T12:00:00.000+01:00 outer break
    2027-01-08T12:00:00.200+01:00 inner break
    2027-01-08T12:00:00.400+01:00 outer clear
    2027-01-08T12:00:00.600+01:00 inner clear
    2027-01-08T12:00:02.000+01:00 motion moving

`outer` is the beam nearer the corridor, and `inner` is the other. The two have to be close enough for
one person to block both at once. `still` marks when motion stopped, and may be repeated to show that it
goes on.

An event with the same time and state as that sensor's previous one is ignored, so a line that's logged
twice changes nothing. A beam that repeats its state at a later time shows that a line is missing.

## Running it

From the top of this project, build the command and run it on the sample log of one Monday, for a room
that holds 12 people:

    stet build -o tmp/roomfull
    TZ=UTC tmp/roomfull --capacity 12 samples/monday.txt

```
From Mon 2027-01-04 00:00:00 UTC to Tue 2027-01-05 00:00:00 UTC
Capacity: 12 people
Above capacity: 2 of 5 gatherings, for 21m 44s in all. Highest likely peak: 14.

Gatherings
Began                         Lasted  Likely peak  Above capacity  Notes
Mon 2027-01-04 06:00:38 UTC  16m 22s            9               -
Mon 2027-01-04 09:00:41 UTC  14m 00s            7               -
Mon 2027-01-04 13:00:54 UTC  14m 39s            9               -
Mon 2027-01-04 16:01:12 UTC  18m 33s           13         10m 32s  overflow between 16:04:31 and 16:15:04
Mon 2027-01-04 19:00:39 UTC  20m 31s           14         11m 12s  overflow between 19:05:45 and 19:16:57

Corrections
When                             Change           The crossing seen then
Mon 2027-01-04 06:13:29.751 UTC  removed 1 entry  too quick for a person
Mon 2027-01-04 06:17:00.801 UTC  added 1 exit     slow enough to be several people
Mon 2027-01-04 09:00:41.358 UTC  added 1 entry    slow enough to be several people
Mon 2027-01-04 09:01:13.423 UTC  added 1 entry    slow enough to be several people
Mon 2027-01-04 16:01:51.727 UTC  added 1 entry    slow enough to be several people
Mon 2027-01-04 19:17:56.449 UTC  removed 1 exit   too quick for a person

Sensors
The beams saw 52 entries, 54 exits and 7 turnbacks.
The room was known to be empty 6 times.
```

With no file, it reads standard input. Times are shown in the machine's zone, or the one in `TZ`.

| Option | What it does |
|-|-|
| `--capacity N` | It says how many people the room holds, and is required. |
| `--min-people N` | It says how many people make a gathering, and is 2 by default. Raise it if a few lingerers join two prayers into one. |
| `--still-for TIME` | It says how long the room has to be still to count as empty. It's `20m` by default, and at least `1m`. |
| `--overview` | It also shows when the room overflows, and how large it should be. |
| `--by-gathering` | It shows each gathering's corrections under its row, and works with `--overview` too. |

The command exits with 1 and prints no report if the log has no events, a line that can't be read or a
time out of order. It exits with 2 for a bad option, file or zone, and with 3 if it can't write the
report. A closed pipe, as with `| head`, ends it quietly with 141.

## Reading the report

The report is worked out in four steps.

1. **The beams show who came and went.** A *passage* lasts from a beam's first break until both are
   clear. One that ends on the other side of the door is a *crossing*, which is an entry or an exit. One
   that ends where it began is a *turnback*, and adds nothing. A passage of a minute or more, or one that
   never ends, is also a *blockage*, which may have hidden people.
2. **The motion sensor shows when nobody was there.** A stillness of at least `--still-for`, less 30 s at
   each end, is a *known empty time*, even if someone was asleep inside. A *stretch* is the time between
   two neighboring known empty times, or between one and the log's start or end.
3. **The count is corrected.** The *head count* is the number of people inside. It can't be negative, and
   it has to be zero in each known empty time, so any crossing then is removed. If a stretch doesn't add
   up, as few crossings as possible are added or removed, starting with the most doubtful. For example,
   a *fleeting* crossing takes under 0.2 s, which is too quick for a person.
4. **The head count is grouped into gatherings.** A *gathering* is an unbroken spell with at least
   `--min-people` inside, and its *likely peak* is its highest head count. An *overflow* is time with more
   people than the capacity. It's always part of a gathering, even with fewer than `--min-people`.

The first lines are the *summary*, which totals the gatherings and ends with any warnings. Gatherings
has a row for each gathering, and Corrections has one for each crossing that wasn't counted as one
person. Sensors counts the entries, exits, turnbacks and known empty times, and points out missing lines
and blockages.

## Trusted and uncertain gatherings

A gathering is *uncertain* if one of the six reasons below applies, and its row then notes the first.
Any other gathering is *trusted*. The summary's `Above capacity` line totals only the trusted ones, and
the uncertain ones are totaled apart, on a line of their own.

| The note | When it's given | What you can do |
|-|-|-|
| `not known empty before` | The log has no known empty time before the gathering. | Use a log that starts earlier, such as the night before. |
| `not known empty after` | It has none after the gathering. | Run it again once the room has been empty. |
| `no crossing for over an hour` | The counter may have been off during the gathering. | Check that it had power. |
| `doorway blocked` | A blockage overlaps the gathering, or is ten minutes or less from its start or end. | Find its time under Sensors. Keep luggage out of the doorway, ask people to leave gaps, and have the beams checked if nothing was there. |
| `over 500 crossings between empty times` | The beams saw more than 500 crossings in the gathering's stretch, before correction, even if they add up. A busy room may have no trusted gatherings. | If people don't keep still for long, try a shorter `--still-for`, such as `5m`, which finds more empty times. Otherwise count a few prayers by hand. |
| `10 or more crossings added or removed` | The gathering's stretch has that many. Additions and removals don't cancel, and `added 2 entries` counts as two. | Read that stretch's corrections, and check that the counter had power and a clear view. In a busy room, try a shorter `--still-for`. |

`no crossing for over an hour` and `doorway blocked` are judged by the whole gathering that
`--min-people 2` would give around this one. So the trusted time above capacity is the same for every
`--min-people` from 2 up. With `--min-people 1`, they're judged by the gathering itself.

## The summary's warnings

The summary may end with the warnings below. They come in this order, and each kind is in time order
and in the report's zone. No warning changes a head count, a correction, or a gathering's times or peak,
and only the six reasons above make a gathering uncertain.

### People who may have kept still

    Counted as empty from Mon 2027-01-04 12:05:30 UTC, but 15 people may have been keeping still.

Before correction, at least five more people came in than left in the stretch before that empty time,
and at least five more left than came in during the stretch after it. The line gives the smaller
difference, and takes empty times with no crossing between them as one. The motion sensor still wins, so
a gathering may be missing from the figures. If there was a prayer then, run it again with a
`--still-for` that's longer than people kept still, such as `30m`. In a busy room, missed crossings alone
can cause this line.

### Many corrections

    15 crossings were added or removed between Mon 2027-01-04 12:00:00 UTC and Mon 2027-01-04 12:02:20 UTC, so a gathering may be wrong or missing.

There's a line for each stretch or known empty time with 10 or more added or removed, even if it has no
gathering. Its times are those of the first and last crossing seen there, corrected or not. Read the
corrections between them, and count a prayer by hand if the line keeps coming back.

- If they "came while the room was known to be empty", check whether the motion sensor sticks at `still`.
- If they "looked clean", look for a power cut, or a blockage under Sensors. If people kept still, try a
  longer `--still-for`.

**Fewer than ten can still pass unnoticed,** and can hide a small gathering or raise a trusted peak.

### No crossing for over a day

    No crossing was seen between Wed 2027-01-06 12:20:20 UTC and Fri 2027-01-08 00:00:00 UTC, so overflows may be missing.

There's a line for each time of over 24 hours between neighboring crossings, or between one and the log's
start or end, or for such a log with none. A removed crossing counts as seen, and a turnback doesn't.

Unless the room was closed, check the counter's power, its clock and both beams. Many turnbacks under
Sensors suggest that one beam is dead. The overview still covers those days, which can lower the needed
size or take it away, so run it again on the part of the log when the counter worked.

**An outage of 24 hours or less can still pass unnoticed.**

## The overview

    TZ=UTC tmp/roomfull --capacity 12 --overview samples/monday.txt

This shows when the room overflows, and how large it should be. It puts three tables after the summary,
and changes nothing else:

```
Days of the week
Day  Overflow days  Likely peak  Above capacity  Uncertain
Mon         1 of 1           14         21m 44s          -

Worst hours
Hour       Overflow days  Likely peak  Above capacity  Uncertain
Mon 19:00         1 of 1           14         11m 12s          -
Mon 16:00         1 of 1           13         10m 32s          -

Room sizes
Capacity  Overflow days  Gatherings above  Above capacity  Uncertain
12               1 of 1                 2         21m 44s          -
14               0 of 1                 0               -          -
For at most one overflow day in twenty, the room must hold 14 people.
```

- `Overflow days` is the dates with trusted time above capacity in that row, out of the dates on which
  the log covers any part of it. Days and hours go by the clock in the report's zone.
- `Above capacity` and `Likely peak` are for trusted gatherings, and `Uncertain` is the others' time
  above capacity.
- Worst hours shows the ten with the most trusted time, and joins any more as `Others`.
- Room sizes shows what larger rooms would have done with the same gatherings, up to the highest
  trusted peak. `Gatherings above` counts the trusted ones whose peak is above that size.
- The *needed size* is the smallest, from today's capacity up, that overflows on at most one covered day
  in twenty. So 19 days allow none, and 20 to 39 allow one. The last line gives it if today's room is too
  small. If counting uncertain gatherings calls for a larger room still, another line gives that size.

It has two limits, besides those under "Limits and accuracy":

- **A day when the counter was off can pass for a day without overflow.** The log is taken to cover all
  the time from its first line to its last. The summary only warns of over 24 hours without a crossing.
- **People who stayed away from a full room aren't counted,** so the true need may be larger.

## Corrections by gathering

    TZ=UTC tmp/roomfull --capacity 12 --by-gathering samples/monday.txt

This moves each correction to a line under the gathering in which it happened, and changes no figure
or warning:

```
Gatherings
Began                         Lasted  Likely peak  Above capacity  Notes
Mon 2027-01-04 06:00:38 UTC  16m 22s            9               -
  Mon 2027-01-04 06:13:29.751 UTC  removed 1 entry: too quick for a person
  Mon 2027-01-04 06:17:00.801 UTC  added 1 exit: slow enough to be several people
Mon 2027-01-04 09:00:41 UTC  14m 00s            7               -
  Mon 2027-01-04 09:00:41.358 UTC  added 1 entry: slow enough to be several people
  Mon 2027-01-04 09:01:13.423 UTC  added 1 entry: slow enough to be several people
Mon 2027-01-04 13:00:54 UTC  14m 39s            9               -
Mon 2027-01-04 16:01:12 UTC  18m 33s           13         10m 32s  overflow between 16:04:31 and 16:15:04
  Mon 2027-01-04 16:01:51.727 UTC  added 1 entry: slow enough to be several people
Mon 2027-01-04 19:00:39 UTC  20m 31s           14         11m 12s  overflow between 19:05:45 and 19:16:57
  Mon 2027-01-04 19:17:56.449 UTC  removed 1 exit: too quick for a person
```

A correction happened in a gathering if its time is from the gathering's start to its end, including
both, before rounding. If gatherings share that moment, it goes under the first.

**A correction that happened in no gathering stays in the Corrections section,** which goes only if none
is left. Look there too when an overflow is questioned: a correction before a gathering, such as a first
arrival who was removed, can still change its head count.

## Limits and accuracy

The figures are estimates, and **can be too low or too high**, even when they're trusted.

- They run low if the room empties between prayers. A missed entry and a missed exit cancel out, and
  leave nothing to correct.
- They run high in a busy room that's seldom still for 20 minutes. Someone whose exit was missed can
  stay in the count for hours, through several prayers.
- **A trusted peak can still be a few people too high.** With 150 daytime visitors and the capacity at
  the true peak, 7 of 20 runs still show a false overflow, by up to two people.
- A lost `clear` can join two passages, which are then read as one, and as a blockage if they span a
  minute. A lost `moving` can hide an empty time.
- A gathering can shrink or vanish with no warning if that takes fewer than ten corrections in each
  stretch or empty time. It can happen if fewer than five people keep still for 20 minutes, if a latecomer
  arrives between two such stillnesses, or if people leave in an unbroken line that takes under a minute.
  The sign is a run of removed entries that "looked clean".
- People who walk so close together that the beams never clear between them are seen as one. If they
  come and go that way, there's nothing to correct, and no warning.
- An overflow by one person may be no more than a swinging bag or a lost line of the log.
- **Two flickers of the beams can make a trusted overflow.** A fleeting entry and a later fleeting exit
  add up, so nothing is corrected, and a full room shows a trusted overflow between them.
- **Times need fractions of a second.** Whole seconds are accepted, but they make every crossing look
  doubtful, so the wrong ones may be corrected. With its fractions cut off, the sample Monday gives
  11m 12s above capacity, and not 21m 44s.

These are the results of simulations with five prayers a day. It hasn't been tried at a real door.

| The simulated room | `--still-for` | True time above capacity that's reported | Gatherings that are trusted | Reported time above capacity that's trusted | Runs with a trusted false overflow |
|-|-|-|-|-|-|
| Empty between all prayers, with pairs, swinging bags and misses | `20m` | 85% | 99% | 99% | not measured |
| 150 lone visitors a day from 05:00 to 23:00, and 3% of crossings missed | `20m` | 104% (103% to 107%) | 99% (92% to 100%) | 99% (90% to 100%) | 7 of 20, by up to 2 people |
| | `5m` | 99% (98% to 102%) | 100% | 100% | 1 of 20, by 1 |
| The same, with 300 visitors | `20m` | 113% (108% to 117%) | 4% (0% to 13%) | 2% (0% to 8%) | none |
| | `5m` | 102% (98% to 105%) | 98% (92% to 100%) | 97% (91% to 100%) | 6 of 20, by up to 3 |
| The same, with 300 visitors around the clock | `20m` | 153% (116% to 401%) | 18% (8% to 30%) | 7% (2% to 12%) | none |
| | `5m` | 100% (99% to 104%) | 100% (98% to 100%) | 100% (98% to 100%) | 6 of 20, by 1 |

The reported time is the trusted and uncertain totals together. For the last column, the capacity is
set to each run's true peak.

The first row is one year (test/year.py), in which 71% of peaks are within one person. Leaving the
misses that cancel out of the truth gives 95% of the time and 97% of peaks. The other rows are the
mean and range of 20 runs of four weeks (test/busy.py). Everyone in them keeps moving, so a shorter
`--still-for` loses nobody there. In a real room it may take people who pray quietly for an empty room.

## What's proved, and what's tested

The proofs hold for every log that gets a report. They run from the events as they were read to the
figures before they're rounded and printed. They don't say that the head count is the true one, and
they take the log as it's written. So a turnback can still change the count if one of its lines is
lost, or two are logged in the wrong order.

This is proved of the log (see `SensorLog.add` in src/sensor_log.stet):

- An event is ignored just when it has the same time and state as that sensor's previous one. So adding
  any event twice in a row gives the same events as adding it once.

This is proved of the head count and the gatherings (start at `Survey` in src/survey.stet):

- Nothing is counted until both beams are clear. A passage through the beams that ends on the other side
  is exactly one crossing. One that ends where it began adds no crossing, and changes no other's time or
  direction.
- The room is known to be empty in each stillness of at least `--still-for`, less 30 s at each end, and
  at no other time. If `still` is repeated after a crossing, the stillness ends at the `still` before that
  crossing, and a new one begins. A crossing in its first 30 s doesn't do this.
- If two `still` lines are at least `--still-for` apart, with no motion or crossing between them, nothing
  else in the log undoes that empty time.
- The head count is a whole number, is never negative, and is zero whenever the room is known to be empty.
- In each stretch, a count that adds up is left alone, and any other has as few people added or removed
  as possible. No entry is counted as an exit, or the other way around.
- The list of corrections has just the crossings that weren't counted as one person, once each and
  in order, with the number that each was counted as.
- Each unbroken spell with at least `--min-people` inside, or more than the capacity, is one gathering.
  Its peak and its time above capacity are those of the head count during that spell. Together, the
  gatherings have exactly the time that the head count was above capacity.
- The blockages are just the passages of a minute or more, and any that never ends.

This is proved of which gatherings are trusted (see src/trust.stet):

- A gathering is trusted exactly when none of the six reasons above applies, and otherwise has the
  first that does. None is trusted if it overlaps a minute in which the beams were never both clear.
  Sorting the gatherings into the trusted and uncertain totals, here and in the overview, is only tested.
- The trusted gatherings have the same time above capacity for every `--min-people` from 2 up.

This is proved of the summary's warnings (start at `Survey.of` in src/survey.stet):

- The warning that people may have been keeping still is given just when its section above says, once
  each and in time order, with the right time and number. That number is never more than the beams saw
  enter before and leave after.
- The warning about many corrections is given for just the stretches and known empty times with 10 or
  more, once each and in time order, with the right number and times.
- The warning that no crossing was seen is given just when its section says, once each and in time
  order. Any part of the log that lasts over 24 hours without a crossing is within one.

This is proved of `--by-gathering` (start at `Placement.of` in src/placement.stet):

- Each correction is placed exactly once: under the first gathering in which it happened, or in the
  Corrections section if it happened in none. In each place, the corrections keep their order.

This is proved of the overview (start at `Overview.of` in src/overview.stet):

- The weekdays, the hours with `Others`, and the row for today's capacity each add up to exactly the
  summary's time above capacity, trusted and uncertain apart.
- The room sizes ascend from today's, and a larger one never has more overflow days, gatherings above,
  trusted time or uncertain time.
- Each needed size, with and without the uncertain gatherings, is the smallest from today's capacity up
  that overflows on at most one covered day in twenty. Only that choice is proved. What it's made from
  is only tested: each overflow's head count and dates, and the number of covered days.

It isn't proved that the command always finishes without a crash. Some things are checked as it runs,
and would stop it: a position outside a list, a number that's too large, or a time in the overview that
runs backward or lies outside the log.

These jobs are only tested:

- Tests check how the log and the options are read, how doubtful each crossing is taken to be, and the
  tallies under Sensors.
- A slow search checks that the corrections fall on the most doubtful crossings.
- An audit checks the printed report and its two totals. It runs the command on generated stories,
  rebuilds the head count from the printed corrections, and checks each row and both totals against it.
  It works out every warning from the story too.
- The same audit compares the reports with and without `--by-gathering`. It checks that each correction
  is printed in its place, and that the option changes no figure or warning.
- A slow model checks the rest of the overview, for generated stories in UTC and four zones whose clocks
  change. That covers which day and hour each moment falls in, the counts of days, the peaks, the ranking
  of hours, which sizes get a row, `Gatherings above` and the larger rooms' times. The same test checks
  that the rest of the report is unchanged.
- Simulations measure the accuracy, as in the table above. With a perfect counter, the busy room's time
  above capacity and highest peak are exact.

To check all of this, run `stet prove --thorough`, and then `stet test --thorough --scripts`.
