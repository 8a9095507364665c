# How Full the Room Was

`roomfull` turns a doorway counter's log into evidence of when a room overflowed, with no cameras
or names. It reads two light beams as entries, exits and turnbacks, and takes a motion sensor's long
stillness for an empty room. Where the count doesn't add up between empty moments, it corrects the
most doubtful crossings, and lists each one.

## Running it

    stet build -o tmp/roomfull
    TZ=UTC tmp/roomfull --capacity 12 samples/monday.txt

```
From Mon 2027-01-04 00:00:00 UTC to Tue 2027-01-05 00:00:00 UTC
Capacity: 12 people
Above capacity: 2 of 5 gatherings, for 21m 44s in all. Highest likely peak: 14.

Gatherings
Began                         Lasted  Likely peak  Above capacity  Notes
Mon 2027-01-04 06:00:38 UTC  16m 22s            9               -
Mon 2027-01-04 09:00:41 UTC  14m 00s            7               -
Mon 2027-01-04 13:00:54 UTC  14m 39s            9               -
Mon 2027-01-04 16:01:12 UTC  18m 33s           13         10m 32s  overflow between 16:04:31 and 16:15:04
Mon 2027-01-04 19:00:39 UTC  20m 31s           14         11m 12s  overflow between 19:05:45 and 19:16:57

Corrections
When                             Change           The crossing seen then
Mon 2027-01-04 06:13:29.751 UTC  removed 1 entry  too quick for a person
Mon 2027-01-04 06:17:00.801 UTC  added 1 exit     slow enough to be several people
Mon 2027-01-04 09:00:41.358 UTC  added 1 entry    slow enough to be several people
Mon 2027-01-04 09:01:13.423 UTC  added 1 entry    slow enough to be several people
Mon 2027-01-04 16:01:51.727 UTC  added 1 entry    slow enough to be several people
Mon 2027-01-04 19:17:56.449 UTC  removed 1 exit   too quick for a person

Sensors
The beams saw 52 entries, 54 exits and 7 turnbacks.
The room was known to be empty 6 times.
```

| Option | Meaning |
|-|-|
| `--capacity N` | How many people the room holds. Required. |
| `--min-people N` | How many people make a gathering, 2 by default. Raise it if a few lingerers join two prayers into one. |
| `--still-for TIME` | How long a stillness shows that the room is empty, `20m` by default and at least `1m`. |

With no file, it reads standard input. Times are shown in the machine's zone, or the one in `TZ`.
It exits with 1 for a bad log, 2 for a bad option, file or zone, and 3 if it can't write the report.
A closed pipe, as with `| head`, ends it quietly with 141.

## The log

Each line is a time with its offset, a sensor and a state, in time order. `#` begins a comment.
In this one, somebody walks into an empty room:

    2027-01-08T11:00:00.000+01:00 motion still
    2027-01-08T12:00:00.000+01:00 outer break
    2027-01-08T12:00:00.200+01:00 inner break
    2027-01-08T12:00:00.400+01:00 outer clear
    2027-01-08T12:00:00.600+01:00 inner clear
    2027-01-08T12:00:02.000+01:00 motion moving

`outer` is the beam nearer the corridor. The two have to be close enough for one person to block
both at once. `still` marks when motion stopped, and may be repeated to show that it goes on.

## Reading the result

The figures are estimates, and **can be too low or too high**.

- They run low if the room empties between prayers. A missed entry and a missed exit cancel out, and
  leave nothing to correct.
- They run high in a busy room that's seldom still for 20 minutes. Someone whose exit was missed can
  stay in the count for hours, through several prayers. **The report doesn't mark this as uncertain.**
  The sign is its last line: be wary if the room was known to be empty only once or twice a day.
- A gathering can shrink or vanish if everyone keeps still for 20 minutes, or if they leave in an
  unbroken line or while a beam is blocked. The sign is a run of removed entries that "looked clean".
- An overflow by one person may be no more than a swinging bag or a lost line of the log.

This is how much of the true time above capacity was reported, in simulations with five prayers a
day. It hasn't been tried at a real door.

| The simulated room | By default | With `--still-for 5m` |
|-|-|-|
| Empty between all prayers, with pairs, swinging bags and misses | 85% | not measured |
| 300 lone visitors a day from 05:00 to 23:00, and 3% of crossings missed | 113% (108% to 117%) | 102% (98% to 105%) |
| The same, with visitors around the clock | 153% (116% to 401%) | 100% (99% to 104%) |

The first row is one year (test/year.py), in which 71% of peaks are within one person. Leaving the
misses that cancel out of the truth gives 95% of the time and 97% of peaks. The other rows are the
mean and range of 20 runs of four weeks (test/busy.py). Everyone in them keeps moving, so a shorter
`--still-for` costs nothing there. In a real room it may take people who pray quietly for an empty room.

A gathering is *uncertain*, and is totaled apart, unless the room was known to be empty at some time
before it and some time after, however long that was. So is one with no crossing for over an hour,
since the counter may have been off.

## What's proved, and what's tested

Proved for every log that gets a report, from its events as they were read to the figures before
they're printed (start at `Survey.of` in src/survey.stet):

- Nothing is counted until both beams are clear. A passage that ends on the other side is exactly one
  crossing. One that ends where it began leaves the log with the same entries and exits, at the same
  times, as if it had never happened.
- The room is known to be empty in each long stillness, less 30 s at each end, and at no other time.
  A repeated `still` after a crossing cuts a stillness short at the `still` before (see NOTES.md).
  Two `still` lines that are far enough apart, with no motion or crossing between, always count.
- The head count is a whole number, is never negative, and is zero throughout those times.
- Before, between and after those times, a count that adds up is left alone, and any other has as few
  people added or removed as possible. No entry is counted as an exit, or the other way around.
- The list of corrections has just the crossings that weren't counted as one person, once each and
  in order, with the number that each was counted as.
- Each unbroken spell with enough people is one gathering. Its peak is the highest head count within
  it, and its time above capacity is its own. Those times add up to exactly the time that the head
  count was above capacity.
- A gathering is uncertain in just the cases given above.

The proofs don't say that the head count is the true one, or that the command always finishes
without a crash. Indexes and overflow are checked at run time. They take the log as it's written, so
a turnback can still change the count if one of its lines is lost, or two are logged in the wrong order.

Only tested:

- Reading the log and the options, judging each crossing's doubt, and the tallies of turnbacks,
  repeated signals and blockages.
- That the corrections fall on the most doubtful crossings, by comparison with a slow search.
- Printing the report, and adding up its two totals. A test runs the command on generated stories,
  rebuilds the head count from the printed corrections, and checks each row and both totals against it.
- Accuracy, as in the table above. With a perfect counter, the busy room's time above capacity and
  highest peak are exact.
