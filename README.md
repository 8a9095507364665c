# How Full the Room Was

`roomfull` turns a doorway counter's log into evidence of when a room overflowed, with no cameras
or names. It reads two light beams as entries, exits and turnbacks, and takes a motion sensor's long
stillness for an empty room. Where the count doesn't add up between empty moments, it corrects the
most doubtful crossings, and lists each one.

## Running it

    stet build -o tmp/roomfull
    TZ=UTC tmp/roomfull --capacity 12 samples/monday.txt

```
From Mon 2027-01-04 00:00:00 UTC to Tue 2027-01-05 00:00:00 UTC
Capacity: 12 people
Above capacity: 2 of 5 gatherings, for 21m 44s in all. Highest likely peak: 14.

Gatherings
Began                         Lasted  Likely peak  Above capacity  Notes
Mon 2027-01-04 06:00:38 UTC  16m 22s            9               -
Mon 2027-01-04 09:00:41 UTC  14m 00s            7               -
Mon 2027-01-04 13:00:54 UTC  14m 39s            9               -
Mon 2027-01-04 16:01:12 UTC  18m 33s           13         10m 32s  overflow between 16:04:31 and 16:15:04
Mon 2027-01-04 19:00:39 UTC  20m 31s           14         11m 12s  overflow between 19:05:45 and 19:16:57

Corrections
When                             Change           The crossing seen then
Mon 2027-01-04 06:13:29.751 UTC  removed 1 entry  too quick for a person
Mon 2027-01-04 06:17:00.801 UTC  added 1 exit     slow enough to be several people
Mon 2027-01-04 09:00:41.358 UTC  added 1 entry    slow enough to be several people
Mon 2027-01-04 09:01:13.423 UTC  added 1 entry    slow enough to be several people
Mon 2027-01-04 16:01:51.727 UTC  added 1 entry    slow enough to be several people
Mon 2027-01-04 19:17:56.449 UTC  removed 1 exit   too quick for a person

Sensors
The beams saw 52 entries, 54 exits and 7 turnbacks.
The room was known to be empty 6 times.
```

| Option | Meaning |
|-|-|
| `--capacity N` | How many people the room holds. Required. |
| `--min-people N` | How many people make a gathering, 2 by default. Raise it if a few lingerers join two prayers into one. |
| `--still-for TIME` | How long a stillness shows that the room is empty, `20m` by default and at least `1m`. |

With no file, it reads standard input. Times are shown in the machine's zone, or the one in `TZ`.
It exits with 1 for a bad log, 2 for a bad option, file or zone, and 3 if it can't write the report.

## The log

Each line is a time with its offset, a sensor and a state, in time order. `#` begins a comment.
In this one, somebody walks into an empty room:

    2027-01-08T11:00:00.000+01:00 motion still
    2027-01-08T12:00:00.000+01:00 outer break
    2027-01-08T12:00:00.200+01:00 inner break
    2027-01-08T12:00:00.400+01:00 outer clear
    2027-01-08T12:00:00.600+01:00 inner clear
    2027-01-08T12:00:02.000+01:00 motion moving

`outer` is the beam nearer the corridor. The two have to be close enough for one person to block
both at once. `still` marks when motion stopped, and may be repeated to show that it goes on.

## Reading the result

The peaks are estimates, and tend to be low: a missed entry and a missed exit cancel out, and leave
nothing to correct. A gathering is *uncertain*, and is totaled apart, unless the room was known to be
empty at some time before it and some time after. So is one with no crossing for over an hour, since
the counter may have been off.

## What's proved, and what's tested

Proved, for every log that gets a report:

- The head count is a whole number, is never negative, and is zero throughout each time that was
  found to be empty. Finding those times in the motion signals is only tested.
- Nothing is counted until both beams are clear. A passage that ends on the side where it began is
  never a crossing, and any other is exactly one.
- Each crossing either moves the head count by one person, or is on the list of corrections with
  the number that it was counted as.
- The gatherings' times above capacity add up to exactly the time that the head count was above it.

Only tested:

- The corrections are as few as possible and fall on the most doubtful crossings, by comparison
  with a slow search. That there's always a crossing to correct is checked at run time.
- Reading the log, judging doubt, where gatherings begin and end, their peaks, which are uncertain,
  and printing the report.
- Accuracy, on a simulated year with a faulty counter. It hasn't been tried at a real door.
