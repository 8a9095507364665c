# Notes

## Rules that must always hold

1. The head count is a whole number, is never negative, and is zero whenever the room is known to be
   empty. Nothing later in the log undoes a long stillness that a second `still` confirmed before anyone
   crossed.
2. Someone who steps in and backs out adds nothing.
3. No more is corrected than has to be, and the most doubtful crossings are corrected first.
4. Every added or removed crossing is listed exactly once, and never under a gathering in which it
   didn't happen.
5. The time above capacity is just the time when the head count was above it. A full room isn't over.
6. A gathering is trusted exactly when none of README.md's six reasons applies, and the trusted time
   above capacity is the same for every `--min-people` from 2 up.
7. Every stretch or known empty time with 10 or more crossings added or removed is in the summary. So
   is every time of over 24 hours without a crossing.
8. A warning and `--overview` only add to the report, and `--by-gathering` only moves its corrections.
   None of them changes a figure.
9. Before rounding, the overview's weekdays, its hours with `Others`, and its row for today's capacity
   each add up to exactly the summary's time above capacity, trusted and uncertain apart.
10. A larger room never shows more overflow, and the needed size is the smallest that will do.
11. Writing any event twice in a row changes nothing in the report.

## Other rules

### The log

- An event that's ignored as a duplicate is never out of order, even after another sensor's later line.
- A leap second (23:59:60) is read as the second after it, so a log with events in both can be refused
  as out of order.

### Crossings and empty times

- If a passage's last `clear` is lost, it runs on into the next, even hours later, and the two are read
  as one crossing or one turnback.
- Someone who clears both beams and then leaves at once is an entry and an exit, and is counted for the
  seconds between.
- A crossing that isn't fleeting is garbled if a beam repeats its state or two signals share a time.
  Otherwise it's wavering if a beam breaks twice, slow if it takes over 1.5 s, or clean.
- If a `moving` is lost and `still` wasn't repeated before the next crossing, that empty time is lost
  too, so one prayer's drift can reach the next.
- A last stillness is only known to last until the log's last line.

### Corrections and warnings

- Fleeting crossings are the first to be removed, and slow ones the first to gain a person. Each
  further person at one crossing is less likely than the last. src/drift.stet has the full order.
- A person is only added beside a crossing in the same direction, and never at a turnback. So a lone
  visitor whose exit was missed has their entry removed.
- A log starts with the fewest people inside that explain it, and may end with people inside.
  Neither is a correction.
- A blockage counts against a gathering even if it was a turnback, or if the room was known to be
  empty between them. A beam that never cleared counts even if it broke in the log's last minute.
- A turnback, or a crossing during a known empty time, doesn't keep two empty times apart in the
  warning about keeping still.

### The overview

- An overflow is split where the hour changes on the zone's clock. An hour that the clocks repeat has
  both spells' time, on one day, and so does a date. One that they skip isn't covered.
- Every span includes its start but not its end, so a log that ends at midnight doesn't cover the next
  day. A head count that lasts no time counts for no day or hour, though as a gathering's peak it still
  counts in `Gatherings above` and for the largest room size.
- The worst hours are ranked by trusted time, then by uncertain time, both before rounding, and then
  from Monday 00:00 on.
- In a larger room, each gathering is as trusted or uncertain as it is in today's.

### Printing

- Lengths of time are shown rounded down to the second, or as `under 1s`. A total is rounded once, so
  it can be more than the sum of its printed rows, by under a second for each.
- In the overview's tables, counts of days and gatherings take commas, and sizes and peaks don't. The
  lines below Room sizes say `1,200 people`.
- The lines under a gathering keep the Corrections table's order and words. They aren't padded, and
  don't widen the Gatherings table. What's left of the Corrections table is as wide as its own rows.
- If nothing was corrected, the Corrections section says `None.`, unless `--by-gathering` leaves it out.
