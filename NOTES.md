# Notes

## Open questions

None.

## Rules that must always hold

1. The head count is a whole number, and is never negative.
2. The head count is zero whenever the room is known to be empty. Nothing later in the log undoes a
   long stillness that a second `still` confirmed before anyone crossed.
3. Someone who steps in and backs out adds nothing.
4. Every added or removed crossing is listed exactly once, with or without `--by-gathering`.
5. No more is corrected than has to be, and the most doubtful crossings are corrected first.
6. The time above capacity is just the time when the head count was above it. A full room isn't over.
7. A gathering is trusted exactly when none of README.md's six reasons applies.
8. A warning changes no head count or correction, and no gathering's times or peak.
9. Before rounding, the overview's weekdays, its hours with `Others`, and its row for today's capacity
   each add up to exactly the summary's time above capacity, trusted and uncertain apart.
10. A larger room never shows more overflow, and the needed size is the smallest that will do.
11. The rest of the report is the same with or without `--overview`.
12. No correction is shown under a gathering in which it didn't happen.
13. `--by-gathering` changes no figure or warning.
14. Every stretch or known empty time with 10 or more crossings added or removed is in the summary. So
    is every time of over 24 hours without a crossing.
15. The trusted time above capacity is the same for every `--min-people` from 2 up.
16. Writing any event twice in a row changes nothing in the report.

## Other rules

- A passage lasts from a beam's first break until both are clear. If its last `clear` is lost, it runs
  on into the next, even hours later, and the two are read as one crossing or one turnback.
- A turnback goes anywhere short of clearing both beams. Someone who clears them and then leaves is an
  entry and an exit, and is counted for the seconds between.
- A crossing is fleeting if it takes under 0.2 s. Otherwise it's garbled if a beam repeats its state
  or two signals share a time, wavering if a beam breaks twice, slow if it takes over 1.5 s, or clean.
- Fleeting crossings are the first to be removed, and slow ones the first to gain a person. Each
  further person at one crossing is less likely than the last. src/drift.stet has the full order.
- A person is only added beside a crossing in the same direction, and never at a turnback. So a lone
  visitor whose exit was missed has their entry removed. No crossing is turned around.
- The first and last 30 s of a stillness aren't known to be empty, since the sensors don't agree to
  the second. A crossing in the rest is removed, so a sensor stuck at `still` removes them all.
- If `still` is repeated after a crossing, a `moving` may have been lost. So a new stillness begins,
  and the old one is only known to have lasted until its own last `still`. A crossing in a
  stillness's first 30 s doesn't do this.
- If a `moving` is lost and `still` wasn't repeated before the next crossing, that empty time is lost
  too, so one prayer's drift can reach the next.
- Someone asleep for a whole `--still-for` is taken for an empty room.
- A last stillness is only known to last until the log's last line.
- A log starts with the fewest people inside that explain it, and may end with people inside.
  Neither is a correction.
- A gathering is an unbroken spell with at least `--min-people` inside. An overflow is always part of
  one, even if it has fewer people than that.
- A doubtful crossing alone doesn't make a gathering uncertain. A fleeting entry and a fleeting exit
  add up, so both are kept, and a full room is over capacity between them.
- The report points out beams that repeated their state, a doorway that was blocked for a minute or
  more, and a beam that never cleared.
- A blockage counts against a gathering even if it was a turnback, or if the room was known to be
  empty between them. A beam that never cleared counts even if it broke in the log's last minute.
- A turnback, or a crossing during a known empty time, doesn't keep two empty times apart in the
  warning about keeping still. The tally under Sensors still counts each of them.
- A log with no events, a line that can't be read or a time out of order is refused whole. An event
  that's ignored as a duplicate is never out of order, even after another sensor's later line.
- A leap second (23:59:60) is read as the second after it, so a log with events in both can be refused
  as out of order.
- Lengths of time are shown rounded down to the second. A total is rounded once, so it can be more
  than the sum of its printed rows, by under a second for each.
- The overview splits an overflow where the hour changes on the zone's clock. An hour that the clocks
  repeat has both spells' time, on one day, and so does a date. One that they skip isn't covered.
- In the overview, every span includes its start but not its end, so a log that ends at midnight
  doesn't cover the next day. A head count that lasts no time counts for no day or hour, though as a
  gathering's peak it still counts in `Gatherings above` and for the largest room size.
- The worst hours are ranked by trusted time, then by uncertain time, both before rounding, and then
  from Monday 00:00 on.
- A larger room keeps today's gatherings, each as trusted or uncertain as it is now.
- The overview's counts of days and gatherings take commas, and its sizes and peaks don't. The lines
  below Room sizes say `1,200 people`, as the summary does.
- The lines under a gathering keep the Corrections table's order and words. They aren't padded, and
  don't widen the Gatherings table. What's left of the Corrections table is as wide as its own rows.
- If nothing was corrected, the Corrections section says `None.`, and `--by-gathering` leaves it out.
