# Reviews

The gaps below are as they were found. Since then, 1 to 4, 9, 10 and 12 have gained warnings, within
the limits that README.md gives, and so has 5 if it takes ten corrections. 7 and 8 are fixed.

## 2027-01-08, of commit 3fe9780

**No bug found.**

### What was tried

- 3,000 random logs against a separate Python model, with ties, lost lines, blockages and 14 zones,
  most at a clock change. The corrections were always the fewest and the least costly. The summary,
  gatherings, overview and `--by-gathering` all matched.
- A byte order mark, CR LF, tabs, a 50 MB comment, odd times, options and zones. A log that's cut short,
  given twice, linked, or replaced while it's read. The report as input, and a full disk.
- Logs of 2 to 3 million lines, with 500,000 corrections or spanning 7,900 years: 1.2 s at most.

### For the owner to decide

These follow the rules in README.md and NOTES.md, but could mislead the chaplain or the airport. Each
was seen with `--capacity 12`. Unless it says otherwise, crossings are clean, and the room is known to
be empty before and after. README.md doesn't warn of 1, or of the vanished gathering in 2.

1. **A short power cut can give a large, trusted, false overflow.** Ten enter at 12:00, and leave while
   the counter is off. Ten more enter at 12:45 and leave at 13:05. The room never held more than 10, but
   the report trusts a peak of 20 and 20m 04s above capacity. The only sign is ten added exits that
   "looked clean". Should that many corrections make a gathering uncertain?
2. **A gathering whose exits are all missed vanishes, and takes its warning with it.** Fifteen enter at
   12:00, and leave past a suitcase that's in the outer beam from 12:19 to 12:25. The summary says only
   "There were no gatherings.", and the blockage shows only under Sensors. If the counter is off from
   12:01 to 15:00 instead, the summary is the same, with no `no crossing for over an hour`.
   Should the summary say when many clean crossings were removed? That would cover 4 and 5 too.
3. **Days with no counting can take away the needed size.** Ten days that each overflow give "the room
   must hold 15 people". Put `1970-01-01T00:00:00Z motion still` first, as from a clock that wasn't set
   yet, and it's `10 of 20,832` days, and that line goes. The days after "a beam never cleared" count as
   covered too, though the report itself says that nothing was counted then.
4. **A motion sensor that's stuck at `still` erases every gathering.** With two prayers of 15 and no
   `moving`, 60 crossings are removed, and the summary says only "There were no gatherings."
5. **Two more ways to lose an overflow with no warning.** Fifteen leave in one line that takes 48 s: a
   trusted peak of 6. Fifteen keep still for 21 minutes, one more enters, and all keep still for 21
   more: "There were no gatherings.", with no line about keeping still.
6. **Two flickers can make a trusted overflow.** Twelve are inside, with a 60 ms entry at 12:02 and a
   60 ms exit at 12:18. Nothing is corrected, and the report gives 16m 00s above capacity and "the room
   must hold 13 people".
7. **Lines that are logged twice are reported as missing, and change the figures.** With each line of
   samples/monday.txt doubled, the trusted 21m 44s becomes 11m 12s, since a repeat makes a crossing garbled.

### What's called proved

Three slips, made together in a scratch copy, left all 147 claims proved:

- The overview took every overflow for one person above capacity, so the sample day needed a room for
  13 and not 14.
- `Gatherings above` also counted a peak that equals the size.
- The summary's trusted total took in uncertain gatherings.

The committed code has none of them. README.md now names these three jobs as only tested.

## 2027-01-08, a second review, of commit f07c52b

**No bug found.** This one looked where the review above didn't.

### What was tried

- 1,000 random logs, each against itself. Adding turnbacks, giving each line its own offset, and running
  a day at a time changed no gathering or correction. Each Room sizes row matched a run at that
  `--capacity`, and the needed size was the least that did.
- samples/monday.txt with each line lost in turn, and begun or ended at each line. Nothing crashed, and
  no lost line raised the highest peak. 50 of the 465 lose the overflow by one person, as README.md allows.
- The weekdays, worst hours and starting times in 598 zones, for 2027 and 2040, with an overflow at every
  clock change. All matched Python's. The `right/` zones and `TZ=localtime` are refused.
- Input a byte at a time, pipes that stall for two minutes, a terminal, a broken connection, and signals
  during the read. None gave a partial report.
- Odd values of each option. A head count of 300,000, 100,000 empty times and 200,000 blockages: 0.5 s at most.
- README.md's accuracy table, which test/year.py and test/busy.py still give.

### For the owner to decide

These follow the written rules too, and are set up and numbered as above. README.md warns of none of
them as they're given here.

8. **Raising `--min-people`, as README.md advises, can make a false overflow trusted.** Four enter at
   12:00, and leave while the counter is off. Ten enter at 15:00 and leave at 15:20. By default, the peak
   of 14 is `uncertain: no crossing for over an hour`. With `--min-people 5` it's trusted, with 19m 28s
   above capacity and "the room must hold 14 people", though it never held more than 10. `doorway blocked`
   goes the same way, if the four leave past a suitcase at 12:19 and the ten come at 12:40.
   Should those two reasons cover all the time since the head count was last zero?
9. **Two quiet sittings in a row both vanish, with no line about keeping still.** Fifteen enter at 12:00,
   keep still from 12:05 to 12:28, and leave. Fifteen more enter at 12:35, keep still from 12:40 to 13:03,
   and leave. The summary says only "There were no gatherings.", where `--still-for 30m` gives 56m 40s
   above capacity. The first sitting's exits and the second's entries cancel, and a room that's too small
   is just where people pray in shifts. The line is also missing if the log ends while they keep still.
   Should it go by the lowest and highest count in a stretch, and not by its total?
10. **A beam that stops reporting gives no warning, and takes away the needed size.** Fifteen come on each
    of 28 days, and the `inner` lines stop after the first day. Everyone after that is a turnback, so
    nothing is corrected, and the overview says `1 of 28` overflow days and gives no needed size. The only
    sign is "810 turnbacks" under Sensors. Should a long run of turnbacks with no crossing be pointed out?
11. **People who walk close together can hide an overflow, and leave no correction to show it.** Fifteen
    come and go in threes, each breaking the first beam just before the one ahead clears the second: a
    trusted peak of 5. If all fifteen come and go in one such line, of 8 s, "There were no gatherings."
    README.md gives removed entries as the sign of an unbroken line, but here Corrections says `None.`
12. **Beams that are wired the wrong way round give a trusted overflow in an empty room.** Fifteen are
    inside from 12:00 to 12:20, and fifteen from 12:38 to 13:15. With `outer` and `inner` swapped, the
    report has only a trusted 17m 20s above capacity, between the two. The warning that's proposed in 2
    would cover this, since 30 clean crossings are removed.
13. **Times in whole seconds are accepted, and spoil the doubts.** With its fractions cut off,
    samples/monday.txt gives a trusted 11m 12s and not 21m 44s, since every crossing then seems too quick
    or garbled. Should README.md ask for fractions of a second, or the report say that there are none?
