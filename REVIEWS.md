# Reviews

## 2027-01-08, of commit 3fe9780

**No bug found.**

### What was tried

- 3,000 random logs against a separate Python model, with ties, lost lines, blockages and 14 zones,
  most at a clock change. The corrections were always the fewest and the least costly. The summary,
  gatherings, overview and `--by-gathering` all matched.
- A byte order mark, CR LF, tabs, a 50 MB comment, odd times, options and zones. A log that's cut short,
  given twice, linked, or replaced while it's read. The report as input, and a full disk.
- Logs of 2 to 3 million lines, with 500,000 corrections or spanning 7,900 years: 1.2 s at most.

### For the owner to decide

These follow the rules in README.md and NOTES.md, but could mislead the chaplain or the airport. Each
was seen with `--capacity 12`. Unless it says otherwise, crossings are clean, and the room is known to
be empty before and after. README.md doesn't warn of 1, or of the vanished gathering in 2.

1. **A short power cut can give a large, trusted, false overflow.** Ten enter at 12:00, and leave while
   the counter is off. Ten more enter at 12:45 and leave at 13:05. The room never held more than 10, but
   the report trusts a peak of 20 and 20m 04s above capacity. The only sign is ten added exits that
   "looked clean". Should that many corrections make a gathering uncertain?
2. **A gathering whose exits are all missed vanishes, and takes its warning with it.** Fifteen enter at
   12:00, and leave past a suitcase that's in the outer beam from 12:19 to 12:25. The summary says only
   "There were no gatherings.", and the blockage shows only under Sensors. If the counter is off from
   12:01 to 15:00 instead, the summary is the same, with no `no crossing for over an hour`.
   Should the summary say when many clean crossings were removed? That would cover 4 and 5 too.
3. **Days with no counting can take away the needed size.** Ten days that each overflow give "the room
   must hold 15 people". Put `1970-01-01T00:00:00Z motion still` first, as from a clock that wasn't set
   yet, and it's `10 of 20,832` days, and that line goes. The days after "a beam never cleared" count as
   covered too, though the report itself says that nothing was counted then.
4. **A motion sensor that's stuck at `still` erases every gathering.** With two prayers of 15 and no
   `moving`, 60 crossings are removed, and the summary says only "There were no gatherings."
5. **Two more ways to lose an overflow with no warning.** Fifteen leave in one line that takes 48 s: a
   trusted peak of 6. Fifteen keep still for 21 minutes, one more enters, and all keep still for 21
   more: "There were no gatherings.", with no line about keeping still.
6. **Two flickers can make a trusted overflow.** Twelve are inside, with a 60 ms entry at 12:02 and a
   60 ms exit at 12:18. Nothing is corrected, and the report gives 16m 00s above capacity and "the room
   must hold 13 people".
7. **Lines that are logged twice are reported as missing, and change the figures.** With each line of
   samples/monday.txt doubled, the trusted 21m 44s becomes 11m 12s, since a repeat makes a crossing garbled.

### What's called proved

Three slips, made together in a scratch copy, left all 147 claims proved:

- The overview took every overflow for one person above capacity, so the sample day needed a room for
  13 and not 14.
- `Gatherings above` also counted a peak that equals the size.
- The summary's trusted total took in uncertain gatherings.

The committed code has none of them. README.md now names these three jobs as only tested.
