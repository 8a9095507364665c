// Checks a printed report as a doubtful reader would: it rebuilds the head count from the story's
// crossings and the printed corrections, and works out every other figure from that.
import time
import zone { Zone }
import ./stories { Sighting, Telling }

// Returns the gatherings that it worked out.
pub fn check_report(report: Str, told: Telling, capacity: Int, min_people: Int) -> List<Spell> {
  [summary, gatherings, corrections, sensors] =
    report.split_text("\n\n") else panic("a report has four sections")
  counts = rebuilt_counts(told, rows_in(corrections))
  expect counts.all(count => count >= 0)
  expect told.empty_after.all(index => counts[index] == 0)

  spells = spells_in(told, counts, capacity, min_people)
  expect rows_in(gatherings) == spells.map(spell => spell.row())
  expect summary.lines().map(line => "{line}")
    == [
      "From {stamp(Moment.epoch())} to {stamp(told.now)}",
      "Capacity: {capacity.with_noun("person", "people")}",
    ]
      + total_lines(spells)
      + keeping_still_lines(told)
      + correction_lines(told, counts)
      + silence_lines(told)

  check_tally(sensors, told)
  spells
}

// Matches the plain report's two tables by hand, and checks that --by-gathering does just that.
pub fn check_by_gathering(report: Str, plain: Str, spells: [Spell]) {
  [summary, gatherings, corrections, sensors] =
    plain.split_text("\n\n") else panic("a report has four sections")
  var matched = gatherings.lines()[..2].join("\n"), left = rows_in(corrections)
  for index, spell in spells {
    matched.add("\n{gatherings.lines()[index + 2]}")
    for cells in left.filter(cells => spell.includes(cells[0])) {
      matched.add("\n  {cells[0]}  {cells[1]}: {cells[2]}")
    }

    left.retain(cells => not spell.includes(cells[0]))
  }

  var sections = report.split_text("\n\n")
  if not left.is_empty() {
    rest = sections.remove(2)
    expect rest.starts_with("Corrections\nWhen ")
    expect rows_in(rest) == left
  }

  expect sections == [summary, matched, sensors]
}

// A story's times are whole milliseconds, so a correction's printed time is exact.
fn Spell.includes(self, when: Str) -> Bool {
  [_, date, clock, _] = when.words().list() else panic("a time has four words")
  at = time.parse("{date}T{clock}Z") else panic("not a time")
  @start <= at <= @start + @length
}

fn check_tally(sensors: Str, told: Telling) {
  entries = told.sightings.count(seen => seen.way is :entry).with_noun("entry", "entries")
  exits = told.sightings.count(seen => seen.way is :exit).with_noun("exit")
  empties = if told.empty_after.is_empty() {
    "never known to be empty, so drift couldn't be corrected"
  } else {
    "known to be empty {told.empty_after.size.with_noun("time")}"
  }

  lost = match told.sightings.count(seen => seen.gait is :garbled) {
    0 => ""
    repeats => "Lines are missing: a beam repeated its state {repeats.with_noun("time")}.\n"
  }

  var blocked = ""
  for (start, end) in told.blockages {
    blocked.add("The doorway was blocked for {in_words((end - start).ms())} from {stamp(start)}.\n")
  }

  if told.stuck_since is some(since) {
    blocked.add("Nothing is counted after {stamp(since)}: a beam never cleared.\n")
  }

  expect sensors == """
    Sensors
    The beams saw {entries}, {exits} and {told.turnbacks.with_noun("turnback")}.
    {lost}{blocked}The room was {empties}.

    """
}

// Returns the cells below a section's title and the line after it, which is a header or "None."
pub fn rows_in(section: Str) -> List<List<Text>> {
  section.lines()[2..].map(
    line => line.split_text("  ").filter(cell => not cell.is_blank()).map(cell => "{cell.trim()}")
  )
}

fn stamp(at: Moment, clock: Str = "%T") -> Text { Zone.new_utc().format("%a %F {clock} UTC", at) }

// Returns the count before each sighting, and then after the last.
fn rebuilt_counts(told: Telling, corrections: [List<Text>]) -> List<Int> {
  var totals: List<Int> = [0], rows_used = 0
  for index, seen in told.sightings {
    var people = 1
    if corrections.get(rows_used) is some([when, change, seen_then])
        and when == stamp(seen.at, "%T%.3f") {
      rows_used += 1
      if change == "removed 1 {seen.way.name}" {
        people = 0
      } else {
        added = change.words().get(1)?.to_int() else panic("a change has a number")
        expect added > 0 and change == "added {added.with_noun(seen.way.name, seen.way.plural)}"
        people += added
      }

      expect seen_then
        == if seen.is_in_empty_room {
          "came while the room was known to be empty"
        } else {
          seen.gait.description
        }
    }

    if seen.is_in_empty_room { expect people == 0 }
    totals.push(totals[index] + people * seen.way.sign)
  }

  expect rows_used == corrections.size

  // The log starts with the fewest people that explain it, up to the first empty room.
  first_empty = told.empty_after.first() else told.sightings.size
  lowest = totals[..first_empty + 1].min() else panic("the totals begin with zero")
  totals.map(total => total - lowest)
}

pub data Step { index: Int, start: Moment, end: Moment, people: Int }
pub data Spell { length: Duration, start: Moment, peak: Int, over: List<Step>, reason: Text? }

fn spells_in(told: Telling, counts: [Int], capacity: Int, min_people: Int) -> List<Spell> {
  times = [Moment.epoch()] + told.sightings.map(seen => seen.at) + [told.now]
  steps = List.filled_by(counts.size, index => Step {
    index,
    start: times[index],
    end: times[index + 1],
    people: counts[index],
  })

  by_default = steps.split_where(step => step.people < 2)
  var spells = List<Spell>()
  for run in steps.split_where(step => step.people < min(min_people, capacity + 1)) {
    peak = run.map(step => step.people).max() else continue
    whole = if min_people == 1 {
      run
    } else {
      by_default.first_where(around => around.has(run[0])) else panic("two or more are inside")
    }

    spells.push(Spell {
      start: run[0].start,
      length: run[run.size - 1].end - run[0].start,
      peak,
      over: run.filter(step => step.people > capacity),
      reason: reason(run, whole, told, counts),
    })
  }

  spells
}

fn reason(run: [Step], whole: [Step], told: Telling, counts: [Int]) -> Text? {
  first =
    told.empty_after.last_where(index => index < run[0].index) else return "not known empty before"
  end = told.empty_after.first_where(index => index > run[0].index)
    else return "not known empty after"
  if whole.any(step => step.end - step.start > 1h) { return "no crossing for over an hour" }
  if is_near_blockage(told, whole[0].start, whole[whole.size - 1].end) { return "doorway blocked" }
  if stretch(told, first, end).size > 500 { return "over 500 crossings between empty times" }
  if amount_corrected(told, counts, positions(told, first, end)) >= 10 {
    return "10 or more crossings added or removed"
  }

  none
}

// The positions of a stretch's sightings, or of those in the empty room before it.
fn positions(told: Telling, first: Int, end: Int, is_in_empty_room: Bool = false) -> List<Int> {
  List
    .filled_by(end - first, offset => first + offset)
    .filter(index => told.sightings[index].is_in_empty_room == is_in_empty_room)
}

// How many crossings were added or removed at those sightings.
fn amount_corrected(told: Telling, counts: [Int], among: [Int]) -> Int {
  among.sum(index => (counts[index + 1] - counts[index] - told.sightings[index].way.sign).abs())
}

fn is_near_blockage(told: Telling, start: Moment, end: Moment) -> Bool {
  var blockages = copy told.blockages
  if told.stuck_since is some(since) { blockages.push((since, told.now)) }
  blockages.any(((began, ended)) => max(start, began) - min(end, ended) <= 10m)
}

fn stretch(told: Telling, first: Int, end: Int) -> List<Sighting> {
  told.sightings[first..end].filter(seen => not seen.is_in_empty_room)
}

fn Spell.ms_above(self) -> Int { @over.sum(step => (step.end - step.start).ms()) }

fn Spell.row(self) -> List<Text> {
  var notes = List<Text>()
  if @over.first() is some(first) and @over.last() is some(last) {
    notes.push(
      "overflow between {time.format(first.start)[11..19]} and {time.format(last.end)[11..19]}"
    )
  }

  if @reason is some(why) { notes.push("uncertain: {why}") }
  above = if @over.is_empty() { "-" } else { in_words(@ms_above()) }
  cells: List<Text> = [stamp(@start), in_words(@length.ms()), "{@peak}", above, notes.join("; ")]
  cells.filter(cell => not cell.is_empty())
}

fn total_lines(spells: [Spell]) -> List<Text> {
  if spells.is_empty() { return ["There were no gatherings."] }

  var lines = List<Text>()
  for is_trusted in [true, false] {
    group = spells.filter(spell => (spell.reason is none) == is_trusted)
    peak = group.map(spell => spell.peak).max() else continue
    (size, over) =
      (group.size.with_noun("gathering"), group.count(spell => not spell.over.is_empty()))
    opening = if is_trusted {
      "Above capacity: {over} of {size}"
    } else {
      "Uncertain, so counted apart: {size}, with {over} above capacity"
    }

    above = in_words(group.sum(spell => spell.ms_above()))
    lines.push("{opening}, for {above} in all. Highest likely peak: {peak}.")
  }

  lines
}

fn keeping_still_lines(told: Telling) -> List<Text> {
  edges = [0] + told.empty_after + [told.sightings.size]
  var lines = List<Text>()
  for index, since in told.still_since {
    before = stretch(told, edges[index], edges[index + 1])
    onward = edges[index + 2..].map(end => stretch(told, edges[index + 1], end))
    after = onward.first_where(sightings => not sightings.is_empty()) else continue
    people = min(before.sum(seen => seen.way.sign), -after.sum(seen => seen.way.sign))
    if people >= 5 {
      lines.push(
        "Counted as empty from {stamp(since + 30s)}, but {people} people may have been keeping still."
      )
    }
  }

  lines
}

fn correction_lines(told: Telling, counts: [Int]) -> List<Text> {
  edges = [0] + told.empty_after + [told.sightings.size]
  var lines = List<Text>()
  for index in 1..edges.size {
    for is_in_empty_room in [true, false] {
      among = positions(told, edges[index - 1], edges[index], is_in_empty_room)
      amount = amount_corrected(told, counts, among)
      if amount < 10 { continue }

      times = among.map(position => stamp(told.sightings[position].at))
      lines.push(
        "{amount.with_commas()} crossings were added or removed between {times[0]} and {times[times.size - 1]}, so a gathering may be wrong or missing."
      )
    }
  }

  lines
}

fn silence_lines(told: Telling) -> List<Text> {
  var lines = List<Text>(), since = Moment.epoch()
  for until in told.sightings.map(seen => seen.at) + [told.now] {
    if until - since > 24h {
      lines.push(
        "No crossing was seen between {stamp(since)} and {stamp(until)}, so overflows may be missing."
      )
    }

    since = until
  }

  lines
}

pub fn in_words(ms: Int) -> Text {
  (hours, minutes, seconds) = (ms / 3_600_000, ms / 60_000 % 60, ms / 1000 % 60)
  match ms {
    1..=999 => "under 1s"
    0 | 1000..=59_999 => "{seconds}s"
    60_000..=3_599_999 => "{minutes}m {seconds.zero_pad(2)}s"
    else => "{hours}h {minutes.zero_pad(2)}m {seconds.zero_pad(2)}s"
  }
}
