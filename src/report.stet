// Writes a survey up for people to read.
import unicode
import zone { Zone }
import ./columns { Columns }
import ./gatherings { Gathering }
import ./head_count { Correction }
import ./overview { Overview }
import ./placement { Placement }
import ./room_sizes { RoomSizes }
import ./spans { Span }
import ./survey { Survey }
import ./week { Hours, Row, Tally }

pub data Layout {
  with_overview: Bool,  // Three more tables follow the summary.
  by_gathering: Bool,   // Each correction goes under the gathering in which it happened.
}

pub fn write(found: Survey, local: Zone, layout: Layout) -> Text {
  var sections: List<Text> = [summary(found, local)]
  if layout.with_overview {
    tables = Overview.of(found, local)
    sections.push("Days of the week\n{days_table(tables.days)}")
    sections.push("Worst hours\n{hours_table(tables.hours)}")
    need = needed_size_lines(tables.sizes, found.room.capacity)
    sections.push("Room sizes\n{sizes_table(tables.sizes)}{need}")
  }

  if layout.by_gathering {
    placed = Placement.of(found.corrections, found.gatherings)
    sections.push("Gatherings\n{gatherings_table(found, placed.under, local)}")

    // Every correction has to be listed, even if it happened in no gathering.
    if not placed.outside.is_empty() {
      sections.push("Corrections\n{corrections_table(placed.outside, found.empty, local)}")
    }
  } else {
    nothing_under = List.filled(found.gatherings.size, List<Correction>())
    sections.push("Gatherings\n{gatherings_table(found, nothing_under, local)}")
    sections.push("Corrections\n{corrections_table(found.corrections, found.empty, local)}")
  }

  sections.push("Sensors\n{sensor_tally(found, local)}")
  sections.join("\n")
}

fn summary(found: Survey, local: Zone) -> Text {
  trusted = found.trusted()
  uncertain = found.uncertain()

  var text =
    "From {date_and_time(found.period.start, local)} to {date_and_time(found.period.end, local)}\n"
  text.add("Capacity: {found.room.capacity.with_noun("person", "people")}\n")
  if found.gatherings.is_empty() { text.add("There were no gatherings.\n") }
  if total_time_and_peak(trusted) is some(figures) {
    text.add("Above capacity: {how_many_overflowed(trusted)} ")
    text.add("of {how_many_gatherings(trusted)}, {figures}\n")
  }

  if total_time_and_peak(uncertain) is some(figures) {
    text.add("Uncertain, so counted apart: {how_many_gatherings(uncertain)}, ")
    text.add("with {how_many_overflowed(uncertain)} above capacity, {figures}\n")
  }

  for crowd in found.still_crowds {
    text.add("Counted as empty from {date_and_time(crowd.since, local)}, ")
    text.add("but {crowd.people.with_noun("person", "people")} may have been keeping still.\n")
  }

  for heavy in found.heavy_corrections {
    text.add("{heavy.amount.with_commas()} crossings were added or removed ")
    text.add("{between_dates(heavy.span, local)}, so a gathering may be wrong or missing.\n")
  }

  for span in found.silences {
    text.add("No crossing was seen {between_dates(span, local)}, so overflows may be missing.\n")
  }

  text
}

fn how_many_gatherings(group: [Gathering]) -> Text { group.size.with_noun("gathering") }

fn how_many_overflowed(group: [Gathering]) -> Text {
  group.count(gathering => gathering.overflow is not none).with_commas()
}

// Returns none if there are no gatherings.
fn total_time_and_peak(group: [Gathering]) -> Text? {
  peak = try group.map(gathering => gathering.peak).max()
  above = hours_minutes_seconds(group.sum(gathering => gathering.micros_above) * 1us)
  "for {above} in all. Highest likely peak: {peak}."
}

const weekdays: [Str; 7] = ["Mon", "Tue", "Wed", "Thu", "Fri", "Sat", "Sun"]

fn days_table(days: [Row]) -> Text {
  week_table("Day", days.map(row => week_cells(weekdays[row.place], row)))
}

fn hours_table(hours: Hours) -> Text {
  var rows = hours.worst.map(row => week_cells(hour_name(row.place), row))
  if hours.others is some(others) {
    rows.push([
      "Others",
      "",
      likely_peak(others.trusted),
      time_above(others.trusted.micros),
      time_above(others.uncertain.micros),
    ])
  }

  week_table("Hour", rows)
}

fn hour_name(place: Int) -> Text { "{weekdays[place / 24]} {(place % 24).zero_pad(2)}:00" }

fn week_table(heading: Str, rows: List<List<Text>>) -> Text {
  if rows.is_empty() { return "None.\n" }

  header: List<Text> = [heading, "Overflow days", "Likely peak", "Above capacity", "Uncertain"]
  unicode.format_table([header] + rows, [:left, :right, :right, :right, :right])
}

fn week_cells(label: Str, row: Row) -> List<Text> {
  [
    label,
    out_of(row.overflow_days, row.covered_days),
    likely_peak(row.trusted),
    time_above(row.trusted.micros),
    time_above(row.uncertain.micros),
  ]
}

fn sizes_table(sizes: RoomSizes) -> Text {
  var rows: List<List<Text>> = [
    ["Capacity", "Overflow days", "Gatherings above", "Above capacity", "Uncertain"],
  ]
  for row in sizes.rows {
    rows.push([
      "{row.capacity}",
      out_of(row.overflow_days, sizes.covered_days),
      row.gatherings_above.with_commas(),
      time_above(row.trusted_micros),
      time_above(row.uncertain_micros),
    ])
  }

  unicode.format_table(rows, [:left, :right, :right, :right, :right])
}

fn needed_size_lines(sizes: RoomSizes, capacity: Int) -> Text {
  aim = "For at most one overflow day in twenty"
  var text = ""
  if sizes.needed > capacity { text.add("{aim}, {must_hold(sizes.needed)}.\n") }
  if sizes.needed_with_uncertain > sizes.needed {
    text.add("{aim}, counting uncertain gatherings, {must_hold(sizes.needed_with_uncertain)}.\n")
  }

  text
}

fn must_hold(size: Int) -> Text { "the room must hold {size.with_noun("person", "people")}" }

fn out_of(part: Int, whole: Int) -> Text { "{part.with_commas()} of {whole.with_commas()}" }

fn likely_peak(tally: Tally) -> Text {
  if tally.micros == 0 { "-" } else { "{tally.peak}" }
}

fn time_above(micros: Int) -> Text {
  if micros == 0 { "-" } else { hours_minutes_seconds(micros * 1us) }
}

// `under` has the corrections to show below each gathering's row.
fn gatherings_table(found: Survey, under: [List<Correction>], local: Zone) -> Text {
  if found.gatherings.is_empty() { return "None.\n" }

  var rows: List<List<Text>> = [["Began", "Lasted", "Likely peak", "Above capacity", "Notes"]]
  for gathering in found.gatherings { rows.push(gathering_cells(found, gathering, local)) }

  columns = Columns.fitting(rows, [:left, :right, :right, :right, :left])
  var text = ""
  columns.add_row(edit text, rows[0])
  for place, row in rows[1..] {
    columns.add_row(edit text, row)
    for correction in under[place] {
      when = exact_time(correction.crossing.at, local)
      text.add("  {when}  {change(correction)}: {seen_then(correction, found.empty)}\n")
    }
  }

  text
}

fn gathering_cells(found: Survey, gathering: Gathering, local: Zone) -> List<Text> {
  var notes = List<Text>()
  if gathering.overflow is some(span) { notes.push("overflow {between(span, local)}") }
  if found.reason_to_distrust(gathering) is some(reason) {
    notes.push("uncertain: {reason.description}")
  }

  // An overflow can last no time. Its row then says "0s", where `time_above` would give a dash.
  above = if gathering.overflow is none {
    "-"
  } else {
    hours_minutes_seconds(gathering.micros_above * 1us)
  }

  [
    date_and_time(gathering.span.start, local),
    hours_minutes_seconds(gathering.span.length()),
    "{gathering.peak}",
    above,
    notes.join("; "),
  ]
}

fn corrections_table(corrections: [Correction], empty: [Span], local: Zone) -> Text {
  if corrections.is_empty() { return "None.\n" }

  var rows: List<List<Text>> = [["When", "Change", "The crossing seen then"]]
  for correction in corrections {
    when = exact_time(correction.crossing.at, local)
    rows.push([when, change(correction), seen_then(correction, empty)])
  }

  unicode.format_table(rows, [])
}

fn seen_then(correction: Correction, empty: [Span]) -> Text {
  if spans.is_during(empty, correction.crossing.at) {
    "came while the room was known to be empty"
  } else {
    correction.crossing.doubt.description
  }
}

fn change(correction: Correction) -> Text {
  direction = correction.crossing.direction
  verb = if correction.people == 0 { "removed" } else { "added" }
  "{verb} {correction.amount().with_noun(direction.name, direction.plural)}"
}

fn sensor_tally(found: Survey, local: Zone) -> Text {
  door = found.doorway
  entries = door.crossings.count(seen => seen.direction is :entry).with_noun("entry", "entries")
  exits = door.crossings.count(seen => seen.direction is :exit).with_noun("exit")
  var text = "The beams saw {entries}, {exits} and {door.turnbacks.with_noun("turnback")}.\n"
  if door.repeated_signals > 0 {
    text.add(
      "Lines are missing: a beam repeated its state {door.repeated_signals.with_noun("time")}.\n"
    )
  }

  for blockage in door.blockages {
    began = date_and_time(blockage.start, local)
    lasted = hours_minutes_seconds(blockage.length())
    text.add("The doorway was blocked for {lasted} from {began}.\n")
  }

  if door.blocked_since() is some(since) {
    text.add("Nothing is counted after {date_and_time(since, local)}: a beam never cleared.\n")
  }

  if found.empty.is_empty() {
    text.add("The room was never known to be empty, so drift couldn't be corrected.\n")
  } else {
    text.add("The room was known to be empty {found.empty.size.with_noun("time")}.\n")
  }

  text
}

fn date_and_time(at: Moment, local: Zone) -> Text { local.format("%a %F %T %Z", at) }

fn exact_time(at: Moment, local: Zone) -> Text { local.format("%a %F %T%.3f %Z", at) }

fn between(span: Span, local: Zone) -> Text {
  "between {local.format("%T", span.start)} and {local.format("%T", span.end)}"
}

fn between_dates(span: Span, local: Zone) -> Text {
  "between {date_and_time(span.start, local)} and {date_and_time(span.end, local)}"
}

// Rounds down, so that an overflow is never overstated.
fn hours_minutes_seconds(duration: Duration) -> Text {
  if 0s < duration < 1s { return "under 1s" }

  total = duration.seconds()
  (hours, minutes, seconds) = (total / 3600, total / 60 % 60, total % 60)
  if hours > 0 {
    return "{hours}h {minutes.zero_pad(2)}m {seconds.zero_pad(2)}s"
  }

  if minutes > 0 { "{minutes}m {seconds.zero_pad(2)}s" } else { "{seconds}s" }
}

expect [0s, 999ms, 59.9s, 1m, 25h + 61s].map(hours_minutes_seconds)
  == ["0s", "under 1s", "59s", "1m 00s", "25h 01m 01s"]
