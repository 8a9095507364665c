// Works out the overview slowly, by reading the clock every quarter of an hour and trying every
// size. It suits a zone whose offsets and changes all fall on a quarter of an hour.
import zone { Zone }
import ./audit { Spell, in_words, rows_in }

// What the clock shows, as in "2027-01-08", "Fri" and "Fri 12:00".
data Quarter { date: Text, day: Text, hour: Text }
data Piece { during: Quarter, ms: Int, people: Int, is_trusted: Bool }
data Model { covered: List<Quarter>, pieces: List<Piece>, trusted_peaks: List<Int> }

const weekdays: List<Text> = ["Mon", "Tue", "Wed", "Thu", "Fri", "Sat", "Sun"]

// The log covers the time from the epoch to `end`.
pub fn check_tables(tables: [Str], spells: [Spell], end: Moment, capacity: Int, local: Zone) {
  [days, hours, sizes] = tables else panic("an overview has three tables")
  model = Model.of(spells, end, local)
  expect rows_in(days) == model.day_rows()
  expect rows_in(hours) == model.hour_rows()
  expect rows_in(sizes) == model.size_rows(capacity) + model.closing_lines(capacity)
}

fn Model.of(spells: [Spell], end: Moment, local: Zone) -> Model {
  var pieces = List<Piece>()
  for spell in spells {
    for step in spell.over {
      for (during, ms) in quarters(step.start, step.end, local) {
        pieces.push(Piece { during, ms, people: step.people, is_trusted: spell.reason is none })
      }
    }
  }

  Model {
    covered: quarters(Moment.epoch(), end, local).map(((quarter, _)) => quarter),
    pieces,
    trusted_peaks: spells.filter(spell => spell.reason is none).map(spell => spell.peak),
  }
}

fn quarters(start: Moment, end: Moment, local: Zone) -> List<(Quarter, Int)> {
  var found = List<(Quarter, Int)>(), at = start
  while at < end {
    next = min(at.round_down(15m) + 15m, end)
    quarter = Quarter {
      date: local.format("%F", at),
      day: local.format("%a", at),
      hour: local.format("%a %H:00", at),
    }

    found.push((quarter, (next - at).ms()))
    at = next
  }

  found
}

fn dates(covered: [Quarter]) -> Int { Set.of(covered.map(quarter => quarter.date)).size }

fn total_ms(pieces: [Piece], is_trusted: Bool) -> Int {
  pieces.filter(piece => piece.is_trusted == is_trusted).sum(piece => piece.ms)
}

fn overflow_days(pieces: [Piece], covered: [Quarter]) -> Text {
  trusted = pieces.filter(piece => piece.is_trusted)
  "{dates(trusted.map(piece => piece.during))} of {dates(covered)}"
}

fn times(pieces: [Piece]) -> List<Text> {
  totals: List<Int> = [total_ms(pieces, true), total_ms(pieces, false)]
  totals.map(ms => if ms == 0 { "-" } else { in_words(ms) })
}

fn peak_and_times(pieces: [Piece]) -> List<Text> {
  peak = pieces.filter(piece => piece.is_trusted).map(piece => piece.people).max()
  cell: Text = if peak is some(people) { "{people}" } else { "-" }
  [cell] + times(pieces)
}

// The name is a day's or an hour's.
fn Model.pieces_in(self, name: Str) -> List<Piece> {
  @pieces.filter(piece => piece.during.day == name or piece.during.hour == name)
}

fn Model.row(self, name: Str) -> List<Text> {
  covered = @covered.filter(quarter => quarter.day == name or quarter.hour == name)
  opening: List<Text> = [name, overflow_days(@pieces_in(name), covered)]
  opening + peak_and_times(@pieces_in(name))
}

fn Model.day_rows(self) -> List<List<Text>> {
  weekdays.filter(day => @covered.any(quarter => quarter.day == day)).map(day => @row(day))
}

fn Model.hour_rows(self) -> List<List<Text>> {
  var names = weekdays.flat_map(day => List.filled_by(24, hour => "{day} {hour.zero_pad(2)}:00"))
  names.retain(name => not @pieces_in(name).is_empty())

  // Sorting is stable, so the last key counts most.
  for is_trusted in [false, true] {
    names.sort_by_int(name => -total_ms(@pieces_in(name), is_trusted))
  }

  shown = names.first_items(10)
  var rows = shown.map(name => @row(name))
  rest = @pieces.filter(piece => not shown.has(piece.during.hour))
  if not rest.is_empty() { rows.push(["Others"] + peak_and_times(rest)) }
  rows
}

fn Model.needed(self, capacity: Int, counts_uncertain: Bool) -> Int {
  counted = @pieces.filter(piece => piece.is_trusted or counts_uncertain)
  covered_days = dates(@covered)
  var size = capacity
  while dates(counted.filter(piece => piece.people > size).map(piece => piece.during)) * 20
      > covered_days {
    size += 1
  }

  size
}

fn Model.size_rows(self, capacity: Int) -> List<List<Text>> {
  highest = max(capacity, @trusted_peaks.max() else 0)
  var sizes = Set.of([capacity, highest, @needed(capacity, false)])
  for size in 0..highest by 5 {
    if size > capacity { sizes.add(size) }
  }

  sizes.keys().sorted().map(size => {
    above = @pieces.filter(piece => piece.people > size)
    opening: List<Text> = [
      "{size}",
      overflow_days(above, @covered),
      "{@trusted_peaks.count(peak => peak > size)}",
    ]
    opening + times(above)
  })
}

fn Model.closing_lines(self, capacity: Int) -> List<List<Text>> {
  (needed, at_most) = (@needed(capacity, false), @needed(capacity, true))
  var lines = List<List<Text>>()
  if needed > capacity {
    lines.push(["For at most one overflow day in twenty, the room must hold {needed} people."])
  }

  if at_most > needed {
    lines.push([
      "For at most one overflow day in twenty, counting uncertain gatherings, the room must hold {at_most} people.",
    ])
  }

  lines
}
