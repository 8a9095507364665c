// Totals the time above capacity for each day and hour of the week.
import ./overflows { Overflow, Overflows, total_micros }
import ./wall_clock { Unit }

// Some time above capacity, and its highest head count. That's zero if there's no time.
pub data Tally { micros: Int = 0, peak: Int = 0 }

pub data Row {
  place: Int,  // In the week.
  overflow_days: Int,
  covered_days: Int,
  trusted: Tally,
  uncertain: Tally,
}

// Returns a row for each weekday that the log covers, from Monday on.
pub fn days(over: Overflows) -> List<Row> {
  proved require over.are_covered()
  claim result.sum(row => row.trusted.micros) == total_micros(over.trusted)
  claim result.sum(row => row.uncertain.micros) == total_micros(over.uncertain)

  rows(over, :day).filter(row => row.covered_days > 0)
}

const most_hours_shown = 10

pub data Others { trusted: Tally = Tally {}, uncertain: Tally = Tally {} }
pub data Hours { worst: List<Row>, others: Others? }

pub spec fn Hours.trusted_micros(self) -> Int {
  @worst.sum(row => row.trusted.micros) + (@others?.trusted.micros else 0)
}

pub spec fn Hours.uncertain_micros(self) -> Int {
  @worst.sum(row => row.uncertain.micros) + (@others?.uncertain.micros else 0)
}

// Ranks the hours that have any time above capacity, and joins those that there's no room for.
pub fn hours(over: Overflows) -> Hours {
  claim result.trusted_micros() == total_micros(over.trusted)
  claim result.uncertain_micros() == total_micros(over.uncertain)

  ranked = rows(over, :hour)
    .filter(row => row.trusted.micros > 0 or row.uncertain.micros > 0)
    .sorted_by(row => (-row.trusted.micros, -row.uncertain.micros, row.place))
  if ranked.size <= most_hours_shown { return Hours { worst: ranked, others: none } }

  Hours { worst: ranked[..most_hours_shown], others: joined(ranked[most_hours_shown..]) }
}

fn joined(rest: [Row]) -> Others {
  claim result.trusted.micros == rest.sum(row => row.trusted.micros)
  claim result.uncertain.micros == rest.sum(row => row.uncertain.micros)

  var others = Others {}
  for row in rest {
    others.trusted.add(row.trusted.micros, row.trusted.peak)
    others.uncertain.add(row.uncertain.micros, row.uncertain.peak)
  }

  others
}

fn rows(over: Overflows, unit: Unit) -> List<Row> {
  claim result.sum(row => row.trusted.micros) == total_micros(over.trusted)
  claim result.sum(row => row.uncertain.micros) == total_micros(over.uncertain)
  claim every row in result { row.trusted.micros >= 0 and row.uncertain.micros >= 0 }
  claim if over.are_covered() {
    every row in result {
      row.covered_days > 0 or (row.trusted.micros == 0 and row.uncertain.micros == 0)
    }
  }

  overflow_days = wall_clock.dates_by_place(over.trusted.map(overflow => overflow.span), unit)
  covered_days = wall_clock.dates_by_place(over.covered, unit)
  trusted = tallies(over.trusted, unit)
  uncertain = tallies(over.uncertain, unit)
  List.filled_by(unit.per_week, place => Row {
    place,
    overflow_days: overflow_days[place],
    covered_days: covered_days[place],
    trusted: trusted[place],
    uncertain: uncertain[place],
  })
}

// Splits each overflow where the day or hour changes, and returns a tally for each in the week.
fn tallies(group: [Overflow], unit: Unit) -> List<Tally> {
  claim result.size == unit.per_week and every tally in result { tally.micros >= 0 }
  claim result.sum(tally => tally.micros) == total_micros(group)
  claim every place, tally in result {
    tally.micros == 0 or group.any(overflow => overflow.span.reaches(unit, place))
  }

  var found = List.filled(unit.per_week, Tally {})
  for index, overflow in group {
    invariant found.sum(tally => tally.micros) == total_micros(group[..index])

    span = overflow.span
    for number in span.first(unit)..span.last(unit) + 1 {
      invariant found.sum(tally => tally.micros)
        == total_micros(group[..index])
          + min(max(number * unit.micros, span.start), span.end)
          - span.start

      found[unit.place_in_week(number)].add(span.micros_in(unit, number), overflow.people)
    }
  }

  found
}

fn Tally.add(edit self, micros: Int, peak: Int) {
  @micros += micros
  @peak = max(@peak, peak)
}
