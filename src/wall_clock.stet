// Places spans of time in the days and hours that a zone's clocks show.
import zone { Zone }
import ./stillness { Span }

// A span in which the clocks weren't changed, as they showed it. It includes its start but not its
// end, and both are in microseconds since a Monday's midnight.
pub data ClockSpan { start: Int, end: Int } where start < end

// Days and hours are numbered from that midnight, so one that the clocks repeat has one number.
pub table Unit | micros: Int    | per_week: Int {
  day          | 86_400_000_000 | 7
  hour         | 3_600_000_000  | 168
}

// 1970 began on a Thursday.
const epoch_after_monday = 72h

// While the clocks are set one way, they show a moment's microseconds plus `shift`.
data Setting { span: Span, shift: Int }

pub type WallClock { settings: List<Setting> }

// Finds a period's clock changes once, since a zone that's always on summer time is slow to ask.
pub fn WallClock.new(period: Span, local: Zone) -> WallClock {
  var settings = List<Setting>(), start = period.start
  while start < period.end {
    end = min(local.next_change(start) else period.end, period.end)
    shift = (epoch_after_monday + 1s * local.offset_at(start).seconds).micros()
    settings.push(Setting { span: Span { start, end }, shift })
    start = end
  }

  WallClock { settings }
}

// Cuts a span of the period wherever the clocks change. One that lasts no time has no parts.
pub fn WallClock.shown(self, span: Span) -> List<ClockSpan> {
  require span.start <= span.end
  claim result.sum(part => part.end - part.start) == (span.end - span.start).micros()

  var parts = List<ClockSpan>(), from = span.start
  while from < span.end {
    invariant from <= span.end
    invariant parts.sum(part => part.end - part.start) == (from - span.start).micros()

    setting = @settings[@settings.partition_point(earlier => earlier.span.end <= from)]
    until = min(setting.span.end, span.end)
    parts.push(ClockSpan {
      start: from.micros() + setting.shift,
      end: until.micros() + setting.shift,
    })

    from = until
  }

  parts
}

pub fn ClockSpan.micros(self) -> Int { @end - @start }

// The numbers of the first and last day or hour that have any of the span.
pub fn ClockSpan.first(self, unit: Unit) -> Int { @start.floor_div(unit.micros) }
pub fn ClockSpan.last(self, unit: Unit) -> Int { (@end - 1).floor_div(unit.micros) }

// How much of the span is in one of those.
pub fn ClockSpan.micros_in(self, unit: Unit, number: Int) -> Int {
  min(@end, (number + 1) * unit.micros) - max(@start, number * unit.micros)
}

// Monday, and its first hour, have place 0.
pub fn Unit.place_in_week(self, number: Int) -> Int { number.floor_mod(@per_week) }

// For each day or hour of the week, counts the dates on which the spans have any part of it.
pub fn dates_by_place(spans: [ClockSpan], unit: Unit) -> List<Int> {
  claim result.size == unit.per_week and every dates in result { dates >= 0 }

  var dates = List.filled(unit.per_week, 0), uncounted = Int.min_value()

  // When the clocks go back, a later span can start earlier.
  for span in spans.sorted_by(span => span.start) {
    for number in max(uncounted, span.first(unit))..span.last(unit) + 1 {
      dates[unit.place_in_week(number)] += 1
    }

    uncounted = max(uncounted, span.last(unit) + 1)
  }

  dates
}
