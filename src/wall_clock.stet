// Places spans of time in the days and hours that a zone's clocks show.
import zone { Zone }
import ./spans { Span }

// A span in which the clocks weren't changed, as they showed it. It includes its start but not its
// end, and both are in microseconds since a Monday's midnight.
pub data ClockSpan { start: Int, end: Int } where start < end

// Days and hours are numbered from that midnight, so one that the clocks repeat has one number.
pub table Unit | micros: Int    | per_week: Int {
  day          | 86_400_000_000 | 7
  hour         | 3_600_000_000  | 168
}

// 1970 began on a Thursday.
const epoch_after_monday = 72h

// The clocks over a period. They were left alone during `spans[i]`, and showed it as `covered[i]`.
pub type WallClock { spans: List<Span>, pub readonly covered: List<ClockSpan> }
  claim are_alike(@spans, @covered)

spec fn are_alike(spans: [Span], shown: [ClockSpan]) -> Bool {
  spans.size == shown.size and every i, span in spans {
    (span.end - span.start).micros() == shown[i].end - shown[i].start
  }
}

pub spec fn ClockSpan.is_within(self, spans: [ClockSpan]) -> Bool {
  any span in spans { span.start <= @start and @end <= span.end }
}

// Finds a period's clock changes once, since a zone that's always on summer time is slow to ask.
pub fn WallClock.new(period: Span, local: Zone) -> WallClock {
  var spans = List<Span>(), covered = List<ClockSpan>(), start = period.start
  while start < period.end {
    end = min(local.next_change(start) else period.end, period.end)
    shift = (epoch_after_monday + 1s * local.offset_at(start).seconds).micros()
    spans.push(Span { start, end })
    covered.push(ClockSpan { start: start.micros() + shift, end: end.micros() + shift })
    start = end
  }

  WallClock { spans, covered }
}

// Cuts a span of the period wherever the clocks change. One that lasts no time has no parts.
pub fn WallClock.shown(self, span: Span) -> List<ClockSpan> {
  require span.start <= span.end
  claim result.sum(part => part.end - part.start) == (span.end - span.start).micros()
  claim every part in result { part.is_within(@covered) }

  var parts = List<ClockSpan>(), from = span.start
  while from < span.end {
    index = @spans.partition_point(steady => steady.end <= from)
    steady = @spans[index]
    if from < steady.start { panic("the span is within the period") }
    until = min(steady.end, span.end)
    start = @covered[index].start + (from - steady.start).micros()
    parts.push(ClockSpan { start, end: start + (until - from).micros() })
    from = until
  }

  parts
}

pub fn ClockSpan.micros(self) -> Int { @end - @start }

// The numbers of the first and last day or hour that have any of the span.
pub fn ClockSpan.first(self, unit: Unit) -> Int { @start.floor_div(unit.micros) }
pub fn ClockSpan.last(self, unit: Unit) -> Int { (@end - 1).floor_div(unit.micros) }

// How much of the span is in one of those.
pub fn ClockSpan.micros_in(self, unit: Unit, number: Int) -> Int {
  min(@end, (number + 1) * unit.micros) - max(@start, number * unit.micros)
}

// Monday, and its first hour, have place 0.
pub fn Unit.place_in_week(self, number: Int) -> Int { number.floor_mod(@per_week) }

// Whether any of the span is in that day or hour of the week.
pub spec fn ClockSpan.reaches(self, unit: Unit, place: Int) -> Bool {
  any number in @first(unit)..@last(unit) + 1 { unit.place_in_week(number) == place }
}

// For each day or hour of the week, counts the dates on which the spans have any part of it.
pub fn dates_by_place(spans: [ClockSpan], unit: Unit) -> List<Int> {
  claim result.size == unit.per_week and every dates in result { dates >= 0 }
  claim every place, dates in result { (dates > 0) == spans.any(span => span.reaches(unit, place)) }

  var dates = List.filled(unit.per_week, 0), uncounted = Int.min_value()

  // When the clocks go back, a later span can start earlier.
  in_order = spans.sorted_by(span => span.start)
  for index, span in in_order {
    invariant if index == 0 {
      uncounted == Int.min_value()
    } else {
      every number in in_order[index - 1].first(unit)..uncounted {
        dates[unit.place_in_week(number)] > 0
      }
    }

    invariant every place, count in dates {
      (count > 0) == in_order[..index].any(done => done.reaches(unit, place))
    }

    spec before = dates
    for number in max(uncounted, span.first(unit))..span.last(unit) + 1 {
      invariant every done in span.first(unit)..number { dates[unit.place_in_week(done)] > 0 }
      invariant every place, count in dates {
        count >= before[place] and (count == before[place] or span.reaches(unit, place))
      }

      dates[unit.place_in_week(number)] += 1
    }

    uncounted = max(uncounted, span.last(unit) + 1)
  }

  dates
}
