// Groups the head count into gatherings, and says how far each one can be trusted.
import ./head_count { Level }
import ./stillness { Span }

pub data Gathering {
  span: Span,
  peak: Int,
  micros_above: Int = 0,  // The time above capacity. Sums of Durations are clamped, not exact.
  overflow: Span? = none,  // From the first moment above capacity to the last.
  longest_lull: Duration = 0s,  // The longest time with no crossing.
}

// A gathering is an unbroken spell with at least `min_people` inside. An overflow always is one.
pub fn find(levels: [Level], capacity: Int, min_people: Int) -> List<Gathering> {
  // All of the time above capacity is reported, and no other time is.
  claim result.sum(gathering => gathering.micros_above)
    == levels.sum(level => if level.people > capacity {
      (level.span.end - level.span.start).micros()
    } else {
      0
    })

  // No peak is made up, and no overflow is higher than every peak.
  claim every gathering in result { levels.any(level => level.people == gathering.peak) }
  claim every level in levels {
    if level.people > capacity { result.any(gathering => gathering.peak >= level.people) }
  }

  claim every gathering in result {
    (gathering.overflow is not none) == (gathering.peak > capacity)
  }

  var found = List<Gathering>(), is_under_way = false
  for level in levels {
    if level.people < min_people and level.people <= capacity {
      is_under_way = false
      continue
    }

    if not is_under_way {
      found.push(Gathering { span: level.span, peak: level.people })
    }

    is_under_way = true
    found[found.size - 1].include(level, capacity)
  }

  found
}

fn Gathering.include(edit self, level: Level, capacity: Int) {
  @span.end = level.span.end
  @peak = max(@peak, level.people)
  @longest_lull = max(@longest_lull, level.span.length())
  if level.people > capacity {
    @micros_above += level.span.length().micros()
    @overflow = Span { start: @overflow?.start else level.span.start, end: level.span.end }
  }
}

// Why a gathering is too uncertain to be used as evidence.
pub table Caveat   | description: Str {
  not_empty_before | "not known empty before"
  not_empty_after  | "not known empty after"
  long_lull        | "no crossing for over an hour"
}

// If the counter loses power, a crowd seems to stay until it's back.
const longest_likely_lull = 1h

pub fn Gathering.caveat(self, empty: [Span]) -> Caveat? {
  if not (empty.first() is some(first) and first.end <= @span.start) { return :not_empty_before }
  if not (empty.last() is some(last) and @span.end <= last.start) { return :not_empty_after }
  if @longest_lull > longest_likely_lull { :long_lull } else { none }
}
