// Spans and crossings for the tests of a single step. A time is in seconds since the epoch.
import ./doorway { Crossing, Direction }
import ./spans { Span }

pub fn span(start: Int, end: Int) -> Span {
  Span { start: Moment.from_seconds(start), end: Moment.from_seconds(end) }
}

pub fn crossing(second: Int, direction: Direction) -> Crossing {
  Crossing { at: Moment.from_seconds(second), direction, doubt: :clean }
}

pub fn crossings_at(seconds: [Int], direction: Direction) -> List<Crossing> {
  seconds.map(second => crossing(second, direction))
}
