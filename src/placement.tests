// All of the times are in microseconds from the epoch.
import ./doorway { Crossing }
import ./stillness { Span }

fn moment(micros: Int) -> Moment { Moment.epoch() + 1us * micros }

fn removed_at(times: [Int]) -> List<Correction> {
  times.map(micros => Correction {
    crossing: Crossing { at: moment(micros), direction: :entry, doubt: :fleeting },
    people: 0,
  })
}

fn placed(times: [Int], spans: [(Int, Int)]) -> Placement {
  found = spans.map(((start, end)) => Gathering {
    span: Span { start: moment(start), end: moment(end) },
    peak: 2,
  })

  Placement.of(removed_at(times), found)
}

test "a gathering includes its start and its end, and not a microsecond more" {
  expect placed([9, 10, 20, 21, 29, 35, 41], [(10, 20), (30, 40)]) == Placement {
    under: [removed_at([10, 20]), removed_at([35])],
    outside: removed_at([9, 21, 29, 41]),
  }
}

test "a shared moment goes to the first gathering, even one that lasts no time" {
  expect placed([20, 20, 21], [(10, 20), (20, 20), (20, 30)])
    == Placement { under: [removed_at([20, 20]), [], removed_at([21])], outside: [] }
  expect placed([20], [(20, 20), (20, 30)])
    == Placement { under: [removed_at([20]), []], outside: [] }
}

test "there may be no gatherings, or no corrections" {
  expect placed([5, 5], []) == Placement { under: [], outside: removed_at([5, 5]) }
  expect placed([], [(10, 20)]) == Placement { under: [[]], outside: [] }
}
