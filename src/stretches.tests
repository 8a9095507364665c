import ./fixtures { crossings_at, span }

test "a log that's never known to be empty is one stretch" {
  expect find([], [], []) == [Traffic { entries: 0, exits: 0 }]
  expect find(crossings_at([1, 1], :exit), [], [])
    == [Traffic { entries: 0, exits: 2, span: span(1, 1) }]
}

test "a crossing in an empty room is in no stretch, even at its very ends" {
  crossings = crossings_at([9, 10, 15, 20, 21], :entry) + crossings_at([29, 30, 31, 32], :exit)
  empty = [span(10, 20), span(30, 30)]
  expect find(crossings, [], empty) == [
    Traffic { entries: 1, exits: 0, span: span(9, 9) },
    Traffic { entries: 1, exits: 1, span: span(21, 29) },
    Traffic { entries: 0, exits: 2, span: span(31, 32) },
  ]
  expect empty.map(each => traffic_while_empty(each, crossings, [])) == [
    Traffic { entries: 3, exits: 0, span: span(10, 20) },
    Traffic { entries: 0, exits: 1, span: span(30, 30) },
  ]
}
