import ./fixtures { crossings_at, span }

test "a log that's never known to be empty is one stretch" {
  expect find([], [], []) == [Stretch { entries: 0, exits: 0 }]
  expect find(crossings_at([1, 1], :exit), [], []) == [Stretch { entries: 0, exits: 2 }]
}

test "a crossing in an empty room is in no stretch, even at its very ends" {
  crossings = crossings_at([9, 10, 15, 20, 21], :entry) + crossings_at([29, 30, 31, 32], :exit)
  expect find(crossings, [], [span(10, 20), span(30, 30)]) == [
    Stretch { entries: 1, exits: 0 },
    Stretch { entries: 1, exits: 1 },
    Stretch { entries: 0, exits: 2 },
  ]
}
