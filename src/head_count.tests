import ./fixtures { crossing, span }

test "levels run from the start of the log to its end" {
  expect levels(span(0, 9), [], []) == [Level { span: span(0, 9), people: 0 }]
  expect levels(span(0, 9), [crossing(4, :entry)], [])
    == [Level { span: span(0, 4), people: 0 }, Level { span: span(4, 9), people: 1 }]
}

test "drift doesn't carry past an empty room" {
  crossings = [
    crossing(11, :entry),
    crossing(12, :entry),
    crossing(13, :exit),
    crossing(31, :entry),
    crossing(32, :exit),
    crossing(33, :exit),
  ]
  expect corrected_counts(crossings, [span(0, 10), span(20, 30), span(40, 50)])
    == [0, 1, 2, 0, 2, 1, 0]
}

test "crossings in an empty room are removed and listed, even at its very ends" {
  crossings = [crossing(10, :entry), crossing(20, :exit)]
  expect corrections(crossings, levels(span(0, 30), crossings, [span(10, 20)]))
    == crossings.map(removed => Correction { crossing: removed, people: 0 })
}

test "people who were inside at either end of the log aren't corrections" {
  crossings = [crossing(1, :exit), crossing(2, :exit), crossing(25, :entry)]
  corrected = levels(span(0, 30), crossings, [span(10, 20)])
  expect corrected.map(level => level.people) == [2, 1, 0, 1]
  expect corrections(crossings, corrected).is_empty()
}

test "an added crossing is listed" {
  crossings = [crossing(11, :entry), crossing(12, :exit), crossing(13, :exit)]
  expect corrections(crossings, levels(span(0, 30), crossings, [span(0, 10)]))
    == [Correction { crossing: crossings[0], people: 2 }]
}

test "the doubtful crossing is the one corrected, before, between and after the empty times" {
  (before, between, after) = (each(0, 1), each(3, 4), each(6, 7))
  var crossings = List<Crossing>()
  for second in [1, 21] {
    crossings += [
      crossing(second, :entry),
      crossing(second + 1, :entry),
      crossing(second + 2, :exit),
    ]
  }

  crossings += [41, 42].map(at => crossing(at, :entry))
    + [43, 44, 45].map(at => crossing(at, :exit))
  for index in [before, between, after] { crossings[index].doubt = :garbled }

  expect corrections(crossings, levels(span(0, 50), crossings, [span(10, 20), span(30, 40)])) == [
    Correction { crossing: crossings[before], people: 0 },
    Correction { crossing: crossings[between], people: 0 },
    Correction { crossing: crossings[after], people: 2 },
  ]
}
