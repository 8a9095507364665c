fn minutes(start: Int, end: Int) -> Span {
  Span { start: Moment.from_seconds(start * 60), end: Moment.from_seconds(end * 60) }
}

fn each_minute(counts: [Int]) -> List<Level> {
  List.filled_by(counts.size, minute => Level {
    span: minutes(minute, minute + 1),
    people: counts[minute],
  })
}

test "a gathering ends when too few people are left" {
  found = find(each_minute([0, 1, 2, 3, 2, 1, 2, 0, 1]), capacity: 9, min_people: 2)
  expect found.map(gathering => (gathering.span, gathering.peak))
    == [(minutes(2, 5), 3), (minutes(6, 7), 2)]
}

test "a full room isn't over capacity" {
  expect find(each_minute([0, 3, 0]), capacity: 3, min_people: 2)
    == [Gathering { span: minutes(1, 2), peak: 3, first_level: 1, end_level: 2, longest_lull: 1m }]
}

test "a dip between overflows isn't time above capacity" {
  found = find(each_minute([2, 4, 3, 5, 4, 2]), capacity: 3, min_people: 2)
  expect found.size == 1 and found[0].overflow == minutes(1, 5)
  expect found[0].micros_above * 1us == 3m
  expect (found[0].first_level, found[0].end_level) == (0, 6)
}

test "an overflow is a gathering even if it's smaller than the minimum" {
  expect find(each_minute([3, 4, 3]), capacity: 3, min_people: 9).map(found => found.span)
    == [minutes(1, 2)]
}
