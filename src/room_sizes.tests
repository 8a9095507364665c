import ./spans { Span }

test "19 days allow no overflow day, 20 to 39 allow one, and 40 allow two" {
  expect [0, 19, 20, 39, 40, 60].map(days => needed_size([9, 14, 7], days, capacity: 4))
    == [14, 14, 9, 9, 7, 4]
}

test "days with the same peak are let off together or not at all" {
  expect [20, 40, 60].map(days => needed_size([9, 6, 9, 9], days, capacity: 4)) == [9, 9, 6]
}

fn peaking_at(peak: Int) -> List<Gathering> {
  [Gathering { span: Span { start: Moment.epoch(), end: Moment.epoch() }, peak }]
}

test "each size is shown once, and none is below today's" {
  expect sizes_to_show(5, peaking_at(20), needed: 10) == [5, 10, 15, 20]
  expect sizes_to_show(4, peaking_at(11), needed: 9) == [4, 5, 9, 10, 11]
  expect sizes_to_show(12, peaking_at(7), needed: 12) == [12]
  expect sizes_to_show(Int.max_value(), [], needed: Int.max_value()) == [Int.max_value()]
}
