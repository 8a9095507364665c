import ./wall_clock { ClockSpan }

fn at_hour(place: Int, length: Duration) -> Overflow {
  start = place * Unit.hour.micros
  Overflow { span: ClockSpan { start, end: start + length.micros() }, people: 5 }
}

fn hours_of(trusted: List<Overflow>, uncertain: List<Overflow>) -> Hours {
  hours(Overflows { covered: [at_hour(0, 168h).span], trusted, uncertain })
}

test "hours are ranked before rounding, and trusted time outranks any uncertain time" {
  trusted = [at_hour(1, 1s), at_hour(2, 1s), at_hour(3, 1s), at_hour(4, 1s + 1us)]
  uncertain = [at_hour(0, 1h), at_hour(3, 1us)]
  expect hours_of(trusted, uncertain).worst.map(row => row.place) == [4, 3, 1, 2, 0]
}

test "ten hours have no others, and an eleventh is the only other" {
  ten = List.filled_by(10, place => at_hour(place, 1m))
  expect hours_of(ten, []).others is none
  expect hours_of(ten, [at_hour(20, 1us)]).others
    == Others { uncertain: Tally { micros: 1, peak: 5 } }
}
