import time

fn between(start: Str, end: Str, posix_zone: Str) -> List<ClockSpan> {
  span = Span {
    start: time.parse(start) else panic("not a time"),
    end: time.parse(end) else panic("not a time"),
  }

  WallClock(span, zone.parse_posix(posix_zone) else panic("not a zone")).shown(span)
}

// Returns the weekday from 0, the hour and the minutes in it, for each hour of each part.
fn hours_in(parts: [ClockSpan]) -> List<(Int, Int, Int)> {
  var hours = List<(Int, Int, Int)>()
  for part in parts {
    for number in part.first(:hour)..=part.last(:hour) {
      place = Unit.hour.place_in_week(number)
      hours.push((place / 24, place % 24, part.micros_in(:hour, number) * 1us / 1m))
    }
  }

  hours
}

const berlin = "CET-1CEST,M3.5.0,M10.5.0/3"

test "a span includes its start but not its end" {
  monday = between("2027-01-04T00:00:00Z", "2027-01-05T00:00:00Z", "UTC0")
  expect dates_by_place(monday, :day) == [1, 0, 0, 0, 0, 0, 0]
  expect dates_by_place(monday, :hour) == List.filled(24, 1) + List.filled(144, 0)
  expect between("2027-01-04T12:30:00Z", "2027-01-04T12:30:00Z", "UTC0").is_empty()
}

test "hours change by the zone's clock, even before 1970 and after 9999" {
  expect hours_in(between("2027-01-10T18:00:00Z", "2027-01-10T19:00:00Z", "NPT-5:45"))
    == [(6, 23, 15), (0, 0, 45)]
  expect hours_in(between("1969-12-28T23:50:00Z", "1969-12-29T00:20:00Z", "UTC0"))
    == [(6, 23, 10), (0, 0, 20)]
  expect hours_in(between("9999-12-31T14:30:00Z", "9999-12-31T15:30:00Z", "JST-9"))
    == [(4, 23, 30), (5, 0, 30)]
}

test "an hour that the clocks skip isn't covered" {
  night = between("2027-03-28T01:30:00+01:00", "2027-03-28T03:10:00+02:00", berlin)
  expect hours_in(night) == [(6, 1, 30), (6, 3, 10)]
  expect dates_by_place(night, :hour)[144..149] == [0, 1, 0, 1, 0]
}

test "an hour that the clocks repeat has both spells, on one date" {
  night = between("2027-10-31T02:15:00+02:00", "2027-10-31T03:10:00+01:00", berlin)
  expect hours_in(night) == [(6, 2, 45), (6, 2, 60), (6, 3, 10)]
  expect dates_by_place(night, :hour)[144..149] == [0, 0, 1, 1, 0]
}

test "the clocks can go back to a date before the span's first" {
  newfoundland = "NST3:30NDT,M3.2.0/0:01,M11.1.0/0:01"
  night = between("2010-11-07T00:00:00-02:30", "2010-11-07T00:30:00-03:30", newfoundland)
  expect hours_in(night) == [(6, 0, 1), (5, 23, 59), (6, 0, 30)]
  expect dates_by_place(night, :day) == [0, 0, 0, 0, 0, 1, 1]
}
