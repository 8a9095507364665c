// Writes a log's lines by hand, and gets its report. A time of day is on Monday 2027-01-04, in UTC.
import time
import zone { Zone }
import ./report { Layout }
import ./sensor_log { SensorLog }
import ./survey { Room, Survey }

// O and I break the outer and inner beams, and o and i clear them.
pub const enters = "OIoi"
pub const leaves = "IOio"

pub type Line = (Moment, Text)

fn moment(clock: Str) -> Moment { time.parse("2027-01-04T{clock}Z") else panic("not a time") }

pub fn motion(clock: Str, state: Str) -> List<Line> { [(moment(clock), "motion {state}")] }

pub fn still(from: Str, until: Str) -> List<Line> {
  motion(from, "still") + motion(until, "moving")
}

pub fn still_until_evening(from: Str) -> List<Line> {
  motion(from, "still") + motion("20:00:00", "still")
}

pub fn empty_morning_and_evening() -> List<Line> {
  still("11:00:00", "12:00:00") + motion("18:00:00", "still") + motion("19:00:00", "still")
}

// The first signal is at `start`, and each of the others comes `pace` after the one before.
pub fn beams_from(start: Moment, sequence: Str, pace: Duration) -> List<Line> {
  List.filled_by(sequence.size, index => {
    beam = if sequence[index] is 'O' | 'o' { "outer" } else { "inner" }
    state = if sequence[index] is 'O' | 'I' { "break" } else { "clear" }
    (start + pace * index, "{beam} {state}")
  })
}

// Several people make the same sequence in turn. The first one's last signal is at `clock`.
pub fn beams(
  clock: Str,
  sequence: Str,
  people: Int = 1,
  apart: Duration = 10s,
  pace: Duration = 200ms,
) -> List<Line> {
  start = moment(clock) - pace * (sequence.size - 1)
  var lines = List<Line>()
  for person in 0..people {
    lines.append(beams_from(start + apart * person, sequence, pace))
  }

  lines
}

pub fn shifted(delay: Duration, lines: [Line]) -> List<Line> {
  lines.map(((at, signal)) => (at + delay, signal))
}

// Moves the lines to another day of January.
pub fn on(day: Int, lines: [Line]) -> List<Line> { shifted(24h * (day - 4), lines) }

// Returns the log's lines in time order. Those that share a time keep their order.
pub fn written(parts: [List<Line>]) -> List<Text> {
  parts.flat_map(lines => lines).sorted_by(line => line.0).map(((at, signal)) => "{at} {signal}")
}

pub fn log_of(parts: [List<Line>]) -> SensorLog {
  var log = SensorLog()
  for line in written(parts) { log.add_line(line) }
  log
}

pub fn survey_of(
  capacity: Int,
  parts: [List<Line>],
  min_people: Int = 2,
  still_for: Duration = 20m,
) -> Survey {
  Survey.of(log_of(parts), Room { capacity, min_people, still_for })
    else panic("the log has events")
}

pub fn report_of(
  capacity: Int,
  parts: [List<Line>],
  min_people: Int = 2,
  with_overview: Bool = false,
  by_gathering: Bool = false,
) -> Text {
  found = survey_of(capacity, parts, min_people)
  report.write(found, Zone.new_utc(), Layout { with_overview, by_gathering })
}

// Returns the summary's lines after the period and the capacity.
pub fn findings(printed: Str) -> List<Str> { copy printed.cut_text("\n\n").0.lines()[2..] }
