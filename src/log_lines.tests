// Writes a log's lines by hand. A time of day is on Monday 2027-01-04, in UTC.
import time
import ./sensor_log { SensorLog }

// O and I break the outer and inner beams, and o and i clear them.
pub const enters = "OIoi"
pub const leaves = "IOio"

pub type Line = (Moment, Text)

fn moment(clock: Str) -> Moment { time.parse("2027-01-04T{clock}Z") else panic("not a time") }

pub fn motion(clock: Str, state: Str) -> List<Line> { [(moment(clock), "motion {state}")] }

pub fn still(from: Str, until: Str) -> List<Line> {
  motion(from, "still") + motion(until, "moving")
}

// The first person's last signal is at `clock`, and each signal comes `pace` after the one before.
pub fn beams(
  clock: Str,
  sequence: Str,
  people: Int = 1,
  apart: Duration = 10s,
  pace: Duration = 200ms,
) -> List<Line> {
  var lines = List<Line>()
  for person in 0..people {
    for index, letter in sequence.bytes {
      at = moment(clock) + apart * person - pace * (sequence.size - 1 - index)
      beam = if letter is 'O' | 'o' { "outer" } else { "inner" }
      lines.push((at, "{beam} {if letter is 'O' | 'I' { "break" } else { "clear" }}"))
    }
  }

  lines
}

// Moves the lines to another day of January.
pub fn on(day: Int, lines: [Line]) -> List<Line> {
  lines.map(((at, signal)) => (at + 24h * (day - 4), signal))
}

pub fn log_of(parts: [List<Line>]) -> SensorLog {
  var log = SensorLog()
  for (at, signal) in parts.flat_map(lines => lines).sorted_by(line => line.0) {
    log.add_line("{at} {signal}")
  }

  log
}
