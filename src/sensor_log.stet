// Reads the counter's log, which has a line for each change that a sensor reports:
//
//     2027-01-08T12:04:31.250Z outer break
import time
import ./spans { Timed, in_time_order }

// The outer beam is on the corridor's side of the door, and the inner one is on the room's.
pub type Beam = outer | inner

pub type Signal = broken(Beam) | cleared(Beam) | still | moving
pub data Event { at: Moment, signal: Signal }

pub Event is Timed {
  fn time(self) -> Moment { @at }
}

type Sensor = outer | inner | motion

table sensor_of(signal: Signal) -> Sensor {
  :broken(:outer) or :cleared(:outer) => :outer
  :broken(:inner) or :cleared(:inner) => :inner
  :still or :moving                   => :motion
}

pub table Problem | message: Str {
  not_text        | "the line isn't UTF-8 text"
  wrong_shape     | "expected a time, a sensor and a state"
  bad_time        | "expected a time with its offset, like 2027-01-08T12:04:31.250Z or 2027-01-08T13:04:31.250+01:00"
  bad_signal      | "expected outer or inner with break or clear, or motion with still or moving"
  out_of_order    | "the time is earlier than the one before it"
}

pub type SensorLog {
  pub readonly events: List<Event>,
  latest: [Event?; 3],  // Each sensor's last event.
}
  claim in_time_order(@events)
  claim every sensor: Sensor { @latest[Int(sensor)] == latest_of(@events, sensor) }

spec fn latest_of(events: [Event], sensor: Sensor) -> Event? {
  last = events.last() else return none
  if sensor_of(last.signal) == sensor { last } else { latest_of(events[..events.size - 1], sensor) }
}

// Whether an event has the same time and state as its sensor's previous one.
spec fn is_duplicate(event: Event, earlier: [Event]) -> Bool {
  latest_of(earlier, sensor_of(event.signal)) == event
}

pub fn SensorLog.new() -> SensorLog { SensorLog { events: [], latest: [none, none, none] } }

// A line that was logged twice is ignored. Otherwise, a clock that jumped back would spoil every
// duration, so such a log is refused and not sorted.
pub fn SensorLog.add(edit self, event: Event) {
  spec is_new = not is_duplicate(event, old @events)
  claim fails == (is_new and (old @events).any(earlier => earlier.at > event.at))
  claim @events == if succeeds and is_new { old @events + [event] } else { old @events }

  // So adding it again would change nothing.
  claim if succeeds { is_duplicate(event, @events) }

  sensor = sensor_of(event.signal)
  if @latest[Int(sensor)] == event { return }
  if @events.last() is some(last) and event.at < last.at { fail Problem.out_of_order }
  @events.push(event)
  @latest[Int(sensor)] = event
}

// Blank lines are skipped, and so is everything after a #.
pub fn SensorLog.add_line(edit self, line: [u8]) {
  text = line.cut('#').0.utf8() else fail Problem.not_text
  if text.is_blank() { return }

  [stamp, sensor, state] = text.words().list() else fail Problem.wrong_shape
  at = time.parse(stamp) else fail Problem.bad_time
  signal = signal_named(sensor, state) else fail Problem.bad_signal
  @add(Event { at, signal })
}

table signal_named(sensor: Str, state: Str) -> Signal? {
  "outer"  | "break"  => :broken(:outer)
  "outer"  | "clear"  => :cleared(:outer)
  "inner"  | "break"  => :broken(:inner)
  "inner"  | "clear"  => :cleared(:inner)
  "motion" | "still"  => :still
  "motion" | "moving" => :moving
  _        | _        => none
}
