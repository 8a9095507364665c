// Turns a generated story into a log's text, and keeps what happened in it. This uses none of the
// program's code, so that it can judge the program's report.
import time

pub table Way | sign: Int | plural: Str | near: Str | far: Str {
  entry       | 1         | "entries"   | "outer"   | "inner"
  exit        | -1        | "exits"     | "inner"   | "outer"
}

// N and F break the near and far beams, and n and f clear them.
pub table Gait | sequence: Str | gap: Duration | description: Str {
  walking      | "NFnf"        | 210ms         | "looked clean"
  rushed       | "NFnf"        | 21ms          | "too quick for a person"
  slow         | "NFnf"        | 901ms         | "slow enough to be several people"
  wavering     | "NFfFnf"      | 210ms         | "went back and forth in the beams"
  garbled      | "NFFnf"       | 210ms         | "beam signals missing or simultaneous"
}

pub type Few = Int where 1 <= it <= 4

pub type Scene =
  | group(Way, Gait, Few)
  | turnback(Way)
  | minutes_pass(Few)
  | hour_passes
  | empty_room(false_alarm: Way?)

pub type Story = List<Scene> where it.size <= 40

pub data Sighting { at: Moment, way: Way, gait: Gait, is_in_empty_room: Bool }

pub data Telling {
  log: Text = "",
  now: Moment = Moment.epoch(),
  sightings: List<Sighting> = [],
  turnbacks: Int = 0,
  empty_after: List<Int> = [],  // How many sightings came before each empty room.
}

pub fn tell(story: [Scene]) -> Telling {
  var told = Telling {}
  told.write("motion moving", after: 0s)
  for scene in story {
    match scene {
      :group(way, gait, people) => for _ in 0..people { told.cross(way, gait) }
      :turnback(way) => {
        told.trip_beams(way, "NFnNfn", 210ms)
        told.turnbacks += 1
      }
      :minutes_pass(minutes) => told.now += 1m * minutes
      :hour_passes => told.now += 1h
      :empty_room(false_alarm) => {
        told.empty_after.push(told.sightings.size)
        told.write("motion still", after: 1s)
        told.now += 10m
        if false_alarm is some(way) { told.cross(way, :walking, is_in_empty_room: true) }
        told.write("motion moving", after: 10m)
      }
    }
  }

  told.write("motion moving", after: 1s)
  told
}

fn Telling.cross(edit self, way: Way, gait: Gait, is_in_empty_room: Bool = false) {
  @trip_beams(way, gait.sequence, gait.gap)
  @sightings.push(Sighting { at: @now, way, gait, is_in_empty_room })
}

fn Telling.trip_beams(edit self, way: Way, sequence: Str, gap: Duration) {
  for letter in sequence.bytes {
    beam = if letter is 'N' | 'n' { way.near } else { way.far }
    @write("{beam} {if letter is 'N' | 'F' { "break" } else { "clear" }}", after: gap)
  }
}

fn Telling.write(edit self, signal: Str, after: Duration) {
  @now += after
  @log.add("{time.format(@now)} {signal}\n")
}
