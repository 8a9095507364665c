// Turns a generated story into a log's text, and keeps what happened in it. This uses none of the
// program's code, so that it can judge the program's report.
import time

pub table Way | sign: Int | plural: Str | near: Str | far: Str {
  entry       | 1         | "entries"   | "outer"   | "inner"
  exit        | -1        | "exits"     | "inner"   | "outer"
}

// N and F break the near and far beams, and n and f clear them.
pub table Gait | sequence: Str | gap: Duration | description: Str {
  walking      | "NFnf"        | 210ms         | "looked clean"
  rushed       | "NFnf"        | 21ms          | "too quick for a person"
  slow         | "NFnf"        | 901ms         | "slow enough to be several people"
  wavering     | "NFfFnf"      | 210ms         | "went back and forth in the beams"
  garbled      | "NFFnf"       | 210ms         | "beam signals missing or simultaneous"
}

// Something stays in the beams for just under a minute, or for a minute or more.
pub type Obstacle = dawdler | suitcase | unbroken_line

pub type Few = Int where 1 <= it <= 4
pub type Congregation = Int where 1 <= it <= 12

pub type Scene =
  | group(Way, Gait, Few)
  | turnback(Way)
  | obstacle(Way, Obstacle)
  | minutes_pass(Few)
  | hour_passes
  | empty_room(false_alarm: Way?)
  | stuck_at_still(Way, Congregation)

pub type Story = List<Scene> where it.size <= 40

pub const emptied: List<Scene> = [:empty_room(none)]

pub data Sighting { at: Moment, way: Way, gait: Gait, is_in_empty_room: Bool }

pub data Telling {
  log: Text = "",
  now: Moment = Moment.epoch(),
  sightings: List<Sighting> = [],
  turnbacks: Int = 0,
  empty_after: List<Int> = [],             // How many sightings came before each empty room.
  still_since: List<Moment> = [],          // When each empty room's stillness began.
  blockages: List<(Moment, Moment)> = [],  // The start and end of each one that ended.
  stuck_since: Moment? = none,
}

// If it `ends_stuck`, a beam then breaks for good, and the room is left empty.
pub fn tell(story: [Scene], ends_stuck: Bool) -> Telling {
  var told = Telling {}
  told.write("motion moving", after: 0s)
  for scene in story { told.play(scene) }
  if ends_stuck {
    told.write("outer break", after: 0s)
    told.stuck_since = told.now
    told.play(:empty_room(none))
  }

  told.write("motion moving", after: 1s)
  told
}

fn Telling.play(edit self, scene: Scene) {
  match scene {
    :group(way, gait, people) => for _ in 0..people { @cross(way, gait) }
    :turnback(way) => {
      @trip_beams(way, "NFnNfn", 210ms)
      @turnbacks += 1
    }
    :obstacle(way, obstacle) => @obstruct(way, obstacle)
    :minutes_pass(minutes) => @now += 1m * minutes
    :hour_passes => @now += 1h
    :empty_room(none) => @keep_still([])
    :empty_room(some(way)) => @keep_still([way])
    :stuck_at_still(way, people) => @keep_still(List.filled(people, way))
  }
}

fn Telling.keep_still(edit self, crossings: [Way]) {
  @empty_after.push(@sightings.size)
  @write("motion still", after: 1s)
  @still_since.push(@now)
  @now += 10m
  for way in crossings { @cross(way, :walking, is_in_empty_room: true) }
  @write("motion moving", after: 10m)
}

fn Telling.obstruct(edit self, way: Way, obstacle: Obstacle) {
  began = @now
  @trip_beams(way, "N", 0s)
  if obstacle is :unbroken_line {
    @trip_beams(way, "Fnf", 30s)
    @sightings.push(Sighting { at: @now, way, gait: :slow, is_in_empty_room: false })
  } else {
    @trip_beams(way, "n", if obstacle is :dawdler { 1m - 1ms } else { 1m })
    @turnbacks += 1
  }

  if @now - began >= 1m { @blockages.push((began, @now)) }
}

fn Telling.cross(edit self, way: Way, gait: Gait, is_in_empty_room: Bool = false) {
  @trip_beams(way, gait.sequence, gait.gap)
  @sightings.push(Sighting { at: @now, way, gait, is_in_empty_room })
}

fn Telling.trip_beams(edit self, way: Way, sequence: Str, gap: Duration) {
  for letter in sequence.bytes {
    beam = if letter is 'N' | 'n' { way.near } else { way.far }
    @write("{beam} {if letter is 'N' | 'F' { "break" } else { "clear" }}", after: gap)
  }
}

fn Telling.write(edit self, signal: Str, after: Duration) {
  @now += after
  @log.add("{time.format(@now)} {signal}\n")
}
