// Reads the beams' breaks and clears as entries, exits and turnbacks.
import ./sensor_log { Beam, Event, SensorLog, Signal }
import ./spans { Span, Timed, follow_in_turn, in_time_order }

part proofs/doorway

// `sign` is what one person going that way does to the head count.
pub table Direction | sign: Int | plural: Str {
  entry             | 1         | "entries"
  exit              | -1        | "exits"
}

// Why a crossing may not have been exactly one person.
pub table Doubt | description: Str {
  clean         | "looked clean"
  slow          | "slow enough to be several people"
  fleeting      | "too quick for a person"
  wavering      | "went back and forth in the beams"
  garbled       | "beam signals missing or simultaneous"
}

// `at` is when the doorway was clear again.
pub data Crossing { at: Moment, direction: Direction, doubt: Doubt }

pub Crossing is Timed {
  fn time(self) -> Moment { @at }
}

// One person at a walk blocks the beams for about half a second.
const quickest_walk = 200ms
const slowest_walk = 1500ms

// A crowd or a suitcase in the doorway can hide any number of crossings.
const shortest_blockage = 1m

// A clean crossing breaks each beam once and clears it once.
const clean_changes = 4

// A passage lasts from the first break until both beams are clear.
data Passage {
  from: Beam,
  began: Moment,
  last_change: Moment,
  changes: Int = 1,
  is_garbled: Bool = false,
}

fn Passage.length(self) -> Duration { @last_change - @began }

fn Passage.doubt(self) -> Doubt {
  if @length() < quickest_walk { return :fleeting }
  if @is_garbled { return :garbled }
  if @changes > clean_changes { return :wavering }
  if @length() > slowest_walk { :slow } else { :clean }
}

// A passage that ends on the side where it began is a turnback, and has no direction.
table direction_of(first_broken: Beam, last_cleared: Beam) -> Direction? {
  :outer | :inner => :entry
  :inner | :outer => :exit
  _      | _      => none
}

pub type Doorway {
  pub readonly crossings: List<Crossing> = [],
  pub readonly turnbacks: Int = 0,
  pub readonly repeated_signals: Int = 0,   // Each one means that the log lost a line.
  pub readonly blockages: List<Span> = [],  // Those that ended. See also `blocked_since`.
  is_outer_broken: Bool = false,
  is_inner_broken: Bool = false,
  passage: Passage? = none,
}
  claim (@passage is not none) == (@is_outer_broken or @is_inner_broken)

// Whether the last that a beam reported was a break.
spec fn is_left_broken(events: [Event], beam: Beam) -> Bool {
  last = events.last() else return false
  last.signal == :broken(beam)
    or (last.signal != :cleared(beam) and is_left_broken(events[..events.size - 1], beam))
}

spec fn is_left_clear(events: [Event]) -> Bool {
  not is_left_broken(events, :outer) and not is_left_broken(events, :inner)
}

// The first signal since both beams were last clear, or none if they're clear now.
spec fn opening_signal(events: [Event]) -> Signal? {
  if is_left_clear(events) { return none }
  opening_signal(events[..events.size - 1]) else events[events.size - 1].signal
}

// The time and direction of each crossing that the events show.
pub spec fn crossings_in(events: [Event]) -> [(Moment, Direction)] {
  last = events.last() else return []
  earlier = events[..events.size - 1]
  if not is_left_clear(events) { return crossings_in(earlier) }

  match (opening_signal(earlier), last.signal) {
    (some(:broken(:outer)), :cleared(:inner)) =>
      crossings_in(earlier) + [(last.at, Direction.entry)]
    (some(:broken(:inner)), :cleared(:outer)) => crossings_in(earlier) + [(last.at, Direction.exit)]
    else => crossings_in(earlier)
  }
}

pub spec fn are_the_crossings(crossings: [Crossing], events: [Event]) -> Bool {
  crossings.map(crossing => (crossing.at, crossing.direction)) == crossings_in(events)
}

// When the passage under way began, or none if both beams are clear.
pub spec fn opening_time(events: [Event]) -> Moment? {
  if is_left_clear(events) { return none }
  opening_time(events[..events.size - 1]) else events[events.size - 1].at
}

// Each passage that ended after a minute or more.
pub spec fn blockages_in(events: [Event]) -> [Span] {
  last = events.last() else return []
  earlier = events[..events.size - 1]
  if is_left_clear(events) and opening_time(earlier) is some(began) and last.at - began >= 1m {
    blockages_in(earlier) + [Span { start: began, end: last.at }]
  } else {
    blockages_in(earlier)
  }
}

// Whether something was in the beams all the way from one event to another, a minute or more later.
pub spec fn is_obstructed(events: [Event], first: Int, last: Int) -> Bool {
  0 <= first < last < events.size
    and events[last].at - events[first].at >= 1m
    and every k in first + 1..=last { not is_left_clear(events[..k]) }
}

// Someone steps into a clear doorway, does anything at all in the beams, and backs out. The log
// then shows the same crossings as if they had never come.
pub proof fn turnback_adds_nothing(before: [Event], visit: [Event], after: [Event], side: Beam) {
  require is_left_clear(before) and is_left_clear(visit)
  require visit.first()?.signal == :broken(side) and visit.last()?.signal == :cleared(side)
  require every k in 1..visit.size { not is_left_clear(visit[..k]) }
  claim crossings_in(before + visit + after) == crossings_in(before + after)

  nothing_while_blocked(visit, visit.size - 1)
  clear_doorway_forgets(before, visit)
  clear_doorway_forgets(before + visit, after)
  clear_doorway_forgets(before, after)
}

pub fn Doorway.of(log: SensorLog) -> Doorway {
  claim in_time_order(result.crossings)
  claim are_the_crossings(result.crossings, log.events)
  claim result.blocked_since() == opening_time(log.events)
  claim result.blockages == blockages_in(log.events) and follow_in_turn(result.blockages)

  // `are_the_crossings` covers this, but Survey.of needs it to prove that the levels are in order.
  claim every crossing in result.crossings { log.events.any(event => event.at == crossing.at) }

  // No minute in which crossings could be hidden goes unnoticed.
  claim every first, began in log.events {
    every last, ended in log.events {
      if is_obstructed(log.events, first, last) { result.is_blocked_throughout(began.at, ended.at) }
    }
  }

  var doorway = Doorway {}
  for index, event in log.events {
    // The doorway stands for the events so far.
    invariant are_the_crossings(doorway.crossings, log.events[..index])
    invariant doorway.is_outer_broken == is_left_broken(log.events[..index], :outer)
    invariant doorway.is_inner_broken == is_left_broken(log.events[..index], :inner)
    invariant if doorway.passage is some(passage) {
      opening_signal(log.events[..index]) == :broken(passage.from)
    }

    invariant every crossing in doorway.crossings {
      index > 0 and crossing.at <= log.events[index - 1].at
    }

    invariant doorway.blocked_since() == opening_time(log.events[..index])
    invariant every blockage in doorway.blockages {
      index > 0 and blockage.end <= (doorway.blocked_since() else log.events[index - 1].at)
    }

    invariant every first in 0..index {
      if every k in first + 1..=index { not is_left_clear(log.events[..k]) } {
        doorway.blocked_since() is some(since) and since <= log.events[first].at
      }
    }

    doorway.observe(event)
  }

  doorway
}

// Returns none unless the log ends with something in the beams.
pub fn Doorway.blocked_since(self) -> Moment? { @passage?.began }

pub spec fn Doorway.is_blocked_throughout(self, start: Moment, end: Moment) -> Bool {
  (@blocked_since() is some(since) and since <= start)
    or any blockage in @blockages { blockage.start <= start and end <= blockage.end }
}

// Both moments are included. A passage that never ends is a blockage, however late it began.
pub fn Doorway.is_blocked_between(self, start: Moment, end: Moment) -> Bool {
  claim if follow_in_turn(@blockages) {
    result
      == ((@blocked_since() is some(since) and since <= end)
        or any blockage in @blockages { blockage.start <= end and start <= blockage.end })
  }

  if @blocked_since() is some(since) and since <= end { return true }
  next = @blockages.partition_point(blockage => blockage.end < start)
  @blockages.get(next) is some(blockage) and blockage.start <= end
}

fn Doorway.observe(edit self, event: Event) {
  // Nothing is counted until both beams are clear, and then only if the last to clear wasn't the
  // first to break. So a turnback is never a crossing, however far it went.
  claim if old @passage is some(passage)
      and event.signal is :cleared(beam)
      and beam != passage.from
      and not @is_outer_broken
      and not @is_inner_broken {
    @crossings.last() is some(crossing)
      and @crossings == old @crossings + [crossing]
      and crossing.at == event.at
      and (crossing.direction is :entry) == (passage.from is :outer)
  } else {
    @crossings == old @crossings
  }

  claim if @passage is some(passage) {
    if old @passage is some(before) {
      passage.from == before.from
    } else {
      event.signal == :broken(passage.from)
    }
  }

  // A passage is timed from its first break to its last clear.
  claim if @passage is some(passage) { passage.began == ((old @passage)?.began else event.at) }
  claim @blockages
    == if old @passage is some(passage) and @passage is none and event.at - passage.began >= 1m {
      old @blockages + [Span { start: passage.began, end: event.at }]
    } else {
      old @blockages
    }

  // Each beam is in the state that it last reported.
  claim @is_outer_broken
    == (event.signal is :broken(:outer)
      or (old @is_outer_broken and event.signal is not :cleared(:outer)))
  claim @is_inner_broken
    == (event.signal is :broken(:inner)
      or (old @is_inner_broken and event.signal is not :cleared(:inner)))

  match event.signal {
    :broken(beam) => @set_beam(beam, true, event.at)
    :cleared(beam) => @set_beam(beam, false, event.at)
    :still | :moving => {}
  }
}

fn Doorway.set_beam(edit self, beam: Beam, is_broken: Bool, at: Moment) {
  was_broken = match beam {
    :outer => replace(edit @is_outer_broken, is_broken)
    :inner => replace(edit @is_inner_broken, is_broken)
  }

  is_repeat = was_broken == is_broken
  if is_repeat { @repeated_signals += 1 }

  edit passage = @passage else {
    if is_broken {
      @passage = Passage { from: beam, began: at, last_change: at }
    }

    return
  }

  if is_repeat or at == passage.last_change { passage.is_garbled = true }
  passage.changes += 1
  passage.last_change = at
  if @is_outer_broken or @is_inner_broken { return }

  match direction_of(passage.from, beam) {
    some(direction) => @crossings.push(Crossing { at, direction, doubt: passage.doubt() })
    none => @turnbacks += 1
  }

  if passage.length() >= shortest_blockage {
    @blockages.push(Span { start: passage.began, end: at })
  }

  @passage = none
}
