// Sets a survey's time above capacity on the zone's clock, where the overview's tables count it.
import zone { Zone }
import ./gatherings { Gathering }
import ./head_count { Level }
import ./survey { Survey }
import ./wall_clock { ClockSpan, WallClock }

// One head count above capacity, which lasts some time.
pub data Overflow { span: ClockSpan, people: Int }

pub data Overflows {
  covered: List<ClockSpan>,  // All of the log's time.
  trusted: List<Overflow>,
  uncertain: List<Overflow>,
}

pub spec fn total_micros(group: [Overflow]) -> Int {
  group.sum(overflow => overflow.span.end - overflow.span.start)
}

pub spec fn are_above(group: [Overflow], capacity: Int) -> Bool {
  every overflow in group { overflow.people > capacity }
}

pub spec fn are_within(group: [Overflow], covered: [ClockSpan]) -> Bool {
  every overflow in group { overflow.span.is_within(covered) }
}

pub spec fn Overflows.are_covered(self) -> Bool {
  are_within(@trusted, @covered) and are_within(@uncertain, @covered)
}

pub fn Overflows.of(found: Survey, local: Zone) -> Overflows {
  claim result.are_covered()
  claim total_micros(result.trusted) == found.trusted().sum(gathering => gathering.micros_above)
  claim total_micros(result.uncertain) == found.uncertain().sum(gathering => gathering.micros_above)
  claim are_above(result.trusted, found.room.capacity)
    and are_above(result.uncertain, found.room.capacity)

  clock = WallClock(found.period, local)
  Overflows {
    covered: clock.covered,
    trusted: during(found.trusted(), found.levels, found.room.capacity, clock),
    uncertain: during(found.uncertain(), found.levels, found.room.capacity, clock),
  }
}

fn during(group: [Gathering], levels: [Level], capacity: Int, clock: WallClock) -> List<Overflow> {
  proved require gatherings.have_the_right_time_above(group, levels, capacity)
  claim total_micros(result) == group.sum(gathering => gathering.micros_above)
  claim are_above(result, capacity) and are_within(result, clock.covered)

  var found = List<Overflow>()
  for gathering in group {
    found.append(above(levels[gathering.first_level..gathering.end_level], capacity, clock))
  }

  found
}

fn above(levels: [Level], capacity: Int, clock: WallClock) -> List<Overflow> {
  claim total_micros(result) == gatherings.micros_over(levels, capacity)
  claim are_above(result, capacity) and are_within(result, clock.covered)

  var found = List<Overflow>()
  for level in levels {
    if level.people > capacity {
      found.append(clock.shown(level.span).map(span => Overflow { span, people: level.people }))
    }
  }

  found
}
