// Sets a survey's time above capacity on the zone's clock, where the overview's tables count it.
import zone { Zone }
import ./gatherings { Gathering }
import ./head_count { Level }
import ./survey { Survey }
import ./wall_clock { ClockSpan, WallClock }

// One head count above capacity, which lasts some time.
pub data Overflow { span: ClockSpan, people: Int }

pub data Overflows {
  covered: List<ClockSpan>,  // All of the log's time.
  trusted: List<Overflow>,
  uncertain: List<Overflow>,
}

pub fn Overflows.of(found: Survey, local: Zone) -> Overflows {
  clock = WallClock(found.period, local)
  Overflows {
    covered: clock.shown(found.period),
    trusted: during(found.trusted(), found.levels, found.room.capacity, clock),
    uncertain: during(found.uncertain(), found.levels, found.room.capacity, clock),
  }
}

fn during(group: [Gathering], levels: [Level], capacity: Int, clock: WallClock) -> List<Overflow> {
  var found = List<Overflow>()
  for gathering in group {
    for level in levels[gathering.first_level..gathering.end_level] {
      if level.people <= capacity { continue }
      for span in clock.shown(level.span) { found.push(Overflow { span, people: level.people }) }
    }
  }

  found
}
