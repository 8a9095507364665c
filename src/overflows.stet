// Sets a survey's time above capacity on the zone's clock, where the overview's tables count it.
import zone { Zone }
import ./gatherings { Gathering }
import ./survey { Survey }
import ./wall_clock { ClockSpan }

// One head count above capacity, which lasts some time.
pub data Overflow { span: ClockSpan, people: Int }

pub data Overflows {
  covered: List<ClockSpan>,  // All of the log's time.
  trusted: List<Overflow>,
  uncertain: List<Overflow>,
}

pub fn Overflows.of(found: Survey, local: Zone) -> Overflows {
  Overflows {
    covered: wall_clock.shown(found.period, local),
    trusted: during(found.trusted(), local),
    uncertain: during(found.uncertain(), local),
  }
}

fn during(group: [Gathering], local: Zone) -> List<Overflow> {
  var found = List<Overflow>()
  for gathering in group {
    for level in gathering.levels_above {
      for span in wall_clock.shown(level.span, local) {
        found.push(Overflow { span, people: level.people })
      }
    }
  }

  found
}
