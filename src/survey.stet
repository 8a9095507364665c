// Puts the steps together: all that a log shows about the room.
import ./doorway { Doorway }
import ./gatherings { Gathering }
import ./head_count { Correction, Level }
import ./sensor_log { SensorLog }
import ./stillness { Span, StillFor }

pub type People = Int where it >= 1, "must be at least 1"
pub data Room { capacity: People, min_people: People, still_for: StillFor }

pub data Survey {
  room: Room,
  period: Span,
  doorway: Doorway,
  empty: List<Span>,
  levels: List<Level>,
  corrections: List<Correction>,
  gatherings: List<Gathering>,
}

// Returns none if the log has no events.
pub fn Survey.of(log: SensorLog, room: Room) -> Survey? {
  claim (result is none) == log.events.is_empty()
  claim if result is some(survey) {
    every level in survey.levels {
      level.people >= 0 and every span in survey.empty {
        if level.span.start <= span.end and span.start <= level.span.end { level.people == 0 }
      }
    }
  }

  period = Span { start: (try log.events.first()).at, end: (try log.events.last()).at }
  door = Doorway.of(log)
  empty = stillness.known_empty(log, door.crossings, room.still_for)
  levels = head_count.levels(period, door.crossings, empty)
  corrections = head_count.corrections(door.crossings, levels)
  found = gatherings.find(levels, room.capacity, room.min_people)
  Survey { room, period, doorway: door, empty, levels, corrections, gatherings: found }
}
