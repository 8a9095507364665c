// Shows when the room overflows, and how large it should be.
import zone { Zone }
import ./overflows { Overflows }
import ./room_sizes { RoomSizes }
import ./survey { Survey }
import ./week

pub data Overview { days: List<week.Row>, hours: week.Hours, sizes: RoomSizes }

pub fn Overview.of(found: Survey, local: Zone) -> Overview {
  // The weekdays, the hours and today's room each have exactly the summary's time above capacity.
  spec trusted = found.trusted().sum(gathering => gathering.micros_above)
  spec uncertain = found.uncertain().sum(gathering => gathering.micros_above)
  claim result.days.sum(row => row.trusted.micros) == trusted
  claim result.days.sum(row => row.uncertain.micros) == uncertain
  claim result.hours.trusted_micros() == trusted and result.hours.uncertain_micros() == uncertain
  claim result.sizes.rows.first() is some(today)
    and today.capacity == found.room.capacity
    and today.trusted_micros == trusted
    and today.uncertain_micros == uncertain

  over = Overflows.of(found, local)
  Overview {
    days: week.days(over),
    hours: week.hours(over),
    sizes: RoomSizes.of(over, found.trusted(), found.room.capacity),
  }
}
