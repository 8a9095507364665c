// Shows when the room overflows, and how large it should be.
import zone { Zone }
import ./overflows { Overflows }
import ./room_sizes { RoomSizes }
import ./survey { Survey }
import ./week

pub data Overview { days: List<week.Row>, hours: week.Hours, sizes: RoomSizes }

pub fn Overview.of(found: Survey, local: Zone) -> Overview {
  over = Overflows.of(found, local)
  Overview {
    days: week.days(over),
    hours: week.hours(over),
    sizes: RoomSizes.of(over, found.trusted(), found.room.capacity),
  }
}
