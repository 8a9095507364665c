// Reports of the logs that a faulty counter writes, in UTC.
import zone { Zone }
import ./log_lines { Line, beams, enters, leaves, log_of, motion, still }
import ./report
import ./survey { Room, Survey }

fn report_of(capacity: Int, parts: [List<Line>], with_overview: Bool = false) -> Text {
  room = Room { capacity, min_people: 2, still_for: 20m }
  found = Survey.of(log_of(parts), room) else panic("the log has events")
  report.write(found, Zone.new_utc(), with_overview)
}

fn still_until_evening(from: Str) -> List<Line> {
  motion(from, "still") + motion("20:00:00", "still")
}

test "nine corrections are trusted, but not the ten exits that a power cut hid" {
  parts = [
    still("08:00:00", "08:59:53"),
    beams("09:00:00", enters, 9, pace: 700ms),
    beams("09:20:00", leaves, 18),
    still("09:22:55", "11:59:55"),
    beams("12:00:00", enters, 10),
    beams("12:45:00", enters, 10),
    beams("13:05:00", leaves, 10),
    still_until_evening("13:06:35"),
  ]
  printed = report_of(12, parts, with_overview: true)
  expect printed.contains("Above capacity: 1 of 1 gathering, for 19m 50s in all.")
  expect printed.contains("13:05:30; uncertain: 10 or more crossings added or removed\n")
}

test "additions and removals count together, against the whole stretch, as its last reason" {
  parts = [
    still("08:00:00", "11:59:53"),
    beams("12:00:00", enters, 4, pace: 700ms),
    beams("12:06:00", "Oo", pace: 1m),
    beams("12:10:00", leaves, 12),
    beams("12:40:00", enters, 7),
    beams("12:45:00", enters, 2, pace: 30ms),
    beams("13:00:00", leaves, 7),
    still_until_evening("13:01:05"),
  ]
  printed = report_of(6, parts)
  expect printed.contains("12:10:50; uncertain: doorway blocked\n")
  expect printed.contains("13:00:00; uncertain: 10 or more crossings added or removed\n")
}
