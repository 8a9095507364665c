// The rules in NOTES.md, tried on whole generated logs.
import ./log_lines { Line, beams_from, enters, leaves, survey_of }
import ./sensor_log { Event }

table Pace | gap: Duration {
  instant  | 0s
  rushed   | 20ms
  walking  | 200ms
  slow     | 900ms
}

table Pause | length: Duration {
  no_time   | 0s
  margin    | 30s
  short     | 5m
  long      | 20m
}

type Act = enter(Pace) | leave(Pace) | still | moving
type Acts = List<(Pause, Act)> where it.size <= 60

table Turnback | sequence: Str {
  touch        | "Oo"
  step_in      | "OIio"
  nearly_in    | "OIoOio"
  step_out     | "IOoi"
}

// If there's a turnback, someone makes it before each act.
fn survey_after(acts: Acts, turnback: Turnback? = none) -> Survey {
  var now = Moment.epoch()
  var lines: List<Line> = [(now, "motion still")]
  for (pause, act) in acts {
    if turnback is some(made) {
      lines.append(beams_from(now, made.sequence, pause.length / 10))
    }

    now += pause.length
    match act {
      :enter(pace) | :leave(pace) => {
        lines.append(beams_from(now, if act is :enter(_) { enters } else { leaves }, pace.gap))
        now += pace.gap * 3
      }
      :still => lines.push((now, "motion still"))
      :moving => lines.push((now, "motion moving"))
    }
  }

  survey_of(2, [lines])
}

test "turnbacks change no count but their own" (acts: Acts, turnback: Turnback) {
  (plain, visited) = (survey_after(acts), survey_after(acts, turnback))
  expect visited.doorway.turnbacks == acts.size
  expect visited.empty == plain.empty and visited.levels == plain.levels
  expect visited.corrections == plain.corrections and visited.gatherings == plain.gatherings
  expect visited.stretches == plain.stretches
}

test "a reader can rebuild the head count from the crossings and the list" (acts: Acts) {
  survey = survey_after(acts)
  expect survey.corrections.all(listed => listed.people >= 0)
  for level in survey.levels.filter(level => level.span.length() > 0s) {
    now = level.span.start
    seen = survey.doorway.crossings.filter(crossing => crossing.at <= now)
    corrected = survey.corrections.filter(listed => listed.crossing.at <= now)
    expect level.people
      == survey.levels[0].people
        + seen.sum(crossing => crossing.direction.sign)
        + corrected.sum(listed => (listed.people - 1) * listed.crossing.direction.sign)
  }
}

test "a missed exit doesn't outlast a long stillness that's repeated just as someone arrives" {
  leaves_unseen: Acts = [(:long, :moving), (:no_time, :enter(:walking))]
  nobody: Acts = [(:short, :still), (:long, :still)]
  two_arrive: Acts = [
    (:short, :enter(:walking)),
    (:no_time, :still),
    (:no_time, :moving),
    (:margin, :enter(:walking)),
  ]
  two_leave: Acts = [(:short, :leave(:walking)), (:margin, :leave(:slow))]

  survey = survey_after(leaves_unseen + nobody + two_arrive + two_leave + nobody)
  expect survey.gatherings.map(gathering => gathering.peak) == [2]
}

test "any signals at all give levels that cover the log without a gap" (
  signals: List<(Pause, sensor_log.Signal)>,
) {
  var log = SensorLog(), now = Moment.epoch()
  for (pause, signal) in signals {
    now += pause.length
    log.add(Event { at: now, signal })
  }

  survey = Survey.of(log, Room { capacity: 1, min_people: 1, still_for: 1m }) else return
  var reached = log.events[0].at
  for level in survey.levels {
    expect reached == level.span.start and reached <= level.span.end
    reached = level.span.end
  }

  expect reached == now
}
