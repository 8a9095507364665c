// The rules in NOTES.md, tried on whole generated logs.
import ./sensor_log { Beam, Event }

table Pace | gap: Duration {
  instant  | 0s
  rushed   | 20ms
  walking  | 200ms
  slow     | 900ms
}

table Wait | length: Duration {
  no_time  | 0s
  margin   | 30s
  short    | 5m
  long     | 20m
}

type Act = enter(Pace) | leave(Pace) | still | moving
type Story = List<(Wait, Act)> where it.size <= 60

// O and I break the outer and inner beams, and o and i clear them.
table Turnback | sequence: Str {
  touch        | "Oo"
  step_in      | "OIio"
  nearly_in    | "OIoOio"
  step_out     | "IOoi"
}

fn add_beams(edit log: SensorLog, sequence: Str, start: Moment, gap: Duration) {
  for index, letter in sequence.bytes {
    beam: Beam = if letter is 'O' | 'o' { :outer } else { :inner }
    log.add(Event {
      at: start + gap * index,
      signal: if letter is 'O' | 'I' { :broken(beam) } else { :cleared(beam) },
    })
  }
}

// If there's a turnback, someone makes it before each act.
fn survey_of(story: Story, turnback: Turnback? = none) -> Survey {
  var log = SensorLog(), now = Moment.epoch()
  log.add(Event { at: now, signal: :still })
  for (wait, act) in story {
    if turnback is some(made) { add_beams(edit log, made.sequence, now, wait.length / 10) }
    now += wait.length
    match act {
      :enter(pace) | :leave(pace) => {
        add_beams(edit log, if act is :enter(_) { "OIoi" } else { "IOio" }, now, pace.gap)
        now += pace.gap * 3
      }
      :still => log.add(Event { at: now, signal: :still })
      :moving => log.add(Event { at: now, signal: :moving })
    }
  }

  Survey.of(log, Room { capacity: 2, min_people: 2, still_for: 20m })
    else panic("the log has an event")
}

test "turnbacks change no count but their own" (story: Story, turnback: Turnback) {
  (plain, visited) = (survey_of(story), survey_of(story, turnback))
  expect visited.doorway.turnbacks == story.size
  expect visited.empty == plain.empty and visited.levels == plain.levels
  expect visited.corrections == plain.corrections and visited.gatherings == plain.gatherings
  expect visited.stretches == plain.stretches
}

test "a reader can rebuild the head count from the crossings and the list" (story: Story) {
  survey = survey_of(story)
  expect survey.corrections.all(listed => listed.people >= 0)
  for level in survey.levels.filter(level => level.span.length() > 0s) {
    now = level.span.start
    seen = survey.doorway.crossings.filter(crossing => crossing.at <= now)
    corrected = survey.corrections.filter(listed => listed.crossing.at <= now)
    expect level.people
      == survey.levels[0].people
        + seen.sum(crossing => crossing.direction.sign)
        + corrected.sum(listed => (listed.people - 1) * listed.crossing.direction.sign)
  }
}

test "a missed exit doesn't outlast a long stillness that's repeated just as someone arrives" {
  leaves_unseen: Story = [(:long, :moving), (:no_time, :enter(:walking))]
  nobody: Story = [(:short, :still), (:long, :still)]
  two_arrive: Story = [
    (:short, :enter(:walking)),
    (:no_time, :still),
    (:no_time, :moving),
    (:margin, :enter(:walking)),
  ]
  two_leave: Story = [(:short, :leave(:walking)), (:margin, :leave(:slow))]

  survey = survey_of(leaves_unseen + nobody + two_arrive + two_leave + nobody)
  expect survey.gatherings.map(gathering => gathering.peak) == [2]
}

test "any signals at all give levels that cover the log without a gap" (
  signals: List<(Wait, sensor_log.Signal)>,
) {
  var log = SensorLog(), now = Moment.epoch()
  for (wait, signal) in signals {
    now += wait.length
    log.add(Event { at: now, signal })
  }

  survey = Survey.of(log, Room { capacity: 1, min_people: 1, still_for: 1m }) else return
  var reached = log.events[0].at
  for level in survey.levels {
    expect reached == level.span.start and reached <= level.span.end
    reached = level.span.end
  }

  expect reached == now
}
