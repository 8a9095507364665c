// Runs the command on generated stories, and has audit.tests and overview_audit.tests check every
// figure that it prints.
import zone
import server/scenarios { run_command }
import ./audit
import ./main { with_tool }
import ./overview_audit
import ./stories { Congregation, Few, Gait, Obstacle, Scene, Story, Way, emptied }

// Returns the story's report, once every figure in it has been checked, with --by-gathering too.
fn audited_report(
  story: [Scene],
  capacity: Int,
  min_people: Int = 2,
  ends_stuck: Bool = false,
) -> Text {
  told = stories.tell(story, ends_stuck)
  options = "--capacity {capacity} --min-people {min_people}"
  ran = run_command(options, input: told.log)
  expect ran.exit_code == 0 and ran.stderr.is_empty()
  spells = audit.check_report(ran.stdout, told, capacity, min_people)

  by_gathering = run_command("{options} --by-gathering", input: told.log)
  expect by_gathering.exit_code == 0 and by_gathering.stderr.is_empty()
  audit.check_by_gathering(by_gathering.stdout, ran.stdout, spells)
  ran.stdout
}

test "the printed corrections explain every row and both totals" (
  story: Story,
  capacity: Few,
  min_people: Few,
) with scenarios {
  with_tool(() => {
    _ = audited_report(story, capacity, min_people)

    // Few stories have both trusted and uncertain gatherings by chance.
    _ = audited_report(story + emptied + story + emptied + story, capacity, min_people)
    _ = audited_report(emptied + story, capacity, min_people, ends_stuck: true)
  })
}

// A round has eight crossings, so a story's own few decide whether there are over 500.
type Rounds = Int where 60 <= it <= 63

test "a busy stretch is judged by its own crossings, wherever it comes" (
  before: Story,
  rounds: Rounds,
  after: Story,
  capacity: Few,
) with scenarios {
  round: List<Scene> = [:group(:entry, :walking, 4), :group(:exit, :walking, 4)]
  story = before + round.repeat(rounds) + after
  with_tool(() => {
    _ = audited_report(story, capacity)
    _ = audited_report(emptied + story + emptied, capacity)
  })
}

type Minutes = Int where 9 <= it <= 11

test "a blockage is judged by its distance from each gathering" (
  story: Story,
  way: Way,
  obstacle: Obstacle,
  minutes: Minutes,
) with scenarios {
  pair: List<Scene> = [:group(:entry, :walking, 2), :group(:exit, :walking, 2)]
  pause = [Scene.minutes_pass(1)].repeat(minutes)
  around = emptied + pair + pause + [:obstacle(way, obstacle)] + pause + story
  with_tool(() => {
    _ = audited_report(around + pair + pause, capacity: 1, min_people: 1, ends_stuck: true)
  })
}

type Crowd = Int where 3 <= it <= 9
type Aside = List<Scene> where it.size <= 2
type Prayer { arrive: Crowd, meanwhile: Aside, leave: Crowd, afterward: Aside }
type Prayers = List<Prayer> where it.size <= 4

test "everyone who may have kept still is pointed out, and nobody else" (prayers: Prayers)
    with scenarios {
  story = prayers.flat_map(
    prayer => [Scene.group(:entry, :walking, 1)].repeat(prayer.arrive)
      + emptied
      + prayer.meanwhile
      + [Scene.group(:exit, :walking, 1)].repeat(prayer.leave)
      + prayer.afterward
  )
  with_tool(() => {
    _ = audited_report(story, capacity: 4)
    _ = audited_report(emptied + story + emptied, capacity: 4)
  })
}

// Rushes seldom add up, so a stretch of them has anything from no corrections to dozens.
type Rush { way: Way, gait: Gait, people: Congregation, afterward: Aside }
type Rushes = List<Rush> where it.size <= 8

test "a stretch is judged by how much was added and removed in it" (rushes: Rushes, capacity: Few)
    with scenarios {
  story = rushes.flat_map(
    rush => [Scene.group(rush.way, rush.gait, 1)].repeat(rush.people) + rush.afterward
  )
  with_tool(() => {
    _ = audited_report(story, capacity)
    _ = audited_report(emptied + story + emptied, capacity)
  })
}

// One person is no gathering, so it takes ten removals to hide eleven.
type Throng = Int where 11 <= it <= 30

test "a throng that comes in gets a gathering or a warning, whatever happens next" (
  people: Throng,
  afterward: Story,
) with scenarios {
  story = emptied + [Scene.group(:entry, :walking, 1)].repeat(people) + afterward + emptied
  with_tool(() => {
    printed = audited_report(story, capacity: 12)
    expect not printed.contains("There were no gatherings.")
      or printed.contains("so a gathering may be wrong or missing.")
  })
}

// Returns the summary's trusted time above capacity.
fn trusted_time(printed: Str) -> Text {
  line = printed.lines().first_where(line => line.starts_with("Above capacity:")) else return "0s"
  line.split_text(", for ")[1].cut_text(" in all").0
}

// Some come early and some leave late, so that a lull or a blockage can fall before, in or after
// the part that a larger --min-people keeps.
type Delay = brief | long_lull | blockage | quarter_hour
type Sitting { early: Few, before: Delay, others: Few, during: Delay, after: Delay, next: Aside }
type Sittings = List<Sitting> where it.size <= 3
type Minimum = Int where 3 <= it <= 9

table scenes_of(delay: Delay) -> List<Scene> {
  :brief        => []
  :long_lull    => [:hour_passes]
  :blockage     => [:obstacle(:entry, :suitcase)]
  :quarter_hour => [:minutes_pass(4), :minutes_pass(4), :minutes_pass(4), :minutes_pass(3)]
}

test "the trusted time above capacity is the same for every --min-people from 2 up" (
  sittings: Sittings,
  capacity: Few,
  min_people: Minimum,
) with scenarios {
  pause = scenes_of(:quarter_hour)
  story = emptied
    + sittings.flat_map(
      sitting => [Scene.group(:entry, :walking, sitting.early)]
        + scenes_of(sitting.before)
        + pause
        + [:group(:entry, :walking, sitting.others)]
        + scenes_of(sitting.during)
        + [:group(:exit, :walking, sitting.others)]
        + pause
        + scenes_of(sitting.after)
        + [:group(:exit, :walking, sitting.early)]
        + sitting.next
    )
    + emptied
  with_tool(() => {
    expect trusted_time(audited_report(story, capacity, min_people))
      == trusted_time(audited_report(story, capacity))
    _ = audited_report(story, capacity, min_people: 1)
  })
}

// Two waits make about a day, so it matters whether anyone crosses between them.
type Hours = Int where 11 <= it <= 13
type Wait { hours: Hours, afterward: Aside }
type Waits = List<Wait> where it.size <= 6

test "every time of over a day without a crossing is pointed out, and no other" (waits: Waits)
    with scenarios {
  story = waits.flat_map(wait => [Scene.hour_passes].repeat(wait.hours) + wait.afterward)
  with_tool(() => {
    _ = audited_report(story, capacity: 2)
    _ = audited_report(story + emptied + story, capacity: 2, ends_stuck: true)
  })
}

test "a total is rounded down once, and not for each row" with scenarios {
  brief: List<Scene> = [:group(:entry, :walking, 2), :group(:exit, :walking, 2)]
  with_tool(() => {
    printed = audited_report(emptied + brief + brief + emptied + brief, capacity: 1)
    expect printed.contains("Above capacity: 2 of 2 gatherings, for 1s in all.")
    expect printed.contains(
      "Uncertain, so counted apart: 1 gathering, with 1 above capacity, for under 1s in all."
    )
  })
}

test "several people who are added at one crossing are all listed" with scenarios {
  crowd: List<Scene> = [:group(:entry, :slow, 1), :group(:exit, :walking, 4)]
  with_tool(() => {
    expect audited_report(emptied + crowd + emptied, capacity: 3).contains("added 3 entries")
  })
}

// The clocks change in the stories' first days, which are in January 1970.
table Place   | posix_zone: Str {
  utc         | "UTC0"
  off_hour    | "AAA-5:45BBB,J2/2,J4/3"
  at_midnight | "AAA3BBB,J2/0,J3/0"
  mid_hour    | "AAA-10:30BBB-11,J2/2:15,J3/0:15"
  skips_a_day | "AAA12BBB-12,J2/0,J5/0"
}

fn audit_overview(story: [Scene], capacity: Int, min_people: Int, place: Place) {
  told = stories.tell(story, ends_stuck: false)
  options = "--capacity {capacity} --min-people {min_people}"
  in_utc = run_command(options, input: told.log).stdout
  spells = audit.check_report(in_utc, told, capacity, min_people)

  command = "TZ={place.posix_zone} {options}"
  printed = run_command("{command} --overview", input: told.log).stdout
  sections = printed.split_text("\n\n")
  local = zone.parse_posix(place.posix_zone) else panic("not a zone")
  overview_audit.check_tables(sections[1..4], spells, told.now, capacity, local)
  expect run_command(command, input: told.log).stdout
    == "{sections[0]}\n\n{sections[4..].join("\n\n")}"
}

test "the overview agrees with the story, and changes nothing else" (
  story: Story,
  capacity: Few,
  min_people: Few,
  place: Place,
) with scenarios {
  with_tool(
    () => audit_overview(story + emptied + story + emptied + story, capacity, min_people, place)
  )
}

table Gap  | hours: Int {
  brief    | 0
  half_day | 11
  a_day    | 23
  a_week   | 167
}

// A stay of over an hour is uncertain.
type Stay = Int where 1 <= it <= 80
type Service { gap: Gap, people: Congregation, minutes: Stay }
type Services = List<Service> where 1 <= it.size <= 6

test "the overview agrees with weeks of prayers, in zones whose clocks change" (
  services: Services,
  capacity: Few,
  place: Place,
) with scenarios {
  var story = copy emptied
  for round in 0..4 {
    for service in services {
      story.append([Scene.hour_passes].repeat(service.gap.hours))
      story.append([Scene.group(:entry, :walking, 1)].repeat(service.people + round))
      story.append([Scene.minutes_pass(1)].repeat(service.minutes))
      story.append([Scene.group(:exit, :walking, 1)].repeat(service.people + round))
      story.extend(emptied)
    }
  }

  with_tool(() => audit_overview(story, capacity, min_people: 2, place: place))
}
