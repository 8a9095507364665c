// Tests of the command: its options, input, zone and exit codes. They run the real main on a
// simulated machine.
import server/scenarios { CommandResult, run_command }
import ./log_lines { Line, beams, enters, leaves, motion, still, written }
import ./stories { Few, Scene, Story, emptied }

// Two people come in together after a first, a fourth looks in and backs out, and three leave.
// Later something trips the beams of the empty room.
const noon = """
  2027-01-08T11:00:00.000Z motion still
  2027-01-08T12:00:00.000Z outer break
  2027-01-08T12:00:00.200Z inner break
  2027-01-08T12:00:00.400Z outer clear
  2027-01-08T12:00:00.600Z inner clear
  2027-01-08T12:00:02.000Z motion moving
  2027-01-08T12:01:58.000Z outer break
  2027-01-08T12:01:58.200Z inner break
  2027-01-08T12:01:59.800Z outer clear
  2027-01-08T12:02:00.000Z inner clear
  2027-01-08T12:05:00.000Z outer break
  2027-01-08T12:05:00.200Z inner break
  2027-01-08T12:05:03.000Z inner clear
  2027-01-08T12:05:03.200Z outer clear
  2027-01-08T12:14:30.000Z inner break
  2027-01-08T12:14:30.200Z outer break
  2027-01-08T12:14:30.400Z inner clear
  2027-01-08T12:14:30.600Z outer clear
  2027-01-08T12:15:00.000Z inner break
  2027-01-08T12:15:00.200Z outer break
  2027-01-08T12:15:00.400Z inner clear
  2027-01-08T12:15:00.600Z outer clear
  2027-01-08T12:20:00.000Z inner break
  2027-01-08T12:20:00.200Z outer break
  2027-01-08T12:20:00.400Z inner clear
  2027-01-08T12:20:00.600Z outer clear
  2027-01-08T12:20:10.000Z motion still
  2027-01-08T12:50:00.000Z outer break
  2027-01-08T12:50:00.200Z inner break
  2027-01-08T12:50:00.400Z outer clear
  2027-01-08T12:50:00.600Z inner clear
  2027-01-08T13:00:00.000Z motion moving
  """

const noon_report = """
  From Fri 2027-01-08 11:00:00 UTC to Fri 2027-01-08 13:00:00 UTC
  Capacity: 2 people
  Above capacity: 1 of 1 gathering, for 12m 30s in all. Highest likely peak: 3.

  Gatherings
  Began                         Lasted  Likely peak  Above capacity  Notes
  Fri 2027-01-08 12:02:00 UTC  13m 00s            3         12m 30s  overflow between 12:02:00 and 12:14:30

  Corrections
  When                             Change           The crossing seen then
  Fri 2027-01-08 12:02:00.000 UTC  added 1 entry    slow enough to be several people
  Fri 2027-01-08 12:50:00.600 UTC  removed 1 entry  came while the room was known to be empty

  Sensors
  The beams saw 3 entries, 3 exits and 1 turnback.
  The room was known to be empty 2 times.

  """

pub fn with_tool(scene: fn()) {
  scenarios.run(main, autostart: false, files: [("noon.txt", noon)], scene)
}

test "the whole report, from a file or standard input" with scenarios {
  with_tool(() => {
    expected = CommandResult { stdout: noon_report }
    expect run_command("--capacity 2 noon.txt") == expected
    expect run_command("--capacity 2", input: noon) == expected
    expect run_command("--capacity 2 -", input: noon.replace("\n", "\r\n")) == expected
  })
}

fn three_for_ten_minutes() -> List<Line> {
  still("10:00:00", "11:59:55")
    + beams("12:00:00", enters, 3)
    + beams("12:10:00", leaves, 3)
    + motion("12:10:25", "still")
    + motion("14:00:00", "still")
}

test "a file may have comments, blank lines, tabs, CR LF and an offset" with scenarios {
  var file = "# The prayer room's door\r\n\r\n"
  for index, (at, signal) in three_for_ten_minutes().sorted_by(line => line.0) {
    stamp = "{at + 1h}".replace("Z", "+01:00")
    file.add("{stamp}\t{signal}{if index == 0 { "  # switched on" } else { "" }}\r\n")
  }

  with_tool(() => {
    scenarios.write_file("door.txt", file)
    printed = """
      From Mon 2027-01-04 10:00:00 UTC to Mon 2027-01-04 14:00:00 UTC
      Capacity: 2 people
      Above capacity: 1 of 1 gathering, for 9m 40s in all. Highest likely peak: 3.

      Gatherings
      Began                         Lasted  Likely peak  Above capacity  Notes
      Mon 2027-01-04 12:00:10 UTC  10m 00s            3          9m 40s  overflow between 12:00:20 and 12:10:00

      Corrections
      None.

      Sensors
      The beams saw 3 entries, 3 exits and 0 turnbacks.
      The room was known to be empty 2 times.

      """
    expect run_command("--capacity 2 door.txt") == CommandResult { stdout: printed }
  })
}

test "the overview comes after the summary, and goes by the report's zone" with scenarios {
  with_tool(() => {
    expect run_command("TZ=AAA-11:50 --capacity 2 --overview noon.txt").stdout.contains("""
      Highest likely peak: 3.

      Days of the week
      Day  Overflow days  Likely peak  Above capacity  Uncertain
      Fri         1 of 1            3          8m 00s          -
      Sat         1 of 1            3          4m 30s          -

      Worst hours
      Hour       Overflow days  Likely peak  Above capacity  Uncertain
      Fri 23:00         1 of 1            3          8m 00s          -
      Sat 00:00         1 of 1            3          4m 30s          -

      Room sizes
      Capacity  Overflow days  Gatherings above  Above capacity  Uncertain
      2                2 of 2                 1         12m 30s          -
      3                0 of 2                 0               -          -
      For at most one overflow day in twenty, the room must hold 3 people.

      Gatherings
      """)
  })
}

test "--by-gathering is in the help, and its lines go by the report's zone" with scenarios {
  with_tool(() => {
    expect run_command("--help").stdout.contains("--by-gathering")
    expect run_command("TZ=JST-9 --capacity 2 --by-gathering noon.txt").stdout.contains("""
      overflow between 21:02:00 and 21:14:30
        Fri 2027-01-08 21:02:00.000 JST  added 1 entry: slow enough to be several people

      Corrections
      When                             Change           The crossing seen then
      Fri 2027-01-08 21:50:00.600 JST  removed 1 entry  came while the room was known to be empty

      Sensors
      """)
  })
}

test "those who may have kept still end the summary, in time order and in its zone" with scenarios {
  (arrive, leave) = (Scene.group(:entry, :walking, 3), Scene.group(:exit, :walking, 3))
  stillness: List<Scene> = [:empty_room(:exit), :turnback(:entry), :empty_room(:entry)]
  prayer = [arrive, arrive] + stillness + [leave, leave]
  log = stories.tell(prayer + emptied + prayer + emptied + [arrive], ends_stuck: false).log
  with_tool(() => {
    expect run_command("TZ=JST-9 --capacity 9", input: log).stdout.contains("""
      Highest likely peak: 3.
      Counted as empty from Thu 1970-01-01 09:00:36 JST, but 6 people may have been keeping still.
      Counted as empty from Thu 1970-01-01 10:00:52 JST, but 6 people may have been keeping still.

      Gatherings
      """)
  })
}

test "the other warnings go by the report's zone too" with scenarios {
  story = [Scene.stuck_at_still(:entry, 10)] + [Scene.hour_passes].repeat(24)
  log = stories.tell(story, ends_stuck: false).log
  with_tool(() => {
    expect run_command("TZ=JST-9 --capacity 9", input: log).stdout.contains("""
      There were no gatherings.
      10 crossings were added or removed between Thu 1970-01-01 09:10:01 JST and Thu 1970-01-01 09:10:09 JST, so a gathering may be wrong or missing.
      No crossing was seen between Thu 1970-01-01 09:10:09 JST and Fri 1970-01-02 09:20:10 JST, so overflows may be missing.

      Gatherings
      """)
  })
}

test "identical corrections each get a row, even far in the future" with scenarios {
  entry = ["outer break", "inner break", "outer clear", "inner clear"]
    .map(signal => "9999-12-31T23:30:00Z {signal}\n")
    .join("")
  input = "9999-12-31T23:00:00Z motion still\n{entry}{entry}9999-12-31T23:59:59Z motion moving"
  with_tool(() => {
    printed = run_command("--capacity 1", input: input).stdout
    expect printed.count("9999-12-31 23:30:00.000 UTC  removed 1 entry") == 2
  })
}

test "the options and the time zone change the report" with scenarios {
  with_tool(() => {
    expect run_command("--capacity 3 noon.txt").stdout.contains("0 of 1 gathering, for 0s")
    expect run_command("--capacity 3 --min-people 4 noon.txt").stdout.contains("no gatherings")
    expect run_command("TZ=JST-9 --capacity 2 noon.txt").stdout.contains("21:02:00 JST")
  })
}

test "by default, a stillness has to last 20 minutes" with scenarios {
  still = "2027-01-08T11:00:00Z motion still"
  with_tool(() => {
    short = run_command("--capacity 2", input: "{still}\n2027-01-08T11:19:59.999Z motion moving")
    long = run_command("--capacity 2", input: "{still}\n2027-01-08T11:20:00Z motion moving")
    expect short.stdout.contains("never known to be empty")
    expect long.stdout.contains("known to be empty 1 time.")
  })
}

test "a shorter --still-for finds an empty time between two gatherings" with scenarios {
  input = written([
    still("11:00:00", "11:59:55"),
    beams("12:00:00", enters, 3),
    beams("12:10:00", leaves) + beams("12:10:10", leaves, pace: 700ms),
    still("12:10:15", "12:16:15"),
    beams("12:16:20", enters, 3),
    beams("12:30:00", leaves, 3),
    motion("12:30:25", "still") + motion("13:00:00", "still"),
  ]).join("\n")
  with_tool(() => {
    printed = """
      From Mon 2027-01-04 11:00:00 UTC to Mon 2027-01-04 13:00:00 UTC
      Capacity: 3 people
      Above capacity: 0 of 2 gatherings, for 0s in all. Highest likely peak: 3.

      Gatherings
      Began                         Lasted  Likely peak  Above capacity  Notes
      Mon 2027-01-04 12:00:10 UTC  10m 00s            3               -
      Mon 2027-01-04 12:16:30 UTC  13m 40s            3               -

      Corrections
      When                             Change        The crossing seen then
      Mon 2027-01-04 12:10:10.000 UTC  added 1 exit  slow enough to be several people

      Sensors
      The beams saw 6 entries, 5 exits and 0 turnbacks.
      The room was known to be empty 3 times.

      """
    expect run_command("--capacity 3 --still-for 5m", input: input)
      == CommandResult { stdout: printed }
  })
}

test "a --still-for of under a minute is refused, and the message gives the limit" with scenarios {
  input = written([three_for_ten_minutes()]).join("\n")
  with_tool(() => {
    ran = run_command("--capacity 2 --still-for 59s", input: input)
    expect ran.exit_code == 2 and ran.stdout.is_empty()
    expect ran.stderr.contains("must be at least 1m")
  })
}

test "an uncorrected count isn't offered as evidence" with scenarios {
  with_tool(() => {
    printed = run_command("--capacity 2 --still-for 2h noon.txt").stdout
    expect not printed.contains("Above capacity:")
    expect printed.contains("Uncertain, so counted apart: 1 gathering, with 1 above capacity")
    expect printed.contains("uncertain: not known empty before")
    expect printed.contains("The room was never known to be empty")
  })
}

test "the summary says how many gatherings are uncertain, even if none overflowed" with scenarios {
  with_tool(() => {
    printed = run_command("--capacity 9 --still-for 2h noon.txt").stdout
    expect printed.lines()[2]
      == "Uncertain, so counted apart: 1 gathering, with 0 above capacity, for 0s in all. Highest likely peak: 3."
  })
}

test "a stuck beam is pointed out" with scenarios {
  input = "2027-01-08T11:00:00Z outer break\n2027-01-08T11:00:01Z outer break"
  with_tool(() => {
    printed = run_command("--capacity 2", input: input).stdout
    expect printed.contains("a beam repeated its state 1 time.")
    expect printed.contains("Nothing is counted after Fri 2027-01-08 11:00:00 UTC")
  })
}

test "writing any lines twice in a row changes nothing in the report" (
  story: Story,
  ends_stuck: Bool,
  doubled: List<u16>,
  capacity: Few,
) with scenarios {
  log = stories.tell(emptied + story + emptied + story, ends_stuck).log
  var lines = log.lines().map(line => "{line}\n")
  for position in doubled {
    index = Int(position) % lines.size
    lines.insert(index, lines[index])
  }

  command = "--capacity {capacity} --overview --by-gathering"
  with_tool(() => {
    expect run_command(command, input: lines.join("")) == run_command(command, input: log)
  })
}

test "a late copy of a line is ignored, until its sensor has reported again" with scenarios {
  first = written([motion("12:00:00", "moving")])
  lines = first
    + written([beams("12:10:00", leaves, 3)])
    + first
    + written([motion("12:15:00", "moving")])
  with_tool(() => {
    printed = """
      From Mon 2027-01-04 12:00:00 UTC to Mon 2027-01-04 12:15:00 UTC
      Capacity: 2 people
      Uncertain, so counted apart: 1 gathering, with 1 above capacity, for 10m 00s in all. Highest likely peak: 3.

      Gatherings
      Began                         Lasted  Likely peak  Above capacity  Notes
      Mon 2027-01-04 12:00:00 UTC  10m 10s            3         10m 00s  overflow between 12:00:00 and 12:10:00; uncertain: not known empty before

      Corrections
      None.

      Sensors
      The beams saw 0 entries, 3 exits and 0 turnbacks.
      The room was never known to be empty, so drift couldn't be corrected.

      """
    expect run_command("--capacity 2", input: lines.join("\n")) == CommandResult { stdout: printed }
    expect run_command("--capacity 2", input: (lines + first).join("\n")) == CommandResult {
      exit_code: 1,
      stderr: "roomfull: line 16: the time is earlier than the one before it\n",
    }
  })
}

const monday: [u8] = embed "../samples/monday.txt"

test "the sample Monday has the same report with every line doubled" with scenarios {
  doubled = monday.split('\n').map(line => concat([line, "\n", line, "\n"])).join("")
  with_tool(() => {
    printed = run_command("--capacity 12", input: doubled).stdout
    expect printed.contains("Above capacity: 2 of 5 gatherings, for 21m 44s in all.")
    expect printed == run_command("--capacity 12", input: monday).stdout
  })
}

test "a blocked doorway is pointed out" with scenarios {
  input = "2027-01-08T11:00:00Z outer break\n2027-01-08T11:07:00Z outer clear"
  with_tool(() => {
    printed = run_command("--capacity 2", input: input).stdout
    expect printed.contains("The doorway was blocked for 7m 00s from Fri 2027-01-08 11:00:00 UTC.")
  })
}

test "a bad log exits with 1, and a bad command with 2" with scenarios {
  with_tool(() => {
    expect run_command("--capacity 2")
      == CommandResult { exit_code: 1, stderr: "roomfull: the log has no events\n" }
    expect run_command("--capacity 2", input: "{noon}\n{noon}") == CommandResult {
      exit_code: 1,
      stderr: "roomfull: line 33: the time is earlier than the one before it\n",
    }

    expect run_command("--capacity 2 x")
      == CommandResult { exit_code: 2, stderr: "roomfull: \"x\": no such file or folder\n" }
    for options in [
      "",
      "--capacity 0",
      "--capacity 2 --still-for 59s",
      "TZ=Nowhere/Land --capacity 2",
    ] {
      expect run_command("{options} noon.txt").exit_code == 2
    }
  })
}

test "a damaged log gets a report or a message, and never both" (position: u16, new_byte: u8?)
    with scenarios {
  var input = copy noon.bytes
  index = Int(position) % input.size
  if new_byte is some(byte) { input[index] = byte } else { input.truncate(index) }
  with_tool(() => {
    ran = run_command("--capacity 2", input: input)
    expect ran.exit_code == if ran.stdout.is_empty() { 1 } else { 0 }
    expect ran.stdout.is_empty() != ran.stderr.is_empty()
  })
}
