// roomfull --capacity N [--overview] [--by-gathering] [LOG]
import cli
import io
import system
import zone
import ./report { Layout }
import ./sensor_log { SensorLog }
import ./stillness { StillFor }
import ./survey { People, Room, Survey }

// Shows how full a room was, from a doorway counter's log, or standard input if none is named.
// Each line is a time and a signal, like "2027-01-08T12:04:31.250Z outer break". The signals are
// outer or inner with break or clear, and motion with still or moving.
data Options {
  log: cli.FileOrDash?,
  capacity: People,           // how many people the room holds
  min_people: People = 2,     // how many people make a gathering
  still_for: StillFor = 20m,  // how long a stillness shows that the room is empty
  overview: Bool,             // also show when the room overflows, and how large it should be
  by_gathering: Bool,         // show each gathering's corrections under its row
}

Options is cli.Cli { log as "LOG" }

data Failure { exit_code: u8, message: Text }

const bad_log: u8 = 1
const cannot_start: u8 = 2
const output_lost: u8 = 3

fn read_log(file: cli.FileOrDash?) -> SensorLog {
  var log = SensorLog(), line_number = 0
  io.reader_or_stdin(file?.path()).each_line(line => {
    line_number += 1
    log.add_line(line)
  }) catch e {
    fail match e {
      sensor_log.Problem(problem) => Failure {
        exit_code: bad_log,
        message: "line {line_number}: {problem.message}",
      }
      io.Error(reason) => Failure { exit_code: cannot_start, message: "{reason}" }
    }
  }

  log
}

fn run(options: Options) {
  local = zone.local(system.time_zone()) catch e {
    fail Failure { exit_code: cannot_start, message: "{e}" }
  }

  room = Room {
    capacity: options.capacity,
    min_people: options.min_people,
    still_for: options.still_for,
  }

  found = Survey.of(read_log(options.log), room)
    else fail Failure { exit_code: bad_log, message: "the log has no events" }
  layout = Layout { with_overview: options.overview, by_gathering: options.by_gathering }
  text = report.write(found, local, layout)
  io.with_stdout(print => print(text)) catch e {
    fail Failure { exit_code: output_lost, message: "the report is incomplete: {e}" }
  }
}

fn main() -> u8 {
  options = cli.read<Options>("roomfull") catch e { return cli.report(e) }
  run(options) catch failure {
    return io.report(failure.exit_code, "roomfull: {system.unquoted_line(failure.message)}")
  }

  0
}
