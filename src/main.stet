// fish-vet PRACTICE
import cli
import glue
import io
import json
import system
import ./calendar { Calendar }
import ./old_planner { WrongAnswer }
import ./practice { Practice, RepeatedName }
import ./report

// Chooses a fish vet's repeating visit days, so that neighbors share trips.
data Options {
  practice: cli.File,  // a JSON file with the sites and the working week
}

Options is cli.Cli { practice as "PRACTICE" }

data Failure { exit_code: u8, message: Text }

const bad_input: u8 = 2
const planner_failed: u8 = 3
const output_lost: u8 = 4

fn read_practice(file: cli.File) -> Practice {
  Practice.parse(io.read(file.path())) catch e {
    message = match e {
      io.Error(error) => "{error}"
      json.Error(error) => "{file}: {error}"
      RepeatedName(repeated) => "{file}: two sites are named {repeated.name}"
    }

    fail Failure { exit_code: bad_input, message }
  }
}

fn make_calendar(practice: Practice) -> Calendar {
  old_planner.old_calendar(practice) catch e {
    reason = match e {
      glue.LibraryError(error) => error.message
      WrongAnswer(answer) => "{answer.message}"
    }

    fail Failure { exit_code: planner_failed, message: "the old planner failed: {reason}" }
  }
}

fn run(options: Options) {
  practice = read_practice(options.practice)
  text = report.calendar_table(practice, make_calendar(practice))
  io.write_stdout(text) catch e {
    fail Failure { exit_code: output_lost, message: "the output is incomplete: {e}" }
  }
}

fn main() -> u8 {
  options = cli.read<Options>("fish-vet") catch e { return cli.report(e) }
  run(options) catch failure {
    return io.report(failure.exit_code, "fish-vet: {system.unquoted_line(failure.message)}")
  }

  0
}
