// fish-vet PRACTICE
import cli
import io
import json
import system
import ./practice { Practice, RepeatedName }

// Chooses a fish vet's repeating visit days, so that neighbors share trips.
data Options {
  practice: cli.File,  // a JSON file with the sites and the working week
}

Options is cli.Cli { practice as "PRACTICE" }

data Failure { exit_code: u8, message: Text }

const bad_input: u8 = 2
const output_lost: u8 = 4

fn read_practice(file: cli.File) -> Practice {
  Practice.parse(io.read(file.path())) catch e {
    message = match e {
      io.Error(error) => "{error}"
      json.Error(error) => "{file}: {error}"
      RepeatedName(repeated) => "{file}: two sites are named {repeated.name}"
    }

    fail Failure { exit_code: bad_input, message }
  }
}

fn run(options: Options) {
  practice = read_practice(options.practice)
  visits = practice.sites.sum(site => site.visits.visits)
  io.write_stdout("Visits a month: {visits}\n") catch e {
    fail Failure { exit_code: output_lost, message: "the output is incomplete: {e}" }
  }
}

fn main() -> u8 {
  options = cli.read<Options>("fish-vet") catch e { return cli.report(e) }
  run(options) catch failure {
    return io.report(failure.exit_code, "fish-vet: {system.unquoted_line(failure.message)}")
  }

  0
}
