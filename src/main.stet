// fish-vet [--effort N] [--keep CALENDAR [--moves N]] PRACTICE
import cli
import glue
import io
import json
import system
import ./kept { BadRow, Keep, KeptCalendar, NoRows }
import ./moves { MoveLimit }
import ./old_planner { WrongAnswer }
import ./plan { ForbiddenMove, NoValidCalendar, Plan, ReorderedDay }
import ./practice { Practice, RepeatedName }
import ./report
import ./search

type Effort = Int where 1 <= it <= 1000

// Chooses a fish vet's repeating visit days, so that neighbors share trips.
data Options {
  practice: cli.File,  // a JSON file with the sites and the working week
  effort: Effort = 1,  // search N times as long
  keep: cli.File?,     // start from this calendar, a saved printout or one typed by hand
  moves: MoveLimit?,   // let up to N of its settled sites get different days (default: 0)
} where moves is none or keep is not none, "--moves needs --keep"

Options is cli.Cli {
  practice as "PRACTICE", effort as "--effort N", keep as "--keep CALENDAR", moves as "--moves N"
}

data Failure { exit_code: u8, message: Text }

const no_calendar: u8 = 1
const bad_input: u8 = 2
const internal_fault: u8 = 3  // The old planner failed, or a calendar failed its check.
const output_lost: u8 = 4

// **What's printed is a plan for the file that was named,** and nothing else prints a calendar.
claim before io.write_stdout(text) {
  any Plan.new(practice, _, keep) returned plan {
    is_from_named_file(practice)
      and is_from_options(practice, keep)
      and text == report.plan_text(plan).bytes
  }
}

claim never uses Stdout except [io.write_stdout, cli.read, cli.report]

spec fn is_from_named_file(practice: Practice) -> Bool {
  any cli.read<Options>(_, _, _, _, _) returned options {
    any io.read(path, _) returned contents {
      path == options.practice.path()
        and any Practice.parse(source) returned parsed {
          source == contents and identical(parsed, practice)
        }
    }
  }
}

// A calendar is kept just when --keep names one, and then with the limit that --moves gave.
spec fn is_from_options(practice: Practice, keep: Keep?) -> Bool {
  any cli.read<Options>(_, _, _, _, _) returned options {
    match (options.keep, keep) {
      (some(file), some(given)) => {
        given.move_limit == (options.moves else 0) and is_read_from(file, practice, given.calendar)
      }
      (none, none) => true
      else => false
    }
  }
}

spec fn is_read_from(file: cli.File, practice: Practice, calendar: KeptCalendar) -> Bool {
  any io.read_text(path, _) returned contents {
    path == file.path()
      and any KeptCalendar.parse(known, text) returned parsed {
        identical(known, practice) and text == contents and parsed == calendar
      }
  }
}

fn read_practice(file: cli.File) -> Practice {
  Practice.parse(io.read(file.path())) catch e {
    message = match e {
      io.Error(error) => "{error}"
      json.Error(error) => "{file}: {error}"
      RepeatedName(repeated) => "{file}: two sites are named {repeated.name}"
    }

    fail Failure { exit_code: bad_input, message }
  }
}

fn read_kept(practice: Practice, file: cli.File) -> KeptCalendar {
  KeptCalendar.parse(practice, io.read_text(file.path())) catch e {
    message = match e {
      io.Error(error) => "{error}"
      BadRow(row) => "{file}: line {row.line_number}: {row.mistake.message}"
      NoRows(_) => "{file}: no line begins with Week, so there's no calendar to keep"
    }

    fail Failure { exit_code: bad_input, message }
  }
}

fn make_plan(practice: Practice, effort: Effort, keep: Keep?) -> Plan {
  Plan(practice, effort * search.usual_effort, keep) catch e {
    message = match e {
      NoValidCalendar(best) if report.not_found_text(practice, best, keep) is some(text) => {
        fail Failure { exit_code: no_calendar, message: text }
      }
      NoValidCalendar(best) => report.broken_rule_text(practice, best)
      ForbiddenMove(_) => report.forbidden_move_text()
      ReorderedDay(reordered) => report.reordered_day_text(reordered.day)
      glue.LibraryError(error) => report.planner_error_text(error.message)
      WrongAnswer(answer) => report.planner_error_text(answer.message)
    }

    fail Failure { exit_code: internal_fault, message }
  }
}

fn run(options: Options) {
  practice = read_practice(options.practice)
  var keep: Keep? = none
  if options.keep is some(file) {
    keep = Keep { calendar: read_kept(practice, file), move_limit: options.moves else 0 }
  }

  text = report.plan_text(make_plan(practice, options.effort, keep))
  io.write_stdout(text) catch e {
    fail Failure { exit_code: output_lost, message: "the output is incomplete: {e}" }
  }
}

fn main() -> u8 {
  // Unless it stops at the command line, it only exits with 0 after printing one whole plan.
  claim io.write_stdout.calls.size <= 1
  claim if result == 0 { io.write_stdout returned _ or cli.read failed _ }

  options = cli.read<Options>("fish-vet") catch e { return cli.report(e) }
  run(options) catch failure {
    return io.report(failure.exit_code, "fish-vet: {system.unquoted_line(failure.message)}")
  }

  0
}
