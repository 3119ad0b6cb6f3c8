// The command line. Only this module reads or writes anything.
import cli
import io
import system
import ./check_report { check }
import ./plan { Limits }
import ./plan_report { plan_as_json, plan_in_words }
import ./region { Range }
import ./report { Notation, Report }
import ./search_report { proposal }
import ./site { Site, SlotCount, Weight }
import ./site_file

// Computes each classified ad's exact chance of being featured, and checks the promised multiples
// of exposure. FILE describes the site in JSON, and - is standard input.
data Options { command: Command }

type Command =
  | check(file: cli.FileOrDash, CheckOptions)    // show the chances, and list the broken promises
  | search(file: cli.FileOrDash, SearchOptions)  // find weights that keep every promise
  | plan(file: cli.FileOrDash, PlanOptions)      // find each category its own weights and strip

data CheckOptions {
  exact: Bool,  // show fractions in place of decimals
}

data SearchOptions {
  min: Weight = 1,  // the lowest weight to try
  max: Weight,      // the highest weight to try
  exact: Bool,      // show fractions in place of decimals
} where min <= max, "--min is above --max"

data PlanOptions {
  min: Weight = 1,           // the lowest weight to try
  max: Weight,               // the highest weight to try
  min_slots: SlotCount = 1,  // the fewest slots to cut a strip down to
  first_ad: Bool,            // also keep the promises once any one empty tier gets an ad
  exact: Bool,               // show fractions in place of decimals
  json: Bool,                // print only the planned site, as JSON
} where min <= max, "--min is above --max"

Options is cli.Cli { command as "COMMAND" }
CheckOptions is cli.Cli
SearchOptions is cli.Cli
PlanOptions is cli.Cli

const exit_goal_met: u8 = 0
const exit_goal_missed: u8 = 1
const exit_bad_input: u8 = 2
const exit_lost_output: u8 = 3

type BadInput { message: Text }

fn read_site(file: cli.FileOrDash) -> Site {
  source = io.reader_or_stdin(file.path()).read_all() catch e { fail BadInput { message: "{e}" } }
  site_file.parse(source) catch e { fail BadInput { message: "{file.text()}: {e.message}" } }
}

fn notation(is_exact: Bool) -> Notation {
  if is_exact { :fractions } else { :decimals }
}

spec fn PlanOptions.asks_for(self, limits: Limits) -> Bool {
  limits.range.low == @min
    and limits.range.high == @max
    and limits.min_slots == @min_slots
    and limits.first_ad == @first_ad
}

fn run(command: Command) -> Report {
  claim if succeeds {
    any read_site(_) returned site {
      match command {
        :check(_, _) => any check(about, _) returned made { about == site and made == result }
        :search(_, options) => any proposal(about, range, _) returned made {
          about == site
            and range.low == options.min
            and range.high == options.max
            and made == result
        }
        :plan(_, options) if options.json => any plan_as_json(about, limits) returned made {
          about == site and options.asks_for(limits) and made == result
        }
        :plan(_, options) => any plan_in_words(about, limits, _) returned made {
          about == site and options.asks_for(limits) and made == result
        }
      }
    }
  }

  match command {
    :check(file, options) => check(read_site(file), notation(options.exact))
    :search(file, options) => {
      range = Range { low: options.min, high: options.max }
      proposal(read_site(file), range, notation(options.exact))
    }
    :plan(file, options) => {
      range = Range { low: options.min, high: options.max }
      limits = Limits { range, min_slots: options.min_slots, first_ad: options.first_ad }
      if options.json {
        plan_as_json(read_site(file), limits)
      } else {
        plan_in_words(read_site(file), limits, notation(options.exact))
      }
    }
  }
}

fn report_error(exit_code: u8, message: Str) -> u8 {
  io.report(exit_code, "exposure: {system.unquoted_line(message)}")
}

// Carries out a command, and returns the exit code.
fn respond(command: Command) -> u8 {
  claim before run(asked) { asked == command }
  claim result <= 3 and (result == 2) == (run failed _)

  // Exit codes 0 and 1 mean that the whole report was printed, and say what it found.
  claim if result <= 1 {
    any run(_) returned findings {
      io.printed() == findings.text.bytes and (result == 0) == findings.is_goal_met
    }
  }

  findings = run(command) catch e { return report_error(exit_bad_input, e.message) }
  io.with_stdout(print => print(findings.text)) catch e {
    return report_error(exit_lost_output, "the output is incomplete: {e.text()}")
  }

  if not findings.aside.is_empty() and Stderr.write(findings.aside) is :failed(_) {
    return exit_lost_output
  }

  if findings.is_goal_met { exit_goal_met } else { exit_goal_missed }
}

fn main() -> u8 {
  claim after cli.read<Options>(_, _, _, _, _) returned options { respond(options.command) called }
  claim every respond(_) returned exit_code { result == exit_code }

  options = cli.read<Options>("exposure") catch e { return cli.report(e) }
  respond(options.command)
}
