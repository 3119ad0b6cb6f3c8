// The command line. Only this module reads or writes anything.
import cli
import io
import system
import ./report { Notation, Report }
import ./search { Range }
import ./site { Site, Weight }
import ./site_file

// Computes each classified ad's exact chance of being featured, and checks the promised multiples
// of exposure. FILE describes the site in JSON, and - is standard input.
data Options { command: Command }

type Command =
  | check(file: cli.FileOrDash, CheckOptions)    // show the chances, and list the broken promises
  | search(file: cli.FileOrDash, SearchOptions)  // find weights that keep every promise

data CheckOptions {
  exact: Bool,  // show fractions in place of decimals
}

data SearchOptions {
  min: Weight = 1,  // the lowest weight to try
  max: Weight,      // the highest weight to try
  exact: Bool,      // show fractions in place of decimals
} where min <= max, "--min is above --max"

Options is cli.Cli { command as "COMMAND" }
CheckOptions is cli.Cli
SearchOptions is cli.Cli

const exit_kept: u8 = 0
const exit_broken: u8 = 1
const exit_bad_input: u8 = 2
const exit_lost_output: u8 = 3

type BadInput { message: Text }

fn read_site(file: cli.FileOrDash) -> Site {
  source = io.reader_or_stdin(file.path()).read_all() catch e { fail BadInput { message: "{e}" } }
  site_file.parse(source) catch e { fail BadInput { message: "{file.text()}: {e.message}" } }
}

fn notation(is_exact: Bool) -> Notation {
  if is_exact { :fractions } else { :decimals }
}

fn run(command: Command) -> Report {
  match command {
    :check(file, options) => report.check(read_site(file), notation(options.exact))
    :search(file, options) => {
      range = Range { low: options.min, high: options.max }
      report.proposal(read_site(file), range, notation(options.exact))
    }
  }
}

fn report_error(exit_code: u8, message: Str) -> u8 {
  io.report(exit_code, "exposure: {system.unquoted_line(message)}")
}

fn main() -> u8 {
  options = cli.read<Options>("exposure") catch e { return cli.report(e) }
  findings = run(options.command) catch e { return report_error(exit_bad_input, e.message) }
  io.with_stdout(print => print(findings.text)) catch e {
    return report_error(exit_lost_output, "the output is incomplete: {e.text()}")
  }

  if findings.is_kept { exit_kept } else { exit_broken }
}
