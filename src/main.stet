// cart-sheets PLAN
import cli
import io
import system
import ./plan { Plan }

// Checks a plan for loading picking carts.
data Options {
  plan_file: cli.FileOrDash,  // the plan in JSON, or - for standard input
}

Options is cli.Cli { plan_file as "PLAN" }

// Each case holds the message for the user.
type Failure = bad_input(Text)

fn read_plan(file: cli.FileOrDash) -> Plan {
  source = io.reader_or_stdin(file.path()).read_all() catch e { fail Failure.bad_input("{e}") }
  plan.parse(source) catch e { fail Failure.bad_input(e.message) }
}

fn run(options: Options) -> u8 {
  _ = read_plan(options.plan_file)
  0
}

fn report_error(exit_code: u8, message: Str) -> u8 {
  io.report(exit_code, "cart-sheets: {system.unquoted_line(message)}")
}

fn main() -> u8 {
  options = cli.read<Options>("cart-sheets") catch e { return cli.report(e) }
  run(options) catch failure {
    match failure {
      :bad_input(message) => report_error(2, message)
    }
  }
}
