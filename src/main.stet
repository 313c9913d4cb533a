// cart-sheets PLAN
import cli
import io
import system
import ./plan { Plan }
import ./report
import ./sheets

// Lists the parts over 5 kg that are outside the waist-to-shoulder band, and exits with 1 if
// there are any.
data Options {
  plan_file: cli.FileOrDash,  // the plan in JSON, or - for standard input
}

Options is cli.Cli { plan_file as "PLAN" }

// Each case holds the message for the user.
type Failure = bad_input(Text) | write_failed(Text)

fn read_plan(file: cli.FileOrDash) -> Plan {
  claim if succeeds {
    every cart in result.carts { cart.has_a_shelf_for_every_part() }
  }

  source = io.reader_or_stdin(file.path()).read_all() catch e { fail Failure.bad_input("{e}") }
  plan.parse(source) catch e { fail Failure.bad_input(e.message) }
}

fn run(options: Options) -> u8 {
  loading = read_plan(options.plan_file)
  var listing = "", flagged = 0
  for cart in loading.carts {
    cart_sheets = sheets.for_cart(cart, loading.band)
    listing.add(report.for_cart(cart, loading.band, cart_sheets))
    flagged += cart_sheets.sum(sheet => sheet.flagged_parts().size)
  }

  listing.add(report.summary(flagged))
  io.with_stdout(add => add(listing)) catch e {
    fail Failure.write_failed("the list is incomplete: {e.text()}")
  }

  if flagged > 0 { 1 } else { 0 }
}

fn report_error(exit_code: u8, message: Str) -> u8 {
  io.report(exit_code, "cart-sheets: {system.unquoted_line(message)}")
}

fn main() -> u8 {
  options = cli.read<Options>("cart-sheets") catch e { return cli.report(e) }
  run(options) catch failure {
    match failure {
      :bad_input(message) => report_error(2, message)
      :write_failed(message) => report_error(3, message)
    }
  }
}
