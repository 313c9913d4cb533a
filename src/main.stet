// cart-sheets [--rearrange NEW] PLAN FOLDER
import cli
import io
import system
import ./folder
import ./listing
import ./new_plan
import ./picture
import ./plan { Plan }
import ./rearrange
import ./report
import ./sheets { Sheet }
import ./verdict { Verdict, due_exit_code }

// Nothing is printed but the list, or the help.
claim never uses Stdout except [run, cli.read, cli.report]

// The folder isn't touched until the whole plan has been accepted.
claim before folder.prepare(_, _) { plan.parse returned _ }
claim never uses files except [files.read, folder.prepare, folder.save_sheet, new_plan.save]

// No sheet is saved beside an earlier plan's, and none is removed once this run has saved it.
claim before folder.save_sheet(out, _, _, _) {
  any folder.prepare(prepared, _) returned _ { prepared == out }
}

claim before folder.prepare(_, _) { not folder.save_sheet called }

// No sheet is saved but the plan's own.
claim never uses folder.save_sheet except [save_sheets]

// NEW isn't touched unless the plan is accepted, and isn't one of the old sheets.
claim before new_plan.save(_, _, _) { folder.prepare returned _ }
claim never uses new_plan.save except [save_files]

// Saves a picture of each cart shelf, and lists the parts over 5 kg that are outside the
// waist-to-shoulder band, and the shelves that are over a limit. Exits with 1 if there are any.
data Options {
  plan_file: cli.FileOrDash,  // the plan in JSON, or - for standard input
  out: cli.File,              // where to save the sheets
  new_file: cli.File?,        // move flagged parts into the band, and save that plan as NEW
}

Options is cli.Cli {
  plan_file as "PLAN", out as "FOLDER", new_file as "--rearrange NEW"
}

// Each case holds the message for the user.
type Failure = bad_input(Text) | write_failed(Text)

// `file` identifies the file that the bytes came from. A pipe has none.
data Source { bytes: List<u8>, file: io.Stat? }

fn read_source(path: Path?) -> Source {
  if path is some(named) {
    return Source { bytes: io.reader(named).read_all(), file: io.stat(named) }
  }

  redirected = io.open_stdin() else return Source { bytes: io.read_stdin(), file: none }
  Source { bytes: redirected.read_all(), file: redirected.stat() }
}

// The sheets of the cart's shelves 1 to `last` have all been saved.
spec fn has_saved(cart_number: Int, last: Int) -> Bool {
  every shelf in 1..=last {
    any folder.save_sheet(_, number, saved_shelf, _) returned _ {
      number == cart_number and saved_shelf == shelf
    }
  }
}

fn save_sheets(out: Path, loading: Plan, plan_sheets: [List<Sheet>]) {
  proved require sheets.show_plan(plan_sheets, loading)

  // Each file gets the picture of its own cart's own shelf.
  claim before folder.save_sheet(_, number, shelf, ppm) {
    loading.carts.get(number - 1) is some(cart)
      and plan_sheets.get(number - 1) is some(cart_sheets)
      and cart_sheets.get(shelf - 1) is some(sheet)
      and ppm == picture.draw(cart, loading.band, sheet).to_ppm()
  }

  claim if succeeds {
    every at, cart in loading.carts { has_saved(at + 1, cart.shelves_mm.size) }
  }

  for at, cart in loading.carts {
    invariant every earlier in 0..at {
      has_saved(earlier + 1, loading.carts[earlier].shelves_mm.size)
    }

    for done, sheet in plan_sheets[at] {
      // Saving this cart's sheets doesn't undo the earlier carts'.
      invariant every earlier in 0..at {
        has_saved(earlier + 1, loading.carts[earlier].shelves_mm.size)
      }

      invariant has_saved(at + 1, done)

      folder.save_sheet(out, at + 1, sheet.shelf, picture.draw(cart, loading.band, sheet).to_ppm())
    }
  }
}

// NEW has been found to be neither the plan's own file nor one of the folder's sheets.
spec fn was_checked(options: Options, source: Source) -> Bool {
  if options.new_file is some(file) {
    any new_plan.check_place(path, plan_file, out) returned _ {
      path == file.path() and plan_file == source.file and out == options.out.path()
    }
  }
}

// NEW comes between the old sheets and the new, so that no sheet shows a move that NEW lacks.
fn save_files(options: Options, source: Source, loading: Plan, plan_sheets: [List<Sheet>]) {
  proved require sheets.show_plan(plan_sheets, loading)
  claim before folder.prepare(_, _) { was_checked(options, source) }
  claim before new_plan.save(path, _, _) { options.new_file is some(file) and path == file.path() }

  // NEW has been saved with the very plan that's drawn and listed.
  claim before save_sheets(_, drawn, _) {
    options.new_file is none or any new_plan.save(_, _, saved) returned _ { saved == drawn }
  }

  out = options.out.path()
  if options.new_file is some(file) { check_new_file(file.path(), source, out) }
  _lock = folder.prepare(out, source.file) catch e {
    fail match e {
      folder.HoldsPlan(_) => Failure.bad_input("the plan has a sheet's name, and would be replaced")
      io.Error(cause) => sheets_not_saved(cause)
    }
  }

  if options.new_file is some(file) {
    // A link may lead somewhere else, now that the folder is made and cleared.
    check_new_file(file.path(), source, out)
    new_plan.save(file.path(), source.bytes, loading) catch cause { fail plan_not_saved(cause) }
  }

  save_sheets(out, loading, plan_sheets) catch cause { fail sheets_not_saved(cause) }
}

fn check_new_file(path: Path, source: Source, out: Path) {
  new_plan.check_place(path, source.file, out) catch e {
    fail match e {
      new_plan.Clash(clash) => Failure.bad_input(clash.message)
      io.Error(cause) => plan_not_saved(cause)
    }
  }
}

fn plan_not_saved(cause: io.Error) -> Failure {
  :write_failed("the rearranged plan wasn't saved: {cause}")
}

fn sheets_not_saved(cause: io.Error) -> Failure {
  :write_failed("not all sheets were saved: {cause}")
}

// It's the plan that was parsed, and it's been rearranged just if that was asked for.
spec fn is_plan_to_load(options: Options, given: Plan, loading: Plan) -> Bool {
  (any plan.parse(_) returned parsed { given == parsed })
    and if options.new_file is none {
      loading == given
    } else {
      any rearrange.whole_plan(input) returned output { input == given and output == loading }
    }
}

// `given` is the plan as it was read, and `loading` is the same plan after any rearranging. The
// list is printed last, so that a reader who goes away can't leave sheets unsaved.
fn run(options: Options) -> u8 {
  // It's the named plan that's parsed.
  claim before plan.parse(bytes) {
    any read_source(path) returned source {
      path == options.plan_file.path() and bytes == source.bytes
    }
  }

  // The sheets are worked out once, from the right plan, and it's those that are saved.
  claim sheets.for_plan.calls.size <= 1
  claim before sheets.for_plan(given, loading) { is_plan_to_load(options, given, loading) }
  claim before save_sheets(_, drawn, saved) {
    any sheets.for_plan(_, loading) returned plan_sheets {
      drawn == loading and saved == plan_sheets
    }
  }

  // It's the named folder that's cleared, and the plan's own file that the clearing has to spare.
  claim before save_files(asked, input, _, _) {
    asked == options and any read_source(_) returned source { input == source }
  }

  claim before folder.prepare(out, _) { out == options.out.path() }
  claim before folder.prepare(_, spared) {
    any read_source(_) returned source { spared == source.file }
  }

  // A run that can't save every sheet prints no list.
  claim before io.with_stdout(_) { save_sheets returned _ }
  claim never uses Stdout except [io.with_stdout]

  // There's no verdict unless a shelf was looked at, and the whole list was printed.
  claim if succeeds { folder.save_sheet returned _ }
  claim if succeeds { io.with_stdout never failed }

  // The list and the exit code are those of the plan that was drawn.
  claim if succeeds {
    any sheets.for_plan(given, loading) returned _ {
      io.printed() == listing.of_plan(given, loading) and result == due_exit_code(loading)
    }
  }

  source = read_source(options.plan_file.path()) catch e { fail Failure.bad_input("{e}") }
  given = plan.parse(source.bytes) catch e { fail Failure.bad_input(e.message) }
  loading = if options.new_file is none { copy given } else { rearrange.whole_plan(given) }
  plan_sheets = sheets.for_plan(given, loading)
  save_files(options, source, loading, plan_sheets)

  findings = Verdict.of(loading)
  list = report.for_plan(given, loading, plan_sheets, findings)
  io.with_stdout(add => add(list)) catch e {
    fail Failure.write_failed("the list is incomplete: {e.text()}")
  }

  findings.exit_code()
}

fn report_error(exit_code: u8, message: Str) -> u8 {
  io.report(exit_code, "cart-sheets: {system.unquoted_line(message)}")
}

fn main() -> u8 {
  claim cli.read<Options> called
  claim before run(options) {
    any cli.read<Options>(_) returned asked { options == asked }
  }

  // Once the command line is accepted, 0 and 1 are verdicts on the plan, and never mean a failure.
  claim if cli.read<Options> returned _ { run.calls.size == 1 }
  claim if run returned _ {
    any run(_) returned exit_code { result == exit_code }
  }

  claim if run failed _ { result == 2 or result == 3 }

  options = cli.read<Options>("cart-sheets") catch e { return cli.report(e) }
  run(options) catch failure {
    match failure {
      :bad_input(message) => report_error(2, message)
      :write_failed(message) => report_error(3, message)
    }
  }
}
