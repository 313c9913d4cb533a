// cart-sheets [--rearrange NEW] PLAN FOLDER
import cli
import io
import system
import ./capacity { count_over_a_limit, is_within_limits }
import ./folder
import ./listing
import ./new_plan
import ./picture
import ./plan { Plan }
import ./reach { count_flagged, must_be_flagged }
import ./rearrange
import ./report
import ./sheets

// Nothing is printed but the list, or the help.
claim never uses Stdout except [run, cli.read, cli.report]

// The folder isn't touched until the whole plan has been accepted.
claim before folder.prepare(_, _) { plan.parse returned _ }
claim never uses files except [files.read, folder.prepare, folder.save_sheet, new_plan.save]

// No sheet is saved beside an earlier plan's, and none is removed once this run has saved it.
claim before folder.save_sheet(out, _, _, _) {
  any folder.prepare(prepared, _) returned _ { prepared == out }
}

claim before folder.prepare(_, _) { not folder.save_sheet called }

// No sheet is saved but the plan's own.
claim never uses folder.save_sheet except [save_sheets]

// NEW isn't touched unless the plan is accepted, and isn't one of the old sheets.
claim before new_plan.save(_, _, _) { folder.prepare returned _ }
claim never uses new_plan.save except [save_files]

// Saves a picture of each cart shelf, and lists the parts over 5 kg that are outside the
// waist-to-shoulder band, and the shelves that are over a limit. Exits with 1 if there are any.
data Options {
  plan_file: cli.FileOrDash,  // the plan in JSON, or - for standard input
  out: cli.File,              // where to save the sheets
  new_file: cli.File?,        // move flagged parts into the band, and save that plan as NEW
}

Options is cli.Cli {
  plan_file as "PLAN", out as "FOLDER", new_file as "--rearrange NEW"
}

// Each case holds the message for the user.
type Failure = bad_input(Text) | write_failed(Text)

// `file` identifies the file that the bytes came from. A pipe has none.
data Source { bytes: List<u8>, file: io.Stat? }

fn read_source(path: Path?) -> Source {
  if path is some(named) {
    return Source { bytes: io.reader(named).read_all(), file: io.stat(named) }
  }

  redirected = io.open_stdin() else return Source { bytes: io.read_stdin(), file: none }
  Source { bytes: redirected.read_all(), file: redirected.stat() }
}

data Outcome { text: Text = "", flagged: Int = 0, shelves_over: Int = 0 }

// The sheets of the cart's shelves 1 to `last` have all been saved.
spec fn has_saved(cart_number: Int, last: Int) -> Bool {
  every shelf in 1..=last {
    any folder.save_sheet(_, number, saved_shelf, _) returned _ {
      number == cart_number and saved_shelf == shelf
    }
  }
}

spec fn has_same_parts(given: Plan, loading: Plan) -> Bool {
  loading.carts.size == given.carts.size
    and every at, cart in loading.carts { rearrange.differs_only_in_shelves(given.carts[at], cart) }
}

// `given` is the plan before any rearranging.
fn save_sheets(given: Plan, loading: Plan, out: Path) -> Outcome {
  proved require has_same_parts(given, loading)
  claim if succeeds { result.flagged == count_flagged(loading.carts, loading.band) }
  claim if succeeds { result.shelves_over == count_over_a_limit(loading.carts) }
  claim if succeeds {
    result.text == listing.of_carts(given.carts, loading.carts, loading.band)
  }

  // Each file gets the picture of its own cart's own shelf.
  claim before folder.save_sheet(_, number, shelf, ppm) {
    loading.carts.get(number - 1) is some(cart)
      and given.carts.get(number - 1) is some(as_given)
      and sheets.for_cart(cart, loading.band, as_given).get(shelf - 1) is some(sheet)
      and ppm == picture.draw(cart, loading.band, sheet).to_ppm()
  }

  claim if succeeds {
    every at, cart in loading.carts { has_saved(at + 1, cart.shelves_mm.size) }
  }

  var outcome = Outcome {}
  for at, cart in loading.carts {
    invariant outcome.flagged == count_flagged(loading.carts[..at], loading.band)

    // The earlier carts' shelves that are over a limit are counted too.
    invariant outcome.shelves_over == count_over_a_limit(loading.carts[..at])

    // The earlier carts are all listed.
    invariant outcome.text == listing.of_carts(given.carts, loading.carts[..at], loading.band)

    // Their sheets are all saved.
    invariant every earlier in 0..at {
      has_saved(earlier + 1, loading.carts[earlier].shelves_mm.size)
    }

    cart_sheets = sheets.for_cart(cart, loading.band, given.carts[at])
    for done, sheet in cart_sheets {
      invariant outcome.flagged
        == count_flagged(loading.carts[..at], loading.band)
          + cart_sheets[..done].sum(each => each.flag_count())

      // Saving this cart's sheets doesn't undo that.
      invariant every earlier in 0..at {
        has_saved(earlier + 1, loading.carts[earlier].shelves_mm.size)
      }

      invariant has_saved(at + 1, done)

      folder.save_sheet(out, at + 1, sheet.shelf, picture.draw(cart, loading.band, sheet).to_ppm())
      outcome.flagged += sheet.flagged_parts().size
    }

    prove every place, sheet in cart_sheets {
      sheet.load.is_over() == not is_within_limits(cart, place + 1)
    }

    outcome.shelves_over += cart_sheets.count(sheet => sheet.load.is_over())
    outcome.text.add(report.for_cart(at + 1, given.carts[at], cart, loading.band, cart_sheets))
  }

  outcome
}

// NEW has been found to be neither the plan's own file nor one of the folder's sheets.
spec fn was_checked(options: Options, source: Source) -> Bool {
  if options.new_file is some(file) {
    any new_plan.check_place(path, plan_file, out) returned _ {
      path == file.path() and plan_file == source.file and out == options.out.path()
    }
  }
}

// NEW comes between the old sheets and the new, so that no sheet shows a move that NEW lacks.
fn save_files(options: Options, source: Source, given: Plan, loading: Plan) -> Outcome {
  proved require has_same_parts(given, loading)
  claim before folder.prepare(_, _) { was_checked(options, source) }
  claim before new_plan.save(path, _, _) { options.new_file is some(file) and path == file.path() }

  // NEW has been saved with the very plan that's drawn and listed.
  claim before save_sheets(_, drawn, _) {
    options.new_file is none or any new_plan.save(_, _, saved) returned _ { saved == drawn }
  }

  out = options.out.path()
  if options.new_file is some(file) { check_new_file(file.path(), source, out) }
  _lock = folder.prepare(out, source.file) catch e {
    fail match e {
      folder.HoldsPlan(_) => Failure.bad_input("the plan has a sheet's name, and would be replaced")
      io.Error(cause) => sheets_not_saved(cause)
    }
  }

  if options.new_file is some(file) {
    // A link may lead somewhere else, now that the folder is made and cleared.
    check_new_file(file.path(), source, out)
    new_plan.save(file.path(), source.bytes, loading) catch cause { fail plan_not_saved(cause) }
  }

  save_sheets(given, loading, out) catch cause { fail sheets_not_saved(cause) }
}

fn check_new_file(path: Path, source: Source, out: Path) {
  new_plan.check_place(path, source.file, out) catch e {
    fail match e {
      new_plan.Clash(clash) => Failure.bad_input(clash.message)
      io.Error(cause) => plan_not_saved(cause)
    }
  }
}

fn plan_not_saved(cause: io.Error) -> Failure {
  :write_failed("the rearranged plan wasn't saved: {cause}")
}

fn sheets_not_saved(cause: io.Error) -> Failure {
  :write_failed("not all sheets were saved: {cause}")
}

spec fn has_flagged_part(loading: Plan) -> Bool {
  any cart in loading.carts {
    any part in cart.parts { must_be_flagged(part, cart, loading.band) }
  }
}

spec fn has_shelf_over_a_limit(loading: Plan) -> Bool {
  any cart in loading.carts {
    any shelf in 1..=cart.shelves_mm.size { not is_within_limits(cart, shelf) }
  }
}

// It's the plan that was parsed, and it's been rearranged just if that was asked for.
spec fn is_plan_to_load(options: Options, given: Plan, loading: Plan) -> Bool {
  (any plan.parse(_) returned parsed { given == parsed })
    and if options.new_file is none {
      loading == given
    } else {
      any rearrange.whole_plan(input) returned output { input == given and output == loading }
    }
}

// The list is printed last, so that a reader who goes away can't leave sheets unsaved.
fn run(options: Options) -> u8 {
  claim if succeeds {
    any save_sheets(given, loading, _) returned _ {
      io.printed() == listing.of_plan(given, loading)
        and result
          == if has_flagged_part(loading) or has_shelf_over_a_limit(loading) { 1 } else { 0 }
    }
  }

  // There's no verdict unless a shelf was looked at.
  claim if succeeds { folder.save_sheet returned _ }

  // It's the named plan that's parsed, and the named folder that's cleared.
  claim before plan.parse(bytes) {
    any read_source(path) returned source {
      path == options.plan_file.path() and bytes == source.bytes
    }
  }

  claim before folder.prepare(out, _) { out == options.out.path() }

  // It's the plan's own file that the clearing has to spare.
  claim before folder.prepare(_, spared) {
    any read_source(_) returned source { spared == source.file }
  }

  claim before save_files(asked, input, _, _) {
    asked == options and any read_source(_) returned source { input == source }
  }

  // A run that can't save every sheet prints no list.
  claim before save_sheets(given, loading, _) { is_plan_to_load(options, given, loading) }
  claim before io.with_stdout(_) { save_sheets returned _ }
  claim never uses Stdout except [io.with_stdout]
  claim if succeeds { io.with_stdout never failed }

  source = read_source(options.plan_file.path()) catch e { fail Failure.bad_input("{e}") }
  given = plan.parse(source.bytes) catch e { fail Failure.bad_input(e.message) }
  loading = if options.new_file is none { copy given } else { rearrange.whole_plan(given) }
  outcome = save_files(options, source, given, loading)
  prove (outcome.flagged > 0) == has_flagged_part(loading)
  summary = report.summary(outcome.flagged, outcome.shelves_over)
  io.with_stdout(add => add(outcome.text + summary)) catch e {
    fail Failure.write_failed("the list is incomplete: {e.text()}")
  }

  if outcome.flagged > 0 or outcome.shelves_over > 0 { 1 } else { 0 }
}

fn report_error(exit_code: u8, message: Str) -> u8 {
  io.report(exit_code, "cart-sheets: {system.unquoted_line(message)}")
}

fn main() -> u8 {
  claim cli.read<Options> called
  claim before run(given) {
    any cli.read<Options>(_) returned options { given == options }
  }

  // Once the command line is accepted, 0 and 1 are verdicts on the plan, and never mean a failure.
  claim if cli.read<Options> returned _ { run.calls.size == 1 }
  claim if run returned _ {
    any run(_) returned verdict { result == verdict }
  }

  claim if run failed _ { result == 2 or result == 3 }

  options = cli.read<Options>("cart-sheets") catch e { return cli.report(e) }
  run(options) catch failure {
    match failure {
      :bad_input(message) => report_error(2, message)
      :write_failed(message) => report_error(3, message)
    }
  }
}
