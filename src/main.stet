// cart-sheets [--rearrange NEW] PLAN FOLDER
import cli
import io
import ./failure { Failure }
import ./folder
import ./listing
import ./new_plan
import ./plan { Plan }
import ./plan_file { read_source }
import ./rearrange
import ./report
import ./saving { save_files, save_sheets }
import ./sheets
import ./verdict { Verdict, due_exit_code }

// Nothing is printed but the list, or the help.
claim never uses Stdout except [run, cli.read, cli.report]

// The folder isn't touched until the whole plan has been accepted.
claim before folder.prepare(_, _) { plan.parse returned _ }
claim never uses files except [files.read, folder.prepare, folder.save_sheet, new_plan.save]

// No sheet is saved beside an earlier plan's, and none is removed once this run has saved it.
claim before folder.save_sheet(out, _, _, _) {
  any folder.prepare(prepared, _) returned _ { prepared == out }
}

claim before folder.prepare(_, _) { not folder.save_sheet called }

// No sheet is saved but the plan's own.
claim never uses folder.save_sheet except [save_sheets]

// NEW isn't touched unless the plan is accepted, and isn't one of the old sheets.
claim before new_plan.save(_, _, _) { folder.prepare returned _ }
claim never uses new_plan.save except [save_files]

// Saves a picture of each cart shelf, and lists the parts over 5 kg that are outside the
// waist-to-shoulder band, and the shelves that are over a limit. Exits with 1 if there are any.
data Options {
  plan_file: cli.FileOrDash,  // the plan in JSON, or - for standard input
  out: cli.File,              // where to save the sheets
  new_file: cli.File?,        // move flagged parts into the band, and save that plan as NEW
}

Options is cli.Cli {
  plan_file as "PLAN", out as "FOLDER", new_file as "--rearrange NEW"
}

// It's the plan that was parsed, and it's been rearranged just if that was asked for.
spec fn is_plan_to_load(options: Options, given: Plan, loading: Plan) -> Bool {
  (any plan.parse(_) returned parsed { given == parsed })
    and if options.new_file is none {
      loading == given
    } else {
      any rearrange.whole_plan(input) returned output { input == given and output == loading }
    }
}

// `given` is the plan as it was read, and `loading` is the same plan after any rearranging. The
// list is printed last, so that a reader who goes away can't leave sheets unsaved.
fn run(options: Options) -> u8 {
  // It's the named plan that's parsed.
  claim before plan.parse(bytes) {
    any read_source(path) returned source {
      path == options.plan_file.path() and bytes == source.bytes
    }
  }

  // The sheets are worked out once, from the right plan, and it's those that are saved.
  claim sheets.for_plan.calls.size <= 1
  claim before sheets.for_plan(given, loading) { is_plan_to_load(options, given, loading) }
  claim before save_sheets(_, drawn, saved) {
    any sheets.for_plan(_, loading) returned plan_sheets {
      drawn == loading and saved == plan_sheets
    }
  }

  // It's the named folder that's cleared, and the named NEW that's saved. The file that both have
  // to spare is the plan's own.
  claim before save_files(out, new_file, input, _, _) {
    out == options.out.path()
      and new_file == options.new_file?.path()
      and any read_source(_) returned source { input == source }
  }

  claim before folder.prepare(out, _) { out == options.out.path() }
  claim before folder.prepare(_, spared) {
    any read_source(_) returned source { spared == source.file }
  }

  // A run that can't save every sheet prints no list.
  claim before io.with_stdout(_) { save_sheets returned _ }
  claim never uses Stdout except [io.with_stdout]

  // There's no verdict unless a shelf was looked at, and the whole list was printed.
  claim if succeeds { folder.save_sheet returned _ }
  claim if succeeds { io.with_stdout never failed }

  // The list and the exit code are those of the plan that was drawn.
  claim if succeeds {
    any sheets.for_plan(given, loading) returned _ {
      io.printed() == listing.of_plan(given, loading) and result == due_exit_code(loading)
    }
  }

  source = read_source(options.plan_file.path()) catch e { fail Failure.bad_input("{e}") }
  given = plan.parse(source.bytes) catch e { fail Failure.bad_input(e.message) }
  loading = if options.new_file is none { copy given } else { rearrange.whole_plan(given) }
  plan_sheets = sheets.for_plan(given, loading)
  save_files(options.out.path(), options.new_file?.path(), source, loading, plan_sheets)

  findings = Verdict.of(loading)
  list = report.for_plan(given, loading, plan_sheets, findings)
  io.with_stdout(add => add(list)) catch e {
    fail Failure.write_failed("the list is incomplete: {e.text()}")
  }

  findings.exit_code()
}

fn main() -> u8 {
  claim cli.read<Options> called
  claim before run(options) {
    any cli.read<Options>(_) returned asked { options == asked }
  }

  // Once the command line is accepted, 0 and 1 are verdicts on the plan, and never mean a failure.
  claim if cli.read<Options> returned _ { run.calls.size == 1 }
  claim if run returned _ {
    any run(_) returned exit_code { result == exit_code }
  }

  claim if run failed _ { result == 2 or result == 3 }

  options = cli.read<Options>("cart-sheets") catch e { return cli.report(e) }
  run(options) catch e { e.report() }
}
