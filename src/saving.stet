// Saves all that a run makes, in an order that's safe to interrupt.
import io
import ./failure { Failure }
import ./folder
import ./new_plan
import ./picture
import ./plan { Plan }
import ./plan_file { Source }
import ./sheets { Sheet }

// NEW has been found to be neither the plan's own file nor one of the folder's sheets.
spec fn was_checked(new_file: Path, source: Source, out: Path) -> Bool {
  any new_plan.check_place(path, spared, checked_folder) returned _ {
    path == new_file and spared == source.file and checked_folder == out
  }
}

// NEW comes between the old sheets and the new, so that no sheet shows a move that NEW lacks.
pub fn save_files(
  out: Path,
  new_file: Path?,
  source: Source,
  loading: Plan,
  plan_sheets: [List<Sheet>],
) {
  proved require sheets.show_plan(plan_sheets, loading)
  claim before folder.prepare(_, _) {
    if new_file is some(path) { was_checked(path, source, out) }
  }

  claim before new_plan.save(path, _, _) { new_file == path }

  // NEW has been saved with the very plan that's drawn.
  claim before save_sheets(_, drawn, _) {
    new_file is none or any new_plan.save(_, _, saved) returned _ { saved == drawn }
  }

  if new_file is some(path) { check_new_file(path, source, out) }
  _lock = folder.prepare(out, source.file) catch e {
    fail match e {
      folder.HoldsPlan(_) => Failure.bad_input("the plan has a sheet's name, and would be replaced")
      io.Error(cause) => sheets_not_saved(cause)
    }
  }

  if new_file is some(path) {
    // A link may lead somewhere else, now that the folder is made and cleared.
    check_new_file(path, source, out)
    new_plan.save(path, source.bytes, loading) catch cause { fail plan_not_saved(cause) }
  }

  save_sheets(out, loading, plan_sheets) catch cause { fail sheets_not_saved(cause) }
}

// The sheets of the cart's shelves 1 to `last` have all been saved.
spec fn has_saved(cart_number: Int, last: Int) -> Bool {
  every shelf in 1..=last {
    any folder.save_sheet(_, number, saved_shelf, _) returned _ {
      number == cart_number and saved_shelf == shelf
    }
  }
}

pub fn save_sheets(out: Path, loading: Plan, plan_sheets: [List<Sheet>]) {
  proved require sheets.show_plan(plan_sheets, loading)

  // Each file gets the picture of its own cart's own shelf.
  claim before folder.save_sheet(_, number, shelf, ppm) {
    loading.carts.get(number - 1) is some(cart)
      and plan_sheets.get(number - 1) is some(cart_sheets)
      and cart_sheets.get(shelf - 1) is some(sheet)
      and ppm == picture.draw(cart, loading.band, sheet).to_ppm()
  }

  claim if succeeds {
    every at, cart in loading.carts { has_saved(at + 1, cart.shelves_mm.size) }
  }

  for at, cart in loading.carts {
    invariant every earlier in 0..at {
      has_saved(earlier + 1, loading.carts[earlier].shelves_mm.size)
    }

    for done, sheet in plan_sheets[at] {
      // Saving this cart's sheets doesn't undo the earlier carts'.
      invariant every earlier in 0..at {
        has_saved(earlier + 1, loading.carts[earlier].shelves_mm.size)
      }

      invariant has_saved(at + 1, done)

      folder.save_sheet(out, at + 1, sheet.shelf, picture.draw(cart, loading.band, sheet).to_ppm())
    }
  }
}

fn check_new_file(path: Path, source: Source, out: Path) {
  new_plan.check_place(path, source.file, out) catch e {
    fail match e {
      new_plan.Clash(clash) => Failure.bad_input(clash.message)
      io.Error(cause) => plan_not_saved(cause)
    }
  }
}

fn plan_not_saved(cause: io.Error) -> Failure {
  :write_failed("the rearranged plan wasn't saved: {cause}")
}

fn sheets_not_saved(cause: io.Error) -> Failure {
  :write_failed("not all sheets were saved: {cause}")
}
