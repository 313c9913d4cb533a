// The folder that the sheets are saved in.
import io

// The plan is itself in the folder under a sheet's name, and would be lost.
pub data HoldsPlan {}

// Carts go by their place in the plan, since their names may repeat or be unfit for a file.
pub fn sheet_name(cart_number: Int, shelf: Int) -> Text { "cart-{cart_number}-shelf-{shelf}.ppm" }

fn path_of(folder: Path, name: Str) -> Path {
  claim if result.is_valid() { result.bytes.ends_with(name) }

  "{folder}/{name}"
}

pub fn save_sheet(folder: Path, cart_number: Int, shelf: Int, ppm: [u8]) {
  claim before io.save(path, contents, _) {
    path == path_of(folder, "cart-{cart_number}-shelf-{shelf}.ppm") and contents == ppm
  }

  claim if succeeds { io.save returned _ }
  claim never uses files except [io.save]

  io.save(path_of(folder, sheet_name(cart_number, shelf)), ppm)
}

// True of the very names that `sheet_name` gives, and of no others.
fn is_sheet_name(name: Str) -> Bool {
  claim if result {
    any cart_number: Int {
      any shelf: Int {
        cart_number >= 1 and shelf >= 1 and name == "cart-{cart_number}-shelf-{shelf}.ppm"
      }
    }
  }

  claim every cart_number: Int {
    every shelf: Int {
      if cart_number >= 1 and shelf >= 1 and name == "cart-{cart_number}-shelf-{shelf}.ppm" {
        result
      }
    }
  }

  ["cart", cart_digits, "shelf", shelf_digits] =
    name.trim_suffix(".ppm").split('-').list() else return false

  cart_number = cart_digits.to_int() else return false
  shelf = shelf_digits.to_int() else return false
  cart_number >= 1 and shelf >= 1 and name == sheet_name(cart_number, shelf)
}

// Whether the path has a sheet's name in the folder. Neither has to exist yet. A sheet's name
// counts as in the folder unless it can be shown to be elsewhere, which it can't if its path goes
// up from a missing folder, or if the sheet is a link that leads out.
pub fn has_sheet_at(folder: Path, path: Path) -> Bool {
  name = path.name()?.bytes.utf8() else return false
  if not is_sheet_name(name) { return false }
  io.is_within(path, path_of(folder, name)) catch io.Error { reason: :invalid | :denied, .. } {
    true
  }
}

// The folder's entry with this name has been looked at, and it isn't `file`.
spec fn was_told_apart(file: io.Stat, name: Str) -> Bool {
  any io.Folder.stat(_, asked) returned found {
    asked == name and not (found is some(entry) and entry.is_same_file(file))
  }
}

// Links aren't followed, since removing one leaves its target alone.
fn is_among(file: io.Stat, folder: Path, names: [Text]) -> Bool {
  claim if succeeds and not result {
    every name in names { was_told_apart(file, name) }
  }

  opened = io.Folder.open_to_read(folder)
  names.any(name => opened.stat(name) is some(entry) and entry.is_same_file(file))
}

spec fn was_removed(folder: Path, name: Str) -> Bool {
  any io.remove(path, _) returned _ { path == path_of(folder, name) }
}

// Makes the folder and removes an earlier run's sheets, since one of a shelf that's gone would
// show its parts a second time. That comes before any save, so that a run that's cut short can't
// leave a mix of two plans. Other runs wait until the lock is dropped.
pub fn prepare(folder: Path, plan_file: io.Stat?) -> io.Lock {
  // No file is removed or changed unless it has a sheet's name.
  claim before io.remove(path, _) {
    any io.list_names(_) returned names {
      any name in names { is_sheet_name(name) and path == path_of(folder, name) }
    }
  }

  // Every sheet that's in the folder once it's locked is removed.
  claim before io.list_names(listed) { listed == folder and io.lock returned _ }
  claim if succeeds {
    any io.list_names(_) returned names {
      every name in names {
        if is_sheet_name(name) { was_removed(folder, name) }
      }
    }
  }

  // Nothing is removed until it's known that none of this folder's sheets is the plan.
  claim before io.Folder.open_to_read(opened) { opened == folder }
  claim before io.remove(_, _) {
    if plan_file is some(input) {
      any io.list_names(_) returned names {
        every name in names {
          if is_sheet_name(name) { was_told_apart(input, name) }
        }
      }
    }
  }

  claim never uses files except [files.read, io.make_folders, io.lock, io.remove]

  io.make_folders(folder)

  // The ending keeps a file from being locked or made. A bare / would make out/. an invalid path.
  lock = io.lock("{folder}/.")
  old_sheets = io.list_names(folder).filter(name => is_sheet_name(name))
  if plan_file is some(input) and is_among(input, folder, old_sheets) { fail HoldsPlan {} }

  for done, name in old_sheets {
    invariant every earlier in old_sheets[..done] { was_removed(folder, earlier) }

    io.remove(path_of(folder, name))
  }

  lock
}

test "only a sheet's exact name is taken for one" {
  expect is_sheet_name(sheet_name(12, 3))
  expect not is_sheet_name(
    each(
      "cart-1-shelf-1",
      "cart-1-shelf-1.png",
      "cart-1-shelf-1.ppm.ppm",
      "cart-1-shelf-1-old.ppm",
      "cart-01-shelf-1.ppm",
      "cart-0-shelf-1.ppm",
      "cart-a-shelf-1.ppm",
      "",
    )
  )
}
