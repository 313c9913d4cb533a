// The file that a rearranged plan is saved in.
import file_details
import io
import json
import ./folder
import ./plan { Plan }

// Why NEW can't be saved where the user asked.
pub table Clash | message: Str {
  plan_file     | "NEW is the plan's own file, and would overwrite it"
  sheet         | "NEW has a sheet's name in FOLDER, and one would overwrite the other"
}

pub fn check_place(path: Path, plan_file: io.Stat?, out: Path) {
  claim if succeeds { folder.has_sheet_at(out, path) returned false }
  claim if succeeds and plan_file is some(input) {
    any io.stat(asked) returned found {
      asked == path and not (found is some(there) and there.is_same_file(input))
    }
  }

  // A save goes through a link, even one to a sheet that isn't there yet.
  if folder.has_sheet_at(out, path) or folder.has_sheet_at(out, file_details.resolve_link(path)) {
    fail Clash.sheet
  }

  if plan_file is some(input) and io.stat(path) is some(there) and there.is_same_file(input) {
    fail Clash.plan_file
  }
}

pub fn save(path: Path, source: [u8], rearranged: Plan) {
  claim before io.save(saved, file, _) {
    saved == path and json.decode_strict<Plan>(file) returns reread and reread == rearranged
  }

  claim if succeeds { io.save returned _ }
  claim never uses files except [io.save]

  io.save(path, contents(source, rearranged))
}

const blank = ascii_set(" \t\r\n")
const digits = ascii_set("0123456789")

// Returns the plan's file with the rearranged plan's shelf numbers. All else is copied, and not
// encoded again, so that the planner's layout and order of fields are kept.
fn contents(source: [u8], rearranged: Plan) -> List<u8> {
  claim json.decode_strict<Plan>(result) returns reread and reread == rearranged

  shelves = rearranged.carts.flat_map(cart => cart.parts.map(part => part.shelf))
  var file = List<u8>(), copied = 0
  for index, start in shelf_offsets(source) {
    file.extend(source[copied..start])
    file.extend("{shelves[index]}")
    copied = source.skip(start, digits)
  }

  file.extend(source[copied..])
  reread = json.decode_strict<Plan>(file) catch _ { panic("the new plan can't be read") }
  if reread != rearranged { panic("the new plan isn't the rearranged one") }
  file
}

// Returns where each `shelf` value starts. A plan that was accepted has one for each part, in the
// plan's order, and no others.
fn shelf_offsets(source: [u8]) -> List<Int> {
  var offsets = List<Int>(), at = 0
  while source[at..].find('"') is some(distance) {
    start = at + distance
    end = end_of_string(source, start)
    at = source.skip(end, blank)
    if source[at] == ':' and json.unquote(source[start..end].utf8_lossy()) == "shelf" {
      offsets.push(source.skip(at + 1, blank))
    }
  }

  offsets
}

fn end_of_string(source: [u8], start: Int) -> Int {
  var at = start + 1
  while source[at] != '"' {
    at += if source[at] == '\\' { 2 } else { 1 }
  }

  at + 1
}
