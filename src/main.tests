// These tests run the real main on a simulated machine.
import file_details
import json
import server/scenarios {
  CommandResult, check_concurrent, main_host, read_file, read_file_bytes, run_command, write_file,
}
import ./picture

// Beside NAME.json is the list that it prints: NAME.list.txt as it stands, or
// NAME.rearranged-list.txt with --rearrange.
const samples = embed "../test/plans/"

fn sample(file: Str) -> Text {
  (_, bytes) = samples.first_where(((name, _)) => name == file) else panic("there's no such sample")
  bytes.utf8_lossy()
}

fn plan_named(name: Str) -> Text { sample("{name}.json") }
fn list_of(name: Str) -> Text { sample("{name}.list.txt") }
fn rearranged_list_of(name: Str) -> Text { sample("{name}.rearranged-list.txt") }

const unsafe_plan = plan_named("one-hub")
const safe_plan = plan_named("hub-in-band")

fn with_tool(scene: fn()) {
  files: List<(Str, [u8])> = [("unsafe.json", unsafe_plan.bytes), ("safe.json", safe_plan.bytes)]
  scenarios.run(main, autostart: false, files: files, scene)
}

// Runs a plan that has a flagged part or a shelf over a limit.
fn check_failing_list(name: Str) {
  with_tool(() => {
    expect run_command("- out", input: plan_named(name))
      == CommandResult { exit_code: 1, stdout: list_of(name) }
  })
}

test "a flagged part is listed, and the exit code is 1" with scenarios {
  with_tool(() => {
    expect run_command("unsafe.json out")
      == CommandResult { exit_code: 1, stdout: list_of("one-hub") }
  })
}

test "a safe plan exits with 0, from a file or from standard input" with scenarios {
  with_tool(() => {
    expect run_command("safe.json out") == CommandResult { stdout: list_of("hub-in-band") }
    expect run_command("- out", input: safe_plan)
      == CommandResult { stdout: list_of("hub-in-band") }
  })
}

test "the list has names as they're written, whatever the sheets draw" with scenarios {
  check_failing_list("signs-in-names")
}

test "the list doesn't redraw an ordinal sign or a ligature, or shorten a name" with scenarios {
  run_as_written()
  name = each("Elbow 45\u{ba}", "Écrou à œil M8", "Suspension control arm lower LH with ball joint")
  with_tool(() => {
    result = run_command("- out", input: unsafe_plan.replace("Hub", name))
    expect result.stdout.lines()[2] == "    FLAGGED pick 1: {name}, 6,000 g. Move to shelf 2."
  })
}

test "a shelf over a limit is listed, and the exit code is 1 with nothing flagged" with scenarios {
  check_failing_list("over-limits")
}

test "a flagged part is only sent to a shelf where it fits" with scenarios {
  check_failing_list("little-room")
}

test "two parts aren't sent to a shelf that has room for only one" with scenarios {
  check_failing_list("two-hubs")
}

test "room goes to the heaviest part that isn't fixed, and then in the plan's order"
    with scenarios {
  run_as_written()
  check_failing_list(each("shared-room", "equal-discs"))
}

test "fixed parts count toward their shelves' limits" with scenarios {
  check_failing_list("fixed-over-limits")
}

test "the list is right at the edges of the band and of 5000 g, with tied picks" with scenarios {
  check_failing_list("edges")
}

test "the list gives the largest weights and their total exactly" with scenarios {
  check_failing_list("largest-weights")
}

test "a mistake anywhere in a plan refuses all of it, and is named" with scenarios {
  run_as_written()
  second_cart = `}]}, {"name": "B", "shelves_mm": [300, 1000], "parts": [`
    + `{"name": "Clip", "grams": 5, "shelf": 3, "pick": 1}]}]}`
  (from, to, message): (Str, Str, Str) = each(
    ("}]}]}", second_cart, "Clip is on shelf 3, but cart B has 2 shelves"),
    ("1400", "900", `line 1: "band": the waist must be lower than the shoulder`),
    (
      `"parts"`,
      `"max_gram": [9000, 9000], "parts"`,
      `"carts[0]": line 3: max_gram isn't allowed here. Did you mean max_grams?`,
    ),
    ("]}]}\n", "", "line 3: must be JSON, but ends too soon"),
  )

  with_tool(() => {
    expect run_command("- out", input: unsafe_plan.replace(from, to))
      == CommandResult { exit_code: 2, stderr: "cart-sheets: {message}\n" }
    expect not io.exists("out")
  })
}

test "a command line without a folder exits with 2" with scenarios {
  with_tool(() => {
    expect run_command("unsafe.json") == CommandResult {
      exit_code: 2,
      stderr: "cart-sheets: too few arguments for PLAN FOLDER: expected 2 (see --help)\n",
    }
  })
}

test "a list of limits that's too short exits with 2, and is named" with scenarios {
  limits = `"max_grams": [9000, 9000], "max_parts": [4], "parts"`
  with_tool(() => {
    expect run_command("- out", input: unsafe_plan.replace(`"parts"`, limits)) == CommandResult {
      exit_code: 2,
      stderr: "cart-sheets: max_parts has 1 limit, but cart A has 2 shelves\n",
    }
  })
}

test "a `fixed` that isn't true or false exits with 2, and is named" with scenarios {
  (options, value, reason) =
    each(("--rearrange new.json ", `"yes"`, "must be true or false"), ("", "null", "is null"))
  input = unsafe_plan.replace(`"pick"`, "\"fixed\": {value}, \"pick\"")
  with_tool(() => {
    expect run_command("{options}- out", input: input) == CommandResult {
      exit_code: 2,
      stderr: "cart-sheets: line 3: \"carts[0].parts[0].fixed\": {reason}\n",
    }

    expect not io.exists("new.json") and not io.exists("out")
  })
}

test "a plan that can't be read exits with 2" with scenarios {
  with_tool(() => {
    expect run_command("x out")
      == CommandResult { exit_code: 2, stderr: "cart-sheets: \"x\": no such file or folder\n" }
    expect run_command("- out", input: safe_plan.replace(", 1000", "")) == CommandResult {
      exit_code: 2,
      stderr: "cart-sheets: Hub is on shelf 2, but cart A has 1 shelf\n",
    }
  })
}

test "each shelf of each cart gets its own file, even if the carts share a name" with scenarios {
  var loading = plan.parse(unsafe_plan)
  loading.carts.push(plan.Cart { name: "A", shelves_mm: [1500], parts: [] })
  with_tool(() => {
    expect run_command("- new/out", input: json.encode(loading)).exit_code == 1
    for (number, shelf) in [(1, 1), (1, 2), (2, 1)] {
      cart = loading.carts[number - 1]
      sheet = sheets.for_cart(cart, loading.band)[shelf - 1]
      expect read_file_bytes("new/out/cart-{number}-shelf-{shelf}.ppm")
        == picture.draw(cart, loading.band, sheet).to_ppm()
    }
  })
}

test "a folder's path may end in /." with scenarios {
  with_tool(() => {
    write_file("out/keep.txt", "Line 3\n")
    expect run_command("unsafe.json out/.") == run_command("unsafe.json other")
    expect io.list_names("out") == ["cart-1-shelf-1.ppm", "cart-1-shelf-2.ppm", "keep.txt"]
  })
}

test "sheets that can't be saved exit with 3" with scenarios {
  with_tool(() => {
    result = run_command("safe.json unsafe.json")
    expect result.exit_code == 3 and result.stdout == ""
    expect result.stderr.starts_with("cart-sheets: not all sheets were saved: \"unsafe.json\"")
  })
}

test "an earlier plan's sheets are removed, and other files are kept" with scenarios {
  with_tool(() => {
    expect run_command("unsafe.json out").exit_code == 1
    write_file("out/cart-1-shelf-2-approved.ppm", "mine")
    expect run_command("- out", input: unsafe_plan.replace(", 1000", "")).exit_code == 1
    expect read_file_bytes("out/cart-1-shelf-1.ppm") is not none
    expect read_file_bytes("out/cart-1-shelf-2.ppm") is none
    expect read_file("out/cart-1-shelf-2-approved.ppm") == "mine"
  })
}

test "only the new plan's sheets are left, however many the earlier one had" with scenarios {
  run_as_written()
  (carts, shelves) = each((3, 4), (101, 1), (1, 101))
  with_tool(() => {
    for cart in 1..=carts {
      for shelf in 1..=shelves { write_file("out/cart-{cart}-shelf-{shelf}.ppm", "old") }
    }

    expect run_command("unsafe.json out") == run_command("unsafe.json new")
    expect io.list_names("out") == ["cart-1-shelf-1.ppm", "cart-1-shelf-2.ppm"]
    for name in io.list_names("out") {
      expect read_file_bytes("out/{name}") == read_file_bytes("new/{name}")
    }
  })
}

test "a refused plan leaves the folder as it was" with scenarios {
  with_tool(() => {
    write_file("cart-1-shelf-1.ppm", safe_plan)
    expect run_command("- .", input: "[]").exit_code == 2
    expect run_command("cart-1-shelf-1.ppm .") == CommandResult {
      exit_code: 2,
      stderr: "cart-sheets: the plan has a sheet's name, and would be replaced\n",
    }

    expect read_file("cart-1-shelf-1.ppm") == safe_plan
  })
}

test "a plan with no carts, or a cart with no shelves, is refused and removes nothing"
    with scenarios {
  (carts, message) = each(
    ("", "the plan has no carts"),
    (`{"name": "A", "shelves_mm": [], "parts": []}`, "cart A has no shelves (it's cart 1 of 1)"),
    (
      `{"name": "A", "shelves_mm": [1000], "parts": [{"name": "Hub", "grams": 6000, "shelf": 1, `
        + `"pick": 1}]}, {"name": "Spare", "shelves_mm": [], "parts": []}`,
      "cart Spare has no shelves (it's cart 2 of 2)",
    ),
  )

  input = `{"band": {"waist_mm": 900, "shoulder_mm": 1400}, "carts": [` + carts + "]}"
  refusal = CommandResult { exit_code: 2, stderr: "cart-sheets: {message}\n" }
  with_tool(() => {
    write_file("out/cart-1-shelf-1.ppm", "earlier")
    expect run_command("- out", input: input) == refusal
    expect io.list_names("out") == ["cart-1-shelf-1.ppm"]
    expect read_file("out/cart-1-shelf-1.ppm") == "earlier"
    expect run_command("- new", input: input) == refusal and not io.exists("new")
  })
}

test "a link with a sheet's name is replaced like any old sheet, wherever it leads" with scenarios {
  run_as_written()
  target: Path = each("../theirs", "mine", "plan.json", "missing", "cart-1-shelf-2.ppm", ".", "..")
  (shelf, command) = (each(2, 3), each("out/plan.json out", "- out"))
  with_tool(() => {
    complete = run_command("safe.json out")
    wanted = saved_sheets()
    others = ["theirs", "out/mine", "out/plan.json"]
    for name in others { write_file(name, safe_plan) }
    io.remove("out/cart-1-shelf-{shelf}.ppm")
    file_details.make_symlink(target, "out/cart-1-shelf-{shelf}.ppm")

    expect run_command(command, input: safe_plan) == complete
    expect saved_sheets() == wanted and not io.list_names("out").has("cart-1-shelf-3.ppm")
    for name in others { expect read_file(name) == safe_plan }
  })
}

test "a plan that's one of the sheets is kept, wherever it comes among them" with scenarios {
  run_as_written()
  count = each(3, 12)
  at = each(0..count)
  names = List.filled_by(count, index => "out/cart-1-shelf-{index + 1}.ppm")
  contents = List.filled_by(count, index => if index == at { unsafe_plan } else { "old" })
  with_tool(() => {
    for index, name in names { write_file(name, contents[index]) }
    expect run_command("{names[at]} out") == CommandResult {
      exit_code: 2,
      stderr: "cart-sheets: the plan has a sheet's name, and would be replaced\n",
    }

    for index, name in names { expect read_file(name) == contents[index] }
  })
}

test "a plan that's one of the sheets is kept, even if it's named by way of a link" with scenarios {
  with_tool(() => {
    write_file("out/cart-2-shelf-1.ppm", safe_plan)
    file_details.make_symlink("out/cart-2-shelf-1.ppm", "link.json")
    expect run_command("link.json out").exit_code == 2
    expect read_file("out/cart-2-shelf-1.ppm") == safe_plan
  })
}

test "two runs into one folder act as if one ran after the other" with scenarios {
  set_time_limit(120s)
  with_tool(() => check_concurrent("unsafe.json out", "safe.json out"))
}

// The sheets in the folder, for shelves 1 to 3.
fn saved_sheets() -> List<List<u8>?> {
  List.filled_by(3, at => read_file_bytes("out/cart-1-shelf-{at + 1}.ppm"))
}

test "a crash or a failing disk never leaves two plans' sheets, or a list without its sheets"
    with scenarios {
  set_time_limit(120s)
  with_tool(() => {
    complete = run_command("safe.json out")
    wanted = saved_sheets()
    for shelf in 1..=3 { write_file("out/cart-1-shelf-{shelf}.ppm", "earlier") }

    result = simulate(() => run_command("safe.json out"))
    left = saved_sheets()
    if result.stdout != "" { expect left == wanted }
    if result.exit_code == 0 { expect result == complete and left == wanted }
    expect result.exit_code != 1

    // Only a failure of the printing itself may come after some of the list.
    if result.exit_code == 3 and result.stdout != "" {
      expect result.stderr.starts_with("cart-sheets: the list is incomplete: ")
    }

    is_earlier_plan = left.all(sheet => sheet is none or sheet == "earlier".bytes)
    expect is_earlier_plan or [0, 1, 2].all(at => left[at] is none or left[at] == wanted[at])
  })
}

test "a full disk exits with 3, and prints no list" with scenarios {
  with_tool(() => {
    // There's room for the first sheet, and not for the second.
    main_host().edit_disk(disk => { disk.free_bytes = 3_000_000 })
    result = run_command("unsafe.json out")
    expect result.exit_code == 3 and result.stdout == ""
    expect saved_sheets().map(sheet => sheet is not none) == [true, false, false]
  })
}

test "a rearranged plan is listed, and NEW gives the same list less the moves" with scenarios {
  run_as_written()
  (name, exit_code): (Str, u8) = each(
    ("room-in-band", 1),
    ("giving-way", 0),
    ("no-room", 1),
    ("fixed-sensor", 0),
    ("fixed-pump", 0),
    ("fixed-next-shelf", 0),
    ("fixed-no-room", 1),
  )

  (input, stdout) = (plan_named(name), rearranged_list_of(name))
  unmoved = stdout.split('\n').filter(line => not line.starts_with("  MOVED")).join("\n")
  with_tool(() => {
    write_file("new.json", "old")
    expect run_command("--rearrange new.json - out", input: input)
      == CommandResult { exit_code, stdout }
    expect run_command("new.json out") == CommandResult { exit_code, stdout: unmoved }
  })
}

test "fixed parts are still fixed when NEW is rearranged in its turn" with scenarios {
  run_as_written()
  input = plan_named("fixed-no-room")
  result = CommandResult { exit_code: 1, stdout: rearranged_list_of("fixed-no-room") }
  with_tool(() => {
    expect run_command("--rearrange new.json - out", input: input) == result
    expect run_command("--rearrange newer.json new.json out") == result
    expect read_file("newer.json") == input
  })
}

test "a heavy fixed part outside the band stays flagged, and nobody is told to move it"
    with scenarios {
  run_as_written()
  options = each("", "--rearrange new.json ")
  input = plan_named("fixed-hub")
  with_tool(() => {
    expect run_command("{options}- out", input: input)
      == CommandResult { exit_code: 1, stdout: list_of("fixed-hub") }
    expect read_file("new.json") == if options == "" { none } else { input }
  })
}

test "fixing parts changes nothing on another cart, even one that's just like it" with scenarios {
  run_as_written()
  (options, changed) = (each("", "--rearrange new.json "), each(0, 1))
  Plan { band, carts } = plan.parse(plan_named("fixed-sensor"))
  loose = Plan { band, carts: [carts[1], carts[1]] }
  var marked = copy loose
  marked.carts[changed].parts[each(0, 1)].fixed = true

  other = 1 - changed
  with_tool(() => {
    seen = [loose, marked].map(given => {
      listing = run_command("{options}- out", input: json.encode(given)).stdout
      lines = listing.split_text("Cart ")[other + 1].lines().filter(line => line.starts_with(" "))
      pictures = [1, 2].map(shelf => read_file_bytes("out/cart-{other + 1}-shelf-{shelf}.ppm"))
      saved = read_file("new.json").map(file => plan.parse(file).carts[other])
      expect lines.size >= 3 and not pictures.has(none)
      (lines.join("\n"), pictures, saved)
    })

    expect seen[0] == seen[1]
  })
}

test "NEW is saved even if nothing moved, and the sheets are the rearranged plan's" with scenarios {
  run_as_written()
  (name, input) = each(("unsafe.json", unsafe_plan), ("safe.json", safe_plan))
  (given, Plan { band, carts }) = (plan.parse(input), plan.parse(safe_plan))
  with_tool(() => {
    expect run_command("--rearrange out/new.json {name} out").exit_code == 0
    expect read_file("out/new.json") == safe_plan and read_file(name) == input
    for at, sheet in sheets.for_cart(carts[0], band, given.carts[0]) {
      expect saved_sheets()[at] == picture.draw(carts[0], band, sheet).to_ppm()
    }
  })
}

test "a refused plan leaves NEW alone" with scenarios {
  with_tool(() => {
    write_file("new.json", "old")
    write_file("out/cart-1-shelf-1.ppm", unsafe_plan)
    expect run_command("--rearrange new.json - out", input: "[]").exit_code == 2
    expect run_command("--rearrange new.json out/cart-1-shelf-1.ppm out").exit_code == 2
    expect read_file("new.json") == "old"
  })
}

test "NEW can't be the plan's own file, by any name" with scenarios {
  run_as_written()
  (new, given) = each(
    ("./unsafe.json", "unsafe.json"),
    ("link.json", "unsafe.json"),
    ("unsafe.json", "link.json"),
  )

  with_tool(() => {
    file_details.make_symlink("unsafe.json", "link.json")
    expect run_command("--rearrange {new} {given} out") == CommandResult {
      exit_code: 2,
      stderr: "cart-sheets: NEW is the plan's own file, and would overwrite it\n",
    }

    expect read_file("unsafe.json") == unsafe_plan and not io.exists("out")
  })
}

const clash_with_sheet = CommandResult {
  exit_code: 2,
  stderr: "cart-sheets: NEW has a sheet's name in FOLDER, and one would overwrite the other\n",
}

test "NEW can't have a sheet's name in the folder, but can in another" with scenarios {
  run_as_written()
  new = each("out/cart-1-shelf-1.ppm", "./out//cart-9-shelf-9.ppm", "out/../out/cart-1-shelf-2.ppm")
  with_tool(() => {
    expect run_command("--rearrange {new} unsafe.json out/") == clash_with_sheet
    expect not io.exists("out")

    write_file("out/cart-1-shelf-1.ppm", "earlier")
    expect run_command("--rearrange {new} unsafe.json out") == clash_with_sheet
    expect io.list_names("out") == ["cart-1-shelf-1.ppm"]
    expect read_file("out/cart-1-shelf-1.ppm") == "earlier"
    expect run_command("--rearrange {new} unsafe.json other").exit_code == 0
  })
}

test "a folder gets the same sheets and the same refusals, however its path ends" with scenarios {
  run_as_written()
  (out, is_there): (Path, Bool) = each(("out", true), ("out", false), ("a/b", false), (".", true))
  spelled = "{out}{each("/", "/.", "/./", "//.", "/./.")}"
  with_tool(() => {
    if is_there { write_file("{out}/cart-2-shelf-1.ppm", "earlier") }
    expect run_command("--rearrange {out}/cart-1-shelf-1.ppm unsafe.json {spelled}")
      == clash_with_sheet
    expect run_command("--rearrange {spelled}/cart-1-shelf-1.ppm unsafe.json {spelled}")
      == clash_with_sheet
    expect io.exists(out) == is_there

    // A sheet's name is only refused in this folder.
    io.make_folders("other")
    expect run_command("--rearrange other/cart-1-shelf-1.ppm unsafe.json {spelled}").exit_code == 0
    expect run_command("--rearrange {out}/new.json unsafe.json {spelled}")
      == run_command("--rearrange plain/new.json unsafe.json plain")
    for name in ["cart-1-shelf-1.ppm", "cart-1-shelf-2.ppm", "cart-2-shelf-1.ppm", "new.json"] {
      expect read_file_bytes("{out}/{name}") == read_file_bytes("plain/{name}")
    }

    write_file("{out}/cart-1-shelf-2.ppm", safe_plan)
    expect run_command("{out}/cart-1-shelf-2.ppm {spelled}") == CommandResult {
      exit_code: 2,
      stderr: "cart-sheets: the plan has a sheet's name, and would be replaced\n",
    }

    expect read_file("{out}/cart-1-shelf-2.ppm") == safe_plan
  })
}

test "NEW can't reach a sheet by way of links, even if the sheet isn't there yet" with scenarios {
  run_as_written()
  (new, has_sheet) =
    (each("link", "link-to-link", "shortcut/cart-1-shelf-1.ppm"), each(true, false))
  with_tool(() => {
    file_details.make_symlink("out/cart-1-shelf-1.ppm", "link")
    file_details.make_symlink("link", "link-to-link")
    file_details.make_symlink("out", "shortcut")
    io.make_folders("out")
    if has_sheet { write_file("out/cart-1-shelf-1.ppm", "earlier") }
    expect run_command("--rearrange {new} unsafe.json out") == clash_with_sheet
    expect read_file("out/cart-1-shelf-1.ppm") == if has_sheet { "earlier" } else { none }
  })
}

test "nor can NEW reach a sheet by a link into a folder that isn't there yet" with scenarios {
  with_tool(() => {
    file_details.make_symlink("out/cart-1-shelf-1.ppm", "link")
    file_details.make_symlink("out", "shortcut")

    // No save may follow this link, so it isn't known where it leads.
    expect run_command("--rearrange link unsafe.json out") == CommandResult {
      exit_code: 3,
      stderr: "cart-sheets: the rearranged plan wasn't saved: \"link\": access is denied\n",
    }

    expect not io.exists("out")
    expect run_command("--rearrange shortcut/cart-1-shelf-1.ppm unsafe.json out")
      == clash_with_sheet
    expect io.list_names("out").is_empty()
  })
}

test "a NEW that can't be saved exits with 3, and prints no list" with scenarios {
  run_as_written()
  new = each("new.json", "missing/new.json", "out", "safe.json/new.json")
  with_tool(() => {
    write_file("new.json", "old")
    if new == "new.json" {
      main_host().edit_disk(disk => { disk.free_bytes = 20 })
    }

    result = run_command("--rearrange {new} unsafe.json out")
    expect result.exit_code == 3 and result.stdout == ""
    expect result.stderr.starts_with("cart-sheets: the rearranged plan wasn't saved: ")
    expect read_file("new.json") == "old"
  })
}

test "two runs that share NEW and a folder act as if one ran after the other" with scenarios {
  set_time_limit(120s)
  with_tool(() => {
    write_file("light.json", unsafe_plan.replace("6000", "600"))
    check_concurrent("--rearrange new.json unsafe.json out", "--rearrange new.json light.json out")
  })
}

test "a crash or a failing disk leaves NEW whole, and no sheet or list that disagrees with it"
    with scenarios {
  set_time_limit(120s)
  with_tool(() => {
    complete = run_command("--rearrange new.json unsafe.json out")
    wanted = saved_sheets()
    write_file("new.json", "earlier")
    for shelf in 1..=3 { write_file("out/cart-1-shelf-{shelf}.ppm", "earlier") }

    result = simulate(() => run_command("--rearrange new.json unsafe.json out"))
    left = saved_sheets()
    expect read_file("unsafe.json") == unsafe_plan and result.exit_code != 1
    if result.exit_code == 0 { expect result == complete }
    if result.stdout != "" { expect left == wanted }
    if read_file("new.json") == "earlier" {
      expect left.all(sheet => sheet is none or sheet == "earlier".bytes)
    } else {
      expect read_file("new.json") == safe_plan
      expect [0, 1, 2].all(at => left[at] is none or left[at] == wanted[at])
    }
  })
}
