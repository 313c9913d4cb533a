// These tests run the real main on a simulated machine.
import file_details
import json
import server/scenarios {
  CommandResult, check_concurrent, main_host, read_file, read_file_bytes, run_command, write_file,
}
import ./picture

const unsafe_plan: Str = embed "../test/plans/one-hub.json"
const safe_plan = unsafe_plan.replace(`"shelf": 1`, `"shelf": 2`)

fn with_tool(scene: fn()) {
  files: List<(Str, [u8])> = [("unsafe.json", unsafe_plan.bytes), ("safe.json", safe_plan.bytes)]
  scenarios.run(main, autostart: false, files: files, scene)
}

test "a flagged part is listed, and the exit code is 1" with scenarios {
  listing = """
    Cart A
      Shelf 1 (300 mm, below the waist): 1 part, cart-1-shelf-1.ppm
        FLAGGED pick 1: Hub, 6,000 g. Move to shelf 2.
      Shelf 2 (1000 mm, waist to shoulder): 0 parts, cart-1-shelf-2.ppm
    1 part over 5,000 g outside the waist-to-shoulder band.

    """
  with_tool(() => {
    expect run_command("unsafe.json out") == CommandResult { exit_code: 1, stdout: listing }
  })
}

test "a safe plan exits with 0, from a file or from standard input" with scenarios {
  listing = """
    Cart A
      Shelf 1 (300 mm, below the waist): 0 parts, cart-1-shelf-1.ppm
      Shelf 2 (1000 mm, waist to shoulder): 1 part, cart-1-shelf-2.ppm
    No part over 5,000 g outside the waist-to-shoulder band.

    """
  with_tool(() => {
    expect run_command("safe.json out") == CommandResult { stdout: listing }
    expect run_command("- out", input: safe_plan) == CommandResult { stdout: listing }
  })
}

test "the list has names as they're written, whatever the sheets draw" with scenarios {
  input = """
    \{"band": \{"waist_mm": 900, "shoulder_mm": 1400}, "carts": [
      \{"name": "Axle kit – line 3", "shelves_mm": [300, 1400], "parts": [
        \{"name": "Bolt M8×40", "grams": 40, "shelf": 1, "pick": 1},
        \{"name": "Disc Ø320 ±0.1", "grams": 7200, "shelf": 1, "pick": 2},
        \{"name": "Stoßdämpfer", "grams": 5001, "shelf": 1, "pick": 3},
        \{"name": "Pipe 1½\u{2033}", "grams": 5000, "shelf": 1, "pick": 4},
        \{"name": "Cable 2.5 mm²", "grams": 9000, "shelf": 2, "pick": 5},
        \{"name": "Elbow 45°", "grams": 300, "shelf": 2, "pick": 6}]},
      \{"name": "Spare", "shelves_mm": [1401], "parts": []}]}
    """
  listing = """
    Cart Axle kit – line 3
      Shelf 1 (300 mm, below the waist): 4 parts, cart-1-shelf-1.ppm
        FLAGGED pick 2: Disc Ø320 ±0.1, 7,200 g. Move to shelf 2.
        FLAGGED pick 3: Stoßdämpfer, 5,001 g. Move to shelf 2.
      Shelf 2 (1400 mm, waist to shoulder): 2 parts, cart-1-shelf-2.ppm
    Cart Spare
      Shelf 1 (1401 mm, above the shoulder): 0 parts, cart-2-shelf-1.ppm
    2 parts over 5,000 g outside the waist-to-shoulder band.

    """
  with_tool(() => {
    expect run_command("- out", input: input) == CommandResult { exit_code: 1, stdout: listing }
  })
}

test "the list doesn't redraw an ordinal sign or a ligature, or shorten a name" with scenarios {
  run_as_written()
  name = each("Elbow 45\u{ba}", "Écrou à œil M8", "Suspension control arm lower LH with ball joint")
  with_tool(() => {
    result = run_command("- out", input: unsafe_plan.replace("Hub", name))
    expect result.stdout.lines()[2] == "    FLAGGED pick 1: {name}, 6,000 g. Move to shelf 2."
  })
}

test "a shelf over a limit is listed, and the exit code is 1 with nothing flagged" with scenarios {
  input = """
    \{"band": \{"waist_mm": 900, "shoulder_mm": 1400}, "carts": [
      \{"name": "A", "shelves_mm": [300, 1000], "max_grams": [5000, 8000], "parts": [
        \{"name": "Arm", "grams": 5000, "shelf": 1, "pick": 1},
        \{"name": "Knuckle", "grams": 8001, "shelf": 2, "pick": 2}]},
      \{"name": "B", "shelves_mm": [1000, 1700], "max_parts": [1, 0], "parts": [
        \{"name": "Clip", "grams": 0, "shelf": 2, "pick": 1},
        \{"name": "Hub", "grams": 90000, "shelf": 1, "pick": 2}]}]}
    """
  listing = """
    Cart A
      Shelf 1 (300 mm, below the waist): 1 part, cart-1-shelf-1.ppm
      Shelf 2 (1000 mm, waist to shoulder): 1 part, cart-1-shelf-2.ppm
        OVERLOADED: 8,001 g, limit 8,000 g.
    Cart B
      Shelf 1 (1000 mm, waist to shoulder): 1 part, cart-2-shelf-1.ppm
      Shelf 2 (1700 mm, above the shoulder): 1 part, cart-2-shelf-2.ppm
        OVERFULL: 1 part, limit 0.
    No part over 5,000 g outside the waist-to-shoulder band.
    2 shelves over a limit.

    """
  with_tool(() => {
    expect run_command("- out", input: input) == CommandResult { exit_code: 1, stdout: listing }
  })
}

test "a flagged part is only sent to a shelf where it fits" with scenarios {
  input = """
    \{"band": \{"waist_mm": 900, "shoulder_mm": 1400}, "carts": [
      \{"name": "A", "shelves_mm": [300, 1000, 1300],
        "max_grams": [20000, 15000, 10000], "max_parts": [2, 2, 2], "parts": [
        \{"name": "Disc", "grams": 7000, "shelf": 1, "pick": 2},
        \{"name": "Strut", "grams": 8001, "shelf": 1, "pick": 3},
        \{"name": "Hub", "grams": 6000, "shelf": 1, "pick": 1},
        \{"name": "Knuckle", "grams": 8000, "shelf": 2, "pick": 4},
        \{"name": "Pads", "grams": 4000, "shelf": 3, "pick": 5}]}]}
    """
  listing = """
    Cart A
      Shelf 1 (300 mm, below the waist): 3 parts, cart-1-shelf-1.ppm
        OVERLOADED: 21,001 g, limit 20,000 g.
        OVERFULL: 3 parts, limit 2.
        FLAGGED pick 1: Hub, 6,000 g. Move to shelf 3.
        FLAGGED pick 2: Disc, 7,000 g. Move to shelf 2.
        FLAGGED pick 3: Strut, 8,001 g. No shelf within the band has room.
      Shelf 2 (1000 mm, waist to shoulder): 1 part, cart-1-shelf-2.ppm
      Shelf 3 (1300 mm, waist to shoulder): 1 part, cart-1-shelf-3.ppm
    3 parts over 5,000 g outside the waist-to-shoulder band.
    1 shelf over a limit.

    """
  with_tool(() => {
    expect run_command("- out", input: input) == CommandResult { exit_code: 1, stdout: listing }
  })
}

const two_hubs: Str = embed "../test/plans/two-hubs.json"
const two_hubs_list: Str = embed "../test/plans/two-hubs.txt"

test "two parts aren't sent to a shelf that has room for only one" with scenarios {
  with_tool(() => {
    expect run_command("- out", input: two_hubs)
      == CommandResult { exit_code: 1, stdout: two_hubs_list }
  })
}

const shared_room: Str = embed "../test/plans/shared-room.json"
const shared_room_list: Str = embed "../test/plans/shared-room.txt"
const equal_discs: Str = embed "../test/plans/equal-discs.json"
const equal_discs_list: Str = embed "../test/plans/equal-discs.txt"

test "room goes to the heaviest part that isn't fixed, and then in the plan's order"
    with scenarios {
  run_as_written()
  (input, stdout) = each((shared_room, shared_room_list), (equal_discs, equal_discs_list))
  with_tool(() => {
    expect run_command("- out", input: input) == CommandResult { exit_code: 1, stdout }
  })
}

const fixed_over_limits: Str = embed "../test/plans/fixed-over-limits.json"
const fixed_over_limits_list: Str = embed "../test/plans/fixed-over-limits.txt"

test "fixed parts count toward their shelves' limits" with scenarios {
  with_tool(() => {
    expect run_command("- out", input: fixed_over_limits)
      == CommandResult { exit_code: 1, stdout: fixed_over_limits_list }
  })
}

const edges: Str = embed "../test/plans/edges.json"
const edges_list: Str = embed "../test/plans/edges.txt"
const largest_weights: Str = embed "../test/plans/largest-weights.json"
const largest_weights_list: Str = embed "../test/plans/largest-weights.txt"

test "the list is right at the edges of the band and of 5000 g, with tied picks" with scenarios {
  with_tool(() => {
    expect run_command("- out", input: edges) == CommandResult { exit_code: 1, stdout: edges_list }
  })
}

test "the list gives the largest weights and their total exactly" with scenarios {
  with_tool(() => {
    expect run_command("- out", input: largest_weights)
      == CommandResult { exit_code: 1, stdout: largest_weights_list }
  })
}

test "a mistake anywhere in a plan refuses all of it, and is named" with scenarios {
  run_as_written()
  second_cart = `}]}, {"name": "B", "shelves_mm": [300, 1000], "parts": [`
    + `{"name": "Clip", "grams": 5, "shelf": 3, "pick": 1}]}]}`
  (from, to, message): (Str, Str, Str) = each(
    ("}]}]}", second_cart, "Clip is on shelf 3, but cart B has 2 shelves"),
    ("1400", "900", `line 1: "band": the waist must be lower than the shoulder`),
    (
      `"parts"`,
      `"max_gram": [9000, 9000], "parts"`,
      `"carts[0]": line 3: max_gram isn't allowed here. Did you mean max_grams?`,
    ),
    ("]}]}\n", "", "line 3: must be JSON, but ends too soon"),
  )

  with_tool(() => {
    expect run_command("- out", input: unsafe_plan.replace(from, to))
      == CommandResult { exit_code: 2, stderr: "cart-sheets: {message}\n" }
    expect not io.exists("out")
  })
}

test "a command line without a folder exits with 2" with scenarios {
  with_tool(() => {
    expect run_command("unsafe.json") == CommandResult {
      exit_code: 2,
      stderr: "cart-sheets: too few arguments for PLAN FOLDER: expected 2 (see --help)\n",
    }
  })
}

test "a list of limits that's too short exits with 2, and is named" with scenarios {
  limits = `"max_grams": [9000, 9000], "max_parts": [4], "parts"`
  with_tool(() => {
    expect run_command("- out", input: unsafe_plan.replace(`"parts"`, limits)) == CommandResult {
      exit_code: 2,
      stderr: "cart-sheets: max_parts has 1 limit, but cart A has 2 shelves\n",
    }
  })
}

test "a `fixed` that isn't true or false exits with 2, and is named" with scenarios {
  (options, value, reason) =
    each(("--rearrange new.json ", `"yes"`, "must be true or false"), ("", "null", "is null"))
  input = unsafe_plan.replace(`"pick"`, "\"fixed\": {value}, \"pick\"")
  with_tool(() => {
    expect run_command("{options}- out", input: input) == CommandResult {
      exit_code: 2,
      stderr: "cart-sheets: line 3: \"carts[0].parts[0].fixed\": {reason}\n",
    }

    expect not io.exists("new.json") and not io.exists("out")
  })
}

test "a plan that can't be read exits with 2" with scenarios {
  with_tool(() => {
    expect run_command("x out")
      == CommandResult { exit_code: 2, stderr: "cart-sheets: \"x\": no such file or folder\n" }
    expect run_command("- out", input: safe_plan.replace(", 1000", "")) == CommandResult {
      exit_code: 2,
      stderr: "cart-sheets: Hub is on shelf 2, but cart A has 1 shelf\n",
    }
  })
}

test "each shelf of each cart gets its own file, even if the carts share a name" with scenarios {
  var loading = plan.parse(unsafe_plan)
  loading.carts.push(plan.Cart { name: "A", shelves_mm: [1500], parts: [] })
  with_tool(() => {
    expect run_command("- new/out", input: json.encode(loading)).exit_code == 1
    for (number, shelf) in [(1, 1), (1, 2), (2, 1)] {
      cart = loading.carts[number - 1]
      sheet = sheets.for_cart(cart, loading.band)[shelf - 1]
      expect read_file_bytes("new/out/cart-{number}-shelf-{shelf}.ppm")
        == picture.draw(cart, loading.band, sheet).to_ppm()
    }
  })
}

test "a folder's path may end in /." with scenarios {
  with_tool(() => {
    write_file("out/keep.txt", "Line 3\n")
    expect run_command("unsafe.json out/.") == run_command("unsafe.json other")
    expect io.list_names("out") == ["cart-1-shelf-1.ppm", "cart-1-shelf-2.ppm", "keep.txt"]
  })
}

test "sheets that can't be saved exit with 3" with scenarios {
  with_tool(() => {
    result = run_command("safe.json unsafe.json")
    expect result.exit_code == 3 and result.stdout == ""
    expect result.stderr.starts_with("cart-sheets: not all sheets were saved: \"unsafe.json\"")
  })
}

test "an earlier plan's sheets are removed, and other files are kept" with scenarios {
  with_tool(() => {
    expect run_command("unsafe.json out").exit_code == 1
    write_file("out/cart-1-shelf-2-approved.ppm", "mine")
    expect run_command("- out", input: unsafe_plan.replace(", 1000", "")).exit_code == 1
    expect read_file_bytes("out/cart-1-shelf-1.ppm") is not none
    expect read_file_bytes("out/cart-1-shelf-2.ppm") is none
    expect read_file("out/cart-1-shelf-2-approved.ppm") == "mine"
  })
}

test "only the new plan's sheets are left, however many the earlier one had" with scenarios {
  run_as_written()
  (carts, shelves) = each((3, 4), (101, 1), (1, 101))
  with_tool(() => {
    for cart in 1..=carts {
      for shelf in 1..=shelves { write_file("out/cart-{cart}-shelf-{shelf}.ppm", "old") }
    }

    expect run_command("unsafe.json out") == run_command("unsafe.json new")
    expect io.list_names("out") == ["cart-1-shelf-1.ppm", "cart-1-shelf-2.ppm"]
    for name in io.list_names("out") {
      expect read_file_bytes("out/{name}") == read_file_bytes("new/{name}")
    }
  })
}

test "a refused plan leaves the folder as it was" with scenarios {
  with_tool(() => {
    write_file("cart-1-shelf-1.ppm", safe_plan)
    expect run_command("- .", input: "[]").exit_code == 2
    expect run_command("cart-1-shelf-1.ppm .") == CommandResult {
      exit_code: 2,
      stderr: "cart-sheets: the plan has a sheet's name, and would be replaced\n",
    }

    expect read_file("cart-1-shelf-1.ppm") == safe_plan
  })
}

test "a plan with no carts, or a cart with no shelves, is refused and removes nothing"
    with scenarios {
  (carts, message) = each(
    ("", "the plan has no carts"),
    (`{"name": "A", "shelves_mm": [], "parts": []}`, "cart A has no shelves (it's cart 1 of 1)"),
    (
      `{"name": "A", "shelves_mm": [1000], "parts": [{"name": "Hub", "grams": 6000, "shelf": 1, `
        + `"pick": 1}]}, {"name": "Spare", "shelves_mm": [], "parts": []}`,
      "cart Spare has no shelves (it's cart 2 of 2)",
    ),
  )

  input = `{"band": {"waist_mm": 900, "shoulder_mm": 1400}, "carts": [` + carts + "]}"
  refusal = CommandResult { exit_code: 2, stderr: "cart-sheets: {message}\n" }
  with_tool(() => {
    write_file("out/cart-1-shelf-1.ppm", "earlier")
    expect run_command("- out", input: input) == refusal
    expect io.list_names("out") == ["cart-1-shelf-1.ppm"]
    expect read_file("out/cart-1-shelf-1.ppm") == "earlier"
    expect run_command("- new", input: input) == refusal and not io.exists("new")
  })
}

test "a link with a sheet's name is replaced like any old sheet, wherever it leads" with scenarios {
  run_as_written()
  target: Path = each("../theirs", "mine", "plan.json", "missing", "cart-1-shelf-2.ppm", ".", "..")
  (shelf, command) = (each(2, 3), each("out/plan.json out", "- out"))
  with_tool(() => {
    complete = run_command("safe.json out")
    wanted = saved_sheets()
    others = ["theirs", "out/mine", "out/plan.json"]
    for name in others { write_file(name, safe_plan) }
    io.remove("out/cart-1-shelf-{shelf}.ppm")
    file_details.make_symlink(target, "out/cart-1-shelf-{shelf}.ppm")

    expect run_command(command, input: safe_plan) == complete
    expect saved_sheets() == wanted and not io.list_names("out").has("cart-1-shelf-3.ppm")
    for name in others { expect read_file(name) == safe_plan }
  })
}

test "a plan that's one of the sheets is kept, wherever it comes among them" with scenarios {
  run_as_written()
  count = each(3, 12)
  at = each(0..count)
  names = List.filled_by(count, index => "out/cart-1-shelf-{index + 1}.ppm")
  contents = List.filled_by(count, index => if index == at { unsafe_plan } else { "old" })
  with_tool(() => {
    for index, name in names { write_file(name, contents[index]) }
    expect run_command("{names[at]} out") == CommandResult {
      exit_code: 2,
      stderr: "cart-sheets: the plan has a sheet's name, and would be replaced\n",
    }

    for index, name in names { expect read_file(name) == contents[index] }
  })
}

test "a plan that's one of the sheets is kept, even if it's named by way of a link" with scenarios {
  with_tool(() => {
    write_file("out/cart-2-shelf-1.ppm", safe_plan)
    file_details.make_symlink("out/cart-2-shelf-1.ppm", "link.json")
    expect run_command("link.json out").exit_code == 2
    expect read_file("out/cart-2-shelf-1.ppm") == safe_plan
  })
}

test "two runs into one folder act as if one ran after the other" with scenarios {
  set_time_limit(120s)
  with_tool(() => check_concurrent("unsafe.json out", "safe.json out"))
}

// The sheets in the folder, for shelves 1 to 3.
fn saved_sheets() -> List<List<u8>?> {
  List.filled_by(3, at => read_file_bytes("out/cart-1-shelf-{at + 1}.ppm"))
}

test "a crash or a failing disk never leaves two plans' sheets, or a list without its sheets"
    with scenarios {
  set_time_limit(120s)
  with_tool(() => {
    complete = run_command("safe.json out")
    wanted = saved_sheets()
    for shelf in 1..=3 { write_file("out/cart-1-shelf-{shelf}.ppm", "earlier") }

    result = simulate(() => run_command("safe.json out"))
    left = saved_sheets()
    if result.stdout != "" { expect left == wanted }
    if result.exit_code == 0 { expect result == complete and left == wanted }
    expect result.exit_code != 1

    // Only a failure of the printing itself may come after some of the list.
    if result.exit_code == 3 and result.stdout != "" {
      expect result.stderr.starts_with("cart-sheets: the list is incomplete: ")
    }

    is_earlier_plan = left.all(sheet => sheet is none or sheet == "earlier".bytes)
    expect is_earlier_plan or [0, 1, 2].all(at => left[at] is none or left[at] == wanted[at])
  })
}

test "a full disk exits with 3, and prints no list" with scenarios {
  with_tool(() => {
    // There's room for the first sheet, and not for the second.
    main_host().edit_disk(disk => { disk.free_bytes = 3_000_000 })
    result = run_command("unsafe.json out")
    expect result.exit_code == 3 and result.stdout == ""
    expect saved_sheets().map(sheet => sheet is not none) == [true, false, false]
  })
}

// Each plan has the list that rearranging it prints beside it.
const room_in_band: Str = embed "../test/plans/room-in-band.json"
const room_in_band_list: Str = embed "../test/plans/room-in-band.txt"
const giving_way: Str = embed "../test/plans/giving-way.json"
const giving_way_list: Str = embed "../test/plans/giving-way.txt"
const no_room: Str = embed "../test/plans/no-room.json"
const no_room_list: Str = embed "../test/plans/no-room.txt"
const fixed_sensor: Str = embed "../test/plans/fixed-sensor.json"
const fixed_sensor_list: Str = embed "../test/plans/fixed-sensor.txt"
const fixed_pump: Str = embed "../test/plans/fixed-pump.json"
const fixed_pump_list: Str = embed "../test/plans/fixed-pump.txt"
const fixed_next_shelf: Str = embed "../test/plans/fixed-next-shelf.json"
const fixed_next_shelf_list: Str = embed "../test/plans/fixed-next-shelf.txt"
const fixed_no_room: Str = embed "../test/plans/fixed-no-room.json"
const fixed_no_room_list: Str = embed "../test/plans/fixed-no-room.txt"

test "a rearranged plan is listed, and NEW gives the same list less the moves" with scenarios {
  run_as_written()
  (input, stdout, exit_code): (Str, Str, u8) = each(
    (room_in_band, room_in_band_list, 1),
    (giving_way, giving_way_list, 0),
    (no_room, no_room_list, 1),
    (fixed_sensor, fixed_sensor_list, 0),
    (fixed_pump, fixed_pump_list, 0),
    (fixed_next_shelf, fixed_next_shelf_list, 0),
    (fixed_no_room, fixed_no_room_list, 1),
  )

  unmoved = stdout.split('\n').filter(line => not line.starts_with("  MOVED")).join("\n")
  with_tool(() => {
    write_file("new.json", "old")
    expect run_command("--rearrange new.json - out", input: input)
      == CommandResult { exit_code, stdout }
    expect run_command("new.json out") == CommandResult { exit_code, stdout: unmoved }
  })
}

test "fixed parts are still fixed when NEW is rearranged in its turn" with scenarios {
  run_as_written()
  result = CommandResult { exit_code: 1, stdout: fixed_no_room_list }
  with_tool(() => {
    expect run_command("--rearrange new.json - out", input: fixed_no_room) == result
    expect run_command("--rearrange newer.json new.json out") == result
    expect read_file("newer.json") == fixed_no_room
  })
}

test "a heavy fixed part outside the band stays flagged, and nobody is told to move it"
    with scenarios {
  run_as_written()
  options = each("", "--rearrange new.json ")
  input = unsafe_plan.replace(`"pick"`, `"fixed": true, "pick"`)
  listing = """
    Cart A
      Shelf 1 (300 mm, below the waist): 1 part, cart-1-shelf-1.ppm
        FLAGGED pick 1: Hub, 6,000 g. Fixed to this shelf.
      Shelf 2 (1000 mm, waist to shoulder): 0 parts, cart-1-shelf-2.ppm
    1 part over 5,000 g outside the waist-to-shoulder band.

    """
  with_tool(() => {
    expect run_command("{options}- out", input: input)
      == CommandResult { exit_code: 1, stdout: listing }
    expect read_file("new.json") == if options == "" { none } else { input }
  })
}

test "fixing parts changes nothing on another cart, even one that's just like it" with scenarios {
  run_as_written()
  (options, changed) = (each("", "--rearrange new.json "), each(0, 1))
  Plan { band, carts } = plan.parse(fixed_sensor)
  loose = Plan { band, carts: [carts[1], carts[1]] }
  var marked = copy loose
  marked.carts[changed].parts[each(0, 1)].fixed = true

  other = 1 - changed
  with_tool(() => {
    seen = [loose, marked].map(given => {
      listing = run_command("{options}- out", input: json.encode(given)).stdout
      lines = listing.split_text("Cart ")[other + 1].lines().filter(line => line.starts_with(" "))
      pictures = [1, 2].map(shelf => read_file_bytes("out/cart-{other + 1}-shelf-{shelf}.ppm"))
      saved = read_file("new.json").map(file => plan.parse(file).carts[other])
      expect lines.size >= 3 and not pictures.has(none)
      (lines.join("\n"), pictures, saved)
    })

    expect seen[0] == seen[1]
  })
}

test "NEW is saved even if nothing moved, and the sheets are the rearranged plan's" with scenarios {
  run_as_written()
  (name, input) = each(("unsafe.json", unsafe_plan), ("safe.json", safe_plan))
  (given, Plan { band, carts }) = (plan.parse(input), plan.parse(safe_plan))
  with_tool(() => {
    expect run_command("--rearrange out/new.json {name} out").exit_code == 0
    expect read_file("out/new.json") == safe_plan and read_file(name) == input
    for at, sheet in sheets.for_cart(carts[0], band, given.carts[0]) {
      expect saved_sheets()[at] == picture.draw(carts[0], band, sheet).to_ppm()
    }
  })
}

test "a refused plan leaves NEW alone" with scenarios {
  with_tool(() => {
    write_file("new.json", "old")
    write_file("out/cart-1-shelf-1.ppm", unsafe_plan)
    expect run_command("--rearrange new.json - out", input: "[]").exit_code == 2
    expect run_command("--rearrange new.json out/cart-1-shelf-1.ppm out").exit_code == 2
    expect read_file("new.json") == "old"
  })
}

test "NEW can't be the plan's own file, by any name" with scenarios {
  run_as_written()
  (new, given) = each(
    ("./unsafe.json", "unsafe.json"),
    ("link.json", "unsafe.json"),
    ("unsafe.json", "link.json"),
  )

  with_tool(() => {
    file_details.make_symlink("unsafe.json", "link.json")
    expect run_command("--rearrange {new} {given} out") == CommandResult {
      exit_code: 2,
      stderr: "cart-sheets: NEW is the plan's own file, and would overwrite it\n",
    }

    expect read_file("unsafe.json") == unsafe_plan and not io.exists("out")
  })
}

const clash_with_sheet = CommandResult {
  exit_code: 2,
  stderr: "cart-sheets: NEW has a sheet's name in FOLDER, and one would overwrite the other\n",
}

test "NEW can't have a sheet's name in the folder, but can in another" with scenarios {
  run_as_written()
  new = each("out/cart-1-shelf-1.ppm", "./out//cart-9-shelf-9.ppm", "out/../out/cart-1-shelf-2.ppm")
  with_tool(() => {
    expect run_command("--rearrange {new} unsafe.json out/") == clash_with_sheet
    expect not io.exists("out")

    write_file("out/cart-1-shelf-1.ppm", "earlier")
    expect run_command("--rearrange {new} unsafe.json out") == clash_with_sheet
    expect io.list_names("out") == ["cart-1-shelf-1.ppm"]
    expect read_file("out/cart-1-shelf-1.ppm") == "earlier"
    expect run_command("--rearrange {new} unsafe.json other").exit_code == 0
  })
}

test "a folder gets the same sheets and the same refusals, however its path ends" with scenarios {
  run_as_written()
  (out, is_there): (Path, Bool) = each(("out", true), ("out", false), ("a/b", false), (".", true))
  spelled = "{out}{each("/", "/.", "/./", "//.", "/./.")}"
  with_tool(() => {
    if is_there { write_file("{out}/cart-2-shelf-1.ppm", "earlier") }
    expect run_command("--rearrange {out}/cart-1-shelf-1.ppm unsafe.json {spelled}")
      == clash_with_sheet
    expect run_command("--rearrange {spelled}/cart-1-shelf-1.ppm unsafe.json {spelled}")
      == clash_with_sheet
    expect io.exists(out) == is_there

    // A sheet's name is only refused in this folder.
    io.make_folders("other")
    expect run_command("--rearrange other/cart-1-shelf-1.ppm unsafe.json {spelled}").exit_code == 0
    expect run_command("--rearrange {out}/new.json unsafe.json {spelled}")
      == run_command("--rearrange plain/new.json unsafe.json plain")
    for name in ["cart-1-shelf-1.ppm", "cart-1-shelf-2.ppm", "cart-2-shelf-1.ppm", "new.json"] {
      expect read_file_bytes("{out}/{name}") == read_file_bytes("plain/{name}")
    }

    write_file("{out}/cart-1-shelf-2.ppm", safe_plan)
    expect run_command("{out}/cart-1-shelf-2.ppm {spelled}") == CommandResult {
      exit_code: 2,
      stderr: "cart-sheets: the plan has a sheet's name, and would be replaced\n",
    }

    expect read_file("{out}/cart-1-shelf-2.ppm") == safe_plan
  })
}

test "NEW can't reach a sheet by way of links, even if the sheet isn't there yet" with scenarios {
  run_as_written()
  (new, has_sheet) =
    (each("link", "link-to-link", "shortcut/cart-1-shelf-1.ppm"), each(true, false))
  with_tool(() => {
    file_details.make_symlink("out/cart-1-shelf-1.ppm", "link")
    file_details.make_symlink("link", "link-to-link")
    file_details.make_symlink("out", "shortcut")
    io.make_folders("out")
    if has_sheet { write_file("out/cart-1-shelf-1.ppm", "earlier") }
    expect run_command("--rearrange {new} unsafe.json out") == clash_with_sheet
    expect read_file("out/cart-1-shelf-1.ppm") == if has_sheet { "earlier" } else { none }
  })
}

test "nor can NEW reach a sheet by a link into a folder that isn't there yet" with scenarios {
  with_tool(() => {
    file_details.make_symlink("out/cart-1-shelf-1.ppm", "link")
    file_details.make_symlink("out", "shortcut")

    // No save may follow this link, so it isn't known where it leads.
    expect run_command("--rearrange link unsafe.json out") == CommandResult {
      exit_code: 3,
      stderr: "cart-sheets: the rearranged plan wasn't saved: \"link\": access is denied\n",
    }

    expect not io.exists("out")
    expect run_command("--rearrange shortcut/cart-1-shelf-1.ppm unsafe.json out")
      == clash_with_sheet
    expect io.list_names("out").is_empty()
  })
}

test "a NEW that can't be saved exits with 3, and prints no list" with scenarios {
  run_as_written()
  new = each("new.json", "missing/new.json", "out", "safe.json/new.json")
  with_tool(() => {
    write_file("new.json", "old")
    if new == "new.json" {
      main_host().edit_disk(disk => { disk.free_bytes = 20 })
    }

    result = run_command("--rearrange {new} unsafe.json out")
    expect result.exit_code == 3 and result.stdout == ""
    expect result.stderr.starts_with("cart-sheets: the rearranged plan wasn't saved: ")
    expect read_file("new.json") == "old"
  })
}

test "two runs that share NEW and a folder act as if one ran after the other" with scenarios {
  set_time_limit(120s)
  with_tool(() => {
    write_file("light.json", unsafe_plan.replace("6000", "600"))
    check_concurrent("--rearrange new.json unsafe.json out", "--rearrange new.json light.json out")
  })
}

test "a crash or a failing disk leaves NEW whole, and no sheet or list that disagrees with it"
    with scenarios {
  set_time_limit(120s)
  with_tool(() => {
    complete = run_command("--rearrange new.json unsafe.json out")
    wanted = saved_sheets()
    write_file("new.json", "earlier")
    for shelf in 1..=3 { write_file("out/cart-1-shelf-{shelf}.ppm", "earlier") }

    result = simulate(() => run_command("--rearrange new.json unsafe.json out"))
    left = saved_sheets()
    expect read_file("unsafe.json") == unsafe_plan and result.exit_code != 1
    if result.exit_code == 0 { expect result == complete }
    if result.stdout != "" { expect left == wanted }
    if read_file("new.json") == "earlier" {
      expect left.all(sheet => sheet is none or sheet == "earlier".bytes)
    } else {
      expect read_file("new.json") == safe_plan
      expect [0, 1, 2].all(at => left[at] is none or left[at] == wanted[at])
    }
  })
}
