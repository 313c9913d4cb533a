// These tests run the real main on a simulated machine. This file has their helpers, and the plans
// and command lines that are refused. The rest are in main_list.tests, main_folder.tests and
// main_rearrange.tests.
import server/scenarios { CommandResult, read_file, read_file_bytes, run_command, write_file }

// Beside NAME.json is the list that it prints: NAME.list.txt as it stands, or
// NAME.rearranged-list.txt with --rearrange.
const samples = embed "../test/plans/"

fn sample(file: Str) -> Text {
  (_, bytes) = samples.first_where(((name, _)) => name == file) else panic("there's no such sample")
  bytes.utf8_lossy()
}

pub fn plan_named(name: Str) -> Text { sample("{name}.json") }
pub fn list_of(name: Str) -> Text { sample("{name}.list.txt") }
pub fn rearranged_list_of(name: Str) -> Text { sample("{name}.rearranged-list.txt") }

pub const unsafe_plan = plan_named("one-hub")
pub const safe_plan = plan_named("hub-in-band")

pub const clash_with_sheet = CommandResult {
  exit_code: 2,
  stderr: "cart-sheets: NEW has a sheet's name in FOLDER, and one would overwrite the other\n",
}

pub fn with_tool(scene: fn()) {
  files: List<(Str, [u8])> = [("unsafe.json", unsafe_plan.bytes), ("safe.json", safe_plan.bytes)]
  scenarios.run(main, autostart: false, files: files, scene)
}

// The sheets in the folder, for shelves 1 to 3.
pub fn saved_sheets() -> List<List<u8>?> {
  List.filled_by(3, at => read_file_bytes("out/cart-1-shelf-{at + 1}.ppm"))
}

test "a command line without a folder exits with 2" with scenarios {
  with_tool(() => {
    expect run_command("unsafe.json") == CommandResult {
      exit_code: 2,
      stderr: "cart-sheets: too few arguments for PLAN FOLDER: expected 2 (see --help)\n",
    }
  })
}

test "a plan that can't be read exits with 2" with scenarios {
  with_tool(() => {
    expect run_command("x out")
      == CommandResult { exit_code: 2, stderr: "cart-sheets: \"x\": no such file or folder\n" }
    expect run_command("- out", input: safe_plan.replace(", 1000", "")) == CommandResult {
      exit_code: 2,
      stderr: "cart-sheets: Hub is on shelf 2, but cart A has 1 shelf\n",
    }
  })
}

test "a mistake anywhere in a plan refuses all of it, and is named" with scenarios {
  run_as_written()
  second_cart = `}]}, {"name": "B", "shelves_mm": [300, 1000], "parts": [`
    + `{"name": "Clip", "grams": 5, "shelf": 3, "pick": 1}]}]}`
  (from, to, message): (Str, Str, Str) = each(
    ("}]}]}", second_cart, "Clip is on shelf 3, but cart B has 2 shelves"),
    ("1400", "900", `line 1: "band": the waist must be lower than the shoulder`),
    (
      `"parts"`,
      `"max_gram": [9000, 9000], "parts"`,
      `"carts[0]": line 3: max_gram isn't allowed here. Did you mean max_grams?`,
    ),
    ("]}]}\n", "", "line 3: must be JSON, but ends too soon"),
  )

  with_tool(() => {
    expect run_command("- out", input: unsafe_plan.replace(from, to))
      == CommandResult { exit_code: 2, stderr: "cart-sheets: {message}\n" }
    expect not io.exists("out")
  })
}

test "a list of limits that's too short exits with 2, and is named" with scenarios {
  limits = `"max_grams": [9000, 9000], "max_parts": [4], "parts"`
  with_tool(() => {
    expect run_command("- out", input: unsafe_plan.replace(`"parts"`, limits)) == CommandResult {
      exit_code: 2,
      stderr: "cart-sheets: max_parts has 1 limit, but cart A has 2 shelves\n",
    }
  })
}

test "a `fixed` that isn't true or false exits with 2, and is named" with scenarios {
  (options, value, reason) =
    each(("--rearrange new.json ", `"yes"`, "must be true or false"), ("", "null", "is null"))
  input = unsafe_plan.replace(`"pick"`, "\"fixed\": {value}, \"pick\"")
  with_tool(() => {
    expect run_command("{options}- out", input: input) == CommandResult {
      exit_code: 2,
      stderr: "cart-sheets: line 3: \"carts[0].parts[0].fixed\": {reason}\n",
    }

    expect not io.exists("new.json") and not io.exists("out")
  })
}

test "a plan with no carts, or a cart with no shelves, is refused and removes nothing"
    with scenarios {
  (carts, message) = each(
    ("", "the plan has no carts"),
    (`{"name": "A", "shelves_mm": [], "parts": []}`, "cart A has no shelves (it's cart 1 of 1)"),
    (
      `{"name": "A", "shelves_mm": [1000], "parts": [{"name": "Hub", "grams": 6000, "shelf": 1, `
        + `"pick": 1}]}, {"name": "Spare", "shelves_mm": [], "parts": []}`,
      "cart Spare has no shelves (it's cart 2 of 2)",
    ),
  )

  input = `{"band": {"waist_mm": 900, "shoulder_mm": 1400}, "carts": [` + carts + "]}"
  refusal = CommandResult { exit_code: 2, stderr: "cart-sheets: {message}\n" }
  with_tool(() => {
    write_file("out/cart-1-shelf-1.ppm", "earlier")
    expect run_command("- out", input: input) == refusal
    expect io.list_names("out") == ["cart-1-shelf-1.ppm"]
    expect read_file("out/cart-1-shelf-1.ppm") == "earlier"
    expect run_command("- new", input: input) == refusal and not io.exists("new")
  })
}
