// What the command saves in the sheets' folder, removes from it and leaves alone.
import file_details
import io
import json
import server/scenarios {
  CommandResult, check_concurrent, main_host, read_file, read_file_bytes, run_command, write_file,
}
import ./main { clash_with_sheet, safe_plan, saved_sheets, unsafe_plan, with_tool }
import ./picture
import ./plan
import ./sheets

test "each shelf of each cart gets its own file, even if the carts share a name" with scenarios {
  var loading = plan.parse(unsafe_plan)
  loading.carts.push(plan.Cart { name: "A", shelves_mm: [1500], parts: [] })
  with_tool(() => {
    expect run_command("- new/out", input: json.encode(loading)).exit_code == 1
    for (number, shelf) in [(1, 1), (1, 2), (2, 1)] {
      cart = loading.carts[number - 1]
      sheet = sheets.for_cart(cart, loading.band)[shelf - 1]
      expect read_file_bytes("new/out/cart-{number}-shelf-{shelf}.ppm")
        == picture.draw(cart, loading.band, sheet).to_ppm()
    }
  })
}

test "a folder's path may end in /." with scenarios {
  with_tool(() => {
    write_file("out/keep.txt", "Line 3\n")
    expect run_command("unsafe.json out/.") == run_command("unsafe.json other")
    expect io.list_names("out") == ["cart-1-shelf-1.ppm", "cart-1-shelf-2.ppm", "keep.txt"]
  })
}

test "a folder gets the same sheets and the same refusals, however its path ends" with scenarios {
  run_as_written()
  (out, is_there): (Path, Bool) = each(("out", true), ("out", false), ("a/b", false), (".", true))
  spelled = "{out}{each("/", "/.", "/./", "//.", "/./.")}"
  with_tool(() => {
    if is_there { write_file("{out}/cart-2-shelf-1.ppm", "earlier") }
    expect run_command("--rearrange {out}/cart-1-shelf-1.ppm unsafe.json {spelled}")
      == clash_with_sheet
    expect run_command("--rearrange {spelled}/cart-1-shelf-1.ppm unsafe.json {spelled}")
      == clash_with_sheet
    expect io.exists(out) == is_there

    // A sheet's name is only refused in this folder.
    io.make_folders("other")
    expect run_command("--rearrange other/cart-1-shelf-1.ppm unsafe.json {spelled}").exit_code == 0
    expect run_command("--rearrange {out}/new.json unsafe.json {spelled}")
      == run_command("--rearrange plain/new.json unsafe.json plain")
    for name in ["cart-1-shelf-1.ppm", "cart-1-shelf-2.ppm", "cart-2-shelf-1.ppm", "new.json"] {
      expect read_file_bytes("{out}/{name}") == read_file_bytes("plain/{name}")
    }

    write_file("{out}/cart-1-shelf-2.ppm", safe_plan)
    expect run_command("{out}/cart-1-shelf-2.ppm {spelled}") == CommandResult {
      exit_code: 2,
      stderr: "cart-sheets: the plan has a sheet's name, and would be replaced\n",
    }

    expect read_file("{out}/cart-1-shelf-2.ppm") == safe_plan
  })
}

test "an earlier plan's sheets are removed, and other files are kept" with scenarios {
  with_tool(() => {
    expect run_command("unsafe.json out").exit_code == 1
    write_file("out/cart-1-shelf-2-approved.ppm", "mine")
    expect run_command("- out", input: unsafe_plan.replace(", 1000", "")).exit_code == 1
    expect read_file_bytes("out/cart-1-shelf-1.ppm") is not none
    expect read_file_bytes("out/cart-1-shelf-2.ppm") is none
    expect read_file("out/cart-1-shelf-2-approved.ppm") == "mine"
  })
}

test "only the new plan's sheets are left, however many the earlier one had" with scenarios {
  run_as_written()
  (carts, shelves) = each((3, 4), (101, 1), (1, 101))
  with_tool(() => {
    for cart in 1..=carts {
      for shelf in 1..=shelves { write_file("out/cart-{cart}-shelf-{shelf}.ppm", "old") }
    }

    expect run_command("unsafe.json out") == run_command("unsafe.json new")
    expect io.list_names("out") == ["cart-1-shelf-1.ppm", "cart-1-shelf-2.ppm"]
    for name in io.list_names("out") {
      expect read_file_bytes("out/{name}") == read_file_bytes("new/{name}")
    }
  })
}

test "a link with a sheet's name is replaced like any old sheet, wherever it leads" with scenarios {
  run_as_written()
  target: Path = each("../theirs", "mine", "plan.json", "missing", "cart-1-shelf-2.ppm", ".", "..")
  (shelf, command) = (each(2, 3), each("out/plan.json out", "- out"))
  with_tool(() => {
    complete = run_command("safe.json out")
    wanted = saved_sheets()
    others = ["theirs", "out/mine", "out/plan.json"]
    for name in others { write_file(name, safe_plan) }
    io.remove("out/cart-1-shelf-{shelf}.ppm")
    file_details.make_symlink(target, "out/cart-1-shelf-{shelf}.ppm")

    expect run_command(command, input: safe_plan) == complete
    expect saved_sheets() == wanted and not io.list_names("out").has("cart-1-shelf-3.ppm")
    for name in others { expect read_file(name) == safe_plan }
  })
}

test "a refused plan leaves the folder as it was" with scenarios {
  with_tool(() => {
    write_file("cart-1-shelf-1.ppm", safe_plan)
    expect run_command("- .", input: "[]").exit_code == 2
    expect run_command("cart-1-shelf-1.ppm .") == CommandResult {
      exit_code: 2,
      stderr: "cart-sheets: the plan has a sheet's name, and would be replaced\n",
    }

    expect read_file("cart-1-shelf-1.ppm") == safe_plan
  })
}

test "a plan that's one of the sheets is kept, wherever it comes among them" with scenarios {
  run_as_written()
  count = each(3, 12)
  at = each(0..count)
  names = List.filled_by(count, index => "out/cart-1-shelf-{index + 1}.ppm")
  contents = List.filled_by(count, index => if index == at { unsafe_plan } else { "old" })
  with_tool(() => {
    for index, name in names { write_file(name, contents[index]) }
    expect run_command("{names[at]} out") == CommandResult {
      exit_code: 2,
      stderr: "cart-sheets: the plan has a sheet's name, and would be replaced\n",
    }

    for index, name in names { expect read_file(name) == contents[index] }
  })
}

test "a plan that's one of the sheets is kept, even if it's named by way of a link" with scenarios {
  with_tool(() => {
    write_file("out/cart-2-shelf-1.ppm", safe_plan)
    file_details.make_symlink("out/cart-2-shelf-1.ppm", "link.json")
    expect run_command("link.json out").exit_code == 2
    expect read_file("out/cart-2-shelf-1.ppm") == safe_plan
  })
}

test "sheets that can't be saved exit with 3" with scenarios {
  with_tool(() => {
    result = run_command("safe.json unsafe.json")
    expect result.exit_code == 3 and result.stdout == ""
    expect result.stderr.starts_with("cart-sheets: not all sheets were saved: \"unsafe.json\"")
  })
}

test "a full disk exits with 3, and prints no list" with scenarios {
  with_tool(() => {
    // There's room for the first sheet, and not for the second.
    main_host().edit_disk(disk => { disk.free_bytes = 3_000_000 })
    result = run_command("unsafe.json out")
    expect result.exit_code == 3 and result.stdout == ""
    expect saved_sheets().map(sheet => sheet is not none) == [true, false, false]
  })
}

test "two runs into one folder act as if one ran after the other" with scenarios {
  set_time_limit(120s)
  with_tool(() => check_concurrent("unsafe.json out", "safe.json out"))
}

test "a crash or a failing disk never leaves two plans' sheets, or a list without its sheets"
    with scenarios {
  set_time_limit(120s)
  with_tool(() => {
    complete = run_command("safe.json out")
    wanted = saved_sheets()
    for shelf in 1..=3 { write_file("out/cart-1-shelf-{shelf}.ppm", "earlier") }

    result = simulate(() => run_command("safe.json out"))
    left = saved_sheets()
    if result.stdout != "" { expect left == wanted }
    if result.exit_code == 0 { expect result == complete and left == wanted }
    expect result.exit_code != 1

    // Only a failure of the printing itself may come after some of the list.
    if result.exit_code == 3 and result.stdout != "" {
      expect result.stderr.starts_with("cart-sheets: the list is incomplete: ")
    }

    is_earlier_plan = left.all(sheet => sheet is none or sheet == "earlier".bytes)
    expect is_earlier_plan or [0, 1, 2].all(at => left[at] is none or left[at] == wanted[at])
  })
}
