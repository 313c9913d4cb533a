// What the command does with --rearrange NEW.
import file_details
import io
import json
import server/scenarios {
  CommandResult, check_concurrent, main_host, read_file, read_file_bytes, run_command, write_file,
}
import ./main {
  clash_with_sheet, plan_named, rearranged_list_of, safe_plan, saved_sheets, unsafe_plan, with_tool,
}
import ./picture
import ./plan { Plan }
import ./sheets

test "a rearranged plan is listed, and NEW gives the same list less the moves" with scenarios {
  run_as_written()
  (name, exit_code): (Str, u8) = each(
    ("room-in-band", 1),
    ("giving-way", 0),
    ("no-room", 1),
    ("fixed-sensor", 0),
    ("fixed-pump", 0),
    ("fixed-next-shelf", 0),
    ("fixed-no-room", 1),
  )

  (input, stdout) = (plan_named(name), rearranged_list_of(name))
  unmoved = stdout.split('\n').filter(line => not line.starts_with("  MOVED")).join("\n")
  with_tool(() => {
    write_file("new.json", "old")
    expect run_command("--rearrange new.json - out", input: input)
      == CommandResult { exit_code, stdout }
    expect run_command("new.json out") == CommandResult { exit_code, stdout: unmoved }
  })
}

test "fixed parts are still fixed when NEW is rearranged in its turn" with scenarios {
  run_as_written()
  input = plan_named("fixed-no-room")
  result = CommandResult { exit_code: 1, stdout: rearranged_list_of("fixed-no-room") }
  with_tool(() => {
    expect run_command("--rearrange new.json - out", input: input) == result
    expect run_command("--rearrange newer.json new.json out") == result
    expect read_file("newer.json") == input
  })
}

test "fixing parts changes nothing on another cart, even one that's just like it" with scenarios {
  run_as_written()
  (options, changed) = (each("", "--rearrange new.json "), each(0, 1))
  Plan { band, carts } = plan.parse(plan_named("fixed-sensor"))
  loose = Plan { band, carts: [carts[1], carts[1]] }
  var marked = copy loose
  marked.carts[changed].parts[each(0, 1)].fixed = true

  other = 1 - changed
  with_tool(() => {
    seen = [loose, marked].map(given => {
      listing = run_command("{options}- out", input: json.encode(given)).stdout
      lines = listing.split_text("Cart ")[other + 1].lines().filter(line => line.starts_with(" "))
      pictures = [1, 2].map(shelf => read_file_bytes("out/cart-{other + 1}-shelf-{shelf}.ppm"))
      saved = read_file("new.json").map(file => plan.parse(file).carts[other])
      expect lines.size >= 3 and not pictures.has(none)
      (lines.join("\n"), pictures, saved)
    })

    expect seen[0] == seen[1]
  })
}

test "NEW is saved even if nothing moved, and the sheets are the rearranged plan's" with scenarios {
  run_as_written()
  (name, input) = each(("unsafe.json", unsafe_plan), ("safe.json", safe_plan))
  (given, Plan { band, carts }) = (plan.parse(input), plan.parse(safe_plan))
  with_tool(() => {
    expect run_command("--rearrange out/new.json {name} out").exit_code == 0
    expect read_file("out/new.json") == safe_plan and read_file(name) == input
    for at, sheet in sheets.for_cart(carts[0], band, given.carts[0]) {
      expect saved_sheets()[at] == picture.draw(carts[0], band, sheet).to_ppm()
    }
  })
}

test "a refused plan leaves NEW alone" with scenarios {
  with_tool(() => {
    write_file("new.json", "old")
    write_file("out/cart-1-shelf-1.ppm", unsafe_plan)
    expect run_command("--rearrange new.json - out", input: "[]").exit_code == 2
    expect run_command("--rearrange new.json out/cart-1-shelf-1.ppm out").exit_code == 2
    expect read_file("new.json") == "old"
  })
}

test "NEW can't be the plan's own file, by any name" with scenarios {
  run_as_written()
  (new, given) = each(
    ("./unsafe.json", "unsafe.json"),
    ("link.json", "unsafe.json"),
    ("unsafe.json", "link.json"),
  )

  with_tool(() => {
    file_details.make_symlink("unsafe.json", "link.json")
    expect run_command("--rearrange {new} {given} out") == CommandResult {
      exit_code: 2,
      stderr: "cart-sheets: NEW is the plan's own file, and would overwrite it\n",
    }

    expect read_file("unsafe.json") == unsafe_plan and not io.exists("out")
  })
}

test "NEW can't have a sheet's name in the folder, but can in another" with scenarios {
  run_as_written()
  new = each("out/cart-1-shelf-1.ppm", "./out//cart-9-shelf-9.ppm", "out/../out/cart-1-shelf-2.ppm")
  with_tool(() => {
    expect run_command("--rearrange {new} unsafe.json out/") == clash_with_sheet
    expect not io.exists("out")

    write_file("out/cart-1-shelf-1.ppm", "earlier")
    expect run_command("--rearrange {new} unsafe.json out") == clash_with_sheet
    expect io.list_names("out") == ["cart-1-shelf-1.ppm"]
    expect read_file("out/cart-1-shelf-1.ppm") == "earlier"
    expect run_command("--rearrange {new} unsafe.json other").exit_code == 0
  })
}

test "NEW can't reach a sheet by way of links, even if the sheet isn't there yet" with scenarios {
  run_as_written()
  (new, has_sheet) =
    (each("link", "link-to-link", "shortcut/cart-1-shelf-1.ppm"), each(true, false))
  with_tool(() => {
    file_details.make_symlink("out/cart-1-shelf-1.ppm", "link")
    file_details.make_symlink("link", "link-to-link")
    file_details.make_symlink("out", "shortcut")
    io.make_folders("out")
    if has_sheet { write_file("out/cart-1-shelf-1.ppm", "earlier") }
    expect run_command("--rearrange {new} unsafe.json out") == clash_with_sheet
    expect read_file("out/cart-1-shelf-1.ppm") == if has_sheet { "earlier" } else { none }
  })
}

test "NEW can't reach a sheet by a link into a folder that isn't there yet" with scenarios {
  with_tool(() => {
    file_details.make_symlink("out/cart-1-shelf-1.ppm", "link")
    file_details.make_symlink("out", "shortcut")

    // No save may follow this link, so it isn't known where it leads.
    expect run_command("--rearrange link unsafe.json out") == CommandResult {
      exit_code: 3,
      stderr: "cart-sheets: the rearranged plan wasn't saved: \"link\": access is denied\n",
    }

    expect not io.exists("out")
    expect run_command("--rearrange shortcut/cart-1-shelf-1.ppm unsafe.json out")
      == clash_with_sheet
    expect io.list_names("out").is_empty()
  })
}

test "a NEW that can't be saved exits with 3, and prints no list" with scenarios {
  run_as_written()
  new = each("new.json", "missing/new.json", "out", "safe.json/new.json")
  with_tool(() => {
    write_file("new.json", "old")
    if new == "new.json" {
      main_host().edit_disk(disk => { disk.free_bytes = 20 })
    }

    result = run_command("--rearrange {new} unsafe.json out")
    expect result.exit_code == 3 and result.stdout == ""
    expect result.stderr.starts_with("cart-sheets: the rearranged plan wasn't saved: ")
    expect read_file("new.json") == "old"
  })
}

test "two runs that share NEW and a folder act as if one ran after the other" with scenarios {
  set_time_limit(120s)
  with_tool(() => {
    write_file("light.json", unsafe_plan.replace("6000", "600"))
    check_concurrent("--rearrange new.json unsafe.json out", "--rearrange new.json light.json out")
  })
}

test "a crash or a failing disk leaves NEW whole, and no sheet or list that disagrees with it"
    with scenarios {
  set_time_limit(120s)
  with_tool(() => {
    complete = run_command("--rearrange new.json unsafe.json out")
    wanted = saved_sheets()
    write_file("new.json", "earlier")
    for shelf in 1..=3 { write_file("out/cart-1-shelf-{shelf}.ppm", "earlier") }

    result = simulate(() => run_command("--rearrange new.json unsafe.json out"))
    left = saved_sheets()
    expect read_file("unsafe.json") == unsafe_plan and result.exit_code != 1
    if result.exit_code == 0 { expect result == complete }
    if result.stdout != "" { expect left == wanted }
    if read_file("new.json") == "earlier" {
      expect left.all(sheet => sheet is none or sheet == "earlier".bytes)
    } else {
      expect read_file("new.json") == safe_plan
      expect [0, 1, 2].all(at => left[at] is none or left[at] == wanted[at])
    }
  })
}
