// What the command prints, and its exit code.
import server/scenarios { CommandResult, read_file, run_command }
import ./main { list_of, plan_named, safe_plan, unsafe_plan, with_tool }

// Runs a plan that has a flagged part or a shelf over a limit.
fn check_failing_list(name: Str) {
  with_tool(() => {
    expect run_command("- out", input: plan_named(name))
      == CommandResult { exit_code: 1, stdout: list_of(name) }
  })
}

test "a flagged part is listed, and the exit code is 1" with scenarios {
  with_tool(() => {
    expect run_command("unsafe.json out")
      == CommandResult { exit_code: 1, stdout: list_of("one-hub") }
  })
}

test "a safe plan exits with 0, from a file or from standard input" with scenarios {
  with_tool(() => {
    expect run_command("safe.json out") == CommandResult { stdout: list_of("hub-in-band") }
    expect run_command("- out", input: safe_plan)
      == CommandResult { stdout: list_of("hub-in-band") }
  })
}

test "the list is right at the edges of the band and of 5000 g, with tied picks" with scenarios {
  check_failing_list("edges")
}

test "the list gives the largest weights and their total exactly" with scenarios {
  check_failing_list("largest-weights")
}

test "the list has names as they're written, whatever the sheets draw" with scenarios {
  check_failing_list("signs-in-names")
}

test "the list doesn't redraw an ordinal sign or a ligature, or shorten a name" with scenarios {
  run_as_written()
  name = each("Elbow 45\u{ba}", "Écrou à œil M8", "Suspension control arm lower LH with ball joint")
  with_tool(() => {
    result = run_command("- out", input: unsafe_plan.replace("Hub", name))
    expect result.stdout.lines()[2] == "    FLAGGED pick 1: {name}, 6,000 g. Move to shelf 2."
  })
}

test "a shelf over a limit is listed, and the exit code is 1 with nothing flagged" with scenarios {
  check_failing_list("over-limits")
}

test "fixed parts count toward their shelves' limits" with scenarios {
  check_failing_list("fixed-over-limits")
}

test "a flagged part is only sent to a shelf where it fits" with scenarios {
  check_failing_list("little-room")
}

test "two parts aren't sent to a shelf that has room for only one" with scenarios {
  check_failing_list("two-hubs")
}

test "room goes to the heaviest part that isn't fixed, and then in the plan's order"
    with scenarios {
  run_as_written()
  check_failing_list(each("shared-room", "equal-discs"))
}

test "a heavy fixed part outside the band stays flagged, and nobody is told to move it"
    with scenarios {
  run_as_written()
  options = each("", "--rearrange new.json ")
  input = plan_named("fixed-hub")
  with_tool(() => {
    expect run_command("{options}- out", input: input)
      == CommandResult { exit_code: 1, stdout: list_of("fixed-hub") }
    expect read_file("new.json") == if options == "" { none } else { input }
  })
}
