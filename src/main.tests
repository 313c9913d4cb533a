// These tests run the real main on a simulated machine.
import server/scenarios { CommandResult, run_command }

const unsafe_plan: Str = embed "../test/plans/one-hub.json"
const safe_plan = unsafe_plan.replace(`"shelf": 1`, `"shelf": 2`)

fn with_tool(scene: fn()) {
  files: List<(Str, [u8])> = [("unsafe.json", unsafe_plan.bytes), ("safe.json", safe_plan.bytes)]
  scenarios.run(main, autostart: false, files: files, scene)
}

test "a flagged part is listed, and the exit code is 1" with scenarios {
  listing = """
    Cart A
      Shelf 1 (300 mm, below the waist): 1 part
        FLAGGED pick 1: Hub, 6,000 g. Move to shelf 2.
      Shelf 2 (1000 mm, waist to shoulder): 0 parts
    1 part over 5,000 g outside the waist-to-shoulder band.

    """
  with_tool(() => {
    expect run_command("unsafe.json") == CommandResult { exit_code: 1, stdout: listing }
  })
}

test "a safe plan exits with 0, from a file or from standard input" with scenarios {
  listing = """
    Cart A
      Shelf 1 (300 mm, below the waist): 0 parts
      Shelf 2 (1000 mm, waist to shoulder): 1 part
    No part over 5,000 g outside the waist-to-shoulder band.

    """
  with_tool(() => {
    expect run_command("safe.json") == CommandResult { stdout: listing }
    expect run_command("-", input: safe_plan) == CommandResult { stdout: listing }
  })
}

test "a plan that can't be read exits with 2" with scenarios {
  with_tool(() => {
    expect run_command("x")
      == CommandResult { exit_code: 2, stderr: "cart-sheets: \"x\": no such file or folder\n" }
    expect run_command("-", input: safe_plan.replace(", 1000", "")) == CommandResult {
      exit_code: 2,
      stderr: "cart-sheets: Hub is on shelf 2, but cart A has 1 shelf\n",
    }
  })
}
