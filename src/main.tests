// These tests run the real main on a simulated machine.
import server/scenarios { CommandResult, run_command }

const unsafe_plan: Str = embed "../test/plans/one-hub.json"
const safe_plan = unsafe_plan.replace(`"shelf": 1`, `"shelf": 2`)

fn with_tool(scene: fn()) {
  files: List<(Str, [u8])> = [("unsafe.json", unsafe_plan.bytes), ("safe.json", safe_plan.bytes)]
  scenarios.run(main, autostart: false, files: files, scene)
}

test "a plan comes from a file or from standard input" with scenarios {
  with_tool(() => {
    expect run_command("safe.json") == CommandResult {}
    expect run_command("-", input: safe_plan) == CommandResult {}
  })
}

test "a plan that can't be read exits with 2" with scenarios {
  with_tool(() => {
    expect run_command("x")
      == CommandResult { exit_code: 2, stderr: "cart-sheets: \"x\": no such file or folder\n" }
    expect run_command("-", input: safe_plan.replace(", 1000", "")) == CommandResult {
      exit_code: 2,
      stderr: "cart-sheets: Hub is on shelf 2, but cart A has 1 shelf\n",
    }
  })
}
