// These tests run the real main on a simulated machine.
import server/scenarios { CommandResult, run_command }

fn with_tool(scene: fn()) { scenarios.run(main, autostart: false, scene) }

fn refusal(message: Str) -> CommandResult {
  CommandResult { exit_code: 2, stderr: "weave-skew: {message} (see --help)\n" }
}

test "each segment starts with a new step" with scenarios {
  with_tool(() => {
    expect run_command("--step 2 0,0 3,0 -1,3")
      == CommandResult { stdout: "route: 8 mm in 5 steps\n" }
  })
}

test "a route that goes nowhere is refused" with scenarios {
  with_tool(() => {
    expect run_command(each("", "1,1", "1,1 1,1"))
      == refusal("the route needs at least two different points")
  })
}
