// These tests run the real main on a simulated machine.
import server/scenarios { CommandResult, run_command }

fn with_tool(scene: fn()) { scenarios.run(main, autostart: false, scene) }

test "a bad request is refused, and the next is still answered" with scenarios {
  with_tool(() => {
    expect run_command("", input: "1 2\n\n0 0 1 1 1\n") == CommandResult {
      exit_code: 1,
      stdout: "error: expected five numbers: X1 Y1 X2 Y2 SPACING\nok\n",
    }
  })
}
