// These tests run the real main on a simulated machine.
import server/scenarios { CommandResult, run_command }

test "actions are read from standard input" with scenarios {
  scenarios.run(main, autostart: false, () => {
    expect run_command("", input: "delete  n1\n") == CommandResult { stdout: "delete n1\n" }
  })
}
