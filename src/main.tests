// These tests run the real main on a simulated machine.
import server/scenarios { CommandResult, run_command }

test "a grid of heights is read" with scenarios {
  scenarios.run(main, autostart: false, files: [("ground", "1,2\n3,4\n")], () => {
    expect run_command("--heights ground") == CommandResult { stdout: "1 2\n3 4\n" }
  })
}
