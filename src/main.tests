// These tests run the real main on a simulated machine.
import server/scenarios { CommandResult, run_command }

test "a fleet file is printed in order of name" with scenarios {
  files = [("fleet", "B cost=1 p=1..2\nA cost=2 p=3..4\n")]
  scenarios.run(main, autostart: false, files: files.map(x => (x.0, x.1.bytes)), () => {
    expect run_command("fleet") == CommandResult { stdout: "A cost=2 p=3..4\nB cost=1 p=1..2\n" }
  })
}
