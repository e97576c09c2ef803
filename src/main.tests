// These tests run the real main on a simulated machine.
import server/scenarios { CommandResult, run_command }

const files: List<(Str, [u8])> = [
  ("good", "setup create a\ninferred close a\nrename a b\n"),
  ("bad", "create a\nrename b c\n"),
]

fn with_tool(scene: fn()) { scenarios.run(main, autostart: false, files: files, scene) }

test "verify counts the steps, or names the first that isn't possible" with scenarios {
  with_tool(() => {
    expect run_command("verify good")
      == CommandResult { stdout: "3 steps (1 setup, 1 inferred), all possible\n" }
    stderr = "storm: bad:2: can't rename b c: it doesn't exist yet, or no longer does\n"
    expect run_command("verify bad") == CommandResult { exit_code: 2, stderr }
    expect run_command("verify x")
      == CommandResult { exit_code: 2, stderr: "storm: \"x\": no such file or folder\n" }
  })
}
