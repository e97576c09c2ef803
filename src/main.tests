// These tests run the real main on a simulated machine.
import tasks
import server/scenarios { CommandResult, read_file, run_command, start_command }

const files: List<(Str, [u8])> = [
  ("good", "setup create a\ninferred close a\nrename a b\n"),
  ("bad", "create a\nrename b c\n"),
]

fn with_tool(scene: fn()) { scenarios.run(main, autostart: false, files: files, scene) }

test "verify counts the steps, or names the first that isn't possible" with scenarios {
  with_tool(() => {
    expect run_command("verify good")
      == CommandResult { stdout: "3 steps (1 setup, 1 inferred), all possible\n" }
    stderr = "storm: bad:2: can't rename b c: it doesn't exist yet, or no longer does\n"
    expect run_command("verify bad") == CommandResult { exit_code: 2, stderr }
    expect run_command("verify x")
      == CommandResult { exit_code: 2, stderr: "storm: \"x\": no such file or folder\n" }
  })
}

test "record runs until a signal, and then saves its script" with scenarios {
  scenarios.run(main, autostart: false, files: [("up/a", "abc")], () => {
    recorder = start_command("record up -o script")
    _ = tasks.sleep(1h)
    recorder.signal(each(:int, :term))
    expect recorder.wait_for_exit(1s) == 0
    expect read_file("script") == "setup create a\nsetup append a 3\nsetup close a\n"
  })
}

test "record needs a folder, and can stop by itself" with scenarios {
  scenarios.run(main, autostart: false, files: [("up/a", "")], () => {
    expect run_command("record up --for 5s") == CommandResult {
      stdout: "setup create a\nsetup close a\n",
      stderr: "storm: recording up\nstorm: recorded 2 steps (2 setup, 0 inferred)\n",
    }

    expect run_command("record {each("up/a", "missing")}").exit_code == 2
  })
}
