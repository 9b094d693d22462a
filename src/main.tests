// These tests run the real main on a simulated machine.
import server/scenarios { CommandResult, read_file, run_command }

fn with_tool(scene: fn()) {
  scenarios.run(main, autostart: false, files: [("old.svg", "an earlier window")], scene)
}

test "--out saves what would have been printed" with scenarios {
  with_tool(() => {
    printed = run_command("")
    expect printed.exit_code == 0 and printed.stdout.starts_with("<svg ")
    expect run_command("--out old.svg") == CommandResult {}
    expect read_file("old.svg") == printed.stdout
  })
}

test "a window that can't be saved is reported" with scenarios {
  with_tool(() => {
    expect run_command("-o nowhere/a.svg") == CommandResult {
      exit_code: 1,
      stderr: "touchline: \"nowhere/a.svg\": no such file or folder\n",
    }
  })
}
