// These tests run the real main on a simulated machine.
import server/scenarios { CommandResult, run_command }

fn with_tool(scene: fn()) {
  files = [
    ("bar", "###\n"),
    ("hook", "##\n#.\n"),
    ("one", "#\n"),
    ("other", "..#\n"),
    ("split", "##.#\n"),
  ]
  scenarios.run(main, autostart: false, files: files.map(x => (x.0, x.1.bytes)), scene)
}

fn refusal(message: Str) -> CommandResult {
  CommandResult { exit_code: 2, stderr: "blockbot: {message}\n" }
}

test "a complete plan exits with 0" with scenarios {
  with_tool(() => {
    expect run_command("bar hook") == CommandResult { stderr: "Complete: 2 moves in 1 trip.\n" }
  })
}

test "a plan that's stuck shows where, and exits with 1" with scenarios {
  with_tool(() => {
    outcome = run_command("one other")
    expect outcome.exit_code == 1
    expect outcome.stderr.contains("A lone module has nothing to move along.\n\no.+\n")
  })
}

test "bad input is explained" with scenarios {
  with_tool(() => {
    expect run_command("bar missing") == refusal("missing: no such file or folder")
    expect run_command("one bar") == refusal("the start has 1 module, but the target has 3")
    expect run_command("split bar") == refusal(
      "split: the module at line 1, column 4 isn't joined edge to edge with the one at line 1, column 1"
    )
    expect run_command("bar").exit_code == 2
  })
}
