// These tests run the real main on a simulated machine.
import server/scenarios { CommandResult, run_command }

const pair = "root 1\n1 Log 2\n2 Call\n"

fn with_tool(scene: fn()) {
  scenarios.run(main, autostart: false, files: [("pair", pair)], scene)
}

test "a snapshot comes from a file or from standard input" with scenarios {
  with_tool(() => {
    expect run_command("pair") == CommandResult { stdout: "2 objects, 1 references\n" }
    expect run_command("-", input: pair) == run_command("pair")
  })
}

test "a snapshot that's invalid or missing is refused" with scenarios {
  with_tool(() => {
    expect run_command("-", input: "1 A\n2\n") == CommandResult {
      exit_code: 1,
      stderr: "markers: line 2: expected a class name after the address\n",
    }

    expect run_command("-", input: "1 A 2")
      == CommandResult { exit_code: 1, stderr: "markers: no line defines the object at 2\n" }
    expect run_command("x")
      == CommandResult { exit_code: 2, stderr: "markers: \"x\": no such file or folder\n" }
  })
}
