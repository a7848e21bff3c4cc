// These tests run the real main on a simulated machine.
import server/scenarios { CommandResult, run_command }

const pair = "root 1\n1 Log 2\n2 Call\n3 Garbage 1\n"

const pair_report = """
  The heap has 3 objects and 2 references, with 2 reachable from 1 root.
  Its depth is 2, so no number of workers can mark it more than 1.00x as fast as one.

  Marking it as it is:
    workers  ticks  busy  idle  speedup  in use
          1      2     2     0    1.00x  100.0%
          4      2     2     6    1.00x   25.0%

  """

fn with_tool(scene: fn()) {
  scenarios.run(main, autostart: false, files: [("pair", pair)], scene)
}

test "a snapshot comes from a file or from standard input" with scenarios {
  with_tool(() => {
    expect run_command("pair -w 4,1,4") == CommandResult { stdout: pair_report }
    expect run_command("-", input: pair) == run_command("pair")
  })
}

test "a snapshot that's invalid or missing is refused" with scenarios {
  with_tool(() => {
    expect run_command("-", input: "1 A\n2\n") == CommandResult {
      exit_code: 1,
      stderr: "markers: line 2: expected a class name after the address\n",
    }

    expect run_command("-", input: "1 A 2")
      == CommandResult { exit_code: 1, stderr: "markers: no line defines the object at 2\n" }
    expect run_command("x")
      == CommandResult { exit_code: 2, stderr: "markers: \"x\": no such file or folder\n" }
  })
}

test "a heap with no roots has nothing to mark" with scenarios {
  with_tool(() => {
    expect run_command("-", input: "1 A").stdout
      == "The heap has 1 object and 0 references, with 0 reachable from 0 roots.\n"
        + "There's nothing to mark.\n"
  })
}

test "a number of workers is from 1 to a billion" with scenarios {
  with_tool(() => {
    for workers in ["0", "2,", "two", "1000000001"] {
      result = run_command("pair --workers={workers}")
      expect result.exit_code == 2 and result.stderr.contains("must be numbers from 1")
    }

    expect run_command("pair -w 1000000000").stdout.contains("1,999,999,998")
  })
}
