// Tests how the command reads snapshots, and how it refuses the bad ones.
import server/scenarios { CommandResult, run_command, write_file }
import ../dumps { be, header, object, record, root_record, weakly_held_list }
import ../main { pair, pair_report, with_tool }

test "a snapshot comes from a file or from standard input" with scenarios {
  with_tool(() => {
    expect run_command("pair -w 4,1,4") == CommandResult { stdout: pair_report }
    expect run_command("-", input: pair) == run_command("pair")
  })
}

test "a snapshot that's invalid or missing is refused" with scenarios {
  with_tool(() => {
    expect run_command("-", input: "1 A\n2\n") == CommandResult {
      exit_code: 1,
      stderr: "markers: line 2: expected a class name after the address\n",
    }

    expect run_command("-", input: "1 A 2") == CommandResult {
      exit_code: 1,
      stderr: "markers: the snapshot refers to 2, but has no object there\n",
    }

    expect run_command("x")
      == CommandResult { exit_code: 2, stderr: "markers: \"x\": no such file or folder\n" }
  })
}

test "a heap with no roots has nothing to mark" with scenarios {
  with_tool(() => {
    expect run_command("-", input: "1 A").stdout
      == "The heap has 1 object and 0 references, with 0 reachable from 0 roots.\n"
        + "There's nothing to mark.\n"
  })
}

const untidy_report = """
  The heap has 5 objects and 5 references, with 4 reachable from 2 roots.
  Its depth is 3, so no number of workers can mark it more than 1.33x as fast as one.

  Marking it as it is:
    workers  ticks  busy  idle  speedup  in use
          1      4     4     0    1.00x  100.0%
          2      3     4     2    1.33x   66.7%

  No long chain causes idle ticks with 2 workers.

  No shortcuts are recommended: no set was found that makes the heap shallower.

  """

test "a listing may have comments, repeated roots and both notations, in any order" with scenarios {
  input = "# exported at noon\n\n0x30 Call 0x0040   # the newest\nroot 0x10 16\n0x10 Log 48 0x50\n"
    + "64 Call 0x30\n0x50 Name\nroot 0x50\n0x60 Draft 0x10\n"
  with_tool(() => {
    expect run_command("- -w 2,1,2", input: input) == CommandResult { stdout: untidy_report }
  })
}

test "a listing's bad line is named, counting the comments" with scenarios {
  with_tool(() => {
    result = run_command("-", input: "root 1\n# the log\n1 Log 2\n2 Call 3x\n3 Call\n")
    expect result.exit_code == 1 and result.stdout == "" and result.stderr.contains("line 4")
  })
}

const far_report = """
  The heap has 33 objects and 64 references, with 33 reachable from 1 root.
  Its depth is 33, so no number of workers can mark it more than 1.00x as fast as one.

  Marking it as it is:
    workers  ticks  busy  idle  speedup  in use
          4     33    33    99    1.00x   25.0%

  Chains responsible for the 99 idle ticks of 4 workers:
    share  shape        length  made of  starts at     held by
    97.0%  linked list      32  Call     0xe8d4a51010  0x0 Log

  Shortcut sets tried with 4 workers:
    links  ticks   gain
        2     12  2.75x

  Recommended: 2 shortcuts.
    steps bridged  from     to
               12  0x0 Log  0xc0 Call
               23  0x0 Log  0xfffffffffffff170 Call

  Predicted gains with the recommended shortcuts:
    workers  ticks before  ticks after  busy  idle   gain
          4            33           12    33    15  2.75x

  """

fn far_address(index: Int) -> Text {
  bases: [u64; 3] = [0, 1_000_000_000_000, 0xffff_ffff_ffff_f000]
  "0x{(bases[index % 3] + 16 * u64(index)).hex(1)}"
}

test "addresses may be as far apart as 64 bits allow" with scenarios {
  var input = "root 0x0\n0x0 Log {far_address(1)}\n"
  for first in [2, 1] {
    for call in first..=32 by 2 {
      next = if call < 32 { far_address(call + 1) } else { "" }
      input.add("{far_address(call)} Call {next} {far_address(call - 1)}\n")
    }
  }

  with_tool(() => {
    expect run_command("- -w 4 --every 11", input: input) == CommandResult { stdout: far_report }
  })
}

test "a dump is told from a listing by its first bytes" with scenarios {
  with_tool(() => {
    expect run_command("-", input: "JAVA PROFILE 1.0.2")
      == CommandResult { exit_code: 1, stderr: "markers: byte 17: the dump ends too soon\n" }
  })
}

const dangling_root = root_record(0x10)
const empty_array = object(4, 0x23, 0x20) + be(4, 0) + be(1, 8)

test "a snapshot with no objects is refused" with scenarios {
  refusal = CommandResult { exit_code: 1, stderr: "markers: the snapshot has no objects\n" }
  snapshots: List<List<u8>> = [
    [],
    concat(["# exported at noon\n\n"]),
    header + record(0x1c, []) + record(0x2c, []),
    header + record(0x0c, dangling_root),
  ]

  with_tool(() => {
    for snapshot in snapshots {
      write_file("heap", snapshot)
      expect run_command("heap") == refusal
      expect run_command("-", input: snapshot) == refusal
    }
  })
}

test "any other error comes before a lack of objects" with scenarios {
  with_tool(() => {
    expect run_command("-", input: "root 1\n").stderr.contains("refers to 1, but has no object")
    expect run_command("-", input: "x\n").stderr.contains("line 1: expected an address")
    expect run_command("-", input: header).stderr.contains("the file has no heap in it")
    expect run_command("- -w 0", input: "").exit_code == 2
  })
}

test "the report counts what a dump refers to and lacks" with scenarios {
  dump = header + record(0x0c, dangling_root + empty_array)
  with_tool(() => {
    expect run_command("-", input: dump).stdout
      == "The heap has 1 object and 0 references, with 0 reachable from 0 roots.\n"
        + "That leaves out 1 reference to objects that the snapshot lacks.\n"
        + "There's nothing to mark.\n"
  })
}

test "a dump that's cut short is refused" with scenarios {
  dump = weakly_held_list().dump()
  with_tool(() => {
    write_file("heap.hprof", dump[..dump.size - 20])
    result = run_command("heap.hprof")
    expect result.exit_code == 1 and result.stdout == "" and result.stderr.contains("ends too soon")
  })
}
