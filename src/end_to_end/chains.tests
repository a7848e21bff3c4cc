// Tests the report's section on chains, and how it shows the names of classes.
import server/scenarios { run_command }
import ../main { with_tool }
import ./listings { list_lines }

const chains_section = """
  Chains responsible for the 78 idle ticks of 4 workers:
    share  shape           length  made of           starts at  held by
    76.9%  linked list         20  Call              10         6 Log
    23.1%  narrow passage       6  Stage, Link, ...  1          a root
  """

test "the report names each chain and its holder" with scenarios {
  input = "root 1\n1 Stage 2\n2 Link 3\n3 Stage 4\n4 Link 5\n5 Stage 6\n6 Log 10\n"
    + list_lines("Call", 10, 29)
  with_tool(() => {
    expect run_command("- -w 4 --min-chain 5", input: input).stdout.contains(chains_section)
    expect run_command("- --min-chain 1", input: input).exit_code == 2
  })
}

test "chains past the tenth are summed up, and a class can't control the terminal" with scenarios {
  var input = ""
  for list in 0..12 {
    input.add("root {list * 100}\n" + list_lines("A\u{1b}[2J", list * 100, list * 100 + 19))
  }

  with_tool(() => {
    output = run_command("-", input: input).stdout
    expect output.contains("  and 2 more chains, with 16.7% in all\n") and not output.has(0x1b)
  })
}

test "a class with a very long name doesn't swell the report" with scenarios {
  input = "root 1\n1 {"é".repeat(50_000)} 100\n" + list_lines("Call", 100, 1099)
  with_tool(() => {
    output = run_command("-", input: input).stdout
    expect output.contains("Recommended") and output.size < input.size
    expect output.contains(" 1 {"é".repeat(500)}...  ")
  })
}
