// Tests which command lines are accepted, and how the others are refused.
import random
import server/scenarios { CommandResult, run_command, write_file }
import ../dumps { JavaHeap }
import ../main { pair_report, with_tool }
import ./listings { list_lines }

test "a number of workers is from 1 to a billion" with scenarios {
  with_tool(() => {
    for workers in ["0", "2,", "two", "1000000001"] {
      result = run_command("pair --workers={workers}")
      expect result.exit_code == 2 and result.stderr.contains("must be numbers from 1")
    }

    expect run_command("pair -w 1000000000").stdout.contains("1,999,999,998")
  })
}

fn refusal_of(prefix: Str) -> CommandResult {
  CommandResult {
    exit_code: 2,
    stderr: "markers: no object is of a class that --mine names: \"{prefix}\"\n",
  }
}

test "--mine has to name the class of some object" with scenarios {
  refusal = refusal_of("acme.")
  with_tool(() => {
    expect run_command("- --mine acme.", input: "root 1\n1 com.acme.Desk 2\n2 acme.Call[]\n")
      == refusal
    expect run_command("- --mine acme.", input: "1 A") == refusal
    expect run_command("pair -w 1,4 --mine Garb") == CommandResult { stdout: pair_report }
    expect run_command("- --mine acme.", input: "").exit_code == 1
    expect run_command("- --mine acme.", input: "1 A 2").exit_code == 1

    // A class is an object too, even if it has no instances.
    write_file("heap.hprof", JavaHeap {}.dump())
    expect run_command("heap.hprof --mine java.lang.ref.Soft").exit_code == 0
    expect run_command("heap.hprof --mine java/lang,class,int") == refusal_of("java/lang")
    for prefix in ["class", "int"] {
      expect run_command("heap.hprof --mine Main,{prefix}") == refusal_of(prefix)
    }
  })
}

const old_log = "root 1\n1 acme.Log 100\n2 old.Cache\n" + list_lines("jdk.Node", 100, 119)

test "a second --mine or --every, or a misspelled prefix, is refused" with scenarios {
  (options, named): (Str, Str) = each(
    ("--mine acme.Log --mine old.", "--mine"),
    ("--every 10 -w 4 --every 10", "--every"),
    ("--mine acme.Log,acme.Dsek,old.", "\"acme.Dsek\""),
    ("--mine \"old., acme.Log\"", "\" acme.Log\""),
  )

  with_tool(() => {
    result = run_command("- {options}", input: old_log)
    expect result.exit_code == 2 and result.stdout == "" and result.stderr.contains(named)
  })
}

test "each option that the help lists is refused a second time, in any spelling" with scenarios {
  with_tool(() => {
    lines = run_command("--help").stdout.lines().map(line => copy line.trim())
    options = lines.filter(line => line.starts_with("-") and not line.contains("--help"))
    expect options.size >= 5
    for line in options {
      names: List<Text> =
        line.words().filter(word => word.starts_with("-")).map(word => copy word.trim_suffix(","))
      for first in names {
        expect run_command("- {first} 7", input: "1 7").exit_code == 0
        for second in names {
          result = run_command("{first} 7 - {second} 7", input: "1 7")
          expect result.exit_code == 2 and result.stdout == ""
          expect names.any(name => result.stderr.contains(" {name} "))
        }
      }
    }
  })
}

test "each prefix names some object's class, or the first that doesn't is shown" (seed: u32)
    with scenarios {
  var rng = random.new(seed)
  classes =
    List.filled_by(1 + rng.below(4), _ => ["a.A", "a.B", "b.A", "b.A[]", "c[]"][rng.below(5)])
  prefixes =
    List.filled_by(1 + rng.below(3), _ => ["a", "a.", "a.A", "a.b", " a", "b.A", "c"][rng.below(7)])
  input = "root 0\n" + List.filled_by(classes.size, at => "{at} {classes[at]}\n").join("")
  unmatched = prefixes.first_where(prefix => {
    not classes.any(class => class.starts_with(prefix) and not class.ends_with("[]"))
  })

  with_tool(() => {
    result = run_command("- --mine \"{prefixes.join(",")}\"", input: input)
    if unmatched is some(prefix) {
      expect result == refusal_of(prefix)
    } else {
      expect result.exit_code == 0
    }
  })
}

const old_log_report = """
  The heap has 22 objects and 20 references, with 21 reachable from 1 root.
  Its depth is 21, so no number of workers can mark it more than 1.00x as fast as one.

  Marking it as it is:
    workers  ticks  busy  idle  speedup  in use
          4     21    21    63    1.00x   25.0%

  Chains responsible for the 63 idle ticks of 4 workers:
    share  shape        length  made of   starts at  held by
    95.2%  linked list      20  jdk.Node  100        1 acme.Log

  Where they are in your code:
    share  chains  objects  field
    95.2%       1       20  acme.Log#1

  Shortcut sets tried with 4 workers:
    links  ticks   gain
        1     11  1.91x

  Recommended: 1 shortcut.
    steps bridged  from        to            field
               11  1 acme.Log  110 jdk.Node  acme.Log#1

  Predicted gains with the recommended shortcuts:
    workers  ticks before  ticks after  busy  idle   gain
          4            21           11    21    23  1.91x

  """

test "prefixes may overlap, or name only garbage" with scenarios {
  with_tool(() => {
    expect run_command("- -w 4 --every 10 --mine acme.,acme.Log,old.", input: old_log)
      == CommandResult { stdout: old_log_report }
  })
}

test "no prefix of --mine may be empty" with scenarios {
  with_tool(() => {
    for option in ["--mine acme.,", "--mine ,acme.", "--mine="] {
      result = run_command("- {option}", input: "root 1\n1 acme.Desk\n")
      expect result.exit_code == 2 and result.stdout == "" and result.stderr.contains("--mine")
    }
  })
}
