// Tests the set of shortcuts that --every tries.
import random
import server/scenarios { CommandResult, run_command, write_file }
import ../dumps { JavaClass, JavaHeap, list_behind, random_java_heap }
import ../main { report_on_dump, with_tool }
import ../model
import ../plain { KeptChain }
import ../samples { Sample }
import ./allowed { chain_allowing, chains_of_mine, kept_by, sample_of_mine }
import ./listings { list_lines, listing_of, log_of_120, two_way_lines }
import ./tables { advised_ticks, links_in, number, table_under }

// Checks that a report with --every is the one without it, but for its part on shortcuts. Returns
// that part.
fn spaced_advice(options: Str, spacing: Int, input: Str = "") -> Text {
  without = run_command(options, input: input).stdout
  before = without.cut_text("Shortcut sets tried").0.cut_text("No shortcuts are").0
  result = run_command("{options} --every {spacing}", input: input)
  expect result.exit_code == 0 and result.stderr == ""
  result.stdout.strip_prefix(before) else panic("--every changed the report's first parts")
}

const log_of_40 = "root 1\n1 Log 100\n" + list_lines("Call", 100, 139)

const every_10_report = """
  The heap has 41 objects and 40 references, with 41 reachable from 1 root.
  Its depth is 41, so no number of workers can mark it more than 1.00x as fast as one.

  Marking it as it is:
    workers  ticks  busy  idle  speedup  in use
          1     41    41     0    1.00x  100.0%
          2     41    41    41    1.00x   50.0%
          4     41    41   123    1.00x   25.0%

  Chains responsible for the 123 idle ticks of 4 workers:
    share  shape        length  made of  starts at  held by
    97.6%  linked list      40  Call     100        1 Log

  Shortcut sets tried with 4 workers:
    links  ticks   gain
        3     11  3.73x

  Recommended: 3 shortcuts.
    steps bridged  from   to
               11  1 Log  110 Call
               21  1 Log  120 Call
               31  1 Log  130 Call

  Predicted gains with the recommended shortcuts:
    workers  ticks before  ticks after  busy  idle   gain
          1            41           41    41     0  1.00x
          2            41           21    41     1  1.95x
          4            41           11    41     3  3.73x

  """

test "--every tries a link at each multiple of its spacing" with scenarios {
  with_tool(() => {
    expect run_command("- -w 1,2,4 --every 10", input: log_of_40)
      == CommandResult { stdout: every_10_report }
  })
}

test "a spacing is a whole number from 1 to a billion" with scenarios {
  with_tool(() => {
    for spacing in [
      "0", "-1", "1000000001", "99999999999999999999", "2.5", "1e3", "5,000", "ten", "",
    ] {
      result = run_command("- --every={spacing}", input: log_of_40)
      expect result.exit_code == 2 and result.stdout == "" and result.stderr.contains("--every")
    }

    expect spaced_advice("-", 1, log_of_40).contains("Recommended: 39 shortcuts.")
  })
}

test "a spacing that no chain is long enough for says so" with scenarios {
  line = "No shortcuts are recommended: no chain is long enough for that spacing.\n"
  with_tool(() => {
    for spacing in [40, 1_000_000_000] {
      expect spaced_advice("- -w 4", spacing, log_of_40) == line
    }

    expect spaced_advice("- -l 0", 40, log_of_40) == line
    expect spaced_advice("pair", 1) == line
    expect spaced_advice("-", 1, "1 A") == ""  // There's nothing to mark.
  })
}

const no_gain_advice = """
  Shortcut sets tried with 1 worker:
    links  ticks   gain
        3     41  1.00x

  No shortcuts are recommended: no set that was tried gains over 1%.

  """

test "a spaced set is tried where no worker is idle, and isn't recommended" with scenarios {
  with_tool(() => {
    expect spaced_advice("- -w 1", 10, log_of_40) == no_gain_advice
  })
}

test "a spaced set that has more links than were allowed isn't tried" with scenarios {
  with_tool(() => {
    expect spaced_advice("- -l 2", 10, log_of_40)
      == "No shortcuts are recommended: that spacing takes 3 links, but --links allows 2.\n"
    expect spaced_advice("-", 1, log_of_120)
      == "No shortcuts are recommended: that spacing takes 119 links, but --links allows 64.\n"
    expect spaced_advice("- -l 3", 10, log_of_40).contains("Recommended: 3 shortcuts.")
  })
}

const over_budget_report = """
  The heap has 52 objects and 51 references, with 52 reachable from 1 root.
  Its depth is 52, so no number of workers can mark it more than 1.00x as fast as one.

  Marking it as it is:
    workers  ticks  busy  idle  speedup  in use
          4     52    52   156    1.00x   25.0%

  Chains responsible for the 156 idle ticks of 4 workers:
    share  shape        length  made of  starts at  held by
    98.1%  linked list      51  Call     100        1 Log

  No shortcuts are recommended: that spacing takes 5 links, but --links allows 4.

  """

test "a spacing that takes one link too many leaves the rest of the report" with scenarios {
  input = "root 1\n1 Log 100\n" + list_lines("Call", 100, 150)
  with_tool(() => {
    expect run_command("- -w 4 -l 4 --every 10", input: input)
      == CommandResult { stdout: over_budget_report }
  })
}

const last_object_advice = """
  Shortcut sets tried with 4 workers:
    links  ticks   gain
        1     21  1.05x

  Recommended: 1 shortcut.
    steps bridged  from   to
               21  1 Log  220 Note

  Predicted gains with the recommended shortcuts:
    workers  ticks before  ticks after  busy  idle   gain
          4            22           21    42    42  1.05x

  """

test "a chain needs one more object than the spacing" with scenarios {
  input = "root 1\n1 Log 100 200\n" + list_lines("Call", 100, 119) + list_lines("Note", 200, 220)
  with_tool(() => {
    expect spaced_advice("- -w 4", 20, input) == last_object_advice
  })
}

const four_chains_advice = """
  Shortcut sets tried with 8 workers:
    links  ticks   gain
        8     15  2.53x

  Recommended: 8 shortcuts.
    steps bridged  from      to
                8  2 Router  207 Handler
                9  1 Log     108 Call
                9  1 Log     139 Call
               16  2 Router  215 Handler
               17  1 Log     116 Call
               17  1 Log     131 Call
               26  2 Router  308 Hop
               34  2 Router  316 Hop

  Predicted gains with the recommended shortcuts:
    workers  ticks before  ticks after  busy  idle   gain
          2            50           44    87     1  1.14x
          8            38           15    87    33  2.53x

  """

test "spaced links are in the order in which the mark finds their targets" with scenarios {
  var input = "root 1 2\n1 Log 100 147\n2 Router 200\n" + two_way_lines("Call", 100, 147)
  for at in 200..216 { input.add("{at} {["Stage", "Handler"][at % 2]} {at + 1}\n") }
  input.add("216 Stage 300\n" + list_lines("Hop", 300, 319))
  with_tool(() => {
    expect spaced_advice("- -w 2,8", 8, input) == four_chains_advice
  })
}

const two_desks_advice = """
  Shortcut sets tried with 8 workers:
    links  ticks   gain
        4     16  2.19x

  Recommended: 4 shortcuts.
    steps bridged  from         to             field
               13  3 acme.Desk  212 jdk.Entry  acme.Desk#2
               14  3 acme.Desk  112 jdk.Node   acme.Desk#1
               14  4 acme.Desk  312 jdk.Node   acme.Desk#1
               26  3 acme.Desk  124 jdk.Node   acme.Desk#1

  Predicted gains with the recommended shortcuts:
    workers  ticks before  ticks after  busy  idle   gain
          8            35           16    79    49  2.19x

  """

test "with --mine, spaced links start at their keepers" with scenarios {
  input = "root 1\n1 jdk.Loader 2\n2 jdk.Map 3 4\n3 acme.Desk 5 200\n4 acme.Desk 6\n"
    + "5 jdk.List 100\n6 jdk.List 300\n"
    + list_lines("jdk.Node", 100, 130)
    + list_lines("jdk.Entry", 200, 217)
    + list_lines("jdk.Node", 300, 323)
  with_tool(() => {
    expect spaced_advice("- -w 8 --mine acme.", 12, input) == two_desks_advice
  })
}

const close_advice = """
  Shortcut sets tried with 4 workers:
    links  ticks   gain
        2      6  2.17x

  Recommended: 2 shortcuts.
    steps bridged  from   to
                5  1 Log  104 Call
                9  1 Log  108 Call

  Predicted gains with the recommended shortcuts:
    workers  ticks before  ticks after  busy  idle   gain
          4            13            6    18     6  2.17x

  """

test "a spacing may be under --min-chain, but only chains get links" with scenarios {
  input = "root 1\n1 Log 100 200\n" + list_lines("Call", 100, 111) + list_lines("Note", 200, 204)
  with_tool(() => {
    expect spaced_advice("- -w 4 --min-chain 6", 4, input) == close_advice
  })
}

const barred_report = """
  The heap has 34 objects and 57 references, with 30 reachable from 1 root.
  Its depth is 27, so no number of workers can mark it more than 1.11x as fast as one.

  Marking it as it is:
    workers  ticks  busy  idle  speedup  in use
          4     27    30    78    1.11x   27.8%

  Chains responsible for the 78 idle ticks of 4 workers:
    share  shape        length  made of  starts at  held by
    92.3%  linked list      25  Node     0x1018     0x1019 java.lang.ref.SoftReference
    The chain at 0x1018 is held only by a soft or finalizer reference.

  No shortcuts are recommended: no object at that spacing may have a link.

  """

test "a spacing whose targets are all softly held says so" with scenarios {
  var heap = JavaHeap { statics: [0x1019] }
  heap.add_backward_list(0x1000, 25)
  heap.add(0x1019, :soft, 0x1018)
  with_tool(() => {
    expect report_on_dump(heap, "-w 4 --every 8") == barred_report
  })
}

test "a softly held list gets no spaced links, and doesn't stop another from getting its own"
    with scenarios {
  var heap = list_behind(:soft)
  options = each("-w 16 -l 3", "-w 16 -l 3 --mine Main")
  with_tool(() => {
    expect report_on_dump(heap, "{options} --every 10")
      .ends_with("\nNo shortcuts are recommended: no object at that spacing may have a link.\n")

    heap.add_list(0x3001, 120)
    heap.statics.push(0x3001)
    expect links_in(report_on_dump(heap, "{options} --every 30"))
      == [(0x101, 0x3001 + 30), (0x101, 0x3001 + 60), (0x101, 0x3001 + 90)]
  })
}

test "keepers that are softly held get spaced links, and are only checked until there are too many"
    with scenarios {
  var heap = JavaHeap {}
  for head in 0x1000..0x1000 + 40 * 64 by 64 {
    heap.statics.push(head)
    heap.add(head, :soft, head + 1)
    heap.add(head + 1, :cached, 0, head + 2)
    heap.add_list(head + 2, 60)
  }

  options = "-w 1000 --mine Cached --every 30"
  with_tool(() => {
    expect links_in(report_on_dump(heap, "{options} -l 40"))
      == heap.statics.map(head => (head + 1, head + 32))
    expect report_on_dump(heap, "{options} -l 39")
      .ends_with("takes 40 links, but --links allows 39.\n")
    expect report_on_dump(heap, "{options} -l 8")
      .ends_with("takes at least 32 links, but --links allows 8.\n")
  })
}

// A link that a spacing calls for. Any of `starts` would do, and `field` is empty without --mine.
data SpacedLink { starts: List<Int>, to: Int, steps: Int, field: Text = "" }

// Takes the plain version's links, and returns those that some root may have.
fn spaced_from_roots(
  blind: [plain.Link],
  chains: [KeptChain],
  ordinary: Sample,
) -> List<SpacedLink> {
  kept = Map.of(ordinary.roots, root => (root, Set.of(kept_by(ordinary, [root]))))
  blind.filter_map(link => {
    owners = kept.filter_map((root, objects) => if objects.has(link.to) { root } else { none })
    if owners.is_empty() { return none }
    chain = chains.first_where(each => each.objects.has(link.to)) else panic("it's in a chain")
    is_past_referent = List
      .filled_by(
        link.steps,
        at => ordinary.objects[chain.way[at]].references.has(chain.way[at + 1]),
      )
      .has(false)
    starts: List<Int> = if is_past_referent { owners } else { [link.from] }
    SpacedLink { starts, to: link.to, steps: link.steps }
  })
}

// Likewise returns those that their keepers may have.
fn spaced_from_keepers(
  blind: [plain.Link],
  chains: [KeptChain],
  ordinary: Sample,
) -> List<SpacedLink> {
  blind.filter_map(link => {
    chain = try chain_allowing(link.to, chains, ordinary)
    keeper = try chain.keeper
    steps = link.steps - try chain.way.find(keeper)
    if steps == 1 { return none }
    SpacedLink { starts: [keeper], to: link.to, steps, field: chain.field }
  })
}

// Checks the part on shortcuts of a report with --every, for one number of workers. `blind` has a
// link for every target, and `wanted` has those that are allowed.
fn check_spaced(
  advice: Str,
  blind: [plain.Link],
  wanted: [SpacedLink],
  marked: Sample,
  workers: Int,
  links: Int,
) {
  if wanted.is_empty() or wanted.size > links {
    why = if blind.is_empty() {
      "no chain is long enough for that spacing"
    } else if wanted.is_empty() {
      "no object at that spacing may have a link"
    } else {
      "that spacing takes {wanted.size.with_noun("link", "links")}, but --links allows {links}"
    }

    expect advice.replace(",", "") == "No shortcuts are recommended: {why.replace(",", "")}.\n"
    return
  }

  [tried] = table_under(advice, "Shortcut sets") else panic("just one set is tried")
  (ticks, before) = (number(tried[1]), model.simulate_mark(marked, workers).ticks)
  (rows, ends) = (table_under(advice, "Recommended"), links_in(advice))
  expect number(tried[0]) == wanted.size
  if 100 * before <= 101 * ticks {
    expect rows.is_empty() and advice.ends_with("no set that was tried gains over 1%.\n")
  } else {
    expect ends.map(link => link.1) == wanted.map(link => link.to)
      and advised_ticks(advice) == ticks
  }

  var linked = copy marked
  for at, link in wanted {
    if ends.get(at) is some((from, _)) {
      expect link.starts.has(from) and number(rows[at][0]) == link.steps
      expect rows[at].join(" ").ends_with(link.field)
      linked.link(from, link.to)
    } else {
      // A set that isn't recommended isn't listed, so a choice of roots can't be told.
      [from] = link.starts else return
      linked.link(from, link.to)
    }
  }

  expect ticks == model.simulate_mark(linked, workers).ticks
}

test "a listing's spaced links agree with the plain version's" (seed: u32, size: u8)
    with scenarios {
  var rng = random.new(seed)
  sample = sample_of_mine(seed, size)
  (workers, least) = (1 + rng.below(40), [2, 3, 8, 20][rng.below(4)])
  (spacing, links) = (1 + rng.below([4, 60][rng.below(2)]), [rng.below(10), 5000][rng.below(2)])
  blind = plain.spaced_links(sample, spacing, least)
  chains = chains_of_mine(sample, workers, least)
  with_tool(() => {
    write_file("heap", listing_of(sample))
    options = "heap -w {workers} --min-chain {least} -l {links}"
    for (mine, wanted) in [
      ("", spaced_from_roots(blind, chains, sample)),
      (" --mine my.", spaced_from_keepers(blind, chains, sample)),
    ] {
      check_spaced(spaced_advice(options + mine, spacing), blind, wanted, sample, workers, links)
    }
  })
}

test "a dump's spaced links agree with the plain version's" (seed: u32) with scenarios {
  var rng = random.new(seed)
  heap = random_java_heap(seed)
  mine: List<JavaClass> =
    JavaClass.all.filter(_ => rng.below(2) == 0) + [JavaClass.all[rng.below(2)]]
  (marked, ordinary) = (heap.sample(has_referents: true), heap.sample(has_referents: false))
  (spacing, links) = (1 + rng.below([4, 20][rng.below(2)]), [rng.below(10), 500, 500][rng.below(3)])
  blind = plain.spaced_links(marked, spacing, 3)
  chains = plain.kept_chains(marked, 6, 3, (from, to) => heap.field_between(from, to, mine))
  with_tool(() => {
    write_file("heap.hprof", heap.dump())
    options = "heap.hprof -w 6 --min-chain 3 -l {links}"
    advice = spaced_advice(options, spacing)
    check_spaced(advice, blind, spaced_from_roots(blind, chains, ordinary), marked, 6, links)

    prefixes = mine.map(class => class.readable()).join(",")
    my_advice = spaced_advice("{options} --mine {prefixes}", spacing)
    check_spaced(my_advice, blind, spaced_from_keepers(blind, chains, ordinary), marked, 6, links)
  })
}
