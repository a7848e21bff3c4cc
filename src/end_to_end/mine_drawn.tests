// Compares the fields and links of --mine with the plain version's, on drawn heaps.
import random
import server/scenarios { run_command, write_file }
import ../dumps { JavaClass, random_java_heap }
import ../main { report_on_dump, with_tool }
import ../model
import ../plain { KeptChain }
import ../samples { Sample }
import ./allowed { chain_allowing, chains_of_mine, sample_of_mine }
import ./listings { listing_of }
import ./tables { links_in, number, table_under }

// Returns the lines of the table of fields, with one space between words.
fn expected_rows(chains: [KeptChain], all_idle: Int) -> List<Text> {
  rows = chains
    .filter(chain => chain.idle_ticks > 0.0)
    .group_by(chain => chain.field)
    .map(
      (field, group) => (
        group.sum(chain => chain.idle_ticks),
        group.size,
        group.sum(chain => chain.objects.size),
        copy field,
      )
    )
    .sorted_by(
      row => (-(share_of(row.0, all_idle).to_float() else panic("it's a number")), row.3[..])
    )
  shown = rows.filter(row => rows.all(other => row.0 >= other.0 / 1000.0)).first_items(10)
  var lines = shown.map(row => "{share_of(row.0, all_idle)}% {row.1} {row.2} {row.3}")
  others = rows.filter(row => not shown.has(row))
  if others.size > 0 {
    lines.push(
      "and {others.size.with_noun("more field", "more fields")} with {share_of(others.sum(row => row.0), all_idle)}% in all"
    )
  }

  lines
}

fn share_of(ticks: F64, all_idle: Int) -> Text { (100.0 * ticks / F64(all_idle)).to_fixed(1) }

// Returns the part of a report that comes before its fields and its advice.
fn up_to_chains(report: Str) -> List<Text> {
  report.split_text("\n\n").list().first_items(3).map(section => copy section)
}

// Checks a report with --mine against the one without it, and against the plain version's chains.
fn check_fields(report: Str, without: Str, chains: [KeptChain]) {
  expect up_to_chains(report) == up_to_chains(without)
  all_idle = number(table_under(report, "Marking")[0][3])
  expect table_under(report, "Where they").map(row => row.join(" "))
    == expected_rows(chains, all_idle)
}

// Checks the links of a report with --mine against the plain version's chains, and against the
// advice without it. `ordinary` lacks the soft references.
fn check_links(report: Str, without: Str, chains: [KeptChain], marked: Sample, ordinary: Sample) {
  workers = number(table_under(report, "Marking")[0][0])
  var linked = copy marked
  for at, (from, to) in links_in(report) {
    chain = chain_allowing(to, chains, ordinary) else panic("the link isn't allowed")
    row = table_under(report, "Recommended")[at]
    expect chain.keeper == from and row.join(" ").ends_with(" {chain.field}")
    expect chain.way.get((chain.way.find(from) else 0) + number(row[0])) == to
      and number(row[0]) > 1
    linked.link(from, to)
  }

  run = model.simulate_mark(linked, workers)
  for row in table_under(report, "Predicted") {
    expect row[2..5].map(number) == [run.ticks, run.busy, run.idle]
  }

  var moved = copy marked
  for (_, to) in links_in(without) {
    keeper = chain_allowing(to, chains, ordinary)?.keeper else return
    moved.link(keeper, to)
  }

  expect 100 * run.ticks <= 101 * model.simulate_mark(moved, workers).ticks
}

test "a listing's fields and links agree with the plain version's" (
  seed: u32,
  size: u8,
  workers: u8,
) with scenarios {
  sample = sample_of_mine(seed, size)
  (most, least) = (1 + Int(workers) % 40, [2, 3, 8, 20][Int(seed) / 3 % 4])
  chains = chains_of_mine(sample, most, least)
  with_tool(() => {
    write_file("heap", listing_of(sample))
    links = 1 + Int(size) % 9
    options = "heap -w {most} --min-chain {least} -l {links}"
    (report, without) = (run_command("{options} --mine my.").stdout, run_command(options).stdout)
    check_fields(report, without, chains)
    check_links(report, without, chains, sample, sample)
    expect links_in(report).size <= links
  })
}

test "a dump's fields and links agree with the plain version's" (seed: u32) with scenarios {
  var rng = random.new(seed)
  heap = random_java_heap(seed)
  mine: List<JavaClass> =
    JavaClass.all.filter(_ => rng.below(2) == 0) + [JavaClass.all[rng.below(2)]]
  marked = heap.sample(has_referents: true)
  chains = plain.kept_chains(marked, 6, 3, (from, to) => heap.field_between(from, to, mine))
  with_tool(() => {
    options = "-w 6 --min-chain 3 -l {[1, 3, 16][rng.below(3)]}"
    report =
      report_on_dump(heap, "{options} --mine {mine.map(class => class.readable()).join(",")}")
    without = report_on_dump(heap, options)
    check_fields(report, without, chains)
    check_links(report, without, chains, marked, heap.sample(has_referents: false))
  })
}
