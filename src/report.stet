// Writes the sections of the report. Each is a few whole lines.
import unicode { Align }
import ./chains { Chain, Findings, negligible }
import ./heap { Heap, Object }
import ./keepers { Total }
import ./marking { Trace }
import ./spacing { Excess, Obstacle }
import ./timing { Timing }
import ./trials { Trial }

pub fn summary(heap: Heap, trace: Trace) -> Text {
  reachable = trace.order.size
  var text = "The heap has {counted(heap.object_count, "object")} and "
    + "{counted(heap.reference_count, "reference")}, with {reachable.with_commas()} reachable "
    + "from {counted(trace.root_count, "root")}.\n"
  if heap.dangling_count > 0 {
    text.add(
      "That leaves out {counted(heap.dangling_count, "reference")} to objects that the snapshot lacks.\n"
    )
  }

  if reachable == 0 { return text + "There's nothing to mark.\n" }

  depth = trace.depth()
  "{text}Its depth is {depth.with_commas()}, so no number of workers can mark it more than "
    + "{ratio(reachable, depth)} as fast as one.\n"
}

pub fn timings(rows: [Timing]) -> Text {
  cells: List<List<Text>> = rows.map(timing => [
    timing.workers.with_commas(),
    timing.ticks.with_commas(),
    timing.busy.with_commas(),
    timing.idle.with_commas(),
    ratio(timing.busy, timing.ticks),  // One worker takes a tick for each busy one.
    percent(F64(timing.busy), F64(timing.busy + timing.idle)),
  ])

  "Marking it as it is:\n"
    + table_of(["workers", "ticks", "busy", "idle", "speedup", "in use"], cells)
}

// `timing` is the mark that the findings are about. `unowned` has those of the worst chains that no
// root reaches by ordinary references.
pub fn findings(heap: Heap, found: Findings, unowned: [Chain], timing: Timing) -> Text {
  workers = counted(timing.workers, "worker")
  if found.worst.is_empty() { return "No long chain causes idle ticks with {workers}.\n" }

  all_idle = F64(timing.idle)
  cells: List<List<Text>> = found.worst.map(chain => [
    percent(chain.idle_ticks, all_idle),
    chain.shape.title,
    chain.length.with_commas(),
    made_of(heap, chain),
    heap.address_text(chain.first),
    if chain.holder is some(holder) { object_text(heap, holder) } else { "a root" },
  ])

  var text = "Chains responsible for the {counted(timing.idle, "idle tick")} of {workers}:\n"
    + table_of(
      ["share", "shape", "length", "made of", "starts at", "held by"],
      cells,
      text_columns: ["shape", "made of", "starts at", "held by"],
    )
  if found.other_count > 0 {
    others = counted(found.other_count, "more chain")
    text.add("  and {others}, with {percent(found.other_idle_ticks, all_idle)} in all\n")
  }

  for chain in unowned {
    address = heap.address_text(chain.first)
    text.add("  The chain at {address} is held only by a soft or finalizer reference.\n")
  }

  text
}

const fields_listed = 10

// `timing` is the mark that the totals are about. There has to be at least one of those.
pub fn fields(totals: Map<Text, Total>, timing: Timing) -> Text {
  all_idle = F64(timing.idle)
  largest = totals.values().map(total => total.idle_ticks).max() else panic("there's a total")
  var shown = totals.entry_list()
    .filter(row => row.value.idle_ticks * negligible >= largest)
    .sorted_by(row => (-printed_tenths(row.value.idle_ticks, all_idle), row.key[..]))
  shown.truncate(fields_listed)
  cells: List<List<Text>> = shown.map(row => [
    percent(row.value.idle_ticks, all_idle),
    row.value.chains.with_commas(),
    row.value.objects.with_commas(),
    row.key,
  ])

  text = "Where they are in your code:\n"
    + table_of(["share", "chains", "objects", "field"], cells, text_columns: ["field"])
  others = totals.filter_map((name, total) => {
    if shown.any(row => row.key == name) { none } else { total.idle_ticks }
  })

  if others.is_empty() { return text }

  share = percent(others.sum(), all_idle)
  "{text}  and {counted(others.size, "more field")}, with {share} in all\n"
}

// `before` has the marks without shortcuts, with the most workers last.
pub fn advice(
  heap: Heap,
  trace: Trace,
  before: [Timing],
  tried: [Trial],
  recommended: Trial?,
  obstacle: Obstacle?,
) -> Text {
  if tried.is_empty() {
    return "No shortcuts are recommended: {why_none_was_tried(obstacle)}.\n"
  }

  trials = trial_table(before[before.size - 1], tried)
  chosen = recommended
    else return "{trials}\nNo shortcuts are recommended: no set that was tried gains over 1%.\n"
  [trials, links(heap, trace, chosen), gains(before, chosen.timings)].join("\n")
}

fn why_none_was_tried(obstacle: Obstacle?) -> Text {
  known = obstacle else return "no set was found that makes the heap shallower"
  match known {
    :short_chains => "no chain is long enough for that spacing"
    :barred_targets => "no object at that spacing may have a link"
    :over_budget(Excess { links: wanted, budget, is_exact }) => {
      "that spacing takes {if is_exact { "" } else { "at least " }}{counted(wanted, "link")}, "
        + "but --links allows {Int(budget).with_commas()}"
    }
  }
}

fn trial_table(before: Timing, tried: [Trial]) -> Text {
  cells: List<List<Text>> = tried.map(trial => [
    trial.shortcuts.size.with_commas(),
    trial.ticks().with_commas(),
    ratio(before.ticks, trial.ticks()),
  ])

  "Shortcut sets tried with {counted(before.workers, "worker")}:\n"
    + table_of(["links", "ticks", "gain"], cells)
}

fn links(heap: Heap, trace: Trace, trial: Trial) -> Text {
  cells = trial.shortcuts.map(shortcut => {
    (from, to) = (trace.order[shortcut.from], trace.order[shortcut.to])
    var row: List<Text> = [
      Int(shortcut.steps).with_commas(),
      object_text(heap, from),
      object_text(heap, to),
    ]
    if shortcut.field is some(index) { row.push(heap.field_name(from, index)) }
    row
  })

  var headings: List<Text> = ["steps bridged", "from", "to"]
  if trial.shortcuts.any(shortcut => shortcut.field is not none) { headings.push("field") }
  "Recommended: {counted(cells.size, "shortcut")}.\n"
    + table_of(headings, cells, text_columns: ["from", "to", "field"])
}

fn gains(before: [Timing], after: [Timing]) -> Text {
  require before.size == after.size

  cells: List<List<Text>> = List.filled_by(after.size, row => [
    after[row].workers.with_commas(),
    before[row].ticks.with_commas(),
    after[row].ticks.with_commas(),
    after[row].busy.with_commas(),
    after[row].idle.with_commas(),
    ratio(before[row].ticks, after[row].ticks),
  ])

  "Predicted gains with the recommended shortcuts:\n"
    + table_of(["workers", "ticks before", "ticks after", "busy", "idle", "gain"], cells)
}

fn made_of(heap: Heap, chain: Chain) -> Text {
  names = chain.classes.first_items(2).map(class => heap.class_name(class)).join(", ")
  if chain.classes.size > 2 { "{names}, ..." } else { names }
}

fn object_text(heap: Heap, object: Object) -> Text {
  "{heap.address_text(object)} {heap.class_name(heap.class(object))}"
}

// Lines up an indented table. Its columns hold numbers, apart from those that `text_columns` names.
fn table_of(headings: List<Text>, rows: [List<Text>], text_columns: List<Text> = []) -> Text {
  alignments = headings.map(heading => if text_columns.has(heading) { Align.left } else { :right })
  var all_rows: List<List<Text>> = [headings]
  all_rows.extend(rows)
  unicode.format_table(all_rows, alignments).lines().map(line => "  {line}\n").join("")
}

fn counted(count: Int, noun: Str) -> Text {
  "{count.with_commas()} {noun}{if count == 1 { "" } else { "s" }}"
}

fn ratio(a: Int, b: Int) -> Text { "{(F64(a) / F64(b)).to_fixed(2)}x" }
fn percent(part: F64, whole: F64) -> Text { "{(100.0 * part / whole).to_fixed(1)}%" }

// Returns the tenths of a percent that `percent` shows.
fn printed_tenths(part: F64, whole: F64) -> Int {
  percent(part, whole).trim_suffix("%").replace(".", "").to_int() else panic("a share is a number")
}
