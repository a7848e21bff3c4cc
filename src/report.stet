// Writes the sections of the report. Each is a few whole lines.
import unicode { Align }
import ./heap { Heap }
import ./marking { Timing, Trace }

pub fn summary(heap: Heap, trace: Trace) -> Text {
  reachable = trace.order.size
  text = "The heap has {counted(heap.object_count, "object")} and "
    + "{counted(heap.reference_count, "reference")}, with {reachable.with_commas()} reachable "
    + "from {counted(trace.root_count, "root")}.\n"
  if reachable == 0 { return text + "There's nothing to mark.\n" }

  depth = trace.depth()
  "{text}Its depth is {depth.with_commas()}, so no number of workers can mark it more than "
    + "{ratio(reachable, depth)} as fast as one.\n"
}

pub fn timings(rows: [Timing]) -> Text {
  cells: List<List<Text>> = rows.map(timing => [
    timing.workers.with_commas(),
    timing.ticks.with_commas(),
    timing.busy.with_commas(),
    timing.idle.with_commas(),
    ratio(timing.busy, timing.ticks),  // One worker takes a tick for each busy one.
    percent(timing.busy, timing.busy + timing.idle),
  ])

  "Marking it as it is:\n"
    + table_of(["workers", "ticks", "busy", "idle", "speedup", "in use"], cells)
}

// Lines up an indented table. Its columns hold numbers, apart from those that `text_columns` names.
fn table_of(headings: List<Text>, rows: [List<Text>], text_columns: List<Text> = []) -> Text {
  alignments = headings.map(heading => if text_columns.has(heading) { Align.left } else { :right })
  var all_rows: List<List<Text>> = [headings]
  all_rows.extend(rows)
  unicode.format_table(all_rows, alignments).lines().map(line => "  {line}\n").join("")
}

fn counted(count: Int, noun: Str) -> Text {
  "{count.with_commas()} {noun}{if count == 1 { "" } else { "s" }}"
}

fn ratio(a: Int, b: Int) -> Text { "{(F64(a) / F64(b)).to_fixed(2)}x" }
fn percent(part: Int, whole: Int) -> Text { "{(100.0 * F64(part) / F64(whole)).to_fixed(1)}%" }
