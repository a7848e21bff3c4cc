// The `markers` command, which reads a heap snapshot and prints a report on it.
import cli
import io
import system
import ./analysis { Request, analyze }
import ./chains
import ./heap { Heap, Invalid }
import ./hprof
import ./input { Input }
import ./listing
import ./mine { Mine, Prefixes }
import ./shortcuts
import ./spacing { Spacing }
import ./timing { Workers }

// Measures how much of a heap can be marked in parallel, and tests shortcuts across its long
// chains.
data Options {
  snapshot: cli.FileOrDash,  // an HPROF dump or a text listing, or - for standard input
  workers: WorkerCounts = WorkerCounts { counts: [1, 2, 4, 8, 16, 32] },  // how many to simulate
  links: shortcuts.Budget = 64,  // the most shortcuts to propose
  min_chain: chains.MinLength = 16,  // the fewest objects that count as a chain
  mine: Prefixes?,  // tie the chains and shortcuts to the classes whose names begin with these
  spacing: Spacing?,  // skip the search, and try a shortcut to every Nth object of each chain
}

Options is cli.Cli {
  snapshot as "SNAPSHOT",
  workers as "-w --workers N,N...",
  links as "-l --links",
  mine as "--mine PREFIX,PREFIX...",
  spacing as "--every N"
}

// In ascending order, with no repeats.
data WorkerCounts { counts: List<Workers> } where counts.size > 0 and counts.is_sorted()

WorkerCounts is Shown {
  fn text(self) -> Text { @counts.map(count => "{count}").join(",") }
}

WorkerCounts is FromText {
  misfit = "must be numbers from 1 to 1000000000, with commas between them"

  fn read(text: Str) -> WorkerCounts? {
    var counts = List<Workers>()
    for word in text.split(',') { counts.push(try Workers.of(try word.parse_digits(10))) }
    counts.sort()
    counts.dedup()
    if counts.is_empty() { none } else { WorkerCounts { counts } }
  }
}

fn read_heap(snapshot: cli.FileOrDash, keeps_fields: Bool) -> Heap {
  var source = Input.open(snapshot.path())
  heap = if hprof.is_next(edit source.reader) {
    hprof.read(source, keeps_fields: keeps_fields)
  } else {
    listing.read(source)
  }

  if heap.object_count == 0 { fail Invalid.no_objects }
  heap
}

fn report_error(exit_code: u8, message: Str) -> u8 {
  io.report(exit_code, "markers: {system.unquoted_line(message)}")
}

fn main() -> u8 {
  // The analysis is of what the command line asked for, and its report is what's written.
  claim before analyze(_, request) {
    any cli.read<Options>(_, _, _, _, _) returned options {
      request.counts == options.workers.counts
        and request.links == options.links
        and request.min_chain == options.min_chain
        and (request.mine is none) == (options.mine is none)
        and request.spacing == options.spacing
    }
  }

  // Whatever its format, a snapshot with no objects never gets a report.
  claim before analyze(heap, _) { heap.object_count > 0 }

  claim before io.write_stdout(bytes) { last analyze returned text and bytes == text.bytes }

  options = cli.read<Options>("markers", reject_repeats: true) catch e { return cli.report(e) }
  heap = read_heap(options.snapshot, keeps_fields: options.mine is not none) catch e {
    return match e {
      listing.BadLine(bad_line) => report_error(1, "{bad_line}")
      hprof.Damaged(damaged) => report_error(1, "{damaged}")
      Invalid(invalid) => report_error(1, "{invalid}")
      io.Error(error) => report_error(2, "{error}")
    }
  }

  mine = options.mine.map(prefixes => Mine.find(heap, prefixes)) catch unmatched {
    return report_error(2, "no object is of a class that --mine names: \"{unmatched.prefix}\"")
  }

  output = analyze(heap, Request {
    counts: options.workers.counts,
    links: options.links,
    min_chain: options.min_chain,
    mine,
    spacing: options.spacing,
  })

  io.write_stdout(output) catch e { return report_error(3, "the output is incomplete: {e}") }
  0
}
