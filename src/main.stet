// The `markers` command, which reads a heap snapshot and prints a report on it.
import cli
import io
import system
import ./heap { Heap, TooLarge }
import ./listing

// Measures how much of a heap can be marked in parallel.
data Options {
  snapshot: cli.FileOrDash,  // a text listing of a heap, or - for standard input
}

Options is cli.Cli { snapshot as "SNAPSHOT" }

fn read_heap(snapshot: cli.FileOrDash) -> Heap {
  var parser = listing.Parser.new()
  for chunk in io.reader_or_stdin(snapshot.path()) { parser.feed(chunk) }
  parser.finish()
}

fn report_error(exit_code: u8, message: Str) -> u8 {
  io.report(exit_code, "markers: {system.unquoted_line(message)}")
}

fn main() -> u8 {
  options = cli.read<Options>("markers") catch e { return cli.report(e) }
  heap = read_heap(options.snapshot) catch e {
    return match e {
      listing.Invalid(invalid) => report_error(1, "{invalid}")
      TooLarge(_) => report_error(1, "the snapshot has over 4 billion objects or references")
      io.Error(error) => report_error(2, "{error}")
    }
  }

  output = "{heap.object_count} objects, {heap.reference_count} references\n"
  io.write_stdout(output) catch e { return report_error(3, "the output is incomplete: {e}") }
  0
}
