# Notes

## Open questions about the spec
- **Which snapshots?** The spec names no format. The command reads a plain text listing that any
  runtime can export, and the JVM's HPROF dumps.
- **In what order do workers take objects?** The spec doesn't say. Here they share one queue, oldest
  first. A collector with a stack for each worker would take a somewhat different number of ticks.
- **Shorter for how many workers?** A shortcut set is judged at the largest number of workers asked
  for. The other numbers are rerun and shown, but a tick or two lost there doesn't veto it.

## Rules that must always hold
1. Shortcuts never change which objects are reachable.
2. Every reachable object is scanned exactly once in each simulation, and no other object is.
3. Busy and idle ticks add up to the workers times the length of the mark.
4. A shortcut set is recommended only if rerunning the simulation shows a shorter mark.
5. I'm never given more links than I allowed.
6. Millions of objects take only a few bytes each beyond the heap's own graph, whatever its shape.
7. A snapshot that's damaged is refused with a reason, and never crashes or hangs the command.
