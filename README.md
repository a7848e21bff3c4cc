# markers

Shows why more cores don't shorten a garbage collector's marking. It reads a heap snapshot, simulates
marking it with different numbers of workers, finds the linked lists and narrow passages that leave
them idle, and tests shortcut links across those.

Build it with `stet build -o markers`, and try a made-up call center:

    $ awk -v calls=100000 -f examples/call_center.awk | ./markers - --workers 1,4,16 --links 8
    The heap has 310,002 objects and 310,001 references, with 310,002 reachable from 1 root.
    Its depth is 100,003, so no number of workers can mark it more than 3.10x as fast as one.

    Marking it as it is:
      workers    ticks     busy       idle  speedup  in use
            1  310,002  310,002          0    1.00x  100.0%
            4  124,995  310,002    189,978    2.48x   62.0%
           16  106,240  310,002  1,389,838    2.92x   18.2%

    Chains responsible for the 1,389,838 idle ticks of 16 workers:
      share  shape            length  made of         starts at  held by
      99.1%  linked list     100,000  Call            10         2 CallLog
       0.9%  narrow passage   10,000  Stage, Handler  200010     1 Dispatcher
      and 2 more chains, with 0.0% in all

    Shortcut sets tried with 16 workers:
      links   ticks   gain
          1  56,249  1.89x
          2  39,586  2.68x
          4  26,250  4.05x
          8  19,377  5.48x

    Recommended: 8 shortcuts.
      steps bridged  from          to
             11,042  1 Dispatcher  11050 Call
             22,162  1 Dispatcher  22170 Call
             33,282  1 Dispatcher  33290 Call
             44,402  1 Dispatcher  44410 Call
             55,522  1 Dispatcher  55530 Call
             66,642  1 Dispatcher  66650 Call
             77,762  1 Dispatcher  77770 Call
             88,882  1 Dispatcher  88890 Call

    Predicted gains with the recommended shortcuts:
      workers  ticks before  ticks after     busy  idle   gain
            1       310,002      310,002  310,002     0  1.00x
            4       124,995       77,502  310,002     6  1.61x
           16       106,240       19,377  310,002    30  5.48x

To try a real JVM's heap, use `jcmd PID GC.heap_dump FILE` on your own program, or:

    java examples/CallCenter.java 100000 calls.hprof
    ./markers calls.hprof

| Option | Meaning | Default |
|-|-|-|
| `-w`, `--workers N,N...` | The numbers of workers to simulate. Chains and shortcuts are for the largest. | 1,2,4,8,16,32 |
| `-l`, `--links N` | The most shortcuts to propose | 64 |
| `--min-chain N` | The fewest objects that count as a chain | 16 |

It exits with 1 for an invalid snapshot, 2 for a bad option or a file it can't read, and 3 if the
report couldn't be written.

## Snapshots
A snapshot is an HPROF dump or a text listing, in a file or on standard input (`-`). A listing has a
line for each object, in any order. Addresses are decimal or hex, of up to 64 bits.

    root 0x10            # root ADDRESS...
    0x10 CallLog 0x28    # ADDRESS CLASS REFERENCE...
    0x28 Call

## Reading the report
- **Ticks.** Workers share one queue, oldest first. In a tick, each scans one object of any size, and
  what it discovers can be scanned from the next tick on. Busy and idle count each worker's ticks.
  Caches, locks and the cost of keeping shortcuts up to date aren't simulated.
- **Depth** is how many objects lie on the way from a root to the farthest one.
- **Chains.** A linked list is a long run of objects of one class, each discovered through the one
  before. A narrow passage is such a run of mixed classes. A list that's entered from both ends shows
  as two halves, and a passage that's several objects wide may show as a chain for each strand.
- **Shortcuts** lead into a chain from a root that already reaches it, as an array in a static field
  might. "Steps bridged" says how far down each leads. Sets are tried for `--links`, half of that, a
  quarter and so on. The smallest that comes within 1% of the shortest mark is recommended, or none if
  the heap already does. The search is a heuristic, so a better set may exist.

## Time and memory
The heap's graph takes 20 bytes for each object and 4 for each reference. Loading and analyzing it
take about 8 to 15 more for each object, and the file is never held in memory. Measured on one core:

| Ten million objects | Time | Peak memory | Of which the graph |
|-|-|-|-|
| A JVM's dump, of 380 MB | 3.9 s | 353 MB | 271 MB |
| One list | 4.6 s | 334 MB | 240 MB |
| One doubly linked list, shuffled in memory | 13.5 s | 365 MB | 280 MB |
| Three random references each | 6.2 s | 398 MB | 320 MB |
| An array of 600,000 short lists | 1.6 s | 394 MB | 245 MB |

## What's proved, and what isn't
Proved, of every call that returns:
- The order in which a mark scans objects has every reachable object, and has none twice. Without
  shortcuts, it has no others.
- Busy and idle ticks add up to the workers times the ticks.
- No proposed set has more links than you allowed.
- A set is recommended only if its rerun took fewer ticks than the mark without it, and no set that
  was tried beats the advice by more than 1%. Both are about the largest number of workers.

Checked on every run, which would stop with a panic otherwise:
- With each set of shortcuts, the mark reaches exactly the objects that it reached without them.
- The busy ticks of each simulation equal the objects scanned.

Only tested:
- The counts of ticks, and that the printed links give the printed gains, against a plain simulation
  that steps every worker, on generated heaps.
- Reading snapshots into the graph that the proofs are about, including damaged ones and a real JVM's.
- Finding chains and sharing out the blame, and where the shortcuts go.
- That it copes with millions of objects. Memory was measured by hand.
