# markers

`markers` is a command that shows why more cores don't shorten a garbage collector's pauses, and which
of your fields are to blame.

A collector *marks* a heap by following references from its *roots*, such as static fields and threads'
stacks. Its workers can share a tree, but they can only go down a linked list one object at a time. So
`markers` reads a snapshot of your heap, simulates marking it with different numbers of workers, and
finds the long *chains* of objects that leave them idle. It then tests *shortcuts*, or *links*, which
are extra references into the middle of a chain, and says what they would gain.

## Find the fields to fix
Build the command, make a snapshot of an imaginary call center, and ask for at most two links for 16
workers. `--mine` says which classes are yours, by how their names begin.

    $ stet build -o markers
    $ awk -v calls=100000 -f examples/call_center.awk > calls.txt
    $ ./markers calls.txt --workers 1,4,16 --links 2 --mine Dispatcher,CallLog
    The heap has 310,002 objects and 310,001 references, with 310,002 reachable from 1 root.
    Its depth is 100,003, so no number of workers can mark it more than 3.10x as fast as one.

    Marking it as it is:
      workers    ticks     busy       idle  speedup  in use
            1  310,002  310,002          0    1.00x  100.0%
            4  124,995  310,002    189,978    2.48x   62.0%
           16  106,240  310,002  1,389,838    2.92x   18.2%

    Chains responsible for the 1,389,838 idle ticks of 16 workers:
      share  shape            length  made of         starts at  held by
      99.1%  linked list     100,000  Call            10         2 CallLog
       0.9%  narrow passage   10,000  Stage, Handler  200010     1 Dispatcher
      and 2 more chains, with 0.0% in all

    Where they are in your code:
      share  chains  objects  field
      99.1%       1  100,000  CallLog#1
       0.9%       3   10,033  Dispatcher#2

    Shortcut sets tried with 16 workers:
      links   ticks   gain
          1  56,245  1.89x
          2  39,582  2.68x

    Recommended: 2 shortcuts.
      steps bridged  from       to          field
             33,325  2 CallLog  33334 Call  CallLog#1
             66,663  2 CallLog  66672 Call  CallLog#1

    Predicted gains with the recommended shortcuts:
      workers  ticks before  ticks after     busy     idle   gain
            1       310,002      310,002  310,002        0  1.00x
            4       124,995       77,503  310,002       10  1.61x
           16       106,240       39,582  310,002  323,310  2.68x

Time is counted in *ticks*. In one tick, each worker scans one object, or is idle if none is waiting.
Here 16 workers are hardly faster than 4, and one list of calls causes 99.1% of their idle ticks. It
hangs from `CallLog#1`, which is the first reference of a `CallLog`. If the log also remembered the
calls that are 33,325 and 66,663 steps down, the mark would be 2.68 times as fast.

For your own program, take a dump with `jcmd PID GC.heap_dump FILE`, and spell your prefixes as the
report spells classes, as in `--mine com.acme.`. A dump's fields are shown by name. This example
blames `static CallCenter.audit`:

    $ java examples/CallCenter.java 100000 calls.hprof
    $ ./markers calls.hprof --mine CallCenter

Addresses change with every dump, but your code can remember every Nth object of a list. `--every N`
says what that would gain, in place of the search for the best links:

    $ ./markers calls.txt --workers 16 --mine Dispatcher,CallLog --every 25000 | tail -9
    Recommended: 3 shortcuts.
      steps bridged  from       to          field
             25,001  2 CallLog  25010 Call  CallLog#1
             50,001  2 CallLog  50010 Call  CallLog#1
             75,001  2 CallLog  75010 Call  CallLog#1

    Predicted gains with the recommended shortcuts:
      workers  ticks before  ticks after     busy     idle   gain
           16       106,240       31,246  310,002  189,934  3.40x

**Before you add links,** read the last table. The advice is for the largest number of workers, and
fewer may lose a great deal by it. Links also keep alive what a map later drops, even a weak map,
unless you remove them too.

## Reading the report
- **Ticks** are a model. The workers share one queue, oldest first, and an object of any size takes one
  tick. Caches, locks and the cost of keeping links up to date aren't simulated.
- **Depth** is how many objects lie on the way from a root to the farthest one.
- **A chain** is a *linked list* if it's a long run of objects of one class, each found through the one
  before, or a *narrow passage* if its classes are mixed. A list that's entered from both ends shows as
  two halves, and one with a few nodes of another class may show as many short chains.
- **A chain's field** is the last of yours on the mark's way to the chain, or else the first one in it.
  The object that has that field is the chain's *keeper*.
- **Soft references.** A `SoftReference` or a finalizer points to an object called its *referent*. A
  mark follows that reference, but the JVM may still drop the referent. All the other references that
  a mark follows are *ordinary*. The report says so if only a referent holds a listed chain.
- **Each link** starts at its chain's keeper, or without `--mine` at a root, as an array in a static
  field might. Its start already reaches its target by ordinary references. With `--mine`, a chain that
  has no keeper gets no links.
- **The recommended set** is the smallest that comes within 1% of the shortest mark that was tried.
  None is recommended if the heap already does. The search is a heuristic, so a better set may exist.

## Options and snapshots
| Option | Meaning | Default |
|-|-|-|
| `-w`, `--workers N,N...` | The numbers of workers to simulate. Chains and shortcuts are for the largest. | 1,2,4,8,16,32 |
| `-l`, `--links N` | The most shortcuts to propose, even with `--every` | 64 |
| `--min-chain N` | The fewest objects that count as a chain | 16 |
| `--mine PREFIX,PREFIX...` | Ties the chains and shortcuts to the classes whose names begin with these | |
| `--every N` | Skips the search, and tries a shortcut to every Nth object of each chain. N is from 1 to 1,000,000,000. | |

The command exits with 1 for a snapshot that's invalid or has no objects, 2 for a bad option or a file
that it can't read, and 3 if the report couldn't be written. An option is bad if it's given twice, and
`--mine` is bad if any of its prefixes names no object's class.

A snapshot is a JVM's HPROF dump or a text listing, in a file or on standard input (`-`). A listing has
a line for each object, in any order. Addresses are decimal or hex, of up to 64 bits.

    root 0x10            # root ADDRESS...
    0x10 CallLog 0x28    # ADDRESS CLASS REFERENCE...
    0x28 Call

Neither format has a checksum, and a listing has no end mark, so damage that leaves a snapshot well
formed may go unnoticed. [NOTES.md](NOTES.md) has the fine print on snapshots, the search and the options.

## What's proved, and what's only tested
The proofs begin once a snapshot has been read into a graph of objects and references, and end at the
ticks and links that are handed to the code that writes the report. They're about the heap as the
snapshot shows it, and say nothing of how your program changes it later.

These are proved of every run that gets as far as a report:
- The heap has at least one object.
- Each mark, with or without shortcuts, scans every reachable object once, and no other object.
- Its ticks, busy ticks and idle ticks are those of marking one tick at a time, for each number of
  workers that you asked for. The busy ticks equal the reachable objects, and busy and idle add up to
  the workers times the ticks. The depth is the ticks that it takes with a worker for every object.
- A set's ticks are those of the heap with just that set's links added.
- Each link ends at an object which its start already reaches by ordinary references. So no set changes
  what's reachable, or keeps alive what the JVM could have dropped, even if you drop some of the roots.
  Telling which of a dump's references are ordinary is only tested.
- Without `--mine`, each link starts at a root. With it, each starts at an object of yours, and the field
  beside it leads along the mark's way to its target. Telling which objects are yours, which references
  are fields and what they're called is only tested, and so is the table of fields.
- With `--every N`, one set at most is tried, and each of its links leads to an object that's a multiple
  of N steps past the first of its chain. Finding where chains begin and end is only tested.
- No set has more links than you allowed.
- A set is recommended only if it shortens the mark for the largest number of workers that you asked
  for. With fewer workers it may make the mark much longer, so read the last table.
- For that largest number, no set that's shown as tried beats the advice by more than 1%, and none that
  has fewer links than the recommended set comes within 1% of the shortest mark.

Two of those rules hold because they're checked on every run. Links are counted, and a set that's over
your limit is never tried. A link whose start isn't found to keep its target alive is dropped, and
without `--every`, so is the rest of its set.

It isn't proved that a run ends, how much time or memory it takes, or that it doesn't panic. Nor is it
proved that any set is proposed, or that it's a good one.

To check what the claims mean, read src/ideal.stet, which defines a mark one reference and one tick at a
time. Then read `Heap.targets_of`, `Heap.keeps`, `is_on_way`, `is_spaced`, and the claims on `analyze`
and `main`.

These are only tested, mostly by comparing them with slow, plain versions on generated heaps, and on a
real JVM's dumps:
- The options and snapshots are read correctly. A damaged snapshot is refused, and causes no crash or
  hang.
- The speedups, gains and percentages are worked out and printed correctly.
- The right chains are found, with the right shares of the blame, and those that only a referent holds
  are named.
- The search finds good links, and counts the steps that they bridge. Chains that can't have links
  don't stop others from getting theirs.
- With `--mine`, the table of fields is right, and each link starts at the keeper of its target's chain.
- With `--every`, no allowed target is missed, and the right reason is given if there's no set.
- `--mine` and `--every` leave the earlier parts of the report alone, and the report is the same on any
  number of cores.
- Generated heaps cause no panic, and millions of objects fit within limits on time and memory.

## Time and memory
The heap's graph takes about 8 bytes for each object and 4 for each reference, and analyzing it usually
takes 11 to 15 more for each object. The command uses all cores, unless `STET_CORES` allows fewer. These
figures are for four, and [COSTS.md](COSTS.md) has those for other heaps and options.

| A busy service, twelve million objects | Time | On one core | Peak memory |
|-|-|-|-|
| A JVM's dump of 576 MB, lists in address order | 0.33 s | 0.68 s | 298 MB |
| The same, lists scattered | 0.48 s | 0.95 s | 332 MB |
| A listing of 399 MB, lists in address order | 0.29 s | 0.66 s | 293 MB |
| The same, lists scattered | 0.59 s | 1.2 s | 318 MB |
| The same, lists scattered and lines not sorted by address | 0.37 s | 0.88 s | 307 MB |
