# markers

Shows why more cores don't shorten a garbage collector's marking. It reads a heap snapshot, simulates
marking it with different numbers of workers, finds the linked lists and narrow passages that leave
them idle, and tests shortcut links across those.

Build it with `stet build -o markers`, and try a made-up call center:

    $ awk -v calls=100000 -f examples/call_center.awk | ./markers - --workers 1,4,16 --links 8
    The heap has 310,002 objects and 310,001 references, with 310,002 reachable from 1 root.
    Its depth is 100,003, so no number of workers can mark it more than 3.10x as fast as one.

    Marking it as it is:
      workers    ticks     busy       idle  speedup  in use
            1  310,002  310,002          0    1.00x  100.0%
            4  124,995  310,002    189,978    2.48x   62.0%
           16  106,240  310,002  1,389,838    2.92x   18.2%

    Chains responsible for the 1,389,838 idle ticks of 16 workers:
      share  shape            length  made of         starts at  held by
      99.1%  linked list     100,000  Call            10         2 CallLog
       0.9%  narrow passage   10,000  Stage, Handler  200010     1 Dispatcher
      and 2 more chains, with 0.0% in all

    Shortcut sets tried with 16 workers:
      links   ticks   gain
          1  56,249  1.89x
          2  39,586  2.68x
          4  26,250  4.05x
          8  19,377  5.48x

    Recommended: 8 shortcuts.
      steps bridged  from          to
             11,042  1 Dispatcher  11050 Call
             22,162  1 Dispatcher  22170 Call
             33,282  1 Dispatcher  33290 Call
             44,402  1 Dispatcher  44410 Call
             55,522  1 Dispatcher  55530 Call
             66,642  1 Dispatcher  66650 Call
             77,762  1 Dispatcher  77770 Call
             88,882  1 Dispatcher  88890 Call

    Predicted gains with the recommended shortcuts:
      workers  ticks before  ticks after     busy  idle   gain
            1       310,002      310,002  310,002     0  1.00x
            4       124,995       77,502  310,002     6  1.61x
           16       106,240       19,377  310,002    30  5.48x

To try a real JVM's heap, use `jcmd PID GC.heap_dump FILE` on your own program, or:

    java examples/CallCenter.java 100000 calls.hprof
    ./markers calls.hprof

| Option | Meaning | Default |
|-|-|-|
| `-w`, `--workers N,N...` | The numbers of workers to simulate. Chains and shortcuts are for the largest. | 1,2,4,8,16,32 |
| `-l`, `--links N` | The most shortcuts to propose | 64 |
| `--min-chain N` | The fewest objects that count as a chain | 16 |
| `--mine PREFIX,PREFIX...` | Ties the chains and shortcuts to the classes whose names begin with these | |
| `--every N` | Skips the search, and tries a shortcut to every Nth object of each chain. N is from 1 to 1,000,000,000. | |

It exits with 1 for a snapshot that's invalid or has no objects, 2 for a bad option or a file it can't
read, and 3 if the report couldn't be written. An option is bad if it's given twice, even with the same
value, and `--mine` is if any of its prefixes names no object's class. The message shows the first such
prefix in quotes. Prefixes may overlap, or name only unreachable objects.

## Snapshots
A snapshot is an HPROF dump or a text listing, in a file or on standard input (`-`). A listing has a
line for each object, in any order. Addresses are decimal or hex, of up to 64 bits.

    root 0x10            # root ADDRESS...
    0x10 CallLog 0x28    # ADDRESS CLASS REFERENCE...
    0x28 Call

No other format is read. Neither has a checksum, and a listing has no end mark, so damage that leaves a
snapshot well formed may go unnoticed. Snapshots are trusted: the hash tables have fixed keys, so
addresses that were chosen to collide may be slow. 200,000 of them take 22 s.

## Reading the report
- **Ticks.** Workers share one queue, oldest first. In a tick, each scans one object of any size, and
  what it discovers can be scanned from the next tick on. Busy and idle count each worker's ticks.
  A collector with a stack for each worker would take a somewhat different number of ticks.
  Caches, locks and the cost of keeping shortcuts up to date aren't simulated.
- **Depth** is how many objects lie on the way from a root to the farthest one.
- **Chains.** A linked list is a long run of objects of one class, each discovered through the one
  before. A narrow passage is such a run of mixed classes. A list that's entered from both ends shows
  as two halves, and a passage that's several objects wide may show as a chain for each strand. A list
  with a few nodes of another class may show as many short chains.
- **Soft references.** In a dump, a mark follows the referent of a `SoftReference`, a `FinalReference`
  or a subclass, but the JVM may drop what only those hold. Any other reference is *ordinary*. A line
  under the chains names each listed one whose first object no root reaches by ordinary references.
- **Shortcuts** lead into a chain from a root that already reaches it by ordinary references, as an
  array in a static field might, or with `--mine` from the chain's keeper. "Steps bridged" says how
  far down each leads. The search tries sets for `--links`, half of that, a quarter and so on, and the best of
  each size is shown. The smallest that comes within 1% of the shortest mark is recommended, or none if
  the heap already does. The search is a heuristic, so a better set may exist. It may cut a chain into
  pieces shorter than `--min-chain`.
- **Before you add links,** read the last table: fewer workers may lose a great deal by the advice. And
  links keep what a map later drops, a weak map included, unless you remove them too.
- **Chains that can't have links** may still be marked sooner, as a list of views is if each call in
  another list softly caches one. So the search also tries sets that take such a chain to be covered.
  It doesn't plan for a part of that chain which nothing else refers to.
- **Wide passages.** Where the strands of a passage refer to one another all along it, links into one
  strand are tried too. Take 1,000 rows or more of 2 to 16 objects, each referring to the one below it
  and the next in its row. With `--links` from 1 to 16, the advised mark is at most 10% longer than
  with those links spaced evenly down a strand.

## Your own code
With `--mine`, the report says which of your fields the chains hang from, and every shortcut starts at
an object of yours. Up to the end of the chains' section, it's the same as without.

    $ awk -v calls=100000 -f examples/call_center.awk | ./markers - -w 16 -l 2 --mine Dispatcher,CallLog
    ...
    Where they are in your code:
      share  chains  objects  field
      99.1%       1  100,000  CallLog#1
       0.9%       3   10,033  Dispatcher#2
    ...
    Recommended: 2 shortcuts.
      steps bridged  from       to          field
             33,325  2 CallLog  33334 Call  CallLog#1
             66,663  2 CallLog  66672 Call  CallLog#1

- **Your objects** are those whose class's name begins with a prefix and doesn't end in `[]`, and a
  dump's objects for those classes. Spell it as the report does, as in `com.acme.`.
- **Fields.** In a dump, an instance's is named after its own class even if it's inherited, as in
  `com.acme.Desk.history`, and a class's is `static com.acme.Registry.audit`. References to a class, a
  superclass, a loader and the like aren't fields, nor are statics whose names begin with `<`. In a
  listing, `Desk#2` is the second reference on a Desk's line. Of several fields that lead from one
  object to another, the first counts.
- **A chain's field** is on the way by which the mark, without links, gets from a root to the chain's
  last object. It's the last of yours before the chain's first object, or else the first one after.
  The object that has it is the chain's *keeper*.
- **The table** adds up every chain that causes idle ticks, by its field's name. Those with none share
  the row `(not in your code)`. Rows are in order of their printed shares and then of their names. Ten
  at most are shown, and none with under a thousandth of the largest share. The rest are summed up.
- **Shortcuts** lead from a keeper to one of its chain's objects further along the way, which it
  already reaches by ordinary references. Each is followed when its keeper is scanned, after the
  keeper's own references, and its steps count from there. A chain with no keeper gets none, while a
  keeper that's only softly held may have some.
- **The search** tries the sets that it would without `--mine`, from their keepers, if that's allowed.
  It also plans around the chains that can't have links. It takes a keeper inside another chain to be
  reached as early as links could make it, so keepers far down one another's chains may get a set that's
  well short of the best.

## Your own spacing
Addresses change with every dump, but your code can remember every Nth node. `--every N` says what that
would gain. It tries just that set, which is judged and reported like any other. The report is the same
as without it until the part on shortcuts, and nothing above about how good the search is applies.

    $ awk -v calls=100000 -f examples/call_center.awk | ./markers - -w 16 --every 25000
    ...
    Recommended: 3 shortcuts.
      steps bridged  from          to
             25,002  1 Dispatcher  25010 Call
             50,002  1 Dispatcher  50010 Call
             75,002  1 Dispatcher  75010 Call

- **The targets** are N steps past a chain's first object, then 2N and so on, within that chain. Every
  chain counts, even one that isn't listed or causes no idle ticks.
- **Each link starts** at a root that reaches its target by ordinary references, or with `--mine` at its
  chain's keeper. A target that may not have a link is passed over, such as one that's only softly held,
  or one that its keeper's field already refers to. Links are listed and followed in the order in which
  the mark without them finds their targets.
- **`--links` still applies,** so raise it if the set has more than 64.

If the set isn't tried, the exit code is still 0, and the last line says why:

    No shortcuts are recommended: no chain is long enough for that spacing.
    No shortcuts are recommended: no object at that spacing may have a link.
    No shortcuts are recommended: that spacing takes 108 links, but --links allows 64.

That count begins "at least" if it stopped early, which it only does with `--mine`, where over 32 keepers'
targets are found past soft or finalizer referents.

## Time and memory
The heap's graph takes about 8 bytes for each object and 4 for each reference, and a dump's references
to classes take none. Analyzing it usually takes 11 to 15 more for each object, and up to about 28 if
most objects have several references to them. A root takes about 4 more, and a class about 35. Of the
file's own text, only the names of classes are kept, and while a dump is read, its classes' fields and
its table of strings, which takes about twice its size in the file.

Addresses that are far apart take up to about 30 more bytes for each object, however many references
it has. Two million objects with 30 random references each take 308 MB, or 318 MB if every other one
is a trillion higher. Scattered over all 64 bits they take 345 MB, and about four times as long. An
address that a dump refers to and lacks may then cost as much as an object.

A dump's soft references take about 3 bits for each object. If the mark finds a long chain or a link's
target past a soft or finalizer referent, the heap is searched once for the roots that hold it. That
takes 4 more bytes for each object, and about a quarter more time. Choosing among those roots may take
as much again. So 1,000 threads that each softly hold a list of 6,000 take up to twice as long as if
they held them directly. Only if the choice would cost the advice over 1% is the heap searched again for
every 32 roots. Looking for side ways into long chains that can't have links may double the time.

With `--mine`, a dump's references take about 2 more bytes each, and a chain about 70. On the busy
service below, with every class yours, that came to at most 9% more memory and about 40% more time,
from a file or a pipe. `slow/mine.py ./markers` measures it. If links are wanted in chains that the mark
finds past a soft or finalizer referent, the heap is searched once for every 32 of their keepers, with 4
more bytes for each object. If that rules some out, the search plans again, and may check others.

With `--every`, an object takes one more bit, and a chain that has targets 16 bytes. The busy service
takes about as long as with the search, or up to twice as long with 40,000 links. Links that are over
`--links` are only counted. Ten million that are allowed take 6 s and 4 GB. The searches for soft
references that are described above apply too, so with `--mine`, 20,000 keepers that are only softly
held take 14 s on two million objects.

It uses all cores, unless `STET_CORES` allows fewer, and the report is the same on any number. If
shortcuts leave much of the heap waiting in the queue at once, their sets are tried one at a time to
save memory, which takes about as long as on one core.

These were measured on four cores, with the file in the page cache, on a shared machine that took up to
twice as long when it was busy. `slow/time_load.sh ./markers` makes the first five and
times them.

| A busy service, twelve million objects | Time | On one core | Peak memory |
|-|-|-|-|
| A JVM's dump of 576 MB, lists in address order | 0.33 s | 0.68 s | 298 MB |
| The same, lists scattered | 0.48 s | 0.95 s | 332 MB |
| A listing of 399 MB, lists in address order | 0.29 s | 0.66 s | 293 MB |
| The same, lists scattered | 0.59 s | 1.2 s | 318 MB |
| The same, lists scattered and lines not sorted by address | 0.37 s | 0.88 s | 307 MB |

| Other listings, of ten million objects | Time | Peak memory |
|-|-|-|
| One array | 0.15 s | 257 MB |
| An array of 500,000 short lists | 0.23 s | 277 MB |
| One list | 0.35 s | 237 MB |
| One list, at random 64-bit addresses | 0.73 s | 382 MB |
| One doubly linked list, shuffled in memory | 1.1 s | 356 MB |
| Three random references each | 1.3 s | 386 MB |
| The same, behind a long passage | 3.0 s | 372 MB |
| A square grid | 1.8 s | 433 MB |

A pipe takes about a second for the busy service, and `--min-chain 2` takes 1.8 s and 490 MB.

`slow/memory.py ./markers` measures sixteen listings, and fails if one has grown. These are among them.
It also holds eight drawn heaps to 30 bytes for each object beyond the graph.

| Listings of four million objects | Peak memory |
|-|-|
| One list | 105 MB |
| No references, and every object a root | 114 MB |
| One list whose objects are all roots | 169 MB |
| Two tables of the same objects, behind lists | 157 MB |
| One list with a class for each object | 245 MB |
| Just one object, and a comment that is one word of 80 MB | under 20 MB |

## What's proved, and what isn't
The proofs begin once a snapshot has been read into a graph of objects and references, and end at the
ticks and links that are handed to the code that writes the report. They're about the heap as the
snapshot shows it, and say nothing of how your program changes it later.

Proved, of every run that gets as far as a report:
- The heap has at least one object.
- Each mark, with or without shortcuts, scans every reachable object once, and no other object.
- Its ticks, busy ticks and idle ticks are those of marking one tick at a time, for each number of
  workers that you asked for. The busy ticks equal the reachable objects, and busy and idle add up to
  the workers times the ticks. The depth is the ticks that it takes with a worker for every object.
- A set's ticks are those of the heap with just that set's links added.
- Each link ends at an object which its start already reaches by ordinary references. So no set changes
  what's reachable, or keeps alive what the JVM could have dropped, even if you drop some of the roots.
  Telling which of a dump's references are ordinary is only tested.
- Without `--mine`, each link starts at a root. With it, each starts at an object of yours, and the field
  beside it leads along the mark's way to its target. Telling which objects are yours, which references
  are fields and what they're called is only tested, and so is the table of fields.
- With `--every N`, one set at most is tried, and each of its links leads to an object that's a multiple
  of N steps past the first of its chain. Finding where chains begin and end is only tested.
- No set has more links than you allowed.
- A set is recommended only if it shortens the mark for the largest number of workers that you asked
  for. With fewer workers it may make the mark much longer, so read the last table.
- For that largest number, no set that's shown as tried beats the advice by more than 1%, and none that
  has fewer links than the recommended set comes within 1% of the shortest mark.

Two of those rules hold because they're checked on every run. Links are counted, and a set that's over
your limit is never tried. A link whose start isn't found to keep its target alive is dropped, and
without `--every`, so is the rest of its set.

It isn't proved that a run ends, how much time or memory it takes, or that it doesn't panic. Nor is it
proved that any set is proposed, or that it's a good one.

To check what the claims mean, read src/ideal.stet, which defines a mark one reference and one tick at a
time. Then read `Heap.targets_of`, `Heap.keeps`, `is_on_way`, `is_spaced`, and the claims on `analyze`
and `main`.

Only tested:
- Reading the options, and reading snapshots into the graph, including damaged ones and a real JVM's.
  The quick readers are compared with plain ones. That a damaged snapshot is refused, and causes no
  crash or hang, is only tested too. Damage that leaves it well formed, such as one address changed
  into another, isn't noticed.
- Working out the speedups, gains and percentages, and writing the report as text. On generated heaps,
  the printed links and ticks are compared with a plain simulation that steps every worker, and shares
  nothing with the proofs.
- Splitting the long paths into chains and sharing out the blame, where the shortcuts go and how many
  steps they bridge, against plain versions.
- Which chains are held only by soft or finalizer references, and that the others still get their
  links, on drawn dumps and a real JVM's. On the drawn ones, the advice has to come within 1% of each
  harmless set that a plain search finds. Drawn lists that softly cache others have to come within 10%
  of evenly spaced links, plus a tick for each object in a row that isn't cached.
- With `--mine`: the table of fields, that each link starts at the keeper of its target's chain, its
  steps, and that the report is the same up to the chains. These are compared with a plain version on
  drawn listings and dumps, where the advice also has to come within 1% of the links that are advised
  without `--mine`, once those start at their keepers. Drawn lists have to get their links beside and
  behind chains that can't have any, and one among soft lists has to come within 1% of its best single
  link. Five of a real JVM's dumps are tried too.
- With `--every`: that no allowed target is missed, the links' order, starts and steps, the reason if
  there's no set, and that the report is the same until the shortcuts. These are compared with a plain
  version on drawn listings and dumps, with and without `--mine`. Two of a real JVM's dumps are tried too.
- The 10% for wide passages, on drawn ones of about 1,000 rows and three longer ones.
- That generated heaps are analyzed without a panic.
- That the report is the same on one core as on several.
- That it copes with millions of objects, and with thousands of threads that hold lists softly.
- Memory, by reading and analyzing eight shapes of small listing under a limit for each object, and
  by reading dumps of many classes under a limit for each byte. test/memory.sh holds the built
  program to a limit on a dump with an array of 500 MB, and on the two tables, which needs a machine
  with four cores to mean much. It also holds `--mine` to a third more, on a smaller busy service, and
  `--every 1` to a limit on a list of four million. test/far_addresses.sh holds far addresses to 40
  more bytes for each object, in listings and dumps. The other figures for large heaps were measured by
  hand, and so were those for a dump's objects and strings.
