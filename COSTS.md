# Time and memory
This page says what each kind of heap and each option costs. README.md explains the words, and has the
figures for a typical heap, which it calls the busy service.

## Any heap
The heap's graph takes about 8 bytes for each object and 4 for each reference, and a dump's references
to classes take none. Analyzing it usually takes 11 to 15 more for each object, and up to about 28 if
most objects have several references to them. A root takes about 4 more, and a class about 35. Of the
file's own text, only the names of classes are kept, and while a dump is read, its classes' fields and
its table of strings, which takes about twice its size in the file.

## Far addresses
Addresses that are far apart take up to about 30 more bytes for each object, however many references
it has. Two million objects with 30 random references each take 308 MB, or 318 MB if every other one
is a trillion higher. Scattered over all 64 bits they take 345 MB, and about four times as long. An
address that a dump refers to and lacks may then cost as much as an object.

Snapshots are trusted. The hash tables have fixed keys, so addresses that were chosen to collide may be
slow: 200,000 of them take 22 s.

## Soft references
A dump's soft references take about 3 bits for each object. If the mark finds a long chain or a link's
target past a soft or finalizer referent, the heap is searched once for the roots that hold it. That
takes 4 more bytes for each object, and about a quarter more time. Choosing among those roots may take
as much again. So 1,000 threads that each softly hold a list of 6,000 take up to twice as long as if
they held them directly. Only if the choice would cost the advice over 1% is the heap searched again for
every 32 roots. Looking for side ways into long chains that can't have links may double the time.

## `--mine` and `--every`
With `--mine`, a dump's references take about 2 more bytes each, and a chain about 70. On the busy
service, with every class yours, that came to at most 9% more memory and about 40% more time,
from a file or a pipe. `slow/mine.py ./markers` measures it. If links are wanted in chains that the mark
finds past a soft or finalizer referent, the heap is searched once for every 32 of their keepers, with 4
more bytes for each object. If that rules some out, the search plans again, and may check others.

With `--every`, an object takes one more bit, and a chain that has targets 16 bytes. The busy service
takes about as long as with the search, or up to twice as long with 40,000 links. Links that are over
`--links` are only counted. Ten million that are allowed take 6 s and 4 GB. The searches for soft
references that are described above apply too, so with `--mine`, 20,000 keepers that are only softly
held take 14 s on two million objects.

## Cores
The command uses all cores, unless `STET_CORES` allows fewer. If shortcuts leave much of the heap
waiting in the queue at once, their sets are tried one at a time to save memory, which takes about as
long as on one core.

## Measurements
These, and README.md's figures for the busy service, were measured on four cores, with the file in the
page cache, on a shared machine that took up to twice as long when it was busy.
`slow/time_load.sh ./markers` makes the busy service's five snapshots and times them.

| Other listings, of ten million objects | Time | Peak memory |
|-|-|-|
| One array | 0.15 s | 257 MB |
| An array of 500,000 short lists | 0.23 s | 277 MB |
| One list | 0.35 s | 237 MB |
| One list, at random 64-bit addresses | 0.73 s | 382 MB |
| One doubly linked list, shuffled in memory | 1.1 s | 356 MB |
| Three random references each | 1.3 s | 386 MB |
| The same, behind a long passage | 3.0 s | 372 MB |
| A square grid | 1.8 s | 433 MB |

A pipe takes about a second for the busy service, and `--min-chain 2` takes 1.8 s and 490 MB.

`slow/memory.py ./markers` measures sixteen listings, and fails if one has grown. These are among them.
It also holds eight drawn heaps to 30 bytes for each object beyond the graph.

| Listings of four million objects | Peak memory |
|-|-|
| One list | 105 MB |
| No references, and every object a root | 114 MB |
| One list whose objects are all roots | 169 MB |
| Two tables of the same objects, behind lists | 157 MB |
| One list with a class for each object | 245 MB |
| Just one object, and a comment that is one word of 80 MB | under 20 MB |

## Which of these are tested
Tests read and analyze eight shapes of small listing under a limit for each object, and read dumps of
many classes under a limit for each byte. test/memory.sh holds the built program to a limit on a dump
with an array of 500 MB, and on the two tables, which needs a machine with four cores to mean much. It
also holds `--mine` to a third more, on a smaller busy service, and `--every 1` to a limit on a list of
four million. test/far_addresses.sh holds far addresses to 40 more bytes for each object, in listings
and dumps. The other figures for large heaps were measured by hand, and so were those for a dump's
objects and strings.
