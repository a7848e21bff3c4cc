# Notes

There are no open questions about the spec. README.md explains the words that are used here.

## Rules that must always hold
1. Shortcuts never change which objects are reachable, and no link or set of links keeps alive anything
   that the JVM could have dropped without it. So a link's start already reaches its target without the
   referent of a soft or finalizer reference.
2. Every reachable object is scanned exactly once in each simulation, and no other object is.
3. Busy and idle ticks add up to the workers times the length of the mark.
4. A shortcut set is recommended only if rerunning the simulation shows a shorter mark.
5. I'm never given more links than I allowed, even with `--every`.
6. Millions of objects take little memory beyond the heap's own graph, whatever its shape and
   wherever they lie. Far addresses may cost a little for each object, but not for each reference.
7. A snapshot whose damage shows is refused with a reason. No damage crashes or hangs the command.
8. Chains that can't have links don't stop others from getting theirs.
9. Without `--mine` or `--every`, if a search that's blind to referents and to a wide passage's strands
   would advise only links that keep rule 1, the advised mark is at most 1% longer than with those. This
   outranks speed.
10. With `--mine` but not `--every`, if the links that are advised without `--mine` are all allowed once
    they start at their keepers, the advised mark is at most 1% longer than with those.
11. With `--mine`, every link starts at an object of mine: the keeper of the chain that its target is in.
12. Every field shown really lies on the way to its chains' last objects.
13. With `--every N`, each link leads to an object that's a multiple of N steps past the first of its
    chain.
14. `--mine` and `--every` change only their own parts of the report: `--mine` what comes after the
    chains' section, and `--every` the part on shortcuts.
15. A busy service's snapshot takes about the time and memory that README.md gives. With `--mine` it
    takes at most a third more memory and twice the time, from a file or a pipe, even if every class is
    mine.
16. No option or prefix that I give is dropped without a word.

## Other rules that a user would notice
### Options
- An option that's given twice is refused even if it has the same value.
- The message for `--mine` shows, in quotes, the first prefix that names no object's class. Prefixes may
  overlap, or name only unreachable objects.

### Snapshots
- A reference to a missing object is an error in a listing. In an HPROF dump, where it's normal, it's
  left out and counted. Two objects at one address are an error in both.
- A snapshot is refused for having no objects only if nothing else is wrong with it. One with objects
  but no roots gets a report, which says that there's nothing to mark. It has no part on shortcuts, even
  with `--every`.
- In a dump, an instance or an array of objects also refers to its class. The referent of a weak or
  phantom reference isn't followed. That of a `SoftReference`, a `FinalReference` or a subclass is.
- What a dump has no reference to counts as garbage, even if the JVM keeps it alive, as it does the
  value of a `ClassValue`.
- A dump has to give a class before its instances, as HotSpot does. Android's dumps aren't read, and a
  compressed one has to be piped through `zcat`.
- A dump is refused if it has a record that HPROF doesn't define, or if a string, a stack trace or the
  like comes between its heap's segments. Either may be a damaged segment.
- In a listing, an address can have any number of leading zeros, and a class's name can be of any
  length. A name is kept whole, so a very long one takes several times its size in memory.
- A snapshot can have just under 2^32 objects, and as many references.

### Marks and chains
- Roots are discovered before the first tick, and a root that's given twice counts once.
- A scan follows an object's references in the snapshot's order, and then its shortcuts. What it
  discovers can be scanned from the next tick on. Busy and idle count each worker's ticks. A collector
  with a stack for each worker would take a somewhat different number of ticks.
- A passage that's several objects wide may show as a chain for each of its *strands*.
- A tick's idle workers are blamed on the long paths being marked in it, in proportion to their
  lengths. A tick with no long path is blamed on nothing, so the shares can add up to under 100%.
- The ten worst chains are listed, apart from any with under a thousandth of the worst one's share.
  The rest are summed up in a line.
- A listed chain is said to be held only softly if no root reaches its first object by ordinary references.
- The report shows the first 1,000 bytes of a class's or a field's name, and then "..." if there's more.
- Addresses are printed in hex if the snapshot has any in hex, and otherwise in decimal.
- Each path of 16 objects or more takes about 100 bytes, and so does each shorter one that `--min-chain`
  lets count as a chain.

### Shortcuts
- The search tries sets for `--links`, half of that, a quarter and so on, and shows the best of each size.
- A chain that causes no idle ticks may get links.
- The search may cut a chain into pieces shorter than `--min-chain`, and so may `--every`.
- A link may lead to a reference object itself, if ordinary references hold that.
- Without `--mine`, a link starts at the root that the mark finds its target from. If that's past a soft
  or finalizer referent, it may start at any root that reaches the target by ordinary references. Its
  steps are the mark's either way.
- Without `--mine`, lists that many threads hold softly take at most five times as long as if they held
  them directly. The exception is where the choice of roots would break rule 9: then the heap is swept
  once for every 32 roots, however long that takes.
- A chain that can't have links may still be marked sooner, as a list of views is if each call in
  another list softly caches one. So the search also tries sets that take such a chain to be covered.
  Such lists of calls come within 10% of evenly spaced links, plus a tick for each view in a row that
  nothing else refers to, since the search doesn't plan for those.
- Where the strands of a passage refer to one another all along it, links into one strand are tried too.
  Take 1,000 rows or more of 2 to 16 objects, each referring to the one below it and the next in its
  row. With `--links` from 1 to 16, the advised mark is at most 10% longer than with those links spaced
  evenly down a strand.
- Strands are only looked for among the 256 longest paths, of 128 objects or more, and only where a
  passage has fewer of them than there are workers.
- Each proposed link takes a few hundred bytes, which only matters if `--links` is in the millions.

### `--mine`
- My objects are those whose class's name begins with a prefix and doesn't end in `[]`, and a dump's
  objects for those classes.
- A prefix that only names arrays is refused. One that names a dump's object for a class isn't, even if
  that class has no instances.
- A prefix is compared with the whole of a class's name, even one that the report cuts short. The word
  "class" before the name of a dump's object for a class is no part of it.
- In a dump, an instance's field is named after the instance's own class even if it's inherited, as in
  `com.acme.Desk.history`, and a class's is `static com.acme.Registry.audit`. In a listing, `Desk#2` is
  the second reference on a Desk's line.
- References to a class, a superclass, a loader and the like aren't fields, nor are statics whose names
  begin with `<`. Of several fields that lead from one object to another, the first counts.
- A static field whose name the dump hasn't given by then isn't a field of mine. The dump isn't refused.
- The way to a chain is the one by which the mark, without links, gets from a root to its last object. A
  field lies on it if it leads to the next object, even where the mark steps there by another reference.
- The referent of a soft or finalizer reference is a field, if that reference object is mine.
- The table of fields adds up every chain that causes idle ticks, by its field's name. Those with none
  share the row `(not in your code)`. Rows are in order of their printed shares and then of their names.
  Ten at most are shown, and none with under a thousandth of the largest share. The rest are summed up.
- A link leads to an object further along the way than its keeper, and its steps count from the keeper.
  A keeper that's only softly held may have links.
- No link leads to the object that its keeper's field already refers to, even with `--every`.
- The search takes a keeper inside another chain to be reached as early as links could make it. So
  keepers far down one another's chains may get a set that's well short of the best.

### `--every`
- The targets are N steps past a chain's first object, then 2N and so on, within that chain. Every chain
  counts, even one that isn't listed or causes no idle ticks.
- Its one set is judged and reported like any other, but nothing here on how good the search is applies.
- A target that may not have a link is passed over, and doesn't count against `--links`. The others stay
  where they are, since steps count from the chain's first object and not its keeper.
- Links are listed and followed in the order in which the mark without them finds their targets.
- Without `--mine`, a target that its root already refers to still gets a link.
- A set that has more links than `--links` isn't tried or cut short. If no set is tried, the exit code is
  still 0, and the last line says why: no chain is long enough, no object at that spacing may have a
  link, or the spacing takes so many links.
- That count begins "at least" if it stopped early, which it only does with `--mine`, where over 32
  keepers' targets are found past soft or finalizer referents.
