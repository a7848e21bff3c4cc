# Reviews

## 2027-01-09, after `--every`
Two bugs, one of time and one of memory. I saw no wrong number, harmful link or panic.

### Bug 1: minutes of work when many threads cache a list softly
Each of 1,000 threads has a soft reference to its session, and a static map holds the sessions too.

    import java.lang.ref.SoftReference;
    import java.util.*;
    import java.util.concurrent.*;

    public class Sessions {
        static class Event { Event previous; }
        static class Session { Event last; }
        static final ThreadLocal<Object> cached = new ThreadLocal<>();
        static final Map<Integer, Session> all = new ConcurrentHashMap<>();
        static final Map<Integer, String> data = new HashMap<>();

        static void fill(int id) {
            Session s = new Session();
            for (int k = 0; k < 6000; k++) { Event e = new Event(); e.previous = s.last; s.last = e; }
            all.put(id, s);
            cached.set(new SoftReference<>(s));
        }

        public static void main(String[] args) throws Exception {
            for (int i = 0; i < 1000000; i++) data.put(i, "v" + i);
            CountDownLatch up = new CountDownLatch(1000);
            for (int i = 0; i < 1000; i++) {
                int id = i;
                Thread t = new Thread(() -> { fill(id); up.countDown(); new Semaphore(0).acquireUninterruptibly(); });
                t.setDaemon(true);
                t.start();
            }
            up.await();
            java.lang.management.ManagementFactory
                .getPlatformMXBean(com.sun.management.HotSpotDiagnosticMXBean.class).dumpHeap(args[0], true);
        }
    }

    javac Sessions.java && java Sessions sessions.hprof    # ten million objects
    ./markers sessions.hprof --every 5000 -l 1000

- **Right:** a few seconds. The spec asks for millions of objects, this is the ticket's own spacing, and
  the report tells the user to raise `-l`. With `cached.set(s)` instead, the same run takes 1.4 s.
  README.md says that a search "may be repeated for each root", but the only cost it gives is "about a
  quarter more time".
- **Seen:** 161 s and 245 s on two such dumps, with nothing printed meanwhile. On the first, `-l 2000`
  without `--every` takes 152 s, and no options 0.9 s. With 250 threads, it's 22 s against 0.3 s.

### Bug 2: twice the memory when addresses are far apart

    awk -v gap=1e12 'function at(i) { return sprintf("%.0f", 16 * i + i % 2 * gap) }
      BEGIN { n = 2000000; print "root 0"
        for (i = 0; i < n; i++) { s = at(i) " Node"
          for (k = 0; k < 30; k++) s = s " " at(int(rand() * n)); print s } }' > far.txt
    command time -f %M ./markers far.txt

- **Right:** about 310 MB, which is what the same graph takes with `gap=0`. By README.md, the graph is
  256 MB, and the rest is "up to about 28" bytes for each object. Rule 6 promises little memory beyond
  the graph, "whatever its shape".
- **Seen:** 586 MB, or 165 bytes for each object beyond the graph. It grows with the references: about 40
  bytes with three each, and 70 with ten. A real JVM's dump does it too. Two million arrays of 30 random
  references to one another, with a `System.gc()` halfway through making them, take 325 MB if dumped
  with their garbage under `-XX:+UseParallelGC -Xmx8g`, and 578 MB under `-Xmx64g`.

### For the owner to decide
README.md or NOTES.md allows each of these, but they could hurt a user.

1. **Should a list with a few nodes of a subclass be one chain?** Take a list of a million `Call`s under
   a `Log`, where every 50th is an `UrgentCall`. It shows as 20,000 lists of 49, each with a share of
   0.0%. The search gains 32x, but `--every 5000` says "no chain is long enough for that spacing".
   `--mine Log,Call,Urgent` blames `UrgentCall#1` and recommends nothing, though `--mine Log` alone
   gains 32x. A real JVM's dump does the same.
2. **Should a set be recommended if it's much slower with fewer workers?** NOTES.md speaks of "a tick or
   two". Take a list of 100,000 under a `Desk`, and one of 90,000 from another root. `--mine Desk
   --every 5000` recommends a set that gains 1.11x with 32 workers, but takes 2 workers from 100,001
   ticks to 137,500. Only the last table shows that.
3. **Should the report warn when most of a dump is unreachable?** A list of a million that a `ClassValue`
   holds counts as garbage, even in a dump of live objects. The report says "No long chain causes idle
   ticks". The only sign is "24,462 reachable" of 1,024,754.
4. **Should a listing that ends in mid-line be refused?** If its last line, `0 Desk 1`, is cut to
   `0 Desk`, the list under it is lost, and the exit code is 0.
5. **Is the time for `--mine` with soft references acceptable?** On bug 1's dump, `--mine Sessions
   --every 5000 -l 1000` takes 12.5 s. By README.md, that grows in step with the keepers.
6. **Should `--links` limit `--every` by default?** This is NOTES.md's first question. The ticket's
   `--every 5000` isn't tried on the call center with a million calls, since it takes 218 links.
7. **Should a heap with no roots get the line "No shortcuts are recommended:"?** The ticket says
   "whenever nothing is recommended", and NOTES.md makes an exception.
8. **Are snapshots always trusted?** 100,000 addresses that were chosen to collide take 6 s.

### What held
- 12,000 drawn listings and dumps, against a model written for this review: the advised ticks, links'
  starts, steps and fields, `--every`'s targets and reasons, and rules 8, 11, 13, 14, 16 and 17. It
  didn't check the chains' shares or rule 9.
- 4,000 wide passages. The worst advice was 2% behind evenly spaced links.
- Java 17's dumps under five collectors, with garbage and without, through `zcat`, and one from `jhsdb`.
- 6,000 cut or damaged dumps, from a file and a pipe. Every cut one was refused, and none crashed or hung.
- Options at their limits, a file that shrinks while it's read, a symbolic link, standard input that's
  partly read or closed, a listing given twice, a report as input, a full disk, and one core against four.

## 2027-01-09, again, where that review didn't look
Two bugs that break rule 15, and a small one that breaks another line of NOTES.md. The two bugs above
are still open, since no code has changed. I saw no wrong number or panic. Bugs 3 and 4 use this program:

    import java.lang.ref.SoftReference;

    public class Cached {
        static class Call { Call previous; Object view; }
        static class View { View previous; }
        static class Event { Event previous; Object rest; }
        static class Desk { Object log; Desk(Object log) { this.log = log; } }
        static Object kept;

        static Object views() {
            Call call = null;
            View view = null;
            for (int i = 0; i < 200000; i++) {
                View v = new View(); v.previous = view; view = v;
                Call c = new Call(); c.previous = call; call = c;
                c.view = new SoftReference<>(v);
            }
            return call;
        }

        static Object events(int count, Object rest) {
            Event last = new Event();
            last.rest = rest;
            for (int i = 1; i < count; i++) { Event e = new Event(); e.previous = last; last = e; }
            return last;
        }

        static Object desks() {
            Desk archive = new Desk(new SoftReference<>(events(200000, null)));
            return new SoftReference<>(new Desk(events(90000, archive)));
        }

        public static void main(String[] args) throws Exception {
            kept = args[0].equals("views") ? views() : desks();
            java.lang.management.ManagementFactory
                .getPlatformMXBean(com.sun.management.HotSpotDiagnosticMXBean.class).dumpHeap(args[1], true);
        }
    }

### Bug 3: a softly held list stops an ordinary one from getting any links
A static field holds a list of 200,000 calls. Each softly caches a view, which refers to the view before.

    javac Cached.java && java Cached views views.hprof
    ./markers views.hprof

- **Right:** links into the calls, for a gain of about 10x. Rule 15 says that chains that can't have links
  don't stop others from getting theirs. The links are allowed and within the budget: `--every 5000`
  recommends 39 from a root, and gains 10.29x. The search gains as much with `--mine Cached`, or if an
  ordinary object takes each `SoftReference`'s place.
- **Seen:** "No shortcuts are recommended: no set was found that makes the heap shallower." No set is
  tried, even with `-l 100000`, so the mark stays at about 200,750 ticks where 19,500 would do.

### Bug 4: with `--mine` and few links, a soft list stops the list above it from getting one
A softly held desk has a list of 90,000. That ends at another desk, which softly holds a list of 200,000.

    java Cached desks desks.hprof
    ./markers desks.hprof --mine Cached -l 2

- **Right:** one link from the first desk to the end of its own list, which gains 1.45x. That's rule 15
  again, and a keeper that's only softly held may have links. With `-l 3`, just that one link is
  recommended. If the second list has only 10 objects, the first gets its two links.
- **Seen:** "No shortcuts are recommended: no set was found that makes the heap shallower", and the same
  with `-l 1`.

### Bug 5: the search cuts chains into pieces shorter than `--min-chain`
A list has 20 sessions, and each has a list of 999 events.

    awk 'BEGIN { print "root 0"
      for (i = 0; i < 20000; i++) print i, (i % 1000 ? "Event" : "Session"),
        (i % 1000 < 999 ? i + 1 : ""), (i % 1000 == 0 && i < 19000 ? i + 1000 : "") }' | ./markers -

- **Right:** no piece under 16 objects, but for the one at a chain's start. NOTES.md says "never".
- **Seen:** six of the 26 recommended links lead to every third session, from 2000 to 17000. The ticks
  are right, so this only hurts someone who raises `--min-chain` to keep links apart.

### More for the owner to decide
9. **Should links be advised into what the JDK's own code is about to drop?** Rule 8 only looks at
   referents. A list of 200,000 that's the value of a `WeakHashMap` entry whose key has died gets 32
   links, for 28.59x, and no warning. Those would keep it alive once the map had dropped it. And after
   200,000 objects with `finalize` methods have died, 8 links into their `Finalizer`s are recommended.
10. **Should a keeper get links past its own soft reference?** Two `Session`s each cache a list of
    100,000 softly, and a static map holds the lists too. `--mine` recommends links from the sessions,
    beside the field `cached`. They're allowed only because a session reaches the map through its class's
    loader. If the map then drops a list, the links keep it, and the report gives no hint of that.
11. **Should a prefix that names nothing be refused, even if another names something?** On the call center,
    `--mine CallLog,Handler` gains 10.64x. With a space, `--mine "Handler, CallLog"` recommends nothing,
    and exits with 0. So does `--mine CallLog --mine Handler`, where the first is dropped without a word.
12. **Should the search say when it wasn't allowed any link?** With `-l 0`, or with `--mine` where no
    chain has a keeper, it says "no set was found that makes the heap shallower". That reads as if links
    wouldn't help. `--every` gives the real reason in both cases.

### What held this time
- 5,800 drawn listings against a model of my own: the chains' shares, shapes, order and holders, and the
  rows of the table of fields.
- Rule 9, as near as can be seen from outside. On 2,196 drawn dumps, the advice was within 1% of the
  harmless advice for the same graph as a listing, which has no referents.
- The search against `--every` with the same budget. It was over a quarter slower on 17 of 2,500 drawn
  listings, 16 of them with `--mine`. On 10 of 4,000 drawn dumps it recommended nothing where a spacing
  gained over 1.15x, mostly with `-l 1`. README.md calls the search a heuristic, so I count none of those.
- 3,000 wide passages, with rows that don't wrap, references in the other order, records and side lists.
  The worst advice was 1.4% behind evenly spaced links.
- Java 17's dumps of seven kinds of collection, skip lists, futures, cleaners and finalizers. From a file
  and a pipe, a dump of 7.5 GB with an array of 4 GB, one with 70,000 class loaders, and one with 80
  million objects, which was also read in segments of 1 GB. A pipe that trickles gave the same report.
- Twelve shapes of three million objects, each under eight sets of options, such as 128 numbers of
  workers or the most links. The slowest took 2.7 s.
