# Reviews

## 2027-01-09, after `--every`
Two bugs, one of time and one of memory. I saw no wrong number, harmful link or panic.

### Bug 1: minutes of work when many threads cache a list softly
Each of 1,000 threads has a soft reference to its session, and a static map holds the sessions too.

    import java.lang.ref.SoftReference;
    import java.util.*;
    import java.util.concurrent.*;

    public class Sessions {
        static class Event { Event previous; }
        static class Session { Event last; }
        static final ThreadLocal<Object> cached = new ThreadLocal<>();
        static final Map<Integer, Session> all = new ConcurrentHashMap<>();
        static final Map<Integer, String> data = new HashMap<>();

        static void fill(int id) {
            Session s = new Session();
            for (int k = 0; k < 6000; k++) { Event e = new Event(); e.previous = s.last; s.last = e; }
            all.put(id, s);
            cached.set(new SoftReference<>(s));
        }

        public static void main(String[] args) throws Exception {
            for (int i = 0; i < 1000000; i++) data.put(i, "v" + i);
            CountDownLatch up = new CountDownLatch(1000);
            for (int i = 0; i < 1000; i++) {
                int id = i;
                Thread t = new Thread(() -> { fill(id); up.countDown(); new Semaphore(0).acquireUninterruptibly(); });
                t.setDaemon(true);
                t.start();
            }
            up.await();
            java.lang.management.ManagementFactory
                .getPlatformMXBean(com.sun.management.HotSpotDiagnosticMXBean.class).dumpHeap(args[0], true);
        }
    }

    javac Sessions.java && java Sessions sessions.hprof    # ten million objects
    ./markers sessions.hprof --every 5000 -l 1000

- **Right:** a few seconds. The spec asks for millions of objects, this is the ticket's own spacing, and
  the report tells the user to raise `-l`. With `cached.set(s)` instead, the same run takes 1.4 s.
  README.md says that a search "may be repeated for each root", but the only cost it gives is "about a
  quarter more time".
- **Seen:** 161 s and 245 s on two such dumps, with nothing printed meanwhile. On the first, `-l 2000`
  without `--every` takes 152 s, and no options 0.9 s. With 250 threads, it's 22 s against 0.3 s.

### Bug 2: twice the memory when addresses are far apart

    awk -v gap=1e12 'function at(i) { return sprintf("%.0f", 16 * i + i % 2 * gap) }
      BEGIN { n = 2000000; print "root 0"
        for (i = 0; i < n; i++) { s = at(i) " Node"
          for (k = 0; k < 30; k++) s = s " " at(int(rand() * n)); print s } }' > far.txt
    command time -f %M ./markers far.txt

- **Right:** about 310 MB, which is what the same graph takes with `gap=0`. By README.md, the graph is
  256 MB, and the rest is "up to about 28" bytes for each object. Rule 6 promises little memory beyond
  the graph, "whatever its shape".
- **Seen:** 586 MB, or 165 bytes for each object beyond the graph. It grows with the references: about 40
  bytes with three each, and 70 with ten. A real JVM's dump does it too. Two million arrays of 30 random
  references to one another, with a `System.gc()` halfway through making them, take 325 MB if dumped
  with their garbage under `-XX:+UseParallelGC -Xmx8g`, and 578 MB under `-Xmx64g`.

### For the owner to decide
README.md or NOTES.md allows each of these, but they could hurt a user.

1. **Should a list with a few nodes of a subclass be one chain?** Take a list of a million `Call`s under
   a `Log`, where every 50th is an `UrgentCall`. It shows as 20,000 lists of 49, each with a share of
   0.0%. The search gains 32x, but `--every 5000` says "no chain is long enough for that spacing".
   `--mine Log,Call,Urgent` blames `UrgentCall#1` and recommends nothing, though `--mine Log` alone
   gains 32x. A real JVM's dump does the same.
2. **Should a set be recommended if it's much slower with fewer workers?** NOTES.md speaks of "a tick or
   two". Take a list of 100,000 under a `Desk`, and one of 90,000 from another root. `--mine Desk
   --every 5000` recommends a set that gains 1.11x with 32 workers, but takes 2 workers from 100,001
   ticks to 137,500. Only the last table shows that.
3. **Should the report warn when most of a dump is unreachable?** A list of a million that a `ClassValue`
   holds counts as garbage, even in a dump of live objects. The report says "No long chain causes idle
   ticks". The only sign is "24,462 reachable" of 1,024,754.
4. **Should a listing that ends in mid-line be refused?** If its last line, `0 Desk 1`, is cut to
   `0 Desk`, the list under it is lost, and the exit code is 0.
5. **Is the time for `--mine` with soft references acceptable?** On bug 1's dump, `--mine Sessions
   --every 5000 -l 1000` takes 12.5 s. By README.md, that grows in step with the keepers.
6. **Should `--links` limit `--every` by default?** This is NOTES.md's first question. The ticket's
   `--every 5000` isn't tried on the call center with a million calls, since it takes 218 links.
7. **Should a heap with no roots get the line "No shortcuts are recommended:"?** The ticket says
   "whenever nothing is recommended", and NOTES.md makes an exception.
8. **Are snapshots always trusted?** 100,000 addresses that were chosen to collide take 6 s.

### What held
- 12,000 drawn listings and dumps, against a model written for this review: the advised ticks, links'
  starts, steps and fields, `--every`'s targets and reasons, and rules 8, 11, 13, 14, 16 and 17. It
  didn't check the chains' shares or rule 9.
- 4,000 wide passages. The worst advice was 2% behind evenly spaced links.
- Java 17's dumps under five collectors, with garbage and without, through `zcat`, and one from `jhsdb`.
- 6,000 cut or damaged dumps, from a file and a pipe. Every cut one was refused, and none crashed or hung.
- Options at their limits, a file that shrinks while it's read, a symbolic link, standard input that's
  partly read or closed, a listing given twice, a report as input, a full disk, and one core against four.
