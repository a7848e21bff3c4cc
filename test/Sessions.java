// Dumps a heap in which each of many threads holds a list, and a static map holds the lists too.
//
//     java test/Sessions.java softly|directly THREADS FILE.hprof
import com.sun.management.HotSpotDiagnosticMXBean;
import java.lang.management.ManagementFactory;
import java.lang.ref.SoftReference;
import java.util.*;
import java.util.concurrent.*;

public class Sessions {
    record Event(Event previous) {}
    record Session(Event last) {}

    static final ThreadLocal<Object> cached = new ThreadLocal<>();
    static final Map<Integer, Session> all = new ConcurrentHashMap<>();
    static final Map<Integer, String> data = new HashMap<>();

    public static void main(String[] args) throws Exception {
        int threads = Integer.parseInt(args[1]);
        for (int i = 0; i < 1000 * threads; i++) data.put(i, "v" + i);

        CountDownLatch filled = new CountDownLatch(threads);
        for (int i = 0; i < threads; i++) {
            int id = i;
            Thread thread = new Thread(() -> {
                fill(id, args[0].equals("softly"));
                filled.countDown();
                new Semaphore(0).acquireUninterruptibly();
            });
            thread.setDaemon(true);
            thread.start();
        }

        filled.await();
        ManagementFactory.getPlatformMXBean(HotSpotDiagnosticMXBean.class).dumpHeap(args[2], true);
    }

    static void fill(int id, boolean isSoft) {
        Event last = null;
        for (int i = 0; i < 6000; i++) last = new Event(last);
        Session session = new Session(last);
        all.put(id, session);
        cached.set(isSoft ? new SoftReference<>(session) : session);
    }
}
