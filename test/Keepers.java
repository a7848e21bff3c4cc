// Dumps a heap whose lists are kept by its own classes in one of several ways.
//
//     java test/Keepers.java CASE FILE.hprof
import com.sun.management.HotSpotDiagnosticMXBean;
import java.lang.management.ManagementFactory;
import java.lang.ref.SoftReference;
import java.util.*;
import java.util.concurrent.ConcurrentLinkedQueue;

public class Keepers {
    record Call(String caller) {}
    record Entry(Entry next) {}
    record Cache(Entry entries) {}
    record Shelf(Object items) {}

    static class Staffed { final Queue<Call> waiting = new ConcurrentLinkedQueue<>(); }
    static class Desk extends Staffed { final List<Call> history = new LinkedList<>(); }

    static class Handle {
        boolean isClosed;
        @SuppressWarnings({"deprecation", "removal"}) protected void finalize() { isClosed = true; }
    }

    static final Map<Integer, Desk> desks = new HashMap<>();
    static Object audit, soft, ordinary;

    public static void main(String[] args) throws Exception {
        fill(args[0]);
        ManagementFactory.getPlatformMXBean(HotSpotDiagnosticMXBean.class).dumpHeap(args[1], false);
    }

    static void fill(String name) {
        switch (name) {
            case "desks" -> {
                for (int i = 0; i < 8; i++) desks.put(i, busyDesk());
                audit = entries(20_000);
            }
            case "cache" -> soft = new SoftReference<>(new Cache(entries(100_000)));
            case "twice" -> {
                ordinary = entries(100_000);
                soft = new SoftReference<>(ordinary);
                for (int i = 0; i < 8; i++) ordinary = new Object[] {ordinary};
            }
            case "shelves" -> {
                Object items = new Shelf(new SoftReference<>(entries(200_000)));
                for (int i = 0; i < 90_000; i++) items = new Object[] {items};
                soft = new SoftReference<>(new Shelf(items));
            }
            case "handles" -> {
                Handle[] handles = new Handle[100_000];
                Arrays.setAll(handles, i -> new Handle());
                ordinary = handles;
            }
        }
    }

    static Desk busyDesk() {
        Desk desk = new Desk();
        for (int i = 0; i < 30_000; i++) desk.history.add(new Call("caller " + i));
        for (int i = 0; i < 10_000; i++) desk.waiting.add(new Call("caller " + i));
        return desk;
    }

    static Entry entries(int length) {
        Entry entries = null;
        for (int i = 0; i < length; i++) entries = new Entry(entries);
        return entries;
    }
}
