// Fills a heap as a busy service might, and dumps it. At a SCALE of 100 it has about twelve million
// objects. With `scattered`, each list's nodes are linked in a random order, and not as they lie.
//
//     java -Xms3g -Xmn2g slow/BusyService.java SCALE ordered|scattered FILE.hprof
//
// Give it a young generation that holds everything, since a collection would move the nodes.
import com.sun.management.HotSpotDiagnosticMXBean;
import java.lang.management.ManagementFactory;
import java.util.*;

public class BusyService {
    record Customer(String name, int[] history) {}
    record Call(int number, Customer customer, byte[] note) {}
    record Stage(Object next) {}
    record Handler(Object next, long[] counters) {}
    static class Entry { Call call; Entry next; }
    static class Node { Call call; Node next, previous; }
    record TwoWayList(Node first, Node last) {}

    static final Random random = new Random(1);
    static final HashMap<Integer, Customer> customers = new HashMap<>();
    static final ArrayList<Object> lists = new ArrayList<>();
    static Customer[] byNumber;
    static Object pipeline;
    static boolean scattered;

    public static void main(String[] args) throws Exception {
        int scale = Integer.parseInt(args[0]);
        scattered = args[1].equals("scattered");

        byNumber = new Customer[3_000 * scale];
        for (int i = 0; i < byNumber.length; i++) {
            byNumber[i] = new Customer(Integer.toString(i), i % 3 == 0 ? new int[2] : null);
            customers.put(random.nextInt(), byNumber[i]);
        }

        for (int length : new int[] {20_000, 6_000, 1_000}) lists.add(oneWayList(length * scale));
        for (int length : new int[] {10_000, 3_000}) lists.add(twoWayList(length * scale));
        oneWayList(2_000 * scale);  // Garbage.

        // The only way to these strings is through a narrow passage.
        String[] routes = new String[2_000 * scale];
        Arrays.setAll(routes, Integer::toString);
        pipeline = routes;
        for (int i = 0; i < 1_000 * scale; i++) pipeline = new Stage(new Handler(pipeline, new long[1]));

        ManagementFactory.getPlatformMXBean(HotSpotDiagnosticMXBean.class).dumpHeap(args[2], false);
    }

    // The records differ, so that no two stretches of a list are alike.
    static Call call(int number) {
        Customer customer = random.nextBoolean() ? byNumber[random.nextInt(byNumber.length)] : null;
        return new Call(number, customer, random.nextInt(4) == 0 ? new byte[6] : null);
    }

    static Entry oneWayList(int length) {
        Entry[] entries = new Entry[length];
        for (int i = 0; i < length; i++) (entries[i] = new Entry()).call = call(i);
        if (scattered) Collections.shuffle(Arrays.asList(entries), random);
        for (int i = 1; i < length; i++) entries[i - 1].next = entries[i];
        Entry first = entries[0];
        Arrays.fill(entries, null);
        return first;
    }

    static TwoWayList twoWayList(int length) {
        Node[] nodes = new Node[length];
        for (int i = 0; i < length; i++) (nodes[i] = new Node()).call = call(i);
        if (scattered) Collections.shuffle(Arrays.asList(nodes), random);
        for (int i = 1; i < length; i++) (nodes[i - 1].next = nodes[i]).previous = nodes[i - 1];
        TwoWayList list = new TwoWayList(nodes[0], nodes[length - 1]);
        Arrays.fill(nodes, null);
        return list;
    }
}
