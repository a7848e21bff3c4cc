// Fills a heap as a call center's dispatcher might, and dumps it.
//
//     java examples/CallCenter.java CALLS FILE.hprof
import com.sun.management.HotSpotDiagnosticMXBean;
import java.lang.management.ManagementFactory;
import java.lang.ref.WeakReference;
import java.util.HashMap;
import java.util.LinkedList;

public class CallCenter {
    record Call(int number, String caller) {}
    record AuditEntry(AuditEntry previous) {}
    record Draft(Draft previous) {}

    static final HashMap<Integer, String> addresses = new HashMap<>();
    static final LinkedList<Call> callLog = new LinkedList<>();
    static AuditEntry audit;
    static WeakReference<Draft> drafts;

    public static void main(String[] args) throws Exception {
        int calls = Integer.parseInt(args[0]);
        for (int i = 0; i < calls; i++) {
            if (i % 10 == 0) addresses.put(i, i + " Main Street");
            callLog.add(new Call(i, "555-" + i));
            audit = new AuditEntry(audit);
        }
        drafts = new WeakReference<>(makeDrafts(calls));

        // Garbage is dumped too, to show that it isn't marked.
        ManagementFactory.getPlatformMXBean(HotSpotDiagnosticMXBean.class).dumpHeap(args[1], false);
    }

    static Draft makeDrafts(int count) {
        Draft draft = null;
        for (int i = 0; i < count; i++) draft = new Draft(draft);
        return draft;
    }
}
