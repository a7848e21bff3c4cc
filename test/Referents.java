// Dumps a heap whose lists are held in one of several ways.
//
//     java test/Referents.java CASE FILE.hprof
import com.sun.management.HotSpotDiagnosticMXBean;
import java.lang.management.ManagementFactory;
import java.lang.ref.SoftReference;

public class Referents {
    record Call(Call next) {}
    record Draft(Draft next) {}
    record Viewed(Viewed next, SoftReference<Draft> view) {}

    static class Owner {
        Call calls = calls();
        @SuppressWarnings({"deprecation", "removal"}) protected void finalize() { calls = null; }
    }

    static Object soft, ordinary;

    public static void main(String[] args) throws Exception {
        fill(args[0]);
        ManagementFactory.getPlatformMXBean(HotSpotDiagnosticMXBean.class).dumpHeap(args[1], false);
    }

    static void fill(String name) {
        switch (name) {
            case "soft" -> soft = new SoftReference<>(calls());
            case "dropped" -> new Owner();
            case "owned" -> ordinary = nested(new Owner());
            case "twice" -> {
                Call calls = calls();
                soft = new SoftReference<>(calls);
                ordinary = nested(calls);
            }
            case "beside" -> {
                Draft drafts = null;
                for (int i = 0; i < 25_000; i++) drafts = new Draft(drafts);
                soft = new SoftReference<>(drafts);
                ordinary = calls();
            }
            case "views" -> {
                Viewed viewed = null;
                Draft view = null;
                for (int i = 0; i < 200_000; i++) {
                    view = new Draft(view);
                    viewed = new Viewed(viewed, new SoftReference<>(view));
                }
                ordinary = viewed;
            }
        }
    }

    static Call calls() {
        Call calls = null;
        for (int i = 0; i < 100_000; i++) calls = new Call(calls);
        return calls;
    }

    static Object nested(Object inner) {
        for (int i = 0; i < 8; i++) inner = new Object[] {inner};
        return inner;
    }
}
