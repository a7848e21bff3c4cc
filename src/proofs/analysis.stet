// Why harmless shortcuts change nothing that is reachable.
part of analysis

proof fn harmless_keeps_reachable(trace: Trace, set: [Shortcut]) {
  require every shortcut in set { shortcut.is_harmless(trace) }
  claim keeps_reachable(trace, set)

  prove every roots: List<Object> {
    every object: Object {
      every following: Following {
        with_shortcuts(trace, set).reaches_by(roots, object, following)
          == Mark { heap: trace.heap }.reaches_by(roots, object, following)
      }
    }
  } by {
    ideal.links_keep_reachable(with_shortcuts(trace, set), roots, object, following)
  }
}

proof fn holds_rightly(trace: Trace, shortcut: Shortcut, mine: Mine?) {
  require shortcut.is_harmless(trace), shortcut.starts_rightly(trace, mine)
  claim is_rightly_held(trace, shortcut, mine)

  ideal.found_in_order(Mark { heap: trace.heap }, 0)
}
