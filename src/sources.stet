// Tells a rerun which objects have shortcuts to follow.
import ./bits
import ./rerun { Shortcut }
import ./windows

pub type Sources {
  pub readonly shortcuts: [Shortcut],
  by_source: Map<u32, List<Shortcut>>,

  // A bit for each position before `end`. Sources are usually near the roots, so that's few.
  members: List<u8>,
  end: Size,
}
  claim every source: u32 {
    (@by_source.get(source) else []) == @shortcuts.filter(shortcut => shortcut.from == source)
  }

  claim every shortcut in @shortcuts {
    shortcut.from < @end and windows.holds(@members, shortcut.from)
  }

pub fn Sources.new(shortcuts: [Shortcut]) -> Sources {
  claim identical(result.shortcuts, shortcuts)

  end = shortcuts.map(shortcut => Int(shortcut.from) + 1).max() else 0
  var members = windows.empty(end)
  for shortcut in shortcuts { windows.add(edit members, shortcut.from) }
  by_source = shortcuts.group_by(shortcut => shortcut.from)
  Sources { shortcuts, by_source, members, end }
}

// No shortcut starts at any of the `size` positions from `first` on.
pub spec fn Sources.has_none(self, first: Int, size: Int) -> Bool {
  every shortcut in @shortcuts { not first <= shortcut.from < first + size }
}

pub inline fn Sources.has_any(self, first: u32, size: u32) -> Bool {
  require size <= 56
  claim result or @has_none(first, size)

  first < @end and bits.part_of(windows.load(@members, first / 8), first % 8, size) != 0
}

pub fn Sources.shortcuts_from(self, source: u32) -> [Shortcut] {
  claim result == @shortcuts.filter(shortcut => shortcut.from == source)

  @by_source.get(source) else []
}
