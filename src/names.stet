// Numbers distinct names, and keeps them end to end. Every object could have a class of its own,
// and a Map of Texts would take about a hundred bytes for each.
import siphash

// Name n is from `bounds[n]` up to `bounds[n + 1]` in `bytes`.
pub type Names { bytes: List<u8> = [], bounds: List<Int> = [0] }

pub fn Names.new() -> Names { Names {} }
pub fn Names.count(self) -> Int { @bounds.size - 1 }

pub fn Names.at(self, number: u32) -> [u8] { @bytes[@bounds[number]..@bounds[Int(number) + 1]] }

// A hash table with linear probing, which is only needed while names are being added.
pub type NameTable { names: Names = Names {}, slots: List<u32> = List.filled(16, empty) }

const empty: u32 = u32.max_value()

pub fn NameTable.new() -> NameTable { NameTable {} }
pub fn NameTable.into_names(take self) -> Names { take @names }

// Returns a name's number, which is the next one if it's new, or none if they've run out.
pub fn NameTable.number(edit self, name: [u8]) -> u32? {
  if 2 * @names.count() >= @slots.size { @grow() }
  slot = @slot_for(name)
  if @slots[slot] == empty {
    if @names.count() == empty { return none }
    @slots[slot] = u32(@names.count())
    @names.bytes.extend(name)
    @names.bounds.push(@names.bytes.size)
  }

  @slots[slot]
}

fn NameTable.grow(edit self) {
  @slots = List.filled(2 * @slots.size, empty)
  for number in u32(0)..u32(@names.count()) { @slots[@slot_for(@names.at(number))] = number }
}

// Returns the slot that has this name, or else the empty one where it belongs.
fn NameTable.slot_for(self, name: [u8]) -> Int {
  var slot = Int(siphash.siphash13([0; 16], 0, name).mul_high(u64(@slots.size)))
  while @slots[slot] != empty and @names.at(@slots[slot]) != name {
    slot = (slot + 1) % @slots.size
  }

  slot
}
