// Numbers distinct addresses from 0, in the order that they're given, and finds an address's
// number. It knows nothing of objects or references.
import splitmix
import ./address_index { missing }

// The first address to be given for a second time.
pub data Duplicate { address: u64 }

// A hash table with linear probing. Its keys are in `addresses`, so a slot takes just 4 bytes.
pub type AddressTable { slots: List<u32>, addresses: List<u64> }

pub fn AddressTable.new() -> AddressTable { AddressTable { slots: [], addresses: [] } }

pub fn AddressTable.of(take addresses: List<u64>) -> AddressTable {
  var hashed = AddressTable { slots: [], addresses }
  hashed.fill_slots(hashed.addresses.size * 2 + 1)
  hashed
}

fn AddressTable.fill_slots(edit self, count: Size) {
  @slots = []  // The old ones are freed first.
  @slots = List.filled(count, missing)
  for number in 0..@addresses.size {
    if @addresses.get(number + 32) is some(far) { @prefetch_slot(far) }
    if @addresses.get(number + 16) is some(near) { @prefetch_key(near) }

    address = @addresses[number]
    slot = @slot_for(address)
    if @slots[slot] != missing { fail Duplicate { address } }
    @slots[slot] = u32(number)
  }
}

// Returns each address's number. One that's new gets the next.
pub fn AddressTable.number_all(edit self, addresses: [u64]) -> List<u32> {
  most = @addresses.size + addresses.size
  if 2 * most >= @slots.size {
    @fill_slots(3 * most + 1) catch Duplicate(_) { panic("no address is numbered twice") }
  }

  var numbers = List.filled(addresses.size, missing)
  for index, address in addresses {
    if addresses.get(index + 32) is some(far) { @prefetch_slot(far) }
    if addresses.get(index + 16) is some(near) { @prefetch_key(near) }

    slot = @slot_for(address)
    if @slots[slot] == missing {
      @slots[slot] = u32(@addresses.size)
      @addresses.push(address)
    }

    numbers[index] = @slots[slot]
  }

  numbers
}

// Returns the addresses in order of their numbers.
pub fn AddressTable.into_addresses(take self) -> List<u64> { take @addresses }

// Returns `missing` for an address that has no number.
pub inline fn AddressTable.find(self, address: u64) -> u32 { @slots[@slot_for(address)] }

// Returns the slot that has this address, or else the empty one where it belongs.
inline fn AddressTable.slot_for(self, address: u64) -> Int {
  var slot = @home_slot(address)
  while @slots[slot] != missing and @addresses[@slots[slot]] != address {
    slot = if slot + 1 < @slots.size { slot + 1 } else { 0 }
  }

  slot
}

inline fn AddressTable.home_slot(self, address: u64) -> Int {
  Int(splitmix.mix(address).mul_high(u64(@slots.size)))
}

// These start loading what `find` will need, and are to be called in this order.
pub inline fn AddressTable.prefetch_slot(self, address: u64) {
  @slots.prefetch(@home_slot(address))
}

pub inline fn AddressTable.prefetch_key(self, address: u64) {
  for object in @slots[@home_slot(address)..].first_items(2) { @addresses.prefetch(object) }
}
