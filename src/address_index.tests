import random
import ./address_table { Duplicate }

fn groups_of(addresses: [u64], size: Int) -> List<Group> {
  List.filled_by(addresses.size.ceil_div(size), index => Group {
    first: u32(index * size),
    addresses: PackedNumbers.of(addresses.chunk_up_to(index, size)),
  })
}

// Returns a few runs of rising addresses, near each other or not, with some swapped or repeated.
fn some_addresses(edit rng: random.Rng) -> List<u64> {
  var addresses = List<u64>()
  alignment = [1, 8, 16][rng.below(3)]
  origin = [0, 0x7_0000_0000, u64.max_value() - 0xffff][rng.below(3)]
  spread = [1 << 14, 1 << 21, 1 << 50][rng.below(3)]
  for _ in 0..rng.below(5) {
    var offset = rng.below(spread)
    gap = [1, 5, 300][rng.below(3)]
    for _ in 0..rng.below(200) {
      offset += 1 + rng.below(gap)
      addresses.push(origin +% u64(offset * alignment))
    }
  }

  if addresses.is_empty() { return addresses }
  for _ in 0..[0, 3, 500][rng.below(3)] {
    addresses.swap(rng.below(addresses.size), rng.below(addresses.size))
  }

  for _ in 0..[0, 0, 0, 2][rng.below(4)] {
    addresses[rng.below(addresses.size)] = addresses[rng.below(addresses.size)]
  }

  addresses
}

test "an index finds what a Map does, and the first address that's repeated" (seed: u32) {
  var rng = random.new(seed), objects = Map<u64, u32>()
  addresses = some_addresses(edit rng)
  groups = groups_of(addresses, 1 + rng.below(300))
  for object, address in addresses {
    if objects.has(address) {
      expect Index.new(groups) fails Duplicate(duplicate) and duplicate.address == address
      return
    }

    objects[address] = u32(object)
  }

  index = Index.new(groups)
  asked = addresses.flat_map(address => [address, address +% 1, address -% 8, ~address]) + [0]
  var found = List.filled(asked.size, u32(0))
  index.find_each(edit found, (at, _) => asked[at], (_, _) => missing)
  expect found == asked.map(address => objects.get(address) else missing)
  expect found == index.find_all(asked)
}

test "only addresses that are far apart need the hash table" {
  expect Index.new(groups_of([8, 16, 1 << 20, 24], 2)) is :bitmap(_)
  expect Index.new(groups_of([8, 16, 1 << 40, 24], 2)) is :hashed(_)
}
