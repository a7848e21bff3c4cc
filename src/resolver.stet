// Holds a snapshot's references until all its objects are known, and then looks each one up.
//
// A reference takes 4 bytes all along, which first stand for its address and then for its object.
// *Far* addresses don't fit in those, so a batch keeps its references in the first of these ways
// that will do:
// 1. Each is an offset from the batch's lowest address.
// 2. Each is an offset in one of a few pages.
// 3. Each is the low half of an offset, and the high halves take 4 more bytes each.
// 4. If there are over a few high halves for each object, the batch is *bulky*. Then each address
//    gets a number from one table for the whole snapshot, and the high halves are dropped. That
//    costs something for each distinct address, but nothing for each reference.
//
// offsets.stet does the first three, on whichever core read the batch. The fourth needs the table,
// so it's done here, as the batches are joined in order. Until then a bulky batch is at its full
// size, so a reader mustn't let many of them wait.
import parallel
import ./address_index { Group, Index, missing }
import ./address_table { AddressTable }
import ./heap { Object, source_of }
import ./offsets { Offsets }

const most_high_halves = 3  // For each object.

// How many bulky batches a core may read ahead, in one part of a snapshot.
pub const most_bulky = 2

// Takes a batch's offsets, and how many objects it has.
pub fn is_bulky(offsets: Offsets, object_count: Int) -> Bool {
  offsets.high_half_count() > most_high_halves * object_count
}

// What one batch's words stand for.
type Encoding =
  | packed(Offsets)
  | numbered  // They're numbers in `Resolver.far_addresses`.

pub type Resolver {
  words: List<u32> = [],  // One for each reference.

  // There's one of these for each batch, whose words are between two of the bounds.
  encodings: List<Encoding> = [],
  bounds: List<Int> = [0],
  far_addresses: AddressTable = AddressTable.new(),
}

pub fn Resolver.new() -> Resolver { Resolver {} }
pub fn Resolver.reference_count(self) -> Size { @words.size }

// Adds the references of a batch that has this many objects.
pub simd fn Resolver.add(edit self, take offsets: Offsets, words: [u32], object_count: Int) {
  if is_bulky(offsets, object_count) {
    addresses = List.filled_by(words.size, at => offsets.address(at, words[at]))
    @words.extend(@far_addresses.number_all(addresses))
    @encodings.push(:numbered)
  } else {
    @words.extend(words)
    @encodings.push(:packed(offsets))
  }

  @bounds.push(@words.size)
}

// How many of a batch's roots or references lead nowhere, and the first one's address and place.
pub data Dangling { count: Int, address: u64, references_before: Int }

// `targets` has each reference's object. One that dangles leads back to its source.
pub data Resolved { index: Index, targets: List<Object>, dangling: List<Dangling> }

// The numbered addresses, and the object at each or `missing`.
data Far { addresses: List<u64>, objects: List<Object> }

// Takes the objects' addresses, and where each one's references begin.
pub fn Resolver.finish(take self, groups: [Group], starts: [u32]) -> Resolved {
  // The table's slots are freed before the index is made.
  far_addresses = (take @far_addresses).into_addresses()
  index = Index.new(groups)
  far = Far { objects: index.find_all(far_addresses), addresses: far_addresses }

  var targets = take @words
  dangling = parallel
    .map_parts(edit targets, @bounds, (part, edit own) => {
      resolve(index, far, @encodings[part], starts, @bounds[part], edit own)
    })
    .filter_map(found => found)
  Resolved { index, targets, dangling }
}

// Turns one batch's words into objects. `first` is where they begin among them all.
simd fn resolve(
  index: Index,
  far: Far,
  encoding: Encoding,
  starts: [u32],
  first: Int,
  edit targets: [Object],
) -> Dangling? {
  var dangling: Dangling? = none
  match encoding {
    :packed(offsets) => index.find_each(
      edit targets,
      (at, word) => offsets.address(at, word),
      (at, address) => leave_out(address, first + at, starts, edit dangling),
    )
    :numbered => for at, edit target in targets {
      number = replace(edit target, far.objects[target])
      if target == missing {
        target = leave_out(far.addresses[number], first + at, starts, edit dangling)
      }
    }
  }

  dangling
}

// Counts the reference at this place as dangling, and returns its source.
fn leave_out(address: u64, place: Int, starts: [u32], edit dangling: Dangling?) -> Object {
  earlier = dangling else Dangling { count: 0, address, references_before: place }
  dangling = Dangling { ..earlier, count: earlier.count + 1 }
  source_of(starts, place)
}
