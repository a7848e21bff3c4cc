// Consecutive objects, references and roots of a snapshot, with their addresses not yet looked up.
// Readers make batches on any core, and a heap's builder joins them in order.
import ./labels { Label, unlabeled }
import ./offsets { Offsets }
import ./packing { PackedNumbers }

// References that come before the first object belong to the last one of the batch before.
pub type Batch {
  addresses: List<u64> = [],
  kinds: List<u32> = [],
  starts: List<u32> = [],  // Where each object's references begin.
  references: List<u64> = [],
  soft_places: List<u32> = [],  // Which of the references are soft.
  labels: List<u64> = [],       // The references' labels, as far as the last that has one.
  roots: List<u64> = [],
  root_places: List<u64> = [],  // How many references came before each root.
}

// It has room for this many objects and references to begin with.
pub fn Batch.new(room: Size = 0) -> Batch {
  var batch = Batch {}
  batch.addresses.reserve(room)
  batch.kinds.reserve(room)
  batch.starts.reserve(room)
  batch.references.reserve(room)
  batch
}

pub inline fn Batch.add_object(edit self, address: u64, kind: u32) {
  @addresses.push(address)
  @kinds.push(kind)
  @starts.push(u32(@references.size))
}

// Adds a reference from the object that was added last.
pub inline fn Batch.add_reference(edit self, address: u64) { @references.push(address) }

// It takes no branch, since the processor can't guess which of an object's fields are null.
pub inline fn Batch.add_unless_null(edit self, address: u64) {
  @references.push(address)
  @references.truncate(@references.size - Int(address == 0))
}

pub fn Batch.add_soft_reference(edit self, address: u64) {
  @soft_places.push(u32(@references.size))
  @references.push(address)
}

// Labels the next reference to be added, or the one after those that have been labeled ahead.
pub inline fn Batch.label_next(edit self, label: Label) {
  if label == unlabeled { return }
  if @labels.size < @references.size { @labels.grow_to(@references.size, unlabeled) }
  @labels.push(label)
}

pub fn Batch.add_root(edit self, address: u64) {
  @roots.push(address)
  @root_places.push(u64(@references.size))
}

pub fn Batch.item_count(self) -> Int { @addresses.size + @references.size + @roots.size }

// A finished batch. `offsets` turns its references back into addresses.
pub data PackedBatch {
  addresses: PackedNumbers,
  kinds: List<u32>,
  starts: List<u32>,
  offsets: Offsets,
  references: List<u32>,
  soft_places: List<u32>,
  labels: PackedNumbers,
  roots: Roots,
}

// Every object could be a root, so even their places among the references are packed.
pub data Roots { addresses: PackedNumbers, places: PackedNumbers }

pub simd fn Batch.pack(take self) -> PackedBatch {
  (offsets, references) = Offsets.of(@references)
  PackedBatch {
    addresses: PackedNumbers.of(@addresses),
    kinds: take @kinds,
    starts: take @starts,
    offsets,
    references,
    soft_places: take @soft_places,
    labels: PackedNumbers.of(@labels),
    roots: Roots { addresses: PackedNumbers.of(@roots), places: PackedNumbers.of(@root_places) },
  }
}
