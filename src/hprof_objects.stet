// Reads the records for instances and arrays, which are nearly all of a dump, straight from memory.
// It stops at any record that it can't be sure of, and leaves that to hprof's careful reader.
import ./batch { Batch }
import ./heap { Kind }
import ./java_classes { Layout, Primitive }
import ./labels { Label }

// What it takes to read the objects of the class at `address`. An empty slot has the address 0.
data Shape {
  address: u64 = 0,
  kind: Kind = 0,
  instance_size: Int = no_layout,
  first_offset: u32 = 0,  // Its references' offsets are these of `Shapes.offsets`.
  offset_count: u32 = 0,
  soft_offset: u32 = no_offset,
}

const no_layout = -1
const no_offset = u32.max_value()

data PrimitiveArray { kind: Kind, item_size: u8 }

pub type Shapes {
  // A hash table with linear probing, which is kept sparse so that most lookups take one probe.
  slots: List<Shape> = List.filled(16, Shape {}),
  count: Int = 0,
  offsets: List<u32> = [],
  labels: List<Label> = [],  // One for each offset, unless fields have no labels.
  primitive_arrays: [PrimitiveArray?; 16] = [none; 16],  // By the code of their items' type.
}

pub fn Shapes.new() -> Shapes { Shapes {} }

pub fn Shapes.set_primitive_array(edit self, item: Primitive, kind: Kind) {
  @primitive_arrays[item.code] = PrimitiveArray { kind, item_size: u8(item.size) }
}

// This is enough to read the class's arrays.
pub fn Shapes.set_kind(edit self, address: u64, kind: Kind) {
  if address == 0 { return }
  if 4 * @count >= @slots.size {
    for shape in replace(edit @slots, List.filled(2 * @slots.size, Shape {})) {
      if shape.address != 0 { @slots[@slot_for(shape.address)] = shape }
    }
  }

  edit shape = @slots[@slot_for(address)]
  @count += Int(shape.address == 0)
  (shape.address, shape.kind) = (address, kind)
}

// With its kind, this is enough to read a class's instances.
pub fn Shapes.set_layout(edit self, address: u64, layout: Layout) {
  edit shape = @slots[@slot_for(address)]
  if shape.address == 0 or max(layout.size, @offsets.size + layout.offsets.size) > u32.max_value() {
    return
  }

  shape.instance_size = layout.size
  (shape.first_offset, shape.offset_count) = (u32(@offsets.size), u32(layout.offsets.size))
  shape.soft_offset = u32(layout.soft_offset else no_offset)
  for offset in layout.offsets { @offsets.push(u32(offset)) }
  @labels.extend(layout.labels)
}

// Returns the slot that has this address, or else the empty one where it belongs.
inline fn Shapes.slot_for(self, address: u64) -> Int {
  mask = @slots.size - 1
  var slot = Int((address *% 0x9e37_79b9_7f4a_7c15) >> 32) & mask
  while @slots[slot].address != address and @slots[slot].address != 0 { slot = (slot + 1) & mask }
  slot
}

// Adds the objects at the start of `bytes` to a batch, and returns how many bytes they take.
pub fn read_objects(bytes: [u8], id_size: Int, shapes: Shapes, edit batch: Batch) -> Size {
  if id_size == 8 {
    read_with(bytes, 8, shapes, edit batch)
  } else {
    read_with(bytes, 4, shapes, edit batch)
  }
}

// Each record starts with a tag, the object's address, and 4 bytes for where it was allocated.
inline fn read_with(bytes: [u8], id_size: Int, shapes: Shapes, edit batch: Batch) -> Size {
  details = 1 + id_size + 4
  header_size = details + id_size + 4  // That of an array of primitives is shorter.

  var at: Size = 0
  while at + details + 5 <= bytes.size {
    rest = bytes[at..]
    address = id_at(rest, 1, id_size)
    if rest[0] == 0x23 {
      array = (shapes.primitive_arrays.get(rest[details + 4]) else break) else break
      size = details + 5 + Int(rest.load_be32(details)) * array.item_size
      if size > rest.size { break }

      batch.add_object(address, array.kind)
      at += size
    } else if rest.size < header_size {
      break
    } else if rest[0] == 0x21 {
      shape = shapes.slots[shapes.slot_for(id_at(rest, details, id_size))]
      size = Int(rest.load_be32(details + id_size))
      if size != shape.instance_size or header_size + size > rest.size { break }

      batch.add_object(address, shape.kind)
      if not shapes.labels.is_empty() {
        label_fields(rest[header_size..], id_size, shapes, shape, edit batch)
      }

      for offset in shapes.offsets[
        shape.first_offset..Int(shape.first_offset) + shape.offset_count
      ] {
        target = id_at(rest, header_size + offset, id_size)
        if offset == shape.soft_offset and target != 0 {
          batch.add_soft_reference(target)
        } else {
          batch.add_unless_null(target)
        }
      }

      at += header_size + size
    } else if rest[0] == 0x22 {
      shape = shapes.slots[shapes.slot_for(id_at(rest, details + 4, id_size))]
      size = header_size + Int(rest.load_be32(details)) * id_size
      if shape.address == 0 or size > rest.size { break }

      batch.add_object(address, shape.kind)
      read_items(rest[header_size..size], id_size, edit batch)
      at += size
    } else {
      break
    }
  }

  at
}

// Labels the references that an instance with these fields is about to add.
inline fn label_fields(
  fields: [u8],
  id_size: Int,
  shapes: Shapes,
  shape: Shape,
  edit batch: Batch,
) {
  for at in Int(shape.first_offset)..Int(shape.first_offset) + shape.offset_count {
    if id_at(fields, shapes.offsets[at], id_size) != 0 { batch.label_next(shapes.labels[at]) }
  }
}

// Adds some of an array's items, as references from the latest object.
pub inline fn read_items(bytes: [u8], id_size: Int, edit batch: Batch) {
  for index in 0..bytes.size / id_size {
    batch.add_unless_null(id_at(bytes, index * id_size, id_size))
  }
}

inline fn id_at(bytes: [u8], at: Int, id_size: Int) -> u64 {
  if id_size == 8 { bytes.load_be64(at) } else { bytes.load_be32(at) }
}
