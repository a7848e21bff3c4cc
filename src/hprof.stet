// Reads a heap from an HPROF file, as `jcmd PID GC.heap_dump FILE` writes.
//
// After its header, the file is a series of records. Some hold names, and others hold a series of
// heap records, one for each root, class, instance or array. Numbers are big-endian. Every instance
// and array of objects also refers to its class, since that keeps the class's static fields alive.
//
// This module reads any record carefully, in order. It hands runs of ordinary objects to
// hprof_objects, and once the classes are known, it has other cores do that for later segments.
import cores
import io
import ./batch { Batch, PackedBatch }
import ./heap { Builder, Class, Heap, Invalid, Kind, Notation, class_prefix }
import ./hprof_objects { Shapes, read_items, read_objects }
import ./input { Input, read_part }
import ./java_classes { Declaration, Field, Hierarchy, Layout, Primitive, Role }
import ./labels { Label, unlabeled }
import ./resolver { is_bulky, most_bulky }

const signature = "JAVA PROFILE 1.0."
const reference_code = 2
const max_name_size = 65_535  // The JVM has no longer names, so a longer string isn't needed.

pub table Problem   | message: Str {
  truncated         | "the dump ends too soon"
  bad_header        | "this isn't a version of HPROF that the JVM writes"
  no_heap           | "the file has no heap in it"
  unexpected_record | "a record is of an unknown kind, or is out of place"
  unknown_record    | "a heap record is of an unknown kind"
  unknown_type      | "a field or an array is of an unknown type"
  unknown_name      | "a name is used before it's given"
  unknown_class     | "an instance comes before its class or a superclass"
  wrong_size        | "a record's size doesn't match its contents"
}

pub data Damaged { offset: Int, problem: Problem }

pub Damaged is Shown {
  fn text(self) -> Text { "byte {@offset}: {@problem.message}" }
}

// Looks at the start of the input, without consuming it.
pub fn is_next(edit input: io.Reader) -> Bool {
  _ = input.fill(signature.size)
  input.buffered().starts_with(signature)
}

// It only uses other cores for at least `least_shared` bytes of segments in a row. Without
// `keeps_fields` the heap has no fields, which saves some time and memory.
pub fn read(take source: Input, least_shared: Int = 1 << 20, keeps_fields: Bool = false) -> Heap {
  Input { reader, file } = take source
  var dump = Dump { input: reader, keeps_fields }
  dump.read_header()

  var has_heap = false, awaits_end = false, looked_to = 0
  while dump.input.fill(1) > 0 {
    tag = dump.number(1)
    dump.skip(4)  // The time.
    size = dump.count(4)
    end = dump.input.position() + size
    if not is_expected(tag, awaits_end) { fail dump.damaged(:unexpected_record) }
    match tag {
      0x01 => dump.read_string(size)
      0x02 => dump.read_class_name()
      0x0c | 0x1c => {
        (has_heap, awaits_end) = (true, tag == 0x1c)  // A heap in segments has an end record.
        dump.read_heap_records(end)
      }
      0x2c => awaits_end = false
      else => dump.skip(size)
    }

    dump.expect_position(end)

    // HotSpot gives all of the classes before the first instance.
    if tag == 0x1c and end > looked_to and not dump.layouts.is_empty() and file is some(whole) {
      segments = segments_at(whole, end, dump.input.size() else 0)
      looked_to = segments.last()?.end else end
      if looked_to - end >= least_shared { dump = share_out(dump, whole, segments) }
    }
  }

  if awaits_end { fail dump.damaged(:truncated) }
  if not has_heap { fail dump.damaged(:no_heap) }
  dump.builder.finish(:hex, on_dangling: :leave_out)
}

// A segment whose tag is damaged mustn't pass for some other record, or its objects would be lost
// without a word. So once the segments have begun, only records that are checked may come.
table is_expected(tag: u64, awaits_end: Bool) -> Bool {
  0x02 or 0x0c or 0x1c or 0x2c | _     => true
  0x01..=0x07 or 0x0a..=0x0e   | false => true
  _                            | _     => false
}

// Where a segment's heap records are in the file.
data Segment { start: Int, end: Int }

const record_header_size = 9
const most_segments = 1 << 14  // At a time.

// Returns the whole segments that come one after another from this offset on.
fn segments_at(file: io.File, offset: Int, file_size: Int) -> List<Segment> {
  var segments = List<Segment>(), start = offset + record_header_size
  while start <= file_size and segments.size < most_segments {
    header = read_part(file, start - record_header_size, record_header_size)
    end = start + header.load_be32(5)
    if header[0] != 0x1c or end > file_size { break }

    segments.push(Segment { start, end })
    start = end + record_header_size
  }

  segments
}

// The objects that a segment begins with, and the rest of it.
data Begun { batches: List<PackedBatch> = [], rest: Segment }

// This much stays in a core's cache, along with what's read from it. A longer record is left to the
// careful reader.
const buffer_size = 1 << 17

// A segment may be most of the dump, so after a few bulky batches, the rest is left to be read in
// order. resolver.stet says why.
fn begin_segment(file: io.File, segment: Segment, id_size: Int, shapes: Shapes) -> Begun {
  var begun = Begun { rest: segment }, bulky = 0
  var buffer = List.filled(min(buffer_size, segment.end - segment.start), u8(0))
  while begun.rest.start < segment.end and bulky < most_bulky {
    edit bytes = buffer.first_items(segment.end - begun.rest.start)
    if file.read_at(begun.rest.start, edit bytes) < bytes.size { fail file.error(:busy) }

    var batch = Batch.new(bytes.size / 32)
    used = read_objects(bytes, id_size, shapes, edit batch)
    if used == 0 { break }

    packed = batch.pack()
    bulky += Int(is_bulky(packed.offsets, packed.kinds.size))
    begun.batches.push(packed)
    begun.rest.start += used
  }

  begun
}

// Reads these segments on all cores, and returns the dump with its input at their end.
fn share_out(take dump: Dump, file: io.File, segments: [Segment]) -> Dump {
  dump.prepare_layouts()
  (shapes, id_size) = (copy dump.shapes, dump.id_size)
  var done = cores.fold(
    segments,
    :in_order,
    dump,
    segment => begin_segment(file, segment, id_size, shapes),
    (edit so_far, take begun) => so_far.finish_segment(begun),
  )

  if segments.last() is some(last) { done.seek(last.end) }
  done
}

// What a string comes to as the name of a class. `own_kind` is for the class's own object.
data ClassName { class: Class, own_kind: Kind, role: Role }

type Dump {
  input: io.Reader,
  keeps_fields: Bool,
  id_size: Int = 8,
  builder: Builder = Builder.with_labels(),
  strings: Map<u64, Text> = Map(),
  class_names: Map<u64, ClassName> = Map(),  // By the string's id.
  labels: Map<u64, Label> = Map(),           // So are these.
  plain_kinds: Map<Class, Kind> = Map(),
  shapes: Shapes = Shapes.new(),
  classes: Hierarchy = Hierarchy.new(),
  // An instance's, summed over the classes that `prepare_layouts` laid out.
  prepared_size: Int = 0,

  // These are by the class's address.
  named: Map<u64, (ClassName, Kind)> = Map(),
  layouts: Map<u64, Layout> = Map(),
}

// A layout is normally worked out at a class's first instance, but other cores need it before then.
// Many classes could each inherit many fields, so the work is kept within the bytes read so far.
fn Dump.prepare_layouts(edit self) {
  for (class, size) in @classes.instance_sizes() {
    if @layouts.has(class) or @prepared_size + size > @input.position() { continue }
    @prepared_size += size
    @add_layout(class, @classes.layout_of(class) else panic("the class is complete"))
  }
}

fn Dump.add_layout(edit self, class: u64, take layout: Layout) {
  @shapes.set_layout(class, layout)
  @layouts[class] = layout
}

fn Dump.finish_segment(edit self, take begun: Begun) {
  for batch in take begun.batches { @builder.add_batch(batch) }
  if begun.rest.start == begun.rest.end { return }

  @seek(begun.rest.start)
  @read_heap_records(begun.rest.end)
  @expect_position(begun.rest.end)
}

fn Dump.read_heap_records(edit self, end: Int) {
  while @input.position() < end {
    bytes = @input.buffered().first_items(end - @input.position())
    used = @builder.add_with((edit batch) => read_objects(bytes, @id_size, @shapes, edit batch))
    @input.skip(used)
    if @input.position() < end { @read_heap_record() }
  }
}

fn Dump.expect_position(self, end: Int) {
  if @input.position() != end { fail @damaged(:wrong_size) }
}

fn Dump.read_header(edit self) {
  @skip(signature.size)
  version = @number(2)  // A digit and a zero byte.
  @id_size = @count(4)
  if version is not 0x3100 | 0x3200 or @id_size is not 4 | 8 { fail @damaged(:bad_header) }
  @skip(8)  // The time.

  for item in Primitive.all {
    kind = @plain_kind("{item.name}[]")
    @shapes.set_primitive_array(item, kind)
  }
}

fn Dump.read_string(edit self, record_size: Int) {
  id = @id()
  size = record_size - @id_size
  if size < 0 { fail @damaged(:wrong_size) }
  if size <= max_name_size {
    @need(size)
    @strings[id] = java_classes.decode(@input.buffered()[..size])
    _ = @class_names.swap_remove(id)
    _ = @labels.swap_remove(id)
  }

  @skip(size)
}

fn Dump.read_class_name(edit self) {
  @skip(4)  // A serial number.
  address = @id()
  @skip(4)  // A stack trace.
  name = @class_name(@id())
  kind = @builder.add_kind(name.class, address)
  @named[address] = (name, kind)
  @shapes.set_kind(address, kind)
}

fn Dump.class_name(edit self, id: u64) -> ClassName {
  if @class_names.get(id) is some(known) { return known }

  text = java_classes.readable_name(@string(id))
  name = ClassName {
    class: @builder.class_called(text),
    own_kind: @plain_kind("{class_prefix}{text}"),
    role: java_classes.role_of(text),
  }

  @class_names[id] = name
  name
}

fn Dump.label(edit self, name_id: u64) -> Label {
  if not @keeps_fields { return unlabeled }
  if @labels.get(name_id) is some(known) { return known }

  label = @builder.label_for(copy @string(name_id))
  @labels[name_id] = label
  label
}

// HotSpot writes some references of its own as if they were static fields, such as `<init_lock>`,
// and hasn't always given their names.
fn Dump.static_label(edit self, name_id: u64) -> Label {
  is_field = @keeps_fields and @strings.get(name_id) is some(name) and not name.starts_with("<")
  if is_field { @label(name_id) } else { unlabeled }
}

fn Dump.read_heap_record(edit self) {
  match @number(1) {
    0xff | 0x05 | 0x07 => @read_root(0)  // Unknown, a system class, or a monitor.
    0x04 | 0x06 => @read_root(4)         // A native stack, or a thread's block.
    0x02 | 0x03 | 0x08 => @read_root(8)  // A JNI local, a Java frame, or a thread.
    0x01 => @read_root(@id_size)         // A JNI global.
    0x20 => @read_class()
    0x21 => @read_instance()
    0x22 => @read_object_array()
    0x23 => @read_primitive_array()
    else => fail @damaged(:unknown_record)
  }
}

fn Dump.read_root(edit self, details_size: Int) {
  address = @id()
  @skip(details_size)
  if address != 0 { @builder.add_root(address) }
}

fn Dump.read_class(edit self) {
  address = @object_address()
  (name, _) = @named.get(address) else fail @damaged(:unknown_name)
  @builder.add_object(address, name.own_kind)

  superclass = @read_reference()
  for _ in 0..3 { @read_reference() }  // Its loader, signers and protection domain.
  @skip(2 * @id_size + 4)              // Two reserved ids, and an instance's size.

  for _ in 0..@count(2) {  // The constant pool.
    @skip(2)
    @read_value()
  }

  for _ in 0..@count(2) {  // The static fields.
    name_id = @id()
    @read_value(@static_label(name_id))
  }

  var fields = List<Field>()
  for _ in 0..@count(2) {
    (name_id, code) = (@id(), @number(1))
    label = @label(name_id)
    fields.push(Field.new(@string(name_id), @size_of(code), code == reference_code, label))
  }

  if @classes.has(address) { fail Invalid.defined_twice(Notation.hex.write(address)) }
  @classes.declare(address, Declaration { role: name.role, superclass, fields })
}

fn Dump.read_value(edit self, label: Label = unlabeled) {
  code = @number(1)
  if code == reference_code { @read_reference(label) } else { @skip(@size_of(code)) }
}

fn Dump.read_instance(edit self) {
  address = @object_address()
  class = @id()
  size = @count(4)
  if not @layouts.has(class) {
    @add_layout(class, @classes.layout_of(class) else fail @damaged(:unknown_class))
  }

  @add_object_of(address, class)
  layout = @layouts.get(class) else panic("it was just stored")
  if size != layout.size { fail @damaged(:wrong_size) }
  if @input.fill(size) < size { fail @damaged(:truncated) }

  for index, offset in layout.offsets {
    target = big_endian(@input.buffered()[offset..offset + @id_size])
    if target == 0 { continue }

    label = if @keeps_fields { layout.labels[index] } else { unlabeled }
    if offset == layout.soft_offset {
      @builder.add_soft_reference(target, label)
    } else {
      @builder.add_reference(target, label)
    }
  }

  @input.skip(size)
}

fn Dump.read_object_array(edit self) {
  address = @object_address()
  length = @count(4)
  @add_object_of(address, @id())

  var left = length * @id_size
  while left > 0 {
    @need(@id_size)
    size = min(left, @input.buffered().size.round_down(@id_size))
    @builder.add_with((edit batch) => read_items(@input.buffered()[..size], @id_size, edit batch))
    @input.skip(size)
    left -= size
  }
}

fn Dump.read_primitive_array(edit self) {
  address = @object_address()
  length = @count(4)
  item = @primitive(@number(1))
  @builder.add_object(address, @plain_kind("{item.name}[]"))
  @skip(length * item.size)
}

fn Dump.add_object_of(edit self, address: u64, class_address: u64) {
  (_, kind) = @named.get(class_address) else fail @damaged(:unknown_name)
  @builder.add_object(address, kind)
}

// Reads an address, and unless it's null, adds it to the latest object's references.
fn Dump.read_reference(edit self, label: Label = unlabeled) -> ignorable u64 {
  address = @id()
  if address != 0 { @builder.add_reference(address, label) }
  address
}

// Returns the kind for objects that have this class name, but don't refer to a class.
fn Dump.plain_kind(edit self, name: Str) -> Kind {
  class = @builder.class_called(name)
  @plain_kinds.get_or_insert_by(class, () => @builder.add_kind(class))
}

fn Dump.size_of(self, code: u64) -> Int {
  if code == reference_code { @id_size } else { @primitive(code).size }
}

fn Dump.primitive(self, code: u64) -> Primitive {
  Primitive.all.first_where(each => each.code == code) else fail @damaged(:unknown_type)
}

fn Dump.object_address(edit self) -> u64 {
  address = @id()
  @skip(4)  // Where it was allocated.
  address
}

fn Dump.string(self, id: u64) -> Str { @strings.get(id) else fail @damaged(:unknown_name) }

fn Dump.id(edit self) -> u64 { @number(@id_size) }
fn Dump.count(edit self, size: Int) -> Int { Int(@number(size)) }

inline fn Dump.number(edit self, size: Int) -> u64 {
  @need(size)
  number = big_endian(@input.buffered()[..size])
  @input.skip(size)
  number
}

inline fn Dump.need(edit self, size: Int) {
  if @input.fill(size) < size { fail @damaged(:truncated) }
}

// Skips any number of bytes, without holding them all in memory.
fn Dump.skip(edit self, size: Int) {
  if size <= @input.buffered().size { return @input.skip(size) }
  @seek(@input.position() + size)
}

fn Dump.seek(edit self, offset: Int) {
  if not @input.seek(offset) { fail @damaged(:truncated) }
}

fn Dump.damaged(self, problem: Problem) -> Damaged {
  Damaged { offset: @input.position(), problem }
}

inline fn big_endian(bytes: [u8]) -> u64 {
  if bytes.size == 8 { return bytes.load_be64(0) }
  var number = u64(0)
  for byte in bytes { number = (number << 8) | byte }
  number
}
