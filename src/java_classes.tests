import random

expect readable_name("java/util/LinkedList$Node") == "java.util.LinkedList$Node"
expect readable_name("[Ljava/lang/Object;") == "java.lang.Object[]"
expect readable_name("[[J") == "long[][]"
expect readable_name("J") == "J"

test "any name can be read" (name: Text) { _ = readable_name(name) }

test "any bytes can be decoded" (bytes: List<u8>) { _ = decode(bytes) }

expect decode([0xed, 0xaf, 0xbf, 0xed, 0xbf, 0xbf]) == "\u{10ffff}"
expect decode([0x41, 0xed, 0xa1, 0x82, 0x42]) == "A\u{fffd}\u{fffd}\u{fffd}B"

fn reference(name: Str) -> Field { Field.new(name, 8, true) }

fn declared(name: Str, superclass: u64, take fields: List<Field> = []) -> Declaration {
  Declaration { role: role_of(name), superclass, fields }
}

fn hierarchy_of(declarations: [(u64, Declaration)]) -> Hierarchy {
  var hierarchy = Hierarchy.new()
  for (class, declaration) in declarations { hierarchy.declare(class, declaration) }
  hierarchy
}

fn layout(class: u64) -> Layout? {
  count = Field.new("count", 4, false)
  hierarchy_of([
    (u64(1), declared("java.lang.ref.Reference", 0, [reference("referent"), reference("queue")])),
    (2, declared("java.lang.ref.WeakReference", 1)),
    (3, declared("java.lang.ref.SoftReference", 1)),
    (4, declared("Entry", 2, [count, reference("referent")])),
    (5, declared("Orphan", 99)),
    (6, declared("Loop", 6)),
    (8, declared("java.lang.ref.PhantomReference", 1)),
    (9, declared("java.lang.ref.FinalReference", 1)),
    (10, declared("Cached", 3, [count, reference("referent")])),
  ]).layout_of(class)
}

test "a class that inherits from itself is soon given up on, however many others there are" {
  fields = List.filled(20, reference("next"))
  declarations = List.filled_by(20_000, index => (u64(index + 1), declared("Loop", 1, fields)))
  hierarchy = hierarchy_of(declarations)
  for (class, _) in declarations { expect hierarchy.layout_of(class) is none }
}

expect layout(each(2, 8)) == Layout { size: 16, offsets: [8] }
expect layout(1) == Layout { size: 16, offsets: [0, 8] }
expect layout(each(3, 9)) == Layout { size: 16, offsets: [0, 8], soft_offset: 0 }
expect layout(10) == Layout { size: 28, offsets: [4, 12, 20], soft_offset: 12 }
expect layout(4) == Layout { size: 28, offsets: [4, 20] }
expect layout(each(0, 5, 6, 7)) is none

// Lists a class and those above it, and goes through all of their fields.
fn plain_layout(class: u64, declarations: Map<u64, Declaration>) -> Layout? {
  var line: List<Declaration> = [try declarations.get(class)]
  while line[line.size - 1].superclass != 0 {
    if line.size > declarations.size { return none }
    line.push(try declarations.get(line[line.size - 1].superclass))
  }

  var plain = Layout {}
  is_weak = line.any(each => each.role is :weak)
  is_soft = not is_weak and line.any(each => each.role is :soft)
  for each in line {
    for field in each.fields {
      is_skipped = is_weak and each.role is :reference_base and field.is_referent
      if field.is_reference and not is_skipped { plain.offsets.push(plain.size) }
      if is_soft and each.role is :reference_base and field.is_referent {
        plain.soft_offset = plain.size
      }

      plain.size += field.size
    }
  }

  plain
}

test "a layout is the plain version's, in whatever order the classes come" (seed: u32) {
  var rng = random.new(seed)
  names: List<Text> = [
    "A", "B", "java.lang.ref.Reference", "java.lang.ref.WeakReference",
    "java.lang.ref.SoftReference",
  ]
  fields = [reference("referent"), reference("next"), Field.new("n", 2, false)]
  var declarations = List.filled_by(
    12,
    class => (
      u64(class),
      declared(
        names[rng.below(names.size)],
        u64(rng.below(if rng.below(8) == 0 { 14 } else { max(class, 1) })),
        List.filled_by(rng.below(3), _ => fields[rng.below(3)]),
      ),
    ),
  )

  rng.shuffle(edit declarations)
  var hierarchy = Hierarchy.new(), so_far = Map<u64, Declaration>()
  for (class, declaration) in declarations {
    hierarchy.declare(class, declaration)
    so_far[class] = declaration
    for asked in u64(0)..14 {
      expect hierarchy.layout_of(asked) == plain_layout(asked, so_far)
    }
  }
}
