expect readable_name("java/util/LinkedList$Node") == "java.util.LinkedList$Node"
expect readable_name("[Ljava/lang/Object;") == "java.lang.Object[]"
expect readable_name("[[J") == "long[][]"
expect readable_name("J") == "J"

test "any name can be read" (name: Text) { _ = readable_name(name) }

fn reference(name: Str) -> Field { Field { name, size: 8, is_reference: true } }

fn declared(name: Str, superclass: u64, take fields: List<Field> = []) -> Declaration {
  Declaration { name, superclass, fields }
}

fn layout(class: u64) -> Layout? {
  count = Field { name: "count", size: 4, is_reference: false }
  layout_of(class, Map.of_pairs([
    (u64(1), declared("java.lang.ref.Reference", 0, [reference("referent"), reference("queue")])),
    (2, declared("java.lang.ref.WeakReference", 1)),
    (3, declared("java.lang.ref.SoftReference", 1)),
    (4, declared("Entry", 2, [count, reference("referent")])),
    (5, declared("Orphan", 99)),
    (6, declared("Loop", 6)),
  ]))
}

test "a class that inherits from itself is soon given up on, however many others there are" {
  fields = List.filled(20, reference("next"))
  declarations =
    Map.of_pairs(List.filled_by(20_000, index => (u64(index + 1), declared("Loop", 1, fields))))
  for class, _ in declarations { expect layout_of(class, declarations) is none }
}

expect layout(2) == Layout { size: 16, offsets: [8] }
expect layout(3) == Layout { size: 16, offsets: [0, 8] }
expect layout(4) == Layout { size: 28, offsets: [4, 20] }
expect layout(each(0, 5, 6, 7)) is none
