// What a JVM's heap dump says about its classes: their names, and where an instance's references
// are.

// The types of fields and of array items, with their codes in a dump and their letters in a class's
// name. A reference's size is set by the dump.
pub table Primitive | code: u8 | letter: u8 | size: Int {
  boolean           | 4        | 'Z'        | 1
  char              | 5        | 'C'        | 2
  float             | 6        | 'F'        | 4
  double            | 7        | 'D'        | 8
  byte              | 8        | 'B'        | 1
  short             | 9        | 'S'        | 2
  int               | 10       | 'I'        | 4
  long              | 11       | 'J'        | 8
}

// Turns the JVM's spelling of a class, such as `[Ljava/lang/Object;`, into Java's.
pub fn readable_name(internal: Str) -> Text {
  dimensions = internal.skip(0, "[")
  item = internal[dimensions..]
  name = if dimensions == 0 {
    item
  } else if Primitive.all.first_where(each => item.bytes == [each.letter]) is some(primitive) {
    primitive.name
  } else {
    item.trim_prefix("L").trim_suffix(";")
  }

  name.replace("/", ".") + "[]".repeat(dimensions)
}

pub data Field { name: Text, size: Int, is_reference: Bool }

// A class has only its own fields. `superclass` is an address, or 0 if there's none.
pub data Declaration { name: Text, superclass: u64, fields: List<Field> }

// An instance's size in the dump, and the offsets of the references that a marker follows.
pub data Layout { size: Int = 0, offsets: List<Int> = [] }

// A marker doesn't follow the referents of these. It does keep a soft or a finalizable one alive.
const weak_classes: List<Text> = ["java.lang.ref.WeakReference", "java.lang.ref.PhantomReference"]

// Returns none if the class or one above it isn't declared, or if it inherits from itself.
pub fn layout_of(class: u64, declarations: Map<u64, Declaration>) -> Layout? {
  var layout = Layout {}, next = class, is_weak = false, seen = Set<u64>()

  // An instance has its own class's fields first, and then its superclass's.
  while seen.add(next) {
    declaration = try declarations.get(next)
    is_weak = is_weak or weak_classes.has(declaration.name)
    skips_referent = is_weak and declaration.name == "java.lang.ref.Reference"
    for field in declaration.fields {
      if field.is_reference and not (skips_referent and field.name == "referent") {
        layout.offsets.push(layout.size)
      }

      layout.size += field.size
    }

    next = declaration.superclass
    if next == 0 { return layout }
  }

  none
}
