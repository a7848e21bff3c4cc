// What a dump says about its classes: their names, and where an instance's references are.
import ./labels { Label, unlabeled }

// The types of fields and of array items, with their codes in a dump and their letters in a class's
// name. A reference's size is set by the dump.
pub table Primitive | code: u8 | letter: u8 | size: Int {
  boolean           | 4        | 'Z'        | 1
  char              | 5        | 'C'        | 2
  float             | 6        | 'F'        | 4
  double            | 7        | 'D'        | 8
  byte              | 8        | 'B'        | 1
  short             | 9        | 'S'        | 2
  int               | 10       | 'I'        | 4
  long              | 11       | 'J'        | 8
}

// The JVM writes UTF-8, except that a zero takes two bytes, and a character beyond the first 65,536
// is written as its two surrogates.
pub fn decode(bytes: [u8]) -> Text {
  if bytes.utf8() is some(text) { return text }

  var plain = List<u8>(), rest = bytes
  while not rest.is_empty() {
    match rest {
      [0xc0, 0x80, ..] => {
        plain.push(0)
        rest = rest[2..]
      }
      [0xed, 0xa0..=0xaf, 0x80..=0xbf, 0xed, 0xb0..=0xbf, 0x80..=0xbf, ..] => {
        code = 0x10000 + 1024 * surrogate_bits(rest) + surrogate_bits(rest[3..])
        plain.extend("{Char(code)}")
        rest = rest[6..]
      }
      else => {
        plain.push(rest[0])
        rest = rest[1..]
      }
    }
  }

  plain.utf8_lossy()
}

// Returns the ten bits that the surrogate in the first three bytes holds.
fn surrogate_bits(bytes: [u8]) -> u32 { u32(bytes[1] % 16) * 64 + bytes[2] % 64 }

// Turns the JVM's spelling of a class, such as `[Ljava/lang/Object;`, into Java's.
pub fn readable_name(internal: Str) -> Text {
  dimensions = internal.skip(0, "[")
  item = internal[dimensions..]
  name = if dimensions == 0 {
    item
  } else if Primitive.all.first_where(each => item.bytes == [each.letter]) is some(primitive) {
    primitive.name
  } else {
    item.trim_prefix("L").trim_suffix(";")
  }

  name.replace("/", ".") + "[]".repeat(dimensions)
}

// A marker doesn't follow the field `referent` of the base class, in an instance of a weak class or
// of one below it. It does follow a soft class's, which includes a finalizer's, but the JVM may
// still drop what that leads to.
pub type Role = ordinary | reference_base | weak | soft

pub table role_of(class_name: Str) -> Role {
  "java.lang.ref.Reference" => :reference_base
  "java.lang.ref.WeakReference" or "java.lang.ref.PhantomReference" => :weak
  "java.lang.ref.SoftReference" or "java.lang.ref.FinalReference" => :soft
  else                      => :ordinary
}

// Any number of fields or classes can share a long name, so none of them keeps a copy.
pub data Field { size: Int, is_reference: Bool, is_referent: Bool, label: Label }

pub fn Field.new(name: Str, size: Int, is_reference: Bool, label: Label = unlabeled) -> Field {
  Field { size, is_reference, is_referent: name == "referent", label }
}

// A class has only its own fields. `superclass` is an address, or 0 if there's none.
pub data Declaration { role: Role, superclass: u64, fields: List<Field> }

// An instance's size in the dump, and the offsets of the references that a marker follows. One of
// them may be a soft class's referent. If the fields have labels, there's one for each offset.
pub data Layout {
  size: Int = 0,
  offsets: List<Int> = [],
  soft_offset: Int? = none,
  labels: List<Label> = [],
}

// What a class adds up to, along with those above it. An instance has its own class's fields first,
// and then its superclass's, so each class's are `size` bytes from the end in any subclass too.
data Lineage {
  size: Int = 0,
  is_weak: Bool = false,
  is_soft: Bool = false,
  nearest_with_fields: u64? = none,  // This class or one above, that has fields of its own.
}

// A dump's classes, by their addresses. Each takes room for its own fields, but no inherited ones.
pub type Hierarchy {
  declarations: Map<u64, Declaration> = Map(),

  // A class is *complete* once all those above it are declared, so one in a circle never is.
  complete: Map<u64, Lineage> = Map(),
  waiting: Map<u64, List<u64>> = Map(),  // The others, by their superclass.
}

pub fn Hierarchy.new() -> Hierarchy { Hierarchy {} }

pub fn Hierarchy.has(self, class: u64) -> Bool { @declarations.has(class) }

// Classes may come in any order.
pub fn Hierarchy.declare(edit self, class: u64, take declaration: Declaration) {
  require not @has(class)

  superclass = declaration.superclass
  @declarations[class] = declaration
  if superclass != 0 and not @complete.has(superclass) {
    return @waiting.get_or_insert(superclass, []).push(class)
  }

  var ready: List<u64> = [class]
  while ready.pop() is some(next) {
    @complete[next] = @new_lineage(next)
    ready.append(@waiting.swap_remove(next) else [])
  }
}

fn Hierarchy.new_lineage(self, class: u64) -> Lineage {
  declaration = @declaration(class)
  above = @lineage_above(declaration)
  Lineage {
    size: above.size + declaration.fields.sum(field => field.size),
    is_weak: above.is_weak or declaration.role is :weak,
    is_soft: above.is_soft or declaration.role is :soft,
    nearest_with_fields: if declaration.fields.is_empty() {
      above.nearest_with_fields
    } else {
      class
    },
  }
}

// Returns each complete class, and the size of an instance.
pub fn Hierarchy.instance_sizes(self) -> List<(u64, Int)> {
  @complete.map((class, lineage) => (class, lineage.size))
}

// Returns none if the class or one above it isn't declared, or if they inherit in a circle. It
// takes about a step for each field, so no longer than reading an instance would.
pub fn Hierarchy.layout_of(self, class: u64) -> Layout? {
  whole = try @complete.get(class)
  var layout = Layout { size: whole.size }, next = whole.nearest_with_fields
  while next is some(declarer) {
    declaration = @declaration(declarer)
    var offset = whole.size - @lineage(declarer).size
    for field in declaration.fields {
      is_referent = field.is_referent and declaration.role is :reference_base
      if field.is_reference and not (is_referent and whole.is_weak) {
        layout.offsets.push(offset)
        if field.label != unlabeled { layout.labels.push(field.label) }
        if is_referent and whole.is_soft { layout.soft_offset = offset }
      }

      offset += field.size
    }

    next = @lineage_above(declaration).nearest_with_fields
  }

  layout
}

fn Hierarchy.declaration(self, class: u64) -> read Declaration {
  @declarations.get(class) else panic("the class has been declared")
}

fn Hierarchy.lineage(self, class: u64) -> Lineage {
  @complete.get(class) else panic("the class is complete")
}

fn Hierarchy.lineage_above(self, declaration: Declaration) -> Lineage {
  if declaration.superclass == 0 { Lineage {} } else { @lineage(declaration.superclass) }
}
