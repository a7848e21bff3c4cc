// Reads a heap from a text listing, which has a line for each object, in any order:
//
//     root 0x10            # root ADDRESS...
//     0x10 CallLog 0x28    # ADDRESS CLASS REFERENCE...
//     0x28 Call
//
// It works a word at a time, since the line for one large array could be most of the file.
import ./heap { Builder, Class, Heap, Notation }

pub table Problem | message: Str {
  bad_address     | "expected an address of up to 64 bits, such as 40 or 0x28"
  missing_class   | "expected a class name after the address"
}

pub data BadLine { number: Int, problem: Problem }

pub BadLine is Shown {
  fn text(self) -> Text { "line {@number}: {@problem.message}" }
}

const separators = ascii_set(" \t\r\n")

// What the next word on the line means.
type Expecting = first_word | class(address: u64) | reference | root | comment

pub type Parser {
  builder: Builder = Builder.new(),
  classes: Map<List<u8>, Class> = Map(),
  notation: Notation = :decimal,
  expecting: Expecting = :first_word,
  line_number: Int = 1,

  // The start of a word that the last chunk cut off.
  partial_word: List<u8> = [],
}

pub fn Parser.new() -> Parser { Parser {} }

// Reads the next chunk of the listing, which may end anywhere.
pub fn Parser.feed(edit self, chunk: [u8]) {
  var rest = chunk
  while rest.find_in(separators) is some(end) {
    if not @partial_word.is_empty() {
      @read_word(replace(edit @partial_word, []) + rest[..end])
    } else if end > 0 {
      @read_word(rest[..end])
    }

    if rest[end] == '\n' { @end_line() }
    rest = rest[end + 1..]
  }

  @partial_word.extend(rest)
}

pub fn Parser.finish(take self) -> Heap {
  @feed("\n")
  @builder.finish(@notation)
}

fn Parser.read_word(edit self, word: [u8]) {
  if word[0] == '#' { return @skip_rest_of_line() }
  match @expecting {
    :first_word => @expecting = if word == "root" { :root } else { :class(@address(word)) }
    :class(address) => {
      class = @class_named(word)
      @builder.add_object(address, class)
      @expecting = :reference
    }
    :reference => @builder.add_reference(@address(word))
    :root => @builder.add_root(@address(word))
    :comment => {}
  }
}

fn Parser.skip_rest_of_line(edit self) {
  if @expecting is :class(_) { fail @bad_line(:missing_class) }
  @expecting = :comment
}

fn Parser.end_line(edit self) {
  @skip_rest_of_line()
  @expecting = :first_word
  @line_number += 1
}

fn Parser.class_named(edit self, name: [u8]) -> Class {
  if @classes.get(name) is some(class) { return class }
  class = @builder.add_class(name.utf8_lossy())
  @classes[copy name] = class
  class
}

fn Parser.address(edit self, word: [u8]) -> u64 {
  digits = word.strip_prefix("0x") else return word.to_u64() else fail @bad_line(:bad_address)
  @notation = :hex
  parse_hex(digits) else fail @bad_line(:bad_address)
}

fn Parser.bad_line(self, problem: Problem) -> BadLine { BadLine { number: @line_number, problem } }

// `parse_digits` stops at 63 bits, and a tagged or kernel address uses all 64.
fn parse_hex(digits: [u8]) -> u64? {
  if digits.is_empty() { return none }
  var value = u64(0)
  for digit in digits {
    if value >> 60 != 0 { return none }
    value = (value << 4) | u64(try digit.to_digit(16))
  }

  value
}
