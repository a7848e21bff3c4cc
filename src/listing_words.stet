// Parses any stretch of a text listing, given where in a line it begins.
//
// It works a word at a time, since the line for one large array could be most of the file.
import masks
import ./batch { Batch, PackedBatch }

pub table Problem | message: Str {
  bad_address     | "expected an address of up to 64 bits, such as 40 or 0x28"
  missing_class   | "expected a class name after the address"
}

// What the next word on the line means.
pub type Expecting = first_word | class | reference | root | comment

// Where a stretch begins or ends.
pub data Place {
  expecting: Expecting = :first_word,
  address: u64 = 0,             // The object whose class is expected.
  partial_word: List<u8> = [],  // The start of a word that was cut off.
}

// What a stretch holds, up to its first problem. The batch's kinds index `class_names`.
pub data Parsed {
  batch: PackedBatch,
  class_names: List<List<u8>>,
  has_hex: Bool,
  line_count: Int,
  end: Place,
  problem: Problem?,
}

pub fn parse(take start: Place, text: [u8]) -> Parsed {
  var parser = Parser { place: start, batch: Batch.new(text.size / 16) }, problem: Problem? = none
  parser.feed(text) catch e { problem = e }
  Parsed {
    batch: (take parser.batch).pack(),
    class_names: parser.classes.names.keys(),
    has_hex: parser.has_hex,
    line_count: parser.line_count,
    end: take parser.place,
    problem,
  }
}

pub const separators = ascii_set(" \t\r\n")

type Parser {
  place: Place,
  batch: Batch,
  classes: Classes = Classes {},
  has_hex: Bool = false,
  line_count: Int = 0,
}

// The quick ways to read a word load this many bytes, which end where it does.
const window = 16

// Finding a block's separators first keeps each word from waiting for the one before it.
const block_size = 4096

simd fn Parser.feed(edit self, text: [u8]) {
  // The first word may have begun before the text, and the first few have no window in it.
  var start = 0
  while start < window and text[start..].find_in(separators) is some(size) {
    @read_word(@place.partial_word.take() + text[start..start + size])
    if text[start + size] == '\n' { @end_line() }
    start += size + 1
  }

  var ends = [u16(0); block_size + 64]
  for block in start..text.size by block_size {
    count = find_separators(text[block..].first_items(block_size), edit ends)
    for offset in ends[..count] {
      end = block + offset
      if end > start and not @read_usual_word(text, start, end) { @read_word(text[start..end]) }
      if text[end] == '\n' { @end_line() }
      start = end + 1
    }
  }

  @place.partial_word.extend(text[start..])
  @place.shorten_word()
}

// No address needs this many bytes, unless it begins with zeros.
const longest_address = 32

// Drops what doesn't matter from a word that was cut off, since it could be most of the file.
fn Place.shorten_word(edit self) {
  edit word = @partial_word
  if word.size <= longest_address { return }
  if @expecting is :comment or word[0] == '#' { return word.truncate(1) }
  if @expecting is :class { return }

  // The first two bytes stay, as they say whether it's in hex.
  spare = word.size - longest_address
  if word[2..2 + spare].any(digit => digit != '0') { fail Problem.bad_address }
  word.remove_range(2, 2 + spare)
}

// Puts the offset of each separator in `offsets`, and returns how many there are.
inline fn find_separators(text: [u8], edit offsets: [u16]) -> Int {
  require text.size <= block_size

  var count = 0, at: Size = 0
  while at + 64 <= text.size {
    row = text[at..at + 64]
    var mask = masks.bitmask_x64(k => is_separator(row[k]))
    end = count + mask.count_ones()

    // Storing a few too many takes fewer branches.
    while count < end {
      edit group = offsets[count..count + 8]
      for k in 0..8 {
        group[k] = u16(at + masks.first_set_bit(mask))
        mask = masks.clear_first_set_bit(mask)
      }

      count += 8
    }

    (count, at) = (end, at + 64)
  }

  for offset in at..text.size {
    offsets[count] = u16(offset)
    count += Int(is_separator(text[offset]))
  }

  count
}

inline fn is_separator(byte: u8) -> Bool {
  (byte == ' ') | (byte == '\n') | (byte == '\t') | (byte == '\r')
}

// Reads an object's short address or a class that has come up before. Otherwise it returns false.
inline fn Parser.read_usual_word(edit self, text: [u8], start: Int, end: Int) -> Bool {
  if @place.expecting is :class {
    class = @classes.recent(text, start, end) else return false
    @batch.add_object(@place.address, class)
    @place.expecting = :reference
  } else if @place.expecting is :first_word {
    @place.address = @short_address(text, start, end) else return false
    @place.expecting = :class
  } else if @place.expecting is :reference {
    @batch.add_reference(@short_address(text, start, end) else return false)
  } else {
    return false
  }

  true
}

// Reads any word, or nothing if it's empty.
fn Parser.read_word(edit self, word: [u8]) {
  if word.is_empty() { return }
  if word[0] == '#' { return @skip_rest_of_line() }
  match @place.expecting {
    :first_word if word == "root" => @place.expecting = :root
    :first_word => (@place.address, @place.expecting) = (@address(word), :class)
    :class => {
      @batch.add_object(@place.address, @classes.named(word))
      @place.expecting = :reference
    }
    :reference => @batch.add_reference(@address(word))
    :root => @batch.add_root(@address(word))
    :comment => {}
  }
}

inline fn Parser.skip_rest_of_line(edit self) {
  if @place.expecting is :class { fail Problem.missing_class }
  @place.expecting = :comment
}

inline fn Parser.end_line(edit self) {
  @skip_rest_of_line()
  @place.expecting = :first_word
  @line_count += 1
}

fn Parser.address(edit self, word: [u8]) -> u64 {
  digits = word.strip_prefix("0x") else return word.to_u64() else fail Problem.bad_address
  @has_hex = true
  digits.parse_digits_u64(16) else fail Problem.bad_address
}

// Returns none unless the word is an address whose digits fit in the window.
inline fn Parser.short_address(edit self, text: [u8], start: Int, end: Int) -> u64? {
  is_hex = text.load_be16(start) == 0x3078  // "0x"
  count = end - start - if is_hex { 2 } else { 0 }
  if count < 1 or count > window { return none }

  row = text[end - window..end]
  kept = last_bytes[count..count + window]
  var digits = [u8(0); window]
  for k in 0..window {
    (digit, letter) = (row[k] -% '0', (row[k] | 0x20) -% 'a')
    digits[k] = kept[k] & if digit < 10 { digit } else { min(letter, 6) + 10 }
  }

  if is_hex {
    if masks.bitmask_x16(k => digits[k] > 15) != 0 { return none }
    @has_hex = true

    var bytes = [u8(0); window]
    for k in 0..window / 2 { bytes[k] = (digits[2 * k] <<% 4) | digits[2 * k + 1] }
    bytes.load_be64(0)
  } else {
    if masks.bitmask_x16(k => digits[k] > 9) != 0 { return none }

    var twos = [u16(0); window / 2], fours = [u32(0); window / 4]
    for k in 0..window / 2 { twos[k] = u16(digits[2 * k]) * 10 + u16(digits[2 * k + 1]) }
    for k in 0..window / 4 { fours[k] = u32(twos[2 * k]) * 100 + u32(twos[2 * k + 1]) }
    (u64(fours[0]) * 10_000 + fours[1]) * 100_000_000 + u64(fours[2]) * 10_000 + fours[3]
  }
}

// From index n on, this masks all but the last n bytes of a window.
const last_bytes: List<u8> =
  List.filled_by(2 * window, index => if index < window { 0 } else { 0xff })

// Numbers a stretch's classes from 0.
type Classes {
  names: Map<List<u8>, u32> = Map(),

  // A cache of `names`, by the hash of a name's size and its last bytes.
  cache: List<Cached> = List.filled(cache_size, Cached {}),
  prefixes: List<u8> = [],  // What comes before those bytes, for each long name in the cache.
}

const cache_size = 512

data Key { size: Int = 0, high: u64 = 0, low: u64 = 0 }
data Cached { key: Key = Key {}, class: u32 = 0, prefix_start: u32 = 0 }

// `row` is the window that ends with the name.
inline fn Key.of(row: [u8], size: Int) -> Key {
  kept = last_bytes[min(size, window)..]
  Key {
    size,
    high: row.load_le64(0) & kept.load_le64(0),
    low: row.load_le64(8) & kept.load_le64(8),
  }
}

inline fn Key.slot(self) -> Int {
  Int(
    (((@high +% u64(@size)) *% 0x9e37_79b9_7f4a_7c15) ^ @low).mul_high(0xd6e8_feb8_6659_fd93)
      % cache_size
  )
}

inline fn Classes.recent(self, text: [u8], start: Int, end: Int) -> u32? {
  key = Key.of(text[end - window..end], end - start)
  cached = @cache[key.slot()]
  if cached.key != key { return none }
  if key.size > window
      and not @prefixes[cached.prefix_start..].starts_with(text[start..end - window]) {
    return none
  }

  cached.class
}

fn Classes.named(edit self, name: [u8]) -> u32 {
  count = u32(@names.size)
  class = @names.get_or_insert(name, count)

  var row = [u8(0); window]
  ending = name.last_items(window)
  row[window - ending.size..].copy_from(ending)
  key = Key.of(row, name.size)
  @cache[key.slot()] = Cached { key, class, prefix_start: u32(@prefixes.size) }
  @prefixes.extend(name[..name.size - ending.size])
  class
}
