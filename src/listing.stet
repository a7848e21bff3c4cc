// Reads a heap from a text listing, which has a line for each object, in any order:
//
//     root 0x10            # root ADDRESS...
//     0x10 CallLog 0x28    # ADDRESS CLASS REFERENCE...
//     0x28 Call
//
// The listing is cut into pieces at any byte, and they're parsed on all cores. What a piece's first
// line means depends on the pieces before it, so that's settled as they're joined.
import cores
import io
import ./heap { Builder, Heap, Notation }
import ./input { Input, read_part }
import ./listing_words { Parsed, Place, Problem, parse, separators }

pub data BadLine { number: Int, problem: Problem }

pub BadLine is Shown {
  fn text(self) -> Text { "line {@number}: {@problem.message}" }
}

// A piece of the default size stays in a core's cache, along with what's parsed from it.
pub fn read(take source: Input, piece_size: Size = 1 << 18) -> Heap {
  require piece_size > 0

  Input { reader, file } = take source
  if file is some(whole) and reader.size() is some(size) {
    offsets = List.filled_by(size.ceil_div(piece_size), index => index * piece_size)
    return cores
      .fold(
        offsets,
        :in_order,
        Listing {},
        offset => Piece.of(read_part(whole, offset, min(piece_size, size - offset))),
        (edit listing, take piece) => listing.add_piece(piece),
      )
      .finish()
  }

  (listing, _) = cores.fold_stream(
    reader,
    (edit stream) => next_text(edit stream, piece_size),
    :in_order,
    Listing {},
    text => Piece.of(text),
    (edit so_far, take piece) => so_far.add_piece(piece),
  )

  listing.finish()
}

fn next_text(edit stream: io.Reader, size: Size) -> List<u8>? {
  if stream.fill(size) == 0 { return none }
  text = copy stream.buffered().first_items(size)
  stream.skip(text.size)
  text
}

data Piece {
  first_word: List<u8>,  // With the separator after it.
  rest_of_line: List<u8>,
  as_references: Parsed?,  // What the rest of the line holds, if it's the middle of a long array's.
  later_lines: Parsed?,
}

fn Piece.of(text: [u8]) -> Piece {
  word_end = text.find_in(separators).map(at => at + 1) else text.size
  line_end = text.find('\n').map(at => at + 1) else text.size
  rest_of_line = text[word_end..line_end]
  Piece {
    first_word: text[..word_end],
    rest_of_line,
    as_references: if rest_of_line.size > text.size / 64 {
      parse(Place { expecting: :reference }, rest_of_line)
    } else {
      none
    },
    later_lines: if line_end < text.size { parse(Place {}, text[line_end..]) } else { none },
  }
}

// The pieces that have been joined so far.
type Listing {
  builder: Builder = Builder.new(),
  kind_count: Int = 0,  // Each class has one kind, with the same number.
  notation: Notation = :decimal,
  place: Place = Place {},
  line_number: Int = 1,
}

fn Listing.add_piece(edit self, take piece: Piece) {
  @add_text(piece.first_word)
  if @place.expecting is :reference and take piece.as_references is some(parsed) {
    @add(parsed)
  } else {
    @add_text(piece.rest_of_line)
  }

  if take piece.later_lines is some(parsed) { @add(parsed) }
}

fn Listing.add_text(edit self, text: [u8]) { @add(parse(replace(edit @place, Place {}), text)) }

fn Listing.add(edit self, take parsed: Parsed) {
  @line_number += parsed.line_count
  if parsed.problem is some(problem) { fail BadLine { number: @line_number, problem } }
  if parsed.has_hex { @notation = :hex }
  @place = take parsed.end

  kinds = parsed.class_names.map(name => {
    class = @builder.class_called(name)
    if class == @kind_count { @kind_count = @builder.add_kind(class) + 1 }
    class
  })

  for edit kind in parsed.batch.kinds { kind = kinds[kind] }
  @builder.add_batch(take parsed.batch)
}

fn Listing.finish(take self) -> Heap {
  @add_text("\n")
  @builder.finish(@notation)
}
