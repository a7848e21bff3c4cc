// The snapshot that's being read, which is a file or a stream.
import io

// If it's a regular file, `file` lets several cores read parts of it at once. `reader` then only
// works while `file` is kept.
pub data Input { reader: io.Reader, file: io.File? }

// Opens standard input if there's no path.
pub fn Input.open(path: Path?) -> Input {
  file = if path is some(name) {
    io.open(name)
  } else {
    io.open_stdin() else return Input { reader: io.stdin(), file: none }
  }

  // A pipe has no size, and files in /proc claim to be empty.
  if (file.reader().size() else 0) == 0 { return Input { reader: file.into_reader(), file: none } }
  Input { reader: file.reader(), file }
}

// Reads a part of a file that was there when it was opened.
pub fn read_part(file: io.File, offset: Int, size: Int) -> List<u8> {
  file.read_exact(offset, size) else fail file.error(:busy)
}
