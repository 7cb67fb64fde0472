// Feeds files to the parser. A large file is cut between wafers, and parsed on all cores.
import cores
import io
import ./parser { Parser }

const byte_order_mark = "\u{feff}"
const wafer_start = "\nwafer "

// Reads standard input if there's no path.
pub fn read_file(edit parser: Parser, path: Path?, piece_bytes: Size = 1 << 21) {
  require piece_bytes > 0

  opened = if path is some(name) { some(io.open(name)) } else { io.open_stdin() }
  file = take opened else return parse_whole(edit parser, io.stdin())

  // Only a parser that has seen all that came before can say what's wrong, and on which line.
  if parse_in_pieces(file, piece_bytes) is some(parsed) and parser.can_append(parsed) {
    parser.append(parsed)
  } else {
    parse_whole(edit parser, file.into_reader())
  }
}

// Returns none if the file is small or isn't a regular one, or if anything goes wrong.
fn parse_in_pieces(file: io.File, piece_bytes: Size) -> Parser? {
  stat = file.stat()
  if stat.kind is not :file or stat.size <= piece_bytes { return none }

  offsets = List.filled_by(stat.size.ceil_div(piece_bytes), piece => piece * piece_bytes)
  cores.fold(
    offsets,
    :in_order,
    Parser(),
    offset => parse_piece(file, offset, offset + piece_bytes, stat.size),
    (edit whole, take piece) => {
      if not whole.can_append(piece) { fail Clash {} }
      whole.append(piece)
    },
  ) catch _ {
    return none
  }
}

// Two pieces have a name in common, or maps of different sizes.
type Clash {}

// Parses the wafers that begin from one offset up to the other.
fn parse_piece(file: io.File, from: Size, to: Size, file_size: Size) -> Parser {
  var parser = Parser()
  start = if from == 0 { 0 } else { find_wafer(file, from, to) else return parser }
  end = find_wafer(file, to, file_size) else file_size
  reader = file.reader(start, end - start)
  if start == 0 { parse_whole(edit parser, reader) } else { parse_rest(edit parser, reader) }
  parser
}

// Returns the offset of the first line in a range that begins with `wafer `.
fn find_wafer(file: io.File, from: Size, to: Size) -> Size? {
  require from > 0

  if from >= to { return none }
  var reader = file.reader(from - 1, to - from + wafer_start.size - 1)
  while reader.fill(wafer_start.size) >= wafer_start.size {
    if reader.buffered().find_bytes(wafer_start) is some(at) { return reader.position() + at + 1 }
    reader.skip(reader.buffered().size - wafer_start.size + 1)
  }

  none
}

fn parse_whole(edit parser: Parser, take reader: io.Reader) {
  _ = reader.fill(byte_order_mark.size)
  if reader.buffered().starts_with(byte_order_mark) { reader.skip(byte_order_mark.size) }
  parse_rest(edit parser, reader)
}

fn parse_rest(edit parser: Parser, take reader: io.Reader) {
  loop {
    // Asking for twice what's left over keeps a very long line from being searched too often.
    wanted = 2 * reader.buffered().size + 1
    is_last = reader.fill(wanted) < wanted
    reader.skip(parser.add_lines(reader.buffered()))
    if is_last { break }
  }

  parser.add_line(reader.buffered())
  parser.end_file()
}
