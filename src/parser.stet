// Reads wafers from text. README.md describes the format.
import siphash
import unicode
import ./batch { Batch, BatchBuilder }
import ./routes { Machine, stands_for }
import ./row_bits { RowBits }
import ./wafer { Die, Grid }

pub data InvalidInput { line_number: Int, message: Text }

// A wafer whose lines are still being read. Its rows and visits are in the parser's own lists.
data Draft { name: Text, line_number: Int, lot: Text? = none }

// A whole `machines` line, with its line feed, and the machines that it names.
data KnownLine { text: List<u8>, machines: List<Machine>, names: ProofOnly<List<Text>> }

pub type Parser {
  builder: BatchBuilder = BatchBuilder(),
  name_hashes: Set<u64> = Set(),
  draft: Draft? = none,
  visits: List<Machine> = [],
  visited: ProofOnly<List<Text>> = proof_only([]),  // The names that the draft's lines have given.
  rows: RowBits? = none,  // The first row sets the width, and the first wafer sets the height.
  height: Size? = none,
  last_machines: KnownLine? = none,  // The next wafer often repeats this line.
  line_number: Int = 0,
}
  claim stands_for(@visits, @builder.book.names(), @visited)
  claim if @last_machines is some(line) {
    stands_for(line.machines, @builder.book.names(), line.names)
  }

pub fn Parser.new() -> Parser { Parser {} }

// Reads the whole lines of `text`, and returns how many bytes they take.
pub fn Parser.add_lines(edit self, text: [u8]) -> Size {
  var at: Size = 0
  loop {
    if @draft is not none { at += @add_familiar_lines(text[at..]) }
    end = at + (text[at..].find('\n') else return at) + 1
    @add_line(text[at..end])
    at = end
  }
}

// Reads the lines that need no splitting into words, and returns how many bytes they take.
fn Parser.add_familiar_lines(edit self, text: [u8]) -> Size {
  var at: Size = 0
  if @last_machines is some(line) and text.starts_with(line.text) {
    @visits.extend(line.machines)
    @visited = proof_only(@visited + line.names)
    @line_number += 1
    at = line.text.size
  }

  edit rows = @rows else return at
  (row_count, size) = rows.add_rows(text[at..])
  @line_number += row_count
  at + size
}

// Reads any one line, with or without its ending.
pub fn Parser.add_line(edit self, bytes: [u8]) {
  @line_number += 1
  line = bytes.utf8() else fail @invalid("the line isn't UTF-8")
  is_plain = bytes.skip(0, plain_text) == bytes.size
  words = if is_plain { line.words().list() } else { unicode.words(line) }
  if words.is_empty() or words[0].starts_with("#") { return }

  match words {
    ["wafer", name] => @start_wafer(name, is_plain)
    ["wafer", ..] => fail @invalid("expected one name after 'wafer'")
    ["lot", name] => @set_lot(name, is_plain)
    ["lot", ..] => fail @invalid("expected one name after 'lot'")
    ["machines", ..] => @add_machines(bytes, words[1..], is_plain)
    [row] => @add_row(row)
    else =>
      fail @invalid("expected 'wafer NAME', 'lot NAME', 'machines NAME...' or a row with no spaces")
  }
}

// A wafer can't continue into the next file.
pub fn Parser.end_file(edit self) {
  @end_wafer()
  @line_number = 0
}

// Whether the two parsers' texts would have been accepted one after the other.
pub fn Parser.can_append(self, later: Parser) -> Bool {
  if @height is none or later.height is none { return true }
  @rows?.width == later.rows?.width
    and @height == later.height
    and @builder.has_lots() == later.builder.has_lots()
    and not later.name_hashes.any(name => @name_hashes.has(name))
}

// Both parsers are at the end of a file, and `can_append` is true.
pub fn Parser.append(edit self, take later: Parser) {
  require @draft is none, later.draft is none

  if later.height is none { return }
  if @height is none {
    self = later
  } else {
    @name_hashes.add_all(later.name_hashes)
    @builder.append(take later.builder)
  }
}

// Returns none if there were no wafers.
pub fn Parser.finish(take self) -> Batch? {
  require @draft is none

  grid = Grid { width: try @rows?.width, height: try @height }
  (take @builder).finish(grid)
}

fn Parser.start_wafer(edit self, name: Str, is_plain: Bool) {
  @end_wafer()
  if not is_plain { @check_name(name) }
  if not @name_hashes.add(hash(name)) and @builder.wafers.any(wafer => wafer.name == name) {
    fail @invalid("there's already a wafer named {name}")
  }

  @draft = Draft { name, line_number: @line_number }
}

// The key needn't be secret, since names that collide only cost a search.
fn hash(name: Str) -> u64 { siphash.siphash13([0; 16], 0, name) }

fn Parser.set_lot(edit self, name: Str, is_plain: Bool) {
  if not is_plain { @check_name(name) }
  draft = @draft else fail @invalid("expected 'wafer NAME' first")
  if draft.lot is not none { fail @invalid("wafer {draft.name} already has a lot") }
  @draft = Draft { ..draft, lot: name }
}

fn Parser.add_machines(edit self, line: [u8], names: [Str], is_plain: Bool) {
  if names.any(name => name.starts_with("#")) { fail @invalid("a comment needs a line of its own") }
  if not is_plain {
    for name in names { @check_name(name) }
  }

  if @draft is none { fail @invalid("expected 'wafer NAME' first") }
  machines = @builder.add_machines(names)
  named: ProofOnly<List<Text>> = proof_only(names.map(name => copy name))
  @visits.extend(machines)
  @visited = proof_only(@visited + named)
  if line.ends_with("\n") {
    @last_machines = KnownLine { text: line, machines, names: named }
  }
}

fn Parser.add_row(edit self, row: [u8]) {
  if row.skip(0, die_symbols) < row.size {
    fail @invalid("a row may hold only '.' (passed), 'X' (failed) and '-' (untested)")
  }

  width = @rows?.width else row.size
  if row.size != width {
    fail @invalid("the row is {row.size} wide, but earlier rows are {width}")
  }

  if @draft is none { fail @invalid("expected 'wafer NAME' first") }
  if @rows is none { @rows = RowBits(width) }
  if edit @rows is some(rows) { rows.add_row(row) }
}

fn Parser.end_wafer(edit self) {
  Draft { name, line_number, lot } = @draft.take() else return
  row_count = @rows?.row_count() else 0
  height = @height else row_count
  if (flaw(@visits, row_count, height) else @lot_flaw(lot is not none)) is some(message) {
    fail InvalidInput { line_number, message: "wafer {name} {message}" }
  }

  @height = height
  edit rows = @rows else panic("the wafer has a map")
  @builder.add(name, lot, @visits, @visited, rows)
  rows.clear()
  @visits.clear()
  @visited = proof_only([])
}

fn flaw(visits: [Machine], row_count: Size, height: Size) -> Text? {
  if row_count == 0 { return "has no map" }
  if row_count != height {
    return "is {row_count} high, but earlier wafers are {height}"
  }

  // A missing history would read as "visited nothing", and make innocent machines look selective.
  if visits.is_empty() { return "has no machines" }

  none
}

fn Parser.lot_flaw(self, has_lot: Bool) -> Text? {
  if @builder.wafers.is_empty() or has_lot == @builder.has_lots() { return none }
  if has_lot { "has a lot, but earlier wafers don't" } else { "has no lot, but earlier wafers do" }
}

// Names are printed in the report, so they mustn't be able to control a terminal.
fn Parser.check_name(self, name: Str) {
  if name.chars.any(c => c.is_unsafe_to_print()) { fail @invalid("a name has a control character") }
}

fn Parser.invalid(self, message: Str) -> InvalidInput {
  InvalidInput { line_number: @line_number, message }
}

const die_symbols = ascii_set_where(symbol => Die.all.any(die => die.symbol == symbol))

// A line of just these has no control character in a name, and no unusual space.
const plain_text = ascii_set_where(c => c is ' '..='~' | '\t' | '\r' | '\n')
