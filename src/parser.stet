// Reads wafers from text, a line at a time. README.md describes the format.
import unicode
import ./batch { Batch, Entry }
import ./routes { Machine, RouteBook }
import ./wafer { Die, Grid }

pub data InvalidInput { line_number: Int, message: Text }

// A wafer whose lines are still being read.
data Draft {
  name: Text,
  line_number: Int,
  visits: List<Machine> = [],
  dies: List<Die> = [],
  row_count: Size = 0,
}

pub type Parser {
  wafers: List<Entry> = [],
  book: RouteBook = RouteBook(),
  names: Set<Text> = Set(),
  draft: Draft? = none,
  width: Size? = none,  // The first row sets the width, and the first wafer sets the height.
  height: Size? = none,
  line_number: Int = 0,
}

pub fn Parser.new() -> Parser { Parser {} }

pub fn Parser.add_line(edit self, bytes: [u8]) {
  @line_number += 1
  line = bytes.utf8() else fail @invalid("the line isn't UTF-8")
  words = unicode.words(line)
  if words.is_empty() or words[0].starts_with("#") { return }

  match words {
    ["wafer", name] => @start_wafer(name)
    ["wafer", ..] => fail @invalid("expected one name after 'wafer'")
    ["machines", ..] => @add_machines(words[1..])
    [row] => @add_row(row)
    else => fail @invalid("expected 'wafer NAME', 'machines NAME...' or a row with no spaces")
  }
}

// A wafer can't continue into the next file.
pub fn Parser.end_file(edit self) {
  @end_wafer()
  @line_number = 0
}

// Returns none if there were no wafers. They're sorted by name, so that no tie is ever settled by
// the order of the input.
pub fn Parser.finish(take self) -> Batch? {
  require @draft is none

  grid = Grid { width: try @width, height: try @height }
  @wafers.sort_by(wafer => wafer.name[..])
  Batch(grid, take @wafers, take @book)
}

fn Parser.start_wafer(edit self, name: Str) {
  @end_wafer()
  @check_name(name)
  if not @names.add(name) { fail @invalid("there's already a wafer named {name}") }
  @draft = Draft { name, line_number: @line_number }
}

fn Parser.add_machines(edit self, names: [Str]) {
  for name in names { @check_name(name) }
  edit draft = @draft else fail @invalid("expected 'wafer NAME' first")
  for name in names { draft.visits.push(@book.add_machine(name)) }
}

fn Parser.add_row(edit self, row: [u8]) {
  if row.skip(0, die_symbols) < row.size {
    fail @invalid("a row may hold only '.' (passed), 'X' (failed) and '-' (untested)")
  }

  width = @width else row.size
  if row.size != width {
    fail @invalid("the row is {row.size} wide, but earlier rows are {width}")
  }

  @width = width

  edit draft = @draft else fail @invalid("expected 'wafer NAME' first")
  for symbol in row { draft.dies.push(die_for(symbol)) }
  draft.row_count += 1
}

fn Parser.end_wafer(edit self) {
  Draft { name, line_number, visits, dies, row_count } = @draft.take() else return
  height = @height else row_count
  if flaw(visits, row_count, height) is some(message) {
    fail InvalidInput { line_number, message: "wafer {name} {message}" }
  }

  @height = height
  @wafers.push(Entry { name, route: @book.add_route(visits), dies })
}

fn flaw(visits: [Machine], row_count: Size, height: Size) -> Text? {
  if row_count == 0 { return "has no map" }
  if row_count != height {
    return "is {row_count} high, but earlier wafers are {height}"
  }

  // A missing history would read as "visited nothing", and make innocent machines look selective.
  if visits.is_empty() { return "has no machines" }

  none
}

// Names are printed in the report, so they mustn't be able to control a terminal.
fn Parser.check_name(self, name: Str) {
  if name.chars.any(c => c.is_unsafe_to_print()) { fail @invalid("a name has a control character") }
}

fn Parser.invalid(self, message: Str) -> InvalidInput {
  InvalidInput { line_number: @line_number, message }
}

const die_symbols = ascii_set_where(symbol => Die.all.any(die => die.symbol == symbol))

fn die_for(symbol: u8) -> Die {
  Die.all.first_where(die => die.symbol == symbol) else panic("the row's symbols were checked")
}
