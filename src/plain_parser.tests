// The plain version of the parser, which splits every line into words and keeps every name and die.
import unicode
import ./wafer { Die, Wafer }

// The wafers that have a tested die and the names of the others, or else a line and its mistake.
pub type Outcome = accepted(List<Wafer>, List<Text>) | refused(Int, Text)

data Mistake { line_number: Int, message: Text }

type PlainParser {
  wafers: List<Wafer> = [],
  draft: (Wafer, Int)? = none,  // With the number of its first line.
  width: Size? = none,
  line_number: Int = 0,
}

pub fn plain_parse(text: [u8]) -> Outcome {
  var parser = PlainParser {}
  {
    for line in text.split('\n') { parser.add_line(line) }
    parser.end_wafer()
  } catch e {
    return :refused(e.line_number, e.message)
  }

  wafers = parser.wafers.sorted_by(wafer => wafer.name[..])
  untested = wafers.filter(wafer => wafer.dies.all(die => die is :untested)).map(one => one.name)
  :accepted(wafers.filter(wafer => not untested.has(wafer.name)), untested)
}

fn PlainParser.add_line(edit self, bytes: [u8]) {
  @line_number += 1
  words = unicode.words(bytes.utf8() else fail @mistake("the line isn't UTF-8"))
  if words.is_empty() or words[0].starts_with("#") { return }

  match words {
    ["wafer", name] => {
      @end_wafer()
      @check_name(name)
      if @wafers.any(wafer => wafer.name == name) {
        fail @mistake("there's already a wafer named {name}")
      }

      @draft = (Wafer { name, machines: [], dies: [] }, @line_number)
    }
    ["wafer", ..] => fail @mistake("expected one name after 'wafer'")
    ["lot", name] => {
      @check_name(name)
      edit draft = @draft else fail @mistake("expected 'wafer NAME' first")
      if draft.0.lot is not none { fail @mistake("wafer {draft.0.name} already has a lot") }
      draft.0.lot = name
    }
    ["lot", ..] => fail @mistake("expected one name after 'lot'")
    ["machines", ..] => {
      if words.any(word => word[0] == '#') { fail @mistake("a comment needs a line of its own") }
      for name in words[1..] { @check_name(name) }
      edit draft = @draft else fail @mistake("expected 'wafer NAME' first")
      for name in words[1..] { _ = draft.0.machines.push_unique(name) }
    }
    [row] => @add_row(row)
    else =>
      fail @mistake("expected 'wafer NAME', 'lot NAME', 'machines NAME...' or a row with no spaces")
  }
}

fn PlainParser.add_row(edit self, row: [u8]) {
  dies = row.filter_map(symbol => Die.all.first_where(die => die.symbol == symbol))
  if dies.size < row.size {
    fail @mistake("a row may hold only '.' (passed), 'X' (failed) and '-' (untested)")
  }

  width = @width else row.size
  if row.size != width {
    fail @mistake("the row is {row.size} wide, but earlier rows are {width}")
  }

  @width = width
  edit draft = @draft else fail @mistake("expected 'wafer NAME' first")
  for die in dies { draft.0.dies.push(die) }
}

fn PlainParser.end_wafer(edit self) {
  (wafer, line_number) = @draft.take() else return
  row_count = wafer.dies.size / (@width else 1)
  height = (@wafers.first()?.dies.size else wafer.dies.size) / (@width else 1)
  flaw = if row_count == 0 {
    "has no map"
  } else if row_count != height {
    "is {row_count} high, but earlier wafers are {height}"
  } else if wafer.machines.is_empty() {
    "has no machines"
  } else if wafer.lot is none and @wafers.any(earlier => earlier.lot is not none) {
    "has no lot, but earlier wafers do"
  } else if wafer.lot is not none and @wafers.any(earlier => earlier.lot is none) {
    "has a lot, but earlier wafers don't"
  } else {
    @wafers.push(wafer)
    return
  }

  fail Mistake { line_number, message: "wafer {wafer.name} {flaw}" }
}

fn PlainParser.check_name(self, name: Str) {
  if name.chars.any(c => c.is_unsafe_to_print()) { fail @mistake("a name has a control character") }
}

fn PlainParser.mistake(self, message: Str) -> Mistake {
  Mistake { line_number: @line_number, message }
}
