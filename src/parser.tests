import random
import ./helpers { any_input, wafers_of }
import ./plain_parser { plain_parse }
import ./wafer { Wafer }

fn parse(text: [u8]) -> Batch? {
  var parser = Parser()
  parser.add_line(text[parser.add_lines(text)..])
  parser.end_file()
  parser.finish()
}

fn refusal(text: [u8]) -> Text {
  _ = parse(text) catch e { return "{e.line_number}: {e.message}" }
  "accepted"
}

const sample = """
  # Two wafers, out of order.
  wafer B
  machines 蝕刻-1 CMP-2
  machines PROBE
    -X-
    ..X

  wafer A
  ...
  XX-
  machines CMP-1
  """

test "reads wafers, and sorts them by name" {
  a = Wafer {
    name: "A",
    machines: ["CMP-1"],
    dies: [:passed, :passed, :passed, :failed, :failed, :untested],
  }

  b = Wafer {
    name: "B",
    machines: ["蝕刻-1", "CMP-2", "PROBE"],
    dies: [:untested, :failed, :untested, :passed, :passed, :failed],
  }

  batch = parse(sample) else panic("there are wafers")
  expect batch.grid == Grid { width: 3, height: 2 }
  expect wafers_of(batch) == [a, b]
}

expect parse("# Nothing here.\n") is none

test "a mistake is refused with its line" {
  expect refusal([0xff]) == "1: the line isn't UTF-8"
  expect refusal("..X") == "1: expected 'wafer NAME' first"
  expect refusal("machines M") == "1: expected 'wafer NAME' first"
  expect refusal("wafer") == "1: expected one name after 'wafer'"
  expect refusal("wafer A B") == "1: expected one name after 'wafer'"
  expect refusal("wafer A\u{1b}") == "1: a name has a control character"
  expect refusal("wafer A\nmachines M\u{1b}") == "2: a name has a control character"
  expect refusal("wafer A\nmachines #3") == "2: a comment needs a line of its own"
  expect refusal("wafer A\nmachines M") == "1: wafer A has no map"
  expect refusal("wafer A\nmachines\n.X") == "1: wafer A has no machines"

  start = "wafer A\nmachines M\n.X\n"
  expect refusal("{start}wafer A") == "4: there's already a wafer named A"
  expect refusal("{start}.X.") == "4: the row is 3 wide, but earlier rows are 2"
  expect refusal("{start}.1").starts_with("4: a row may hold only")
  expect refusal("{start}. X")
    .starts_with("4: expected 'wafer NAME', 'lot NAME', 'machines NAME...' or a row")
  expect refusal("{start}wafer B\nmachines M\n..\n..")
    == "4: wafer B is 2 high, but earlier wafers are 1"
}

test "a lot may be named anywhere among its wafer's lines" {
  var lines: List<Text> = ["wafer A", "machines M", ".X", "X."]
  lines.insert(each(1..=4), "lot #7")
  expect parse(lines.join("\n")).map(batch => batch.wafers[0].lot) == some(some("#7"))
}

test "a mistake in the lots is refused with its line" {
  expect refusal("lot L") == "1: expected 'wafer NAME' first"
  expect refusal("wafer A\nlot") == "2: expected one name after 'lot'"
  expect refusal("wafer A\nlot L # on hold") == "2: expected one name after 'lot'"
  expect refusal("wafer A\nlot L\u{1b}") == "2: a name has a control character"
  expect refusal("wafer A\nlot L\nmachines M\nlot L") == "4: wafer A already has a lot"

  // It makes no difference whether the wafers have a tested die.
  rest = "machines M\n{each(".X", "--")}\n"
  expect refusal("wafer A\nlot L\n{rest}wafer B\n{rest}wafer C\n{rest}")
    == "5: wafer B has no lot, but earlier wafers do"
  expect refusal("wafer A\n{rest}wafer B\n{rest}lot L\nwafer C\nlot L\n{rest}")
    == "4: wafer B has a lot, but earlier wafers don't"
}

test "a comment changes no wafer, and is refused unless it has a line of its own" (seed: u64) {
  var rng = random.new(seed)
  lines = sample.lines().map(line => copy line)
  words = ["", "was", "ETCH-3", "蝕刻-2", "#", "..X", "wafer", "machines"]
  space = [" ", "\t", "\u{3000}"][rng.below(3)]
  comment = "#" + List.filled_by(rng.below(4), _ => words[rng.below(words.size)]).join(space)
  expected = parse(sample).map(batch => wafers_of(batch))

  for at, line in lines {
    var commented = copy lines
    commented[at] = "{line}{space}{comment}"
    text = commented.join("\n")
    if line.is_blank() or line.starts_with("#") {
      expect parse(text).map(batch => wafers_of(batch)) == expected
    } else {
      expect refusal(text).starts_with("{at + 1}: ")
    }
  }
}

test "damaged input is refused, or gives whole maps" (position: u16, new_byte: u8?) {
  var input = copy sample.bytes
  at = Int(position) % input.size
  if new_byte is some(byte) { input[at] = byte } else { input.truncate(at) }

  parsed = parse(input) catch _ { return }
  if parsed is some(batch) {
    expect wafers_of(batch).all(wafer => wafer.dies.size == batch.grid.size())
  }
}

test "reads or refuses what the plain version does, wherever the text is cut" (seed: u64) {
  var rng = random.new(seed)
  text = any_input(edit rng)
  var parser = Parser(), at = 0, end = 0
  {
    while end < text.size {
      end = min(end + rng.below(2000), text.size)
      at += parser.add_lines(text[at..end])
    }

    parser.add_line(text[at..])
    parser.end_file()
  } catch e {
    expect plain_parse(text) == :refused(e.line_number, e.message)
    return
  }

  batch = parser.finish()
  expect plain_parse(text)
    == :accepted(batch.map(one => wafers_of(one)) else [], batch?.untested else [])
}
