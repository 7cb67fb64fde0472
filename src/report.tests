import random
import ./helpers { Margins, batch_with, dies_of, is_as_rare_as, related_maps }
import ./invent { LotSize, invent_wafer }
import ./overlap { Overlap }
import ./reports/whole { suspect_rows }
import ./wafer { Grid, Wafer }

const grid = Grid { width: 5, height: 5 }

fn wafer(name: Str, route: Str, map: Str) -> Wafer {
  Wafer { name, machines: route.words().map(word => copy word), dies: dies_of(map) }
}

// Three wafers have an edge ring. All nine were washed, and only those three saw the twins.
fn sample_wafers() -> List<Wafer> {
  var wafers: List<Wafer> = [
    wafer("A", "WASH ETCH STRIP OVEN", "-XXX- X...X X...X X...X -XXX-"),
    wafer("B", "WASH ETCH STRIP OVEN", "-XXX- X...X X.X.X X...X -XXX-"),
    wafer("C", "WASH STRIP OVEN ETCH", "-X-X- X...X X...X X...X -XXX-"),
    wafer("D", "WASH OVEN", "-...- .X... ..... ..... -...-"),
  ]
  for name in "E F G H I".words() {
    wafers.push(wafer(name, "WASH", "-...- ..... ..... ..... -...-"))
  }

  wafers
}

fn sample() -> Batch { batch_with(grid, sample_wafers()) }

test "a whole report" {
  // The chances are 1 and 4 of the 84 ways to choose three wafers.
  expect report(sample(), Options { details: false }) == """
    9 wafers on a 5 x 5 grid.
    1 family, and 6 wafers in no family.
    Failure rate in the pictures:  . under 15%  :: 15%+  xx 35%+  ## 60%+

    Family 1: 3 wafers, mean score 0.97

        ######
      ## . . .##
      ## .:: .##
      ## . . .##
        ######

      Suspect       This family  Other wafers  Chance  Evidence
      ETCH = STRIP     3/3 100%      0/6   0%  1.2e-2  strong
      OVEN             3/3 100%      1/6  17%  4.8e-2  weak

      Wafers: A B C

    """
}

test "--top cuts the list without parting the twins" {
  text = report(sample(), Options { top: 1, details: false })
  expect text.contains("ETCH = STRIP") and not text.contains("OVEN")
  expect text.contains("and 1 more, past --top 1")
}

test "--details gives each wafer's counts" {
  expect report(sample(), Options { details: true }).lines().last_items(4) == [
    "  Wafer  Compared  Failed  Shared  Expected  Score  Angle",
    "  A            21      12      12       6.9   1.00    0.0",
    "  B            21      13      12       7.4   0.91    0.0",
    "  C            20      11      11       6.0   1.00    0.0",
  ]
}

test "says so when a family has no suspect" {
  var wafers = sample_wafers()
  for edit one in wafers { one.machines = ["WASH"] }
  text = report(batch_with(grid, wafers), Options { details: false })
  expect text.contains("No machine is unusually common") and not text.contains("WASH")
}

test "says so when there's no family" {
  expect report(sample(), Options { min_size: each(4, Int.max_value()), details: false })
    == "9 wafers on a 5 x 5 grid.\n0 families, and 9 wafers in no family.\n"
}

test "a wafer with no tested die is named, and changes nothing else" {
  var wafers = sample_wafers()
  wafers.insert(0, wafer("SCRAP", "ETCH", "-".repeat(25)))
  text = report(batch_with(grid, wafers), Options { details: false })
  note = "Left out, with no tested die: SCRAP\n\n"
  expect text.contains(note)
  expect text.replace(note, "") == report(sample(), Options { details: false })
}

test "every wafer may be untested" {
  batch = batch_with(Grid { width: 1, height: 1 }, [wafer("A", "M", "-")])
  expect report(batch, Options { details: false }).contains("0 families")
}

test "the printed names and counts are true of the wafers, at any --top" (seed: u64) {
  var rng = random.new(seed)
  tools = ["A", "B", "C", "D", "E"]
  lots = List.filled_by(rng.between(2, 8), _ => tools.filter(_ => rng.chance(0.5)))
  var wafers = List<Wafer>(), family = List<Wafer>()
  for number in 0..40 {
    lot = rng.below(lots.size)
    var route = lots[lot].flat_map(tool => ["{tool}1", "{tool}2"].list()) + ["WASH", "WASH"]
    rng.shuffle(edit route)
    is_scarred = number < 3 or rng.chance(if lot == 0 { 0.9 } else { 0.05 })
    map = if is_scarred { "X".repeat(12) + ".".repeat(13) } else { ".".repeat(25) }
    wafers.push(wafer("W{number}", route.join(" "), map))
    if is_scarred { family.push(wafers[number]) }
  }

  // This one would part the twins, and clear WASH of being everywhere, if it counted.
  batch = batch_with(grid, [wafer("SCRAP", "A1 B2", "-".repeat(25))] + wafers)
  all_rows = suspect_rows(report(batch, Options { top: 99, details: false }))
  top = rng.between(1, 3)
  expect suspect_rows(report(batch, Options { top, details: false })) == all_rows.first_items(top)

  for tool in tools {
    second = wafers.count(one => one.machines.has("{tool}1"))
    shared = family.count(one => one.machines.has("{tool}1"))
    overlap = Overlap { total: 40, first: family.size, second, shared }
    is_suspect = overlap.is_above_expected() and is_as_rare_as(overlap, 20)
    own_rows = all_rows.filter(words => words.has("{tool}1") or words.has("{tool}2"))
    expect own_rows.size == Int(is_suspect)
    for words in own_rows {
      expect words.has("{tool}1") and words.has("{tool}2") and not words.has("WASH")
      expect words.filter(word => word.has('/')).join(" ")
        == "{shared}/{family.size} {second - shared}/{40 - family.size}"
    }
  }
}

test "the order of a wafer's visits doesn't decide which of two tied suspects is listed" {
  var wafers = sample_wafers()
  wafers[4].machines = ["WASH", "BAKE"]
  for edit one in wafers[..3] { one.machines = ["WASH", "BAKE", "OVEN"] }
  options = Options { top: 1, details: false }
  rows = suspect_rows(report(batch_with(grid, wafers), options))

  wafers[0].machines = ["WASH", "OVEN", "BAKE"]
  expect suspect_rows(report(batch_with(grid, wafers), options)) == rows
}

test "the report depends only on which machines each wafer visited" (seed: u64) {
  var rng = random.new(seed)
  tools = List.filled_by(12, number => "M{number}")
  lots = List.filled_by(4, _ => tools.filter(_ => rng.chance(0.5)) + ["WASH"])

  // The first lot is the family, so many of its machines are twins or tie.
  var wafers = List.filled_by(20, number => {
    map = if number < 5 { "X".repeat(12) + ".".repeat(13) } else { ".".repeat(25) }
    wafer("W{number}", lots[number / 5].join(" "), map)
  })

  options = Options { top: rng.between(1, 8), details: false }
  expected = report(batch_with(grid, wafers), options)
  for edit one in wafers {
    one.machines.append(one.machines.filter(_ => rng.chance(0.3)))
    rng.shuffle(edit one.machines)
  }

  rng.shuffle(edit wafers)
  expect report(batch_with(grid, wafers), options) == expected
}

test "the order of the wafers in the input makes no difference" (seed: u64) {
  var rng = random.new(seed)
  shape = Grid { width: 9, height: 9 }
  var wafers = List.filled_by(30, index => invent_wafer(shape, Int(seed % 1000), index))
  options = Options { rotations: 4, min_size: 2, details: true }
  in_order = report(batch_with(shape, wafers), options)
  expect in_order.starts_with("30 wafers on a 9 x 9 grid, compared in 4 rotations.\n")
  rng.shuffle(edit wafers)
  expect report(batch_with(shape, wafers), options) == in_order
}

// The lines after the first, without the blank ones and the indents that place a picture.
fn findings(text: Str) -> List<Text> {
  text.lines()[1..].filter(line => not line.is_blank()).map(line => copy line.trim())
}

test "untested rows and columns around every map change no finding" (seed: u64) {
  var rng = random.new(seed)
  width = rng.between(4, 10)
  shape = Grid { width, height: if rng.chance(0.7) { width } else { rng.between(4, 10) } }
  maps = related_maps(edit rng, shape, 16)
  var wafers = List.filled_by(maps.size, at => {
    Wafer { name: "W{at}", machines: ["A{rng.below(2)}", "B{rng.below(4)}"], dies: maps[at] }
  })

  options = Options { rotations: [1, 2, 3, 4, 8][rng.below(5)], min_size: 2, details: true }
  expected = findings(report(batch_with(shape, wafers), options))

  margins = Margins {
    top: rng.below(4),
    right: rng.below(4),
    bottom: rng.below(4),
    left: rng.below(4),
  }

  for edit one in wafers { one.dies = margins.surround(shape, one.dies) }
  expect findings(report(batch_with(margins.widen(shape), wafers), options)) == expected
}

expect scientific(0.0999.ln()) == "1.0e-1"
expect scientific(-2000.0) == "2.6e-869"

// The report's lines from each family's heading to the end of its picture, and its list of wafers.
fn families_in(text: Str) -> List<Text> {
  paragraphs = text.split_text("\n\n").map(paragraph => copy paragraph)[1..]
  paragraphs.filter(
    one => not ["  Suspect", "  No machine", "  Hit lots"].any(start => one.starts_with(start))
  )
}

test "lots change no family" (seed: u64) {
  var rng = random.new(seed)
  (shape, lot_size) = (Grid { width: 9, height: 9 }, rng.between(1, 8))
  var wafers = List.filled_by(30, index => invent_wafer(shape, Int(seed % 1000), index, lot_size))
  options = Options { min_size: 2, details: false }
  in_lots = report(batch_with(shape, wafers), options)
  for edit one in wafers { one.lot = none }
  expect families_in(in_lots) == families_in(report(batch_with(shape, wafers), options))
}

// The words of each line, but for those that a table gains or loses along with watched rows.
fn usual_lines(text: Str) -> List<List<Text>> {
  lines = text.lines().map(line => line.words().map(word => copy word))
  lines.filter(words => words.first() != "Suspect" and words.last() != "none")
}

test "watching only adds rows, and each family has the watched machine's true counts" (
  seed: u64,
  has_lots: Bool,
) {
  var rng = random.new(seed)
  shape = Grid { width: 9, height: 9 }
  lot_size: LotSize? = if has_lots { 3 } else { none }
  wafers = List.filled_by(30, index => invent_wafer(shape, Int(seed % 1000), index, lot_size))
  name = "ROBOT-{rng.between(1, 5)}"
  visitors = wafers.filter(one => one.machines.has(name)).map(one => one.name)
  if visitors.is_empty() { return }

  (batch, options) = (batch_with(shape, wafers), Options { min_size: 2, top: 99, details: false })
  text = report(batch, Options { ..options, watch: [name] })
  expect usual_lines(text) == usual_lines(report(batch, options))

  for section in text.split_text("\nFamily ").list()[1..] {
    members = wafers.map(one => one.name).filter(one => section.words().has(one))
    shared = members.count(one => visitors.has(one))
    own_rows = suspect_rows(section).filter(words => words.has(name))
    expect own_rows.map(words => words.filter(word => word.has('/'))[..2].join(" "))
      == ["{shared}/{members.size} {visitors.size - shared}/{30 - members.size}"]
  }
}
