// Helpers for the tests of several modules.
import random
import ./rotation
import ./batch { Batch, BatchBuilder }
import ./overlap { Overlap }
import ./routes { Machine }
import ./row_bits { RowBits }
import ./wafer { Die, Grid, Wafer }

// Reads a map such as "X.- ..X", where spaces are only for the reader.
pub fn dies_of(symbols: Str) -> List<Die> {
  symbols.bytes.filter_map(symbol => Die.all.first_where(die => die.symbol == symbol))
}

pub fn batch_with(grid: Grid, wafers: [Wafer]) -> Batch {
  var builder = BatchBuilder()
  for wafer in wafers {
    var rows = RowBits(grid.width)
    for row in wafer.dies.chunks(grid.width) { rows.add_row(row.map(die => die.symbol)) }
    visits = builder.add_machines(wafer.machines.map(name => name[..]))
    builder.add(wafer.name, wafer.lot, visits, proof_only(wafer.machines), rows)
  }

  builder.finish(grid)
}

pub fn batch_of(grid: Grid, maps: [List<Die>]) -> Batch {
  wafers = List.filled_by(maps.size, at => Wafer {
    name: "W{at.zero_pad(5)}",
    machines: ["M"],
    dies: maps[at],
  })

  batch_with(grid, wafers)
}

pub fn wafers_of(batch: Batch) -> List<Wafer> {
  batch.wafers.map(wafer => Wafer {
    name: wafer.name,
    lot: wafer.lot,
    machines: names_of(batch, batch.routes[wafer.route].machines),
    dies: wafer.map.dies(batch.outline),
  })
}

pub fn names_of(batch: Batch, machines: [Machine]) -> List<Text> {
  machines.map(machine => batch.machine_names[machine])
}

// Untested rows and columns around a map.
pub data Margins { top: Size = 0, right: Size = 0, bottom: Size = 0, left: Size = 0 }

pub fn Margins.widen(self, grid: Grid) -> Grid {
  Grid { width: @left + grid.width + @right, height: @top + grid.height + @bottom }
}

pub fn Margins.surround(self, grid: Grid, dies: [Die]) -> List<Die> {
  wide = @widen(grid)
  var surrounded = List.filled(wide.size(), Die.untested)
  for at, die in dies {
    surrounded[(@top + at / grid.width) * wide.width + @left + at % grid.width] = die
  }

  surrounded
}

// A batch leaves out a map on which nothing was tested, so this tests one die of such a map.
pub fn with_a_tested_die(take dies: List<Die>) -> List<Die> {
  if dies.all(die => die is :untested) { dies[0] = :passed }
  dies
}

// The map may be clean, dead or wholly untested, or anything between.
pub fn random_map(edit rng: random.Rng, size: Size) -> List<Die> {
  rates = [0.0, 0.02, 0.02, 0.3, 0.3, 0.9, 1.0]
  hole_rate = rates[rng.below(rates.size)]
  failure_rate = rates[rng.below(rates.size)]
  List.filled_by(size, _ => {
    if rng.chance(hole_rate) {
      :untested
    } else if rng.chance(failure_rate) {
      :failed
    } else {
      :passed
    }
  })
}

// Turned and noisy copies of a few maps, some of them mixed. With little noise, many of them tie.
pub fn related_maps(edit rng: random.Rng, grid: Grid, count: Size) -> List<List<Die>> {
  originals = List.filled_by(rng.between(1, 4), _ => random_map(edit rng, grid.size()))
  turns = rotation.evenly_spaced(grid, [1, 2, 4, 8][rng.below(4)])
  max_changes = [0, 1, grid.size() / 8, grid.size() / 2][rng.below(4)]
  List.filled_by(count, _ => {
    var dies = turns[rng.below(turns.size)].apply(originals[rng.below(originals.size)])
    if rng.chance(0.2) {
      for at, die in originals[rng.below(originals.size)] {
        if die is :failed { dies[at] = die }
      }
    }

    for _ in 0..rng.below(max_changes + 1) { dies[rng.below(dies.size)] = Die.all[rng.below(3)] }
    with_a_tested_die(dies)
  })
}

// Each route is the names of a wafer's machines, with spaces between them.
pub fn batch_with_routes(routes: [Text]) -> Batch {
  wafers = routes.map(route => {
    Wafer { name: "W", machines: route.words().map(word => copy word), dies: [:passed] }
  })

  batch_with(Grid { width: 1, height: 1 }, wafers)
}

// Wafers of one die, in the order of their names, and a family of them. The lots are scattered.
// Each takes some machines whole and is split among others, and one of either kind may be at fault.
pub fn wafers_in_lots(edit rng: random.Rng, max_lot_size: Size) -> (List<Wafer>, List<Size>) {
  var wafers = List<Wafer>()
  for lot in 0..rng.between(1, 14) {
    (etcher, polisher, is_split) = (rng.below(2), rng.below(3), rng.chance(0.6))
    for _ in 0..rng.between(1, max_lot_size) {
      var machines: List<Text> = ["ALL", "ETCH-{etcher}", "CMP-{polisher}", "SCRUB-{polisher}"]
      machines.push("ETCH-{etcher}.{if is_split { rng.below(2) } else { 0 }}")
      if rng.chance(0.3) { machines.push("ROBOT") }
      wafers.push(Wafer { name: "", lot: "L{lot}", machines, dies: [:passed] })
    }
  }

  rng.shuffle(edit wafers)
  for at, edit wafer in wafers { wafer.name = "W{at.zero_pad(3)}" }
  culprit = ["ALL", "ETCH-0", "ETCH-0.0", "CMP-1", "ROBOT"][rng.below(5)]
  (rate, stray_rate) = ([0.5, 0.9, 1.0][rng.below(3)], [0.0, 0.1][rng.below(2)])
  family = List.filled_by(wafers.size, at => Size(at)).filter(at => {
    rng.chance(if wafers[at].machines.has(culprit) { rate } else { stray_rate })
  })

  (wafers, family)
}

// Wafers as text, in any of the allowed layouts. About half of the texts are damaged.
pub fn any_input(edit rng: random.Rng) -> List<u8> {
  grid = Grid { width: [1, 7, 51, 63, 64, 65, 130][rng.below(7)], height: rng.between(1, 6) }
  ending = if rng.chance(0.3) { "\r\n" } else { "\n" }
  var lines = List<Text>(), route = "machines M"
  lot_rate = [0.0, 0.0, 0.05, 0.95, 1.0, 1.0][rng.below(6)]
  for _ in 0..rng.below(12) {
    lines.push("wafer {["W", "晶圓"][rng.below(2)]}{rng.below(300)}")
    first_line = lines.size
    if rng.chance(0.4) {
      route = "machines " + List.filled_by(rng.between(1, 4), _ => "M{rng.below(5)}").join(" ")
    }

    lines.push(route)
    for row in random_map(edit rng, grid.size()).chunks(grid.width) {
      symbols = row.map(die => die.symbol).utf8_lossy()
      lines.push(if rng.chance(0.05) { "\t{symbols}\u{a0}" } else { symbols })
      if rng.chance(0.05) {
        lines.push(["", "# X.", "machines 蝕刻\u{b}M1", route, "machines M#1"][rng.below(5)])
      }
    }

    // The first of these is as long as some rows.
    lot = ["lot L07", "lot #1", " lot\u{3000}批"][rng.below(3)]
    if rng.chance(lot_rate) { lines.insert(rng.between(first_line, lines.size), lot) }
    if rng.chance(0.01) { lines.insert(rng.below(lines.size), lot) }
  }

  if lines.size > 0 and rng.chance(0.2) { _ = lines.remove(rng.below(lines.size)) }
  if lines.size > 0 and rng.chance(0.1) { lines[rng.below(lines.size)].add(" #1") }
  var text = (lines.join(ending) + (if rng.chance(0.5) { ending } else { "" })).into_bytes()
  if text.size > 0 and rng.chance(0.3) {
    strays: List<u8> = [' ', '\n', '\r', '#', 'X', 'x', 0, 0x7f, 0xff]
    text[rng.below(text.size)] = strays[rng.below(strays.size)]
  }

  text
}

pub fn coin_flips(edit rng: random.Rng, size: Size) -> List<Die> {
  List.filled_by(size, _ => if rng.chance(0.5) { Die.failed } else { Die.passed })
}

// Every overlap of `total` items that's above what's expected.
pub fn overlaps_above_expected(total: Size) -> List<Overlap> {
  var overlaps = List<Overlap>()
  for first in 0..=total {
    for second in 0..=total {
      for shared in first * second / total + 1..=min(first, second) {
        overlaps.push(Overlap { total, first, second, shared })
      }
    }
  }

  overlaps
}

// Whether luck would share so much at most one time in `odds`. This is Fisher's test in whole
// numbers, so nothing is rounded.
pub fn is_as_rare_as(overlap: Overlap, odds: Int) -> Bool {
  Overlap { total, first, second, shared } = overlap
  var ways = 0
  for count in shared..=min(first, second) {
    ways += choose(first, count) * choose(total - first, second - count)
  }

  ways * odds <= choose(total, second)
}

pub fn choose(n: Int, k: Int) -> Int {
  var ways = 1
  for done in 0..k { ways = ways * (n - done) / (done + 1) }
  ways
}
