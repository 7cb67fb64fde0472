import ./parser { Parser }
import ./helpers { wafers_of }

test "an invented wafer reads back as it was written" (seed: Int, width: u8, height: u8) {
  grid = Grid { width: 1 + width % 20, height: 1 + height % 20 }
  wafer = invent_wafer(grid, seed, 0, each(none, some(3)))

  var parser = Parser()
  for line in wafer.to_text(grid).lines() { parser.add_line(line) }
  parser.end_file()
  batch = parser.finish() else panic("there's a wafer")
  expect batch.grid == grid
  expect wafers_of(batch) == [wafer] or wafer.dies.all(die => die is :untested)
}

test "the seed and the index decide the wafer" {
  grid = Grid { width: 21, height: 21 }
  expect invent_wafer(grid, 1, 5) == invent_wafer(grid, 1, 5)
  expect invent_wafer(grid, 1, 5).dies != invent_wafer(grid, 2, 5).dies
  expect invent_wafer(grid, 1, 5).dies != invent_wafer(grid, 1, 6).dies
}

test "a lot shares one route, but each wafer draws its own robot" (seed: Int) {
  grid = Grid { width: 3, height: 3 }
  lots = List.filled_by(11, index => invent_wafer(grid, seed, index, 4)).chunks_by(one => one.lot)
  expect lots.map(lot => "{lot[0].lot else ""} {lot.size}") == ["L0001 4", "L0002 4", "L0003 3"]
  for number, lot in lots {
    route = invent_wafer(grid, seed, 4 * number).machines
    for slot, wafer in lot {
      alone = invent_wafer(grid, seed, 4 * number + slot)
      expect wafer.name == alone.name
      expect wafer.machines
        == route.filter(machine => not machine.starts_with("ROBOT"))
          + alone.machines.filter(machine => machine.starts_with("ROBOT"))
    }
  }
}

test "lots of one wafer change nothing else" (seed: Int, index: u8) {
  grid = Grid { width: 9, height: 9 }
  expect Wafer { ..invent_wafer(grid, seed, index, 1), lot: none }
    == invent_wafer(grid, seed, index)
}
