import ./parser { Parser }
import ./helpers { wafers_of }

test "an invented wafer reads back as it was written" (seed: Int, width: u8, height: u8) {
  grid = Grid { width: 1 + width % 20, height: 1 + height % 20 }
  wafer = invent_wafer(grid, seed, 0)

  var parser = Parser()
  for line in wafer.to_text(grid).lines() { parser.add_line(line) }
  parser.end_file()
  batch = parser.finish() else panic("there's a wafer")
  expect batch.grid == grid
  expect wafers_of(batch) == [wafer] or wafer.dies.all(die => die is :untested)
}

test "the seed and the index decide the wafer" {
  grid = Grid { width: 21, height: 21 }
  expect invent_wafer(grid, 1, 5) == invent_wafer(grid, 1, 5)
  expect invent_wafer(grid, 1, 5).dies != invent_wafer(grid, 2, 5).dies
  expect invent_wafer(grid, 1, 5).dies != invent_wafer(grid, 1, 6).dies
}
