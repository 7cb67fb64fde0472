import ./helpers { batch_of, dies_of }

fn stacked(width: Size, maps: [Str]) -> Composite {
  grid = Grid { width, height: dies_of(maps[0]).size / width }
  batch = batch_of(grid, maps.map(map => dies_of(map)))
  var composite = Composite(grid)
  composite.add_wafers(batch, List.filled_by(batch.wafers.size, at => u32(at)), Rotation(grid, 0.0))
  composite
}

test "the picture shades each position by its failure rate" {
  expect stacked(3, ["-.X XX-", "-.. XX-", "-.. .X-", "-.. ..-"]).picture() == ["   .::", "xx##"]
}

test "an untested die counts as neither a pass nor a failure" {
  composite = stacked(3, ["X.-", "---", "---", "---"])
  expect composite.picture() == ["## ."]
  expect composite.scar() == dies_of("X.-")
}

test "the scar leaves out stray failures" {
  expect stacked(8, ["XXX.X...", "XX...X..", "X.X...X.", ".XX....."]).scar() == dies_of("XXX.....")
}

test "a faint scar is kept" {
  expect stacked(6, ["X.....", ".X....", "..X...", "......"]).scar() == dies_of("XXX...")
}

test "a blank stack has no scar" {
  expect stacked(2, [".."]).scar() == dies_of("..")
  expect stacked(2, ["--"]).scar() == dies_of("--")
}

test "cropping clears what's outside the outline" {
  var composite = stacked(3, ["X.X"])
  composite.crop([false, true, true])
  expect composite.picture() == ["   .##"]
}
