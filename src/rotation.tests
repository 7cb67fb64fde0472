import random
import ./helpers { Margins, dies_of, random_map }
import /check/plain { plain_overlap }

fn turned(width: Size, map: Str, degrees: F64) -> List<Die> {
  dies = dies_of(map)
  Rotation(Grid { width, height: dies.size / width }, degrees).apply(dies)
}

test "quarter turns of a square grid are exact, and clockwise" {
  expect turned(3, "XX- ... ...", 0.0) == dies_of("XX- ... ...")
  expect turned(3, "XX- ... ...", 90.0) == dies_of("..X ..X ..-")
  expect turned(3, "XX- ... ...", 180.0) == dies_of("... ... -XX")
  expect turned(3, "XX- ... ...", 270.0) == dies_of("-.. X.. X..")
  expect turned(2, "X- ..", 90.0) == dies_of(".X .-")
}

test "a half turn of any grid is exact" { expect turned(3, "XX- ...", 180.0) == dies_of("... -XX") }

expect evenly_spaced(Grid { width: 1, height: 1 }, 3).map(turn => turn.degrees)
  == [0.0, 120.0, 240.0]

test "no two dies land together, and each lands near its true place" (
  width: u8,
  height: u8,
  angle: u16,
) {
  grid = Grid { width: 20 + width % 12, height: 20 + height % 12 }
  rotation = Rotation(grid, F64(angle % 360))
  radians = rotation.degrees.to_radians()
  two_dies = 4.0 / F64(min(grid.width, grid.height))

  var taken = Set<u32>()
  for position, landing in rotation.targets {
    target = landing else {
      expect grid.radius(position) > 1.0 - two_dies
      continue
    }

    expect taken.add(target)
    (x, y) = grid.point(position)
    (to_x, to_y) = grid.point(target)
    true_x = x * radians.cos() - y * radians.sin()
    true_y = x * radians.sin() + y * radians.cos()
    expect (to_x - true_x).hypot(to_y - true_y) < two_dies
  }
}

test "turning one map forward is the same as turning the other back" (seed: u64, angle: u16) {
  var rng = random.new(seed)
  grid = Grid { width: rng.between(1, 12), height: rng.between(1, 12) }
  rotation = Rotation(grid, F64(angle % 360))
  a = random_map(edit rng, grid.size())
  b = random_map(edit rng, grid.size())
  expect plain_overlap(rotation.apply(a), b) == plain_overlap(a, rotation.undo(b))
}

test "a frame is turned as if it were the whole grid" (seed: u64) {
  var rng = random.new(seed)
  shape = Grid { width: rng.between(1, 12), height: rng.between(1, 12) }
  (left, top, count) = (rng.below(4), rng.below(4), rng.between(1, 12))
  margins = Margins { top, right: rng.below(4), bottom: rng.below(4), left }
  frame = Frame { left, top, right: left + shape.width, bottom: top + shape.height }
  map = random_map(edit rng, shape.size())
  expect evenly_spaced(margins.widen(shape), count, frame)
      .map(turn => turn.apply(margins.surround(shape, map)))
    == evenly_spaced(shape, count).map(turn => margins.surround(shape, turn.apply(map)))
}
