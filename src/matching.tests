import random
import ./helpers { batch_of, dies_of, related_maps }
import ./typicality { exact_typicality }
import /check/plain { PlainStudy }
import ./wafer { Grid }

const grid = Grid { width: 9, height: 9 }

test "finds what a plain comparison of every pair finds" (seed: u64) {
  var rng = random.new(seed)
  count = rng.between(1, 36)
  maps = related_maps(edit rng, grid, count)
  batch = batch_of(grid, maps)
  (rotation_count, min_score) = (rng.between(1, 8), F64(rng.between(1, 10)) / 10.0)
  matcher = Matcher(batch, rotation_count, min_score)
  plain = PlainStudy(grid, maps, rotation_count, min_score)

  for map in maps {
    expect matcher.matches(map).sorted_by(one => one.wafer) == plain.matches(map)
  }

  expect List.filled_by(count, at => exact_typicality(batch, matcher, at))
    == plain.standings().map(one => one.typicality)
}

fn first_dies_failed(count: Size) -> List<Die> {
  List.filled_by(grid.size(), at => if at < count { :failed } else { :passed })
}

fn typicality_of(maps: [List<Die>], min_score: MinScore) -> List<F64> {
  batch = batch_of(grid, maps)
  matcher = Matcher(batch, 1, min_score)
  List.filled_by(maps.size, at => exact_typicality(batch, matcher, at))
}

test "equal maps reach the highest minimum score" {
  expect typicality_of(List.filled(3, first_dies_failed(each(2..80))), 1.0) == [2.0, 2.0, 2.0]
}

test "one shared die is an accident, though it scores 1" {
  expect typicality_of(List.filled(10, first_dies_failed(1)), 0.3) == List.filled(10, 0.0)
}

test "wafers that fail at random match nothing, at any rate" {
  rate = each(0.0, 0.02, 0.5, 0.9, 1.0)
  var rng = random.new(1)
  maps = List.filled_by(50, _ => {
    List.filled_by(grid.size(), _ => if rng.chance(rate) { Die.failed } else { Die.passed })
  })

  expect typicality_of(maps, 0.01) == List.filled(50, 0.0)
}

test "a turn that fits only a little better isn't reported" {
  ring =
    List.filled_by(grid.size(), at => if grid.radius(at) > 0.9 { Die.failed } else { Die.passed })
  var a = copy ring, b = copy ring
  a[39] = :failed  // These are the dies on either side of the center.
  b[41] = :failed
  expect Matcher(batch_of(grid, [a, b]), 2, 0.3).matches(a).map(one => one.rotation) == [0, 0]
}

test "a turn that fits exactly 0.1 better isn't reported" {
  // The map shares 17 of its 20 failures as it lies, which scores 0.7, and 18 with a half turn.
  pattern = dies_of("XXXXXXXXX XX ......... ......... .. XXXXXXXXX")
  map = dies_of("XXXXXXXX. .. XX....... ......... .X XXXXXXXXX")
  matcher = Matcher(batch_of(Grid { width: 40, height: 1 }, [pattern, map]), 2, 0.3)
  expect matcher.matches(pattern).map(one => one.rotation) == [0, 0]
}

test "maps match at a risk of exactly 5%" {
  // Four wafers make six pairs, and each would lose the same die one time in 120.
  map = dies_of("X" + ".".repeat(119))
  matcher = Matcher(batch_of(Grid { width: 12, height: 10 }, List.filled(4, map)), 1, 0.3)
  expect matcher.matches(map).size == 4
}
