import random
import ./helpers { batch_of, plain_overlap, random_map }
import ./wafer { Grid }

const grid = Grid { width: 9, height: 9 }

// This has no bits, panels or shortcuts.
fn Matcher.plain_match(self, pattern: [Die], maps: [List<Die>], wafer: Size) -> Match? {
  tries = List.filled_by(@rotations.size, at => {
    Match {
      wafer,
      rotation: at,
      overlap: plain_overlap(@rotations[at].apply(pattern), maps[wafer]),
    }
  })

  tries.filter(one => @is_match(one.overlap)).min_by(one => (-one.merit(), one.rotation))
}

// Turned and noisy copies of two maps.
fn related_maps(edit rng: random.Rng, count: Size) -> List<List<Die>> {
  originals = [random_map(edit rng, grid.size()), random_map(edit rng, grid.size())]
  turns = rotation.evenly_spaced(grid, 4)
  List.filled_by(count, _ => {
    var dies = turns[rng.below(4)].apply(originals[rng.below(2)])
    for _ in 0..rng.below(40) { dies[rng.below(dies.size)] = Die.all[rng.below(3)] }
    dies
  })
}

test "finds what a plain comparison of every pair finds" (seed: u64) {
  var rng = random.new(seed)
  count = rng.between(1, 36)
  maps = related_maps(edit rng, count)
  batch = batch_of(grid, maps)
  matcher = Matcher(batch, rng.between(1, 4), F64(rng.between(1, 10)) / 10.0)

  var sums = List.filled(count, 0.0)
  for at, map in maps {
    expected =
      List.filled_by(count, other => matcher.plain_match(map, maps, other)).filter_map(one => one)
    expect matcher.matches(map) == expected
    for earlier in expected.filter(one => one.wafer < at) {
      sums[at] += earlier.overlap.score().powi(4)
      sums[earlier.wafer] += earlier.overlap.score().powi(4)
    }
  }

  for at, sum in matcher.typicality(batch.wafers) { expect (sum - sums[at]).abs() < 1e-9 }
}

fn first_dies_failed(count: Size) -> List<Die> {
  List.filled_by(grid.size(), at => if at < count { :failed } else { :passed })
}

fn typicality_of(maps: [List<Die>], min_score: MinScore) -> List<F64> {
  batch = batch_of(grid, maps)
  Matcher(batch, 1, min_score).typicality(batch.wafers)
}

test "equal maps reach the highest minimum score" {
  expect typicality_of(List.filled(3, first_dies_failed(each(2..80))), 1.0) == [2.0, 2.0, 2.0]
}

test "one shared die is an accident, though it scores 1" {
  expect typicality_of(List.filled(10, first_dies_failed(1)), 0.3) == List.filled(10, 0.0)
}

test "wafers that fail at random match nothing, at any rate" {
  rate = each(0.0, 0.02, 0.5, 0.9, 1.0)
  var rng = random.new(1)
  maps = List.filled_by(50, _ => {
    List.filled_by(grid.size(), _ => if rng.chance(rate) { Die.failed } else { Die.passed })
  })

  expect typicality_of(maps, 0.01) == List.filled(50, 0.0)
}

test "a turn that fits only a little better isn't reported" {
  ring =
    List.filled_by(grid.size(), at => if grid.radius(at) > 0.9 { Die.failed } else { Die.passed })
  var a = copy ring, b = copy ring
  a[39] = :failed  // These are the dies on either side of the center.
  b[41] = :failed
  expect Matcher(batch_of(grid, [a, b]), 2, 0.3).matches(a).map(one => one.rotation) == [0, 0]
}
