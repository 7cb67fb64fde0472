import random
import ./helpers { batch_of, dies_of, related_maps }
import ./plain { PlainStudy }
import ./rotation
import ./scores { tolerance }
import ./wafer { Die, Grid }

fn expect_close(grid: Grid, maps: [List<Die>], rotation_count: Size, min_score: F64) {
  batch = batch_of(grid, maps)
  estimates = estimate_typicality(batch, Matcher(batch, rotation_count, min_score))
  for at, exact in PlainStudy(grid, maps, rotation_count, min_score).typicality() {
    expect (estimates[at] - exact).abs() <= tolerance * exact / 10.0
  }
}

test "the estimates are close to the plain sums" (seed: u64) {
  var rng = random.new(seed)
  width = rng.between(3, 20)
  grid = Grid { width, height: if rng.chance(0.7) { width } else { rng.between(3, 20) } }
  count = rng.between(1, 24)
  maps = related_maps(edit rng, grid, count)
  expect_close(grid, maps, rng.between(1, 9), [0.001, 0.3, 0.5, 1.0][rng.below(4)])
}

test "the estimates are close across several panels and jobs" {
  var rng = random.new(3)
  grid = Grid { width: 6, height: 6 }
  scars = List.filled_by(40, _ => List.filled_by(36, _ => if rng.chance(0.4) {
    Die.failed
  } else {
    Die.passed
  }))

  turns = rotation.evenly_spaced(grid, 4)
  maps = List.filled_by(lane_count + 150, _ => {
    var dies = turns[rng.below(4)].apply(scars[rng.below(scars.size)])
    dies[rng.below(36)] = Die.all[rng.below(3)]
    dies
  })

  expect_close(grid, maps, each(1, 4), 0.3)
}

test "a turn that's better by just the unturned advantage is judged exactly" {
  // Half of the dies fail on each. They share 36 unturned and 38 turned, which score 0.8 and 0.9.
  a = dies_of("XXXXXXXXXXXXXXXXXXXX ..............X..... ...................X XXXX.X.XXXXXXXXXXXXX")
  b = dies_of("XXXXXXXXXXXXX.XXXXXX X................... ....X............... XXX.XXXXXXXXXXXXXXXX")
  expect_close(Grid { width: 80, height: 1 }, [a, b], 2, 0.3)
}

test "the estimates are close where clean wafers use the regrouped panels" {
  // Only a few wafers have each of the many rare scars, so most of those pass for clean.
  var rng = random.new(5)
  grid = Grid { width: 8, height: 8 }
  scars = List.filled_by(400, _ => List.filled_by(64, _ => if rng.chance(0.5) {
    Die.failed
  } else {
    Die.passed
  }))

  turns = rotation.evenly_spaced(grid, 3)
  maps = List.filled_by(2 * lane_count + 50, at => {
    if at % 3 > 0 { return List.filled(64, Die.passed) }
    turns[rng.below(3)].apply(scars[rng.below(if at % 2 == 0 { 3 } else { scars.size })])
  })

  batch = batch_of(grid, maps)
  matcher = Matcher(batch, 3, 0.3)
  expect not regroup(batch, matcher, Turns(matcher.layout, matcher.rotations)).is_empty()
  expect_close(grid, maps, 3, 0.3)
}
