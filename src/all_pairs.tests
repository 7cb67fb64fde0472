import random
import ./helpers { batch_of, coin_flips, related_maps }
import /check/plain { PlainStudy }
import ./rotation
import ./wafer { Die, Grid }

fn expect_close(grid: Grid, maps: [List<Die>], rotation_count: Size, min_score: F64) {
  batch = batch_of(grid, maps)
  estimates = estimate_typicality(batch, Matcher(batch, rotation_count, min_score))
  for at, exact in PlainStudy(grid, maps, rotation_count, min_score).standings() {
    expect (estimates[at].typicality - exact.typicality).abs()
      <= tolerance * exact.typicality / 10.0
    expect estimates[at].match_count == exact.match_count
  }
}

test "the estimates are close to the plain sums" (seed: u64) {
  var rng = random.new(seed)
  width = rng.between(3, 20)
  grid = Grid { width, height: if rng.chance(0.7) { width } else { rng.between(3, 20) } }
  count = rng.between(1, 24)
  maps = related_maps(edit rng, grid, count)
  expect_close(grid, maps, rng.between(1, 9), [0.001, 0.3, 0.5, 1.0][rng.below(4)])
}

test "the estimates are close across several panels and jobs" {
  var rng = random.new(3)
  grid = Grid { width: 6, height: 6 }
  scars = List.filled_by(40, _ => List.filled_by(36, _ => if rng.chance(0.4) {
    Die.failed
  } else {
    Die.passed
  }))

  turns = rotation.evenly_spaced(grid, 4)
  maps = List.filled_by(lane_count + 150, _ => {
    var dies = turns[rng.below(4)].apply(scars[rng.below(scars.size)])
    dies[rng.below(36)] = Die.all[rng.below(3)]
    dies
  })

  expect_close(grid, maps, each(1, 4), 0.3)
}

test "a turn that's better by about the unturned advantage is judged exactly" {
  set_max_claim_steps(20_000_000)  // The least allowed: the plain sums say what the claim does.

  // Both maps fail 100 dies at each end, except that some failures have moved inward. The moves are
  // at opposite ends, so each costs 0.02 unturned, and nothing in a half turn. Strays cost both.
  for moves in 4..=6 {
    var a = List.filled_by(400, at => if at < 100 or at >= 300 { Die.failed } else { Die.passed })
    for at in 0..moves { a.swap(at, 100 + at) }
    for strays in 0..30 {
      var b = a.reversed()
      for at in 0..strays { b.swap(50 + at, 150 + at) }
      expect_close(Grid { width: 400, height: 1 }, [a, b], 2, 0.3)
    }
  }
}

test "a score that's high enough, but could be an accident, is judged exactly" {
  // Two maps fail 200 dies each, and would share 20 by luck. Among 40 wafers, it takes about 38.
  start = 200 - each(35..41)
  var maps = List.filled(40, List.filled(2000, Die.passed))
  maps[0][..200].fill(:failed)
  maps[1][start..start + 200].fill(:failed)
  expect_close(Grid { width: 2000, height: 1 }, maps, 1, 0.06)
}

test "a match is found though one map's holes hide nearly all of the other's failures" {
  clean = List.filled(2000, Die.passed)
  var a = copy clean, b = copy clean
  a[..205].fill(:failed)
  b[..200].fill(:untested)
  b[200..205].fill(:failed)

  // With rotations, the order is the batch's, so `a` is the probe and `b` is in the next panel.
  batch = batch_of(Grid { width: 2000, height: 1 }, [a] + List.filled(lane_count, clean) + [b])
  estimates = estimate_typicality(batch, Matcher(batch, 2, 0.5))
  expect estimates.map(one => one.typicality).filter(sum => sum > 0.0) == [1.0, 1.0]
}

const small_grid = Grid { width: 8, height: 8 }

// Enough maps to be arranged, of which a third have a scar in one of three rotations.
fn mostly_clean_maps() -> List<List<Die>> {
  var rng = random.new(5)
  scars = List.filled_by(400, _ => coin_flips(edit rng, small_grid.size()))
  turns = rotation.evenly_spaced(small_grid, 3)
  List.filled_by(2 * lane_count + 50, at => {
    if at % 3 > 0 { return List.filled(small_grid.size(), Die.passed) }
    turns[rng.below(3)].apply(scars[rng.below(if at % 2 == 0 { 3 } else { scars.size })])
  })
}

test "the estimates are close where clean wafers use the regrouped panels" {
  expect_close(small_grid, mostly_clean_maps(), 3, 0.3)
}

test "a job uses the regrouped panels only if none of its own wafers is in them" {
  batch = batch_of(small_grid, mostly_clean_maps())
  matcher = Matcher(batch, 3, 0.3)
  turns = Turns(matcher.layout, matcher.rotations)
  regrouped = regroup(batch, matcher, turns)
  plan = Plan(batch, matcher, turns, regrouped)
  expect plan.panels_for(0, 40) == [0, 3, 4]
  expect plan.panels_for(472, 512) == [0, 3, 4]
  expect plan.panels_for(473, 513) == [0, 1, 2]
  expect plan.panels_for(512, 552) == [1, 2]
}
