import random
import ./helpers { batch_of, random_map, with_a_tested_die }
import /check/plain { plain_overlap }
import ./wafer { Grid }

test "a map is kept whole, however far apart its failures and holes are" {
  distance = each(1, 254, 255, 256, 510, 511)
  var dies = List.filled(1100, Die.passed)
  dies[distance] = each(Die.failed, Die.untested)
  dies[2 * distance] = each(Die.failed, Die.untested)

  // The second map widens the outline after the first has been packed.
  batch = batch_of(Grid { width: 100, height: 11 }, [dies, List.filled(1100, Die.failed), dies])
  expect batch.dies(0) == dies
  expect batch.wafers[0].map == batch.wafers[2].map
  expect batch.wafers[0].map.failure_count == dies.count(die => die is :failed)
  expect batch.wafers[0].map.hole_count == dies.count(die => die is :untested)
}

test "a pattern's overlap with a map is the plain one" (seed: u64) {
  var rng = random.new(seed)
  maps = List.filled_by(2, _ => with_a_tested_die(random_map(edit rng, 300)))
  batch = batch_of(Grid { width: 100, height: 3 }, maps)
  pattern = random_map(edit rng, 300)
  expect batch.wafers[0].map.overlap_with(pattern, batch.outline) == plain_overlap(pattern, maps[0])
}
