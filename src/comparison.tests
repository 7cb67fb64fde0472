import random
import ./helpers { batch_of, dies_of, random_map, with_a_tested_die }
import /check/plain { plain_overlap }
import ./counters { lane_count }
import ./helpers
import ./rotation
import ./counters
import ./layout { Layout }
import ./match_rule { MatchRule }
import ./probes { Probes }
import ./wafer { Die, Grid }

// Returns each lane's counts, and whether it passed the screen.
fn compare(dies: [Die], maps: [List<Die>], rule: MatchRule) -> List<(Overlap, Bool)> {
  batch = batch_of(Grid { width: dies.size, height: 1 }, maps)
  layout = Layout(batch.outline, rotation.evenly_spaced(batch.grid, 2))
  panel = Panel(layout, batch.wafers, List.filled_by(maps.size, at => u32(at)))
  probes = Probes.of_dies(layout, rotation.evenly_spaced(batch.grid, 1), dies, false)
  var screen = Screen(), comparison = Comparison()
  screen.set(rule, panel, probes.runs[0].limits)
  _ = comparison.screen(panel, probes, 0, screen)
  comparison.count_the_rest(panel, probes, 0)
  List.filled_by(min(maps.size + 1, lane_count), lane => {
    (group, k) = (lane / group_size, lane % group_size)
    overlap = comparison.overlaps(panel, group).at(k)
    (overlap, counters.has_lane(comparison.passed, group, k))
  })
}

fn fast_overlaps(probe: [Die], maps: [List<Die>]) -> List<Overlap> {
  compare(probe, maps, MatchRule(probe.size, 1, 0.3))[..maps.size].map(lane => lane.0)
}

test "counts only the positions that were tested on both" {
  expect fast_overlaps(dies_of("XXX ... --- X"), [dies_of("X.- X.- X.- .")])
    == [Overlap { total: 5, first: 3, second: 2, shared: 1 }]
}

test "the counts are the plain version's" (seed: u64, extra_dies: u8) {
  var rng = random.new(seed)
  probe = random_map(edit rng, 1 + Int(extra_dies))
  maps =
    List.filled_by(rng.between(1, 40), _ => with_a_tested_die(random_map(edit rng, probe.size)))
  expect fast_overlaps(probe, maps) == maps.map(map => plain_overlap(probe, map))
}

test "every pair has the plain counts, at the edges of a word and of a group" {
  size = each(1, 31, 32, 33, 64, 65)
  var rng = random.new(size)
  maps = List.filled_by(each(1, 15, 16, 17, 33), _ => with_a_tested_die(random_map(edit rng, size)))
  for probe in maps {
    expect fast_overlaps(probe, maps) == maps.map(map => plain_overlap(probe, map))
  }
}

test "a count can pass 16 bits" {
  size = 70_000
  dead = List.filled(size, Die.failed)
  expect fast_overlaps(dead, [dead])
    == [Overlap { total: size, first: size, second: size, shared: size }]
}

test "what lies opposite an untested position makes no difference" (seed: u64, other: Die) {
  var rng = random.new(seed)
  var a = random_map(edit rng, 100), b = with_a_tested_die(random_map(edit rng, 100))
  before = fast_overlaps(a, [b])
  for at in 0..a.size {
    if a[at] is :untested { b[at] = other } else if b[at] is :untested { a[at] = other }
  }

  expect b.all(die => die is :untested) or fast_overlaps(a, [b]) == before
}

test "the lanes past the last wafer share nothing" {
  (overlap, has_passed) = compare(dies_of("X-."), [dies_of("XX.")], MatchRule(3, 1, 0.3))[1]
  expect overlap.shared == 0 and not has_passed
}

test "a full panel has the plain counts, at the edges of a stride and of a level" {
  var rng = random.new(1)
  maps = List.filled_by(lane_count, _ => with_a_tested_die(random_map(edit rng, 300)))
  (count, die) = (each(15, 16, 17, 240, 241, 254, 255, 256), each(Die.failed, Die.untested))
  probe = List.filled_by(300, at => if at < count { die } else { Die.passed })
  expect fast_overlaps(probe, maps) == maps.map(map => plain_overlap(probe, map))
}

test "the screen passes every lane that matches, even at exactly the lowest score" (seed: u64) {
  var rng = random.new(seed)
  size = rng.between(2, 300)
  maps = helpers.related_maps(edit rng, Grid { width: size, height: 1 }, 20)
  score = plain_overlap(maps[0], maps[1]).score()
  rule = MatchRule(size, rng.between(1, 100), if 0.0 < score <= 1.0 { score } else { 0.3 })
  for (overlap, has_passed) in compare(maps[0], maps, rule) {
    expect has_passed or not rule.is_match(overlap)
  }
}

test "a few holes are only listed, and give the same counts" {
  maps = [dies_of("X-.X.... X......."), dies_of("XX.X-... -......X")]
  batch = batch_of(Grid { width: 16, height: 1 }, maps)
  layout = Layout(batch.outline, rotation.evenly_spaced(batch.grid, 1))
  expect Panel(layout, batch.wafers, [0, 1]).holes is :listed(_)
  probe = dies_of("XX.XX... X.-.....")
  expect fast_overlaps(probe, maps) == maps.map(map => plain_overlap(probe, map))
}
