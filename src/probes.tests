// `Probes.load` makes the probes for comparing every pair, and isn't proved as `of_dies` is.
import random
import /check/plain { plain_overlap }
import ./comparison { Comparison }
import ./counters { has_lane }
import ./helpers { batch_of, related_maps }
import ./matching { Matcher }
import ./overlap { Overlap }
import ./screen { Screen }
import ./wafer { Grid }

// A probe's counts with each wafer, in the matcher's order. The screen has to pass all that match.
fn compare(matcher: Matcher, probes: Probes, probe: Size, limits: Limits) -> List<Overlap> {
  panel = matcher.panels[0]
  var screen = Screen(), comparison = Comparison()
  screen.set(matcher.rule, panel, limits)
  _ = comparison.screen(panel, probes, probe, screen)
  comparison.count_the_rest(panel, probes, probe)
  List.filled_by(matcher.order.size, lane => {
    (group, k) = (lane / group_size, lane % group_size)
    overlap = comparison.overlaps(panel, group).at(k)
    expect has_lane(comparison.passed, group, k) or not matcher.rule.is_match(overlap)
    overlap
  })
}

test "loaded probes have the plain counts in every turn, and their screens lose no match" (
  seed: u64,
) {
  var rng = random.new(seed)
  width = rng.between(2, 12)
  grid = Grid { width, height: if rng.chance(0.5) { width } else { rng.between(2, 12) } }
  count = rng.between(2, 20)
  maps = related_maps(edit rng, grid, count)
  batch = batch_of(grid, maps)
  matcher = Matcher(batch, [1, 2, 3, 4, 7, 18][rng.below(6)], [0.01, 0.3, 0.8][rng.below(3)])
  turns = Turns(matcher.layout, matcher.rotations)
  var probes = Probes {}
  probes.load(matcher.layout, turns, batch.wafers, matcher.order)
  expect probes.runs.sum(run => run.end - run.start) == count

  for run in probes.runs {
    for member in run.start..run.end {
      found = List.filled_by(turns.count, turn => {
        compare(matcher, probes, member * turns.spacing() + turn, run.limits)
      })

      map = maps[matcher.order[member]]
      forward = matcher.rotations.map(turn => plain_counts(turn.apply(map), maps, matcher.order))
      back = matcher.rotations.map(turn => plain_counts(turn.undo(map), maps, matcher.order))
      expect found[turns.unturned] == forward[0]
      expect have_same_items(found[..turns.forward_end], forward)
      expect have_same_items(found[turns.unturned..], back)
    }
  }
}

fn plain_counts(probe: [Die], maps: [List<Die>], order: [u32]) -> List<Overlap> {
  order.map(wafer => plain_overlap(probe, maps[wafer]))
}

fn have_same_items(a: [List<Overlap>], b: [List<Overlap>]) -> Bool {
  a.all(item => b.has(item)) and b.all(item => a.has(item))
}
