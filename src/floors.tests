import random
import ./batch { Batch }
import ./counters { has_lane }
import ./helpers { batch_of, related_maps }
import ./matching { Matcher }
import ./overlap { Overlap }
import ./remainder { Scar, remainder }
import ./wafer { Die, Grid }

// One probe's counts with one lane, and what the screen made of them.
data Trial { overlap: Overlap, least: Least, is_exception: Bool, has_passed: Bool }

// Compares each wafer, in each turn, with all the others, as the pass over every pair does.
fn trials(batch: Batch, matcher: Matcher) -> List<Trial> {
  (panel, turns) = (matcher.panels[0], Turns(matcher.layout, matcher.rotations))
  var probes = Probes {}, screen = Screen(), comparison = Comparison(), exposure = Exposure()
  probes.load(matcher.layout, turns, batch.wafers, matcher.order)
  var found = List<Trial>()
  for run in probes.runs {
    exposure.update(edit comparison, panel, probes, run, turns)
    floors = Floors.of_run(exposure, panel, run)
    floors.set_screen(edit screen, matcher.rule, panel, run.limits)
    for member in run.start..run.end {
      for turn in 0..turns.count {
        probe = member * turns.spacing() + turn
        _ = comparison.screen(panel, probes, probe, screen)
        passed = comparison.passed
        _ = comparison.keep_only(no_lanes)
        _ = floors.pass_exceptions(edit comparison, panel, probes, probe, screen.max_count)
        comparison.count_the_rest(panel, probes, probe)
        for lane in 0..matcher.order.size {
          if lane == member { continue }
          (group, k) = (lane / group_size, lane % group_size)
          is_exception = has_lane(comparison.passed, group, k)
          found.push(Trial {
            overlap: comparison.overlaps(panel, group).at(k),
            least: floors.at(group, k),
            is_exception,
            has_passed: is_exception or has_lane(passed, group, k),
          })
        }
      }
    }
  }

  found
}

test "the floors hold for every pair in every turn, and their screens lose no match" (seed: u64) {
  var rng = random.new(seed)
  width = rng.between(4, 14)
  grid = Grid { width, height: if rng.chance(0.5) { width } else { rng.between(4, 14) } }
  count = rng.between(2, 20)
  batch = batch_of(grid, related_maps(edit rng, grid, count))
  whole = Matcher(batch, [1, 2, 3, 4, 7][rng.below(5)], [0.01, 0.3, 0.8][rng.below(3)])
  failures = List.filled_by(2, _ => List.filled_by(rng.below(8), _ => u32(rng.below(grid.size()))))
  scars = List.filled_by(count, _ => List.filled_by(rng.below(3), family => {
    Scar { family: u32(family), rotation: u32(rng.below(min(2, whole.rotations.size))) }
  }))

  rest = remainder(batch, whole.rotations, failures, scars)
  matcher = whole.over(rest)
  for Trial { overlap, least, is_exception, has_passed } in trials(rest, matcher) {
    expect overlap.second >= least.second and overlap.total >= least.total
    expect overlap.first >= least.first or is_exception
    expect has_passed or not matcher.rule.is_match(overlap)
  }
}

test "hardly any unrelated maps pass the screen, though a quarter of each is set aside" {
  var rng = random.new(1)
  grid = Grid { width: 40, height: 40 }
  batch = batch_of(grid, List.filled_by(40, _ => {
    List.filled_by(grid.size(), _ => if rng.chance(0.05) { Die.failed } else { Die.passed })
  }))

  whole = Matcher(batch, 1, 0.3)
  bands = [0, 800].map(start => List.filled_by(360, at => u32(start + at)))
  scars = List.filled_by(40, wafer => [Scar { family: u32(wafer % 2), rotation: 0 }].list())
  rest = remainder(batch, whole.rotations, bands, scars)
  found = trials(rest, whole.over(rest))
  expect found.count(trial => trial.has_passed) < found.size / 100
}
