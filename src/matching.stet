// Decides which maps are alike.
import masks
import parallel
import ./bit_maps { BitMaps, Overlaps, Probe, lanes }
import ./overlap { ExactTest, Overlap }
import ./rotation { Rotation }
import ./batch { Batch }
import ./wafer { Die }

// The risk that's accepted of any match at all in a batch whose dies fail at random.
const false_match_risk = 0.05

// A turned match has to beat an unturned one by this much. A ring fits at any angle, and would
// otherwise be reported at whichever one its noise favors.
const unturned_advantage = 0.1

// The pairs are split into this many jobs, which is enough to keep every core busy to the end.
const job_count = 64

pub type MinScore = F64 where 0.0 < it <= 1.0, "has to be above 0, and at most 1"

// A pattern matches the wafer at this index, once it's turned by the rotation at this one.
pub data Match { wafer: Size, rotation: Size, overlap: Overlap }

pub type Matcher {
  pub readonly rotations: List<Rotation>,
  bit_maps: BitMaps,
  exact_test: ExactTest,
  min_score: MinScore,
  ln_max_chance: F64,
}

pub fn Matcher.new(batch: Batch, rotation_count: Size, min_score: MinScore) -> Matcher {
  pair_count = batch.wafers.size * (batch.wafers.size - 1) / 2
  Matcher {
    rotations: rotation.evenly_spaced(batch.grid, rotation_count),
    bit_maps: BitMaps(batch),
    exact_test: ExactTest(batch.grid.size()),
    min_score,
    ln_max_chance: (false_match_risk / F64(pair_count * rotation_count)).ln(),
  }
}

// Returns the wafers that match the pattern, in order, each with its best rotation.
pub fn Matcher.matches(self, pattern: [Die]) -> List<Match> {
  probes = @probes(pattern)
  var matches = List<Match>(), found = List<Match>()
  for panel in 0..@bit_maps.panel_count() {
    @match_panel(probes, panel, edit found)
    matches.extend(found)
  }

  matches.sorted_by(each => each.wafer)
}

// Tries the pattern on one wafer, without turning it.
pub fn Matcher.matches_wafer(self, pattern: [Die], wafer: Size) -> Bool {
  @is_match(@bit_maps.overlaps(@bit_maps.probe(pattern), wafer / lanes).at(wafer % lanes))
}

// Compares every pair of the batch's wafers, and returns how typical each is of those that it
// matches, or 0 if there are none. That's the sum of its scores, each to the fourth power, so that
// a wafer with two scars doesn't outrank the purer wafers of both families.
pub fn Matcher.typicality(self, batch: Batch) -> List<F64> {
  parallel.fold(
    @bit_maps.panel_count(),
    job_count,
    List.filled(batch.wafers.size, 0.0),
    (edit sums, panel) => @add_earlier_pairs(batch, panel, edit sums),
    (edit sums, take part) => {
      for at, edit sum in sums { sum += part[at] }
    },
  )
}

// Compares each wafer of one panel with all the wafers before it. Each earlier panel is used by all
// of this one's probes while it's in the cache.
fn Matcher.add_earlier_pairs(self, batch: Batch, panel: Size, edit sums: [F64]) {
  start = panel * lanes
  probes_by_lane =
    batch.wafers[start..].first_items(lanes).map(wafer => @probes(wafer.map.dies(batch.outline)))
  var found = List<Match>()
  for other_panel in 0..=panel {
    for lane, probes in probes_by_lane {
      @match_panel(probes, other_panel, edit found)
      for other in found {
        if other.wafer >= start + lane { continue }
        weight = other.overlap.score().powi(4)
        sums[start + lane] += weight
        sums[other.wafer] += weight
      }
    }
  }
}

fn Matcher.probes(self, pattern: [Die]) -> List<Probe> {
  @rotations.map(turn => @bit_maps.probe(turn.apply(pattern)))
}

// Replaces `found` with the panel's matches. `probes` holds one pattern in each rotation.
simd fn Matcher.match_panel(self, probes: [Probe], panel: Size, edit found: List<Match>) {
  found.clear()
  for turn, probe in probes {
    overlaps = @bit_maps.overlaps(probe, panel)
    var left = u64(promising_lanes(overlaps, @min_score))
    while left != 0 {
      lane = masks.first_set_bit(left)
      left = masks.clear_first_set_bit(left)
      overlap = overlaps.at(lane)
      if @is_match(overlap) {
        keep_best(edit found, Match { wafer: panel * lanes + lane, rotation: turn, overlap })
      }
    }
  }
}

// A high score isn't enough, as two nearly clean wafers can lose the same die by accident.
fn Matcher.is_match(self, overlap: Overlap) -> Bool {
  // Sharing no more than the failure rates predict is never a match.
  claim if result {
    overlap.shared * overlap.total > overlap.first * overlap.second
  }

  overlap.is_above_expected()
    and overlap.score() >= @min_score
    and @exact_test.ln_chance(overlap) <= @ln_max_chance
}

// Returns a bit for each lane whose score may reach `min_score`. It squares the score's formula to
// avoid a root and a division, and leaves a margin for the different rounding.
inline fn promising_lanes(overlaps: Overlaps, min_score: F64) -> u16 {
  min_square = 0.999 * min_score * min_score
  masks.bitmask_x16(lane => {
    total = F64(overlaps.total[lane])
    first = F64(overlaps.first[lane])
    second = F64(overlaps.second[lane])
    excess = F64(overlaps.shared[lane]) * total - first * second
    excess * excess.abs() > min_square * (first * (total - first)) * (second * (total - second))
  })
}

// Of two rotations with equal merit, the earlier is kept.
fn keep_best(edit found: List<Match>, new: Match) {
  at = found.find_where(kept => kept.wafer == new.wafer) else {
    found.push(new)
    return
  }

  if new.merit() > found[at].merit() { found[at] = new }
}

fn Match.merit(self) -> F64 {
  @overlap.score() + (if @rotation == 0 { unturned_advantage } else { 0.0 })
}
