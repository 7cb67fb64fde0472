// Keeps one wafer's best scores against the lanes of a panel, 16 lanes at a time in F32. A lane
// that's too close to call is left to the exact code.
import masks
import ./batch { Batch }
import ./comparison { Comparison, Overlaps }
import ./counters { Group, group_count, group_size, groups_of }
import ./match_rule { MatchRule, margin, merit, unturned_advantage }
import ./matching { Matcher }
import ./panel { Panel }
import ./probes { Limits }
import ./screen { Screen }

// A score is off by less than 1e-6, since neither term of its numerator exceeds its denominator.
const score_error = 1e-5

// A lower score is worked out exactly, since that error would be too large a part of it.
const min_estimate = 0.05

// A weight, which is a score to the fourth power, is off by less than this part of itself.
pub const tolerance = 1e-4

pub type Weights = [F64; group_size]

// Scores are kept squared, which saves a root. A lane that hasn't matched has 0.
type Squares = [[F32; group_size]; group_count]

pub type Scores {
  unturned: Squares = [[0.0; group_size]; group_count],
  turned: Squares = [[0.0; group_size]; group_count],
  groups: u32 = 0,  // Those that may have a score.
  has_turned: Bool = false,
  possible_square: F32,
  certain_square: F32,
  accident_bound: F32,
}

pub fn Scores.new(rule: MatchRule) -> Scores {
  Scores {
    possible_square: F32(max(rule.min_score - score_error, 0.0).powi(2)),
    certain_square: F32(max(rule.min_score + score_error, min_estimate).powi(2)),
    accident_bound: F32(-2.0 * margin * rule.ln_max_chance),
  }
}

pub fn Scores.is_empty(self) -> Bool { @groups == 0 }

// Sets the screen to pass only the turns that could displace what has been recorded unturned. Most
// turns of a ring can't, though they match.
pub simd fn Scores.raise(self, edit screen: Screen, rule: MatchRule, panel: Panel, limits: Limits) {
  lowest = F32(rule.min_score)
  screen.set_for_scores(rule, panel, limits, (group, k) => {
    square = @unturned[group][k]
    if square > 0.0 { square.sqrt() + F32(unturned_advantage) } else { lowest }
  })
}

// Takes in the lanes that passed the comparison's screen. The probe is a turn of `wafer`.
pub simd fn Scores.record(
  edit self,
  rule: MatchRule,
  comparison: Comparison,
  panel: Panel,
  wafer: u32,
  is_turned: Bool,
) {
  var groups = u64(groups_of(comparison.passed))
  @groups |= u32(groups)
  @has_turned |= is_turned
  (possible_square, certain_square, bound) = (@possible_square, @certain_square, @accident_bound)
  edit bests = if is_turned { @turned } else { @unturned }
  while groups != 0 {
    group = masks.first_set_bit(groups)
    groups = masks.clear_first_set_bit(groups)
    overlaps = comparison.overlaps(panel, group)

    group_bit = u32(1) << group
    var best = bests[group], possible = [F32(0); group_size], certain = [F32(0); group_size]
    for k in 0..group_size {
      (both, only_first, only_second, neither) = cells(overlaps, k)
      (first, second) = (both + only_first, both + only_second)
      excess = both * neither - only_first * only_second
      product = first * second
      square =
        excess * excess.abs() / (product * ((neither + only_second) * (neither + only_first)))

      // This is the test in MatchRule.is_clearly_no_accident.
      total = first + only_second + neither
      is_no_accident = excess * excess > bound * total * (product + excess * F32(1.0 / 3.0))
      has_passed = (comparison.passed[k] & group_bit) != 0
      possible[k] = if has_passed & (square > possible_square) { square } else { 0.0 }
      certain[k] = if is_no_accident & (square >= certain_square) { possible[k] } else { 0.0 }
      best[k] = if certain[k] > best[k] { certain[k] } else { best[k] }
    }

    bests[group] = best
    var unsure = u64(masks.bitmask_x16(k => possible[k] > certain[k]))
    while unsure != 0 {
      k = masks.first_set_bit(unsure)
      unsure = masks.clear_first_set_bit(unsure)
      overlap = if panel.wafers[group][k] < wafer {
        overlaps.at(k)
      } else {
        overlaps.at(k).swapped()
      }

      if rule.is_match(overlap) {
        bests[group][k] = max(bests[group][k], F32(overlap.score().powi(2)))
      }
    }
  }
}

// How many dies failed on both maps, on only the first, on only the second, and on neither.
inline fn cells(overlaps: Overlaps, k: Int) -> (F32, F32, F32, F32) {
  both = overlaps.shared[k]
  only_second = overlaps.second[k] - both
  neither = overlaps.total[k] - overlaps.first[k] - only_second
  (F32(both), F32(overlaps.first[k] - both), F32(only_second), F32(neither))
}

// Adds each lane's weight to its sum, returns the weights' total, and forgets the scores.
pub simd fn Scores.add_weights(
  edit self,
  batch: Batch,
  matcher: Matcher,
  panel: Panel,
  wafer: u32,
  edit sums: [Weights],
) -> F64 {
  var groups = u64(replace(edit @groups, 0)), totals: Weights = [0.0; group_size]
  has_turned = replace(edit @has_turned, false)
  while groups != 0 {
    group = masks.first_set_bit(groups)
    groups = masks.clear_first_set_bit(groups)
    if has_turned {
      @choose_turns(group, k => best_score(batch, matcher, wafer, panel.wafers[group][k]))
    }

    squares = replace(edit @unturned[group], [0.0; group_size])
    for k in 0..group_size {
      weight = F64(squares[k]) * F64(squares[k])
      sums[group][k] += weight
      totals[k] += weight
    }
  }

  totals.sum()
}

// Moves a turned score over the unturned one, in each lane where it has more merit.
inline fn Scores.choose_turns(edit self, group: Group, exact_score: fn(Int) -> F64) {
  turned = replace(edit @turned[group], [0.0; group_size])
  var chosen = @unturned[group], is_unsure = [u32(0); group_size]
  for k in 0..group_size {
    lead = turned[k].sqrt() - chosen[k].sqrt() - F32(unturned_advantage)
    is_unsure[k] = u32((chosen[k] > 0.0) & (lead.abs() < F32(score_error)))
    chosen[k] = if (chosen[k] == 0.0) | (lead > 0.0) { turned[k] } else { chosen[k] }
  }

  @unturned[group] = chosen
  var unsure = u64(masks.bitmask_x16(k => is_unsure[k] != 0))
  while unsure != 0 {
    k = masks.first_set_bit(unsure)
    unsure = masks.clear_first_set_bit(unsure)
    @unturned[group][k] = F32(exact_score(k).powi(2))
  }
}

// The exact score of two wafers that match, in their best rotation.
fn best_score(batch: Batch, matcher: Matcher, a: u32, b: u32) -> F64 {
  (turned, other) = (batch.dies(max(a, b)), batch.wafers[min(a, b)].map)
  var best = 0.0, best_merit = 0.0
  for index, turn in matcher.rotations {
    overlap = other.overlap_with(turn.apply(turned), batch.outline)
    new_merit = merit(overlap.score(), is_turned: index > 0)
    if new_merit > best_merit and matcher.rule.is_match(overlap) {
      (best, best_merit) = (overlap.score(), new_merit)
    }
  }

  best
}
