// Keeps one wafer's best scores against the lanes of a panel, 16 lanes at a time in F32. A lane
// that's too close to call is left to the exact code.
part proofs/scores

import masks
import ./batch { Batch }
import ./comparison { Comparison, Overlaps }
import ./counters { Column, Group, Lane, bit_at, group_count, group_size, groups_of, has_lane }
import ./floors { Floors }
import ./match_rule { MatchRule, margin, merit, unturned_advantage }
import ./matching { Matcher }
import ./overlap { Overlap }
import ./panel { Panel }
import ./probes { Limits }
import ./screen { Screen }

// A score is off by less than 1e-6, since neither term of its numerator exceeds its denominator.
const score_error = 1e-5

// The verdicts that rest on that are proved up to this many dies, where one panel takes 17 GB.
const max_proved_dies = 1 << 28

// A lower score is worked out exactly, since that error would be too large a part of it.
const min_estimate = 0.05

// A weight, which is a score to the fourth power, is off by less than this part of itself.
pub const tolerance = 1e-4

// For each lane of a group, the sum of its matches' weights, and their number.
pub data GroupSums {
  weights: [F64; group_size] = [0.0; group_size],
  match_counts: [u32; group_size] = [0; group_size],
}

// Scores are kept squared, which saves a root. A lane that hasn't matched has 0.
type SquareRow = [F32; group_size]
type Squares = [SquareRow; group_count]

pub type Scores {
  unturned: Squares = [[0.0; group_size]; group_count],
  turned: Squares = [[0.0; group_size]; group_count],
  groups: u32 = 0,  // Those that may have a score.
  has_turned: Bool = false,
  thresholds: Thresholds,
}

// A lane can't match with a square up to the first, and has a high enough score from the second on.
type Thresholds {
  possible_square: F32,
  certain_square: F32,
  accident_bound: F32,
  min_score: ProofOnly<F64>,
}
  claim 0.0 < @min_score <= 1.0 and @possible_square >= 0.0
  claim identical(@possible_square, square_of(max(@min_score - score_error, 0.0)))
  claim identical(@certain_square, square_of(max(@min_score + score_error, min_estimate)))

fn Thresholds.new(rule: MatchRule) -> Thresholds {
  claim identical(result.min_score, rule.min_score)

  Thresholds {
    possible_square: square_of(max(rule.min_score - score_error, 0.0)),
    certain_square: square_of(max(rule.min_score + score_error, min_estimate)),
    accident_bound: F32(-2.0 * margin * rule.ln_max_chance),
    min_score: proof_only(rule.min_score),
  }
}

fn square_of(score: F64) -> F32 { F32(score * score) }

pub fn Scores.new(rule: MatchRule) -> Scores { Scores { thresholds: Thresholds(rule) } }

pub fn Scores.is_empty(self) -> Bool { @groups == 0 }

// Sets the screen to pass only the turns that could displace what has been recorded unturned. Most
// turns of a ring can't, though they match.
pub simd fn Scores.raise(
  self,
  edit screen: Screen,
  rule: MatchRule,
  panel: Panel,
  limits: Limits,
  floors: Floors,
) {
  lowest = F32(rule.min_score)
  screen.set_for_scores(
    rule,
    panel,
    limits,
    (group, k) => {
      square = @unturned[group][k]
      if square > 0.0 { square.sqrt() + F32(unturned_advantage) } else { lowest }
    },
    (group, k) => floors.at(group, k),
  )
}

// Takes in the lanes that passed the comparison's screen. The probe is a turn of `wafer`.
pub simd fn Scores.record(
  edit self,
  rule: MatchRule,
  comparison: Comparison,
  panel: Panel,
  wafer: u32,
  is_turned: Bool,
) {
  var groups = u64(groups_of(comparison.passed))
  @groups |= u32(groups)
  @has_turned |= is_turned
  thresholds = @thresholds
  edit bests = if is_turned { @turned } else { @unturned }
  while groups != 0 {
    group = masks.first_set_bit(groups)
    groups = masks.clear_first_set_bit(groups)
    overlaps = comparison.overlaps(panel, group)
    var unsure = u64(thresholds.record_sure(edit bests[group], overlaps, comparison.passed, group))
    while unsure != 0 {
      k = masks.first_set_bit(unsure)
      unsure = masks.clear_first_set_bit(unsure)
      overlap = if panel.wafers[group][k] < wafer {
        overlaps.at(k)
      } else {
        overlaps.at(k).swapped()
      }

      if rule.is_match(overlap) {
        bests[group][k] = max(bests[group][k], F32(overlap.score().powi(2)))
      }
    }
  }
}

// Records the lanes of a group that passed the screen and are sure to match. Returns a bit for each
// lane that's too close to call.
inline fn Thresholds.record_sure(
  self,
  edit bests: SquareRow,
  overlaps: Overlaps,
  passed: Column,
  group: Group,
) -> u16 {
  // What's recorded has an exact score that's high enough, and so is above what luck predicts.
  claim every k: Lane { @is_safe(overlaps.at(k), (old bests)[k], bests[k]) }

  // A lane with such a score is recorded, or else is left to the exact code.
  claim every k: Lane {
    if @is_in_reach(overlaps.at(k)) and bit_at(passed, group, k) == 1 and (old bests)[k] >= 0.0 {
      bests[k] > 0.0 or has_bit(u64(result), k)
    }
  }

  var best = bests, possible = [F32(0); group_size], certain = [F32(0); group_size]
  for k in 0..group_size {
    invariant every lane in 0..k {
      if @is_in_reach(overlaps.at(lane))
          and bit_at(passed, group, lane) == 1
          and bests[lane] >= 0.0 {
        best[lane] > 0.0 or possible[lane] > certain[lane]
      }
    }

    (square, is_possible, is_certain) = @judge(cells_of(overlaps, k))
    proof if overlaps.total[k] <= max_proved_dies {
      verdicts_hold(self, overlaps.at(k), cells_of(overlaps, k))
    }

    has_passed = has_lane(passed, group, k)
    possible[k] = if has_passed & is_possible { square } else { 0.0 }
    certain[k] = if is_certain { possible[k] } else { 0.0 }
    best[k] = if certain[k] > best[k] { certain[k] } else { best[k] }
  }

  bests = best
  masks.bitmask_x16(k => possible[k] > certain[k])
}

spec fn Thresholds.is_safe(self, overlap: Overlap, before: F32, after: F32) -> Bool {
  if after > before >= 0.0 and overlap.total <= max_proved_dies { overlap.score() >= @min_score }
}

spec fn Thresholds.is_in_reach(self, overlap: Overlap) -> Bool {
  overlap.score() >= @min_score
    and overlap.score() >= score_error
    and overlap.total <= max_proved_dies
}

// Returns the square of the score, whether the maps may match, and whether they're sure to.
inline fn Thresholds.judge(self, cells: Cells) -> (F32, Bool, Bool) {
  (square, excess) = (cells.square(), cells.excess())

  // This is the test in MatchRule.is_clearly_no_accident.
  total = cells.first() + F32(cells.only_second) + F32(cells.neither)
  is_no_accident = excess * excess
    > @accident_bound * total * (cells.first() * cells.second() + excess * F32(1.0 / 3.0))
  (square, square > @possible_square, is_no_accident & (square >= @certain_square))
}

// How many dies failed on both maps, on only the first, on only the second, and on neither.
data Cells { both: u32, only_first: u32, only_second: u32, neither: u32 }

inline fn cells_of(overlaps: Overlaps, k: Lane) -> Cells {
  both = overlaps.shared[k]
  only_second = overlaps.second[k] - both
  neither = overlaps.total[k] - overlaps.first[k] - only_second
  Cells { both, only_first: overlaps.first[k] - both, only_second, neither }
}

inline fn Cells.first(self) -> F32 { F32(@both) + F32(@only_first) }
inline fn Cells.second(self) -> F32 { F32(@both) + F32(@only_second) }

inline fn Cells.excess(self) -> F32 {
  F32(@both) * F32(@neither) - F32(@only_first) * F32(@only_second)
}

inline fn Cells.spread(self) -> F32 {
  @first() * @second() * ((F32(@neither) + F32(@only_second)) * (F32(@neither) + F32(@only_first)))
}

// It has the score's sign, and isn't a number if a map is clean or dead.
inline fn Cells.square(self) -> F32 { @excess() * @excess().abs() / @spread() }

// Adds each match to its lane's sums, and forgets the scores. Returns the total of the weights, and
// the number of matches.
pub simd fn Scores.add_weights(
  edit self,
  batch: Batch,
  matcher: Matcher,
  panel: Panel,
  wafer: u32,
  edit sums: [GroupSums],
) -> (F64, u32) {
  var groups = u64(replace(edit @groups, 0)), totals = GroupSums {}
  has_turned = replace(edit @has_turned, false)
  while groups != 0 {
    group = masks.first_set_bit(groups)
    groups = masks.clear_first_set_bit(groups)
    if has_turned {
      @choose_turns(group, k => best_score(batch, matcher, wafer, panel.wafers[group][k]))
    }

    squares = replace(edit @unturned[group], [0.0; group_size])
    sums[group].add(squares)
    totals.add(squares)
  }

  (totals.weights.sum(), u32(totals.match_counts.sum(count => Int(count))))
}

inline fn GroupSums.add(edit self, squares: SquareRow) {
  for k in 0..group_size { @weights[k] += F64(squares[k]) * F64(squares[k]) }
  for k in 0..group_size { @match_counts[k] += u32(squares[k] > 0.0) }
}

// Moves a turned score over the unturned one, in each lane where it has more merit.
inline fn Scores.choose_turns(edit self, group: Group, exact_score: fn(Int) -> F64) {
  turned = replace(edit @turned[group], [0.0; group_size])
  var chosen = @unturned[group], is_unsure = [u32(0); group_size]
  for k in 0..group_size {
    lead = turned[k].sqrt() - chosen[k].sqrt() - F32(unturned_advantage)
    is_unsure[k] = u32((chosen[k] > 0.0) & (lead.abs() < F32(score_error)))
    chosen[k] = if (chosen[k] == 0.0) | (lead > 0.0) { turned[k] } else { chosen[k] }
  }

  @unturned[group] = chosen
  var unsure = u64(masks.bitmask_x16(k => is_unsure[k] != 0))
  while unsure != 0 {
    k = masks.first_set_bit(unsure)
    unsure = masks.clear_first_set_bit(unsure)
    @unturned[group][k] = F32(exact_score(k).powi(2))
  }
}

// The exact score of two wafers that match, in their best rotation.
fn best_score(batch: Batch, matcher: Matcher, a: u32, b: u32) -> F64 {
  (turned, other) = (batch.dies(max(a, b)), batch.wafers[min(a, b)].map)
  var best = 0.0, best_merit = 0.0
  for index, turn in matcher.rotations {
    overlap = other.overlap_with(turn.apply(turned), batch.outline)
    new_merit = merit(overlap.score(), is_turned: index > 0)
    if new_merit > best_merit and matcher.rule.is_match(overlap) {
      (best, best_merit) = (overlap.score(), new_merit)
    }
  }

  best
}
