// Decides whether two maps are alike, from their counts.
import ./overlap { ExactTest, Overlap, ln_limit }

// The risk that's accepted of any match at all in a batch whose dies fail at random.
const false_match_risk = 0.05

// A turned match has to beat an unturned one by more than 0.1, however their scores round. A ring
// fits at any angle, and would otherwise be reported at whichever one its noise favors.
pub const unturned_advantage = 0.1 + 1e-12

// A bound settles a question only if it does so by this factor, which is far more than rounding.
pub const margin = 1.001

pub type MinScore = F64 where 0.0 < it <= 1.0, "has to be above 0, and at most 1"

pub type MatchRule {
  pub readonly min_score: MinScore,
  pub readonly ln_max_chance: F64,
  pub readonly min_shared: Size,  // No match shares fewer failures than this.
  exact_test: ExactTest,
}

// `try_count` is the number of pairs, times the number of rotations.
pub fn MatchRule.new(die_count: Size, try_count: Size, min_score: MinScore) -> MatchRule {
  claim identical(result.min_score, min_score)

  exact_test = ExactTest(die_count)
  ln_max_chance = ln_limit(false_match_risk / F64(try_count))

  // Sharing n failures is never less likely than picking n given dies out of all of them.
  var min_shared: Size = 1
  while min_shared < die_count / 2
      and -margin * exact_test.ln_choose(die_count, min_shared) > ln_max_chance {
    min_shared += 1
  }

  MatchRule { min_score, ln_max_chance, min_shared, exact_test }
}

// Every match shares more than the failure rates predict, and reaches the lowest score.
pub spec fn MatchRule.is_met_by(self, overlap: Overlap) -> Bool {
  overlap.shared * overlap.total > overlap.first * overlap.second
    and overlap.score() >= @min_score
    and overlap.shared >= @min_shared
}

pub spec fn MatchRule.accepts(self, overlap: Overlap) -> Bool {
  @is_met_by(overlap) and (@is_match(overlap) returns _) and @is_match(overlap)
}

// A high score isn't enough, as two nearly clean wafers can lose the same die by accident.
pub fn MatchRule.is_match(self, overlap: Overlap) -> Bool {
  claim if result { @is_met_by(overlap) }

  overlap.is_above_expected()
    and overlap.shared >= @min_shared
    and overlap.score() >= @min_score
    and (@is_clearly_no_accident(overlap) or @exact_test.ln_chance(overlap) <= @ln_max_chance)
}

// Bernstein's inequality is much quicker than the exact test, and never gives a lower chance.
fn MatchRule.is_clearly_no_accident(self, overlap: Overlap) -> Bool {
  total = F64(overlap.total)
  product = F64(overlap.first) * F64(overlap.second)
  excess = F64(overlap.shared) * total - product
  excess * excess > -2.0 * margin * @ln_max_chance * total * (product + excess / 3.0)
}

// Of two rotations with equal merit, the earlier is kept.
pub fn merit(score: F64, is_turned: Bool) -> F64 {
  score + (if is_turned { 0.0 } else { unturned_advantage })
}
