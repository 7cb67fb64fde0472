// Works out how many failures each lane of a panel has to share with a probe, if it's to match.
// Nearly every pair falls short, and needs no other count.
import ./counters { Counter, Group, Rows, group_count, group_size, no_lanes }
import ./match_rule { MatchRule, margin }
import ./panel { Panel }
import ./probes { Limits }

// It serves any probe that's within the limits that it was set for.
pub type Screen { pub readonly min_shared: Counter = Counter(), pub readonly max_count: u32 = 0 }

pub fn Screen.new() -> Screen { Screen {} }

pub simd fn Screen.set(edit self, rule: MatchRule, panel: Panel, limits: Limits) {
  claim @max_count > limits.max_failures

  score = F32(rule.min_score)
  @set_for_scores(rule, panel, limits, (_, _) => score)
}

// `min_score` gives the score that each lane has to reach. A score of at least m means that
//
//     shared >= first * second / total + m * sqrt(first * second * passing)
//
// where `passing` is the product of the two maps' pass rates. The holes aren't known yet to fall on
// failures or not, so each term takes its worst case. `first` and `second` are also at least
// `shared`, and that gives a second bound, which is the better one for a nearly clean wafer.
pub inline fn Screen.set_for_scores(
  edit self,
  rule: MatchRule,
  panel: Panel,
  limits: Limits,
  min_score: fn(Group, Int) -> F32,
) {
  @max_count = limits.max_failures + 1
  per_die = 1.0 / F32(panel.die_count)
  min_total = panel.die_count - limits.max_holes
  floor = u32(rule.min_shared)

  var bounds: Rows = [no_lanes; group_count]
  for group in 0..group_count {
    for k in 0..group_size {
      holes = panel.hole_counts[group][k]
      first = F32(limits.min_failures.saturating_sub(holes))
      second = F32(
        max(
          panel.inner_failure_counts[group][k].saturating_sub(limits.max_inner_holes),
          panel.failure_counts[group][k].saturating_sub(limits.max_holes),
        )
      )

      total = max(min_total.saturating_sub(holes), 1)
      passing = F32(total.saturating_sub(limits.max_failures))
        * F32(total.saturating_sub(panel.failure_counts[group][k])) / (F32(total) * F32(total))

      score = min_score(group, k)
      usual = first * second * per_die + score * (first * second * passing).sqrt()
      nearly_clean = score * score * passing * (if first > second { first } else { second })
      best = F32(1.0 / margin) * (if usual > nearly_clean { usual } else { nearly_clean })
      bounds[group][k] = min(max(u32(best.to_int_clamped(0, 1 << 30)) + 1, floor), @max_count)
    }
  }

  @min_shared.set(bounds, @max_count)
}
