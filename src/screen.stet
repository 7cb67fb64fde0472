// Works out how many failures each lane of a panel has to share with a probe, if it's to match.
// Nearly every pair falls short, and needs no other count.
part proofs/screen

import ./counters { Counter, Group, Lane, Rows, group_count, group_size, no_lanes }
import ./layout { inner_count }
import ./match_rule { MatchRule, margin }
import ./overlap { Overlap, pair_count, pairs_add_up }
import ./panel { Panel }
import ./probes { Limits }
import ./wafer { Die }

// It serves any probe that's within the limits that it was set for.
pub type Screen { pub readonly min_shared: Counter = Counter(), pub readonly max_count: u32 = 0 }

// These are the counts of a lane, and of some probe that's within the limits.
pub spec fn could_occur(
  overlap: Overlap,
  dies: [Die],
  panel: Panel,
  limits: Limits,
  lane: Int,
) -> Bool {
  0 <= lane < panel.maps.size
    and limits.admit(dies, panel.fringe_start)
    and overlap.counts(dies, panel.maps[lane])
}

pub spec fn Screen.loses_no_match(self, rule: MatchRule, panel: Panel, limits: Limits) -> Bool {
  every overlap: Overlap, dies: List<Die>, group: Group, k: Lane {
    if could_occur(overlap, dies, panel, limits, group * group_size + k)
        and rule.is_met_by(overlap) {
      @min_shared.at(group, k) <= overlap.shared
    }
  }
}

pub fn Screen.new() -> Screen { Screen {} }

// The least that a lane's counts are known to be.
pub data Least { first: u32 = 0, second: u32 = 0, total: u32 = 0 }

pub spec fn Least.admit(self, overlap: Overlap) -> Bool {
  overlap.first >= @first and overlap.second >= @second and overlap.total >= @total
}

pub simd fn Screen.set(edit self, rule: MatchRule, panel: Panel, limits: Limits) {
  claim @max_count > limits.max_failures
  claim @loses_no_match(rule, panel, limits)

  score = F32(rule.min_score)
  @set_for_scores(rule, panel, limits, (_, _) => score, (_, _) => Least {})
  prove every overlap: Overlap {
    if rule.is_met_by(overlap) { reaches(overlap, score) }
  } by {
    rounds_to_f32(rule.min_score, overlap.score())
  }
}

// `min_score` gives the score that each lane has to reach.
pub inline fn Screen.set_for_scores(
  edit self,
  rule: MatchRule,
  panel: Panel,
  limits: Limits,
  min_score: fn(Group, Int) -> F32,
  least: fn(Group, Int) -> Least,
) {
  claim @max_count > limits.max_failures
  claim every overlap: Overlap, dies: List<Die>, group: Group, k: Lane {
    if could_occur(overlap, dies, panel, limits, group * group_size + k)
        and least(group, k).admit(overlap)
        and reaches(overlap, min_score(group, k))
        and overlap.shared >= max(rule.min_shared, 1) {
      @min_shared.at(group, k) <= overlap.shared
    }
  } by {
    is_in_range(overlap, dies, panel, limits, group, k)
  }

  @max_count = limits.max_failures + 1
  per_die = 1.0 / F32(panel.die_count)
  min_total = panel.die_count - limits.max_holes
  floor = u32(rule.min_shared)

  var bounds: Rows = [no_lanes; group_count]
  for group in 0..group_count {
    invariant every done in 0..group, k: Lane {
      is_bound(bounds[done][k], panel, limits, done, k, min_score(done, k), least(done, k), floor)
    }

    for k in 0..group_size {
      invariant every lane in 0..k {
        is_bound(
          bounds[group][lane],
          panel,
          limits,
          group,
          lane,
          min_score(group, lane),
          least(group, lane),
          floor,
        )
      }

      ranges = Ranges(panel, limits, min_total, group, k).above(least(group, k))
      bounds[group][k] =
        min(max(ranges.fewest_shared(min_score(group, k), per_die), floor), @max_count)
    }
  }

  @min_shared.set(bounds, @max_count)
}

// What's known of an overlap before it's counted. The holes may fall on failures or not.
data Ranges { min_first: u32, max_first: u32, min_second: u32, max_second: u32, min_total: u32 }

inline fn Ranges.new(panel: Panel, limits: Limits, min_total: u32, group: Group, k: Int) -> Ranges {
  holes = panel.hole_counts[group][k]
  Ranges {
    min_first: limits.min_failures.saturating_sub(holes),
    max_first: limits.max_failures,
    min_second: max(
      panel.inner_failure_counts[group][k].saturating_sub(limits.max_inner_holes),
      panel.failure_counts[group][k].saturating_sub(limits.max_holes),
    ),
    max_second: panel.failure_counts[group][k],
    min_total: max(min_total.saturating_sub(holes), 1),
  }
}

inline fn Ranges.above(self, least: Least) -> Ranges {
  Ranges {
    ..self,
    min_first: max(@min_first, least.first),
    min_second: max(@min_second, least.second),
    min_total: max(@min_total, least.total),
  }
}

// A score of at least m means that
//
//     shared >= first * second / total + m * sqrt(first * second * passing)
//
// where `passing` is the product of the two maps' pass rates, and here each term takes its worst
// case. `first` and `second` are also at least `shared`, and that gives a second bound, which is
// the better one for a nearly clean wafer.
inline fn Ranges.fewest_shared(self, score: F32, per_die: F32) -> u32 {
  claim every overlap: Overlap {
    if @admit(overlap, per_die) and reaches(overlap, score) { result <= overlap.shared }
  } by {
    falls_short(self, overlap, score, per_die)
  }

  bound = lower_bound(F32(@min_first), F32(@min_second), @passing(), score, per_die)
  u32(bound.to_int_clamped(0, 1 << 30)) + 1
}

inline fn lower_bound(first: F32, second: F32, passing: F32, score: F32, per_die: F32) -> F32 {
  usual = first * second * per_die + score * (first * second * passing).sqrt()
  nearly_clean = score * score * passing * (if first > second { first } else { second })
  F32(1.0 / margin) * (if usual > nearly_clean { usual } else { nearly_clean })
}

inline fn Ranges.passing(self) -> F32 {
  F32(@min_total.saturating_sub(@max_first)) * F32(@min_total.saturating_sub(@max_second))
    / (F32(@min_total) * F32(@min_total))
}
