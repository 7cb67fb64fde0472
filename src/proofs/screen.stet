// Why the screen's bound holds, rounding included. A claim has no real numbers, so each step is in
// F64, with a little room. Together they use up far less than `margin`.
part of screen

spec fn Ranges.admit(self, overlap: Overlap, per_die: F32) -> Bool {
  @min_first <= overlap.first <= @max_first
    and @min_second <= overlap.second <= @max_second
    and 1 <= @min_total <= overlap.total < 1 << 32
    and 1 <= overlap.shared <= overlap.first <= overlap.total
    and overlap.shared <= overlap.second <= overlap.total
    and 0.0 <= per_die <= 2.0
    and F64(per_die) * F64(overlap.total) <= 1.000001
}

// The overlap's score is at least this one, but for the rounding to F32.
pub spec fn reaches(overlap: Overlap, score: F32) -> Bool {
  0.0 <= score <= 2.0 and overlap.score() > 0.0 and F64(score) <= overlap.score() * 1.000001 + 1e-30
}

spec fn is_count(n: F64) -> Bool { 1.0 <= n <= 4_294_967_296.0 }

proof fn rate_grows(min_total: u32, max_failed: u32, total: u32, failed: u32) {
  require 1 <= min_total <= total, failed <= max_failed, failed < total
  claim F64(min_total.saturating_sub(max_failed)) / F64(min_total)
    <= (F64(total) - F64(failed)) / F64(total) * 1.000001

  if max_failed < min_total {
    one_is_left(min_total, max_failed)
    more_dies_pass(F64(min_total), F64(max_failed), F64(total), F64(failed))
  }
}

proof fn one_is_left(total: u32, failed: u32) {
  require failed < total
  claim F64(total - failed) == F64(total) - F64(failed)
  claim 1.0 <= F64(total) - F64(failed) <= F64(total)
}

proof fn more_dies_pass(min_total: F64, max_failed: F64, total: F64, failed: F64) {
  require is_count(min_total),
    is_count(total),
    min_total <= total,
    0.0 <= failed <= max_failed <= min_total
  require min_total - max_failed >= 1.0, total - failed >= 1.0
  claim (min_total - max_failed) / min_total <= (total - failed) / total * 1.000001
}

proof fn passing_rounds(x: u32, y: u32, total: u32, p: F64, q: F64) {
  require x <= total, y <= total, total >= 1, 1e-10 <= p <= 1.01, 1e-10 <= q <= 1.01
  require F64(x) / F64(total) <= p * 1.000001, F64(y) / F64(total) <= q * 1.000001
  claim 0.0 <= F32(x) * F32(y) / (F32(total) * F32(total)) <= 2.0
  claim F64(F32(x) * F32(y) / (F32(total) * F32(total))) <= p * q * 1.00001
}

// The definition of the score, solved for `shared`.
proof fn solved(shared: F64, first: F64, second: F64, total: F64, score: F32, passing: F64) {
  require is_count(shared),
    is_count(first),
    is_count(second),
    is_count(total),
    total - first >= 1.0,
    total - second >= 1.0
  require 0.0 <= score <= 2.0
  require identical(passing, (total - first) / total * ((total - second) / total))
  require (shared * total - first * second)
      / ((first * (total - first)) * (second * (total - second))).sqrt()
    > 0.0
  require F64(score)
    <= (shared * total - first * second)
        / ((first * (total - first)) * (second * (total - second))).sqrt() * 1.000001
      + 1e-30
  claim first * second / total + F64(score) * (first * second * passing).sqrt() <= shared * 1.00001

  spread = (first * (total - first)) * (second * (total - second))
  prove 0.99 <= spread <= 1e39
  root = spread.sqrt()
  prove 0.99 <= root <= 1e20
  prove first * second / total + F64(score) * (root / total) <= shared * 1.000002
  prove first * second * passing <= spread / (total * total) * 1.0000001
  prove (first * second * passing).sqrt() <= root / total * 1.000001
}

proof fn usual_is_below(
  first: F64,
  second: F64,
  total: F64,
  passing: F64,
  x: u32,
  y: u32,
  low_passing: F32,
  score: F32,
  per_die: F32,
  shared: F64,
) {
  require is_count(shared),
    is_count(first),
    is_count(second),
    is_count(total),
    1e-21 <= passing <= 1.1,
    0.0 <= score <= 2.0
  require F64(x) <= first,
    F64(y) <= second,
    0.0 <= low_passing <= 2.0,
    F64(low_passing) <= passing * 1.00001
  require 0.0 <= per_die <= 2.0, F64(per_die) * total <= 1.000001
  require first * second / total + F64(score) * (first * second * passing).sqrt()
    <= shared * 1.00001
  claim F64(F32(x) * F32(y) * per_die + score * (F32(x) * F32(y) * low_passing).sqrt())
    <= shared * 1.0001

  prove F64(F32(x) * F32(y)) <= first * second * 1.000001
  prove F64(F32(x) * F32(y) * per_die) <= first * second / total * 1.00001
  prove F64(F32(x) * F32(y) * low_passing) <= first * second * passing * 1.00002
  prove F64((F32(x) * F32(y) * low_passing).sqrt()) <= (first * second * passing).sqrt() * 1.00002
  prove F64(score * (F32(x) * F32(y) * low_passing).sqrt())
    <= F64(score) * (first * second * passing).sqrt() * 1.00003 + 1e-30
}

proof fn nearly_clean_is_below(
  own: F64,
  other: F64,
  product: F64,
  passing: F64,
  x: u32,
  low_passing: F32,
  score: F32,
  shared: F64,
) {
  require is_count(shared),
    is_count(own),
    is_count(other),
    shared <= other,
    1e-21 <= passing <= 1.1,
    0.0 <= score <= 2.0
  require identical(product, own * other)
  require F64(x) <= own, 0.0 <= low_passing <= 2.0, F64(low_passing) <= passing * 1.00001
  require F64(score) * (product * passing).sqrt() <= shared * 1.00002
  claim F64(score * score * low_passing * F32(x)) <= shared * 1.0001

  prove F64(score) * F64(score) * (product * passing) <= shared * shared * 1.00005
  prove shared * shared <= shared * other * 1.000001
  prove F64(score) * F64(score) * passing * own <= shared * 1.00006
  prove F64(low_passing) * F64(x) <= passing * own * 1.000011
  prove F64(score) * F64(score) * (F64(low_passing) * F64(x)) <= shared * 1.00008
}

// An empty or a full set scores 0.
proof fn some_die_passed(overlap: Overlap) {
  require overlap.score() > 0.0,
    1 <= overlap.first <= overlap.total,
    1 <= overlap.second <= overlap.total,
    overlap.total < 1 << 32
  claim overlap.first < overlap.total and overlap.second < overlap.total
}

proof fn passing_is_below(ranges: Ranges, overlap: Overlap, per_die: F32, passing: F64) {
  require ranges.admit(overlap, per_die),
    overlap.first < overlap.total,
    overlap.second < overlap.total
  require identical(
    passing,
    pass_rate(overlap.total, overlap.first) * pass_rate(overlap.total, overlap.second),
  )
  claim 1e-21 <= passing <= 1.1
  claim 0.0 <= ranges.passing() <= 2.0 and F64(ranges.passing()) <= passing * 1.00001

  (total, first, second) = (u32(overlap.total), u32(overlap.first), u32(overlap.second))
  rate_grows(ranges.min_total, ranges.max_first, total, first)
  rate_grows(ranges.min_total, ranges.max_second, total, second)
  passing_rounds(
    ranges.min_total.saturating_sub(ranges.max_first),
    ranges.min_total.saturating_sub(ranges.max_second),
    ranges.min_total,
    pass_rate(total, first),
    pass_rate(total, second),
  )
}

spec fn pass_rate(total: Size, failed: Size) -> F64 { (F64(total) - F64(failed)) / F64(total) }

proof fn is_below_both(
  x: u32,
  y: u32,
  low_passing: F32,
  score: F32,
  per_die: F32,
  first: F64,
  second: F64,
  total: F64,
  passing: F64,
  shared: F64,
) {
  require is_count(shared),
    is_count(first),
    is_count(second),
    is_count(total),
    shared <= first,
    shared <= second
  require 1e-21 <= passing <= 1.1, 0.0 <= score <= 2.0
  require F64(x) <= first,
    F64(y) <= second,
    0.0 <= low_passing <= 2.0,
    F64(low_passing) <= passing * 1.00001
  require 0.0 <= per_die <= 2.0, F64(per_die) * total <= 1.000001
  require first * second / total + F64(score) * (first * second * passing).sqrt()
    <= shared * 1.00001
  claim 0.0 <= lower_bound(F32(x), F32(y), low_passing, score, per_die)
  claim F64(lower_bound(F32(x), F32(y), low_passing, score, per_die)) < shared

  prove F64(score) * (first * second * passing).sqrt() <= shared * 1.00002

  usual_is_below(first, second, total, passing, x, y, low_passing, score, per_die, shared)
  nearly_clean_is_below(first, second, first * second, passing, x, low_passing, score, shared)
  nearly_clean_is_below(second, first, first * second, passing, y, low_passing, score, shared)
}

proof fn falls_short(ranges: Ranges, overlap: Overlap, score: F32, per_die: F32) {
  require ranges.admit(overlap, per_die), reaches(overlap, score)
  claim lower_bound(F32(ranges.min_first), F32(ranges.min_second), ranges.passing(), score, per_die)
      .to_int_clamped(0, 1 << 30)
    < overlap.shared

  (shared, total) = (F64(overlap.shared), F64(overlap.total))
  (first, second) = (F64(overlap.first), F64(overlap.second))
  some_die_passed(overlap)
  one_is_left(u32(overlap.total), u32(overlap.first))
  one_is_left(u32(overlap.total), u32(overlap.second))
  passing = pass_rate(overlap.total, overlap.first) * pass_rate(overlap.total, overlap.second)
  passing_is_below(ranges, overlap, per_die, passing)
  solved(shared, first, second, total, score, passing)
  is_below_both(
    ranges.min_first,
    ranges.min_second,
    ranges.passing(),
    score,
    per_die,
    first,
    second,
    total,
    passing,
    shared,
  )
  rounds_down(
    lower_bound(F32(ranges.min_first), F32(ranges.min_second), ranges.passing(), score, per_die),
    u32(overlap.shared),
  )
}

proof fn rounds_down(bound: F32, shared: u32) {
  require 0.0 <= bound, F64(bound) < F64(shared)
  claim bound.to_int_clamped(0, 1 << 30) < shared
}

proof fn rounds_to_f32(min_score: F64, score: F64) {
  require 0.0 < min_score <= 1.0, score >= min_score
  claim 0.0 <= F32(min_score) <= 2.0
    and score > 0.0
    and F64(F32(min_score)) <= score * 1.000001 + 1e-30
}

spec fn ranges_at(panel: Panel, limits: Limits, group: Group, k: Lane) -> Ranges {
  Ranges(panel, limits, panel.die_count.saturating_sub(limits.max_holes), group, k)
}

spec fn is_bound(
  bound: u32,
  panel: Panel,
  limits: Limits,
  group: Group,
  k: Lane,
  score: F32,
  least: Least,
  floor: u32,
) -> Bool {
  bound <= limits.max_failures + 1 and every overlap: Overlap {
    if ranges_at(panel, limits, group, k).admit(overlap, 1.0 / F32(panel.die_count))
        and least.admit(overlap)
        and reaches(overlap, score)
        and overlap.shared >= floor {
      bound <= overlap.shared
    }
  }
}

proof fn per_die_is_small(die_count: u32, total: u32) {
  require 1 <= total <= die_count
  claim 0.0 <= F32(1.0) / F32(die_count) <= 2.0
    and F64(F32(1.0) / F32(die_count)) * F64(total) <= 1.000001
}

// However the holes fall, the counts are within the ranges.
proof fn is_in_range(
  overlap: Overlap,
  dies: [Die],
  panel: Panel,
  limits: Limits,
  group: Group,
  k: Lane,
) {
  require could_occur(overlap, dies, panel, limits, group * group_size + k), overlap.shared >= 1
  claim ranges_at(panel, limits, group, k).admit(overlap, 1.0 / F32(panel.die_count))

  map = panel.maps[group * group_size + k]
  pairs_add_up(dies, map)
  prove inner_count(map, panel.fringe_start, :failed)
      <= overlap.second + inner_count(dies, panel.fringe_start, :untested) by {
    inner_failures_count(dies, map, panel.fringe_start)
  }

  prove overlap.total <= panel.die_count
  per_die_is_small(panel.die_count, u32(overlap.total))
}

proof fn inner_failures_count(dies: [Die], map: [Die], fringe_start: Int) {
  require dies.size == map.size
  claim inner_count(map, fringe_start, :failed)
    <= pair_count(dies, map, :failed, :failed)
      + pair_count(dies, map, :passed, :failed)
      + inner_count(dies, fringe_start, :untested)
}
