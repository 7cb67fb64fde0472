// Why a score in F32 is close to the exact one. A claim has no real numbers, so each step is in
// F64, with a little room.
part of scores

spec fn Cells.make_up(self, overlap: Overlap) -> Bool {
  overlap.shared == @both
    and overlap.first == @both + @only_first
    and overlap.second == @both + @only_second
    and overlap.total == overlap.first + @only_second + @neither
    and overlap.total <= max_proved_dies
}

spec fn is_count(n: F64) -> Bool { 1.0 <= n <= 268_435_456.0 }

// `x` and `y` are opposite cells. Each is part of one map's failures or passes, and of the other's.
proof fn term_is_small(x: F64, y: F64, x1: F64, x2: F64, y1: F64, y2: F64, root: F64) {
  require is_count(x1), is_count(x2), is_count(y1), is_count(y2), 0.99 <= root <= 1e17
  require 0.0 <= x <= x1, x <= x2, 0.0 <= y <= y1, y <= y2
  require (x1 * y1) * (x2 * y2) <= root * root * 1.000001
  claim x * y <= root * 1.00001

  prove x * y <= x1 * y1 * 1.000001 and x * y <= x2 * y2 * 1.000001
  prove (x * y) * (x * y) <= (x1 * y1) * (x2 * y2) * 1.000003
}

proof fn excess_rounds(cells: Cells, root: F64) {
  require 0.99 <= root <= 1e17
  require F64(cells.both) * F64(cells.neither) <= root * 1.00001,
    F64(cells.only_first) * F64(cells.only_second) <= root * 1.00001
  claim (
    F64(cells.excess())
      - (F64(cells.both) * F64(cells.neither) - F64(cells.only_first) * F64(cells.only_second))
  ).abs() <= 6e-7 * root
  claim F64(cells.excess()).abs() <= 1.001 * root
}

// The exact score has another numerator, whose terms may be as large as `total * root`.
proof fn numerators_agree(
  both: F64,
  only_first: F64,
  only_second: F64,
  neither: F64,
  first: F64,
  second: F64,
  total: F64,
  root: F64,
) {
  require 0.0 <= both <= 3e8,
    0.0 <= only_first <= 3e8,
    0.0 <= only_second <= 3e8,
    0.0 <= neither <= 3e8,
    0.99 <= root <= 1e17
  require is_count(first), is_count(second), is_count(total)
  require first == both + only_first,
    second == both + only_second,
    total == first + only_second + neither
  require both * neither <= root * 1.00001,
    only_first * only_second <= root * 1.00001,
    first * second <= root * 2.7e8
  claim ((both * total - first * second) - (both * neither - only_first * only_second)).abs()
    <= 1e-6 * root

  prove (both * total - (both * first + both * only_second + both * neither)).abs() <= 4e-7 * root
  prove (first * second - (both * first + both * only_second + only_first * only_second)).abs()
    <= 4e-7 * root
}

proof fn product_is_bounded(
  first: F64,
  second: F64,
  first_passed: F64,
  second_passed: F64,
  root: F64,
) {
  require is_count(first), is_count(second), is_count(first_passed), is_count(second_passed)
  require identical(root, ((first * first_passed) * (second * second_passed)).sqrt())
  claim 0.99 <= root <= 1e17 and first * second <= root * 2.7e8
  claim (first * first_passed) * (second * second_passed) <= root * root * 1.0000001
}

proof fn spread_rounds(
  cells: Cells,
  first: F64,
  second: F64,
  first_passed: F64,
  second_passed: F64,
  root: F64,
) {
  require is_count(first), is_count(second), is_count(first_passed), is_count(second_passed)
  require first == F64(cells.both) + F64(cells.only_first),
    second == F64(cells.both) + F64(cells.only_second)
  require first_passed == F64(cells.neither) + F64(cells.only_second),
    second_passed == F64(cells.neither) + F64(cells.only_first)
  require identical(root, ((first * first_passed) * (second * second_passed)).sqrt())
  claim (F64(cells.spread()) - root * root).abs() <= 1e-6 * (root * root)

  root_squares(first, second, first_passed, second_passed, root)
  (a, b) = (
    cells.first() * cells.second(),
    (F32(cells.neither) + F32(cells.only_second)) * (F32(cells.neither) + F32(cells.only_first)),
  )
  prove (F64(cells.first()) - first).abs() <= 1.3e-7 * first
  prove (F64(cells.second()) - second).abs() <= 1.3e-7 * second
  prove (F64(F32(cells.neither) + F32(cells.only_second)) - first_passed).abs()
    <= 1.3e-7 * first_passed
  prove (F64(F32(cells.neither) + F32(cells.only_first)) - second_passed).abs()
    <= 1.3e-7 * second_passed
  prove (F64(a) - first * second).abs() <= 3.5e-7 * (first * second)
  prove (F64(b) - first_passed * second_passed).abs() <= 3.5e-7 * (first_passed * second_passed)
  product_rounds(a, b, first * second, first_passed * second_passed, root)
}

proof fn product_rounds(a: F32, b: F32, x: F64, y: F64, root: F64) {
  require 0.99 <= root <= 1e17, (x * y - root * root).abs() <= 1e-9 * (root * root)
  require 0.99 <= x <= 1e17,
    0.99 <= y <= 1e17,
    (F64(a) - x).abs() <= 3.5e-7 * x,
    (F64(b) - y).abs() <= 3.5e-7 * y
  claim (F64(a * b) - root * root).abs() <= 1e-6 * (root * root)

  prove (F64(a * b) - x * y).abs() <= 8e-7 * (x * y)
}

proof fn root_squares(first: F64, second: F64, first_passed: F64, second_passed: F64, root: F64) {
  require is_count(first), is_count(second), is_count(first_passed), is_count(second_passed)
  require identical(root, ((first * first_passed) * (second * second_passed)).sqrt())
  claim 0.99 <= root <= 1e17
    and ((first * second) * (first_passed * second_passed) - root * root).abs()
      <= 1e-9 * (root * root)
}

// The estimate's square is that of a number near the exact score.
spec fn is_near(square: F32, estimate: F64, score: F64) -> Bool {
  estimate.abs() <= 1.01 and (estimate - score).abs() <= 2e-6 and is_square(square, estimate)
}

proof fn quotient_rounds(excess: F32, spread: F32, numerator: F64, root: F64) {
  require 0.99 <= root <= 1e17,
    F64(excess).abs() <= 1.001 * root,
    (F64(excess) - numerator).abs() <= 1.7e-6 * root
  require (F64(spread) - root * root).abs() <= 1e-6 * (root * root)
  claim is_near(excess * excess.abs() / spread, F64(excess) / root, numerator / root)

  quotients_are_close(F64(excess), numerator, root)
  prove 0.9 <= F64(spread) <= 2e34
  if excess >= 0.0 { square_rounds(excess, spread, root) }
}

proof fn quotients_are_close(a: F64, b: F64, root: F64) {
  require 0.99 <= root <= 1e17, a.abs() <= 1.001 * root, (a - b).abs() <= 1.7e-6 * root
  claim (a / root).abs() <= 1.01 and (a / root - b / root).abs() <= 2e-6
}

proof fn square_rounds(excess: F32, spread: F32, root: F64) {
  require 0.99 <= root <= 1e17,
    0.0 <= excess <= 2e17,
    0.9 <= spread <= 2e34,
    F64(excess) <= 1.001 * root
  require (F64(spread) - root * root).abs() <= 1e-6 * (root * root)
  claim is_square(excess * excess.abs() / spread, F64(excess) / root)

  exact = F64(excess) * F64(excess) / F64(spread)
  prove (F64(excess * excess / spread) - exact).abs() <= 2e-7 * exact + 1e-35
  prove (exact - F64(excess) / root * (F64(excess) / root)).abs()
    <= 1.1e-6 * (F64(excess) / root * (F64(excess) / root)) + 1e-35
}

spec fn is_square(square: F32, estimate: F64) -> Bool {
  if estimate > 1e-30 {
    (F64(square) - estimate * estimate).abs() <= 2e-6 * (estimate * estimate) + 1e-30
  } else {
    F64(square) <= 1e-6
  }
}

proof fn square_is_near(
  cells: Cells,
  first: F64,
  second: F64,
  total: F64,
  first_passed: F64,
  second_passed: F64,
  root: F64,
) {
  require is_count(first),
    is_count(second),
    is_count(total),
    is_count(first_passed),
    is_count(second_passed)
  require cells.both <= 1 << 28,
    cells.only_first <= 1 << 28,
    cells.only_second <= 1 << 28,
    cells.neither <= 1 << 28
  require first == F64(cells.both) + F64(cells.only_first),
    second == F64(cells.both) + F64(cells.only_second)
  require first_passed == F64(cells.neither) + F64(cells.only_second),
    second_passed == F64(cells.neither) + F64(cells.only_first)
  require total == first + F64(cells.only_second) + F64(cells.neither)
  require F64(cells.both) <= first,
    F64(cells.both) <= second,
    F64(cells.neither) <= first_passed,
    F64(cells.neither) <= second_passed
  require F64(cells.only_first) <= first,
    F64(cells.only_first) <= second_passed,
    F64(cells.only_second) <= second,
    F64(cells.only_second) <= first_passed
  require identical(root, ((first * first_passed) * (second * second_passed)).sqrt())
  claim is_near(
    cells.square(),
    F64(cells.excess()) / root,
    (F64(cells.both) * total - first * second) / root,
  )

  (both, only_first, only_second, neither) =
    (F64(cells.both), F64(cells.only_first), F64(cells.only_second), F64(cells.neither))
  product_is_bounded(first, second, first_passed, second_passed, root)
  term_is_small(both, neither, first, second, first_passed, second_passed, root)
  term_is_small(only_first, only_second, first, second_passed, first_passed, second, root)
  excess_rounds(cells, root)
  numerators_agree(both, only_first, only_second, neither, first, second, total, root)
  spread_rounds(cells, first, second, first_passed, second_passed, root)
  quotient_rounds(cells.excess(), cells.spread(), both * total - first * second, root)
}

proof fn adds_exactly(a: u32, b: u32) {
  require a + b <= 1 << 28
  claim F64(a) + F64(b) == F64(a + b) and F64(a + b) - F64(a) == F64(b)
  claim F64(a) <= F64(a + b) and F64(b) <= F64(a + b)
}

proof fn thresholds_leave_room(min_score: F64, square: F32, estimate: F64, score: F64) {
  require 0.0 < min_score <= 1.0, is_near(square, estimate, score)
  claim if square >= square_of(max(min_score + score_error, min_estimate)) { score >= min_score }
  claim if score >= min_score and score >= score_error {
    square > square_of(max(min_score - score_error, 0.0))
  }
}

proof fn blank_map_has_no_score(overlap: Overlap, cells: Cells) {
  require cells.make_up(overlap)
  require overlap.first == 0
    or overlap.second == 0
    or overlap.first == overlap.total
    or overlap.second == overlap.total
  claim cells.square().is_nan() and overlap.score() == 0.0

  Cells { both, only_first, only_second, neither } = cells
  no_dies(both, neither)
  prove cells.excess() == 0.0
  no_spread(
    cells.first(),
    cells.second(),
    F32(neither) + F32(only_second),
    F32(neither) + F32(only_first),
  )
}

proof fn no_dies(a: u32, b: u32) {
  require a == 0 or b == 0
  claim F32(a) * F32(b) == 0.0
}

proof fn no_spread(a: F32, b: F32, c: F32, d: F32) {
  require 0.0 <= a <= 1e10, 0.0 <= b <= 1e10, 0.0 <= c <= 1e10, 0.0 <= d <= 1e10
  require a == 0.0 or b == 0.0 or c == 0.0 or d == 0.0
  claim a * b * (c * d) == 0.0
}

proof fn counts_convert(failed: u32, total: u32) {
  require 0 < failed < total <= 1 << 28
  claim is_count(F64(failed)) and is_count(F64(total)) and is_count(F64(total) - F64(failed))
}

proof fn verdicts_hold(thresholds: Thresholds, overlap: Overlap, cells: Cells) {
  require cells.make_up(overlap)
  claim if cells.square() >= thresholds.certain_square { overlap.score() >= thresholds.min_score }
  claim if overlap.score() >= thresholds.min_score and overlap.score() >= score_error {
    cells.square() > thresholds.possible_square
  }

  if overlap.first == 0
      or overlap.second == 0
      or overlap.first == overlap.total
      or overlap.second == overlap.total {
    blank_map_has_no_score(overlap, cells)
  } else {
    estimate_is_near(overlap, cells)
    thresholds_leave_room(
      thresholds.min_score,
      cells.square(),
      F64(cells.excess()) / root_of(overlap),
      overlap.score(),
    )
  }
}

spec fn root_of(overlap: Overlap) -> F64 {
  (total, first, second) = (F64(overlap.total), F64(overlap.first), F64(overlap.second))
  ((first * (total - first)) * (second * (total - second))).sqrt()
}

proof fn estimate_is_near(overlap: Overlap, cells: Cells) {
  require cells.make_up(overlap),
    0 < overlap.first < overlap.total,
    0 < overlap.second < overlap.total
  claim is_near(cells.square(), F64(cells.excess()) / root_of(overlap), overlap.score())

  Cells { both, only_first, only_second, neither } = cells
  adds_exactly(both, only_first)
  adds_exactly(both, only_second)
  adds_exactly(neither, only_first)
  adds_exactly(neither, only_second)
  adds_exactly(u32(both + only_first), only_second)
  adds_exactly(u32(both + only_first + only_second), neither)
  adds_exactly(u32(both + only_first), u32(neither + only_second))
  adds_exactly(u32(both + only_second), u32(neither + only_first))
  counts_convert(u32(overlap.first), u32(overlap.total))
  counts_convert(u32(overlap.second), u32(overlap.total))
  (total, first, second) = (F64(overlap.total), F64(overlap.first), F64(overlap.second))
  square_is_near(cells, first, second, total, total - first, total - second, root_of(overlap))
  prove (first * (total - first)) * (second * (total - second)) != 0.0
}
