test "the shortcuts agree with the exact test, on every overlap of up to 30 dies" {
  try_count = each(1, 3, 1000, 1_000_000)
  rule = MatchRule(30, try_count, 0.01)
  for total in [1, 2, 7, 29, 30] {
    for first in 0..=total {
      for second in 0..=total {
        for shared in first * second / total + 1..=min(first, second) {
          expect_exact(rule, Overlap { total, first, second, shared })
        }
      }
    }
  }
}

test "the shortcuts agree with the exact test, on a real wafer's dies" (first: u16, second: u8) {
  rule = MatchRule(2000, 1_000_000_000, 0.01)
  overlap = Overlap { total: 2000, first: first % 2000, second, shared: 0 }
  for shared in overlap.first * overlap.second / 2000 + 1..=min(overlap.first, overlap.second) {
    expect_exact(rule, Overlap { ..overlap, shared })
  }
}

fn expect_exact(rule: MatchRule, overlap: Overlap) {
  is_no_accident = rule.exact_test.ln_chance(overlap) <= rule.ln_max_chance
  expect rule.is_match(overlap) == (is_no_accident and overlap.score() >= 0.01)
  expect overlap.shared >= rule.min_shared or not is_no_accident
}
