import ./helpers { is_as_rare_as, overlaps_above_expected }

test "the shortcuts agree with the exact test, on every overlap of up to 30 dies" {
  try_count = each(1, 3, 1000, 1_000_000)
  rule = MatchRule(30, try_count, 0.01)
  for total in [1, 2, 7, 29, 30] {
    for first in 0..=total {
      for second in 0..=total {
        for shared in first * second / total + 1..=min(first, second) {
          expect_exact(rule, Overlap { total, first, second, shared })
        }
      }
    }
  }
}

test "the shortcuts agree with the exact test, on a real wafer's dies" (first: u16, second: u8) {
  rule = MatchRule(2000, 1_000_000_000, 0.01)
  overlap = Overlap { total: 2000, first: first % 2000, second, shared: 0 }
  for shared in overlap.first * overlap.second / 2000 + 1..=min(overlap.first, overlap.second) {
    expect_exact(rule, Overlap { ..overlap, shared })
  }
}

fn expect_exact(rule: MatchRule, overlap: Overlap) {
  is_no_accident = rule.exact_test.ln_chance(overlap) <= rule.ln_max_chance
  expect rule.is_match(overlap) == (is_no_accident and overlap.score() >= 0.01)
  expect overlap.shared >= rule.min_shared or not is_no_accident
}

// The score is `excess` over the root of `spread`.
fn excess(overlap: Overlap) -> Int {
  overlap.shared * overlap.total - overlap.first * overlap.second
}

fn spread(overlap: Overlap) -> Int {
  Overlap { total, first, second, .. } = overlap
  first * (total - first) * second * (total - second)
}

test "every verdict on up to 30 dies is the one that whole numbers give" {
  total = each(1..=30)
  (try_count, tenths) = each((1, 1), (1, 5), (3, 3), (6, 8))
  rule = MatchRule(30, try_count, F64(tenths) / 10.0)
  for overlap in overlaps_above_expected(total) {
    has_the_score = 100 * excess(overlap).pow(2) >= tenths.pow(2) * spread(overlap)
    expect rule.is_match(overlap) == (has_the_score and is_as_rare_as(overlap, 20 * try_count))
  }
}

// Two maps with as many failures have a spread with a whole root.
test "a turn has more merit just if whole numbers put it over 0.1 ahead" {
  total = each(2..=60)
  for failures in 1..total {
    root = failures * (total - failures)
    overlaps = List
      .filled_by(failures + 1, shared => {
        Overlap { total, first: failures, second: failures, shared }
      })
      .filter(overlap => excess(overlap) > 0)
    for unturned in overlaps {
      for turned in overlaps {
        expect (merit(turned.score(), is_turned: true) > merit(unturned.score(), is_turned: false))
          == (10 * (excess(turned) - excess(unturned)) > root)
      }
    }
  }
}
