fn overlap(total: Size, first: Size, second: Size, shared: Size) -> Overlap {
  Overlap { total, first, second, shared }
}

test "only what's shared beyond the expected scores" {
  // Two wafers that each lose 80% of their dies share most of their failures, and it means nothing.
  expect overlap(100, 80, 80, 64).expected() == 64.0
  expect overlap(100, 80, 80, 64).score() == 0.0
  expect not overlap(100, 80, 80, 64).is_above_expected()
  expect overlap(100, 80, 80, 65).is_above_expected()

  expect overlap(100, 20, 20, 12).score() == 0.5
  expect overlap(100, 7, 7, 7).score() == 1.0
  expect overlap(100, 50, 50, 0).score() == -1.0
}

test "an empty or a full set is like nothing" {
  expect overlap(100, 0, 0, 0).score() == 0.0
  expect overlap(100, 100, 100, 100).score() == 0.0
  expect overlap(100, 100, 9, 9).score() == 0.0
  expect overlap(0, 0, 0, 0).score() == 0.0
}

test "the chance agrees with trying every possible second set" {
  total = 9
  exact_test = ExactTest(total)
  for first in 0..=total {
    for second in 0..=total {
      sets = List.filled_by(1 << total, bits => bits).filter(bits => bits.count_ones() == second)
      for shared in first * second / total + 1..=min(first, second) {
        as_many = sets.count(bits => (bits % (1 << first)).count_ones() >= shared)
        chance = exact_test.ln_chance(overlap(total, first, second, shared)).exp()
        expect (chance - F64(as_many) / F64(sets.size)).abs() < 1e-12
      }
    }
  }
}

test "so does the chance of any overlap, even one that's below what's expected" {
  total = each(1, 8, 9)
  exact_test = ExactTest(total)
  for first in 0..=total {
    for second in 0..=total {
      sets = List.filled_by(1 << total, bits => bits).filter(bits => bits.count_ones() == second)
      for shared in max(first + second - total, 0)..=min(first, second) {
        as_many = sets.count(bits => (bits % (1 << first)).count_ones() >= shared)
        chance = exact_test.ln_any_chance(overlap(total, first, second, shared)).exp()
        expect (chance - F64(as_many) / F64(sets.size)).abs() < 1e-12
      }
    }
  }
}

test "a chance that's too small for a float is still right" {
  // There are 2.048e600 ways to choose 1,000 of 2,000.
  ln_chance = ExactTest(2000).ln_chance(overlap(2000, 1000, 1000, 1000))
  expect (ln_chance / 10.0.ln() + 600.31136).abs() < 1e-5
}
