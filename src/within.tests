import random
import ./overlap { Overlap }
import ./plain_lots { plain_within }

fn draw(size: Size, member_count: Size, seen_count: Size) -> Draw {
  Draw { size, member_count, seen_count }
}

fn expect_plain_chance(draws: [Draw], shared: Size) {
  expected = plain_within(draws.map(one => (one.size, one.member_count, one.seen_count)), shared)
  expect (ln_chance_within(draws, shared, ExactTest(25)) - expected.ln()).abs() < 1e-10
}

test "a chamber that saw just the two members of three lots of four does so once in 216 times" {
  ln_chance = ln_chance_within(List.filled(3, draw(4, 2, 2)), 6, ExactTest(4))
  expect (ln_chance.exp() * 216.0 - 1.0).abs() < 1e-12
}

test "lots that leave nothing to luck give a chance of 1" {
  expect ln_chance_within([], 0, ExactTest(4)) == 0.0
  expect ln_chance_within([draw(4, 2, 4), draw(4, 4, 1), draw(4, 0, 2)], 3, ExactTest(4)) == 0.0
}

test "every total has the chance that whole numbers give" (seed: u64) {
  var rng = random.new(seed)
  max_size = [2, 4, 9][rng.below(3)]
  draws = List.filled_by(rng.between(1, 5), _ => {
    size = rng.between(1, max_size)
    draw(size, rng.between(0, size), rng.between(0, size))
  })

  for shared in 0..=draws.sum(one => one.most()) { expect_plain_chance(draws, shared) }
}

test "so do totals over enough lots for the far ends to be dropped" {
  draws = List.filled_by(40, at => draw(25, 3 + at % 7, 4 + at % 3))
  expect_plain_chance(draws, each(1, 30, 47, 60, 120, draws.sum(one => one.most())))
}

test "a chance that's far too small for a float keeps its digits" {
  // Each lot has one member and one wafer seen. Missing one of the 2,000 can happen in 48,000 ways.
  draws = List.filled(2000, draw(25, 1, 1))
  (shared, ways) = each((2000, 1.0), (1999, 48_001.0))
  expected = ways.ln() - 2000.0 * 25.0.ln()
  expect (ln_chance_within(draws, shared, ExactTest(25)) - expected).abs() < 1e-8
}

test "a single large lot gives Fisher's exact test" {
  (exact_test, shared) = (ExactTest(5000), each(401, 450, 700, 999, 1000))
  expected = exact_test.ln_chance(Overlap { total: 5000, first: 1000, second: 2000, shared })
  expect (ln_chance_within([draw(5000, 1000, 2000)], shared, exact_test) - expected).abs() < 1e-8
}
