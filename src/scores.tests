import random
import ./counters { all_lanes }

// Sixteen overlaps of the same maps' sizes, whose shared failures run on from `fewest`.
fn run_of(total: Size, first: Size, second: Size, fewest: Int) -> Overlaps {
  var shared = [u32(0); group_size]
  for k, edit count in shared {
    count = u32((fewest + k).clamp(max(first + second - total, 0), min(first, second)))
  }

  Overlaps {
    total: [u32(total); group_size],
    first: [u32(first); group_size],
    second: [u32(second); group_size],
    shared,
  }
}

// Each lane has to be left to the exact code, or else get the exact code's verdict.
fn expect_exact_verdicts(rule: MatchRule, overlaps: Overlaps, is_match: fn(Overlap) -> Bool) {
  var squares = [F32(0); group_size]
  unsure = Thresholds(rule).record_sure(edit squares, overlaps, all_lanes, 0)
  for k, square in squares {
    if (unsure >> k) & 1 == 1 {
      expect square == 0.0
      continue
    }

    expect (square > 0.0) == is_match(overlaps.at(k))
    if square > 0.0 {
      weight = overlaps.at(k).score().powi(4)
      expect (F64(square).powi(2) - weight).abs() <= tolerance * weight
    }
  }
}

// The fewest shared failures that pass the test, which passes any more too.
fn first_passing(overlap: Overlap, test: fn(Overlap) -> Bool) -> Int {
  var low = overlap.first * overlap.second / overlap.total
  var high = min(overlap.first, overlap.second)
  while low < high {
    shared = (low + high) / 2
    if test(Overlap { ..overlap, shared }) { high = shared } else { low = shared + 1 }
  }

  low
}

// Few, nearly all, or any number of the dies.
fn any_part(edit rng: random.Rng, total: Size) -> Size {
  count = rng.below((total >> rng.below(total.bit_width())) + 1)
  if rng.chance(0.3) { total - count } else { count }
}

test "the vector verdicts are the rule's, on both sides of where a match begins" (seed: u64) {
  var rng = random.new(seed)
  min_score = [1e-9, 0.01, 0.05, 0.3, 0.5, 0.999_995, 1.0][rng.below(7)]
  rule = MatchRule(2000, [1, 1000, 1_000_000_000_000][rng.below(3)], min_score)
  for _ in 0..20 {
    total = rng.between(1, 2000)
    first = any_part(edit rng, total)
    second = if rng.chance(0.3) { first } else { any_part(edit rng, total) }
    edge = first_passing(Overlap { total, first, second, shared: 0 }, one => rule.is_match(one))
    expect_exact_verdicts(rule, run_of(total, first, second, edge - 4), one => rule.is_match(one))
    expect_exact_verdicts(rule, run_of(total, first, second, edge + 12), one => rule.is_match(one))
  }
}

// The exact test's table would be too large here, and at these sizes luck never reaches the score.
test "the vector scores are close on maps of billions of dies" (seed: u64) {
  var rng = random.new(seed)
  min_score = [0.05, 0.3, 0.9, 1.0][rng.below(4)]
  rule = MatchRule(2, 1000, min_score)
  total = rng.between(1 << 24, 1 << rng.between(25, 31))
  first = rng.between(100_000, total - 100_000)
  second = if rng.chance(0.5) { first } else { rng.between(100_000, total - 100_000) }
  edge = first_passing(Overlap { total, first, second, shared: 0 }, one => one.score() >= min_score)
  for distance in [-100_000, -1000, -8, 1000, 10_000, 100_000] {
    overlaps = run_of(total, first, second, edge + distance)
    expect_exact_verdicts(rule, overlaps, one => one.score() >= min_score)
  }
}
