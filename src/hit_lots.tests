import random
import ./plain_lots { plain_cut }

// Each lot is given by its members and its size.
fn hits(lots: [(Int, Int)]) -> List<Bool> {
  above_best_split(lots.map(((member_count, size)) => Share { member_count, size }))
}

test "a stray member doesn't make its lot hit" {
  expect hits([(1, 25), (20, 25), (0, 25), (9, 12)]) == [false, true, false, true]
}

test "no lot is hit if all the shares are equal" {
  expect hits([(1, 3), (2, 6), (3, 9)]) == [false, false, false]
  expect hits([(each(0..=3), 3)]) == [false]
  expect hits([]).is_empty()
}

test "of two cuts with one score, the one with fewer upper lots is taken, at any size" {
  scale = each(1, 3, 1_001, 1_000_000_007)
  lots: List<(Int, Int)> = [(3, 6), (0, 8), (8, 8), (2, 4)]
  expect hits(lots.map(lot => (lot.0 * scale, lot.1 * scale))) == [false, false, true, false]
}

test "the hit lots are those of the plain version" (seed: u64) {
  var rng = random.new(seed)
  max_size = [1, 2, 4, 12][rng.below(4)]
  for _ in 0..20 {
    lots: List<(Int, Int)> = List.filled_by(rng.below(9), _ => {
      size = rng.between(1, max_size)
      (rng.between(0, size), size)
    })

    expect hits(lots) == plain_cut(lots)
  }
}
