// The plain version of judging by lots. It follows the rules word for word, in whole numbers.
import big { Integer }
import ./helpers { choose }

// Each lot is given by its members and its size. Returns whether each is hit.
pub fn plain_hits(lots: [(Int, Int)]) -> List<Bool> {
  (members, total) = (lots.sum(lot => lot.0), lots.sum(lot => lot.1))
  var cuts = lots.map(lowest => lots.map(lot => lot.0 * lowest.1 >= lowest.0 * lot.1))
  cuts.retain(is_upper => is_upper.has(false))
  cuts.sort_by(is_upper => is_upper.count(one => one))

  var best = lots.map(_ => false), best_square: (Int, Int)? = none
  for is_upper in cuts {
    var upper = 0, shared = 0
    for at, lot in lots {
      if is_upper[at] { (shared, upper) = (shared + lot.0, upper + lot.1) }
    }

    excess = shared * total - members * upper
    square = (excess * excess.abs(), members * (total - members) * upper * (total - upper))
    if best_square is some(rival) and square.0 * rival.1 <= rival.0 * square.1 { continue }
    (best, best_square) = (is_upper, square)
  }

  best
}

// It happens in so many ways, out of so many.
pub data Chance { ways: Integer, all_ways: Integer }

pub fn Chance.ln(self) -> F64 {
  (@ways.divide_to_float(@all_ways) else panic("there's some way")).ln()
}

// Each lot is given by its size, its members and the wafers seen. This counts the ways to place the
// members so that at least `shared` are seen. For one lot, it's Fisher's test.
pub fn plain_within(lots: [(Int, Int, Int)], shared: Int) -> Chance {
  zero = Integer.from_int(0)
  var ways_by_total: List<Integer> = [Integer.from_int(1)]
  for (size, members, seen) in lots {
    var next = List.filled(ways_by_total.size + min(members, seen), zero)
    for count in 0..=min(members, seen) {
      own_ways = choose(seen, count) * choose(size - seen, members - count)
      for total, ways in ways_by_total {
        next[total + count] = next[total + count].add(ways.mul_int(own_ways))
      }
    }

    ways_by_total = next
  }

  var chance = Chance { ways: zero, all_ways: zero }
  for total, ways in ways_by_total {
    chance.all_ways = chance.all_ways.add(ways)
    if total >= shared { chance.ways = chance.ways.add(ways) }
  }

  chance
}
