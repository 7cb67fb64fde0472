// The plain version of judging by lots. It follows the rules word for word, in whole numbers.

// Each lot is given by its members and its size. Returns whether each is hit.
pub fn plain_hits(lots: [(Int, Int)]) -> List<Bool> {
  (members, total) = (lots.sum(lot => lot.0), lots.sum(lot => lot.1))
  var cuts = lots.map(lowest => lots.map(lot => lot.0 * lowest.1 >= lowest.0 * lot.1))
  cuts.retain(is_upper => is_upper.has(false))
  cuts.sort_by(is_upper => is_upper.count(one => one))

  var best = lots.map(_ => false), best_square: (Int, Int)? = none
  for is_upper in cuts {
    var upper = 0, shared = 0
    for at, lot in lots {
      if is_upper[at] { (shared, upper) = (shared + lot.0, upper + lot.1) }
    }

    excess = shared * total - members * upper
    square = (excess * excess.abs(), members * (total - members) * upper * (total - upper))
    if best_square is some(rival) and square.0 * rival.1 <= rival.0 * square.1 { continue }
    (best, best_square) = (is_upper, square)
  }

  best
}
