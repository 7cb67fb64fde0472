// Chooses which lots a family hit.
//
// They're the lots with the largest shares of members, cut off where being in one best matches
// being a member. But one very bad lot can pull that cut above the others that a machine scarred.
// So hitting every lot with a member is tried too, and is taken if it points to a machine more
// clearly.
import big
import ./batch { Batch }
import ./histories { History }
import ./lot_counts { LotCounts, LotIndex, saw_of }
import ./lots { Lot, Share, Spread }
import ./overlap { ExactTest, Overlap, rounding }
import ./suspects { count_tries, is_strong }

// Where the hit lots end: at the best split of the shares, or below every lot that has a member.
pub type Cut = best_split | any_member

// `lot` is an index into the batch's lots.
pub data HitLot { lot: Size, name: Text, share: Share }

// The lots that one family hit, in the order of their names, and each machine's counts by them.
pub data Hits { lots: List<HitLot>, counts: List<LotCounts> }

// For each lot, whether it's among the hit ones.
pub spec fn hit_flags(hit_lots: [HitLot], lots: [Lot]) -> [Bool] {
  range_list(0, lots.size).map(at => hit_lots.any(hit => hit.lot == at))
}

// They're just the spread's hit lots, each with its name and share.
spec fn lists_hits(hit_lots: [HitLot], lots: [Lot], spread: Spread) -> Bool {
  hit_flags(hit_lots, lots) == spread.is_hit and every hit in hit_lots {
    hit.lot < min(lots.size, spread.shares.size)
      and hit.name == lots[hit.lot].name
      and hit.share == spread.shares[hit.lot]
  }
}

pub spec fn are_hit_lots(
  hit_lots: [HitLot],
  lots: [Lot],
  wafer_count: Size,
  family: [Size],
) -> Bool {
  any cut: Cut {
    lists_hits(hit_lots, lots, spread_at(lots, wafer_count, family, cut))
  }
}

pub spec fn Hits.are_right(self, batch: Batch, lots: [Lot], family: [Size]) -> Bool {
  are_hit_lots(@lots, lots, batch.wafers.size, family)
    and @counts.size == batch.machine_names.size
    and every machine in 0..@counts.size {
      @counts[machine].are_true(lots, hit_flags(@lots, lots), family, saw_of(batch, machine))
    }
}

// A family lists indexes into the batch's wafers.
pub fn choose_hits(
  batch: Batch,
  index: LotIndex,
  all_histories: [History],
  family: [Size],
  exact_test: ExactTest,
) -> Hits {
  proved require index.is_for(batch)
  claim result.are_right(batch, index.lots, family)

  usual = hits_at(batch, index, family, :best_split)
  wider = hits_at(batch, index, family, :any_member)
  if points_more_clearly(wider, usual, all_histories, exact_test) { wider } else { usual }
}

// Whether the first hits give some machine a chance across lots that's strong, and lower than any
// that the usual ones give.
fn points_more_clearly(
  hits: Hits,
  usual: Hits,
  all_histories: [History],
  exact_test: ExactTest,
) -> Bool {
  lowest = hits.counts.map(counts => counts.ln_across(exact_test)).min() else return false
  is_strong(lowest, count_tries(all_histories, hits.counts))
    and usual.counts.all(counts => lowest + rounding < counts.ln_across(exact_test))
}

fn hits_at(batch: Batch, index: LotIndex, family: [Size], cut: Cut) -> Hits {
  proved require index.is_for(batch)
  claim result.are_right(batch, index.lots, family)

  spread = spread_at(index.lots, batch.wafers.size, family, cut)
  hit_lots = List
    .filled_by(spread.is_hit.size, lot => Size(lot))
    .filter(lot => spread.is_hit[lot])
    .map(lot => {
      HitLot { lot, name: index.lots[lot].name, share: spread.shares[lot] }
    })

  prove lists_hits(hit_lots, index.lots, spread)
  Hits { lots: hit_lots, counts: index.count(batch, family, spread) }
}

// No lot is put on hold without a member, or while one with as large a share goes free.
spec fn are_highest(is_hit: [Bool], shares: [Share]) -> Bool {
  is_hit.size == shares.size and every hit, share in shares {
    if is_hit[hit] and share.size > 0 {
      share.member_count > 0 and every at, other in shares {
        if other.size > 0 and other.member_count * share.size >= share.member_count * other.size {
          is_hit[at]
        }
      }
    }
  }
}

pub fn spread_at(lots: [Lot], wafer_count: Size, family: [Size], cut: Cut) -> Spread {
  claim result.is_of(lots, family) and are_highest(result.is_hit, result.shares)
  claim every at, share in result.shares {
    if cut is :any_member and share.member_count > 0 { result.is_hit[at] }
  }

  var is_member = List.filled(wafer_count, false)
  for wafer in family { is_member[wafer] = true }

  shares = lots.map(lot => {
    Share { member_count: lot.wafers.count(wafer => is_member[wafer]), size: lot.wafers.size }
  })

  is_hit = match cut {
    :best_split => above_best_split(shares)
    :any_member => shares.map(share => share.member_count > 0)
  }

  Spread { is_member, shares, is_hit }
}

fn above_best_split(shares: [Share]) -> List<Bool> {
  claim are_highest(result, shares)

  lowest = lowest_hit(shares)
  shares.map(share => lowest is some(limit) and not limit.is_above(share))
}

// Returns the share just above the best cut, or none if all the shares are equal.
fn lowest_hit(shares: [Share]) -> Share? {
  claim if result is some(share) { share.member_count > 0 and shares.has(share) }

  var ranked = shares.filter(share => share.member_count > 0)
  ranked.sort_with((a, b) => a.is_above(b))

  // The first set is the family, and the second is the wafers of the upper lots.
  var cut = Overlap {
    total: shares.sum(share => share.size),
    first: shares.sum(share => share.member_count),
    second: 0,
    shared: 0,
  }

  var lowest: Share? = none, best: Overlap? = none
  for at, share in ranked {
    cut.second += share.size
    cut.shared += share.member_count
    if cut.second == cut.total { break }
    if ranked.get(at + 1) is some(next) and not share.is_above(next) { continue }
    if best is some(earlier) and not scores_higher(cut, earlier) { continue }
    lowest = share
    best = cut
  }

  lowest
}

// Compares the scores of two cuts for one family. Both are above 0, so their squares will do. Those
// are fractions, which tie exactly where floats mightn't.
fn scores_higher(a: Overlap, b: Overlap) -> Bool {
  cross_product(a, b).compare(cross_product(b, a)) > 0
}

// The numerator of one cut's squared score, times the part of the other's denominator that varies.
fn cross_product(cut: Overlap, other: Overlap) -> big.Integer {
  excess = big.Integer.from_i128(i128(cut.shared) * cut.total - i128(cut.first) * cut.second)
  excess.mul(excess).mul_int(other.second).mul_int(other.total - other.second)
}
