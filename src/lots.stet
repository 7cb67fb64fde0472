// The lots that a batch's wafers travel in, and which of them a family hit.
import big
import ./batch { Entry }
import ./overlap { Overlap }

// `wafers` are indexes into the batch's wafers, so a wafer with no tested die is in no lot.
pub data Lot { name: Text, wafers: List<Size> }

// Each name makes one lot, which has just the wafers that gave that name, once each.
pub spec fn are_lots_of(lots: [Lot], wafers: [Entry]) -> Bool {
  lots.all_distinct(lot => lot.name)
    and (every wafer in wafers {
      any lot in lots { wafer.lot == lot.name }
    })
    and every lot in lots {
      lot.wafers.size > 0 and lot.wafers.all_distinct(at => at) and every at: Size {
        lot.wafers.has(at) == (at < wafers.size and wafers[at].lot == lot.name)
      }
    }
}

// Returns them in the order of their names.
pub fn lots_of(wafers: [Entry]) -> List<Lot> {
  claim are_lots_of(result, wafers)

  numbers = List.filled_by(wafers.size, at => Size(at))
  groups = numbers.group_by(at => wafers[at].lot else panic("every wafer has a lot"))
  var lots = groups.map((name, own) => Lot { name, wafers: own })

  prove numbers.all_distinct(at => at)
  prove every _, own in groups { own.all_distinct(at => at) }
  prove every lot in lots, at: Size {
    lot.wafers.has(at) == (at < wafers.size and wafers[at].lot == lot.name)
  }

  lots.sort_by(lot => lot.name[..])
  lots
}

// How many of a lot's wafers are in a family.
pub data Share { member_count: Size, size: Size }

fn Share.is_above(self, other: Share) -> Bool {
  i128(@member_count) * other.size > i128(other.member_count) * @size
}

// Where the hit lots end: at the best split of the shares, or below every lot that has a member.
pub type Cut = best_split | any_member

// How one family lies among the lots.
pub data Spread {
  is_member: List<Bool>,  // For each wafer.
  shares: List<Share>,    // For each lot.
  is_hit: List<Bool>,     // For each lot.
}

pub spec fn Spread.is_of(self, lots: [Lot], family: [Size]) -> Bool {
  @shares.size == lots.size
    and @is_hit.size == lots.size
    and (every wafer, is_member in @is_member { is_member == family.has(wafer) })
    and every at, lot in lots {
      @shares[at].size == lot.wafers.size
        and @shares[at].member_count == lot.wafers.count(wafer => family.has(wafer))
    }
}

// No lot is put on hold without a member, or while one with as large a share goes free.
pub spec fn are_highest(is_hit: [Bool], shares: [Share]) -> Bool {
  is_hit.size == shares.size and every hit, share in shares {
    if is_hit[hit] and share.size > 0 {
      share.member_count > 0 and every at, other in shares {
        if other.size > 0 and other.member_count * share.size >= share.member_count * other.size {
          is_hit[at]
        }
      }
    }
  }
}

// A family lists indexes into the batch's wafers.
pub fn Spread.new(lots: [Lot], wafer_count: Size, family: [Size], cut: Cut) -> Spread {
  claim result.is_of(lots, family) and are_highest(result.is_hit, result.shares)
  claim every at, share in result.shares {
    if cut is :any_member and share.member_count > 0 { result.is_hit[at] }
  }

  var is_member = List.filled(wafer_count, false)
  for wafer in family { is_member[wafer] = true }

  shares = lots.map(lot => {
    Share { member_count: lot.wafers.count(wafer => is_member[wafer]), size: lot.wafers.size }
  })

  is_hit = match cut {
    :best_split => find_hits(shares)
    :any_member => shares.map(share => share.member_count > 0)
  }

  Spread { is_member, shares, is_hit }
}

fn find_hits(shares: [Share]) -> List<Bool> {
  claim are_highest(result, shares)

  lowest = lowest_hit(shares)
  shares.map(share => lowest is some(limit) and not limit.is_above(share))
}

// Returns the share just above the best cut, or none if all the shares are equal.
fn lowest_hit(shares: [Share]) -> Share? {
  claim if result is some(share) { share.member_count > 0 and shares.has(share) }

  var ranked = shares.filter(share => share.member_count > 0)
  ranked.sort_with((a, b) => a.is_above(b))

  // The first set is the family, and the second is the wafers of the upper lots.
  var cut = Overlap {
    total: shares.sum(share => share.size),
    first: shares.sum(share => share.member_count),
    second: 0,
    shared: 0,
  }

  var lowest: Share? = none, best: Overlap? = none
  for at, share in ranked {
    cut.second += share.size
    cut.shared += share.member_count
    if cut.second == cut.total { break }
    if ranked.get(at + 1) is some(next) and not share.is_above(next) { continue }
    if best is some(earlier) and not scores_higher(cut, earlier) { continue }
    lowest = share
    best = cut
  }

  lowest
}

// Compares the scores of two cuts for one family. Both are above 0, so their squares will do. Those
// are fractions, which tie exactly where floats mightn't.
fn scores_higher(a: Overlap, b: Overlap) -> Bool {
  cross_product(a, b).compare(cross_product(b, a)) > 0
}

// The numerator of one cut's squared score, times the part of the other's denominator that varies.
fn cross_product(cut: Overlap, other: Overlap) -> big.Integer {
  excess = big.Integer.from_i128(i128(cut.shared) * cut.total - i128(cut.first) * cut.second)
  excess.mul(excess).mul_int(other.second).mul_int(other.total - other.second)
}
