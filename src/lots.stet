// The lots that a batch's wafers travel in, and how a family lies among them.
import ./batch { Entry }

// `wafers` are indexes into the batch's wafers, so a wafer with no tested die is in no lot.
pub data Lot { name: Text, wafers: List<Size> }

// Each name makes one lot, which has just the wafers that gave that name, once each.
pub spec fn are_lots_of(lots: [Lot], wafers: [Entry]) -> Bool {
  lots.all_distinct(lot => lot.name)
    and (every wafer in wafers {
      any lot in lots { wafer.lot == lot.name }
    })
    and every lot in lots {
      lot.wafers.size > 0 and lot.wafers.all_distinct(at => at) and every at: Size {
        lot.wafers.has(at) == (at < wafers.size and wafers[at].lot == lot.name)
      }
    }
}

// Returns them in the order of their names.
pub fn lots_of(wafers: [Entry]) -> List<Lot> {
  claim are_lots_of(result, wafers)

  numbers = List.filled_by(wafers.size, at => Size(at))
  groups = numbers.group_by(at => wafers[at].lot else panic("every wafer has a lot"))
  var lots = groups.map((name, own) => Lot { name, wafers: own })

  prove numbers.all_distinct(at => at)
  prove every _, own in groups { own.all_distinct(at => at) }
  prove every lot in lots, at: Size {
    lot.wafers.has(at) == (at < wafers.size and wafers[at].lot == lot.name)
  }

  lots.sort_by(lot => lot.name[..])
  lots
}

// How many of a lot's wafers are in a family.
pub data Share { member_count: Size, size: Size }

pub fn Share.is_above(self, other: Share) -> Bool {
  i128(@member_count) * other.size > i128(other.member_count) * @size
}

// How one family lies among the lots.
pub data Spread {
  is_member: List<Bool>,  // For each wafer.
  shares: List<Share>,    // For each lot.
  is_hit: List<Bool>,     // For each lot.
}

pub spec fn Spread.is_of(self, lots: [Lot], family: [Size]) -> Bool {
  @shares.size == lots.size
    and @is_hit.size == lots.size
    and (every wafer, is_member in @is_member { is_member == family.has(wafer) })
    and every at, lot in lots {
      @shares[at].size == lot.wafers.size
        and @shares[at].member_count == lot.wafers.count(wafer => family.has(wafer))
    }
}
