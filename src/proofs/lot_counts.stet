// Why a machine's list of visits gives its plain counts of lots.
part of lot_counts

// There's one for each lot in which the machine saw a wafer, in order, with its true count.
spec fn are_visits(visits: [Visit], lots: [List<Size>], saw: [Bool]) -> Bool {
  visits.map(visit => Int(visit.lot))
      == range_list(0, lots.size).filter(at => seen_count(lots[at], saw) > 0)
    and every visit in visits {
      visit.lot < lots.size and visit.wafer_count == seen_count(lots[visit.lot], saw)
    }
}

spec fn are_all_visits(visits: [List<Visit>], batch: Batch, lots: [List<Size>]) -> Bool {
  visits.size == batch.machine_names.size and every machine in 0..visits.size {
    are_visits(visits[machine], lots, saw_of(batch, machine))
  }
}

// The visits are the earlier ones, and then one to this lot, unless no wafer of it was seen.
spec fn has_added(visits: [Visit], earlier: [Visit], lot: Int, wafer_count: Int) -> Bool {
  if wafer_count == 0 { return visits == earlier }
  visits.size == earlier.size + 1
    and visits[..earlier.size] == earlier
    and visits[earlier.size].lot == lot
    and visits[earlier.size].wafer_count == wafer_count
}

spec fn has_one_more(visits: [Visit], earlier: [Visit], lot: Int) -> Bool {
  if earlier.last() is some(last) and last.lot == lot {
    has_added(visits, earlier[..earlier.size - 1], lot, last.wafer_count + 1)
  } else {
    has_added(visits, earlier, lot, 1)
  }
}

proof fn one_more_lot(visits: [Visit], earlier: [Visit], lots: [List<Size>], saw: [Bool]) {
  require lots.size > 0, are_visits(earlier, lots[..lots.size - 1], saw)
  require has_added(visits, earlier, lots.size - 1, seen_count(lots[lots.size - 1], saw))
  claim are_visits(visits, lots, saw)

  last = lots.size - 1
  prove range_list(0, last).filter(at => seen_count(lots[at], saw) > 0)
    == range_list(0, last).filter(at => seen_count(lots[..last][at], saw) > 0)
}

spec fn are_hit_members(
  members: [List<Size>],
  lots: [Lot],
  is_hit: [Bool],
  family: [Size],
) -> Bool {
  members.size == lots.size and is_hit.size == lots.size and every at, lot in lots {
    members[at] == lot.wafers.filter(wafer => is_hit[at] and family.has(wafer))
  }
}

proof fn hits_agree(
  visits: [Visit],
  members: [List<Size>],
  lots: [Lot],
  is_hit: [Bool],
  family: [Size],
  saw: [Bool],
) {
  require are_hit_members(members, lots, is_hit, family), are_visits(visits, members, saw)
  claim visits.size == range_list(0, lots.size).count(at => {
    is_hit[at] and seen_count(lots[at].wafers.filter(wafer => family.has(wafer)), saw) > 0
  })
}

proof fn others_agree(visits: [Visit], lots: [Lot], is_hit: [Bool], saw: [Bool]) {
  require is_hit.size == lots.size, are_visits(visits, lots.map(lot => lot.wafers), saw)
  claim visits.count(visit => not is_hit[visit.lot])
    == range_list(0, lots.size).count(at => not is_hit[at] and seen_count(lots[at].wafers, saw) > 0)

  seen = range_list(0, lots.size).filter(at => seen_count(lots[at].wafers, saw) > 0)
  prove visits.map(visit => Int(visit.lot)) == seen
  prove visits.count(visit => not is_hit[visit.lot]) == seen.count(at => not is_hit[at])
}

spec fn are_draws_of(draws: List<Draw>?, visits: [Visit], shares: [Share]) -> Bool {
  (every visit in visits { visit.lot < shares.size })
    and (draws is none) == (every visit in visits { visit.wafer_count == shares[visit.lot].size })
    and if draws is some(list) {
      list.map(draw => (Int(draw.size), Int(draw.member_count), Int(draw.seen_count)))
        == visits
          .filter(visit => shares[visit.lot].member_count > 0)
          .map(
            visit => (
              Int(shares[visit.lot].size),
              Int(shares[visit.lot].member_count),
              Int(visit.wafer_count),
            )
          )
    }
}

proof fn draws_agree(
  draws: List<Draw>?,
  visits: [Visit],
  lots: [Lot],
  spread: Spread,
  family: [Size],
  saw: [Bool],
) {
  require spread.is_of(lots, family), are_visits(visits, lots.map(lot => lot.wafers), saw)
  require are_draws_of(draws, visits, spread.shares)
  claim are_true_draws(draws, lots, family, saw)

  all = lots.map(
    lot => (
      lot.wafers.size,
      lot.wafers.count(wafer => family.has(wafer)),
      seen_count(lot.wafers, saw),
    )
  )
  seen = range_list(0, lots.size).filter(at => seen_count(lots[at].wafers, saw) > 0)
  prove visits.map(visit => Int(visit.lot)) == seen
  prove seen == range_list(0, all.size).filter(at => all[at].2 > 0)
  pick_by_index(all, all.size)
  shares = spread.shares
  found = visits.map(
    visit => (
      Int(shares[visit.lot].size),
      Int(shares[visit.lot].member_count),
      Int(visit.wafer_count),
    )
  )
  prove found == seen.map(at => all[at])
  prove found == all.filter(one => one.2 > 0)
  filter_twice(all)
  prove found.filter(one => one.1 > 0)
    == visits
      .filter(visit => shares[visit.lot].member_count > 0)
      .map(
        visit => (
          Int(shares[visit.lot].size),
          Int(shares[visit.lot].member_count),
          Int(visit.wafer_count),
        )
      )
}

// Among the first `count` items, picking the wanted indexes picks the wanted items.
proof fn pick_by_index(all: [(Int, Int, Int)], count: Int) {
  require 0 <= count <= all.size
  claim range_list(0, count).filter(at => all[at].2 > 0).map(at => all[at])
    == all[..count].filter(one => one.2 > 0)
  decreases count

  if count > 0 { pick_by_index(all, count - 1) }
}

proof fn filter_twice(all: [(Int, Int, Int)]) {
  claim all.filter(one => one.2 > 0).filter(one => one.1 > 0)
    == all.filter(((_, members, seen)) => members > 0 and seen > 0)
  decreases all.size

  if all.size > 0 { filter_twice(all[..all.size - 1]) }
}
