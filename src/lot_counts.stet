// What each machine saw of the lots, and the two chances that follow from it.
part proofs/lot_counts

import ./batch { Batch }
import ./lots { Lot, Share, Spread }
import ./overlap { ExactTest, Overlap }
import ./routes { Machine, is_route }
import ./within { Draw, ln_chance_within }

// One machine's counts for one family.
pub data LotCounts {
  across: Overlap,  // The first set is the hit lots, and the second is the lots seen.

  // If the machine split any lot, there's one for each lot that it visited and that has a member.
  draws: List<Draw>?,
}

// How many of these wafers a machine saw. `saw` has an item for each of the batch's wafers.
pub spec fn seen_count(wafers: [Size], saw: [Bool]) -> Int {
  wafers.count(wafer => wafer < saw.size and saw[wafer])
}

// The plain counts, lot by lot. A family lists indexes into the batch's wafers.
pub spec fn LotCounts.are_true(
  self,
  lots: [Lot],
  is_hit: [Bool],
  family: [Size],
  saw: [Bool],
) -> Bool {
  is_hit.size == lots.size
    and @across.total == lots.size
    and @across.first == is_hit.count(one => one)
    and @across.shared == range_list(0, lots.size).count(at => {
      is_hit[at] and seen_count(lots[at].wafers.filter(wafer => family.has(wafer)), saw) > 0
    })
    and @across.second - @across.shared == range_list(0, lots.size)
      .count(at => not is_hit[at] and seen_count(lots[at].wafers, saw) > 0)
    and are_true_draws(@draws, lots, family, saw)
}

pub spec fn are_true_draws(draws: List<Draw>?, lots: [Lot], family: [Size], saw: [Bool]) -> Bool {
  (draws is not none) == (any lot in lots { 0 < seen_count(lot.wafers, saw) < lot.wafers.size })
    and if draws is some(list) {
      list.map(draw => (Int(draw.size), Int(draw.member_count), Int(draw.seen_count)))
        == lots
          .map(
            lot => (
              lot.wafers.size,
              lot.wafers.count(wafer => family.has(wafer)),
              seen_count(lot.wafers, saw),
            )
          )
          .filter(((_, members, seen)) => members > 0 and seen > 0)
    }
}

// For each wafer, whether it visited the machine.
pub spec fn saw_of(batch: Batch, machine: Int) -> [Bool] {
  batch.wafers.map(wafer => batch.routes[wafer.route].machines.any(one => one == machine))
}

pub fn LotCounts.ln_across(self, exact_test: ExactTest) -> F64 { exact_test.ln_any_chance(@across) }

// `shared` is how many members the machine saw in all.
pub fn LotCounts.ln_within(self, shared: Size, exact_test: ExactTest) -> F64? {
  @draws.map(draws => ln_chance_within(draws, shared, exact_test))
}

// A machine saw this many of a lot's wafers.
data Visit { lot: u32, wafer_count: u32 }

// The part of the counting that all the families share.
pub type LotIndex {
  pub readonly lots: List<Lot>,
  visits: List<List<Visit>>,  // For each machine.
}

pub spec fn LotIndex.is_for(self, batch: Batch) -> Bool {
  are_all_visits(@visits, batch, @lots.map(lot => lot.wafers))
}

pub fn LotIndex.new(batch: Batch, take lots: List<Lot>) -> LotIndex {
  claim result.is_for(batch) and result.lots == old lots

  visits = find_visits(batch, lots.map(lot => lot.wafers))
  LotIndex { lots, visits }
}

// Returns the counts of each machine.
pub fn LotIndex.count(self, batch: Batch, family: [Size], spread: Spread) -> List<LotCounts> {
  proved require @is_for(batch) and spread.is_of(@lots, family)
  claim result.size == batch.machine_names.size
  claim every machine in 0..result.size {
    result[machine].are_true(@lots, spread.is_hit, family, saw_of(batch, machine))
  }

  hit_members = List.filled_by(@lots.size, at => {
    @lots[at].wafers.filter(wafer => spread.is_hit[at] and spread.is_member[wafer])
  })

  hit_visits = find_visits(batch, hit_members)
  hit_count = spread.is_hit.count(is_hit => is_hit)
  List.filled_by(@visits.size, machine => {
    spec saw = saw_of(batch, machine)
    hits_seen = hit_visits[machine].size
    others_seen = @visits[machine].count(visit => not spread.is_hit[visit.lot])
    draws = draws_of(@visits[machine], spread)
    proof hits_agree(hit_visits[machine], hit_members, @lots, spread.is_hit, family, saw)
    proof others_agree(@visits[machine], @lots, spread.is_hit, saw)
    proof draws_agree(draws, @visits[machine], @lots, spread, family, saw)
    LotCounts {
      across: Overlap {
        total: @lots.size,
        first: hit_count,
        second: hits_seen + others_seen,
        shared: hits_seen,
      },
      draws,
    }
  })
}

fn draws_of(visits: [Visit], spread: Spread) -> List<Draw>? {
  claim if every visit in visits { visit.lot < spread.shares.size } {
    are_draws_of(result, visits, spread.shares)
  }

  if visits.all(visit => visit.wafer_count == spread.shares[visit.lot].size) { return none }

  visits.filter(visit => spread.shares[visit.lot].member_count > 0).map(visit => {
    share = spread.shares[visit.lot]
    Draw { size: share.size, member_count: share.member_count, seen_count: visit.wafer_count }
  })
}

// Takes some wafers of each lot. Returns, for each machine, the lots in which it saw any of those.
fn find_visits(batch: Batch, lots: [List<Size>]) -> List<List<Visit>> {
  claim are_all_visits(result, batch, lots)

  var visits = List.filled(batch.machine_names.size, List<Visit>())
  for lot, wafers in lots {
    invariant are_all_visits(visits, batch, lots[..lot])

    spec before = visits
    add_lot(edit visits, batch, wafers, u32(lot))
    prove every machine in 0..visits.size {
      are_visits(visits[machine], lots[..lot + 1], saw_of(batch, machine))
    } by {
      one_more_lot(visits[machine], before[machine], lots[..lot + 1], saw_of(batch, machine))
    }
  }

  visits
}

fn add_lot(edit visits: [List<Visit>], batch: Batch, wafers: [Size], lot: u32) {
  proved require visits.size == batch.machine_names.size
  proved require every own in visits, visit in own { visit.lot < lot }
  claim every machine in 0..visits.size {
    has_added(
      visits[machine],
      (old visits)[machine],
      lot,
      seen_count(wafers, saw_of(batch, machine)),
    )
  }

  for done, wafer in wafers {
    invariant every machine in 0..visits.size {
      has_added(
        visits[machine],
        (old visits)[machine],
        lot,
        seen_count(wafers[..done], saw_of(batch, machine)),
      )
    }

    add_wafer(edit visits, batch.routes[batch.wafers[wafer].route].machines, lot)
  }
}

fn add_wafer(edit visits: [List<Visit>], machines: [Machine], lot: u32) {
  proved require is_route(machines, visits.size)
  claim every machine in 0..visits.size {
    if machines.any(one => one == machine) {
      has_one_more(visits[machine], (old visits)[machine], lot)
    } else {
      visits[machine] == (old visits)[machine]
    }
  }

  for machine in machines {
    edit own = visits[machine]
    if own.last()?.lot == lot {
      own[own.size - 1].wafer_count += 1
    } else {
      own.push(Visit { lot, wafer_count: 1 })
    }
  }
}
