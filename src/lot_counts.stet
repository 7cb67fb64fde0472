// What each machine saw of the lots, and the two chances that follow from it.
import ./batch { Batch }
import ./lots { Lot, Spread }
import ./overlap { ExactTest, Overlap }
import ./within { Draw, ln_chance_within }

// One machine's counts for one family.
pub data LotCounts {
  across: Overlap,  // The first set is the hit lots, and the second is the lots seen.

  // If the machine split any lot, there's one for each lot that it visited and that has a member.
  draws: List<Draw>?,
}

pub fn LotCounts.ln_across(self, exact_test: ExactTest) -> F64 { exact_test.ln_any_chance(@across) }

// `shared` is how many members the machine saw in all.
pub fn LotCounts.ln_within(self, shared: Size, exact_test: ExactTest) -> F64? {
  @draws.map(draws => ln_chance_within(draws, shared, exact_test))
}

// A machine saw this many of a lot's wafers.
data Visit { lot: u32, wafer_count: u32 }

// The part of the counting that all the families share.
pub type LotIndex {
  pub readonly lots: List<Lot>,
  visits: List<List<Visit>>,  // For each machine.
}

pub fn LotIndex.new(batch: Batch, take lots: List<Lot>) -> LotIndex {
  visits = find_visits(batch, lots.map(lot => lot.wafers))
  LotIndex { lots, visits }
}

// Returns the counts of each machine.
pub fn LotIndex.count(self, batch: Batch, spread: Spread) -> List<LotCounts> {
  hit_members = List.filled_by(@lots.size, at => {
    @lots[at].wafers.filter(wafer => spread.is_hit[at] and spread.is_member[wafer])
  })

  hit_visits = find_visits(batch, hit_members)
  hit_count = spread.is_hit.count(is_hit => is_hit)
  List.filled_by(@visits.size, machine => {
    hits_seen = hit_visits[machine].size
    others_seen = @visits[machine].count(visit => not spread.is_hit[visit.lot])
    LotCounts {
      across: Overlap {
        total: @lots.size,
        first: hit_count,
        second: hits_seen + others_seen,
        shared: hits_seen,
      },
      draws: draws_of(@visits[machine], spread),
    }
  })
}

fn draws_of(visits: [Visit], spread: Spread) -> List<Draw>? {
  if visits.all(visit => visit.wafer_count == spread.shares[visit.lot].size) { return none }

  visits.filter(visit => spread.shares[visit.lot].member_count > 0).map(visit => {
    share = spread.shares[visit.lot]
    Draw { size: share.size, member_count: share.member_count, seen_count: visit.wafer_count }
  })
}

// Takes some wafers of each lot. Returns, for each machine, the lots in which it saw any of those.
fn find_visits(batch: Batch, lots: [List<Size>]) -> List<List<Visit>> {
  var visits = List.filled(batch.machine_names.size, List<Visit>())
  for lot, wafers in lots {
    for wafer in wafers {
      for machine in batch.routes[batch.wafers[wafer].route].machines {
        add_visit(edit visits[machine], u32(lot))
      }
    }
  }

  visits
}

fn add_visit(edit visits: List<Visit>, lot: u32) {
  if visits.last()?.lot == lot {
    visits[visits.size - 1].wafer_count += 1
  } else {
    visits.push(Visit { lot, wafer_count: 1 })
  }
}
