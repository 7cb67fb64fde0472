// The rows that the report lists, by name: the suspects up to `--top`, and then watched machines.
//
// The claims here speak only of the tested wafers and the names that the input gave for their
// machines, so they don't depend on how routes are stored or machines are numbered.
part proofs/shortlist

import parallel
import ./batch { Batch, Entry, count_by_route }
import ./histories { History, find_histories, is_visited, saw_the_same, visitor_count }
import ./lot_counts { LotCounts, LotIndex, saw_of }
import ./lots { Lot, Spread }
import ./overlap { ExactTest, Overlap }
import ./routes { Machine }
import ./suspects {
  Evidence, Suspect, count_overlaps, earns_a_place, has_counts, is_ranking, ln_chance_of,
  may_precede, member_count, rank_suspects, treats_twins_alike,
}
import ./watchlist { Watchlist }

pub type Top = Int where it >= 1  // The most rows that a list may have, besides watched ones.

// One row of the table of suspects.
pub data Listed {
  names: List<Text>,
  overlap: Overlap,
  lot_counts: LotCounts?,
  ln_chance: F64,
  evidence: Evidence?,  // A watched machine has none if it isn't a suspect.
}

pub data Shortlist {
  rows: List<Listed>,
  watched: List<Listed>,  // The watched machines that aren't in `rows`.
  omitted_count: Size,    // The suspects that are in neither.
}

// A machine's counts, wafer by wafer. A family lists indexes into `wafers`.
pub spec fn are_counts_of(name: Text, overlap: Overlap, wafers: [Entry], family: [Size]) -> Bool {
  overlap.total == wafers.size
    and overlap.first == family.size
    and overlap.second == wafers.count(wafer => wafer.visited.has(name))
    and overlap.shared == family.count(at => at < wafers.size and wafers[at].visited.has(name))
}

// A machine has its true counts of lots if there are lots, and otherwise has none.
pub spec fn are_lot_counts_of(
  name: Text,
  lot_counts: LotCounts?,
  wafers: [Entry],
  lots: [Lot]?,
  family: [Size],
) -> Bool {
  all = lots else return lot_counts is none
  counts = lot_counts else return false
  is_hit = Spread(all, wafers.size, family).is_hit
  counts.are_true(all, is_hit, family, wafers.map(wafer => wafer.visited.has(name)))
}

pub spec fn Listed.names_no_universal_machine(self, wafers: [Entry]) -> Bool {
  every name in @names {
    any wafer in wafers { not wafer.visited.has(name) }
  }
}

// The machines that share a row are just those that saw the same wafers.
pub spec fn Listed.keeps_twins_together(self, wafers: [Entry]) -> Bool {
  every name in @names, other: Text {
    @names.has(other)
      == every wafer in wafers { wafer.visited.has(name) == wafer.visited.has(other) }
  }
}

pub spec fn Listed.is_earned(
  self,
  wafers: [Entry],
  lots: [Lot]?,
  family: [Size],
  exact_test: ExactTest,
) -> Bool {
  @names.size > 0
    and (every name in @names { are_counts_of(name, @overlap, wafers, family) })
    and (every name in @names { are_lot_counts_of(name, @lot_counts, wafers, lots, family) })
    and earns_a_place(@overlap, @lot_counts, exact_test)
    and identical(@ln_chance, ln_chance_of(@overlap, @lot_counts, exact_test))
}

// A machine that earns a place is only left out if the list is full of ones that are no likelier to
// be innocent, and then the list says that there are more.
pub spec fn Shortlist.misses_no_one(
  self,
  wafers: [Entry],
  lots: [Lot]?,
  family: [Size],
  top: Int,
  exact_test: ExactTest,
) -> Bool {
  every name: Text, overlap: Overlap, lot_counts: LotCounts? {
    if overlap.second > 0
        and are_counts_of(name, overlap, wafers, family)
        and are_lot_counts_of(name, lot_counts, wafers, lots, family)
        and earns_a_place(overlap, lot_counts, exact_test) {
      (any row in @rows { row.names.has(name) })
        or (@rows.size == top and @omitted_count > 0 and every row in @rows {
          may_precede(
            row.ln_chance,
            ln_chance_of(overlap, lot_counts, exact_test),
            lots is not none,
          )
        })
    }
  }
}

pub spec fn Shortlist.repeats_no_machine(self) -> Bool {
  every a in 0..@rows.size, b in 0..@rows.size, name in @rows[a].names {
    if @rows[b].names.has(name) { a == b }
  }
}

pub spec fn Shortlist.is_right_for(
  self,
  wafers: [Entry],
  lots: [Lot]?,
  family: [Size],
  top: Int,
  exact_test: ExactTest,
) -> Bool {
  (every row in @rows {
    row.names_no_universal_machine(wafers)
      and row.keeps_twins_together(wafers)
      and row.is_earned(wafers, lots, family, exact_test)
  })
    and @misses_no_one(wafers, lots, family, top, exact_test)
    and @rows.size <= top
    and @repeats_no_machine()
    and every later in 0..@rows.size, earlier in 0..later {
      may_precede(@rows[earlier].ln_chance, @rows[later].ln_chance, lots is not none)
    }
}

// Returns a list for each family. `exact_test` is for all the batch's wafers.
pub fn shortlists(
  batch: Batch,
  lots: [Lot]?,
  families: [List<Size>],
  top: Top,
  watchlist: Watchlist,
  exact_test: ExactTest,
) -> List<Shortlist> {
  claim result.size == families.size
  claim every at, list in result {
    list.is_right_for(batch.wafers, lots, families[at], top, exact_test)
  }

  all_histories = find_histories(batch.routes, batch.machine_names)
  lot_index = lots.map(all => LotIndex(batch, all))
  parallel.map(families, family => {
    routes = routes_of(batch, family)
    lot_counts = count_lots(batch, lot_index, family)
    ranking = rank_suspects(
      batch.routes, batch.machine_names.size, all_histories, routes, lot_counts, exact_test,
    )
    watched = watched_rows(batch, routes, lot_counts, ranking, top, watchlist.histories, exact_test)
    list = Shortlist(ranking, batch.machine_names, top, watched)
    proof names_keep_the_ranking(
      batch, lots, family, routes, lot_counts, ranking, list, top, exact_test,
    )
    list
  })
}

fn count_lots(batch: Batch, lot_index: LotIndex?, family: [Size]) -> List<LotCounts> {
  proved require if lot_index is some(index) { index.is_for(batch) }
  claim are_all_lot_counts(result, batch, lot_index?.lots, family)
  claim treats_twins_alike(result, batch.routes)

  lot_counts = lot_index?.count(batch, family) else []
  proof twins_have_one_count(lot_counts, batch, lot_index?.lots, family)
  lot_counts
}

fn routes_of(batch: Batch, family: [Size]) -> List<Size> {
  claim are_routes_of(result, batch, family)

  family.map(wafer => Size(batch.wafers[wafer].route))
}

// Returns a row for each of these histories that isn't among the `top` suspects.
fn watched_rows(
  batch: Batch,
  routes: [Size],
  lot_counts: [LotCounts],
  ranking: [Suspect],
  top: Top,
  histories: [History],
  exact_test: ExactTest,
) -> List<Listed> {
  unlisted = histories.filter(history => find_suspect(ranking.first_items(top), history) is none)
  if unlisted.is_empty() { return [] }

  overlaps = count_overlaps(batch.routes, batch.machine_names.size, unlisted, routes)
  List.filled_by(unlisted.size, at => {
    history = unlisted[at]
    own_counts = copy lot_counts.get(history.machines[0])
    Listed {
      names: history.machines.map(machine => batch.machine_names[machine]),
      overlap: overlaps[at],
      lot_counts: own_counts,
      ln_chance: ln_chance_of(overlaps[at], own_counts, exact_test),
      evidence: find_suspect(ranking, history)?.evidence,
    }
  })
}

fn find_suspect(ranking: [Suspect], history: History) -> read Suspect? {
  ranking.first_where(suspect => suspect.machines == history.machines)
}

fn Shortlist.new(
  ranking: [Suspect],
  machine_names: [Text],
  top: Top,
  take watched: List<Listed>,
) -> Shortlist {
  claim result.is_head_of(ranking, machine_names, top)

  rows = ranking.first_items(top).map(suspect => Listed(suspect, machine_names))
  shown_count = rows.size + watched.count(row => row.evidence is not none)
  Shortlist { rows, watched, omitted_count: ranking.size - shown_count }
}

fn Listed.new(suspect: Suspect, machine_names: [Text]) -> Listed {
  claim result.spells_out(suspect, machine_names)

  Suspect { machines, overlap, lot_counts, ln_chance, evidence } = suspect
  names = machines.map(machine => machine_names[machine])
  Listed { names, overlap, lot_counts, ln_chance, evidence }
}
