// The rows that the report lists, by name: the suspects up to `--top`, and then watched machines.
//
// What makes a list right is said only of the tested wafers and the names that the input gave for
// their machines, so it doesn't depend on how routes are stored or machines are numbered.
part proofs/shortlist

import parallel
import ./batch { Batch, Entry, count_by_route }
import ./histories { History, find_histories, is_visited, saw_the_same, visitor_count }
import ./hit_lots { HitLot, Hits, are_hit_lots, choose_hits, hit_flags }
import ./lot_counts { LotCounts, LotIndex, saw_of }
import ./lots { Lot }
import ./overlap { ExactTest, Overlap }
import ./routes { Machine }
import ./suspects {
  Evidence, Suspect, count_overlaps, earns_a_place, has_counts, is_ranking, ln_chance_of,
  may_precede, member_count, rank_suspects, treats_twins_alike,
}
import ./watchlist { Watchlist, has_name }

pub type Top = Int where it >= 1  // The most rows that a list may have, besides watched ones.

// One row of the table of suspects.
pub data Listed {
  names: List<Text>,
  overlap: Overlap,
  lot_counts: LotCounts?,
  ln_chance: F64,
  evidence: Evidence?,  // A watched machine has none if it isn't a suspect.
}

pub data Shortlist {
  rows: List<Listed>,
  watched: List<Listed>,    // The watched machines that aren't in `rows`.
  omitted_count: Size,      // The suspects that are in neither.
  hit_lots: List<HitLot>?,  // If there are lots, every row counts these as the hit ones.
}

// A machine's counts, wafer by wafer. A family lists indexes into `wafers`.
pub spec fn are_counts_of(name: Text, overlap: Overlap, wafers: [Entry], family: [Size]) -> Bool {
  overlap.total == wafers.size
    and overlap.first == family.size
    and overlap.second == wafers.count(wafer => wafer.visited.has(name))
    and overlap.shared == family.count(at => at < wafers.size and wafers[at].visited.has(name))
}

// A family has hit lots just if there are lots.
pub spec fn has_true_hits(
  hit_lots: [HitLot]?,
  lots: [Lot]?,
  wafer_count: Size,
  family: [Size],
) -> Bool {
  all = lots else return hit_lots is none
  hit_lots is some(hits) and are_hit_lots(hits, all, wafer_count, family)
}

// A machine has its true counts of lots if there are lots, and otherwise has none.
pub spec fn are_lot_counts_of(
  name: Text,
  lot_counts: LotCounts?,
  wafers: [Entry],
  lots: [Lot]?,
  family: [Size],
  hit_lots: [HitLot]?,
) -> Bool {
  all = lots else return lot_counts is none
  counts = lot_counts else return false
  hits = hit_lots else return false
  is_hit = hit_flags(hits, all)
  counts.are_true(all, is_hit, family, wafers.map(wafer => wafer.visited.has(name)))
}

pub spec fn Listed.names_no_universal_machine(self, wafers: [Entry]) -> Bool {
  every name in @names {
    any wafer in wafers { not wafer.visited.has(name) }
  }
}

// The machines that share a row are just those that saw the same wafers.
pub spec fn Listed.keeps_twins_together(self, wafers: [Entry]) -> Bool {
  every name in @names, other: Text {
    @names.has(other)
      == every wafer in wafers { wafer.visited.has(name) == wafer.visited.has(other) }
  }
}

// The row has its machines' true counts and chance, and evidence just if they earn a place.
pub spec fn Listed.is_true(
  self,
  wafers: [Entry],
  lots: [Lot]?,
  family: [Size],
  hit_lots: [HitLot]?,
  exact_test: ExactTest,
) -> Bool {
  @names.size > 0
    and (every name in @names { are_counts_of(name, @overlap, wafers, family) })
    and (every name in @names {
      are_lot_counts_of(name, @lot_counts, wafers, lots, family, hit_lots)
    })
    and (@evidence is not none) == earns_a_place(@overlap, @lot_counts, exact_test)
    and identical(@ln_chance, ln_chance_of(@overlap, @lot_counts, exact_test))
}

pub spec fn Listed.is_right_for(
  self,
  wafers: [Entry],
  lots: [Lot]?,
  family: [Size],
  hit_lots: [HitLot]?,
  exact_test: ExactTest,
) -> Bool {
  @names_no_universal_machine(wafers)
    and @keeps_twins_together(wafers)
    and @is_true(wafers, lots, family, hit_lots, exact_test)
}

// A machine that earns a place is only left out if the list is full of ones that are no likelier to
// be innocent, and then the list says that there are more, unless it's shown for being watched.
pub spec fn Shortlist.misses_no_one(
  self,
  wafers: [Entry],
  lots: [Lot]?,
  family: [Size],
  top: Int,
  exact_test: ExactTest,
) -> Bool {
  every name: Text, overlap: Overlap, lot_counts: LotCounts? {
    if overlap.second > 0
        and are_counts_of(name, overlap, wafers, family)
        and are_lot_counts_of(name, lot_counts, wafers, lots, family, @hit_lots)
        and earns_a_place(overlap, lot_counts, exact_test) {
      (any row in @rows { row.names.has(name) })
        or (@rows.size == top
          and (@omitted_count > 0 or any row in @watched { row.names.has(name) })
          and every row in @rows {
            may_precede(
              row.ln_chance,
              ln_chance_of(overlap, lot_counts, exact_test),
              lots is not none,
            )
          })
    }
  }
}

pub spec fn repeats_no_name(rows: [Listed]) -> Bool {
  every a in 0..rows.size, b in 0..rows.size, name in rows[a].names {
    if rows[b].names.has(name) { a == b }
  }
}

// Each watched name is in just one row, and no row is added for any other reason.
pub spec fn Shortlist.shows_just(self, watched_names: [Text]) -> Bool {
  (every name in watched_names {
    (any row in @rows { row.names.has(name) }) or any row in @watched { row.names.has(name) }
  })
    and (every row in @watched {
      any name in watched_names { row.names.has(name) }
    })
    and repeats_no_name(@watched)
    and every added in @watched, usual in @rows, name in added.names { not usual.names.has(name) }
}

pub spec fn Shortlist.is_right_for(
  self,
  wafers: [Entry],
  lots: [Lot]?,
  family: [Size],
  top: Int,
  exact_test: ExactTest,
) -> Bool {
  has_true_hits(@hit_lots, lots, wafers.size, family)
    and (every row in @rows {
      row.is_right_for(wafers, lots, family, @hit_lots, exact_test) and row.evidence is not none
    })
    and (every row in @watched {
      row.is_right_for(wafers, lots, family, @hit_lots, exact_test)
    })
    and @misses_no_one(wafers, lots, family, top, exact_test)
    and @rows.size <= top
    and repeats_no_name(@rows)
    and every later in 0..@rows.size, earlier in 0..later {
      may_precede(@rows[earlier].ln_chance, @rows[later].ln_chance, lots is not none)
    }
}

// A family's suspects, which don't depend on what's watched.
spec fn ranking_of(batch: Batch, family: [Size], exact_test: ExactTest) -> [Suspect] {
  histories = find_histories(batch.routes, batch.machine_names)
  lot_index = batch.lots.map(all => LotIndex(batch, all))
  rank_suspects(
    batch.routes,
    batch.machine_names.size,
    histories,
    routes_of(batch, family),
    hits_of(batch, lot_index, histories, family, exact_test)?.counts,
    exact_test,
  )
}

spec fn Listed.names_suspect(self, suspect: Suspect, machine_names: [Text]) -> Bool {
  any machine in suspect.machines {
    machine < machine_names.size and @names.has(machine_names[machine])
  }
}

// The usual rows are the first suspects, in order. Each of the rest is counted unless it's watched,
// and then it keeps its evidence.
spec fn Shortlist.follows(self, ranking: [Suspect], machine_names: [Text], top: Int) -> Bool {
  is_head_of(@rows, ranking, machine_names, top)
    and @omitted_count == ranking[@rows.size..].count(suspect => {
      every row in @watched { not row.names_suspect(suspect, machine_names) }
    })
    and every row in @watched {
      if row.evidence is some(evidence) {
        any suspect in ranking {
          row.names_suspect(suspect, machine_names) and suspect.evidence == evidence
        }
      }
    }
}

// Returns a list for each family. `exact_test` is for all the batch's wafers.
pub fn shortlists(
  batch: Batch,
  families: [List<Size>],
  top: Top,
  watchlist: Watchlist,
  exact_test: ExactTest,
) -> List<Shortlist> {
  proved require watchlist.is_for(batch)
  claim result.size == families.size
  claim every at, list in result {
    list.is_right_for(batch.wafers, batch.lots, families[at], top, exact_test)
      and list.shows_just(watchlist.names)
  }

  // Watching changes no suspect.
  claim every at, list in result {
    list.follows(ranking_of(batch, families[at], exact_test), batch.machine_names, top)
  }

  all_histories = find_histories(batch.routes, batch.machine_names)
  lot_index = batch.lots.map(all => LotIndex(batch, all))
  parallel.map(families, family => {
    routes = routes_of(batch, family)
    hits = hits_of(batch, lot_index, all_histories, family, exact_test)
    lot_counts = hits?.counts[..]
    ranking = rank_suspects(
      batch.routes, batch.machine_names.size, all_histories, routes, lot_counts, exact_test,
    )
    unlisted = find_unlisted(watchlist.histories, ranking, top)
    list = Shortlist {
      rows: usual_rows(ranking, batch.machine_names, top),
      watched: watched_rows(batch, routes, lot_counts, ranking, unlisted, exact_test),
      omitted_count: count_omitted(ranking, top, unlisted),
      hit_lots: hits?.lots,
    }

    proof watched_rows_are_right(
      batch, family, list.hit_lots, routes, lot_counts, ranking, unlisted, list.watched, exact_test,
    )
    proof watched_names_are_shown(
      batch, routes, lot_counts, ranking, watchlist, unlisted, list, top, exact_test,
    )
    proof names_keep_the_ranking(
      batch, family, routes, lot_counts, ranking, unlisted, list, top, exact_test,
    )
    proof suspects_are_unchanged(
      batch, routes, lot_counts, ranking, unlisted, list, top, exact_test,
    )
    list
  })
}

fn hits_of(
  batch: Batch,
  lot_index: LotIndex?,
  all_histories: [History],
  family: [Size],
  exact_test: ExactTest,
) -> Hits? {
  proved require lot_index?.lots == batch.lots
  proved require if lot_index is some(index) { index.is_for(batch) }
  claim are_all_lot_counts(result?.counts, batch, family, result?.lots)
  claim treats_twins_alike(result?.counts, batch.routes)

  hits = lot_index.map(index => choose_hits(batch, index, all_histories, family, exact_test))
  proof twins_have_one_count(hits?.counts, batch, family, hits?.lots)
  hits
}

fn routes_of(batch: Batch, family: [Size]) -> List<Size> {
  claim are_routes_of(result, batch, family)

  family.map(wafer => Size(batch.wafers[wafer].route))
}

fn usual_rows(ranking: [Suspect], machine_names: [Text], top: Top) -> List<Listed> {
  claim is_head_of(result, ranking, machine_names, top)

  ranking.first_items(top).map(suspect => Listed(suspect, machine_names))
}

fn find_unlisted(watched: [History], ranking: [Suspect], top: Top) -> List<History> {
  proved require every history in watched { history.machines.size > 0 }
  proved require watched.all_distinct(history => history)
  claim are_unlisted(result, watched, ranking, top)

  watched.filter(history => find_suspect(ranking.first_items(top), history) is none)
}

// Returns a row for each history, whether or not it's a suspect's.
fn watched_rows(
  batch: Batch,
  routes: [Size],
  lot_counts: [LotCounts]?,
  ranking: [Suspect],
  histories: [History],
  exact_test: ExactTest,
) -> List<Listed> {
  proved require every history in histories { history.is_right_for(batch.routes) }
  claim are_rows_of(result, histories, batch, routes, lot_counts, ranking, exact_test)

  if histories.is_empty() { return [] }

  overlaps = count_overlaps(batch.routes, batch.machine_names.size, histories, routes)
  List.filled_by(histories.size, at => {
    history = histories[at]
    own_counts = copy lot_counts?.get(history.machines[0])
    Listed {
      names: history.machines.map(machine => batch.machine_names[machine]),
      overlap: overlaps[at],
      lot_counts: own_counts,
      ln_chance: ln_chance_of(overlaps[at], own_counts, exact_test),
      evidence: find_suspect(ranking, history)?.evidence,
    }
  })
}

// Counts the suspects past `top` that aren't watched.
fn count_omitted(ranking: [Suspect], top: Top, watched: [History]) -> Size {
  claim is_omitted_count(result, ranking, top, watched)

  ranking[min(top, ranking.size)..].count(suspect => {
    not watched.any(history => suspect.machines.has(history.machines[0]))
  })
}

fn find_suspect(ranking: [Suspect], history: History) -> read Suspect? {
  ranking.first_where(suspect => suspect.machines.has(history.machines[0]))
}

fn Listed.new(suspect: Suspect, machine_names: [Text]) -> Listed {
  claim result.spells_out(suspect, machine_names)

  Suspect { machines, overlap, lot_counts, ln_chance, evidence } = suspect
  names = machines.map(machine => machine_names[machine])
  Listed { names, overlap, lot_counts, ln_chance, evidence }
}
