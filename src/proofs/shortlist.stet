// Why what's true of routes and numbered machines is true of wafers and names.
part of shortlist

spec fn are_routes_of(routes: [Size], batch: Batch, family: [Size]) -> Bool {
  routes.size == family.size and every at, wafer in family {
    wafer < batch.wafers.size and routes[at] == batch.wafers[wafer].route
  }
}

spec fn are_names_of(row_names: [Text], machines: [Machine], names: [Text]) -> Bool {
  row_names.size == machines.size
    and every at, machine in machines { machine < names.size and row_names[at] == names[machine] }
}

spec fn Listed.has_its_chance(self, exact_test: ExactTest) -> Bool {
  identical(@ln_chance, ln_chance_of(@overlap, @lot_counts, exact_test))
}

spec fn Listed.has_evidence_if_earned(self, exact_test: ExactTest) -> Bool {
  (@evidence is not none) == earns_a_place(@overlap, @lot_counts, exact_test)
}

spec fn Listed.spells_out(self, suspect: Suspect, names: [Text]) -> Bool {
  @overlap == suspect.overlap
    and @lot_counts == suspect.lot_counts
    and identical(@ln_chance, suspect.ln_chance)
    and @evidence == suspect.evidence
    and are_names_of(@names, suspect.machines, names)
}

spec fn is_head_of(rows: [Listed], ranking: [Suspect], names: [Text], top: Int) -> Bool {
  rows.size == min(top, ranking.size)
    and every at, row in rows { row.spells_out(ranking[at], names) }
}

spec fn is_for_history(suspect: Suspect, history: History) -> Bool {
  history.machines.size > 0 and suspect.machines.has(history.machines[0])
}

// They're just the watched histories that aren't among the `top` suspects, once each.
spec fn are_unlisted(
  unlisted: [History],
  watched: [History],
  ranking: [Suspect],
  top: Int,
) -> Bool {
  unlisted.all_distinct(history => history) and every history: History {
    unlisted.has(history)
      == (watched.has(history) and every at, suspect in ranking {
        if at < top { not is_for_history(suspect, history) }
      })
  }
}

spec fn is_omitted_count(count: Int, ranking: [Suspect], top: Top, watched: [History]) -> Bool {
  count == ranking[min(top, ranking.size)..].count(suspect => {
    every history in watched { not is_for_history(suspect, history) }
  })
}

// Each row has its history's names and counts, and the evidence of that history's suspect, if any.
spec fn are_rows_of(
  rows: [Listed],
  histories: [History],
  batch: Batch,
  routes: [Size],
  lot_counts: [LotCounts]?,
  ranking: [Suspect],
  exact_test: ExactTest,
) -> Bool {
  rows.size == histories.size and every at, history in histories {
    are_names_of(rows[at].names, history.machines, batch.machine_names)
      and (every machine in history.machines {
        has_counts(rows[at].overlap, batch.routes, routes, machine)
      })
      and history.machines.size > 0
      and rows[at].lot_counts == lot_counts?.get(history.machines[0])
      and rows[at].has_its_chance(exact_test)
      and if rows[at].evidence is some(evidence) {
        any suspect in ranking {
          is_for_history(suspect, history) and suspect.evidence == evidence
        }
      } else {
        every suspect in ranking { not is_for_history(suspect, history) }
      }
  }
}

spec fn are_all_lot_counts(
  lot_counts: [LotCounts]?,
  batch: Batch,
  family: [Size],
  hit_lots: [HitLot]?,
) -> Bool {
  if not has_true_hits(hit_lots, batch.lots, batch.wafers.size, family) { return false }
  all = batch.lots else return lot_counts is none
  hits = hit_lots else return false
  counts = lot_counts else return false
  counts.size == batch.machine_names.size and every machine: Machine {
    if machine < counts.size {
      counts[machine].are_true(all, hit_flags(hits, all), family, saw_of(batch, machine))
    }
  }
}

proof fn counts_agree(batch: Batch, family: [Size], routes: [Size], machine: Machine) {
  require are_routes_of(routes, batch, family), machine < batch.machine_names.size
  claim every overlap: Overlap {
    has_counts(overlap, batch.routes, routes, machine)
      == are_counts_of(batch.machine_names[machine], overlap, batch.wafers, family)
  }

  name = batch.machine_names[machine]
  prove every wafer in batch.wafers {
    batch.routes[wafer.route].machines.has(machine) == wafer.visited.has(name)
  }

  prove batch.routes.sum(route => route.wafer_count) == batch.wafers.size by {
    count_by_route(batch.wafers, batch.routes, _ => true)
  }

  prove visitor_count(batch.routes, machine)
      == batch.wafers.count(wafer => wafer.visited.has(name)) by {
    count_by_route(batch.wafers, batch.routes, route => route.machines.has(machine))
  }
}

proof fn lot_counts_agree(
  lot_counts: [LotCounts]?,
  batch: Batch,
  family: [Size],
  hit_lots: [HitLot]?,
  machine: Machine,
) {
  require are_all_lot_counts(lot_counts, batch, family, hit_lots),
    machine < batch.machine_names.size
  claim every counts: LotCounts? {
    are_lot_counts_of(
      batch.machine_names[machine],
      counts,
      batch.wafers,
      batch.lots,
      family,
      hit_lots,
    ) == (counts == lot_counts?.get(machine))
  }

  name = batch.machine_names[machine]
  prove saw_of(batch, machine) == batch.wafers.map(wafer => wafer.visited.has(name))
}

proof fn twins_have_one_count(
  lot_counts: [LotCounts]?,
  batch: Batch,
  family: [Size],
  hit_lots: [HitLot]?,
) {
  require are_all_lot_counts(lot_counts, batch, family, hit_lots)
  claim treats_twins_alike(lot_counts, batch.routes)

  prove every a: Machine, b: Machine {
    if is_visited(batch.routes, a) and saw_the_same(batch.routes, a, b) {
      lot_counts?.get(a) == lot_counts?.get(b)
    }
  } by {
    prove saw_of(batch, a) == saw_of(batch, b)
  }
}

proof fn twins_agree(batch: Batch, a: Machine, b: Machine) {
  require a < batch.machine_names.size, b < batch.machine_names.size
  claim saw_the_same(batch.routes, a, b) == every wafer in batch.wafers {
    wafer.visited.has(batch.machine_names[a]) == wafer.visited.has(batch.machine_names[b])
  }
}

proof fn row_is_right(
  batch: Batch,
  family: [Size],
  hit_lots: [HitLot]?,
  routes: [Size],
  lot_counts: [LotCounts]?,
  machines: [Machine],
  row: Listed,
  exact_test: ExactTest,
) {
  require are_all_lot_counts(lot_counts, batch, family, hit_lots)
  require are_routes_of(routes, batch, family),
    are_names_of(row.names, machines, batch.machine_names)
  require machines.size > 0, row.overlap.second < row.overlap.total
  require row.has_its_chance(exact_test), row.has_evidence_if_earned(exact_test)
  require every a in machines {
    is_visited(batch.routes, a)
      and has_counts(row.overlap, batch.routes, routes, a)
      and row.lot_counts == lot_counts?.get(a)
      and every b: Machine { machines.has(b) == saw_the_same(batch.routes, a, b) }
  }

  claim row.is_true(batch.wafers, batch.lots, family, hit_lots, exact_test)
  claim row.names_no_universal_machine(batch.wafers)
  claim row.keeps_twins_together(batch.wafers)

  names = batch.machine_names
  prove every at, name in row.names { are_counts_of(name, row.overlap, batch.wafers, family) } by {
    counts_agree(batch, family, routes, machines[at])
  }

  prove every at, name in row.names {
    are_lot_counts_of(name, row.lot_counts, batch.wafers, batch.lots, family, hit_lots)
  } by {
    lot_counts_agree(lot_counts, batch, family, hit_lots, machines[at])
  }

  prove every name in row.names {
    any wafer in batch.wafers { wafer.visited.has(name) }
  }

  prove every a in machines, b: Machine {
    if b < names.size {
      row.names.has(names[b]) == every wafer in batch.wafers {
        wafer.visited.has(names[a]) == wafer.visited.has(names[b])
      }
    }
  } by {
    twins_agree(batch, a, b)
  }

  prove every wafer in batch.wafers, name in wafer.visited {
    any b: Machine { b < names.size and names[b] == name }
  }
}

proof fn watched_rows_are_right(
  batch: Batch,
  family: [Size],
  hit_lots: [HitLot]?,
  routes: [Size],
  lot_counts: [LotCounts]?,
  ranking: [Suspect],
  histories: [History],
  rows: [Listed],
  exact_test: ExactTest,
) {
  require are_all_lot_counts(lot_counts, batch, family, hit_lots),
    treats_twins_alike(lot_counts, batch.routes)
  require are_routes_of(routes, batch, family),
    is_ranking(ranking, batch.routes, routes, lot_counts, exact_test)
  require every history in histories {
    history.is_right_for(batch.routes) and history.wafer_count < batch.wafers.size
  }

  require are_rows_of(rows, histories, batch, routes, lot_counts, ranking, exact_test)
  claim every row in rows {
    row.is_right_for(batch.wafers, batch.lots, family, hit_lots, exact_test)
  }

  prove every at, row in rows {
    row.is_right_for(batch.wafers, batch.lots, family, hit_lots, exact_test)
  } by {
    first = histories[at].machines[0]
    counts_agree(batch, family, routes, first)
    row_is_right(
      batch,
      family,
      hit_lots,
      routes,
      lot_counts,
      histories[at].machines,
      row,
      exact_test,
    )
  }
}

proof fn watched_names_are_shown(
  batch: Batch,
  routes: [Size],
  lot_counts: [LotCounts]?,
  ranking: [Suspect],
  watchlist: Watchlist,
  unlisted: [History],
  list: Shortlist,
  top: Int,
  exact_test: ExactTest,
) {
  require watchlist.is_for(batch), is_ranking(ranking, batch.routes, routes, lot_counts, exact_test)
  require is_head_of(list.rows, ranking, batch.machine_names, top)
  require are_unlisted(unlisted, watchlist.histories, ranking, top)
  require are_rows_of(list.watched, unlisted, batch, routes, lot_counts, ranking, exact_test)
  claim list.shows_just(watchlist.names)

  prove every history in unlisted { watchlist.histories.has(history) }
  prove every at, row in list.watched, name: Text {
    row.names.has(name) == has_name(unlisted[at], name, batch.machine_names)
  }

  prove every a in unlisted, b in unlisted, name: Text {
    if has_name(a, name, batch.machine_names) and has_name(b, name, batch.machine_names) { a == b }
  }

  prove repeats_no_name(list.watched)
  prove every history in watchlist.histories, name: Text {
    if has_name(history, name, batch.machine_names) {
      (any row in list.rows { row.names.has(name) })
        or any row in list.watched { row.names.has(name) }
    }
  } by {
    if unlisted.find(history) is some(at) {
      // It has an added row. Otherwise, it's among the first suspects.
      prove list.watched[at].names.has(name)
    } else if ranking.find_where(suspect => is_for_history(suspect, history)) is some(at) {
      prove at < top and every machine in history.machines { ranking[at].machines.has(machine) }
    }
  }

  prove every history in unlisted, at, suspect in ranking, machine in history.machines {
    if at < top { not suspect.machines.has(machine) }
  } by {
    prove history.is_right_for(batch.routes)
    prove saw_the_same(batch.routes, machine, history.machines[0])
  }

  prove every place, added in list.watched, at, usual in list.rows, name in added.names {
    not usual.names.has(name)
  } by {
    prove has_name(unlisted[place], name, batch.machine_names)
    prove every machine in unlisted[place].machines { not ranking[at].machines.has(machine) }
  }
}

proof fn suspects_are_unchanged(
  batch: Batch,
  routes: [Size],
  lot_counts: [LotCounts]?,
  ranking: [Suspect],
  unlisted: [History],
  list: Shortlist,
  top: Top,
  exact_test: ExactTest,
) {
  require is_ranking(ranking, batch.routes, routes, lot_counts, exact_test)
  require is_head_of(list.rows, ranking, batch.machine_names, top)
  require every history in unlisted { history.is_right_for(batch.routes) }
  require are_rows_of(list.watched, unlisted, batch, routes, lot_counts, ranking, exact_test)
  require is_omitted_count(list.omitted_count, ranking, top, unlisted)
  claim list.follows(ranking, batch.machine_names, top)

  names = batch.machine_names
  prove every suspect in ranking, at, row in list.watched {
    row.names_suspect(suspect, names) == is_for_history(suspect, unlisted[at])
  } by {
    prove every machine: Machine {
      if machine < names.size {
        row.names.has(names[machine]) == unlisted[at].machines.has(machine)
      }
    }

    prove every machine in unlisted[at].machines {
      suspect.machines.has(machine) == is_for_history(suspect, unlisted[at])
    } by {
      prove saw_the_same(batch.routes, machine, unlisted[at].machines[0])
    }
  }

  prove every suspect in ranking {
    (every row in list.watched { not row.names_suspect(suspect, names) })
      == every history in unlisted { not is_for_history(suspect, history) }
  }
}

proof fn is_ranked(
  batch: Batch,
  family: [Size],
  hit_lots: [HitLot]?,
  routes: [Size],
  lot_counts: [LotCounts]?,
  ranking: [Suspect],
  exact_test: ExactTest,
  name: Text,
  overlap: Overlap,
  own_counts: LotCounts?,
) {
  require are_all_lot_counts(lot_counts, batch, family, hit_lots)
  require are_routes_of(routes, batch, family),
    is_ranking(ranking, batch.routes, routes, lot_counts, exact_test)
  require are_counts_of(name, overlap, batch.wafers, family),
    earns_a_place(overlap, own_counts, exact_test)
  require overlap.second > 0,
    are_lot_counts_of(name, own_counts, batch.wafers, batch.lots, family, hit_lots)
  claim any suspect in ranking {
    suspect.overlap == overlap
      and suspect.lot_counts == own_counts
      and any machine in suspect.machines {
        machine < batch.machine_names.size and batch.machine_names[machine] == name
      }
  }

  if batch.wafers.first_where(one => one.visited.has(name)) is some(wafer) {
    if batch.routes[wafer.route].machines.first_where(one => batch.machine_names[one] == name)
        is some(machine) {
      counts_agree(batch, family, routes, machine)
      lot_counts_agree(lot_counts, batch, family, hit_lots, machine)
      prove is_visited(batch.routes, machine) and has_counts(overlap, batch.routes, routes, machine)
    }
  }
}

proof fn names_keep_the_ranking(
  batch: Batch,
  family: [Size],
  routes: [Size],
  lot_counts: [LotCounts]?,
  ranking: [Suspect],
  unlisted: [History],
  list: Shortlist,
  top: Top,
  exact_test: ExactTest,
) {
  require are_all_lot_counts(lot_counts, batch, family, list.hit_lots)
  require are_routes_of(routes, batch, family),
    is_ranking(ranking, batch.routes, routes, lot_counts, exact_test)
  require is_head_of(list.rows, ranking, batch.machine_names, top)
  require every history in unlisted { history.is_right_for(batch.routes) }
  require are_rows_of(list.watched, unlisted, batch, routes, lot_counts, ranking, exact_test)
  require every row in list.watched {
    row.is_right_for(batch.wafers, batch.lots, family, list.hit_lots, exact_test)
  }

  require is_omitted_count(list.omitted_count, ranking, top, unlisted)
  claim list.is_right_for(batch.wafers, batch.lots, family, top, exact_test)

  prove every at, row in list.rows {
    row.is_right_for(batch.wafers, batch.lots, family, list.hit_lots, exact_test)
  } by {
    row_is_right(
      batch,
      family,
      list.hit_lots,
      routes,
      lot_counts,
      ranking[at].machines,
      row,
      exact_test,
    )
  }

  // A suspect that's cut off is either counted or watched.
  prove every at, suspect in ranking, machine in suspect.machines {
    if at >= top and list.omitted_count == 0 {
      machine < batch.machine_names.size
        and any row in list.watched { row.names.has(batch.machine_names[machine]) }
    }
  } by {
    if unlisted.find_where(history => is_for_history(suspect, history)) is some(place) {
      prove unlisted[place].machines.has(machine)
      prove list.watched[place].names.has(batch.machine_names[machine])
    }
  }

  prove every name: Text, overlap: Overlap, own_counts: LotCounts? {
    if overlap.second > 0
        and are_counts_of(name, overlap, batch.wafers, family)
        and are_lot_counts_of(name, own_counts, batch.wafers, batch.lots, family, list.hit_lots)
        and earns_a_place(overlap, own_counts, exact_test) {
      (any row in list.rows { row.names.has(name) })
        or (list.rows.size == top
          and (list.omitted_count > 0 or any row in list.watched { row.names.has(name) })
          and every row in list.rows {
            may_precede(
              row.ln_chance,
              ln_chance_of(overlap, own_counts, exact_test),
              batch.lots is not none,
            )
          })
    }
  } by {
    is_ranked(
      batch, family, list.hit_lots, routes, lot_counts, ranking, exact_test, name, overlap,
      own_counts,
    )
  }
}
