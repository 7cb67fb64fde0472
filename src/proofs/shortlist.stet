// Why what's true of routes and numbered machines is true of wafers and names.
part of shortlist

spec fn are_routes_of(routes: [Size], batch: Batch, family: [Size]) -> Bool {
  routes.size == family.size and every at, wafer in family {
    wafer < batch.wafers.size and routes[at] == batch.wafers[wafer].route
  }
}

spec fn Listed.spells_out(self, suspect: Suspect, names: [Text]) -> Bool {
  @overlap == suspect.overlap
    and @lot_counts == suspect.lot_counts
    and identical(@ln_chance, suspect.ln_chance)
    and @names.size == suspect.machines.size
    and every at, machine in suspect.machines {
      machine < names.size and @names[at] == names[machine]
    }
}

spec fn Shortlist.is_head_of(self, ranking: [Suspect], names: [Text], top: Int) -> Bool {
  @rows.size == min(top, ranking.size)
    and @omitted_count == ranking.size - @rows.size
    and every at, row in @rows { row.spells_out(ranking[at], names) }
}

spec fn are_all_lot_counts(
  lot_counts: [LotCounts],
  batch: Batch,
  lots: [Lot]?,
  family: [Size],
) -> Bool {
  all = lots else return lot_counts.is_empty()
  lot_counts.size == batch.machine_names.size and every machine: Machine {
    if machine < lot_counts.size {
      lot_counts[machine].are_true(
        all,
        Spread(all, batch.wafers.size, family).is_hit,
        family,
        saw_of(batch, machine),
      )
    }
  }
}

proof fn counts_agree(batch: Batch, family: [Size], routes: [Size], machine: Machine) {
  require are_routes_of(routes, batch, family), machine < batch.machine_names.size
  claim every overlap: Overlap {
    has_counts(overlap, batch.routes, routes, machine)
      == are_counts_of(batch.machine_names[machine], overlap, batch.wafers, family)
  }

  name = batch.machine_names[machine]
  prove every wafer in batch.wafers {
    batch.routes[wafer.route].machines.has(machine) == wafer.visited.has(name)
  }

  prove batch.routes.sum(route => route.wafer_count) == batch.wafers.size by {
    count_by_route(batch.wafers, batch.routes, _ => true)
  }

  prove visitor_count(batch.routes, machine)
      == batch.wafers.count(wafer => wafer.visited.has(name)) by {
    count_by_route(batch.wafers, batch.routes, route => route.machines.has(machine))
  }
}

proof fn lot_counts_agree(
  lot_counts: [LotCounts],
  batch: Batch,
  lots: [Lot]?,
  family: [Size],
  machine: Machine,
) {
  require are_all_lot_counts(lot_counts, batch, lots, family), machine < batch.machine_names.size
  claim every counts: LotCounts? {
    are_lot_counts_of(batch.machine_names[machine], counts, batch.wafers, lots, family)
      == (counts == lot_counts.get(machine))
  }

  name = batch.machine_names[machine]
  prove saw_of(batch, machine) == batch.wafers.map(wafer => wafer.visited.has(name))
}

proof fn twins_have_one_count(lot_counts: [LotCounts], batch: Batch, lots: [Lot]?, family: [Size]) {
  require are_all_lot_counts(lot_counts, batch, lots, family)
  claim treats_twins_alike(lot_counts, batch.routes)

  prove every a: Machine, b: Machine {
    if is_visited(batch.routes, a) and saw_the_same(batch.routes, a, b) {
      lot_counts.get(a) == lot_counts.get(b)
    }
  } by {
    prove saw_of(batch, a) == saw_of(batch, b)
  }
}

proof fn twins_agree(batch: Batch, a: Machine, b: Machine) {
  require a < batch.machine_names.size, b < batch.machine_names.size
  claim saw_the_same(batch.routes, a, b) == every wafer in batch.wafers {
    wafer.visited.has(batch.machine_names[a]) == wafer.visited.has(batch.machine_names[b])
  }
}

proof fn row_is_right(
  batch: Batch,
  lots: [Lot]?,
  family: [Size],
  routes: [Size],
  lot_counts: [LotCounts],
  suspect: Suspect,
  row: Listed,
  exact_test: ExactTest,
) {
  require are_all_lot_counts(lot_counts, batch, lots, family)
  require are_routes_of(routes, batch, family), row.spells_out(suspect, batch.machine_names)
  require suspect.is_right_for(batch.routes, routes, lot_counts, exact_test)
  claim row.is_earned(batch.wafers, lots, family, exact_test)
  claim row.names_no_universal_machine(batch.wafers)
  claim row.keeps_twins_together(batch.wafers)

  names = batch.machine_names
  prove every at, name in row.names { are_counts_of(name, row.overlap, batch.wafers, family) } by {
    counts_agree(batch, family, routes, suspect.machines[at])
  }

  prove every at, name in row.names {
    are_lot_counts_of(name, row.lot_counts, batch.wafers, lots, family)
  } by {
    lot_counts_agree(lot_counts, batch, lots, family, suspect.machines[at])
  }

  prove every name in row.names {
    any wafer in batch.wafers { wafer.visited.has(name) }
  }

  prove every a in suspect.machines, b: Machine {
    if b < names.size {
      row.names.has(names[b]) == every wafer in batch.wafers {
        wafer.visited.has(names[a]) == wafer.visited.has(names[b])
      }
    }
  } by {
    twins_agree(batch, a, b)
  }

  prove every wafer in batch.wafers, name in wafer.visited {
    any b: Machine { b < names.size and names[b] == name }
  }
}

proof fn is_ranked(
  batch: Batch,
  lots: [Lot]?,
  family: [Size],
  routes: [Size],
  lot_counts: [LotCounts],
  ranking: [Suspect],
  exact_test: ExactTest,
  name: Text,
  overlap: Overlap,
  own_counts: LotCounts?,
) {
  require are_all_lot_counts(lot_counts, batch, lots, family)
  require are_routes_of(routes, batch, family),
    is_ranking(ranking, batch.routes, routes, lot_counts, exact_test)
  require are_counts_of(name, overlap, batch.wafers, family),
    earns_a_place(overlap, own_counts, exact_test)
  require overlap.second > 0, are_lot_counts_of(name, own_counts, batch.wafers, lots, family)
  claim any suspect in ranking {
    suspect.overlap == overlap
      and suspect.lot_counts == own_counts
      and any machine in suspect.machines {
        machine < batch.machine_names.size and batch.machine_names[machine] == name
      }
  }

  if batch.wafers.first_where(one => one.visited.has(name)) is some(wafer) {
    if batch.routes[wafer.route].machines.first_where(one => batch.machine_names[one] == name)
        is some(machine) {
      counts_agree(batch, family, routes, machine)
      lot_counts_agree(lot_counts, batch, lots, family, machine)
      prove is_visited(batch.routes, machine) and has_counts(overlap, batch.routes, routes, machine)
    }
  }
}

proof fn names_keep_the_ranking(
  batch: Batch,
  lots: [Lot]?,
  family: [Size],
  routes: [Size],
  lot_counts: [LotCounts],
  ranking: [Suspect],
  list: Shortlist,
  top: Int,
  exact_test: ExactTest,
) {
  require are_all_lot_counts(lot_counts, batch, lots, family)
  require are_routes_of(routes, batch, family),
    is_ranking(ranking, batch.routes, routes, lot_counts, exact_test)
  require list.is_head_of(ranking, batch.machine_names, top)
  claim list.is_right_for(batch.wafers, lots, family, top, exact_test)

  prove every at, row in list.rows {
    row.names_no_universal_machine(batch.wafers)
      and row.keeps_twins_together(batch.wafers)
      and row.is_earned(batch.wafers, lots, family, exact_test)
  } by {
    row_is_right(batch, lots, family, routes, lot_counts, ranking[at], row, exact_test)
  }

  prove every name: Text, overlap: Overlap, own_counts: LotCounts? {
    if overlap.second > 0
        and are_counts_of(name, overlap, batch.wafers, family)
        and are_lot_counts_of(name, own_counts, batch.wafers, lots, family)
        and earns_a_place(overlap, own_counts, exact_test) {
      (any row in list.rows { row.names.has(name) })
        or (list.rows.size == top and list.omitted_count > 0 and every row in list.rows {
          may_precede(
            row.ln_chance,
            ln_chance_of(overlap, own_counts, exact_test),
            lots is not none,
          )
        })
    }
  } by {
    is_ranked(
      batch, lots, family, routes, lot_counts, ranking, exact_test, name, overlap, own_counts,
    )
  }
}
