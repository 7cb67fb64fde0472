// Ranks the machines that are unusually common in a family's history.
import ./histories { History, add_wafers, is_visited, saw_the_same, visitor_count }
import ./lot_counts { LotCounts }
import ./overlap { ExactTest, Overlap, ln_limit, rounding }
import ./routes { Machine, Route, is_route }

// Machines are unusually common if luck would give them so many of a family at most this often.
const max_chance = 0.05

// Among many machines, some innocent ones look unusual. Strong evidence holds up even so.
pub type Evidence = strong | weak

pub data Suspect {
  machines: List<Machine>,
  overlap: Overlap,  // The first set is the family, and the second is the machines' visitors.
  lot_counts: LotCounts?,
  ln_chance: F64,
  evidence: Evidence,
}

// A machine's counts, route by route. A family lists the route of each of its wafers.
pub spec fn has_counts(
  overlap: Overlap,
  routes: [Route],
  family: [Size],
  machine: Machine,
) -> Bool {
  overlap.total == routes.sum(route => route.wafer_count)
    and overlap.first == family.size
    and overlap.second == visitor_count(routes, machine)
    and overlap.shared == member_count(routes, family, machine)
}

pub spec fn member_count(routes: [Route], family: [Size], machine: Machine) -> Int {
  family.count(route => route < routes.size and routes[route].machines.has(machine))
}

// With lots, a machine's chance is the smaller of those across and within them.
pub fn ln_chance_of(overlap: Overlap, lot_counts: LotCounts?, exact_test: ExactTest) -> F64 {
  counts = lot_counts else return exact_test.ln_any_chance(overlap)
  across = counts.ln_across(exact_test)
  within = counts.ln_within(overlap.shared, exact_test) else return across
  min(across, within)
}

// What it takes to be a suspect, allowing for rounding. `exact_test` is for all the wafers.
pub spec fn earns_a_place(overlap: Overlap, lot_counts: LotCounts?, exact_test: ExactTest) -> Bool {
  overlap.second < overlap.total
    and (lot_counts is not none or overlap.shared * overlap.total > overlap.first * overlap.second)
    and ln_chance_of(overlap, lot_counts, exact_test) <= 0.05.ln() + 1e-7
}

pub spec fn Suspect.is_right_for(
  self,
  routes: [Route],
  family: [Size],
  lot_counts: [LotCounts]?,
  exact_test: ExactTest,
) -> Bool {
  earns_a_place(@overlap, @lot_counts, exact_test)
    and identical(@ln_chance, ln_chance_of(@overlap, @lot_counts, exact_test))
    and @machines.size > 0
    and every a in @machines {
      is_visited(routes, a)
        and has_counts(@overlap, routes, family, a)
        and @lot_counts == lot_counts?.get(a)
        and every b: Machine { @machines.has(b) == saw_the_same(routes, a, b) }
    }
}

pub spec fn repeats_no_machine(ranking: [Suspect]) -> Bool {
  every a in 0..ranking.size, b in 0..ranking.size, machine in ranking[a].machines {
    if ranking[b].machines.has(machine) { a == b }
  }
}

// With lots, chances that differ only by rounding are tied, and may come in either order.
pub spec fn may_precede(ln_chance: F64, other: F64, has_lots: Bool) -> Bool {
  if has_lots { ln_chance <= other + 1e-7 } else { ln_chance <= other }
}

// It has just the machines that earn a place, with the least likely to be innocent first.
pub spec fn is_ranking(
  ranking: [Suspect],
  routes: [Route],
  family: [Size],
  lot_counts: [LotCounts]?,
  exact_test: ExactTest,
) -> Bool {
  (every suspect in ranking { suspect.is_right_for(routes, family, lot_counts, exact_test) })
    and repeats_no_machine(ranking)
    and (every machine: Machine, overlap: Overlap {
      if is_visited(routes, machine)
          and has_counts(overlap, routes, family, machine)
          and earns_a_place(overlap, lot_counts?.get(machine), exact_test) {
        any suspect in ranking { suspect.machines.has(machine) }
      }
    })
    and every later in 0..ranking.size, earlier in 0..later {
      may_precede(ranking[earlier].ln_chance, ranking[later].ln_chance, lot_counts is not none)
    }
}

pub spec fn treats_twins_alike(lot_counts: [LotCounts]?, routes: [Route]) -> Bool {
  every a: Machine, b: Machine {
    if is_visited(routes, a) and saw_the_same(routes, a, b) {
      lot_counts?.get(a) == lot_counts?.get(b)
    }
  }
}

// Returns a family's suspects. The family lists the route of each of its wafers, as an index into
// `routes`. `lot_counts` has each machine's, if the batch has lots. The last ties
// stay in the order of the histories, which is that of their names.
pub fn rank_suspects(
  routes: [Route],
  machine_count: Size,
  all_histories: [History],
  family: [Size],
  lot_counts: [LotCounts]?,
  exact_test: ExactTest,
) -> List<Suspect> {
  proved require every route in routes { is_route(route.machines, machine_count) }
  proved require every history in all_histories { history.is_right_for(routes) }
  proved require every machine: Machine {
    if is_visited(routes, machine) {
      any history in all_histories { history.machines.has(machine) }
    }
  }

  proved require every a in 0..all_histories.size, b in 0..all_histories.size, machine in all_histories[a].machines {
    if all_histories[b].machines.has(machine) { a == b }
  }

  proved require treats_twins_alike(lot_counts, routes)
  claim is_ranking(result, routes, family, lot_counts, exact_test)

  overlaps = count_overlaps(routes, machine_count, all_histories, family)
  try_count = count_tries(all_histories, lot_counts)

  var ranking = List<Suspect>()
  for done, history in all_histories {
    invariant every suspect in ranking {
      suspect.is_right_for(routes, family, lot_counts, exact_test)
    }

    invariant every suspect in ranking {
      any earlier in all_histories[..done] { suspect.machines == earlier.machines }
    }

    invariant every earlier in all_histories[..done], overlap: Overlap {
      if has_counts(overlap, routes, family, earlier.machines[0])
          and earns_a_place(overlap, lot_counts?.get(earlier.machines[0]), exact_test) {
        any suspect in ranking { suspect.machines == earlier.machines }
      }
    }

    overlap = overlaps[done]
    own_counts = lot_counts?.get(history.machines[0])
    if judge(history, overlap, own_counts, try_count, exact_test) is some(suspect) {
      ranking.push(suspect)
    }
  }

  prove every machine: Machine, overlap: Overlap {
    if is_visited(routes, machine)
        and has_counts(overlap, routes, family, machine)
        and earns_a_place(overlap, lot_counts?.get(machine), exact_test) {
      any suspect in ranking { suspect.machines.has(machine) }
    }
  }

  if lot_counts is none {
    ranking.sort_by(suspect => suspect.ln_chance)
  } else {
    sort_with_ties(edit ranking)
  }

  ranking
}

// A history that splits a lot has two chances to look unusual.
pub fn count_tries(histories: [History], lot_counts: [LotCounts]?) -> Size {
  histories.size
    + histories.count(history => lot_counts?.get(history.machines[0])?.draws is not none)
}

pub fn is_strong(ln_chance: F64, try_count: Size) -> Bool {
  ln_chance <= ln_limit(max_chance / F64(try_count))
}

// Different counts can give one chance, whose logarithms then round differently. So a suspect's
// place goes by how many others have a clearly lower chance.
fn sort_with_ties(edit ranking: [Suspect]) {
  proved require every suspect in ranking { not suspect.ln_chance.is_nan() }
  claim is_permutation(ranking, old ranking)
  claim every later in 0..ranking.size, earlier in 0..later {
    may_precede(ranking[earlier].ln_chance, ranking[later].ln_chance, true)
  }

  chances = ranking.map(suspect => suspect.ln_chance).sorted()
  prove every chance in chances { not chance.is_nan() }
  prove every later in 0..chances.size, earlier in 0..=later { chances[earlier] <= chances[later] }
  ranking.sort_by(suspect => {
    (count_lower(chances, suspect.ln_chance), -suspect.overlap.shared, suspect.overlap.second)
  })

  prove every suspect in ranking {
    any chance in chances { identical(chance, suspect.ln_chance) }
  }

  prove every later in 0..ranking.size, earlier in 0..later {
    count_lower(chances, ranking[earlier].ln_chance)
      <= count_lower(chances, ranking[later].ln_chance)
  }

  prove every a in chances, b in chances {
    if a + rounding < b { count_lower(chances, a) < count_lower(chances, b) }
  }
}

// `chances` is sorted.
fn count_lower(chances: [F64], ln_chance: F64) -> Size {
  claim result <= chances.size
  claim if every later in 0..chances.size, earlier in 0..=later {
    chances[earlier] <= chances[later]
  } {
    every at, other in chances { (at < result) == (other + rounding < ln_chance) }
  }

  chances.partition_point(other => other + rounding < ln_chance)
}

// Returns each history's counts. The family lists the route of each of its wafers.
pub fn count_overlaps(
  routes: [Route],
  machine_count: Size,
  histories: [History],
  family: [Size],
) -> List<Overlap> {
  proved require every route in routes { is_route(route.machines, machine_count) }
  proved require every history in histories { history.is_right_for(routes) }
  claim result.size == histories.size
  claim every at, history in histories, machine in history.machines {
    has_counts(result[at], routes, family, machine)
  }

  wafer_count = routes.sum(route => route.wafer_count)
  visit_counts = count_visits(routes, machine_count, family)
  histories.map(history => Overlap {
    total: wafer_count,
    first: family.size,
    second: history.wafer_count,
    shared: visit_counts[history.machines[0]],
  })
}

// Returns how many of the family's wafers each machine saw.
fn count_visits(routes: [Route], machine_count: Size, family: [Size]) -> List<Size> {
  proved require every route in routes { is_route(route.machines, machine_count) }
  claim result.size == machine_count
  claim every machine: Machine {
    if machine < machine_count { result[machine] == member_count(routes, family, machine) }
  }

  var counts = List<Size>.filled(machine_count, 0)

  // Neighbors in a family often took one route, so each such run is added at once.
  runs = family.chunks_by(route => route)
  for done, run in runs {
    invariant every machine: Machine {
      if machine < machine_count {
        counts[machine] == member_count(routes, runs[..done].flat_map(one => one), machine)
      }
    }

    add_wafers(edit counts, routes[run[0]].machines, run.size)
    prove every machine: Machine {
      member_count(routes, run, machine)
        == if routes[run[0]].machines.has(machine) { run.size } else { 0 }
    }
  }

  counts
}

fn judge(
  history: History,
  overlap: Overlap,
  lot_counts: LotCounts?,
  try_count: Size,
  exact_test: ExactTest,
) -> Suspect? {
  claim (result is not none) == earns_a_place(overlap, lot_counts, exact_test)
  claim if result is some(suspect) {
    suspect.machines == history.machines
      and suspect.overlap == overlap
      and suspect.lot_counts == lot_counts
      and identical(suspect.ln_chance, ln_chance_of(overlap, lot_counts, exact_test))
  }

  // A machine that saw every wafer is expected to have seen the whole family.
  if overlap.second >= overlap.total { return none }

  // With lots, a machine can stand out even if it saw little of the family as a whole.
  if lot_counts is none and not overlap.is_above_expected() { return none }

  ln_chance = ln_chance_of(overlap, lot_counts, exact_test)
  if not (ln_chance <= ln_limit(max_chance)) { return none }
  evidence: Evidence = if is_strong(ln_chance, try_count) { :strong } else { :weak }
  Suspect { machines: history.machines, overlap, lot_counts, ln_chance, evidence }
}
