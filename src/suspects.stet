// Ranks the machines that are unusually common in a family's history.
import parallel
import ./histories { History, add_wafers, is_visited, saw_the_same, visitor_count }
import ./overlap { ExactTest, Overlap, ln_limit }
import ./routes { Machine, Route, is_route }

// Machines are unusually common if luck would give them so many of a family at most this often.
const max_chance = 0.05

// Among many machines, some innocent ones look unusual. Strong evidence holds up even so.
pub type Evidence = strong | weak

pub data Suspect {
  machines: List<Machine>,
  overlap: Overlap,  // The first set is the family, and the second is the machines' visitors.
  ln_chance: F64,
  evidence: Evidence,
}

// A machine's counts, route by route. A family lists the route of each of its wafers.
pub spec fn has_counts(
  overlap: Overlap,
  routes: [Route],
  family: [Size],
  machine: Machine,
) -> Bool {
  overlap.total == routes.sum(route => route.wafer_count)
    and overlap.first == family.size
    and overlap.second == visitor_count(routes, machine)
    and overlap.shared == member_count(routes, family, machine)
}

pub spec fn member_count(routes: [Route], family: [Size], machine: Machine) -> Int {
  family.count(route => route < routes.size and routes[route].machines.has(machine))
}

// What it takes to be a suspect, allowing for rounding. `exact_test` is for all the wafers.
pub spec fn earns_a_place(overlap: Overlap, exact_test: ExactTest) -> Bool {
  overlap.second < overlap.total
    and overlap.shared * overlap.total > overlap.first * overlap.second
    and exact_test.ln_chance(overlap) <= 0.05.ln() + 1e-7
}

pub spec fn Suspect.is_right_for(
  self,
  routes: [Route],
  family: [Size],
  exact_test: ExactTest,
) -> Bool {
  earns_a_place(@overlap, exact_test)
    and identical(@ln_chance, exact_test.ln_chance(@overlap))
    and @machines.size > 0
    and every a in @machines {
      is_visited(routes, a)
        and has_counts(@overlap, routes, family, a)
        and every b: Machine { @machines.has(b) == saw_the_same(routes, a, b) }
    }
}

pub spec fn repeats_no_machine(ranking: [Suspect]) -> Bool {
  every a in 0..ranking.size, b in 0..ranking.size, machine in ranking[a].machines {
    if ranking[b].machines.has(machine) { a == b }
  }
}

// It has just the machines that earn a place, with the least likely to be innocent first.
pub spec fn is_ranking(
  ranking: [Suspect],
  routes: [Route],
  family: [Size],
  exact_test: ExactTest,
) -> Bool {
  (every suspect in ranking { suspect.is_right_for(routes, family, exact_test) })
    and repeats_no_machine(ranking)
    and (every machine: Machine, overlap: Overlap {
      if is_visited(routes, machine)
          and has_counts(overlap, routes, family, machine)
          and earns_a_place(overlap, exact_test) {
        any suspect in ranking { suspect.machines.has(machine) }
      }
    })
    and every later in 0..ranking.size, earlier in 0..later {
      ranking[earlier].ln_chance <= ranking[later].ln_chance
    }
}

// Returns the suspects of each family, with ties in the order of their names. A family lists the
// route of each of its wafers, as an index into `routes`.
pub fn rank_suspects(
  routes: [Route],
  machine_names: [Text],
  families: [List<Size>],
  exact_test: ExactTest,
) -> List<List<Suspect>> {
  proved require every route in routes { is_route(route.machines, machine_names.size) }
  claim result.size == families.size
  claim every at, ranking in result { is_ranking(ranking, routes, families[at], exact_test) }

  all_histories = histories.find_histories(routes, machine_names)
  parallel.map(
    families,
    family => rank_for_family(routes, machine_names.size, all_histories, family, exact_test),
  )
}

fn rank_for_family(
  routes: [Route],
  machine_count: Size,
  all_histories: [History],
  family: [Size],
  exact_test: ExactTest,
) -> List<Suspect> {
  proved require every route in routes { is_route(route.machines, machine_count) }
  proved require every history in all_histories { history.is_right_for(routes) }
  proved require every machine: Machine {
    if is_visited(routes, machine) {
      any history in all_histories { history.machines.has(machine) }
    }
  }

  proved require every a in 0..all_histories.size, b in 0..all_histories.size, machine in all_histories[a].machines {
    if all_histories[b].machines.has(machine) { a == b }
  }

  claim is_ranking(result, routes, family, exact_test)

  wafer_count = routes.sum(route => route.wafer_count)
  visit_counts = count_visits(routes, machine_count, family)
  var ranking = List<Suspect>()
  for done, history in all_histories {
    invariant every suspect in ranking { suspect.is_right_for(routes, family, exact_test) }
    invariant repeats_no_machine(ranking)
    invariant every suspect in ranking {
      any earlier in all_histories[..done] { suspect.machines == earlier.machines }
    }

    invariant every earlier in all_histories[..done], overlap: Overlap {
      if has_counts(overlap, routes, family, earlier.machines[0])
          and earns_a_place(overlap, exact_test) {
        any suspect in ranking { suspect.machines == earlier.machines }
      }
    }

    overlap = Overlap {
      total: wafer_count,
      first: family.size,
      second: history.wafer_count,
      shared: visit_counts[history.machines[0]],
    }

    prove every machine in history.machines { has_counts(overlap, routes, family, machine) }
    if judge(history, overlap, all_histories.size, exact_test) is some(suspect) {
      ranking.push(suspect)
    }
  }

  ranking.sort_by(suspect => suspect.ln_chance)
  ranking
}

// Returns how many of the family's wafers each machine saw.
fn count_visits(routes: [Route], machine_count: Size, family: [Size]) -> List<Size> {
  proved require every route in routes { is_route(route.machines, machine_count) }
  claim result.size == machine_count
  claim every machine: Machine {
    if machine < machine_count { result[machine] == member_count(routes, family, machine) }
  }

  var counts = List<Size>.filled(machine_count, 0)
  lots = family.chunks_by(route => route)
  for done, lot in lots {
    invariant every machine: Machine {
      if machine < machine_count {
        counts[machine] == member_count(routes, lots[..done].flat_map(one => one), machine)
      }
    }

    add_wafers(edit counts, routes[lot[0]].machines, lot.size)
    prove every machine: Machine {
      member_count(routes, lot, machine)
        == if routes[lot[0]].machines.has(machine) { lot.size } else { 0 }
    }
  }

  counts
}

fn judge(
  history: History,
  overlap: Overlap,
  history_count: Size,
  exact_test: ExactTest,
) -> Suspect? {
  claim (result is not none) == earns_a_place(overlap, exact_test)
  claim if result is some(suspect) {
    suspect.machines == history.machines
      and suspect.overlap == overlap
      and identical(suspect.ln_chance, exact_test.ln_chance(overlap))
  }

  // A machine that saw every wafer is expected to have seen the whole family.
  if overlap.second >= overlap.total or not overlap.is_above_expected() { return none }

  ln_chance = exact_test.ln_chance(overlap)
  if not (ln_chance <= ln_limit(max_chance)) { return none }
  evidence: Evidence = if ln_chance <= ln_limit(max_chance / F64(history_count)) {
    :strong
  } else {
    :weak
  }

  Suspect { machines: history.machines, overlap, ln_chance, evidence }
}
