// Ranks the machines that are unusually common in a family's history.
import parallel
import ./histories { History, saw_the_same }
import ./overlap { ExactTest, Overlap }
import ./routes { Machine, Route }

// Machines are unusually common if luck would give them so many of a family at most this often.
const max_chance = 0.05

// Among many machines, some innocent ones look unusual. Strong evidence holds up even so.
pub type Evidence = strong | weak

pub data Suspect {
  machines: List<Machine>,
  overlap: Overlap,  // The first set is the family, and the second is the machines' visitors.
  ln_chance: F64,
  evidence: Evidence,
}

pub spec fn Suspect.names_no_universal_machine(self, routes: [Route]) -> Bool {
  every machine in @machines {
    any route in routes { not route.machines.has(machine) }
  }
}

pub spec fn Suspect.keeps_twins_together(self, routes: [Route]) -> Bool {
  every a: Machine, b: Machine {
    if saw_the_same(routes, a, b) { @machines.has(a) == @machines.has(b) }
  }
}

// Returns the suspects of each family, with the least likely to be innocent first. A family lists
// the route of each of its wafers, as an index into `routes`.
pub fn rank_suspects(
  routes: [Route],
  machine_count: Size,
  families: [List<Size>],
) -> List<List<Suspect>> {
  claim every ranking in result {
    every suspect in ranking {
      suspect.names_no_universal_machine(routes) and suspect.keeps_twins_together(routes)
    }
  }

  all_histories = histories.find_histories(routes, machine_count)
  wafer_count = routes.sum(route => route.wafer_count)
  exact_test = ExactTest(wafer_count)
  parallel.map(families, family => {
    visit_counts = count_visits(routes, machine_count, family)
    rank_for_family(routes, all_histories, wafer_count, family.size, visit_counts, exact_test)
  })
}

fn rank_for_family(
  routes: [Route],
  all_histories: [History],
  wafer_count: Size,
  family_size: Size,
  visit_counts: [Size],
  exact_test: ExactTest,
) -> List<Suspect> {
  proved require every history in all_histories { history.is_right_for(routes) }
  proved require wafer_count == routes.sum(route => route.wafer_count)
  claim every suspect in result {
    suspect.names_no_universal_machine(routes) and suspect.keeps_twins_together(routes)
  }

  var ranking = List<Suspect>()
  for history in all_histories {
    overlap = Overlap {
      total: wafer_count,
      first: family_size,
      second: history.wafer_count,
      shared: visit_counts[history.machines[0]],
    }

    if judge(history, overlap, all_histories.size, exact_test) is some(suspect) {
      prove suspect.names_no_universal_machine(routes)
      ranking.push(suspect)
    }
  }

  ranking.sort_by(suspect => suspect.ln_chance)
  ranking
}

// Returns how many of the family's wafers each machine saw.
fn count_visits(routes: [Route], machine_count: Size, family: [Size]) -> List<Size> {
  var counts = List<Size>.filled(machine_count, 0)
  for lot in family.chunks_by(route => route) {
    for machine in routes[lot[0]].machines { counts[machine] += lot.size }
  }

  counts
}

fn judge(
  history: History,
  overlap: Overlap,
  history_count: Size,
  exact_test: ExactTest,
) -> Suspect? {
  claim if result is some(suspect) {
    suspect.machines == history.machines and overlap.second < overlap.total
  }

  // A machine that saw every wafer is expected to have seen the whole family.
  if overlap.second >= overlap.total or not overlap.is_above_expected() { return none }

  ln_chance = exact_test.ln_chance(overlap)
  if ln_chance > max_chance.ln() { return none }
  evidence: Evidence = if ln_chance <= (max_chance / F64(history_count)).ln() {
    :strong
  } else {
    :weak
  }

  Suspect { machines: history.machines, overlap, ln_chance, evidence }
}
