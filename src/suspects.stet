// Ranks the machines that are unusually common in a family's history.
import ./histories { History, visitors_of }
import ./overlap { ExactTest, Overlap }
import ./wafer { Wafer }

// Machines are unusually common if luck would give them so many of a family at most this often.
const max_chance = 0.05

// Among many machines, some innocent ones look unusual. Strong evidence holds up even so.
pub type Evidence = strong | weak

pub data Suspect {
  machines: List<Text>,
  overlap: Overlap,  // The first set is the family, and the second is the machines' visitors.
  ln_chance: F64,
  evidence: Evidence,
}

pub spec fn Suspect.names_no_universal_machine(self, wafers: [Wafer]) -> Bool {
  every machine in @machines {
    any wafer in wafers { not wafer.machines.has(machine) }
  }
}

pub spec fn Suspect.keeps_twins_together(self, wafers: [Wafer]) -> Bool {
  every a: Text, b: Text {
    if saw_the_same(wafers, a, b) { @machines.has(a) == @machines.has(b) }
  }
}

pub spec fn saw_the_same(wafers: [Wafer], a: Text, b: Text) -> Bool {
  every wafer in wafers { wafer.machines.has(a) == wafer.machines.has(b) }
}

// Returns the suspects of each family, with the least likely to be innocent first. A family is a
// list of different indexes into `wafers`.
pub fn rank_suspects(wafers: [Wafer], families: [List<Size>]) -> List<List<Suspect>> {
  claim every ranking in result {
    every suspect in ranking {
      suspect.names_no_universal_machine(wafers) and suspect.keeps_twins_together(wafers)
    }
  }

  all_histories = histories.find_histories(wafers)
  exact_test = ExactTest(wafers.size)
  var rankings = List<List<Suspect>>()
  for family in families {
    var ranking = List<Suspect>()
    for history in all_histories {
      if judge(history, family, wafers, all_histories.size, exact_test) is some(suspect) {
        ranking.push(suspect)
      }
    }

    ranking.sort_by(suspect => suspect.ln_chance)
    rankings.push(ranking)
  }

  rankings
}

fn judge(
  history: History,
  family: [Size],
  wafers: [Wafer],
  history_count: Size,
  exact_test: ExactTest,
) -> Suspect? {
  proved require history.is_right_for(wafers)
  claim if result is some(suspect) { suspect.names_no_universal_machine(wafers) }
  claim if result is some(suspect) { suspect.keeps_twins_together(wafers) }

  overlap = Overlap {
    total: wafers.size,
    first: family.size,
    second: history.visitors.size,
    shared: family.count(wafer => history.saw(wafer)),
  }

  // A machine that saw every wafer is expected to have seen the whole family, so it stops here.
  if not overlap.is_above_expected() { return none }
  prove history.visitors.size < wafers.size

  ln_chance = exact_test.ln_chance(overlap)
  if ln_chance > max_chance.ln() { return none }
  evidence: Evidence = if ln_chance <= (max_chance / F64(history_count)).ln() {
    :strong
  } else {
    :weak
  }

  prove every machine in history.machines {
    any wafer in wafers { not wafer.machines.has(machine) }
  } by {
    universal_sees_all(wafers, machine)
  }

  prove every a: Text, b: Text {
    if saw_the_same(wafers, a, b) { visitors_of(wafers, a) == visitors_of(wafers, b) }
  } by {
    twins_have_equal_visitors(wafers, a, b)
  }

  Suspect { machines: history.machines, overlap, ln_chance, evidence }
}

proof fn universal_sees_all(wafers: [Wafer], machine: Text) {
  claim if every wafer in wafers { wafer.machines.has(machine) } {
    visitors_of(wafers, machine).size == wafers.size
  }

  if wafers.size > 0 { universal_sees_all(wafers[..wafers.size - 1], machine) }
}

proof fn twins_have_equal_visitors(wafers: [Wafer], a: Text, b: Text) {
  claim if saw_the_same(wafers, a, b) { visitors_of(wafers, a) == visitors_of(wafers, b) }

  if wafers.size > 0 { twins_have_equal_visitors(wafers[..wafers.size - 1], a, b) }
}
