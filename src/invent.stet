// An invented plant, in which four machines leave scars on some of the wafers that visit them.
import math { tau }
import random
import ./wafer { Die, Grid, Wafer }

// A wafer visits one machine at each step.
table Step | prefix: Str | machine_count: Int {
  clean    | "CLEAN"     | 1
  deposit  | "CVD"       | 4
  expose   | "LITHO"     | 3
  etch     | "ETCH"      | 4
  implant  | "IMP"       | 2
  polish   | "CMP"       | 4
  sort     | "ROBOT"     | 5
}

table Scar       | culprit: Str {
  edge_ring      | "ETCH-3"
  inner_ring     | "CVD-1"
  curved_scratch | "CMP-2"
  loose_scratch  | "ROBOT-4"  // This one lies at a different angle on each wafer.
}

const scarred_wafer_rate = 0.35
const scarred_die_failure_rate = 0.85
const untested_rate = 0.005

pub type LotSize = Int where it >= 1

// The same seed and index always give the same wafer.
pub fn invent_wafer(grid: Grid, seed: Int, index: Size, lot_size: LotSize? = none) -> Wafer {
  var rng = random.stream(seed, index)
  var machines = invent_route(edit rng)
  if lot_size is some(size) {
    // A lot follows its first wafer, as far as the robot.
    var first_rng = random.stream(seed, index - index % size)
    for at, machine in invent_route(edit first_rng) {
      if not machine.starts_with(Step.sort.prefix) { machines[at] = machine }
    }
  }

  scars = Scar.all.filter(scar => machines.has(scar.culprit) and rng.chance(scarred_wafer_rate))
  background_rate = 0.005 + 0.03 * rng.float()
  angle = tau * rng.float()

  dies = List.filled_by(grid.size(), position => {
    if grid.radius(position) > 1.0 or rng.chance(untested_rate) { return Die.untested }
    (x, y) = grid.point(position)
    is_scarred = scars.any(scar => scar.covers(x, y, angle))
    failure_rate = if is_scarred { scarred_die_failure_rate } else { background_rate }
    if rng.chance(failure_rate) { Die.failed } else { Die.passed }
  })

  lot = lot_size.map(size => "L{(index / size + 1).zero_pad(4)}")
  Wafer { name: "W{(index + 1).zero_pad(4)}", lot, machines, dies }
}

fn invent_route(edit rng: random.Rng) -> List<Text> {
  var machines = List<Text>()
  for step in Step.all {
    number = 1 + rng.below(step.machine_count)
    machines.push("{step.prefix}-{number}")

    // Each polisher feeds its own scrubber, so the two see the same wafers.
    if step is :polish { machines.push("SCRUB-{number}") }
  }

  machines
}

fn Scar.covers(self, x: F64, y: F64, angle: F64) -> Bool {
  match self {
    :edge_ring => x.hypot(y) > 0.91
    :inner_ring => 0.36 < x.hypot(y) < 0.5
    :curved_scratch => 1.5 < (x - 1.0).hypot(y - 0.9) < 1.62
    :loose_scratch => {
      along = x * angle.cos() + y * angle.sin()
      across = y * angle.cos() - x * angle.sin()
      -0.5 < along < 0.85 and 0.22 < across < 0.37
    }
  }
}
