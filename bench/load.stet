// Prints the wafers that README.md times `find` on: `load 50000 > wafers.txt`.
// With `load 50000 90`, 90% of them also have an edge ring, which hides the other scars.
// With `load 50000 0 lots`, each names its lot, and a tenth of the steps split lots among chambers.
import io
import math { tau }
import random

const side = 51
const lot_size = 25
const step_count = 200
const machines_per_step = 4
const chambers = ["A", "B", "C", "D"]
const steps_per_split = 10

// A quarter of the wafers visit a scar's machine, so about a third get one or more of the five.
const scarred_wafer_rate = 0.31

table Scar      | step: Int {
  edge_ring     | 20
  inner_ring    | 60
  center_spot   | 100
  fixed_scratch | 140
  loose_scratch | 180
}

fn Scar.covers(self, x: F64, y: F64, angle: F64) -> Bool {
  match self {
    :edge_ring => x.hypot(y) > 0.91
    :inner_ring => 0.36 < x.hypot(y) < 0.5
    :center_spot => x.hypot(y) < 0.25
    :fixed_scratch => 1.5 < (x - 1.0).hypot(y - 0.9) < 1.62
    :loose_scratch => {
      along = x * angle.cos() + y * angle.sin()
      across = y * angle.cos() - x * angle.sin()
      -0.5 < along < 0.85 and 0.22 < across < 0.37
    }
  }
}

fn map_text(edit rng: random.Rng, scars: [Scar]) -> Text {
  background_rate = 0.01 + 0.07 * rng.float()
  angle = tau * rng.float()
  var text = ""
  for row in 0..side {
    for column in 0..side {
      (x, y) = (F64(2 * column + 1) / F64(side) - 1.0, F64(2 * row + 1) / F64(side) - 1.0)
      rate = if scars.any(scar => scar.covers(x, y, angle)) { 0.85 } else { background_rate }
      is_untested = x * x + y * y > 1.0 or rng.chance(0.005)
      text.push(if is_untested { '-' } else if rng.chance(rate) { 'X' } else { '.' })
    }

    text.push('\n')
  }

  text
}

fn chambers_of(edit rng: random.Rng, route: [Int]) -> List<Text> {
  List.filled_by(step_count / steps_per_split, split => {
    step = split * steps_per_split
    "S{step.zero_pad(3)}-M{route[step] + 1}.{chambers[rng.below(chambers.size)]}"
  })
}

fn main() {
  count = Env.args().first()?.to_int() else 50_000
  ringed_percent = Env.args().get(1)?.to_int() else 0
  has_lots = Env.args().get(2) is some(word) and word == "lots"
  var rng = random.new(1)
  io.with_stdout(write => {
    for lot in 0..count.ceil_div(lot_size) {
      route = List.filled_by(step_count, _ => rng.below(machines_per_step))
      names = List.filled_by(step_count, step => "S{step.zero_pad(3)}-M{route[step] + 1}").join(" ")
      for slot in 0..min(lot_size, count - lot * lot_size) {
        var scars =
          Scar.all.filter(scar => route[scar.step] == 0 and rng.chance(scarred_wafer_rate))
        if (lot * lot_size + slot) % 100 < ringed_percent { scars.push(:edge_ring) }
        write("wafer L{lot.zero_pad(4)}-{(slot + 1).zero_pad(2)}\nmachines {names}\n")
        if has_lots {
          visited = chambers_of(edit rng, route)
          write("lot L{lot.zero_pad(4)}\nmachines {visited.join(" ")}\n")

          // One chamber leaves the center spot on all its wafers, and nothing else does.
          scars.retain(scar => scar is not :center_spot)
          if visited.has("S{Scar.center_spot.step}-M1.A") { scars.push(:center_spot) }
        }

        write(map_text(edit rng, scars))
      }
    }
  })
}
