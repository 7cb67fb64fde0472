// Plants scars on noisy wafers, and checks that each scar's family is just the wafers that have it.
import math { tau }
import random
import /src/families { find_families }
import /src/matching { Matcher }
import /src/parser { Parser }
import /src/wafer { Die, Grid, Wafer }

type Scar = edge_loss | edge_ring | inner_ring | spot | small_spot | disc | curve | loose_line

// How often a die fails because of the scar, on a wafer with a radius of 1.
fn Scar.rate(self, x: F64, y: F64, angle: F64) -> F64 {
  radius = x.hypot(y)
  (along, across) = (x * angle.cos() + y * angle.sin(), y * angle.cos() - x * angle.sin())
  is_covered = match self {
    :edge_loss => return 0.9 * ((radius - 1.0) / 0.09).exp()
    :edge_ring => radius > 0.91
    :inner_ring => 0.36 < radius < 0.5
    :spot => radius < 0.25
    :small_spot => radius < 0.17
    :disc => radius < 0.65
    :curve => 1.5 < (x - 1.0).hypot(y - 0.9) < 1.62
    :loose_line => -0.5 < along < 0.85 and 0.22 < across < 0.37
  }

  if is_covered { 0.85 } else { 0.0 }
}

data Case {
  kinds: List<(Size, List<Scar>)>,  // So many wafers have just these scars.
  rotations: List<Size> = [1, 24],
}

const cases: List<Case> = [
  // A scar on top of a commoner one.
  Case { kinds: [(180, [:edge_loss]), (20, [:edge_loss, :inner_ring])] },
  Case { kinds: [(60, [:edge_loss]), (140, [:edge_loss, :inner_ring])] },
  Case { kinds: [(100, []), (70, [:edge_loss]), (30, [:edge_loss, :disc])] },
  in_quarters(:edge_ring, :small_spot),

  // Two scars that often meet.
  in_quarters(:edge_ring, :spot),
  in_quarters(:edge_ring, :curve),
  in_quarters(:inner_ring, :curve),
  Case { kinds: [(30, [:edge_ring]), (30, [:spot]), (140, [:edge_ring, :spot])] },

  // Three, in every combination.
  Case {
    kinds: [List<Scar>(), [:edge_ring], [:spot], [:edge_ring, :spot]].flat_map(
      scars => [(Size(25), scars), (Size(25), scars + [:curve])].list()
    ),
  },

  // Two scars that are alike, by themselves or on top of a commoner one.
  Case { kinds: [(160, []), (20, [:curve]), (20, [:loose_line])], rotations: [72] },
  Case { kinds: [(60, []), (30, [:curve]), (8, [:loose_line])], rotations: [72] },
  Case { kinds: [(60, []), (8, [:curve]), (30, [:loose_line])], rotations: [72] },
  Case {
    kinds: [(160, [:edge_ring]), (20, [:edge_ring, :curve]), (20, [:edge_ring, :loose_line])],
    rotations: [72],
  },

  // One scar stays one family, though the turns that are tried fit it only roughly.
  Case { kinds: [(100, []), (100, [:loose_line])], rotations: [24, 36] },

  // A scar that's only a part of a larger one isn't on that one's wafers.
  Case { kinds: [(100, []), (75, [:disc]), (25, [:small_spot])] },
]

fn in_quarters(one: Scar, other: Scar) -> Case {
  Case { kinds: [(50, []), (50, [one]), (50, [other]), (50, [one, other])] }
}

// Returns what's wrong with the families. Noise may misplace one wafer in fifty.
fn Case.mistake(self, across: Size, rotation_count: Size, seed: Int) -> Text? {
  grid = Grid { width: across, height: across }
  var planted = @kinds.flat_map(((count, scars)) => List.filled(count, scars))
  var rng = random.new(seed), parser = Parser()
  rng.shuffle(edit planted)
  for at, scars in planted {
    wafer = Wafer { name: at.zero_pad(4), machines: ["M"], dies: draw_map(edit rng, grid, scars) }
    _ = parser.add_lines(wafer.to_text(grid))
  }

  parser.end_file()
  batch = parser.finish() else return "there are no wafers"

  // Among so many batches, a few wafers do match by luck.
  families = find_families(batch, Matcher(batch, rotation_count, 0.3), 4)
  scars = Scar.all.filter(scar => planted.any(own => own.has(scar)))
  if families.size != scars.size { return "there are {families.size} families" }

  for scar in scars {
    count = planted.count(own => own.has(scar))
    is_found = families.any(family => {
      right_count = family.members.count(member => planted[member.wafer].has(scar))
      50 * (count + family.members.size - 2 * right_count) <= count
    })

    if not is_found { return "no family is that of {scar.name}" }
  }

  none
}

fn draw_map(edit rng: random.Rng, grid: Grid, scars: [Scar]) -> List<Die> {
  (background_rate, angle) = (0.005 + 0.03 * rng.float(), tau * rng.float())
  List.filled_by(grid.size(), position => {
    if grid.radius(position) > 1.0 or rng.chance(0.005) { return Die.untested }
    (x, y) = grid.point(position)
    has_failed =
      rng.chance(background_rate) or scars.any(scar => rng.chance(scar.rate(x, y, angle)))
    if has_failed { Die.failed } else { Die.passed }
  })
}

fn main() -> u8 {
  var exit_code: u8 = 0
  for case in cases {
    for across in [30, 51] {
      for rotation_count in case.rotations {
        for seed in 1..=4 {
          mistake = case.mistake(across, rotation_count, seed) else continue
          Console.print(
            "{case.kinds}, {across} across, {rotation_count} turns, seed {seed}: {mistake}"
          )
          exit_code = 1
        }
      }
    }
  }

  exit_code
}
