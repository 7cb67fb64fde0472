// Compares the tuned search with the plain one on large batches, on this processor's own vector
// instructions and cores. It doesn't depend on how the report is worded.
import random
import /src/all_pairs { estimate_typicality }
import /src/families { find_families }
import /src/invent { invent_wafer }
import /src/matching { Matcher }
import /src/parser { Parser }
import /src/scores { tolerance }
import /src/wafer { Die, Grid, Wafer }
import ./plain { PlainStudy }

data Case {
  wafers: Size,
  across: Size,
  extra_rows: Size = 0,
  untested_rate: F64 = 0.0,   // The most that a wafer may lose, on top of what's invented.
  ringed_rate: F64 = 0.0,     // How many wafers get an edge ring, on top of what's invented.
  is_retested: Bool = false,  // Whether each map comes twice, before any dies are lost.
  margin: Size = 0,           // How many untested rows are above each map.
  seed: Int = 1,
  rotations: Size = 1,
  min_score: F64 = 0.3,
  min_size: Size = 3,
}

const cases: List<Case> = [
  Case { wafers: 3000, across: 33 },
  Case { wafers: 6000, across: 19 },
  Case { wafers: 1600, across: 21, rotations: 24 },
  Case { wafers: 1600, across: 33, rotations: 7, min_score: 0.1, min_size: 2 },

  // Small maps often tie.
  Case { wafers: 1500, across: 11, seed: 2, min_size: 2 },
  Case { wafers: 1500, across: 11, seed: 2, rotations: 12 },

  // Holes and an oblong grid's fringe are what the screen has to allow for.
  Case { wafers: 1200, across: 19, extra_rows: 8, rotations: 5, untested_rate: 0.5 },

  // The other scars hide under a ring, so the second look has many zones and many matches.
  Case { wafers: 2000, across: 27, ringed_rate: 1.0 },
  Case { wafers: 1200, across: 23, ringed_rate: 0.8, margin: 3, rotations: 12 },

  // Two kinds of scratch match each other, so a family has to be divided.
  Case { wafers: 200, across: 51, seed: 5, rotations: 72 },

  // Most of these match just one other.
  Case { wafers: 600, across: 21, is_retested: true, untested_rate: 0.05, rotations: 12 },

  // These have more dies than 16 bits can count.
  Case { wafers: 60, across: 300, seed: 3, rotations: 4 },
]

// Returns what the tuned code got wrong.
fn Case.mistake(self) -> Text? {
  shape = Grid { width: @across, height: @across + @extra_rows }
  grid = Grid { ..shape, height: shape.height + @margin }
  var wafers = List.filled_by(@wafers, index => {
    wafer = invent_wafer(shape, @seed, if @is_retested { index / 2 } else { index })
    Wafer { ..wafer, name: "W{index.zero_pad(4)}" }
  })

  var rng = random.new(@seed)
  for edit wafer in wafers {
    rate = @untested_rate * rng.float()
    is_ringed = @ringed_rate > 0.0 and rng.chance(@ringed_rate)
    for at, edit die in wafer.dies {
      if is_ringed and die is :passed and shape.radius(at) > 0.88 { die = :failed }
      if rng.chance(rate) { die = :untested }
    }

    wafer.dies = List.filled(@margin * grid.width, Die.untested) + wafer.dies
  }

  var parser = Parser()
  for wafer in wafers { _ = parser.add_lines(wafer.to_text(grid)) }
  parser.end_file()
  batch = parser.finish() else return "there are no wafers"
  matcher = Matcher(batch, @rotations, @min_score)

  plain = PlainStudy(grid, wafers.map(wafer => wafer.dies), @rotations, @min_score)
  standings = plain.standings()
  for at, estimate in estimate_typicality(batch, matcher) {
    exact = standings[at]
    is_close = (estimate.typicality - exact.typicality).abs() <= tolerance * exact.typicality
    if not is_close or estimate.match_count != exact.match_count {
      return "wafer {at} has {exact}, but was given {estimate}"
    }
  }

  families = find_families(batch, matcher, @min_size)
  if families.is_empty() { return "there's no family to compare" }
  if families.map(family => family.members) != plain.families(standings, @min_size) {
    return "the families differ"
  }

  for family in families {
    var composite = plain.stack(family.members)
    composite.crop(batch.outline)
    if family.composite != composite { return "a composite differs" }
  }

  none
}

fn main() -> u8 {
  for case in cases {
    if case.mistake() is some(mistake) {
      Console.print("{case}: {mistake}")
      return 1
    }
  }

  0
}
