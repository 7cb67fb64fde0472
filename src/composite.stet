// Several maps, stacked on each other.
import ./batch { Batch, each_map }
import ./rotation { Rotation }
import ./wafer { Die, Grid }

// How many of the maps tested a position, and how many failed there.
pub data Tally { tested: Size = 0, failed: Size = 0 }

pub data Composite { grid: Grid, tallies: List<Tally> }

pub fn Composite.new(grid: Grid) -> Composite {
  Composite { grid, tallies: List.filled(grid.size(), Tally {}) }
}

// Adds the wafers at these indexes, each turned back by `turn`.
pub fn Composite.add_wafers(edit self, batch: Batch, wafers: [u32], turn: Rotation) {
  var failures = List.filled(@tallies.size, u32(0)), holes = List.filled(@tallies.size, u32(0))
  each_map(batch.wafers, wafers, (_, map) => {
    map.each_failure(position => { failures[position] += 1 })
    map.each_hole(position => { holes[position] += 1 })
  })

  for position, edit tally in @tallies {
    if turn.targets[position] is some(target) and batch.outline[target] {
      tally.tested += wafers.size - holes[target]
      tally.failed += failures[target]
    }
  }
}

pub fn Composite.add_all(edit self, other: Composite) {
  for position, edit tally in @tallies {
    tally.tested += other.tallies[position].tested
    tally.failed += other.tallies[position].failed
  }
}

// Turning a map pushes a few dies past the wafer's edge. This clears that ragged fringe.
pub fn Composite.crop(edit self, outline: [Bool]) {
  for position, edit tally in @tallies {
    if not outline[position] { tally = Tally {} }
  }
}

// The scar without the noise: a map on which just the positions that often fail have failed.
pub fn Composite.scar(self) -> List<Die> {
  threshold = @scar_threshold()
  @tallies.map(tally => {
    if tally.tested == 0 { return Die.untested }
    if tally.rate() >= threshold { Die.failed } else { Die.passed }
  })
}

// The failure rate that best splits the tested positions in two, by Otsu's method. A fixed rate
// would erase a faint ring. Each position weighs as much as the number of maps that tested it.
fn Composite.scar_threshold(self) -> F64 {
  var worst_first = @tallies.filter(tally => tally.tested > 0)
  worst_first.sort_by_int(tally => -Int(tally.rate().bits()))  // Rates sort as their bits do.
  all_tested = F64(worst_first.sum(tally => tally.tested))
  all_failed = F64(worst_first.sum(tally => tally.failed))

  var threshold = 1.0, best_separation = 0.0, tested = 0.0, failed = 0.0
  for tally in worst_first {
    tested += F64(tally.tested)
    failed += F64(tally.failed)
    if tested == all_tested { break }
    excess = failed * all_tested - all_failed * tested
    separation = excess * excess / (tested * (all_tested - tested))
    if separation > best_separation { (threshold, best_separation) = (tally.rate(), separation) }
  }

  threshold
}

fn Tally.rate(self) -> F64 {
  require @tested > 0

  F64(@failed) / F64(@tested)
}

// Returns the picture's lines. A die is two characters wide, so that the wafer looks round.
pub fn Composite.picture(self) -> List<Text> {
  @tallies.chunks(@grid.width).map(row => {
    cells = row.map(tally => if tally.tested == 0 {
      "  "
    } else {
      shade(100 * tally.failed / tally.tested)
    })

    copy cells.join("").trim_end()
  })
}

pub const legend = "Failure rate in the pictures:  . under 15%  :: 15%+  xx 35%+  ## 60%+"

table shade(percent_failed: Size) -> Str {
  0..=14  => " ."
  15..=34 => "::"
  35..=59 => "xx"
  else    => "##"
}
