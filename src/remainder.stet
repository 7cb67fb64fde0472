// What's left of the maps for the second look, once the scars that were found are set aside.
import parallel
import ./batch { Batch }
import ./rotation { Rotation }
import ./sparse_map { SparseMap }
import ./wafer { Die, Grid }

// The failures of a family's pattern, and the turn that lays them on one of its wafers.
pub data Scar { failures: [u32], turn: read Rotation }

// `scars` has a list for each wafer. A wafer keeps its place even if nothing is left of it.
pub fn remainder(batch: Batch, scars: [List<Scar>]) -> Batch {
  batch.with_maps(parallel.filled_by(batch.wafers.size, wafer => {
    if scars[wafer].is_empty() { return copy batch.wafers[wafer].map }
    var dies = batch.dies(wafer)
    for scar in scars[wafer] { set_aside(edit dies, batch.grid, scar) }
    SparseMap.of_dies(dies, batch.outline)
  }))
}

// The positions next to a scar go too, or else its ragged fringe would make a family.
fn set_aside(edit dies: [Die], grid: Grid, scar: Scar) {
  for failure in scar.failures {
    center = Int(scar.turn.targets[failure] else continue)
    (x, y) = (center % grid.width, center / grid.width)
    for row in max(y - 1, 0)..min(y + 2, grid.height) {
      for column in max(x - 1, 0)..min(x + 2, grid.width) {
        dies[row * grid.width + column] = :untested
      }
    }
  }
}
