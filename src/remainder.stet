// What's left of the maps for the second look, once the scars that were found are set aside.
import parallel
import ./batch { Batch, Zone }
import ./rotation { Rotation }
import ./wafer { Grid }

// A family's scar on one of its wafers, by the indexes of the family and of the wafer's rotation.
pub data Scar { family: u32, rotation: u32 }

// The positions of the outline that are set aside, as a flag for each position and as a list.
data Mask { flags: List<Bool>, positions: List<u32> }

// `failures` has those of each family's pattern, and `scars` has a list for each wafer. A wafer
// keeps its place even if nothing is left of it.
pub fn remainder(
  batch: Batch,
  rotations: [Rotation],
  failures: [List<u32>],
  scars: [List<Scar>],
) -> Batch {
  (kinds, numbers) = number_by_frequency(scars)
  masks = parallel.map(kinds, kind => Mask(batch, rotations, failures, kind))
  maps = parallel.filled_by(batch.wafers.size, wafer => {
    mask = masks[numbers[wafer]]
    batch.wafers[wafer].map.without(mask.flags, mask.positions)
  })

  batch.with_maps(maps, numbers.map(number => Zone {
    number,
    size: u32(masks[number].positions.size),
  }))
}

// Returns the different lists, with the commonest first, and each wafer's index among them.
fn number_by_frequency(scars: [List<Scar>]) -> (List<List<Scar>>, List<u32>) {
  var counts = Map<List<Scar>, Int>()
  for own in scars { counts.increment(own) }
  kinds = counts.keys().sorted_by(kind => -counts[kind])
  for number, kind in kinds { counts[kind] = number }
  (kinds, scars.map(own => u32(counts[own])))
}

fn Mask.new(batch: Batch, rotations: [Rotation], failures: [List<u32>], scars: [Scar]) -> Mask {
  var flags = List.filled(batch.grid.size(), false)
  for scar in scars {
    for failure in failures[scar.family] {
      if rotations[scar.rotation].targets[failure] is some(center) {
        flag_around(edit flags, batch.grid, center)
      }
    }
  }

  positions =
    List.filled_by(flags.size, at => u32(at)).filter(at => flags[at] and batch.outline[at])
  Mask { flags, positions }
}

// The positions next to a scar go too, or else its ragged fringe would make a family.
fn flag_around(edit flags: [Bool], grid: Grid, center: Size) {
  (x, y) = (center % grid.width, center / grid.width)
  for row in max(y - 1, 0)..min(y + 2, grid.height) {
    for column in max(x - 1, 0)..min(x + 2, grid.width) { flags[row * grid.width + column] = true }
  }
}
