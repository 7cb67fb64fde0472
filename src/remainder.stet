// What's left of the maps for the second look, once the scars that were found are set aside.
import parallel
import ./batch { Batch, Zone }
import ./rotation { Rotation }
import ./sparse_map { lists_flagged }
import ./surroundings { flag_around, touches }
import ./wafer { Die, Grid }

// A family's scar on one of its wafers, by the indexes of the family and of the wafer's rotation.
pub data Scar { family: u32, rotation: u32 }

// The positions of the outline that are set aside, as a flag for each position and as a list.
data Mask { flags: List<Bool>, positions: List<u32> }

// The position touches the place where the turn puts this failure.
pub spec fn is_near(grid: Grid, turn: Rotation, failure: Int, position: Int) -> Bool {
  0 <= failure < turn.targets.size
    and turn.targets[failure] is some(center)
    and touches(grid, center, position)
}

pub spec fn is_by_scar(
  grid: Grid,
  rotations: [Rotation],
  failures: [List<u32>],
  scars: [Scar],
  position: Int,
) -> Bool {
  any scar in scars {
    scar.family < failures.size
      and scar.rotation < rotations.size
      and any failure in failures[scar.family] {
        is_near(grid, rotations[scar.rotation], failure, position)
      }
  }
}

// `failures` has those of each family's pattern, and `scars` has a list for each wafer. A wafer
// keeps its place even if nothing is left of it.
pub fn remainder(
  batch: Batch,
  rotations: [Rotation],
  failures: [List<u32>],
  scars: [List<Scar>],
) -> Batch {
  require scars.size == batch.wafers.size
  claim result.outline == batch.outline and result.wafers.size == batch.wafers.size
  claim every wafer in 0..scars.size, at in 0..batch.outline.size {
    result.maps()[wafer][at]
      == if is_by_scar(batch.grid, rotations, failures, scars[wafer], at) {
        Die.untested
      } else {
        batch.maps()[wafer][at]
      }
  }

  (kinds, numbers) = number_by_frequency(scars)
  masks = parallel.map(kinds, kind => Mask(batch, rotations, failures, kind))
  maps = parallel.filled_by(batch.wafers.size, wafer => {
    if scars[wafer].is_empty() { return copy batch.wafers[wafer].map }
    mask = masks[numbers[wafer]]
    batch.wafers[wafer].map.without(mask.flags, mask.positions)
  })

  batch.with_maps(maps, numbers.map(number => Zone {
    number,
    size: u32(masks[number].positions.size),
  }))
}

// Returns the different lists, with the commonest first, and each wafer's index among them.
fn number_by_frequency(scars: [List<Scar>]) -> (List<List<Scar>>, List<u32>) {
  claim result.1.size == scars.size
  claim every wafer, number in result.1 {
    number < result.0.size and result.0[number] == scars[wafer]
  }

  var counts = Map<List<Scar>, Int>()
  for own in scars { counts.increment(own) }
  kinds = counts.keys().sorted_by(kind => -counts[kind])
  var numbers = Map<List<Scar>, u32>()
  for number, kind in kinds {
    invariant every known, at in numbers { at < kinds.size and kinds[at] == known }

    numbers[kind] = u32(number)
  }

  (kinds, scars.map(own => numbers[own]))
}

// The positions next to a scar go too, or else its ragged fringe would make a family.
fn Mask.new(batch: Batch, rotations: [Rotation], failures: [List<u32>], scars: [Scar]) -> Mask {
  claim lists_flagged(result.positions, result.flags, batch.outline)
  claim every at, is_flagged in result.flags {
    is_flagged == is_by_scar(batch.grid, rotations, failures, scars, at)
  }

  var flags = List.filled(batch.grid.size(), false)
  for scar in scars {
    for failure in failures[scar.family] {
      if rotations[scar.rotation].targets[failure] is some(center) {
        flag_around(edit flags, batch.grid, center)
      }
    }
  }

  positions =
    List.filled_by(flags.size, at => u32(at)).filter(at => flags[at] and batch.outline[at])
  Mask { flags, positions }
}
