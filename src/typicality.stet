// How typical a wafer is of those that it matches, or 0 if there are none. That's the sum of its
// scores, each to the fourth power, so that a wafer with two scars doesn't outrank the purer wafers
// of both families. Of each pair, the later wafer is the one that's turned.
import parallel
import ./batch { Batch }
import ./matching { Found, Matcher }

// Floats round as they're added, and the last bits settle ties between equally typical wafers. So
// the order of the additions is part of the answer. A pair belongs to its later wafer's block, and
// the blocks are summed in this many parts. A wafer's pairs with one earlier block are in the order
// of the first rotation that matched, and then of the wafers.
const block_size = 16
const part_count = 64

pub fn exact_typicality(batch: Batch, matcher: Matcher, wafer: Size) -> F64 {
  dies = batch.dies(wafer)
  var earlier = matcher.search(dies, :earlier_than(wafer))
  earlier.sort_by_int(found => {
    (block, lane) = (found.best.wafer / block_size, found.best.wafer % block_size)
    (block * matcher.rotations.size + found.first_rotation) * block_size + lane
  })

  var later_weights = List.filled(batch.wafers.size, 0.0)
  for found in matcher.search(dies, :later_than(wafer)) {
    later_weights[found.best.wafer] = weight_of(found)
  }

  parallel.fold(
    batch.wafers.size.ceil_div(block_size),
    part_count,
    0.0,
    (edit sum, block) => {
      if block == wafer / block_size {
        for found in earlier { sum += weight_of(found) }
      }

      for weight in later_weights.chunk_up_to(block, block_size) { sum += weight }
    },
    (edit sum, take part) => { sum += part },
  )
}

fn weight_of(found: Found) -> F64 { found.best.overlap.score().powi(4) }
