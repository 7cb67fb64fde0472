// Counts what one map shares with 16 others at once, in vector registers.
//
// A map is two planes of bits: its tested dies and its failed dies. A *panel* interleaves the words
// of 16 maps, one map to a lane, so that no count is ever summed across lanes. The map that they're
// compared with, the *probe*, keeps only its words that hold a failure or an untested hole. Those
// are usually few, and all four counts of an Overlap follow from them.
import parallel
import ./overlap { Overlap }
import ./batch { Batch }
import ./wafer { Die }

pub const lanes = 16
const word_bits = 32

pub type Lane = Int where 0 <= it < lanes
type Row = [u32; lanes]

// For each map of a panel, one word of each plane, or a count of each plane's bits.
data Planes { tested: Row = [0; lanes], failed: Row = [0; lanes] }

// Lanes past the last wafer hold maps on which nothing was tested.
data Panel { words: List<Planes>, totals: Planes }

data SparseWord { index: u32, bits: u32 }

pub type Probe { failures: List<SparseWord>, holes: List<SparseWord> }

// Bit i of a map stands for grid position `positions[i]`.
pub type BitMaps { positions: List<u32>, panels: List<Panel> }

// The fields of an Overlap for each lane, with the probe as its first set.
pub data Overlaps { total: Row, first: Row, second: Row, shared: Row }

pub fn Overlaps.at(self, lane: Lane) -> Overlap {
  Overlap { total: @total[lane], first: @first[lane], second: @second[lane], shared: @shared[lane] }
}

// Wafer i goes in lane `i % lanes` of panel `i / lanes`.
pub fn BitMaps.new(batch: Batch) -> BitMaps {
  positions = positions_in_use(batch)
  panels = parallel.filled_by(batch.wafers.size.ceil_div(lanes), index => {
    var words = List.filled(positions.size.ceil_div(word_bits), Planes {}), totals = Planes {}
    for lane, wafer in batch.wafers[index * lanes..].first_items(lanes) {
      dies = wafer.map.dies(batch.outline)
      for at, edit word in words {
        (tested, failed) = pack_word(dies, positions, at)
        word.tested[lane] = tested
        word.failed[lane] = failed
        totals.tested[lane] += u32(tested.count_ones())
        totals.failed[lane] += u32(failed.count_ones())
      }
    }

    Panel { words, totals }
  })

  BitMaps { positions, panels }
}

pub fn BitMaps.panel_count(self) -> Size { @panels.size }

// `dies` is any map on the batch's grid.
pub fn BitMaps.probe(self, dies: [Die]) -> Probe {
  var failures = List<SparseWord>(), holes = List<SparseWord>()
  for at in 0..@positions.size.ceil_div(word_bits) {
    (tested, failed) = pack_word(dies, @positions, at)
    if failed != 0 { failures.push(SparseWord { index: u32(at), bits: failed }) }
    if ~tested != 0 { holes.push(SparseWord { index: u32(at), bits: ~tested }) }
  }

  Probe { failures, holes }
}

// Compares the probe with each map of a panel, over the positions that were tested on both.
pub simd fn BitMaps.overlaps(self, probe: Probe, panel_index: Size) -> Overlaps {
  panel = @panels[panel_index]
  under_failures = count_under(probe.failures, panel.words)
  under_holes = count_under(probe.holes, panel.words)

  // These can't wrap, since the bits under the holes are among the totals.
  var total: Row = [0; lanes], second: Row = [0; lanes]
  for lane in 0..lanes {
    total[lane] = panel.totals.tested[lane] -% under_holes.tested[lane]
    second[lane] = panel.totals.failed[lane] -% under_holes.failed[lane]
  }

  Overlaps { total, first: under_failures.tested, second, shared: under_failures.failed }
}

// The hot loop. A count can't wrap, since it's at most its panel's total, which fits.
inline fn count_under(mask: [SparseWord], words: [Planes]) -> Planes {
  var tested: Row = [0; lanes], failed: Row = [0; lanes]
  for word in mask {
    planes = words[word.index]
    for lane in 0..lanes {
      tested[lane] +%= u32((planes.tested[lane] & word.bits).count_ones())
      failed[lane] +%= u32((planes.failed[lane] & word.bits).count_ones())
    }
  }

  Planes { tested, failed }
}

// Returns one word of a map's tested plane, and the same word of its failed plane.
fn pack_word(dies: [Die], positions: [u32], word_index: Size) -> (u32, u32) {
  var tested: u32 = 0, failed: u32 = 0
  for bit, position in positions[word_index * word_bits..].first_items(word_bits) {
    tested |= u32(dies[position] is not :untested) << bit
    failed |= u32(dies[position] is :failed) << bit
  }

  (tested, failed)
}

// The positions that were tested on any wafer, from the center outward. That order packs a ring of
// failures, or a ragged edge, into a few words.
fn positions_in_use(batch: Batch) -> List<u32> {
  is_used = batch.outline
  var positions = List.filled_by(is_used.size, at => u32(at)).filter(at => is_used[at])
  positions.sort_by(position => batch.grid.radius(position))
  positions
}
