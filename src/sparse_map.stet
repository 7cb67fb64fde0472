// A map that lists just its failed dies and its holes, at about a byte for each.
//
// A *hole* is an untested position inside the batch's *outline*, which is the positions that were
// tested on any wafer.
import ./overlap { Overlap }
import ./row_bits { RowBits, list_positions }
import ./wafer { Die }

// Each byte is the step from one listed position to the next, except that this one only moves on.
const long_step = 255

pub type SparseMap {
  steps: List<u8>,  // The failures' steps, and then the holes'.
  holes_start: u32,
  pub readonly failure_count: u32,
  pub readonly hole_count: u32,
}

pub SparseMap is Equal

// Lists that are only there to be reused.
pub type Scratch { positions: List<u32> = [], steps: List<u8> = [] }

pub fn Scratch.new() -> Scratch { Scratch {} }

// `outline` has a word for each of the rows' words.
pub simd fn SparseMap.new(rows: RowBits, outline: [u64], edit scratch: Scratch) -> SparseMap {
  require outline.size == rows.words.size

  words = rows.words
  scratch.steps.clear()
  failure_count =
    list_positions<6>(rows.width, words.size, at => words[at].failed, edit scratch.positions)
  add_steps(edit scratch.steps, scratch.positions[..failure_count])
  holes_start = u32(scratch.steps.size)
  hole_count = list_positions<1>(
    rows.width,
    words.size,
    at => outline[at] & ~words[at].tested,
    edit scratch.positions,
  )
  add_steps(edit scratch.steps, scratch.positions[..hole_count])
  SparseMap {
    steps: copy scratch.steps[..],
    holes_start,
    failure_count: u32(failure_count),
    hole_count: u32(hole_count),
  }
}

// The positions are in rising order.
inline fn add_steps(edit steps: List<u8>, positions: [u32]) {
  start = steps.size
  steps.grow_by(positions.size + (positions.last() else 0) / long_step, long_step)
  edit added = steps[start..]
  if write_short_steps(edit added[..positions.size], positions) {
    steps.truncate(start + positions.size)
    return
  }

  added.fill(long_step)
  var at = 0, previous: u32 = 0
  for position in positions {
    distance = position - replace(edit previous, position)
    at += distance / long_step
    added[at] = u8(distance % long_step)
    at += 1
  }

  steps.truncate(start + at)
}

// The usual case, in vectors. Returns false if a step is too long for its byte.
inline fn write_short_steps(edit steps: [u8], positions: [u32]) -> Bool {
  require steps.size == positions.size

  var longest = positions.first() else return true
  steps[0] = u8(min(longest, long_step))
  for at in 1..positions.size {
    distance = positions[at] - positions[at - 1]
    longest = max(longest, distance)
    steps[at] = u8(min(distance, long_step))
  }

  longest < long_step
}

// For when the outline has grown by these positions.
pub fn SparseMap.add_holes(edit self, positions: [u32]) {
  var holes = copy positions
  @each_hole(position => holes.push(u32(position)))
  holes.sort()
  @steps.truncate(@holes_start)
  add_steps(edit @steps, holes)
  @hole_count = u32(holes.size)
}

pub inline fn SparseMap.each_failure(self, visit: fn(Int)) { walk(@steps[..@holes_start], visit) }

pub inline fn SparseMap.each_hole(self, visit: fn(Int)) { walk(@steps[@holes_start..], visit) }

pub inline fn SparseMap.prefetch(self) {
  for at in 0..6 { @steps.prefetch(min(64 * at, @steps.size - 1)) }
}

inline fn walk(steps: [u8], visit: fn(Int)) {
  var position = 0
  for step in steps {
    position += step
    if step != long_step { visit(position) }
  }
}

// Returns the die at each position of the grid.
pub fn SparseMap.dies(self, outline: [Bool]) -> List<Die> {
  var dies = outline.map(is_inside => if is_inside { Die.passed } else { Die.untested })
  @each_failure(position => { dies[position] = :failed })
  @each_hole(position => { dies[position] = :untested })
  dies
}

// Compares a pattern, which is the first set, with this map.
pub fn SparseMap.overlap_with(self, pattern: [Die], outline: [Bool]) -> Overlap {
  var first = count_inside(pattern, outline, :failed)
  var total = first + count_inside(pattern, outline, :passed), second = 0, shared = 0
  @each_hole(position => {
    total -= Int(pattern[position] is not :untested)
    first -= Int(pattern[position] is :failed)
  })

  @each_failure(position => {
    second += Int(pattern[position] is not :untested)
    shared += Int(pattern[position] is :failed)
  })

  Overlap { total, first, second, shared }
}

simd fn count_inside(dies: [Die], outline: [Bool], wanted: Die) -> Int {
  require dies.size == outline.size

  var count = 0
  for at in 0..dies.size { count += Int(outline[at] & (dies[at] == wanted)) }
  count
}
