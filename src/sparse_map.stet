// A map that lists just its failed dies and its holes, at about a byte for each.
//
// A *hole* is an untested position inside the batch's *outline*, which is the positions that were
// tested on any wafer.
part proofs/sparse_map

import ./overlap { Overlap, pair_count }
import ./row_bits { RowBits, list_positions }
import ./wafer { Die }

// Each byte is the step from one listed position to the next, except that this one only moves on.
const long_step = 255

pub type SparseMap {
  steps: List<u8>,  // The failures' steps, and then the holes'.
  holes_start: u32,
  pub readonly failure_count: u32,
  pub readonly hole_count: u32,
}

pub SparseMap is Equal

pub spec fn SparseMap.failure_list(self) -> [Int] {
  decoded(@steps[..min(@holes_start, @steps.size)], 0)
}

pub spec fn SparseMap.hole_list(self) -> [Int] {
  decoded(@steps[min(@holes_start, @steps.size)..], 0)
}

// The die at each position of the grid.
pub spec fn SparseMap.plain(self, outline: [Bool]) -> [Die] {
  opaque

  claim result.size == outline.size
  claim every at, die in result { die == @die_at(outline, at) }

  range_list(0, outline.size).map(at => @die_at(outline, at))
}

pub spec fn SparseMap.die_at(self, outline: [Bool], at: Int) -> Die {
  require 0 <= at < outline.size

  if @hole_list().has(at) {
    :untested
  } else if @failure_list().has(at) {
    :failed
  } else if outline[at] {
    :passed
  } else {
    :untested
  }
}

// It lists only positions of the outline, lists none twice, and has their true numbers.
pub spec fn SparseMap.is_sound(self, outline: [Bool]) -> Bool {
  lists_once(@failure_list(), outline)
    and lists_once(@hole_list(), outline)
    and (every at in @hole_list() { not @failure_list().has(at) })
    and @failure_count == @failure_list().size
    and @hole_count == @hole_list().size
}

pub spec fn lists_once(positions: [Int], outline: [Bool]) -> Bool {
  positions.all_distinct(at => at)
    and every at in positions { 0 <= at < outline.size and outline[at] }
}

// Lists that are only there to be reused.
pub type Scratch { positions: List<u32> = [], steps: List<u8> = [] }

pub fn Scratch.new() -> Scratch { Scratch {} }

// `outline` has a word for each of the rows' words.
pub simd fn SparseMap.new(rows: RowBits, outline: [u64], edit scratch: Scratch) -> SparseMap {
  require outline.size == rows.words.size

  words = rows.words
  scratch.steps.clear()
  failure_count =
    list_positions<6>(rows.width, words.size, at => words[at].failed, edit scratch.positions)
  add_steps(edit scratch.steps, scratch.positions[..failure_count])
  holes_start = u32(scratch.steps.size)
  hole_count = list_positions<1>(
    rows.width,
    words.size,
    at => outline[at] & ~words[at].tested,
    edit scratch.positions,
  )
  add_steps(edit scratch.steps, scratch.positions[..hole_count])
  SparseMap {
    steps: copy scratch.steps[..],
    holes_start,
    failure_count: u32(failure_count),
    hole_count: u32(hole_count),
  }
}

// The same map, but untested where `flags` is true. `positions` lists those that are in the
// outline.
pub fn SparseMap.without(self, flags: [Bool], positions: [u32]) -> SparseMap {
  claim every outline: List<Bool> {
    if lists_flagged(positions, flags, outline) {
      every at, is_flagged in flags {
        result.die_at(outline, at) == if is_flagged { Die.untested } else { @die_at(outline, at) }
      }
    }
  }

  failures = unflagged(@steps[..@holes_start], flags)
  var holes = positions + unflagged(@steps[@holes_start..], flags)
  holes.sort()

  var steps = List<u8>()
  add_steps(edit steps, failures)
  holes_start = u32(steps.size)
  add_steps(edit steps, holes)
  SparseMap { steps, holes_start, failure_count: u32(failures.size), hole_count: u32(holes.size) }
}

pub spec fn lists_flagged(positions: [u32], flags: [Bool], outline: [Bool]) -> Bool {
  flags.size == outline.size and every at, is_flagged in flags {
    positions.any(one => one == at) == (is_flagged and outline[at])
  }
}

inline fn unflagged(steps: [u8], flags: [Bool]) -> List<u32> {
  claim every at, is_flagged in flags {
    result.any(one => one == at) == (decoded(steps, 0).has(at) and not is_flagged)
  }

  var kept = List<u32>()
  spec positions = decoded(steps, 0)
  spec var done = 0
  walk(steps, position => {
    invariant every at, is_flagged in flags {
      kept.any(one => one == at) == (positions[..done].has(at) and not is_flagged)
    }

    prove done < positions.size and position == positions[done]
    if not flags[position] { kept.push(u32(position)) }
    spec done += 1
  })

  kept
}

// The positions are in rising order.
inline fn add_steps(edit steps: List<u8>, positions: [u32]) {
  claim (old steps).is_prefix_of(steps)
  claim leads_to(steps[(old steps).size..], positions)

  start = steps.size
  steps.grow_by(positions.size + (positions.last() else 0) / long_step, long_step)
  edit added = steps[start..]
  if write_short_steps(edit added[..positions.size], positions) {
    steps.truncate(start + positions.size)
    return
  }

  added.fill(long_step)
  var at = 0, previous: u32 = 0
  for done, position in positions {
    invariant 0 <= at <= added.size and every later in at..added.size { added[later] == long_step }
    invariant leads_to(added[..at], positions[..done]) and added[..at].sum() == previous

    spec from = at
    distance = position - replace(edit previous, position)
    at += distance / long_step
    added[at] = u8(distance % long_step)
    proof adds_a_position(added[..at + 1], from)
    at += 1
  }

  steps.truncate(start + at)
}

// The usual case, in vectors. Returns false if a step is too long for its byte.
inline fn write_short_steps(edit steps: [u8], positions: [u32]) -> Bool {
  require steps.size == positions.size
  claim if result { leads_to(steps, positions) }

  var longest = positions.first() else return true
  steps[0] = u8(min(longest, long_step))
  for at in 1..positions.size {
    distance = positions[at] - positions[at - 1]
    longest = max(longest, distance)
    steps[at] = u8(min(distance, long_step))
  }

  proof if longest < long_step { short_steps_decode(steps, positions) }
  longest < long_step
}

// For when the outline has grown by these positions.
pub fn SparseMap.add_holes(edit self, positions: [u32]) {
  var holes = copy positions
  @each_hole(position => holes.push(u32(position)))
  holes.sort()
  @steps.truncate(@holes_start)
  add_steps(edit @steps, holes)
  @hole_count = u32(holes.size)
}

pub inline fn SparseMap.each_failure(self, visit: fn(Int)) { walk(@steps[..@holes_start], visit) }

pub inline fn SparseMap.each_hole(self, visit: fn(Int)) { walk(@steps[@holes_start..], visit) }

pub inline fn SparseMap.prefetch(self) {
  for at in 0..6 { @steps.prefetch(min(64 * at, @steps.size - 1)) }
}

// A caller's proof counts the calls of `visit` in a `spec var`, which the prover ties to this one.
inline fn walk(steps: [u8], visit: fn(Int)) {
  var position = 0
  spec var visited: [Int] = []
  for done, step in steps {
    invariant visited + decoded(steps[done..], position) == decoded(steps, 0)

    position += step
    if step != long_step {
      visit(position)
      spec visited = visited + [position]
    }
  }
}

// Returns the die at each position of the grid.
pub fn SparseMap.dies(self, outline: [Bool]) -> List<Die> {
  claim result == @plain(outline)

  var dies = outline.map(is_inside => if is_inside { Die.passed } else { Die.untested })
  place(edit dies, @steps[..@holes_start], :failed)
  place(edit dies, @steps[@holes_start..], :untested)
  dies
}

inline fn place(edit dies: [Die], steps: [u8], kind: Die) {
  claim every at, die in dies {
    die == if decoded(steps, 0).has(at) { kind } else { (old dies)[at] }
  }

  spec positions = decoded(steps, 0)
  spec var done = 0
  walk(steps, position => {
    invariant every at, die in dies {
      die == if positions[..done].has(at) { kind } else { (old dies)[at] }
    }

    prove done < positions.size and position == positions[done]
    dies[position] = kind
    spec done += 1
  })
}

// Compares a pattern, which is the first set, with this map.
pub fn SparseMap.overlap_with(self, pattern: [Die], outline: [Bool]) -> Overlap {
  claim if @is_sound(outline) { result.counts(pattern, @plain(outline)) }

  (shared, only_second) = count_at(@steps[..@holes_start], pattern)
  (failed_at_holes, passed_at_holes) = count_at(@steps[@holes_start..], pattern)
  first = count_inside(pattern, outline, :failed) - failed_at_holes
  total = first + count_inside(pattern, outline, :passed) - passed_at_holes
  proof if @is_sound(outline) {
    counts_by_lists(self, outline, pattern, :failed)
    counts_by_lists(self, outline, pattern, :passed)
  }

  Overlap { total, first, second: shared + only_second, shared }
}

// Returns how many of the dies that the steps lead to failed, and how many passed.
inline fn count_at(steps: [u8], dies: [Die]) -> (Int, Int) {
  claim result.0 == listed_count(decoded(steps, 0), dies, :failed)
  claim result.1 == listed_count(decoded(steps, 0), dies, :passed)

  var failed = 0, passed = 0
  spec positions = decoded(steps, 0)
  spec var done = 0
  walk(steps, position => {
    invariant failed == listed_count(positions[..done], dies, :failed)
    invariant passed == listed_count(positions[..done], dies, :passed)

    failed += Int(dies[position] is :failed)
    passed += Int(dies[position] is :passed)
    spec done += 1
  })

  (failed, passed)
}

simd fn count_inside(dies: [Die], outline: [Bool], wanted: Die) -> Int {
  require dies.size == outline.size
  claim result == range_list(0, dies.size).count(at => outline[at] and dies[at] == wanted)

  var count = 0
  for at in 0..dies.size { count += Int(outline[at] & (dies[at] == wanted)) }
  count
}
