// A *probe* is a map that's ready to be compared with panels. It lists the slots of its failures
// and of its holes, each padded with the spare slot.
import ./batch { Entry }
import ./turns { Turn }
import ./counters { stride }
import ./layout { Layout }
import ./wafer { Die }

pub data Probe { failures: [u32], holes: [u32], failure_count: u32, hole_count: u32 }

// Limits that hold for each of several probes. An inner hole is one that isn't in the fringe.
pub data Limits {
  min_failures: u32 = 0xffff_ffff,
  max_failures: u32 = 0,
  max_holes: u32 = 0,
  max_inner_holes: u32 = 0,
}

pub fn Limits.with_those(self, other: Limits) -> Limits {
  Limits {
    min_failures: min(@min_failures, other.min_failures),
    max_failures: max(@max_failures, other.max_failures),
    max_holes: max(@max_holes, other.max_holes),
    max_inner_holes: max(@max_inner_holes, other.max_inner_holes),
  }
}

// Where a probe's failures begin among the slots. Its holes follow them.
data Place { start: Size, failure_count: u32, hole_count: u32 }

// Neighboring wafers whose failures are so close in number that one screen suits them all.
pub data Run { start: Size, end: Size, limits: Limits }

pub type Probes {
  slots: List<u32> = [],
  places: List<Place> = [],
  pub readonly runs: List<Run> = [],  // Of the wafers that were loaded.
}

pub fn Probes.new() -> Probes { Probes {} }

pub fn Probes.count(self) -> Size { @places.size }

pub inline fn Probes.at(self, index: Size) -> Probe {
  Place { start, failure_count, hole_count } = @places[index]
  middle = start + padded(failure_count)
  holes = @slots[middle..middle + padded(hole_count)]
  Probe { failures: @slots[start..middle], holes, failure_count, hole_count }
}

inline fn padded(count: Size) -> Size { (count + stride - 1) / stride * stride }

// Replaces the probes with one for each turn of each member, which is an index into `wafers`.
pub fn Probes.load(edit self, layout: Layout, turns: [Turn], wafers: [Entry], members: [u32]) {
  @slots.clear()
  @places.clear()
  @runs.clear()
  var failures = List<u32>(), holes = List<u32>()
  for index, member in members {
    map = wafers[member].map
    failures.clear()
    holes.clear()
    map.each_failure(position => failures.push(u32(position)))
    map.each_hole(position => holes.push(u32(position)))

    var limits = Limits { max_inner_holes: map.hole_count }
    for turn in turns {
      start = @slots.size
      failure_count = @add_turned(layout.spare_slot(), turn.slots, failures, [])
      hole_count = @add_turned(layout.spare_slot(), turn.slots, holes, turn.uncovered)
      @places.push(Place { start, failure_count, hole_count })
      limits.min_failures = min(limits.min_failures, failure_count)
      limits.max_failures = max(limits.max_failures, failure_count)
      limits.max_holes = max(limits.max_holes, hole_count)
    }

    @add_to_runs(index, limits)
  }
}

// Lists `others`, and then the slots of those positions that stay inside the outline.
inline fn Probes.add_turned(
  edit self,
  spare: u32,
  slots: [u32],
  positions: [u32],
  others: [u32],
) -> u32 {
  start = @slots.size
  @slots.extend(others)
  @slots.grow_to(start + padded(others.size + positions.size), spare)
  edit list = @slots[start..]
  var count = others.size
  for position in positions {
    slot = slots[position]
    list[count] = slot
    count += Int(slot != spare)
  }

  @slots.truncate(start + padded(count))
  u32(count)
}

fn Probes.add_to_runs(edit self, index: Size, limits: Limits) {
  if edit @runs.last() is some(run) {
    both = run.limits.with_those(limits)
    if both.max_failures - both.min_failures <= both.min_failures / 6 + 2 {
      (run.end, run.limits) = (index + 1, both)
      return
    }
  }

  @runs.push(Run { start: index, end: index + 1, limits })
}

// `dies` is any map on the batch's grid.
pub fn Probes.add_dies(edit self, layout: Layout, dies: [Die]) -> Limits {
  start = @slots.size
  failure_count = @add_slots_of(:failed, layout, dies)
  holes_start = @slots.size
  hole_count = @add_slots_of(:untested, layout, dies)
  @places.push(Place { start, failure_count, hole_count })
  Limits {
    min_failures: failure_count,
    max_failures: failure_count,
    max_holes: hole_count,
    max_inner_holes: u32(@slots[holes_start..].count(slot => slot < layout.fringe_start)),
  }
}

fn Probes.add_slots_of(edit self, wanted: Die, layout: Layout, dies: [Die]) -> u32 {
  start = @slots.size
  for slot, position in layout.positions {
    if dies[position] == wanted { @slots.push(u32(slot)) }
  }

  count = @slots.size - start
  @slots.grow_to(start + padded(count), layout.spare_slot())
  u32(count)
}
