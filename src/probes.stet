// A *probe* is a map that's ready to be compared with panels. It lists the slots of its failures
// and of its holes. The spare slot may be among them, and counts for nothing.
//
// Probes are stored in sets of 16, side by side. A set is one wafer in 16 turns, or else 16 maps.
part proofs/probes

import ./batch { Entry, Zone, each_map }
import ./counters { Indexes, Lane, Row, group_size, stride }
import ./layout { Layout, inner_count, slots_with }
import ./rotation { Rotation }
import ./sparse_map { SparseMap }
import ./turns { TurnSet, Turns }
import ./wafer { Die }

// Limits that hold for each of several probes. An inner hole is one that isn't in the fringe.
pub data Limits {
  min_failures: u32 = 0xffff_ffff,
  max_failures: u32 = 0,
  max_holes: u32 = 0,
  max_inner_holes: u32 = 0,
}

// They hold for a probe of these dies, which are given by slot.
pub spec fn Limits.admit(self, dies: [Die], fringe_start: Int) -> Bool {
  @min_failures <= dies.count(die => die == :failed) <= @max_failures
    and dies.count(die => die == :untested) <= @max_holes
    and inner_count(dies, fringe_start, :untested) <= @max_inner_holes
}

fn Limits.with_those(self, other: Limits) -> Limits {
  Limits {
    min_failures: min(@min_failures, other.min_failures),
    max_failures: max(@max_failures, other.max_failures),
    max_holes: max(@max_holes, other.max_holes),
    max_inner_holes: max(@max_inner_holes, other.max_inner_holes),
  }
}

// Neighboring maps of one zone, whose failures are so close in number that one screen suits them
// all.
pub data Run { start: Size, end: Size, limits: Limits, zone: Zone = Zone {} }

// A set's failures are in the rows from `start` to `middle`, and its holes from there to `end`.
pub data ProbeSet { start: Size, middle: Size, end: Size, failure_counts: Row, hole_counts: Row }

// The probe for a map's nth turn is number `map * turns.spacing() + n`.
pub data Probes {
  slots: Indexes = Indexes { items: [], last: 0 },
  sets: List<ProbeSet> = [],
  runs: List<Run> = [],
}

// The probe with this number lists the failures and the holes of a map, which is given by slot.
pub spec fn Probes.holds(self, probe: Int, dies: [Die]) -> Bool {
  is_loaded(@slots.items, @sets, probe, dies)
}

pub spec fn is_loaded(items: [u32], sets: [ProbeSet], probe: Int, dies: [Die]) -> Bool {
  0 <= probe
    and probe / group_size < sets.size
    and sets[probe / group_size].holds(items, probe % group_size, dies)
}

pub spec fn ProbeSet.holds(self, items: [u32], k: Lane, dies: [Die]) -> Bool {
  @failure_counts[k] == slots_with(dies, :failed).size
    and @hole_counts[k] == slots_with(dies, :untested).size
    and is_padded_list(items, k, @start, @middle, slots_with(dies, :failed), dies.size)
    and is_padded_list(items, k, @middle, @end, slots_with(dies, :untested), dies.size)
}

// In a range of rows, the kth list has these slots, and then the spare one.
pub spec fn is_padded_list(
  items: [u32],
  k: Lane,
  start: Int,
  end: Int,
  slots: [Int],
  spare: Int,
) -> Bool {
  0 <= start
    and start + slots.size <= end
    and end * group_size <= items.size
    and (end - start) % stride == 0
    and every row in start..end {
      items[row * group_size + k]
        == if row - start < slots.size { slots[row - start] } else { spare }
    }
}

// The same, before the slots have been checked.
type Draft { spare: u32, slots: List<u32>, sets: List<ProbeSet> = [], runs: List<Run> = [] }

// Replaces the probes with one for each turn of each member, which is an index into `wafers`.
pub simd fn Probes.load(edit self, layout: Layout, turns: Turns, wafers: [Entry], members: [u32]) {
  var draft = Draft { spare: layout.spare_slot(), slots: @slots.take_items() }
  draft.slots.clear()
  each_map(wafers, members, (index, map) => {
    zone = wafers[members[index]].zone
    if turns.count > 1 {
      draft.add_to_runs(index, zone, draft.add_turned(layout, turns.sets, map))
      return
    }

    if index % group_size == 0 {
      few = members.chunk_up_to(index / group_size, group_size)
      draft.add_set(
        few.map(wafer => (wafers[wafer].map.failure_count, wafers[wafer].map.hole_count))
      )
    }

    draft.add_to_runs(index, zone, draft.add_unturned(layout, map, index % group_size))
  })

  self = draft.finish()
}

// Makes one run, with a probe for each turn of any one map on the batch's grid.
pub fn Probes.of_dies(
  layout: Layout,
  rotations: [Rotation],
  dies: [Die],
  is_turned_back: Bool,
) -> Probes {
  proved require every turn in rotations { turn.targets.size == layout.slots.size }
  claim is_turned_back or result.holds_turns(layout, rotations, dies)

  var draft = Draft { spare: layout.spare_slot(), slots: [] }, limits = Limits {}
  for index in 0..rotations.size.ceil_div(group_size) {
    invariant draft.sets.size == index
      and draft.runs.size == 0
      and draft.spare == layout.positions.size
      and draft.slots.size % group_size == 0
    invariant is_turned_back or every at in 0..min(index * group_size, rotations.size) {
      is_loaded(draft.slots, draft.sets, at, layout.by_slot(rotations[at].turned(dies)))
        and limits.admit(layout.by_slot(rotations[at].turned(dies)), layout.fringe_start)
    }

    first = index * group_size
    lists = List.filled_by(min(rotations.size - first, group_size), k => {
      turn = rotations[first + k]
      Listing(layout, if is_turned_back { turn.undo(dies) } else { turn.apply(dies) })
    })

    draft.add_listings(lists)
    own_limits = limits_of(lists, layout)
    prove every k, list in lists {
      is_turned_back
        or own_limits.admit(layout.by_slot(rotations[first + k].turned(dies)), layout.fringe_start)
    } by {
      if not is_turned_back {
        admits_its_map(
          own_limits,
          list,
          layout.by_slot(rotations[first + k].turned(dies)),
          layout.fringe_start,
        )
      }
    }

    limits = limits.with_those(own_limits)
  }

  draft.runs.push(Run { start: 0, end: 1, limits })
  draft.finish()
}

pub spec fn Probes.holds_turns(self, layout: Layout, rotations: [Rotation], dies: [Die]) -> Bool {
  @runs.size == 1 and every at, turn in rotations {
    @holds(at, layout.by_slot(turn.turned(dies)))
      and @runs[0].limits.admit(layout.by_slot(turn.turned(dies)), layout.fringe_start)
  }
}

// The slots of one probe.
data Listing { failures: List<u32>, holes: List<u32> }

fn Listing.new(layout: Layout, dies: [Die]) -> Listing {
  claim if dies.size == layout.slots.size { result.lists(layout.by_slot(dies)) }

  Listing { failures: layout.slots_of(:failed, dies), holes: layout.slots_of(:untested, dies) }
}

fn limits_of(lists: [Listing], layout: Layout) -> Limits {
  claim every list in lists { result.admit_listing(list, layout.fringe_start) }

  var limits = Limits {}
  for list in lists {
    limits = limits.with_those(Limits {
      min_failures: u32(list.failures.size),
      max_failures: u32(list.failures.size),
      max_holes: u32(list.holes.size),
      max_inner_holes: u32(list.holes.count(slot => slot < layout.fringe_start)),
    })
  }

  limits
}

// Adds a set with a probe for each of the lists.
fn Draft.add_listings(edit self, lists: [Listing]) {
  proved require @slots.size % group_size == 0 and lists.size <= group_size
  claim @slots.size % group_size == 0 and @sets.size == (old @sets).size + 1
  claim every probe: Int, dies: List<Die> {
    if is_loaded(old @slots, old @sets, probe, dies) { is_loaded(@slots, @sets, probe, dies) }
  }

  claim every k, list in lists {
    every dies: List<Die> {
      if list.lists(dies) and dies.size == @spare { @sets[@sets.size - 1].holds(@slots, k, dies) }
    }
  }

  @add_set(lists.map(list => (u32(list.failures.size), u32(list.holes.size))))
  set = @sets[@sets.size - 1]
  for k, list in lists {
    invariant every row in set.start..set.end, lane: Lane {
      @slots[row * group_size + lane]
        == if lane < k { lists[lane].item_at(set, row, @spare) } else { @spare }
    }

    write_list(edit @slots, k, set.start, list.failures)
    write_list(edit @slots, k, set.middle, list.holes)
  }
}

// Writes the slots down the kth list, from a row on.
fn write_list(edit items: [u32], k: Lane, start: Size, slots: [u32]) {
  claim every at, item in items {
    item
      == if at % group_size == k and start <= at / group_size < start + slots.size {
        slots[at / group_size - start]
      } else {
        (old items)[at]
      }
  }

  for at, slot in slots { items[(start + at) * group_size + k] = slot }
}

fn Draft.finish(take self) -> Probes {
  Probes { slots: Indexes { items: take @slots, last: @spare }, sets: take @sets, runs: take @runs }
}

inline fn Draft.row_count(self) -> Size { @slots.size / group_size }

inline fn padded(count: Size) -> Size { (count + stride - 1) / stride * stride }

// Adds a set that's full of spare slots, with room for probes of these failures and holes.
inline fn Draft.add_set(edit self, counts: [(u32, u32)]) {
  claim @sets.size == (old @sets).size + 1 and (old @sets).is_prefix_of(@sets)
  claim if (old @slots).size % group_size == 0 {
    @sets[@sets.size - 1].has_room(old @slots, @slots, counts, @spare)
  }

  var failure_counts: Row = [0; group_size], hole_counts: Row = [0; group_size]
  for k, (failures, holes) in counts { (failure_counts[k], hole_counts[k]) = (failures, holes) }
  start = @row_count()
  middle = start + padded(failure_counts.max() else 0)
  end = middle + padded(hole_counts.max() else 0)
  @slots.grow_to(end * group_size, @spare)
  @sets.push(ProbeSet { start, middle, end, failure_counts, hole_counts })
}

// Fills in the kth probe of the last set.
inline fn Draft.add_unturned(edit self, layout: Layout, map: SparseMap, k: Int) -> Limits {
  set = @sets[@sets.size - 1]
  edit slots = @slots[..]
  var at = set.start * group_size + k
  map.each_failure(position => {
    slots[at] = layout.slots[position]
    at += group_size
  })

  at = set.middle * group_size + k
  map.each_hole(position => {
    slots[at] = layout.slots[position]
    at += group_size
  })

  Limits {
    min_failures: set.failure_counts[k],
    max_failures: set.failure_counts[k],
    max_holes: set.hole_counts[k],
    max_inner_holes: map.hole_count,
  }
}

inline fn Draft.add_turned(edit self, layout: Layout, sets: [TurnSet], map: SparseMap) -> Limits {
  var failures = List<u32>(), holes = List<u32>(), fewest = [map.failure_count; group_size]
  var most_holes = [map.hole_count; group_size]
  map.each_failure(position => failures.push(layout.slots[position]))
  map.each_hole(position => holes.push(layout.slots[position]))
  for turns in sets {
    start = @row_count()
    failure_counts = @add_rows(turns.slots, failures, [])
    middle = @row_count()
    hole_counts = @add_rows(turns.slots, holes, turns.uncovered)
    for k in 0..group_size {
      fewest[k] = min(fewest[k], failure_counts[k])
      most_holes[k] = max(most_holes[k], hole_counts[k])
    }

    @sets.push(ProbeSet { start, middle, end: @row_count(), failure_counts, hole_counts })
  }

  Limits {
    min_failures: fewest.min() else 0,
    max_failures: map.failure_count,
    max_holes: most_holes.max() else 0,
    max_inner_holes: map.hole_count,
  }
}

// Adds the table's rows at these indexes, and then the others. Returns how many slots each probe
// got that aren't spare.
inline fn Draft.add_rows(edit self, table: [Row], indexes: [u32], others: [Row]) -> Row {
  (start, spare) = (@slots.size, @spare)
  @slots.grow_by(padded(indexes.size + others.size) * group_size, spare)
  edit slots = @slots[start..]
  var counts: Row = [0; group_size]
  for at, index in indexes {
    copy_row(edit slots.chunk(at, group_size), table[index], spare, edit counts)
  }

  for at, row in others {
    copy_row(edit slots.chunk(indexes.size + at, group_size), row, spare, edit counts)
  }

  counts
}

inline fn copy_row(edit to: [u32], row: Row, spare: u32, edit counts: Row) {
  require to.size == group_size

  for k in 0..group_size {
    to[k] = row[k]
    counts[k] += u32(row[k] != spare)
  }
}

fn Draft.add_to_runs(edit self, index: Size, zone: Zone, limits: Limits) {
  if edit @runs.last() is some(run) and run.zone == zone {
    both = run.limits.with_those(limits)
    if both.max_failures - both.min_failures <= max_run_width(both.min_failures) {
      (run.end, run.limits) = (index + 1, both)
      return
    }
  }

  @runs.push(Run { start: index, end: index + 1, limits, zone })
}

// How far a run's counts of failures may range above its fewest. Longer runs set fewer screens, but
// one screen has to allow for the whole range, and so lets more pairs through. A sixth keeps it
// tight, and 2 more lets nearly clean maps share a run too. Neither number changes an answer.
fn max_run_width(min_failures: u32) -> u32 { min_failures / 6 + 2 }
