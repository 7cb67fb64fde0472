// Compares a probe with the 512 maps of a panel, over the positions that were tested on both.
//
// The failures that every pair shares are counted, by adding up the panel's columns at the probe's
// failures. The other three counts of an Overlap are only made if a lane passes the screen.
import masks
import ./counters { Column, Counter, Counts, Group, Row, group_size, groups_of, no_lanes }
import ./overlap { Overlap }
import ./panel { Panel }
import ./probes { Probes }
import ./screen { Screen }

// One serves all the comparisons with a panel, and no other panel.
pub type Comparison {
  pub readonly passed: Column = no_lanes,  // The lanes that passed the last screening.
  probe_failures: u32 = 0,
  probe_holes: u32 = 0,
  hole_columns: List<Column> = [],  // If the panel only lists its holes, these are made on demand.
  counter: Counter = Counter(),
  shared: Counts = Counts(),
  under_lane_holes: Counts = Counts(),   // The probe's failures that each lane didn't test.
  under_probe_holes: Counts = Counts(),  // Each lane's failures that the probe didn't test.
  shared_holes: Counts = Counts(),
}

// The fields of an Overlap for each lane of a group, with the probe as its first set.
pub data Overlaps { total: Row, first: Row, second: Row, shared: Row }

pub fn Overlaps.at(self, k: Int) -> Overlap {
  Overlap { total: @total[k], first: @first[k], second: @second[k], shared: @shared[k] }
}

pub fn Comparison.new() -> Comparison { Comparison {} }

// Counts what each lane shares with a probe, and returns whether any passes the screen.
pub inline fn Comparison.screen(
  edit self,
  panel: Panel,
  probes: Probes,
  probe: Size,
  screen: Screen,
) -> Bool {
  set = probes.sets[probe / group_size]
  @counter.count(
    panel.failed,
    probes.slots,
    probe % group_size,
    set.start,
    set.middle,
    screen.max_count,
  )
  below = @counter.below(screen.min_shared)
  for k in 0..group_size { @passed[k] = ~below[k] }
  masks.bitmask_x16(k => below[k] != 0xffff_ffff) != 0
}

// Forgets the other lanes that passed, and returns whether any are left.
pub inline fn Comparison.keep_only(edit self, wanted: Column) -> Bool {
  for k in 0..group_size { @passed[k] &= wanted[k] }
  groups_of(@passed) != 0
}

// Follows `screen`, with the same panel and probe.
pub simd fn Comparison.count_the_rest(edit self, panel: Panel, probes: Probes, probe: Size) {
  set = probes.sets[probe / group_size]
  k = probe % group_size
  (@probe_failures, @probe_holes) = (set.failure_counts[k], set.hole_counts[k])
  if @hole_columns.is_empty() and panel.holes is :listed(slots) {
    @hole_columns = panel.hole_columns(slots)
  }

  holes = if panel.holes is :columns(columns) { columns[..] } else { @hole_columns[..] }
  @shared.read_from(@counter)
  @counter.count(holes, probes.slots, k, set.start, set.middle, panel.max_holes)
  @under_lane_holes.read_from(@counter)
  @counter.count(panel.failed, probes.slots, k, set.middle, set.end, @probe_holes)
  @under_probe_holes.read_from(@counter)
  @counter.count(holes, probes.slots, k, set.middle, set.end, @probe_holes)
  @shared_holes.read_from(@counter)
}

// Follows `count_the_rest`.
pub inline fn Comparison.overlaps(self, panel: Panel, group: Group) -> Overlaps {
  var total = @shared_holes.row(group)
  var first = @under_lane_holes.row(group), second = @under_probe_holes.row(group)
  probe_tested = panel.die_count - @probe_holes
  for k in 0..group_size {
    total[k] = probe_tested - (panel.hole_counts[group][k] - total[k])
    first[k] = @probe_failures - first[k]
    second[k] = panel.failure_counts[group][k] - second[k]
  }

  Overlaps { total, first, second, shared: @shared.row(group) }
}
