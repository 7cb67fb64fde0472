// Compares a probe with the 512 maps of a panel, over the positions that were tested on both.
//
// The failures that every pair shares are counted, by adding up the panel's columns at the probe's
// failures. The other three counts of an Overlap are only made if a lane passes the screen.
part proofs/comparison

import masks
import ./counters {
  Column, Counter, Counts, Group, Lane, Row, all_lanes, flips_lanes, bit_at, group_size, groups_of,
  no_lanes, plain_count,
}
import ./layout { slots_with }
import ./overlap { Overlap, pair_count, pairs_add_up }
import ./panel { Panel, are_columns }
import ./probes { Probes, is_padded_list }
import ./screen { Screen }
import ./wafer { Die }

// One serves all the comparisons with a panel, and no other panel.
pub type Comparison {
  pub readonly passed: Column = no_lanes,  // The lanes that passed the last screening.
  probe_failures: u32 = 0,
  probe_holes: u32 = 0,
  hole_columns: List<Column> = [],  // If the panel only lists its holes, these are made on demand.
  counter: Counter = Counter(),
  hidden: Counter = Counter(),  // For `pass_hiders`, which has to leave `counter` alone.
  shared: Counts = Counts(),
  under_lane_holes: Counts = Counts(),   // The probe's failures that each lane didn't test.
  under_probe_holes: Counts = Counts(),  // Each lane's failures that the probe didn't test.
  shared_holes: Counts = Counts(),
}

// The fields of an Overlap for each lane of a group, with the probe as its first set.
pub data Overlaps { total: Row, first: Row, second: Row, shared: Row }

pub fn Overlaps.at(self, k: Int) -> Overlap {
  Overlap { total: @total[k], first: @first[k], second: @second[k], shared: @shared[k] }
}

// It has no hole columns from another panel.
pub spec fn Comparison.serves(self, panel: Panel) -> Bool {
  @hole_columns.size == 0 or are_columns(@hole_columns, panel.maps, :untested, panel.die_count)
}

// `screen` has counted what each lane shares with a probe of these dies.
pub spec fn Comparison.has_screened(self, panel: Panel, dies: [Die]) -> Bool {
  dies.size == panel.die_count and has_pairs(@counter, panel, dies, :failed, :failed)
}

pub spec fn Comparison.shared_at(self, group: Group, k: Lane) -> Int { @counter.at(group, k) }

// `count_the_rest` has made the other counts.
pub spec fn Comparison.has_counted(self, panel: Panel, dies: [Die]) -> Bool {
  dies.size == panel.die_count
    and @probe_failures == dies.count(die => die == :failed)
    and @probe_holes == dies.count(die => die == :untested)
    and are_pairs(@shared, panel, dies, :failed, :failed)
    and are_pairs(@under_lane_holes, panel, dies, :failed, :untested)
    and are_pairs(@under_probe_holes, panel, dies, :untested, :failed)
    and are_pairs(@shared_holes, panel, dies, :untested, :untested)
}

pub fn Comparison.new() -> Comparison {
  claim every panel: Panel { result.serves(panel) }

  Comparison {}
}

// Counts what each lane shares with a probe, and returns whether any passes the screen.
pub inline fn Comparison.screen(
  edit self,
  panel: Panel,
  probes: Probes,
  probe: Size,
  screen: Screen,
) -> Bool {
  claim if (old self).serves(panel) { @serves(panel) }
  claim every dies: List<Die> {
    if probes.holds(probe, dies)
        and dies.size == panel.die_count
        and slots_with(dies, :failed).size <= screen.max_count {
      @has_screened(panel, dies)
    }
  }

  claim every group: Group, k: Lane {
    if @shared_at(group, k) >= screen.min_shared.at(group, k) {
      result and bit_at(@passed, group, k) == 1
    }
  }

  (set, list) = (probes.sets[probe / group_size], probe % group_size)
  @counter.count(panel.failed, probes.slots, list, set.start, set.middle, screen.max_count)
  prove every dies: List<Die> {
    if probes.holds(probe, dies)
        and dies.size == panel.die_count
        and slots_with(dies, :failed).size <= screen.max_count {
      @has_screened(panel, dies)
    }
  } by {
    counts_pairs(
      panel, panel.failed, probes.slots.items, list, set.start, set.middle, dies, :failed, :failed,
    )
  }

  below = @counter.below(screen.min_shared)
  for k in 0..group_size { @passed[k] = ~below[k] }
  proof flips_lanes(below, @passed)
  masks.bitmask_x16(k => below[k] != 0xffff_ffff) != 0
}

// Does nothing if the panel has columns of its own, or they've been made already.
inline fn Comparison.make_hole_columns(edit self, panel: Panel) {
  if @hole_columns.is_empty() and panel.holes is :listed(slots) {
    @hole_columns = panel.hole_columns(slots)
  }
}

// Follows `screen`. Also passes the lanes whose holes hide more of the probe's failures than
// `max_hidden`, and returns whether there are any.
pub simd fn Comparison.pass_hiders(
  edit self,
  panel: Panel,
  probes: Probes,
  probe: Size,
  max_hidden: Counter,
  max_count: u32,
) -> Bool {
  @make_hole_columns(panel)
  holes = panel.holes.columns_or(@hole_columns)
  set = probes.sets[probe / group_size]
  @hidden.count(holes, probes.slots, probe % group_size, set.start, set.middle, max_count)
  hiders = max_hidden.below(@hidden)
  for k in 0..group_size { @passed[k] |= hiders[k] }
  groups_of(hiders) != 0
}

// Makes all the counts, with no screen.
pub simd fn Comparison.count_all(edit self, panel: Panel, probes: Probes, probe: Size) {
  (set, list) = (probes.sets[probe / group_size], probe % group_size)
  @counter.count(panel.failed, probes.slots, list, set.start, set.middle, set.failure_counts[list])
  @count_the_rest(panel, probes, probe)
}

// Forgets the other lanes that passed, and returns whether any are left.
pub inline fn Comparison.keep_only(edit self, wanted: Column) -> Bool {
  claim identical(self, Comparison { ..old self, passed: @passed })
  claim every group: Group, k: Lane {
    if wanted == all_lanes and bit_at(old @passed, group, k) == 1 {
      result and bit_at(@passed, group, k) == 1
    }
  }

  for k in 0..group_size { @passed[k] &= wanted[k] }
  prove if wanted == all_lanes { @passed == old @passed }
  groups_of(@passed) != 0
}

// Follows `screen`, with the same panel and probe.
pub simd fn Comparison.count_the_rest(edit self, panel: Panel, probes: Probes, probe: Size) {
  claim @passed == old @passed
  claim if (old self).serves(panel) { @serves(panel) }
  claim every dies: List<Die> {
    if (old self).serves(panel)
        and (old self).has_screened(panel, dies)
        and probes.holds(probe, dies) {
      @has_counted(panel, dies)
    }
  }

  set = probes.sets[probe / group_size]
  k = probe % group_size
  (@probe_failures, @probe_holes) = (set.failure_counts[k], set.hole_counts[k])
  @make_hole_columns(panel)
  holes = panel.holes.columns_or(@hole_columns)
  @shared.read_from(@counter)
  @counter.count(holes, probes.slots, k, set.start, set.middle, panel.max_holes)
  @under_lane_holes.read_from(@counter)
  @counter.count(panel.failed, probes.slots, k, set.middle, set.end, @probe_holes)
  @under_probe_holes.read_from(@counter)
  @counter.count(holes, probes.slots, k, set.middle, set.end, @probe_holes)
  @shared_holes.read_from(@counter)

  prove every dies: List<Die> {
    if (old self).serves(panel)
        and (old self).has_screened(panel, dies)
        and probes.holds(probe, dies) {
      @has_counted(panel, dies)
    }
  } by {
    items = probes.slots.items
    counts_pairs(panel, holes, items, k, set.start, set.middle, dies, :failed, :untested)
    counts_pairs(panel, panel.failed, items, k, set.middle, set.end, dies, :untested, :failed)
    counts_pairs(panel, holes, items, k, set.middle, set.end, dies, :untested, :untested)
  }
}

// These are a lane's die-by-die counts. A lane past the last wafer shares nothing.
pub spec fn are_plain(overlap: Overlap, dies: [Die], panel: Panel, lane: Int) -> Bool {
  if 0 <= lane < panel.maps.size {
    overlap.counts(dies, panel.maps[lane])
  } else {
    overlap.shared == 0
  }
}

// Follows `count_the_rest`.
pub inline fn Comparison.overlaps(self, panel: Panel, group: Group) -> Overlaps {
  claim every dies: List<Die>, k: Lane {
    if @has_counted(panel, dies) { are_plain(result.at(k), dies, panel, group * group_size + k) }
  } by {
    if group * group_size + k < panel.maps.size {
      pairs_add_up(dies, panel.maps[group * group_size + k])
    }
  }

  var total = @shared_holes.row(group)
  var first = @under_lane_holes.row(group), second = @under_probe_holes.row(group)
  probe_tested = panel.die_count - @probe_holes
  for k in 0..group_size {
    total[k] = probe_tested - (panel.hole_counts[group][k] - total[k])
    first[k] = @probe_failures - first[k]
    second[k] = panel.failure_counts[group][k] - second[k]
  }

  Overlaps { total, first, second, shared: @shared.row(group) }
}
