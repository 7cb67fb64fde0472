// A *panel* holds the bit maps of 512 wafers, one to a lane. For each slot it has a column of the
// lanes that failed there, and one of those that have a hole there.
import ./batch { Entry, each_map }
import ./counters { Column, Rows, group_count, group_size, lane_count, no_lanes, set_lane }
import ./layout { Layout }

// Lanes past the last wafer have no failures, so they match nothing.
pub data Panel {
  failed: List<Column>,
  holes: List<Column>,
  die_count: u32,
  wafers: Rows,  // Each lane's index in the batch.
  failure_counts: Rows,
  inner_failure_counts: Rows,  // These leave out the fringe.
  hole_counts: Rows,
  max_holes: u32,
}

// `members` are indexes into `wafers`, one for each lane.
pub fn Panel.new(layout: Layout, wafers: [Entry], members: [u32]) -> Panel {
  require members.size <= lane_count

  zeros = [no_lanes; group_count]
  var panel = Panel {
    failed: List.filled(layout.die_count() + 1, no_lanes),
    holes: List.filled(layout.die_count() + 1, no_lanes),
    die_count: layout.die_count(),
    wafers: zeros,
    failure_counts: zeros,
    inner_failure_counts: zeros,
    hole_counts: zeros,
    max_holes: 0,
  }

  each_map(wafers, members, (lane, map) => {
    var inner_count = 0
    map.each_failure(position => {
      slot = layout.slots[position]
      set_lane(edit panel.failed[slot], lane)
      inner_count += Int(slot < layout.fringe_start)
    })

    map.each_hole(position => set_lane(edit panel.holes[layout.slots[position]], lane))
    (group, k) = (lane / group_size, lane % group_size)
    panel.wafers[group][k] = members[lane]
    panel.failure_counts[group][k] = map.failure_count
    panel.inner_failure_counts[group][k] = u32(inner_count)
    panel.hole_counts[group][k] = map.hole_count
    panel.max_holes = max(panel.max_holes, map.hole_count)
  })

  panel
}

// Asks for the next few columns of failures, so that they're in the cache by the panel's turn.
pub inline fn Panel.prefetch_columns(self, edit fetched: Int) {
  if fetched >= @failed.size { return }
  for k in 0..4 { @failed.prefetch(fetched + k) }
  fetched += 4
}
