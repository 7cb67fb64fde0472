// A *panel* holds the bit maps of 512 wafers, one to a lane. For each slot it has a column of the
// lanes that failed there, and one of those that have a hole there.
import ./batch { Entry, each_map }
import ./counters {
  Column, Rows, group_count, group_size, lane_count, lanes_where, no_lanes, set_lane,
}
import ./layout { Layout }

// Holes only matter once a lane has passed the screen. Where that's rare and they're few, a list of
// their slots, lane by lane, saves most of their columns' memory.
pub type Holes = columns(List<Column>) | listed(List<u32>)

// A column takes as much memory as this many slots.
const slots_per_column = 16

// Lanes past the last wafer have no failures, so they match nothing.
pub data Panel {
  failed: List<Column>,
  holes: Holes,
  die_count: u32,
  wafers: Rows,  // Each lane's index in the batch.
  failure_counts: Rows,
  inner_failure_counts: Rows,  // These leave out the fringe.
  hole_counts: Rows,
  max_holes: u32,
}

// `members` are indexes into `wafers`, one for each lane. The panel is `busy` if its lanes will
// often pass the screen.
pub fn Panel.new(layout: Layout, wafers: [Entry], members: [u32], is_busy: Bool = false) -> Panel {
  require members.size <= lane_count

  zeros = [no_lanes; group_count]
  var panel = Panel {
    failed: List.filled(layout.die_count() + 1, no_lanes),
    holes: :listed([]),
    die_count: layout.die_count(),
    wafers: zeros,
    failure_counts: zeros,
    inner_failure_counts: zeros,
    hole_counts: zeros,
    max_holes: 0,
  }

  var hole_slots = List<u32>()
  each_map(wafers, members, (lane, map) => {
    var inner_count = 0
    map.each_failure(position => {
      slot = layout.slots[position]
      set_lane(edit panel.failed[slot], lane)
      inner_count += Int(slot < layout.fringe_start)
    })

    map.each_hole(position => hole_slots.push(layout.slots[position]))
    (group, k) = (lane / group_size, lane % group_size)
    panel.wafers[group][k] = members[lane]
    panel.failure_counts[group][k] = map.failure_count
    panel.inner_failure_counts[group][k] = u32(inner_count)
    panel.hole_counts[group][k] = map.hole_count
    panel.max_holes = max(panel.max_holes, map.hole_count)
  })

  panel.holes = if is_busy or 4 * hole_slots.size > slots_per_column * layout.die_count() {
    :columns(panel.hole_columns(hole_slots))
  } else {
    :listed(copy hole_slots[..])
  }

  panel
}

pub fn Panel.hole_columns(self, slots: [u32]) -> List<Column> {
  var columns = List.filled(@failed.size, no_lanes), start = 0
  for lane in 0..lane_count {
    end = start + @hole_counts[lane / group_size][lane % group_size]
    for slot in slots[start..end] { set_lane(edit columns[slot], lane) }
    start = end
  }

  columns
}

// The lanes whose wafers are earlier in the batch than this one.
pub inline fn Panel.lanes_before(self, wafer: u32) -> Column {
  lanes_where((group, k) => @wafers[group][k] < wafer)
}

// Asks for the next few columns of failures, so that they're in the cache by the panel's turn.
pub inline fn Panel.prefetch_columns(self, edit fetched: Int) {
  if fetched >= @failed.size { return }
  for k in 0..4 { @failed.prefetch(fetched + k) }
  fetched += 4
}
