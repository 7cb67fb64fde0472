// A *panel* holds the bit maps of 512 wafers, one to a lane. For each slot it has a column of the
// lanes that failed there, and one of those that have a hole there.
part proofs/panel

import ./batch { Entry, fetch_ahead }
import ./counters {
  Column, Group, Lane, Rows, bit_at, group_count, group_size, has_lane, lane_count, lanes_where,
  no_lanes, set_lane,
}
import ./layout { Layout, inner_count }
import ./sparse_map { SparseMap, count_by_list, lists_once }
import ./wafer { Die }

// Holes only matter once a lane has passed the screen. Where that's rare and they're few, a list of
// their slots, lane by lane, saves most of their columns' memory.
pub type Holes = columns(List<Column>) | listed(List<u32>)

// `made` has the columns of holes that are only listed.
pub inline fn Holes.columns_or(self, made: [Column]) -> [Column] {
  if self is :columns(columns) { columns[..] } else { made }
}

// A column takes as much memory as this many slots.
const slots_per_column = 16

// Columns that are made on demand cost time, again for each comparison that needs them. So holes
// are only listed if that takes this many times less memory. It changes no answer.
const min_list_saving = 4

// Lanes past the last wafer have no failures, so they match nothing.
pub type Panel {
  pub readonly failed: List<Column>,
  pub readonly holes: Holes,
  pub readonly die_count: u32,
  pub readonly fringe_start: u32,
  pub readonly wafers: Rows,  // Each lane's index in the batch.
  pub readonly failure_counts: Rows,
  pub readonly inner_failure_counts: Rows,  // These leave out the fringe.
  pub readonly hole_counts: Rows,
  pub readonly max_holes: u32,
  pub readonly maps: ProofOnly<List<List<Die>>>,  // Each wafer's die in each slot.
}
  claim @maps.size <= lane_count and every map in @maps { map.size == @die_count }
  claim are_columns(@failed, @maps, :failed, @die_count)
  claim are_counts(@failure_counts, @maps, :failed) and are_counts(@hole_counts, @maps, :untested)
  claim every group: Group, k: Lane { @hole_counts[group][k] <= @max_holes }
  claim are_inner_counts(@inner_failure_counts, @maps, @fringe_start)
  claim match @holes {
    :columns(columns) => are_columns(columns, @maps, :untested, @die_count)
    :listed(slots) => are_listed(slots, @maps)
  }

// A lane's bit is set in just the slots where its map has this kind of die.
pub spec fn are_columns(columns: [Column], maps: [List<Die>], kind: Die, die_count: Int) -> Bool {
  columns.size == die_count + 1 and every slot in 0..columns.size, group: Group, k: Lane {
    bit_at(columns[slot], group, k) == Int(has_die(maps, group * group_size + k, slot, kind))
  }
}

pub spec fn has_die(maps: [List<Die>], lane: Int, slot: Int, kind: Die) -> Bool {
  0 <= lane < maps.size and 0 <= slot < maps[lane].size and maps[lane][slot] == kind
}

pub spec fn are_counts(counts: Rows, maps: [List<Die>], kind: Die) -> Bool {
  every group: Group, k: Lane {
    counts[group][k] == count_in(maps, group * group_size + k, kind)
  }
}

pub spec fn are_inner_counts(counts: Rows, maps: [List<Die>], fringe_start: Int) -> Bool {
  every group: Group, k: Lane {
    if group * group_size + k < maps.size {
      counts[group][k] == inner_count(maps[group * group_size + k], fringe_start, :failed)
    }
  }
}

pub spec fn count_in(maps: [List<Die>], lane: Int, kind: Die) -> Int {
  if 0 <= lane < maps.size { maps[lane].count(die => die == kind) } else { 0 }
}

// Each lane holds the map of the wafer that it names.
pub spec fn Panel.holds(self, layout: Layout, wafers: [Entry], members: [u32]) -> Bool {
  @fringe_start == layout.fringe_start
    and @die_count == layout.positions.size
    and @maps.size == members.size
    and every lane, member in members {
      member < wafers.size
        and lane < lane_count
        and @wafers[lane / group_size][lane % group_size] == member
        and @maps[lane] == layout.by_slot(wafers[member].map.plain(layout.outline()))
    }
}

// `members` are indexes into `wafers`, one for each lane. The panel is `busy` if its lanes will
// often pass the screen.
pub fn Panel.new(layout: Layout, wafers: [Entry], members: [u32], is_busy: Bool = false) -> Panel {
  require members.size <= lane_count
  claim result.holds(layout, wafers, members)
  claim every member in members { wafers[member].map.is_sound(layout.outline()) }

  var lanes = Lanes { failed: List.filled(layout.die_count() + 1, no_lanes) }
  for lane, member in members {
    fetch_ahead(wafers, members, lane)
    lanes.add(layout, lane, member, wafers[member].map)
  }

  Lanes {
    failed,
    hole_slots,
    wafers: lane_wafers,
    failure_counts,
    inner_failure_counts,
    hole_counts,
    max_holes,
    maps,
  } = take lanes

  die_count = layout.die_count()
  holes: Holes = if is_busy or min_list_saving * hole_slots.size > slots_per_column * die_count {
    :columns(columns_of(hole_slots, hole_counts, die_count, maps))
  } else {
    :listed(copy hole_slots[..])
  }

  Panel {
    failed,
    holes,
    die_count,
    fringe_start: layout.fringe_start,
    wafers: lane_wafers,
    failure_counts,
    inner_failure_counts,
    hole_counts,
    max_holes,
    maps,
  }
}

const zeros: Rows = [no_lanes; group_count]

// A panel that's being filled.
data Lanes {
  failed: List<Column>,
  hole_slots: List<u32> = [],
  wafers: Rows = zeros,
  failure_counts: Rows = zeros,
  inner_failure_counts: Rows = zeros,
  hole_counts: Rows = zeros,
  max_holes: u32 = 0,
  maps: ProofOnly<List<List<Die>>> = proof_only([]),
}

// The packing of a map isn't proved, so this checks that it lists no position twice, and none
// outside the outline.
inline fn Lanes.add(edit self, layout: Layout, lane: Size, wafer: u32, map: SparseMap) {
  proved require @is_right(layout) and lane == @maps.size and lane < lane_count
  claim @is_right(layout) and map.is_sound(layout.outline())
  claim @maps == old @maps + [layout.by_slot(map.plain(layout.outline()))]
  claim every group: Group, k: Lane {
    @wafers[group][k]
      == if group * group_size + k == lane { wafer } else { (old @wafers)[group][k] }
  }

  inner = add_failures(edit @failed, layout, lane, map)
  add_holes(edit @hole_slots, @failed, layout, lane, map)
  (group, k) = (lane / group_size, lane % group_size)
  @wafers[group][k] = wafer
  @failure_counts[group][k] = map.failure_count
  @inner_failure_counts[group][k] = inner
  @hole_counts[group][k] = map.hole_count
  @max_holes = max(@max_holes, map.hole_count)
  @maps = proof_only(@maps + [layout.by_slot(map.plain(layout.outline()))])
  proof adds_a_lane(old self, self, layout, map)
}

// Returns how many of the failures aren't in the fringe.
inline fn add_failures(edit failed: [Column], layout: Layout, lane: Size, map: SparseMap) -> u32 {
  proved require failed.size == layout.positions.size + 1 and lane < lane_count
  claim lists_once(map.failure_list(), layout.outline())
    and map.failure_count == map.failure_list().size
  claim has_set(old failed, failed, layout, lane, map.failure_list())
  claim result == count_inner(layout, map.failure_list())

  var count = 0, inner = 0, previous = -1
  spec positions = map.failure_list()
  map.each_failure(position => {
    invariant 0 <= count <= positions.size and every one in positions[..count] { one <= previous }
    invariant lists_once(positions[..count], layout.outline())
    invariant inner == count_inner(layout, positions[..count])
    invariant has_set(old failed, failed, layout, lane, positions[..count])

    prove count < positions.size and position == positions[count]
    slot = next_slot(layout, position, edit previous)
    set_lane(edit failed[slot], lane)
    inner += Int(slot < layout.fringe_start)
    count += 1
  })

  if count != map.failure_count { panic("a map knows how many failures it has") }
  u32(inner)
}

inline fn add_holes(
  edit slots: List<u32>,
  failed: [Column],
  layout: Layout,
  lane: Size,
  map: SparseMap,
) {
  proved require lane < lane_count
  claim lists_once(map.hole_list(), layout.outline()) and map.hole_count == map.hole_list().size
  claim has_listed(old slots, slots, failed, layout, lane, map.hole_list())

  var count = 0, previous = -1
  spec positions = map.hole_list()
  map.each_hole(position => {
    invariant 0 <= count <= positions.size and every one in positions[..count] { one <= previous }
    invariant lists_once(positions[..count], layout.outline())
    invariant has_listed(old slots, slots, failed, layout, lane, positions[..count])

    prove count < positions.size and position == positions[count]
    slot = next_slot(layout, position, edit previous)
    if has_lane(failed[slot], lane / group_size, lane % group_size) {
      panic("a hole isn't a failure")
    }

    slots.push(slot)
    count += 1
  })

  if count != map.hole_count { panic("a map knows how many holes it has") }
}

inline fn next_slot(layout: Layout, position: Int, edit previous: Int) -> u32 {
  slot = layout.slots[position]
  if position <= previous or slot >= layout.positions.size {
    panic("a map lists positions of the outline, in rising order")
  }

  previous = position
  slot
}

// For a panel whose holes are listed as these slots.
pub fn Panel.hole_columns(self, slots: [u32]) -> List<Column> {
  proved require @holes is :listed(own) and own == slots
  claim are_columns(result, @maps, :untested, @die_count)

  columns_of(slots, @hole_counts, @die_count, @maps)
}

fn columns_of(
  slots: [u32],
  counts: Rows,
  die_count: u32,
  maps: ProofOnly<List<List<Die>>>,
) -> List<Column> {
  proved require are_listed(slots, maps) and are_counts(counts, maps, :untested)
  claim are_columns(result, maps, :untested, die_count)

  var columns = List.filled(Int(die_count) + 1, no_lanes), start = 0
  for lane in 0..lane_count {
    invariant start == hole_start(maps, lane) and columns.size == die_count + 1
    invariant every slot in 0..columns.size, group: Group, k: Lane {
      bit_at(columns[slot], group, k) == Int(
        group * group_size + k < lane and has_die(maps, group * group_size + k, slot, :untested)
      )
    }

    end = start + counts[lane / group_size][lane % group_size]
    set_slots(edit columns, slots[start..end], lane)
    start = end
  }

  columns
}

inline fn set_slots(edit columns: [Column], slots: [u32], lane: Size) {
  proved require lane < lane_count
  claim every slot in 0..columns.size, group: Group, k: Lane {
    bit_at(columns[slot], group, k)
      == if group * group_size + k == lane and slots.any(one => one == slot) {
        1
      } else {
        bit_at((old columns)[slot], group, k)
      }
  }

  for slot in slots { set_lane(edit columns[slot], lane) }
}

// The lanes whose wafers are earlier in the batch than this one.
pub inline fn Panel.lanes_before(self, wafer: u32) -> Column {
  lanes_where((group, k) => @wafers[group][k] < wafer)
}

// Asks for the next few columns of failures, so that they're in the cache by the panel's turn.
pub inline fn Panel.prefetch_columns(self, edit fetched: Int) {
  if fetched >= @failed.size { return }
  for k in 0..4 { @failed.prefetch(fetched + k) }
  fetched += 4
}
