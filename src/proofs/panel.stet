// The steps of the proof that a panel holds its wafers' maps.
part of panel

// Where a lane's holes begin, if they're listed.
spec fn hole_start(maps: [List<Die>], lane: Int) -> Int {
  claim result >= 0
  decreases lane

  if lane <= 0 {
    0
  } else {
    hole_start(maps, lane - 1) + count_in(maps, lane - 1, :untested)
  }
}

spec fn are_listed(slots: [u32], maps: [List<Die>]) -> Bool {
  every lane in 0..maps.size { lists_holes(slots, hole_start(maps, lane), maps[lane]) }
}

// The map's holes are listed from `start` on.
spec fn lists_holes(slots: [u32], start: Int, map: [Die]) -> Bool {
  end = start + map.count(die => die == :untested)
  0 <= start <= end <= slots.size and every slot in 0..(1 << 32) {
    slots[start..end].any(one => one == slot) == (slot < map.size and map[slot] == :untested)
  }
}

spec fn Lanes.is_right(self, layout: Layout) -> Bool {
  die_count = layout.positions.size
  (every map in @maps { map.size == die_count })
    and are_columns(@failed, @maps, :failed, die_count)
    and are_counts(@failure_counts, @maps, :failed)
    and are_counts(@hole_counts, @maps, :untested)
    and (every group: Group, k: Lane { @hole_counts[group][k] <= @max_holes })
    and are_inner_counts(@inner_failure_counts, @maps, layout.fringe_start)
    and are_listed(@hole_slots, @maps)
    and @hole_slots.size == hole_start(@maps, @maps.size)
}

// The lane's bit has been set at these positions, and nothing else has changed.
spec fn has_set(
  before: [Column],
  after: [Column],
  layout: Layout,
  lane: Int,
  positions: [Int],
) -> Bool {
  after.size == before.size and every slot in 0..after.size, group: Group, k: Lane {
    bit_at(after[slot], group, k)
      == if group * group_size + k == lane
          and slot < layout.positions.size
          and positions.has(layout.positions[slot]) {
            1
          } else {
            bit_at(before[slot], group, k)
          }
  }
}

// These positions' slots have been added, and the lane has failed at none of them.
spec fn has_listed(
  before: [u32],
  after: [u32],
  failed: [Column],
  layout: Layout,
  lane: Int,
  positions: [Int],
) -> Bool {
  0 <= lane < lane_count
    and after.size == before.size + positions.size
    and before.is_prefix_of(after)
    and every at, position in positions {
      0 <= position < layout.slots.size
        and after[before.size + at] == layout.slots[position]
        and layout.slots[position] < failed.size
        and bit_at(failed[layout.slots[position]], lane / group_size, lane % group_size) == 0
    }
}

spec fn count_inner(layout: Layout, positions: [Int]) -> Int {
  positions.count(position => (layout.slots.get(position) else 0) < layout.fringe_start)
}

// A sound map has as many failures and holes in its slots as it lists.
proof fn counts_are_listed(layout: Layout, map: SparseMap, kind: Die, positions: [Int]) {
  require lists_once(positions, layout.outline())
  require every slot, die in layout.by_slot(map.plain(layout.outline())) {
    (die == kind) == positions.has(layout.positions[slot])
  }

  claim layout.by_slot(map.plain(layout.outline())).count(die => die == kind) == positions.size
  claim inner_count(layout.by_slot(map.plain(layout.outline())), layout.fringe_start, kind)
    == count_inner(layout, positions)

  dies = layout.by_slot(map.plain(layout.outline()))
  slots = positions.map(position => Int(layout.slots.get(position) else 0))
  prove every slot in 0..dies.size { slots.has(slot) == (dies[slot] == kind) }
  count_by_list(slots, dies.size, _ => true)
  count_by_list(slots, dies.size, slot => slot < layout.fringe_start)
}

proof fn lists_a_lane(before: [u32], after: [u32], maps: [List<Die>], dies: List<Die>) {
  require are_listed(before, maps),
    before.size == hole_start(maps, maps.size),
    before.is_prefix_of(after)
  require lists_holes(after, before.size, dies),
    after.size == before.size + dies.count(die => die == :untested)
  claim are_listed(after, maps + [dies]) and after.size == hole_start(maps + [dies], maps.size + 1)
}

proof fn adds_a_lane(before: Lanes, after: Lanes, layout: Layout, map: SparseMap) {
  require before.is_right(layout), before.maps.size < lane_count
  require after.maps == before.maps + [layout.by_slot(map.plain(layout.outline()))]
  require lists_once(map.failure_list(), layout.outline()),
    map.failure_count == map.failure_list().size
  require lists_once(map.hole_list(), layout.outline()), map.hole_count == map.hole_list().size
  require has_set(before.failed, after.failed, layout, before.maps.size, map.failure_list())
  require has_listed(
    before.hole_slots,
    after.hole_slots,
    after.failed,
    layout,
    before.maps.size,
    map.hole_list(),
  )
  require every group: Group, k: Lane {
    if group * group_size + k == before.maps.size {
      after.inner_failure_counts[group][k] == count_inner(layout, map.failure_list())
        and after.failure_counts[group][k] == map.failure_count
        and after.hole_counts[group][k] == map.hole_count
    } else {
      after.inner_failure_counts[group][k] == before.inner_failure_counts[group][k]
        and after.failure_counts[group][k] == before.failure_counts[group][k]
        and after.hole_counts[group][k] == before.hole_counts[group][k]
    }
  }

  require after.max_holes == max(before.max_holes, map.hole_count)
  claim after.is_right(layout) and map.is_sound(layout.outline())

  dies = layout.by_slot(map.plain(layout.outline()))
  prove every at in map.hole_list() { not map.failure_list().has(at) }

  counts_are_listed(layout, map, :failed, map.failure_list())
  counts_are_listed(layout, map, :untested, map.hole_list())
  prove are_columns(after.failed, after.maps, :failed, layout.positions.size)
  prove are_counts(after.failure_counts, after.maps, :failed)
  prove are_counts(after.hole_counts, after.maps, :untested)
  lists_a_lane(before.hole_slots, after.hole_slots, before.maps, dies)
}
