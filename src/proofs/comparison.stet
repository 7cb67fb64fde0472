// Why adding up a panel's columns at a probe's slots is counting die by die.
part of comparison

spec fn lane_pairs(panel: Panel, lane: Int, dies: [Die], on_probe: Die, on_lane: Die) -> Int {
  if 0 <= lane < panel.maps.size {
    pair_count(dies, panel.maps[lane], on_probe, on_lane)
  } else {
    0
  }
}

spec fn has_pairs(
  counter: Counter,
  panel: Panel,
  dies: [Die],
  on_probe: Die,
  on_lane: Die,
) -> Bool {
  every group: Group, k: Lane {
    counter.at(group, k) == lane_pairs(panel, group * group_size + k, dies, on_probe, on_lane)
  }
}

spec fn are_pairs(counts: Counts, panel: Panel, dies: [Die], on_probe: Die, on_lane: Die) -> Bool {
  every group: Group, k: Lane {
    counts.at(group, k) == lane_pairs(panel, group * group_size + k, dies, on_probe, on_lane)
  }
}

// The spare slots at the end of a list add nothing.
proof fn counts_slots(
  columns: [Column],
  items: [u32],
  list: Lane,
  start: Int,
  end: Int,
  slots: [Int],
  group: Group,
  k: Lane,
) {
  require 0 <= start, start + slots.size <= end, end * group_size <= items.size, columns.size > 0
  require every slot in slots { 0 <= slot < columns.size }
  require every row in start..end {
    items[row * group_size + list]
      == if row - start < slots.size { slots[row - start] } else { columns.size - 1 }
  }

  require bit_at(columns[columns.size - 1], group, k) == 0
  claim plain_count(columns, items, list, start, end, group, k)
    == slots.count(slot => 0 <= slot < columns.size and bit_at(columns[slot], group, k) == 1)
  decreases end - start

  if end > start {
    counts_slots(
      columns,
      items,
      list,
      start,
      end - 1,
      slots[..min(slots.size, end - 1 - start)],
      group,
      k,
    )
  }
}

proof fn counts_pairs(
  panel: Panel,
  columns: [Column],
  items: [u32],
  list: Lane,
  start: Int,
  end: Int,
  dies: [Die],
  on_probe: Die,
  on_lane: Die,
) {
  require are_columns(columns, panel.maps, on_lane, panel.die_count), dies.size == panel.die_count
  require is_padded_list(items, list, start, end, slots_with(dies, on_probe), dies.size)
  claim slots_with(dies, on_probe).size == dies.count(die => die == on_probe)
  claim every group: Group, k: Lane {
    plain_count(columns, items, list, start, end, group, k)
      == lane_pairs(panel, group * group_size + k, dies, on_probe, on_lane)
  } by {
    counts_slots(columns, items, list, start, end, slots_with(dies, on_probe), group, k)
  }

  claim every group: Group, k: Lane {
    lane_pairs(panel, group * group_size + k, dies, on_probe, on_lane)
        <= slots_with(dies, on_probe).size
      and (on_lane is not :untested
        or lane_pairs(panel, group * group_size + k, dies, on_probe, on_lane) <= panel.max_holes)
  }
}
