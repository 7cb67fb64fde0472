// The terms of the proof that probes list their maps.
part of probes

spec fn Listing.lists(self, dies: [Die]) -> Bool {
  @failures.map(slot => Int(slot)) == slots_with(dies, :failed)
    and @holes.map(slot => Int(slot)) == slots_with(dies, :untested)
}

// What the listing's probe has in a row of its set.
spec fn Listing.item_at(self, set: ProbeSet, row: Int, spare: u32) -> u32 {
  (if row < set.middle { @failures.get(row - set.start) } else { @holes.get(row - set.middle) })
    else spare
}

// The set takes up the rows that were added, which are spare, and enough for lists of these sizes.
spec fn ProbeSet.has_room(
  self,
  before: [u32],
  after: [u32],
  counts: [(u32, u32)],
  spare: u32,
) -> Bool {
  before.size == @start * group_size
    and after.size == @end * group_size
    and before.is_prefix_of(after)
    and (every at in before.size..after.size { after[at] == spare })
    and @start <= @middle <= @end
    and (@middle - @start) % stride == 0
    and (@end - @middle) % stride == 0
    and every k, (failures, holes) in counts {
      k < group_size
        and @failure_counts[k] == failures
        and @hole_counts[k] == holes
        and @start + failures <= @middle
        and @middle + holes <= @end
    }
}

spec fn Limits.admit_listing(self, list: Listing, fringe_start: u32) -> Bool {
  @min_failures <= list.failures.size <= @max_failures
    and list.holes.size <= @max_holes
    and list.holes.count(slot => slot < fringe_start) <= @max_inner_holes
}

proof fn admits_its_map(limits: Limits, list: Listing, dies: [Die], fringe_start: u32) {
  require limits.admit_listing(list, fringe_start), list.lists(dies)
  claim limits.admit(dies, fringe_start)

  prove list.holes.count(slot => slot < fringe_start)
    == slots_with(dies, :untested).count(slot => slot < fringe_start)
}
