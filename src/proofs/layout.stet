// Why counting slot by slot is counting die by die.
part of layout

// Nothing outside the outline was tested on the second map, so the slots leave out nothing.
pub proof fn slots_suffice(layout: Layout, a: [Die], b: [Die], overlap: Overlap) {
  require a.size == layout.slots.size, b.size == layout.slots.size
  require every at, die in b { die is :untested or layout.outline()[at] }
  claim overlap.counts(layout.by_slot(a), layout.by_slot(b)) == overlap.counts(a, b)

  same_pairs(layout, a, b, :failed, :failed)
}

proof fn same_pairs(layout: Layout, a: [Die], b: [Die], on_a: Die, on_b: Die) {
  require a.size == layout.slots.size, b.size == layout.slots.size, on_b is not :untested
  require every at, die in b { die is :untested or layout.outline()[at] }
  claim pair_count(layout.by_slot(a), layout.by_slot(b), on_a, on_b) == pair_count(a, b, on_a, on_b)

  positions = layout.positions.map(position => Int(position))
  prove every at in 0..a.size {
    if b[at] == on_b { positions.has(at) }
  } by {
    prove positions[layout.slots[at]] == at
  }

  count_by_list(positions, a.size, at => is_pair(a, b, at, on_a, on_b))
  prove pair_count(layout.by_slot(a), layout.by_slot(b), on_a, on_b)
    == positions.count(at => is_pair(a, b, at, on_a, on_b))
}

spec fn is_pair(a: [Die], b: [Die], at: Int, on_a: Die, on_b: Die) -> Bool {
  0 <= at < min(a.size, b.size) and a[at] == on_a and b[at] == on_b
}
