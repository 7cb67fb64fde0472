// The ways to turn a wafer's probe when every pair is compared.
//
// Of each pair, it's the later wafer that's turned. If that one is in the panel, the probe is
// turned back instead, which lines up the same dies. Many a turn back is also a turn forward.
import parallel
import ./counters { Row, group_size }
import ./layout { Layout }
import ./rotation { Rotation }

// Sixteen turns side by side, so that a die is turned all those ways by copying one row.
pub data TurnSet {
  slots: List<Row>,      // Where the die in each slot lands, or the spare slot if that's outside.
  uncovered: List<Row>,  // The slots that no die lands on, and then the spare slot.
}

// The turns that only go forward come first, and those that only go back come last.
pub type Turns {
  pub readonly sets: List<TurnSet>,
  pub readonly count: Size,
  pub readonly unturned: Size,     // The first that goes both ways, which leaves a map as it is.
  pub readonly forward_end: Size,  // The first that only goes back.
}

data Directions { is_forward: Bool = false, is_back: Bool = false }

pub fn Turns.new(layout: Layout, rotations: [Rotation]) -> Turns {
  var found = Map<List<u32>, Directions>()
  for rotation in rotations[1..] {
    var forward = List.filled(layout.die_count(), layout.spare_slot()), back = copy forward
    for slot, position in layout.positions {
      landing = layout.slots[rotation.targets[position] else continue]
      if landing == layout.spare_slot() { continue }
      forward[slot] = landing
      back[landing] = u32(slot)
    }

    found.get_or_insert(forward, Directions {}).is_forward = true
    found.get_or_insert(back, Directions {}).is_back = true
  }

  var turns = found.filter((_, it) => not it.is_back).keys()
  unturned = turns.size
  turns.push(List.filled_by(layout.die_count(), slot => u32(slot)))
  turns.append(found.filter((_, it) => it.is_forward and it.is_back).keys())
  forward_end = turns.size
  turns.append(found.filter((_, it) => not it.is_forward).keys())

  // An unturned probe needs no table.
  sets = if turns.size == 1 {
    []
  } else {
    parallel.map(turns.chunks(group_size).list(), few => TurnSet(layout, few))
  }

  Turns { sets, count: turns.size, unturned, forward_end }
}

// How many probes a map takes up.
pub fn Turns.spacing(self) -> Size { max(@sets.size * group_size, 1) }

// The last turn is repeated to fill the set.
fn TurnSet.new(layout: Layout, turns: [List<u32>]) -> TurnSet {
  spare_row = [layout.spare_slot(); group_size]
  var slots = List.filled(layout.die_count(), spare_row), uncovered = List<Row>()
  for k in 0..group_size {
    var is_covered = List.filled(layout.die_count() + 1, false), count = 0
    for slot, landing in turns[min(k, turns.size - 1)] {
      slots[slot][k] = landing
      is_covered[landing] = true
    }

    for slot in layout.fringe_start..layout.die_count() {
      if is_covered[slot] { continue }
      uncovered.grow_to(count + 1, spare_row)
      uncovered[count][k] = slot
      count += 1
    }
  }

  TurnSet { slots, uncovered }
}
