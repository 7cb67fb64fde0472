// The ways to turn a wafer's probe when every pair is compared.
//
// Of each pair, it's the later wafer that's turned. If that one is in the panel, the probe is
// turned back instead, which lines up the same dies. Many a turn back is also a turn forward.
import ./layout { Layout }
import ./rotation { Rotation }

pub data Turn {
  slots: List<u32>,      // Where the die at each position lands.
  uncovered: List<u32>,  // The slots that no die lands on.
  is_forward: Bool,
  is_back: Bool,
}

// The first turn leaves a map as it is.
pub fn find_turns(layout: Layout, rotations: [Rotation]) -> List<Turn> {
  var directions = Map<List<u32>, (Bool, Bool)>()
  for rotation in rotations[1..] {
    var forward = List.filled(layout.slots.size, layout.spare_slot()), back = copy forward
    for slot, position in layout.positions {
      target = rotation.targets[position] else continue
      if layout.slots[target] == layout.spare_slot() { continue }
      forward[position] = layout.slots[target]
      back[target] = u32(slot)
    }

    directions.get_or_insert(forward, (false, false)).0 = true
    directions.get_or_insert(back, (false, false)).1 = true
  }

  var turns: List<Turn> = [
    Turn { slots: layout.slots, uncovered: [], is_forward: true, is_back: true },
  ]
  for (slots, (is_forward, is_back)) in take directions.into_list() {
    uncovered = uncovered_by(layout, slots)
    turns.push(Turn { slots, uncovered, is_forward, is_back })
  }

  turns
}

fn uncovered_by(layout: Layout, slots: [u32]) -> List<u32> {
  var is_covered = List.filled(layout.spare_slot() + 1, false)
  for slot in slots { is_covered[slot] = true }
  List.filled_by(layout.die_count(), slot => u32(slot)).filter(slot => not is_covered[slot])
}
