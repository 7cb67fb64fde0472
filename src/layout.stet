// Gives each position of the batch's outline a *slot*, which is the index of its column in a panel.
import ./rotation { Rotation }
import ./wafer { Die }

pub type Layout {
  pub readonly positions: List<u32>,  // For each slot.

  // For each position. Those outside the outline have the *spare slot*, whose column is empty.
  pub readonly slots: List<u32>,

  // The *fringe* is the positions that a turn can carry out of the outline, or leave without a die.
  // It has the slots from this one on.
  pub readonly fringe_start: u32,
}

pub fn Layout.new(outline: [Bool], rotations: [Rotation]) -> Layout {
  var is_inner = copy outline
  for turn in rotations {
    var is_covered = List.filled(outline.size, false)
    for position, landing in turn.targets {
      if landing is some(target) and outline[position] and outline[target] {
        is_covered[target] = true
      } else {
        is_inner[position] = false
      }
    }

    for position, edit inner in is_inner { inner &= is_covered[position] }
  }

  all = List.filled_by(outline.size, position => u32(position))
  inner = all.filter(position => is_inner[position])
  positions = inner + all.filter(position => outline[position] and not is_inner[position])
  var slots = List.filled(outline.size, u32(positions.size))
  for slot, position in positions { slots[position] = u32(slot) }
  Layout { positions, slots, fringe_start: u32(inner.size) }
}

pub fn Layout.die_count(self) -> u32 { u32(@positions.size) }

pub fn Layout.spare_slot(self) -> u32 { @die_count() }

// Returns the slots at which a map on the batch's grid has this kind of die.
pub fn Layout.slots_of(self, wanted: Die, dies: [Die]) -> List<u32> {
  var slots = List<u32>()
  for slot, position in @positions {
    if dies[position] == wanted { slots.push(u32(slot)) }
  }

  slots
}
