// Gives each position of the batch's outline a *slot*, which is the index of its column in a panel.
part proofs/layout

import ./overlap { Overlap, pair_count }
import ./rotation { Rotation }
import ./sparse_map { count_by_list }
import ./wafer { Die }

pub type Layout {
  pub readonly positions: List<u32>,  // For each slot.

  // For each position. Those outside the outline have the *spare slot*, whose column is empty.
  pub readonly slots: List<u32>,

  // The *fringe* is the positions that a turn can carry out of the outline, or leave without a die.
  // It has the slots from this one on.
  pub readonly fringe_start: u32,
}
  claim every slot, position in @positions { position < @slots.size and @slots[position] == slot }
  claim every position, slot in @slots {
    slot <= @positions.size and (slot == @positions.size or @positions[slot] == position)
  }

pub spec fn Layout.outline(self) -> [Bool] {
  opaque

  claim result.size == @slots.size
  claim every position, is_inside in result { is_inside == (@slots[position] < @positions.size) }

  @slots.map(slot => slot < @positions.size)
}

// A map's die in each slot.
pub spec fn Layout.by_slot(self, dies: [Die]) -> [Die] {
  opaque

  claim result.size == @positions.size
  claim if dies.size == @slots.size {
    every slot, die in result { die == dies[@positions[slot]] }
  }

  @positions.map(position => dies.get(position) else Die.untested)
}

pub spec fn slots_with(dies: [Die], kind: Die) -> [Int] {
  range_list(0, dies.size).filter(slot => dies[slot] == kind)
}

// How many dies of this kind aren't in the fringe.
pub spec fn inner_count(dies: [Die], fringe_start: Int, kind: Die) -> Int {
  range_list(0, dies.size).count(slot => slot < fringe_start and dies[slot] == kind)
}

pub fn Layout.new(outline: [Bool], rotations: [Rotation]) -> Layout {
  claim result.outline() == outline

  (positions, fringe_start) = inner_first(outline, find_inner(outline, rotations))
  var slots = List.filled(outline.size, u32(positions.size))
  for slot, position in positions { slots[position] = u32(slot) }

  Layout { positions, slots, fringe_start }
}

// Returns whether each position is in the outline and not in the fringe.
fn find_inner(outline: [Bool], rotations: [Rotation]) -> List<Bool> {
  var is_inner = copy outline
  for turn in rotations {
    var is_covered = List.filled(outline.size, false)
    for position, landing in turn.targets {
      if landing is some(target) and outline[position] and outline[target] {
        is_covered[target] = true
      } else {
        is_inner[position] = false
      }
    }

    for position, edit inner in is_inner { inner &= is_covered[position] }
  }

  is_inner
}

// Returns the outline's positions, and how many of them are inner ones.
fn inner_first(outline: [Bool], is_inner: [Bool]) -> (List<u32>, u32) {
  claim result.0.all_distinct(position => position)
  claim every position in result.0 { position < outline.size and outline[position] }
  claim every position, is_inside in outline {
    if is_inside {
      any one in result.0 { one == position }
    }
  }

  inside = List.filled_by(outline.size, position => u32(position)).filter(at => outline[at])
  inner = inside.filter(position => is_inner[position])
  (inner + inside.filter(position => not is_inner[position]), u32(inner.size))
}

pub fn Layout.die_count(self) -> u32 { u32(@positions.size) }

pub fn Layout.spare_slot(self) -> u32 { @die_count() }

// Returns the slots at which a map on the batch's grid has this kind of die.
pub fn Layout.slots_of(self, wanted: Die, dies: [Die]) -> List<u32> {
  claim if dies.size == @slots.size {
    result.map(slot => Int(slot)) == slots_with(@by_slot(dies), wanted)
  }

  var slots = List<u32>()
  for slot, position in @positions {
    if dies[position] == wanted { slots.push(u32(slot)) }
  }

  slots
}
