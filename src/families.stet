// Groups the wafers that have the same scar.
//
// Every member of a family matches one pattern. Following chains of matches instead would let one
// wafer that has both a ring and a scratch merge the two families. Here it just belongs to both.
import ./composite { Composite }
import ./matching { Match, Matcher }
import ./wafer { Batch }

// In the composite, each member is turned back to line up with the family's pattern.
pub data Family { members: List<Match>, composite: Composite }

// Returns the families, largest first. Each has at least `min_size` wafers that weren't in a family
// when it was found, so that one scar isn't reported over and over.
pub fn find_families(batch: Batch, matcher: Matcher, min_size: Int) -> List<Family> {
  var families = List<Family>(), is_placed = List.filled(batch.wafers.size, false)
  for seed in most_typical_first(batch, matcher) {
    if is_placed[seed] { continue }
    like_seed = matcher.matches(batch.wafers[seed].dies)
    new_count = count_unplaced(like_seed, is_placed)
    if new_count < min_size { continue }

    // The stacked scar is cleaner than any one wafer, so it usually finds fainter members too.
    like_scar = matcher.matches(stack(batch, matcher, like_seed).scar())
    members = if count_unplaced(like_scar, is_placed) >= new_count { like_scar } else { like_seed }

    for member in members { is_placed[member.wafer] = true }
    families.push(Family { composite: stack(batch, matcher, members), members })
  }

  families.sort_by(family => -family.members.size)
  families
}

// Leaves out the wafers that match no other.
fn most_typical_first(batch: Batch, matcher: Matcher) -> List<Int> {
  typicality = matcher.typicality(batch.wafers)
  List
    .filled_by(typicality.size, wafer => wafer)
    .filter(wafer => typicality[wafer] > 0.0)
    .sorted_by(wafer => -typicality[wafer])
}

fn count_unplaced(members: [Match], is_placed: [Bool]) -> Size {
  members.count(member => not is_placed[member.wafer])
}

fn stack(batch: Batch, matcher: Matcher, members: [Match]) -> Composite {
  var composite = Composite(batch.grid)
  for member in members {
    composite.add(matcher.rotations[member.rotation].undo(batch.wafers[member.wafer].dies))
  }

  composite
}
