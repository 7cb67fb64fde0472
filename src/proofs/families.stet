// What the second look may count, and why its members' counts are of just that.
part of families

// The position is on or next to the scar of one of the wafer's families, at the wafer's own angle.
spec fn is_set_aside(
  grid: Grid,
  rotations: [Rotation],
  families: [Cluster],
  wafer: Int,
  position: Int,
) -> Bool {
  any family in families {
    any member in family.members {
      member.wafer == wafer
        and member.rotation < rotations.size
        and any at, die in family.candidate.pattern {
          die is :failed and is_near(grid, rotations[member.rotation], at, position)
        }
    }
  }
}

// The wafer's map for the second look.
spec fn left_of(batch: Batch, rotations: [Rotation], families: [Cluster], wafer: Int) -> [Die] {
  opaque

  require 0 <= wafer < batch.wafers.size
  claim result.size == batch.outline.size
  claim every at, die in result {
    die
      == if is_set_aside(batch.grid, rotations, families, wafer, at) {
        Die.untested
      } else {
        batch.maps()[wafer][at]
      }
  }

  range_list(0, batch.outline.size).map(at => {
    if is_set_aside(batch.grid, rotations, families, wafer, at) {
      Die.untested
    } else {
      batch.maps()[wafer][at]
    }
  })
}

proof fn are_matches(family: Cluster, matcher: Matcher) {
  require family.is_right(matcher)
  claim every member in family.members {
    member.wafer < matcher.maps.size
      and is_match_on(matcher.maps[member.wafer], member, family.candidate.pattern, matcher)
  }
}
