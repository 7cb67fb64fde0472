// Takes other families' scars out of a family's pattern.
//
// A pattern is what its wafers have in common, so an inner ring's takes in the edge loss that they
// all have too. The ring's family would then explain their edges, and keep them out of the edge's.
import parallel
import ./batch { Batch }
import ./candidate { Quorum, coverage, lacks, recounted, shared_scar }
import ./matching { Match, Matcher }
import ./roster { Cluster, Revision }
import ./rotation { Rotation }
import ./surroundings { away_from }
import ./wafer { Die }

// Only so many of the largest families are looked for in the others, since there may be thousands.
const max_others = 100

// Returns a pattern with one scar fewer for each family that needs one, from index `start` on.
pub fn purer_patterns(
  batch: Batch,
  matcher: Matcher,
  families: [Cluster],
  start: Size,
  quorum: Quorum,
) -> List<Revision> {
  claim every revision in result { revision is :replace(at, _) and at >= start }

  largest = List
    .filled_by(families.size, at => at)
    .filter(at => families[at].members.size >= quorum)
    .sorted_by(at => -families[at].members.size)

  patterns = parallel.filled_by(families.size - start, offset => {
    at = start + offset
    family = families[at]
    if family.members.size < quorum { return none }
    for other in largest.first_items(max_others) {
      if other == at { continue }
      pattern = without_other(batch, matcher, family, families[other], quorum) else continue
      if pattern != family.candidate.pattern { return some(pattern) }
    }

    none
  })

  var revisions = List<Revision>()
  for offset, purer in patterns {
    if purer is some(pattern) { revisions.push(:replace(start + offset, pattern)) }
  }

  revisions
}

// Returns the family's pattern without the other's scar, or none if it hasn't taken that in. It's
// also left alone if the members that have that scar are all in the other family anyway.
fn without_other(
  batch: Batch,
  matcher: Matcher,
  family: Cluster,
  other: Cluster,
  quorum: Quorum,
) -> List<Die>? {
  // Stacking turned maps can leave failures off the wafer, which are no part of a scar.
  own = family.candidate.failures.filter(at => batch.outline[at])
  theirs = other.candidate.failures.filter(at => batch.outline[at])
  turn = try matcher.rotations.max_by(turn => count_shared(family.candidate.pattern, theirs, turn))
  shared = count_shared(family.candidate.pattern, theirs, turn)
  if 10 * shared < theirs.size { return none }

  scar = turn.apply(other.candidate.pattern)
  rest = away_from(batch.grid, family.candidate.pattern, scar)
  beyond_rest = away_from(batch.grid, family.candidate.pattern, rest)

  // A scar that touches the rest may be just a piece of a larger one, as an arc is of a ring.
  is_apart = own.all(at => rest[at] is :failed or beyond_rest[at] is :failed)
  is_separate = is_apart or other.members.size > family.members.size
  is_mostly_shared = 3 * shared >= 2 * theirs.size
  if not is_separate and not is_mostly_shared { return none }

  counts = recounted(batch, matcher, family.members, scar)
  usual = coverage(other.members)
  known = Set.of(other.members.map(member => member.wafer))
  having = counts.filter(one => not lacks(one, usual))
  if not having.is_empty() and having.all(one => known.has(one.wafer)) { return none }
  if coverage(counts) >= 0.9 * usual {
    are_two_scars = is_separate
      and most_match(batch, matcher, family.members, rest)
      and most_match(batch, matcher, family.members, away_from(batch.grid, scar, rest))

    return if are_two_scars { rest } else { none }
  }

  // Where two scars cross, what's set aside would be left over on the wafers that have just one,
  // and make a family of its own. So those wafers show which failures to keep.
  pure = counts.filter(one => lacks(one, usual))
  if not is_mostly_shared or pure.size < quorum { return none }

  var pattern = copy family.candidate.pattern
  shown = shared_scar(batch, matcher, pattern, pure)
  for at in family.candidate.failures { pattern[at] = shown[at] }
  pattern
}

fn count_shared(pattern: [Die], failures: [u32], turn: Rotation) -> Size {
  failures.count(at => turn.targets[at] is some(target) and pattern[target] is :failed)
}

// In the second look, a member may have nothing left of the pattern's failures, and has no say.
fn most_match(batch: Batch, matcher: Matcher, members: [Match], pattern: [Die]) -> Bool {
  counts = recounted(batch, matcher, members, pattern).filter(one => one.overlap.first > 0)
  2 * counts.count(one => matcher.rule.is_match(one.overlap)) > counts.size
}
