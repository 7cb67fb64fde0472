// Takes other families' scars out of a family's pattern.
//
// A pattern is what its wafers have in common, so an inner ring's takes in the edge loss that they
// all have too. The ring's family would then explain their edges, and keep them out of the edge's.
import parallel
import ./batch { Batch }
import ./candidate { Quorum, coverage, lacks, recounted, shared_scar }
import ./fraction { Fraction }
import ./matching { Match, Matcher }
import ./roster { Cluster, Revision }
import ./rotation { Rotation }
import ./surroundings { away_from, surroundings_of }
import ./wafer { Die }

// Only so many of the largest families are looked for in the others, since there may be thousands.
const max_others = 100

// The members all have a scar if their coverage is this part of what its own family's is.
const full_coverage = 0.9

// How much of a scar a pattern has to hold for it to be set aside, or else to be stacked again.
const min_held = Fraction { numerator: 1, denominator: 10 }
const mostly_held = Fraction { numerator: 2, denominator: 3 }

// Returns a pattern with one scar fewer for each family that needs one, from index `start` on.
pub fn purer_patterns(
  batch: Batch,
  matcher: Matcher,
  families: [Cluster],
  start: Size,
  quorum: Quorum,
) -> List<Revision> {
  claim every revision in result { revision is :replace(at, _) and at >= start }

  largest = List
    .filled_by(families.size, at => at)
    .filter(at => families[at].members.size >= quorum)
    .sorted_by(at => -families[at].members.size)

  patterns = parallel.filled_by(families.size - start, offset => {
    at = start + offset
    family = families[at]
    if family.members.size < quorum { return none }
    for other in largest.first_items(max_others) {
      if other == at { continue }
      pattern = without_other(batch, matcher, family, families[other], quorum) else continue
      if pattern != family.candidate.pattern { return some(pattern) }
    }

    none
  })

  var revisions = List<Revision>()
  for offset, purer in patterns {
    if purer is some(pattern) { revisions.push(:replace(start + offset, pattern)) }
  }

  revisions
}

// Returns the family's pattern without the other's scar, or none if it hasn't taken that in.
fn without_other(
  batch: Batch,
  matcher: Matcher,
  family: Cluster,
  other: Cluster,
  quorum: Quorum,
) -> List<Die>? {
  held = try held_scar(batch, matcher, family, other)
  counts = recounted(batch, matcher, family.members, held.scar)
  usual = coverage(other.members)
  if are_members_anyway(counts.filter(one => not lacks(one, usual)), other) { return none }

  if coverage(counts) >= full_coverage * usual {
    with_scar_set_aside(batch, matcher, family, held)
  } else {
    stacked_again(batch, matcher, family, held, counts.filter(one => lacks(one, usual)), quorum)
  }
}

// Another family's scar, as it lies in a pattern that holds some of it.
data HeldScar {
  scar: List<Die>,       // It's turned to where the pattern holds most.
  rest: List<Die>,       // The pattern, away from the scar.
  is_separate: Bool,     // `with_scar_set_aside` needs this,
  is_mostly_held: Bool,  // and `stacked_again` needs this.
}

// Returns none if the patterns alone rule out both revisions, which saves reading the members'
// maps.
fn held_scar(batch: Batch, matcher: Matcher, family: Cluster, other: Cluster) -> HeldScar? {
  pattern = family.candidate.pattern
  theirs = failures_on_wafer(batch, other)
  turn = try matcher.rotations.max_by(turn => count_shared(pattern, theirs, turn))
  shared = count_shared(pattern, theirs, turn)
  if shared < min_held.of(theirs.size) { return none }

  scar = turn.apply(other.candidate.pattern)
  rest = away_from(batch.grid, pattern, scar)

  // A scar that touches the rest may be just a piece of a larger one, as an arc is of a ring.
  is_separate = other.members.size > family.members.size or lies_apart(batch, family, rest)
  is_mostly_held = shared >= mostly_held.of(theirs.size)
  if not is_separate and not is_mostly_held { return none }
  HeldScar { scar, rest, is_separate, is_mostly_held }
}

// A pattern that keeps no wafer out of the other family does no harm.
fn are_members_anyway(having_scar: [Match], other: Cluster) -> Bool {
  known = Set.of(other.members.map(member => member.wafer))
  not having_scar.is_empty() and having_scar.all(one => known.has(one.wafer))
}

// The revision for members that all have the scar. It has to be one of two that they have.
fn with_scar_set_aside(
  batch: Batch,
  matcher: Matcher,
  family: Cluster,
  held: HeldScar,
) -> List<Die>? {
  are_two_scars = held.is_separate
    and most_match(batch, matcher, family.members, held.rest)
    and most_match(batch, matcher, family.members, away_from(batch.grid, held.scar, held.rest))

  if are_two_scars { held.rest } else { none }
}

// The revision for members of which some lack the scar. Those show which failures to keep. Where
// two scars cross, what was set aside would be left over on them, and make a family of its own.
fn stacked_again(
  batch: Batch,
  matcher: Matcher,
  family: Cluster,
  held: HeldScar,
  lacking: [Match],
  quorum: Quorum,
) -> List<Die>? {
  if not held.is_mostly_held or lacking.size < quorum { return none }

  var pattern = copy family.candidate.pattern
  shown = shared_scar(batch, matcher, pattern, lacking)
  for at in family.candidate.failures { pattern[at] = shown[at] }
  pattern
}

// Whether none of the pattern's other failures touches one of the rest's.
fn lies_apart(batch: Batch, family: Cluster, rest: [Die]) -> Bool {
  is_near_rest = surroundings_of(batch.grid, rest)
  failures_on_wafer(batch, family).all(at => rest[at] is :failed or not is_near_rest[at])
}

// Stacking turned maps can leave failures off the wafer, which are no part of a scar.
fn failures_on_wafer(batch: Batch, family: Cluster) -> List<u32> {
  family.candidate.failures.filter(at => batch.outline[at])
}

fn count_shared(pattern: [Die], failures: [u32], turn: Rotation) -> Size {
  failures.count(at => turn.targets[at] is some(target) and pattern[target] is :failed)
}

// In the second look, a member may have nothing left of the pattern's failures, and has no say.
fn most_match(batch: Batch, matcher: Matcher, members: [Match], pattern: [Die]) -> Bool {
  counts = recounted(batch, matcher, members, pattern).filter(one => one.overlap.first > 0)
  2 * counts.count(one => matcher.rule.is_match(one.overlap)) > counts.size
}
