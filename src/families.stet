// Groups the wafers that have the same scar.
//
// Every member of a family matches one pattern. Following chains of matches instead would let one
// wafer that has both a ring and a scratch merge the two families. Here it just belongs to both.
//
// A scar that only appears on top of a commoner one hardly changes a score. So after a *first look*
// at the whole maps, there's a *second look* at what its families' scars leave of them.
part proofs/families

import parallel
import ./batch { Batch }
import ./candidate { Candidate, Quorum, max_quorum, stack }
import ./composite { Composite }
import ./matching { Match, Matcher }
import ./overlap { pair_count }
import ./remainder { Scar, is_near, remainder }
import ./roster { Cluster, Roster }
import ./rotation { Rotation }
import ./separation { separate_scars }
import ./starting { add_candidates }
import ./wafer { Die, Grid }

// In the composite, each member is turned back to line up with the family's pattern.
pub data Family { members: List<Match>, composite: Composite }

// Where the pattern failed, the wafer's dies fail more often than where the pattern passed. So a
// wafer isn't in a family just because it's clean, dead or loses many dies.
pub spec fn follows(wafer: [Die], pattern: [Die]) -> Bool {
  pair_count(pattern, wafer, :failed, :failed) * pair_count(pattern, wafer, :passed, :passed)
    > pair_count(pattern, wafer, :failed, :passed) * pair_count(pattern, wafer, :passed, :failed)
}

// The member has the die-by-die counts of the turned pattern and this map, and they make a match.
pub spec fn is_match_on(map: [Die], member: Match, pattern: [Die], matcher: Matcher) -> Bool {
  member.rotation < matcher.rotations.size
    and member.overlap.counts(matcher.rotations[member.rotation].turned(pattern), map)
    and matcher.rule.accepts(member.overlap)
    and follows(map, matcher.rotations[member.rotation].turned(pattern))
}

// Each member matches the pattern on its whole map, if that's from the first look, or else on just
// what wasn't set aside.
spec fn all_match(
  members: [Match],
  pattern: [Die],
  batch: Batch,
  matcher: Matcher,
  first: [Cluster],
) -> Bool {
  every member in members {
    member.wafer < batch.wafers.size
      and ((first.any(family => family.candidate.pattern == pattern and family.members.has(member))
          and is_match_on(batch.maps()[member.wafer], member, pattern, matcher))
        or is_match_on(
          left_of(batch, matcher.rotations, first, member.wafer),
          member,
          pattern,
          matcher,
        ))
  }
}

// Returns the families that have at least `min_size` wafers, largest first.
pub fn find_families(batch: Batch, take matcher: Matcher, min_size: Int) -> List<Family> {
  proved require matcher.maps == batch.maps() and matcher.layout.outline() == batch.outline
  claim every family in result { family.members.size >= min_size }
  claim any first: List<Cluster> {
    every family in result {
      any pattern: List<Die> {
        all_match(family.members, pattern, batch, old matcher, first)
      }
    }
  }

  quorum: Quorum = min(min_size, max_quorum)
  first = look(batch, matcher, [], quorum)
  if first.is_empty() { return [] }
  var families = look_again(batch, matcher, first, quorum)
  families.retain(family => family.members.size >= min_size)
  families
}

// Returns the families of both looks.
fn look_again(
  batch: Batch,
  take matcher: Matcher,
  first: [Cluster],
  quorum: Quorum,
) -> List<Family> {
  proved require matcher.maps == batch.maps() and matcher.layout.outline() == batch.outline
  proved require every family in first {
    family.is_right(matcher) and family.members.size >= quorum
  }

  claim every family in result { family.members.size >= quorum }

  // No wafer is taken out of a family, or given other counts.
  claim every earlier in first {
    any family in result {
      every member in earlier.members { family.members.has(member) }
    }
  }

  // A position that's set aside never counts.
  claim every family in result {
    any pattern: List<Die> {
      all_match(family.members, pattern, batch, old matcher, first)
    }
  }

  rest = set_aside(batch, matcher.rotations, first)
  rest_matcher = matcher.over(rest)
  second = look(rest, rest_matcher, first, quorum)
  var memberships = merged(first, second)
  prove every at, members in memberships {
    all_match(members, second[at].candidate.pattern, batch, old matcher, first)
  } by {
    are_matches(second[at], rest_matcher)
    if at < first.size { are_matches(first[at], old matcher) }
  }

  memberships.sort_by(members => -members.size)
  parallel.map(memberships, members => {
    var composite = stack(batch, rest_matcher.rotations, members)
    composite.crop(batch.outline)
    Family { members, composite }
  })
}

fn set_aside(batch: Batch, rotations: [Rotation], families: [Cluster]) -> Batch {
  proved require every family in families { family.candidate.lists_failures() }
  claim result.outline == batch.outline and result.wafers.size == batch.wafers.size
  claim every wafer in 0..batch.wafers.size {
    result.maps()[wafer] == left_of(batch, rotations, families, wafer)
  }

  remainder(
    batch,
    rotations,
    families.map(family => family.candidate.failures),
    scars_of(families, batch.wafers.size),
  )
}

// Returns the scars that each wafer is known to have.
fn scars_of(families: [Cluster], wafer_count: Size) -> List<List<Scar>> {
  claim result.size == wafer_count
  claim every wafer, own in result {
    every scar in own {
      scar.family < families.size and any member in families[scar.family].members {
        member.wafer == wafer and member.rotation == scar.rotation
      }
    }
  }

  claim every at, family in families {
    every member in family.members {
      member.wafer < wafer_count and any scar in result[member.wafer] {
        scar.family == at and scar.rotation == member.rotation
      }
    }
  }

  var scars = List.filled(wafer_count, List<Scar>())
  for at, family in families {
    for member in family.members {
      scars[member.wafer].push(Scar { family: u32(at), rotation: u32(member.rotation) })
    }
  }

  scars
}

// Returns the members of the first look's families with any who join them, and then of the new
// ones.
fn merged(first: [Cluster], second: [Cluster]) -> List<List<Match>> {
  List.filled_by(second.size, at => {
    if at < first.size {
      joined(first[at].members, second[at].members)
    } else {
      copy second[at].members
    }
  })
}

// Both lists are in the wafers' order, and so is the result. A member keeps its own match.
fn joined(members: [Match], later: [Match]) -> List<Match> {
  claim result.size >= members.size and every member in members { result.has(member) }
  claim every member in result { members.has(member) or later.has(member) }

  known = Set.of(members.map(member => member.wafer))
  var all = members + later.filter(found => not known.has(found.wafer))
  all.sort_by_int(member => member.wafer)
  all
}

// Returns the earlier families' patterns and then the new ones, each with its members in this look.
fn look(batch: Batch, matcher: Matcher, earlier: [Cluster], quorum: Quorum) -> List<Cluster> {
  claim every family in result { family.is_right(matcher) }
  claim result.size >= earlier.size and every at, family in result {
    if at < earlier.size {
      family.candidate.pattern == earlier[at].candidate.pattern
    } else {
      family.members.size >= quorum
    }
  }

  var candidates = earlier.map(family => Candidate(matcher, family.candidate.pattern))
  add_candidates(edit candidates, batch, matcher, quorum)
  var roster = Roster(batch, matcher, candidates)
  separate_scars(edit roster, earlier.size, batch, matcher, quorum)

  // The wafers of a new cluster that ends up too small go back to the others that they match.
  while roster.clusters[earlier.size..].find_last_where(one => one.members.size < quorum)
      is some(at) {
    invariant roster.is_right(matcher) and roster.clusters.size >= earlier.size
    invariant every index, family in earlier {
      roster.clusters[index].candidate.pattern == family.candidate.pattern
    }

    decreases roster.clusters.size

    roster.remove(batch, matcher, earlier.size + at)
  }

  roster.finish()
}
