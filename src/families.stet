// Groups the wafers that have the same scar.
//
// Every member of a family matches one pattern. Following chains of matches instead would let one
// wafer that has both a ring and a scratch merge the two families. Here it just belongs to both.
//
// A scar that only appears on top of a commoner one hardly changes a score. So after a *first look*
// at the whole maps, there's a *second look* at what its families' scars leave of them.
part proofs/families

import parallel
import ./batch { Batch }
import ./candidate { Candidate, stack }
import ./composite { Composite }
import ./division { first_division }
import ./matching { Match, Matcher }
import ./overlap { pair_count }
import ./purity { purer_patterns }
import ./remainder { Scar, is_near, remainder }
import ./rotation { Rotation }
import ./seeds { Seeds }
import ./wafer { Die, Grid }

// In the composite, each member is turned back to line up with the family's pattern.
pub data Family { members: List<Match>, composite: Composite }

// A candidate's match with a wafer, by its index among the candidate's matches.
data Offer { wafer: u32, candidate: u32, at: u32, is_taken: Bool = false }

fn Offer.found(self, candidates: [Candidate]) -> Match { candidates[@candidate].matches[@at] }

// A higher `min_size` only hides families. If the search passed over a small family's scar, a wafer
// that has it and another could gather the wafers of both.
const usual_min_size = 3

// A round divides the families that have two scars, and takes one other family's out of each
// pattern.
const max_rounds = 4

// Where the pattern failed, the wafer's dies fail more often than where the pattern passed. So a
// wafer isn't in a family just because it's clean, dead or loses many dies.
pub spec fn follows(wafer: [Die], pattern: [Die]) -> Bool {
  pair_count(pattern, wafer, :failed, :failed) * pair_count(pattern, wafer, :passed, :passed)
    > pair_count(pattern, wafer, :failed, :passed) * pair_count(pattern, wafer, :passed, :failed)
}

// The member has the die-by-die counts of the turned pattern and this map, and they make a match.
pub spec fn is_match_on(map: [Die], member: Match, pattern: [Die], matcher: Matcher) -> Bool {
  member.rotation < matcher.rotations.size
    and member.overlap.counts(matcher.rotations[member.rotation].turned(pattern), map)
    and matcher.rule.accepts(member.overlap)
    and follows(map, matcher.rotations[member.rotation].turned(pattern))
}

// Each member matches the pattern on its whole map, if that's from the first look, or else on just
// what wasn't set aside.
spec fn all_match(
  members: [Match],
  pattern: [Die],
  batch: Batch,
  matcher: Matcher,
  first: [Candidate],
) -> Bool {
  every member in members {
    member.wafer < batch.wafers.size
      and ((first.any(family => family.pattern == pattern and family.matches.has(member))
          and is_match_on(batch.maps()[member.wafer], member, pattern, matcher))
        or is_match_on(
          left_of(batch, matcher.rotations, first, member.wafer),
          member,
          pattern,
          matcher,
        ))
  }
}

// Returns the families that have at least `min_size` wafers, largest first.
pub fn find_families(batch: Batch, take matcher: Matcher, min_size: Int) -> List<Family> {
  proved require matcher.maps == batch.maps() and matcher.layout.outline() == batch.outline
  claim every family in result { family.members.size >= min_size }
  claim any first: List<Candidate> {
    every family in result {
      any pattern: List<Die> {
        all_match(family.members, pattern, batch, old matcher, first)
      }
    }
  }

  sought_size = min(min_size, usual_min_size)
  first = look(batch, matcher, [], sought_size)
  if first.is_empty() { return [] }
  var families = look_again(batch, matcher, first, sought_size)
  families.retain(family => family.members.size >= min_size)
  families
}

// Returns the families of both looks.
fn look_again(
  batch: Batch,
  take matcher: Matcher,
  first: [Candidate],
  min_size: Int,
) -> List<Family> {
  proved require matcher.maps == batch.maps() and matcher.layout.outline() == batch.outline
  proved require every family in first {
    family.is_right(matcher) and family.matches.size >= min_size
  }

  claim every family in result { family.members.size >= min_size }

  // No wafer is taken out of a family, or given other counts.
  claim every earlier in first {
    any family in result {
      every member in earlier.matches { family.members.has(member) }
    }
  }

  // A position that's set aside never counts.
  claim every family in result {
    any pattern: List<Die> {
      all_match(family.members, pattern, batch, old matcher, first)
    }
  }

  rest = set_aside(batch, matcher.rotations, first)
  rest_matcher = matcher.over(rest)
  second = look(rest, rest_matcher, first, min_size)
  var memberships = merged(first, second)
  prove every at, members in memberships {
    all_match(members, second[at].pattern, batch, old matcher, first)
  } by {
    are_matches(second[at], rest_matcher)
    if at < first.size { are_matches(first[at], old matcher) }
  }

  memberships.sort_by(members => -members.size)
  parallel.map(memberships, members => {
    var composite = stack(batch, rest_matcher.rotations, members)
    composite.crop(batch.outline)
    Family { members, composite }
  })
}

fn set_aside(batch: Batch, rotations: [Rotation], families: [Candidate]) -> Batch {
  proved require every family in families { family.lists_failures() }
  claim result.outline == batch.outline and result.wafers.size == batch.wafers.size
  claim every wafer in 0..batch.wafers.size {
    result.maps()[wafer] == left_of(batch, rotations, families, wafer)
  }

  remainder(
    batch,
    rotations,
    families.map(family => family.failures),
    scars_of(families, batch.wafers.size),
  )
}

// Returns the scars that each wafer is known to have.
fn scars_of(families: [Candidate], wafer_count: Size) -> List<List<Scar>> {
  claim result.size == wafer_count
  claim every wafer, own in result {
    every scar in own {
      scar.family < families.size and any member in families[scar.family].matches {
        member.wafer == wafer and member.rotation == scar.rotation
      }
    }
  }

  claim every at, family in families {
    every member in family.matches {
      member.wafer < wafer_count and any scar in result[member.wafer] {
        scar.family == at and scar.rotation == member.rotation
      }
    }
  }

  var scars = List.filled(wafer_count, List<Scar>())
  for at, family in families {
    for member in family.matches {
      scars[member.wafer].push(Scar { family: u32(at), rotation: u32(member.rotation) })
    }
  }

  scars
}

// Returns the members of the first look's families with any who join them, and then of the new
// ones.
fn merged(first: [Candidate], second: [Candidate]) -> List<List<Match>> {
  List.filled_by(second.size, at => {
    if at < first.size {
      joined(first[at].matches, second[at].matches)
    } else {
      copy second[at].matches
    }
  })
}

// Both lists are in the wafers' order, and so is the result. A member keeps its own match.
fn joined(members: [Match], later: [Match]) -> List<Match> {
  claim result.size >= members.size and every member in members { result.has(member) }
  claim every member in result { members.has(member) or later.has(member) }

  known = Set.of(members.map(member => member.wafer))
  var all = members + later.filter(found => not known.has(found.wafer))
  all.sort_by_int(member => member.wafer)
  all
}

// Returns the earlier families' patterns and then the new ones, each with its members in this look.
fn look(batch: Batch, matcher: Matcher, earlier: [Candidate], min_size: Int) -> List<Candidate> {
  claim every family in result { family.is_right(matcher) }
  claim result.size >= earlier.size and every at, family in result {
    if at < earlier.size {
      family.pattern == earlier[at].pattern
    } else {
      family.matches.size >= min_size
    }
  }

  var candidates = earlier.map(family => Candidate(matcher, family.pattern))
  add_candidates(edit candidates, batch, matcher, min_size)
  var memberships = settle_members(candidates, batch, matcher)
  separate_scars(edit candidates, edit memberships, earlier.size, batch, matcher, min_size)

  // The wafers of a new candidate that ends up too small go back to the others that they match.
  while memberships[earlier.size..].find_last_where(members => members.size < min_size)
      is some(at) {
    invariant every candidate in candidates { candidate.is_right(matcher) }
    invariant are_drawn_from(memberships, candidates)
    invariant candidates.size >= earlier.size
      and every index, family in earlier { candidates[index].pattern == family.pattern }
    decreases candidates.size

    _ = candidates.remove(earlier.size + at)
    memberships = settle_members(candidates, batch, matcher)
  }

  with_members(candidates, memberships)
}

fn with_members(candidates: [Candidate], memberships: [List<Match>]) -> List<Candidate> {
  List.filled_by(candidates.size, at => Candidate { ..candidates[at], matches: memberships[at] })
}

// Revises the candidates until each has one scar, and keeps their members settled. The patterns
// before `start` are from an earlier look, and stay as they are.
fn separate_scars(
  edit candidates: List<Candidate>,
  edit memberships: List<List<Match>>,
  start: Size,
  batch: Batch,
  matcher: Matcher,
  min_size: Int,
) {
  proved require every candidate in candidates { candidate.is_right(matcher) }
  proved require are_drawn_from(memberships, candidates) and start <= candidates.size
  claim every candidate in candidates { candidate.is_right(matcher) }
  claim are_drawn_from(memberships, candidates)
  claim (old candidates)[..start].is_prefix_of(candidates)

  // A wafer leaves a family only once, so the dividing ends.
  var leavers = Set<Size>()
  for _ in 0..max_rounds {
    var from = 0
    while first_division(batch, matcher, candidates, memberships, from, leavers, min_size)
        is some((at, division)) {
      if at >= start { candidates[at] = Candidate(matcher, division.kept_scar) }
      candidates.push(Candidate(matcher, division.new_scar))
      memberships = settle_members(candidates, batch, matcher)
      leavers.extend(division.leavers)
      from = at
    }

    patterns = purer_patterns(batch, matcher, with_members(candidates, memberships), min_size)
    if patterns[start..].all(pattern => pattern is none) { return }
    for at in start..candidates.size {
      if patterns[at] is some(pattern) { candidates[at] = Candidate(matcher, pattern) }
    }

    memberships = settle_members(candidates, batch, matcher)
  }
}

// Each new candidate has at least `min_size` wafers that no earlier one has, so that one scar isn't
// found over and over.
fn add_candidates(edit candidates: List<Candidate>, batch: Batch, matcher: Matcher, min_size: Int) {
  proved require every candidate in candidates { candidate.is_right(matcher) }
  claim every candidate in candidates { candidate.is_right(matcher) }
  claim (old candidates).is_prefix_of(candidates)

  var is_placed = List.filled(batch.wafers.size, false)
  for candidate in candidates {
    for found in candidate.matches { is_placed[found.wafer] = true }
  }

  var seeds = Seeds(batch, matcher, min_size)
  seeds.drop_placed(is_placed)
  while seeds.first() is some(seed) {
    rough = Candidate(matcher, batch.dies(seed))
    new_count = count_unplaced(rough, is_placed)

    // Its count could only fall if it came later, so its exact place doesn't matter.
    if new_count < min_size {
      seeds.drop_first()
      continue
    }

    if not seeds.confirm_first(batch, matcher) { continue }
    seeds.drop_first()

    // The stacked scar is cleaner than any one wafer, so it usually finds fainter members too.
    refined = Candidate(matcher, stack(batch, matcher.rotations, rough.matches).scar())
    best = if count_unplaced(refined, is_placed) >= new_count { refined } else { rough }

    for found in best.matches { is_placed[found.wafer] = true }
    seeds.drop_placed(is_placed)
    candidates.push(best)
  }
}

fn count_unplaced(candidate: Candidate, is_placed: [Bool]) -> Size {
  candidate.matches.count(found => not is_placed[found.wafer])
}

spec fn are_drawn_from(memberships: [List<Match>], candidates: [Candidate]) -> Bool {
  memberships.size == candidates.size and every at, members in memberships {
    every member in members { candidates[at].matches.has(member) }
  }
}

// Returns the members of each candidate, in the wafers' order.
fn settle_members(candidates: [Candidate], batch: Batch, matcher: Matcher) -> List<List<Match>> {
  claim are_drawn_from(result, candidates)

  var offers = List<Offer>()
  for candidate, one in candidates {
    for at, found in one.matches {
      offers.push(Offer { wafer: u32(found.wafer), candidate: u32(candidate), at: u32(at) })
    }
  }

  offers.sort_by_int(offer => offer.wafer)
  var bounds: List<Int> = [0]
  for to_one_wafer in offers.chunks_by(offer => offer.wafer) {
    bounds.push(bounds[bounds.size - 1] + to_one_wafer.size)
  }

  parallel.parts(edit offers, bounds, (_, edit to_one_wafer) => {
    settle_wafer(edit to_one_wafer, candidates, batch, matcher)
  })

  var memberships = candidates.map(_ => List<Match>())
  for offer in offers {
    if offer.is_taken { memberships[offer.candidate].push(offer.found(candidates)) }
  }

  memberships
}

// A wafer belongs to the candidate that it matches best. It belongs to another only if it also
// matches that away from the scars that it's known to have. Otherwise two scratches that partly
// coincide would trade wafers, and then suspects.
fn settle_wafer(edit offers: [Offer], candidates: [Candidate], batch: Batch, matcher: Matcher) {
  offers.sort_by(offer => -offer.found(candidates).overlap.score())
  offers[0].is_taken = true
  for next in 1..offers.size {
    offer = offers[next]
    turn = matcher.rotations[offer.found(candidates).rotation]
    var pattern = turn.apply(candidates[offer.candidate].pattern)
    for known in offers[..next] {
      if not known.is_taken { continue }
      targets = matcher.rotations[known.found(candidates).rotation].targets
      for position in candidates[known.candidate].failures {
        if targets[position] is some(target) { pattern[target] = :untested }
      }
    }

    overlap = batch.wafers[offer.wafer].map.overlap_with(pattern, batch.outline)
    offers[next].is_taken = matcher.rule.is_match(overlap)
  }
}
