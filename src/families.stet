// Groups the wafers that have the same scar.
//
// Every member of a family matches one pattern. Following chains of matches instead would let one
// wafer that has both a ring and a scratch merge the two families. Here it just belongs to both.
import ./composite { Composite }
import ./matching { Match, Matcher }
import ./seeds { Seeds }
import ./batch { Batch }
import ./wafer { Die }

// In the composite, each member is turned back to line up with the family's pattern.
pub data Family { members: List<Match>, composite: Composite }

// A pattern, and all the wafers that match it.
data Candidate { pattern: List<Die>, matches: List<Match> }

// Returns the families that have at least `min_size` wafers, largest first.
pub fn find_families(batch: Batch, matcher: Matcher, min_size: Int) -> List<Family> {
  var candidates = find_candidates(batch, matcher, min_size)
  var memberships = settle_members(candidates, batch, matcher)

  // The wafers of a candidate that ends up too small go back to the others that they match.
  while memberships.find_last_where(members => members.size < min_size) is some(too_small) {
    _ = candidates.remove(too_small)
    memberships = settle_members(candidates, batch, matcher)
  }

  memberships.sort_by(members => -members.size)
  memberships.map(members => {
    var composite = stack(batch, matcher, members)
    composite.crop(batch.outline)
    Family { members, composite }
  })
}

// Each candidate has at least `min_size` wafers that no earlier one has, so that one scar isn't
// found over and over.
fn find_candidates(batch: Batch, matcher: Matcher, min_size: Int) -> List<Candidate> {
  var candidates = List<Candidate>(), is_placed = List.filled(batch.wafers.size, false)
  var seeds = Seeds(batch, matcher)
  while seeds.first() is some(seed) {
    rough = Candidate(matcher, batch.dies(seed))
    new_count = rough.count_unplaced(is_placed)

    // Its count could only fall if it came later, so its exact place doesn't matter.
    if new_count < min_size {
      seeds.drop_first()
      continue
    }

    if not seeds.confirm_first(batch, matcher) { continue }
    seeds.drop_first()

    // The stacked scar is cleaner than any one wafer, so it usually finds fainter members too.
    refined = Candidate(matcher, stack(batch, matcher, rough.matches).scar())
    best = if refined.count_unplaced(is_placed) >= new_count { refined } else { rough }

    for found in best.matches { is_placed[found.wafer] = true }
    seeds.drop_placed(is_placed)
    candidates.push(best)
  }

  candidates
}

fn Candidate.new(matcher: Matcher, pattern: [Die]) -> Candidate {
  Candidate { pattern, matches: matcher.matches(pattern) }
}

fn Candidate.count_unplaced(self, is_placed: [Bool]) -> Size {
  @matches.count(found => not is_placed[found.wafer])
}

// Returns the members of each candidate. A wafer belongs to the one that it matches best. It
// belongs to another only if it also matches that away from the scars that it's known to have.
// Otherwise two scratches that partly coincide would trade wafers, and then suspects.
fn settle_members(candidates: [Candidate], batch: Batch, matcher: Matcher) -> List<List<Match>> {
  var offers = List<(Size, Match)>()
  for index, candidate in candidates {
    for found in candidate.matches { offers.push((index, found)) }
  }

  offers.sort_by(((_, found)) => (found.wafer, -found.overlap.score()))

  var memberships = List.filled(candidates.size, List<Match>())
  for offers_to_one_wafer in offers.chunks_by(((_, found)) => found.wafer) {
    var explained = List<Size>()
    for (index, found) in offers_to_one_wafer {
      var pattern = matcher.rotations[found.rotation].apply(candidates[index].pattern)
      for position in explained { pattern[position] = :untested }
      overlap = batch.wafers[found.wafer].map.overlap_with(pattern, batch.outline)
      if not matcher.rule.is_match(overlap) { continue }

      memberships[index].push(found)
      for position, die in pattern {
        if die is :failed { explained.push(position) }
      }
    }
  }

  memberships
}

fn stack(batch: Batch, matcher: Matcher, members: [Match]) -> Composite {
  var composite = Composite(batch.grid)
  for member in members {
    composite.add(matcher.rotations[member.rotation].undo(batch.dies(member.wafer)))
  }

  composite
}
