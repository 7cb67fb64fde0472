// A pattern that may become a family's, with the wafers that match it.
import parallel
import ./batch { Batch }
import ./composite { Composite }
import ./matching { Match, Matcher }
import ./rotation { Rotation }
import ./wafer { Die }

// A pattern, the positions of its failures, and every wafer that matches it.
pub data Candidate { pattern: List<Die>, failures: List<u32>, matches: List<Match> }

pub spec fn Candidate.is_right(self, matcher: Matcher) -> Bool {
  @lists_failures() and every found in @matches { matcher.bears_out(found, @pattern) }
}

pub spec fn Candidate.lists_failures(self) -> Bool {
  (every at in @failures { at < @pattern.size and @pattern[at] is :failed })
    and every at, die in @pattern { die is not :failed or @failures.any(one => one == at) }
}

// The fewest wafers that the search takes for a family. It's `--min-size` up to this limit, above
// which that option only hides families. If the search passed over a small family's scar, a wafer
// that has it and another could gather the wafers of both.
pub const max_quorum = 3
pub type Quorum = Int where it <= max_quorum

const wafers_per_stack = 256

// A wafer lacks a scar if it has less than this part of the usual coverage.
const lacking_coverage = 0.7

// Among a few wafers, one's stray failure would be common enough to count as part of their scar.
const min_failing_wafers = 2

pub fn Candidate.new(matcher: Matcher, pattern: [Die]) -> Candidate {
  claim result.is_right(matcher) and result.pattern == pattern

  failures = List.filled_by(pattern.size, at => u32(at)).filter(at => pattern[at] is :failed)
  Candidate { pattern, failures, matches: matcher.matches(pattern) }
}

// Lays the members' maps on each other, each turned back to line up with the pattern.
pub fn stack(batch: Batch, rotations: [Rotation], members: [Match]) -> Composite {
  var by_rotation = List.filled(rotations.size, List<u32>())
  for member in members { by_rotation[member.rotation].push(u32(member.wafer)) }
  var jobs = List<(Size, [u32])>()
  for turn, wafers in by_rotation {
    for few in wafers.chunks(wafers_per_stack) { jobs.push((turn, few)) }
  }

  parallel.fold(
    jobs.size,
    8,
    Composite(batch.grid),
    (edit composite, job) => composite.add_wafers(batch, jobs[job].1, rotations[jobs[job].0]),
    (edit composite, take part) => composite.add_all(part),
  )
}

// The scar that some of a pattern's members share, where the pattern is tested.
pub fn shared_scar(batch: Batch, matcher: Matcher, pattern: [Die], members: [Match]) -> List<Die> {
  var composite = stack(batch, matcher.rotations, members)
  is_tested = List.filled_by(pattern.size, at => batch.outline[at] and pattern[at] != :untested)
  composite.crop(is_tested)
  var scar = composite.scar()
  for at, edit die in scar {
    if die is :failed and members.size > 1 and composite.tallies[at].failed < min_failing_wafers {
      die = :passed
    }
  }

  scar
}

// The part of a pattern's failures that some wafers have, on average. Unlike a score, it doesn't
// depend on what else is wrong with them.
pub fn coverage(matches: [Match]) -> F64 {
  F64(matches.sum(found => found.overlap.shared)) / F64(matches.sum(found => found.overlap.first))
}

// Whether the wafer has clearly less of a scar than is usual among those that have it.
pub fn lacks(found: Match, usual_coverage: F64) -> Bool {
  F64(found.overlap.shared) < lacking_coverage * usual_coverage * F64(found.overlap.first)
}

// Returns the members with their counts for another scar, which is lined up with their own pattern.
pub fn recounted(batch: Batch, matcher: Matcher, members: [Match], scar: [Die]) -> List<Match> {
  parallel.map(members, member => {
    turned = matcher.rotations[member.rotation].apply(scar)
    Match { ..member, overlap: batch.wafers[member.wafer].map.overlap_with(turned, batch.outline) }
  })
}
