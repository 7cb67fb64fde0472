// Keeps different scars apart, by dividing families and purifying their patterns in turn.
import ./batch { Batch }
import ./candidate { Quorum }
import ./division { first_division }
import ./matching { Matcher }
import ./purity { purer_patterns }
import ./roster { Revision, Roster, starts_alike }

// A round divides the families that have two scars, and takes one other family's out of each
// pattern.
const max_rounds = 4

// Revises the clusters until each has one scar. The patterns before `start` are from an earlier
// look, and stay as they are.
pub fn separate_scars(
  edit roster: Roster,
  start: Size,
  batch: Batch,
  matcher: Matcher,
  quorum: Quorum,
) {
  proved require roster.is_right(matcher) and start <= roster.clusters.size
  claim roster.is_right(matcher) and starts_alike(roster.clusters, (old roster).clusters, start)

  // A wafer leaves a family only once, so the dividing ends.
  var leavers = Set<Size>()
  for _ in 0..max_rounds {
    var from = 0
    while first_division(batch, matcher, roster.clusters, from, leavers, quorum)
        is some((at, division)) {
      var revisions: List<Revision> = [:add(division.new_scar)]
      if at >= start { revisions.push(:replace(at, division.kept_scar)) }
      roster.revise(batch, matcher, revisions)
      leavers.extend(division.leavers)
      from = at
    }

    revisions = purer_patterns(batch, matcher, roster.clusters, start, quorum)
    if revisions.is_empty() { return }
    roster.revise(batch, matcher, revisions)
  }
}
