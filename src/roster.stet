// Settles which of the candidates each wafer belongs to, and keeps that so as they're revised.
import parallel
import ./batch { Batch }
import ./candidate { Candidate }
import ./matching { Match, Matcher }
import ./wafer { Die }

// A family in the making. Its members are those of the candidate's matches that belong to it, in
// the wafers' order.
pub data Cluster { candidate: Candidate, members: List<Match> }

pub spec fn Cluster.is_right(self, matcher: Matcher) -> Bool {
  @candidate.is_right(matcher) and every member in @members { @candidate.matches.has(member) }
}

// Both lists begin with the same `count` candidates.
pub spec fn starts_alike(a: [Cluster], b: [Cluster], count: Int) -> Bool {
  count <= a.size
    and count <= b.size
    and every at in 0..count { a[at].candidate == b[at].candidate }
}

// All the clusters of one look. A change to one pattern can move wafers between any of them, so
// every change settles them all again.
pub type Roster { pub readonly clusters: List<Cluster> }

pub spec fn Roster.is_right(self, matcher: Matcher) -> Bool {
  every cluster in @clusters { cluster.is_right(matcher) }
}

// Another pattern for the cluster at an index, or one for a new cluster, which goes last.
pub type Revision = replace(Size, List<Die>) | add(List<Die>)

pub fn Roster.new(batch: Batch, matcher: Matcher, take candidates: List<Candidate>) -> Roster {
  proved require every candidate in candidates { candidate.is_right(matcher) }
  claim result.is_right(matcher) and result.clusters.size == (old candidates).size
  claim every at, cluster in result.clusters { cluster.candidate == (old candidates)[at] }

  var clusters = List<Cluster>()
  for candidate in take candidates { clusters.push(Cluster { candidate, members: [] }) }
  settle(edit clusters, batch, matcher)
  Roster { clusters }
}

pub fn Roster.revise(edit self, batch: Batch, matcher: Matcher, revisions: [Revision]) {
  proved require @is_right(matcher)
  claim @is_right(matcher) and @clusters.size >= (old @clusters).size
  claim every at, earlier in old @clusters {
    @clusters[at].candidate == earlier.candidate
      or any revision in revisions { revision is :replace(index, _) and index == at }
  }

  for revision in revisions {
    match revision {
      :replace(at, pattern) => @clusters[at] = unsettled(matcher, pattern)
      :add(pattern) => @clusters.push(unsettled(matcher, pattern))
    }
  }

  settle(edit @clusters, batch, matcher)
}

pub fn Roster.remove(edit self, batch: Batch, matcher: Matcher, at: Size) {
  proved require @is_right(matcher)
  claim @is_right(matcher) and @clusters.size == (old @clusters).size - 1
  claim starts_alike(@clusters, old @clusters, at)

  _ = @clusters.remove(at)
  settle(edit @clusters, batch, matcher)
}

pub fn Roster.finish(take self) -> List<Cluster> { take @clusters }

fn unsettled(matcher: Matcher, pattern: [Die]) -> Cluster {
  Cluster { candidate: Candidate(matcher, pattern), members: [] }
}

// A cluster's match with a wafer, by its index among the candidate's matches.
data Offer { wafer: u32, cluster: u32, at: u32, is_taken: Bool = false }

fn Offer.found(self, clusters: [Cluster]) -> Match { clusters[@cluster].candidate.matches[@at] }

// Gives each cluster its members, in place of any that it had.
fn settle(edit clusters: [Cluster], batch: Batch, matcher: Matcher) {
  claim every at, cluster in clusters {
    identical(cluster.candidate, (old clusters)[at].candidate)
      and every member in cluster.members { cluster.candidate.matches.has(member) }
  }

  offers = decided_offers(clusters, batch, matcher)
  for edit cluster in clusters { cluster.members.clear() }
  for offer in offers {
    if offer.is_taken { clusters[offer.cluster].members.push(offer.found(clusters)) }
  }
}

// Returns an offer for every match, in the wafers' order.
fn decided_offers(clusters: [Cluster], batch: Batch, matcher: Matcher) -> List<Offer> {
  var offers = List<Offer>()
  for index, cluster in clusters {
    for at, found in cluster.candidate.matches {
      offers.push(Offer { wafer: u32(found.wafer), cluster: u32(index), at: u32(at) })
    }
  }

  offers.sort_by_int(offer => offer.wafer)
  var bounds: List<Int> = [0]
  for to_one_wafer in offers.chunks_by(offer => offer.wafer) {
    bounds.push(bounds[bounds.size - 1] + to_one_wafer.size)
  }

  parallel.parts(edit offers, bounds, (_, edit to_one_wafer) => {
    settle_wafer(edit to_one_wafer, clusters, batch, matcher)
  })

  offers
}

// A wafer belongs to the cluster that it matches best. It belongs to another only if it also
// matches that away from the scars that it's known to have. Otherwise two scratches that partly
// coincide would trade wafers, and then suspects.
fn settle_wafer(edit offers: [Offer], clusters: [Cluster], batch: Batch, matcher: Matcher) {
  offers.sort_by(offer => -offer.found(clusters).overlap.score())
  offers[0].is_taken = true
  for next in 1..offers.size {
    offer = offers[next]
    turn = matcher.rotations[offer.found(clusters).rotation]
    var pattern = turn.apply(clusters[offer.cluster].candidate.pattern)
    for known in offers[..next] {
      if not known.is_taken { continue }
      targets = matcher.rotations[known.found(clusters).rotation].targets
      for position in clusters[known.cluster].candidate.failures {
        if targets[position] is some(target) { pattern[target] = :untested }
      }
    }

    overlap = batch.wafers[offer.wafer].map.overlap_with(pattern, batch.outline)
    offers[next].is_taken = matcher.rule.is_match(overlap)
  }
}
