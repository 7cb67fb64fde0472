// Finds out whether a family's members have two different scars.
//
// Half of a pattern is enough for a match. So a pattern of a ring and a spot gathers the wafers of
// both, and a curved scratch gathers straight ones that run along it for a way.
import parallel
import ./batch { Batch }
import ./candidate { Quorum, coverage, lacks, recounted, shared_scar }
import ./fraction { Fraction }
import ./frame { Frame }
import ./matching { Match, Matcher }
import ./roster { Cluster }
import ./surroundings { surroundings_of }
import ./wafer { Die }

// Each scar needs a quorum of wafers, or else this much of the family.
const min_side = Fraction { numerator: 1, denominator: 4 }

// Two scars are disjoint if they share less than this much of the smaller one, as they lie.
const disjoint_below = Fraction { numerator: 1, denominator: 10 }

// They're alike if a turn puts this much of either on the other, or this much of each on or next to
// the other.
const alike_on = 0.65
const alike_near = 0.8

// One scratch looks like two if it lies at angles between the rotations. So scars are compared at
// every `angle_step` degrees, up to `max_slip` from each rotation.
const angle_step = 2
const max_slip = 45

// The wafers that leave have the first scar, and the second is that of the members that lack it.
pub data Division { leavers: List<Size>, new_scar: List<Die>, kept_scar: List<Die> }

// Returns the first cluster that divides, starting at index `from`. Its members don't include the
// wafers that have left a family before.
pub fn first_division(
  batch: Batch,
  matcher: Matcher,
  clusters: [Cluster],
  from: Size,
  leavers: Set<Size>,
  quorum: Quorum,
) -> (Size, Division)? {
  staying =
    clusters[from..].map(cluster => cluster.members.filter(one => not leavers.has(one.wafer)))
  at = from + try parallel.find_where(List.filled_by(staying.size, index => index), index => {
    divide(batch, matcher, clusters[from + index].candidate.pattern, staying[index], quorum)
      is not none
  })

  (at, try divide(batch, matcher, clusters[at].candidate.pattern, staying[at - from], quorum))
}

// The members are in the wafers' order.
fn divide(
  batch: Batch,
  matcher: Matcher,
  pattern: [Die],
  members: [Match],
  quorum: Quorum,
) -> Division? {
  odd_one = try members.min_by(member => coverage([member]))
  fullest = try members.max_by(member => coverage([member]))
  if not lacks(odd_one, coverage([fullest])) { return none }

  // The members that prefer the odd one's part of the pattern show its scar, which then gathers
  // any others that have it.
  own = matcher.rotations[odd_one.rotation].undo(batch.dies(odd_one.wafer))
  part =
    List.filled_by(pattern.size, at => if pattern[at] is :failed { own[at] } else { pattern[at] })
  fewest = min(quorum, min_side.of(members.size))
  alike = preferring(matcher, part, members)
  if alike.size < fewest { return none }

  new_scar = shared_scar(batch, matcher, pattern, alike)
  leavers = preferring(matcher, new_scar, members)
  if leavers.size < fewest { return none }

  (leaving, usual) = (Set.of(leavers.map(found => found.wafer)), coverage(leavers))
  others = recounted(batch, matcher, members, new_scar)
    .filter(one => lacks(one, usual) and not leaving.has(one.wafer))
  if others.size < fewest { return none }

  kept_scar = shared_scar(batch, matcher, pattern, others)

  // A scar from very few wafers is partly noise, so it takes the clearer case to tell it apart.
  are_two = are_disjoint(new_scar, kept_scar)
    or (min(leavers.size, others.size) >= quorum
      and are_unlike(batch, matcher, new_scar, kept_scar))
  if not are_two { return none }
  Division { leavers: leaving.keys(), new_scar, kept_scar }
}

// Returns the matches of the members that score higher with this pattern than with their own.
fn preferring(matcher: Matcher, pattern: [Die], members: [Match]) -> List<Match> {
  matcher.matches(pattern).filter(found => {
    members.get(members.partition_point(member => member.wafer < found.wafer)) is some(member)
      and member.wafer == found.wafer
      and found.overlap.score() > member.overlap.score()
  })
}

fn are_disjoint(a: [Die], b: [Die]) -> Bool {
  var shared = 0
  for at, die in a { shared += Int(die is :failed and b[at] is :failed) }
  smaller = min(a.count(die => die is :failed), b.count(die => die is :failed))
  shared < disjoint_below.of(smaller)
}

// Neither scar lies mostly on the other, and one reaches well beyond the other's fringe.
fn are_unlike(batch: Batch, matcher: Matcher, a: [Die], b: [Die]) -> Bool {
  (one, other) = (fit(batch, matcher, a, b), fit(batch, matcher, b, a))
  max(one.on, other.on) < alike_on and min(one.near, other.near) < alike_near
}

// The largest parts of a scar's failures that a turn puts on another's, and on or next to them.
data Fit { on: F64, near: F64 }

fn fit(batch: Batch, matcher: Matcher, scar: [Die], other: [Die]) -> Fit {
  wafer = frame.around(batch.grid, batch.outline) else panic("a member has a tested die")
  failures = List.filled_by(scar.size, at => u32(at)).filter(at => scar[at] is :failed)
  if failures.is_empty() { return Fit { on: 1.0, near: 1.0 } }

  is_near = surroundings_of(batch.grid, other)
  var on = 0, near = 0
  for degrees in 0..360 by angle_step {
    if not is_near_a_rotation(degrees, matcher.rotations.size) { continue }
    turned = wafer.turn(batch.grid, failures, F64(degrees))
    on = max(on, turned.count(at => other[at] is :failed))
    near = max(near, turned.count(at => is_near[at]))
  }

  Fit { on: F64(on) / F64(failures.size), near: F64(near) / F64(failures.size) }
}

fn is_near_a_rotation(degrees: Size, rotation_count: Size) -> Bool {
  // Every angle is multiplied by the count, which puts the rotations at the multiples of 360.
  past_one = degrees * rotation_count % 360
  min(past_one, 360 - past_one) <= max_slip * rotation_count
}
