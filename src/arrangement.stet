// Orders the wafers so that comparing every pair is quick. No answer depends on the order.
//
// A panel costs several times as much if any of its lanes passes the screen, so wafers with the
// same scar should share panels. They're told apart by which *leaders* they resemble, out of a
// sample. Wafers with few failures go first, since they're then the probes, which cost a step per
// failure. In the second look, the wafers of one zone are kept together too, as they share floors.
import parallel
import ./batch { Entry }
import ./comparison { Comparison }
import ./counters { Column, group_size, has_lane, lane_count, no_lanes, set_lane }
import ./layout { Layout }
import ./match_rule { MatchRule }
import ./panel { Panel }
import ./probes { Probes }
import ./rotation { Rotation }
import ./screen { Least, Screen }
import ./turns { Turns }

// Each leader has a bit of a wafer's key.
const max_leaders = 61

const probes_per_job = 512

// `order` has the wafers' indexes. The first `clean_count` of them seem to have no scar, and are
// all in one zone.
pub data Arrangement { order: List<u32>, clean_count: Size }

pub fn arrange(
  wafers: [Entry],
  layout: Layout,
  rotations: [Rotation],
  rule: MatchRule,
) -> Arrangement {
  claim every wafer in 0..wafers.size {
    any one in result.order { one == wafer }
  }

  var order = List.filled_by(wafers.size, wafer => u32(wafer))
  var by_failures = copy order
  by_failures.sort_by_int(wafer => wafers[wafer].map.failure_count)

  // Among wafers that are in the batch's own order, no pair needs the turns in both directions.
  if rotations.size == 1 { order = by_failures }
  order.sort_by_int(wafer => wafers[wafer].zone.number)
  if wafers.size <= 2 * lane_count { return Arrangement { order, clean_count: 0 } }

  keys = find_keys(wafers, by_failures, layout, Turns(layout, few_of(rotations)), rule)
  order.sort_by_int(wafer => keys[wafer])
  clean_count = order.count(wafer => keys[wafer] == 0 and wafers[wafer].zone.number == 0)
  Arrangement { order, clean_count }
}

// Returns each wafer's key.
fn find_keys(
  wafers: [Entry],
  by_failures: [u32],
  layout: Layout,
  turns: Turns,
  rule: MatchRule,
) -> List<Int> {
  sample = List.filled_by(lane_count, lane => by_failures[lane * wafers.size / lane_count])
  panel = Panel(layout, wafers, sample)
  job_size = probes_per_job / turns.spacing()
  among_sample = parallel.map(sample.chunks(job_size).list(), members => {
    resemblances(wafers, members, layout, turns, rule, panel)
  })

  leaders = Leaders(among_sample.flatten())
  found = parallel.map(by_failures.chunks(job_size).list(), members => {
    resemblances(wafers, members, layout, turns, rule, panel).map(lanes => leaders.key(lanes))
  })

  var keys = List.filled(wafers.size, 0)
  for at, key in found.flatten() { keys[by_failures[at]] = key }
  keys
}

// A scratch at any angle is likely to line up with one of the sample's in one of eight turns. These
// are the first four, and the others are their turns back.
fn few_of(rotations: [Rotation]) -> List<Rotation> {
  rotations.chunks(rotations.size.ceil_div(8)).list().first_items(4).map(next => copy next[0])
}

// For each member, the lanes that would pass the screen in some turn if holes hid nothing. Allowing
// for holes would make a map that has many resemble every other.
simd fn resemblances(
  wafers: [Entry],
  members: [u32],
  layout: Layout,
  turns: Turns,
  rule: MatchRule,
  panel: Panel,
) -> List<Column> {
  var probes = Probes {}, screen = Screen(), comparison = Comparison()
  probes.load(layout, turns, wafers, members)
  var found = List.filled(members.size, no_lanes)
  score = F32(rule.min_score)
  for run in probes.runs {
    screen.set_for_scores(
      rule,
      panel,
      run.limits,
      (_, _) => score,
      (group, k) => Least {
        first: run.limits.min_failures,
        second: panel.failure_counts[group][k],
        total: panel.die_count,
      },
    )

    for index in run.start..run.end {
      for turn in 0..turns.count {
        if not comparison.screen(panel, probes, index * turns.spacing() + turn, screen) { continue }
        for k, edit word in found[index] { word |= comparison.passed[k] }
      }
    }
  }

  found
}

// Lanes of the sample. Those that are `scarred` resemble another.
type Leaders { lanes: List<Size>, scarred: Column }

// The sample has the fewest failures first, so a leader tends to have one scar and little noise.
fn Leaders.new(resembled: [Column]) -> Leaders {
  var lanes = List<Size>(), scarred = no_lanes
  for lane, others in resembled {
    if others.sum(word => word.count_ones()) < 2 { continue }
    set_lane(edit scarred, lane)
    if lanes.size < max_leaders and not lanes.any(leader => includes(others, leader)) {
      lanes.push(lane)
    }
  }

  Leaders { lanes, scarred }
}

// A clean wafer's key is 0.
fn Leaders.key(self, resembled: Column) -> Int {
  var scarred: u32 = 0
  for k in 0..group_size { scarred |= resembled[k] & @scarred[k] }
  if scarred == 0 { return 0 }

  var key = 1
  for bit, leader in @lanes { key |= Int(includes(resembled, leader)) << (bit + 1) }

  // The wafers with several scars go last, so that the other panels each have just one.
  key | (Int(key.count_ones() > 2) << (max_leaders + 1))
}

fn includes(column: Column, lane: Size) -> Bool {
  has_lane(column, lane / group_size, lane % group_size)
}
