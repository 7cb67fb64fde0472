// Compares every pair of wafers, on all cores, to estimate how typical each wafer is.
//
// Each wafer is the probe for all those after it in the panels. Whether a pair matches is decided
// exactly, but its score is worked out in F32.
import parallel
import ./batch { Batch }
import ./comparison { Comparison }
import ./counters {
  Column, all_lanes, group_count, group_size, groups_of, lane_count, lanes_where, without,
}
import ./floors { Exposure, Floors }
import ./matching { Matcher }
import ./panel { Panel }
import ./probes { Probes, Run }
import ./scores { GroupSums, Scores, tolerance }
import ./screen { Screen }
import ./turns { Turns }
import ./typicality { exact_typicality }

// A job makes about this many probes, which all use each panel while it's in the cache.
const probes_per_job = 640

// The jobs are dealt into this many parts, which is enough to keep every core busy to the end.
const part_count = 64

// The regrouped panels come after the matcher's own.
type Plan { batch: read Batch, matcher: read Matcher, turns: Turns, panels: List<read Panel> }

// The probes of the wafers from `start` on in the matcher's order.
type Job { plan: read Plan, probes: read Probes, start: Size }

// For each panel, its lanes' sums. The list is empty until one of them has a match.
type Sums = List<List<GroupSums>>

// The typicality is within `scores.tolerance` of the truth, and is 0 only if that is. The count of
// the other wafers that match is exact.
pub data Estimate { typicality: F64 = 0.0, match_count: Size = 0 }

pub fn estimate_typicality(batch: Batch, matcher: Matcher) -> List<Estimate> {
  // `Seeds.confirm_first` relies on this.
  tested claim result.size == batch.wafers.size and every wafer, estimate in result {
    is_close(estimate.typicality, exact_typicality(batch, matcher, wafer))
  }

  turns = Turns(matcher.layout, matcher.rotations)
  job_size = probes_per_job.ceil_div(turns.spacing())
  regrouped = regroup(batch, matcher, turns)
  plan = Plan(batch, matcher, turns, regrouped)

  parts = parallel.filled_by(part_count, part => plan.sum_part(part, job_size))
  var estimates = List.filled(batch.wafers.size, Estimate {})
  for sums in parts {
    for index, rows in sums {
      for group, row in rows {
        for k, wafer in plan.panels[index].wafers[group] {
          estimates[wafer].typicality += row.weights[k]
          estimates[wafer].match_count += row.match_counts[k]
        }
      }
    }
  }

  estimates
}

spec fn is_close(estimate: F64, exact: F64) -> Bool {
  (estimate - exact).abs() <= tolerance * exact
}

// A panel of one scar has wafers from all over the batch, so a probe needs its turns in both
// directions. This makes new panels of the scarred wafers, in the batch's order, for the clean
// wafers to use in place of the last few.
fn regroup(batch: Batch, matcher: Matcher, turns: Turns) -> List<Panel> {
  if turns.forward_end == turns.count or matcher.clean_count < lane_count { return [] }
  wafers = matcher.order[matcher.clean_count / lane_count * lane_count..].sorted()
  parallel.map(wafers.chunks(lane_count).list(), members => {
    Panel(matcher.layout, batch.wafers, members, is_busy: true)
  })
}

fn Plan.new(batch: Batch, matcher: Matcher, take turns: Turns, regrouped: [Panel]) -> Plan {
  var panels = List<read Panel>()
  for panel in matcher.panels { panels.push(panel) }
  for panel in regrouped { panels.push(panel) }
  Plan { batch, matcher, turns, panels }
}

fn Plan.sum_part(self, part: Size, job_size: Size) -> Sums {
  order = @matcher.order
  var sums: Sums = List.filled(@panels.size, []), probes = Probes {}
  var exposures = List.filled(@panels.size, Exposure())
  for start in part * job_size..order.size by part_count * job_size {
    probes.load(@matcher.layout, @turns, @batch.wafers, order[start..].first_items(job_size))
    job = Job { plan: self, probes, start }
    indexes = @panels_for(start, start + job_size)
    for at, index in indexes {
      job.add_pairs(index, indexes.get(at + 1) else index, edit exposures[index], edit sums)
    }
  }

  sums
}

// Returns the indexes of the panels that the wafers in a range of the order are compared with.
fn Plan.panels_for(self, start: Size, end: Size) -> List<Size> {
  count = @matcher.panels.size
  regrouped_count = @panels.size - count
  first_replaced = count - regrouped_count
  shift = if end <= first_replaced * lane_count { regrouped_count } else { 0 }
  own = start / lane_count
  List.filled_by(count - own, at => own + at + (if own + at >= first_replaced { shift } else { 0 }))
}

// What a job needs while it's at one panel.
type Visit {
  index: Size,
  panel: read Panel,
  next_panel: read Panel,
  scores: Scores,
  fetched_count: Int = 0,  // Of the next panel's columns.
  comparison: Comparison = Comparison(),
  floors: Floors = Floors(),
}

fn Job.add_pairs(self, index: Size, next_index: Size, edit exposure: Exposure, edit sums: Sums) {
  rule = @plan.matcher.rule
  panel = @plan.panels[index]
  var visit = Visit { index, panel, next_panel: @plan.panels[next_index], scores: Scores(rule) }
  var screen = Screen(), raised = Screen()
  for run in @probes.runs {
    exposure.update(edit visit.comparison, panel, @probes, run, @plan.turns)
    visit.floors = Floors.of_run(exposure, panel, run)
    visit.floors.set_screen(edit screen, rule, panel, run.limits)
    @add_run(edit visit, run, screen, edit raised, edit sums)
  }
}

// The compiler only gives this a version for AVX-512 while it's small. `stet build -v` says so.
simd fn Job.add_run(
  self,
  edit visit: Visit,
  run: Run,
  screen: Screen,
  edit raised: Screen,
  edit sums: Sums,
) {
  for member in run.start..run.end {
    own_lane = @start + member - visit.index * lane_count
    if own_lane >= lane_count { return }

    after = if own_lane < 0 { all_lanes } else { lanes_after(own_lane) }
    @compare(edit visit, member, @plan.turns.unturned, screen, after)
    if @plan.turns.count > 1 {
      has_matched = not visit.scores.is_empty()
      if has_matched {
        visit.scores.raise(edit raised, @plan.matcher.rule, visit.panel, run.limits, visit.floors)
      }

      @compare_turned(edit visit, member, if has_matched { raised } else { screen }, after)
    }

    if not visit.scores.is_empty() { @add_weights(edit visit, @start + member, edit sums) }
  }
}

// Each match adds to its lane's sum, and to that of the wafer at this place in the order.
fn Job.add_weights(self, edit visit: Visit, place: Size, edit sums: Sums) {
  wafer = @plan.matcher.order[place]
  edit rows = rows_of(edit sums, visit.index)
  (weight, count) =
    visit.scores.add_weights(@plan.batch, @plan.matcher, visit.panel, wafer, edit rows)
  lane = place % lane_count
  edit own = rows_of(edit sums, place / lane_count)[lane / group_size]
  own.weights[lane % group_size] += weight
  own.match_counts[lane % group_size] += count
}

// Tries the turns forward on the lanes whose wafers are earlier in the batch, and back on the rest.
simd fn Job.compare_turned(self, edit visit: Visit, member: Size, screen: Screen, lanes: Column) {
  turns = @plan.turns
  back = without(lanes, visit.panel.lanes_before(@plan.matcher.order[@start + member]))
  forward = without(lanes, back)
  first = if groups_of(forward) == 0 { turns.unturned } else { 0 }
  end = if groups_of(back) == 0 { turns.forward_end } else { turns.count }
  for turn in first..end {
    if turn == turns.unturned { continue }
    wanted = if turn < turns.unturned {
      forward
    } else if turn < turns.forward_end {
      lanes
    } else {
      back
    }

    @compare(edit visit, member, turn, screen, wanted)
  }
}

inline fn Job.compare(
  self,
  edit visit: Visit,
  member: Size,
  turn: Size,
  screen: Screen,
  wanted: Column,
) {
  visit.next_panel.prefetch_columns(edit visit.fetched_count)
  probe = member * @plan.turns.spacing() + turn
  has_passed = visit.comparison.screen(visit.panel, @probes, probe, screen)
  has_exceptions = visit.floors.pass_exceptions(
    edit visit.comparison,
    visit.panel,
    @probes,
    probe,
    screen.max_count,
  )
  if not has_passed and not has_exceptions { return }
  if not visit.comparison.keep_only(wanted) { return }

  visit.comparison.count_the_rest(visit.panel, @probes, probe)
  wafer = @plan.matcher.order[@start + member]
  is_turned = turn != @plan.turns.unturned
  visit.scores.record(@plan.matcher.rule, visit.comparison, visit.panel, wafer, is_turned)
}

inline fn lanes_after(lane: Int) -> Column {
  last = u32(lane)
  lanes_where((group, k) => u32(group * group_size + k) > last)
}

fn rows_of(edit sums: Sums, panel: Size) -> edit [GroupSums] {
  sums[panel].grow_to(group_count, GroupSums {})
  sums[panel][..]
}
