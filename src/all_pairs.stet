// Compares every pair of wafers, on all cores, to estimate how typical each wafer is.
//
// Each wafer is the probe for all those after it in the panels. Whether a pair matches is decided
// exactly, but its score is worked out in F32.
import parallel
import ./batch { Batch }
import ./comparison { Comparison }
import ./counters {
  Column, all_lanes, group_count, group_size, groups_of, lane_count, lanes_where, without,
}
import ./matching { Matcher }
import ./panel { Panel }
import ./probes { Probes }
import ./scores { Scores, Weights }
import ./screen { Screen }
import ./turns { Turns }

// A job makes about this many probes, which all use each panel while it's in the cache.
const probes_per_job = 640

// The jobs are dealt into this many parts, which is enough to keep every core busy to the end.
const part_count = 64

// For each panel, its lanes' sums. The list is empty until one of them has a match.
type Sums = List<List<Weights>>

// Each estimate is within `scores.tolerance` of the truth, and is 0 only if that is.
pub fn estimate_typicality(batch: Batch, matcher: Matcher) -> List<F64> {
  turns = Turns(matcher.layout, matcher.rotations)
  regrouped = regroup(batch, matcher, turns)
  var panels = List<read Panel>()
  for panel in matcher.panels { panels.push(panel) }
  for panel in regrouped { panels.push(panel) }

  job_size = probes_per_job.ceil_div(turns.spacing())
  job_count = matcher.order.size.ceil_div(job_size)
  parts = parallel.filled_by(min(job_count, part_count), part => {
    var sums: Sums = List.filled(panels.size, []), probes = Probes {}
    for job in part..job_count by part_count {
      probes.load(matcher.layout, turns, batch.wafers, matcher.order.chunk_up_to(job, job_size))
      first = job * job_size
      indexes = panels_for(first, first + job_size, matcher.panels.size, regrouped.size)
      for at, index in indexes {
        next_panel = panels[indexes[min(at + 1, indexes.size - 1)]]
        add_pairs(batch, matcher, turns, probes, first, index, panels[index], next_panel, edit sums)
      }
    }

    sums
  })

  var estimates = List.filled(batch.wafers.size, 0.0)
  for sums in parts {
    for index, rows in sums {
      for group, row in rows {
        for k, sum in row { estimates[panels[index].wafers[group][k]] += sum }
      }
    }
  }

  estimates
}

// A panel of one scar has wafers from all over the batch, so a probe needs its turns in both
// directions. This makes new panels of the scarred wafers, in the batch's order, for the clean
// wafers to use in place of the last few.
fn regroup(batch: Batch, matcher: Matcher, turns: Turns) -> List<Panel> {
  if turns.forward_end == turns.count or matcher.clean_count < lane_count { return [] }
  wafers = matcher.order[matcher.clean_count / lane_count * lane_count..].sorted()
  parallel.map(wafers.chunks(lane_count).list(), members => {
    Panel(matcher.layout, batch.wafers, members)
  })
}

// Returns the indexes of the panels that the wafers in a range of the order are compared with. The
// regrouped panels are numbered after the others.
fn panels_for(start: Size, end: Size, count: Size, regrouped_count: Size) -> List<Size> {
  replaced = count - regrouped_count
  shift = if end <= replaced * lane_count { regrouped_count } else { 0 }
  own = start / lane_count
  List.filled_by(count - own, at => own + at + (if own + at >= replaced { shift } else { 0 }))
}

// Compares a job's wafers with one panel. `first` is the place of the job's first wafer in the
// order.
simd fn add_pairs(
  batch: Batch,
  matcher: Matcher,
  turns: Turns,
  probes: Probes,
  first: Size,
  panel_index: Size,
  panel: Panel,
  next_panel: Panel,
  edit sums: Sums,
) {
  var fetched = 0
  var screen = Screen(), comparison = Comparison(), scores = Scores(matcher.rule)
  for run in probes.runs {
    screen.set(matcher.rule, panel, run.limits)
    for index in run.start..run.end {
      place = first + index
      wafer = matcher.order[place]
      own_lane = place - panel_index * lane_count
      if own_lane >= lane_count { return }

      after = if own_lane < 0 { all_lanes } else { lanes_after(own_lane) }
      back = if turns.count == 1 { after } else { without(after, panel.lanes_before(wafer)) }
      forward = without(after, back)
      first_turn = if groups_of(forward) == 0 { turns.unturned } else { 0 }
      end_turn = if groups_of(back) == 0 { turns.forward_end } else { turns.count }
      for turn in first_turn..end_turn {
        next_panel.prefetch_columns(edit fetched)
        probe = index * turns.spacing() + turn
        if not comparison.screen(panel, probes, probe, screen) { continue }
        wanted = if turn < turns.unturned {
          forward
        } else if turn < turns.forward_end {
          after
        } else {
          back
        }

        if not comparison.keep_only(wanted) { continue }
        comparison.count_the_rest(panel, probes, probe)
        scores.record(matcher.rule, comparison, panel, wafer, is_turned: turn != turns.unturned)
      }

      if scores.is_empty() { continue }
      own_sum =
        scores.add_weights(batch, matcher, panel, wafer, edit rows_of(edit sums, panel_index))
      own = place % lane_count
      rows_of(edit sums, place / lane_count)[own / group_size][own % group_size] += own_sum
    }
  }
}

inline fn lanes_after(lane: Int) -> Column {
  last = u32(lane)
  lanes_where((group, k) => u32(group * group_size + k) > last)
}

fn rows_of(edit sums: Sums, panel: Size) -> edit [Weights] {
  sums[panel].grow_to(group_count, [0.0; group_size])
  sums[panel][..]
}
