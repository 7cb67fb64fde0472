// Keeps the screen useful in the second look, where much of a map may be set aside.
//
// The screen has to suppose that holes hide as many failures as they could, and then nearly every
// lane would pass it. *Floors* are the least that each lane's counts come to with a run's probes:
// - The probes of one zone have the same holes but for a few, so counting once shows how much they
//   all leave of each lane.
// - A lane's holes seldom hide much more than their share of a probe's failures. That's cheap to
//   count for each probe, and a lane that does hide more passes the screen.
import ./comparison { Comparison }
import ./counters { Counter, Group, Row, Rows, group_count, group_size, no_lanes }
import ./match_rule { MatchRule }
import ./panel { Panel }
import ./probes { Limits, Probes, Run }
import ./screen { Least, Screen }
import ./turns { Turns }

// How many standard deviations a lane may hide beyond its share. No answer depends on it.
const leeway = 3.0

// A panel's holes are worth counting once a lane has more than one for this many dies.
const dies_per_hole = 32

const zeros: Rows = [no_lanes; group_count]

// For each group of a panel's lanes, the least that one probe of a zone left of them in any turn.
pub type Exposure { zone: u32? = none, groups: List<Exposed> = [] }

data Exposed { failures: Row, dies: Row }

pub fn Exposure.new() -> Exposure { Exposure {} }

// Follows the runs that are compared with one panel, and only counts when their zone changes.
pub simd fn Exposure.update(
  edit self,
  edit comparison: Comparison,
  panel: Panel,
  probes: Probes,
  run: Run,
  turns: Turns,
) {
  if @zone == run.zone.number { return }
  @zone = run.zone.number
  @groups.clear()
  if run.zone.size == 0 { return }

  whole = [panel.die_count; group_size]
  @groups.grow_to(group_count, Exposed { failures: whole, dies: whole })
  for turn in 0..turns.count {
    comparison.count_all(panel, probes, run.start * turns.spacing() + turn)
    for group in 0..group_count {
      overlaps = comparison.overlaps(panel, group)
      var exposed = @groups[group]
      for k in 0..group_size {
        exposed.failures[k] = min(exposed.failures[k], overlaps.second[k])
        exposed.dies[k] = min(exposed.dies[k], overlaps.total[k])
      }

      @groups[group] = exposed
    }
  }
}

pub type Floors {
  first: Rows = zeros,
  second: Rows = zeros,
  total: Rows = zeros,
  max_hidden: Counter? = none,  // The most of a probe's failures that `first` lets each lane hide.
}

// These say nothing.
pub fn Floors.new() -> Floors { Floors {} }

pub inline fn Floors.at(self, group: Group, k: Int) -> Least {
  Least { first: @first[group][k], second: @second[group][k], total: @total[group][k] }
}

// The exposure has been updated for this run and panel.
pub simd fn Floors.of_run(exposure: Exposure, panel: Panel, run: Run) -> Floors {
  var floors = Floors {}

  // The probes may each have this many holes that the one that was counted lacked.
  own_holes = run.limits.max_inner_holes - run.zone.size
  for group, exposed in exposure.groups {
    for k in 0..group_size {
      floors.second[group][k] = exposed.failures[k].saturating_sub(own_holes)
      floors.total[group][k] = exposed.dies[k].saturating_sub(own_holes)
    }
  }

  if panel.max_holes > panel.die_count / dies_per_hole { floors.allow_hiding(panel, run.limits) }
  floors
}

inline fn Floors.allow_hiding(edit self, panel: Panel, limits: Limits) {
  tested = panel.die_count - limits.max_holes
  failure_rate = F32(limits.max_failures) / F32(max(tested, 1))
  var allowed = zeros
  for group in 0..group_count {
    for k in 0..group_size {
      holes = min(panel.hole_counts[group][k], tested.saturating_sub(@total[group][k]))
      share = failure_rate * F32(holes)
      most = share + F32(leeway) * share.sqrt()
      allowed[group][k] = min(u32(most.to_int_clamped(0, 1 << 30)) + 1, limits.max_failures)
      @first[group][k] = limits.min_failures.saturating_sub(allowed[group][k])
    }
  }

  var max_hidden = Counter()
  max_hidden.set(allowed, limits.max_failures + 1)
  @max_hidden = max_hidden
}

pub simd fn Floors.set_screen(
  self,
  edit screen: Screen,
  rule: MatchRule,
  panel: Panel,
  limits: Limits,
) {
  score = F32(rule.min_score)
  screen.set_for_scores(rule, panel, limits, (_, _) => score, (group, k) => @at(group, k))
}

// Follows `Comparison.screen`. Also passes the lanes that may be below their floor for this probe,
// and returns whether there are any.
pub inline fn Floors.pass_exceptions(
  self,
  edit comparison: Comparison,
  panel: Panel,
  probes: Probes,
  probe: Size,
  max_count: u32,
) -> Bool {
  @max_hidden is some(most) and comparison.pass_hiders(panel, probes, probe, most, max_count)
}
