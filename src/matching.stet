// Finds the wafers that a pattern matches, with their exact counts.
import masks
import parallel
import ./arrangement { Arrangement, arrange }
import ./batch { Batch }
import ./comparison { Comparison }
import ./counters { all_lanes, group_size, groups_of, has_lane, lane_count, without }
import ./layout { Layout }
import ./match_rule { MatchRule, MinScore, merit }
import ./overlap { Overlap }
import ./panel { Panel }
import ./probes { Probes }
import ./rotation { Rotation }
import ./screen { Screen }
import ./wafer { Die }

// A pattern matches the wafer at this index, once it's turned by the rotation at this one.
pub data Match { wafer: Size, rotation: Size, overlap: Overlap }

// A wafer's best match, and the first rotation in which it matched at all.
pub data Found { best: Match, first_rotation: Size }

// Which wafers a map is compared with. A turn isn't exact, so it matters a little which of the two
// is turned. That's the map, unless the wafer is a later one.
pub type Among = all | earlier_than(Size) | later_than(Size)

pub type Matcher {
  pub readonly rotations: List<Rotation>,
  pub readonly rule: MatchRule,
  pub readonly layout: Layout,
  pub readonly order: List<u32>,   // The wafer in each lane, one panel after another.
  pub readonly clean_count: Size,  // The first so many in that order seem to have no scar.
  pub readonly panels: List<Panel>,
}

pub fn Matcher.new(batch: Batch, rotation_count: Size, min_score: MinScore) -> Matcher {
  rotations = rotation.evenly_spaced(batch.grid, rotation_count)
  layout = Layout(batch.outline, rotations)
  pair_count = batch.wafers.size * (batch.wafers.size - 1) / 2
  rule = MatchRule(layout.die_count(), pair_count * rotation_count, min_score)
  Arrangement { order, clean_count } = arrange(batch.wafers, layout, rotations, rule)
  panels = parallel.filled_by(order.size.ceil_div(lane_count), index => {
    is_busy = rotation_count > 1 or (index + 1) * lane_count > clean_count
    Panel(layout, batch.wafers, order.chunk_up_to(index, lane_count), is_busy)
  })

  Matcher { rotations, rule, layout, order, clean_count, panels }
}

// Returns the wafers that match the pattern, each with its best rotation, in no useful order.
pub fn Matcher.matches(self, pattern: [Die]) -> List<Match> {
  @search(pattern, :all).map(found => found.best)
}

// Compares the map with the wafers, in every rotation.
pub fn Matcher.search(self, map: [Die], among: Among) -> List<Found> {
  probes = Probes.of_dies(@layout, @rotations.size, at => {
    if among is :later_than(_) { @rotations[at].undo(map) } else { @rotations[at].apply(map) }
  })

  parallel.map(@panels, panel => @search_panel(panel, probes, among)).flatten()
}

// `probes` holds one map in each rotation.
simd fn Matcher.search_panel(self, panel: Panel, probes: Probes, among: Among) -> List<Found> {
  wanted = match among {
    :all => all_lanes
    :earlier_than(wafer) => panel.lanes_before(u32(wafer))
    :later_than(wafer) => without(all_lanes, panel.lanes_before(u32(wafer + 1)))
  }

  var screen = Screen(), comparison = Comparison(), bests = Bests {}
  screen.set(@rule, panel, probes.runs[0].limits)
  for turn in 0..@rotations.size {
    if not comparison.screen(panel, probes, turn, screen) { continue }
    if not comparison.keep_only(wanted) { continue }
    comparison.count_the_rest(panel, probes, turn)
    var groups = u64(groups_of(comparison.passed))
    while groups != 0 {
      group = masks.first_set_bit(groups)
      groups = masks.clear_first_set_bit(groups)
      overlaps = comparison.overlaps(panel, group)
      var left = u64(masks.bitmask_x16(k => has_lane(comparison.passed, group, k)))
      while left != 0 {
        k = masks.first_set_bit(left)
        left = masks.clear_first_set_bit(left)
        overlap = if among is :later_than(_) { overlaps.at(k).swapped() } else { overlaps.at(k) }
        new = Match { wafer: panel.wafers[group][k], rotation: turn, overlap }
        bests.offer(@rule, group * group_size + k, new)
      }
    }
  }

  take bests.found
}

// The best match so far in each lane of a panel.
type Bests {
  found: List<Found> = [],
  places: [u16?; lane_count] = [none; lane_count],  // Each lane's index in `found`.
}

fn Bests.offer(edit self, rule: MatchRule, lane: Size, new: Match) {
  if @places[lane] is some(at) {
    edit best = @found[at].best
    if new.merit() > best.merit() and rule.is_match(new.overlap) { best = new }
  } else if rule.is_match(new.overlap) {
    @places[lane] = u16(@found.size)
    @found.push(Found { best: new, first_rotation: new.rotation })
  }
}

fn Match.merit(self) -> F64 { merit(@overlap.score(), is_turned: @rotation > 0) }
