// Finds the wafers that a pattern matches, with their exact counts.
import masks
import parallel
import ./arrangement { Arrangement, arrange }
import ./batch { Batch }
import ./comparison { Comparison, are_plain }
import ./counters { Group, Lane, all_lanes, group_size, groups_of, has_lane, lane_count, without }
import ./layout { Layout, slots_suffice }
import ./match_rule { MatchRule, MinScore, merit }
import ./overlap { Overlap }
import ./panel { Panel }
import ./probes { Probes }
import ./rotation { Rotation }
import ./screen { Screen }
import ./wafer { Die }

// A pattern matches the wafer at this index, once it's turned by the rotation at this one.
pub data Match { wafer: Size, rotation: Size, overlap: Overlap }

// A wafer's best match, and the first rotation in which it matched at all.
pub data Found { best: Match, first_rotation: Size }

// Which wafers a map is compared with. A turn isn't exact, so it matters a little which of the two
// is turned. That's the map, unless the wafer is a later one.
pub type Among = all | earlier_than(Size) | later_than(Size)

pub type Matcher {
  pub readonly rotations: List<Rotation>,
  pub readonly rule: MatchRule,
  pub readonly layout: Layout,
  pub readonly order: List<u32>,   // The wafer in each lane, one panel after another.
  pub readonly clean_count: Size,  // The first so many in that order seem to have no scar.
  pub readonly panels: List<Panel>,
  pub readonly maps: ProofOnly<List<List<Die>>>,  // Each wafer's die at each position.
}
  claim every turn in @rotations { turn.targets.size == @layout.slots.size }
  claim every panel in @panels { is_panel_of(panel, @layout, @maps) }

spec fn is_panel_of(panel: Panel, layout: Layout, maps: [List<Die>]) -> Bool {
  panel.die_count == layout.positions.size and every group: Group, k: Lane {
    if group * group_size + k < panel.maps.size {
      panel.wafers[group][k] < maps.size
        and fits(maps[panel.wafers[group][k]], layout)
        and panel.maps[group * group_size + k] == layout.by_slot(maps[panel.wafers[group][k]])
    }
  }
}

// Nothing was tested outside the outline.
spec fn fits(map: [Die], layout: Layout) -> Bool {
  map.size == layout.slots.size
    and every at, die in map { die is :untested or layout.outline()[at] }
}

// The match has the die-by-die counts of the turned pattern and its wafer, and they meet the rule.
pub spec fn Matcher.bears_out(self, found: Match, pattern: [Die]) -> Bool {
  found.wafer < @maps.size
    and found.rotation < @rotations.size
    and found.overlap.counts(@rotations[found.rotation].turned(pattern), @maps[found.wafer])
    and @rule.is_met_by(found.overlap)
}

pub fn Matcher.new(batch: Batch, rotation_count: Size, min_score: MinScore) -> Matcher {
  claim result.maps == batch.maps()
  claim result.rotations.size == rotation_count and identical(result.rule.min_score, min_score)

  rotations = rotation.evenly_spaced(batch.grid, rotation_count)
  layout = Layout(batch.outline, rotations)
  pair_count = batch.wafers.size * (batch.wafers.size - 1) / 2
  rule = MatchRule(layout.die_count(), pair_count * rotation_count, min_score)
  Arrangement { order, clean_count } = arrange(batch.wafers, layout, rotations, rule)
  panels = parallel.filled_by(order.size.ceil_div(lane_count), index => {
    is_busy = rotation_count > 1 or (index + 1) * lane_count > clean_count
    Panel(layout, batch.wafers, order.chunk_up_to(index, lane_count), is_busy)
  })

  Matcher { rotations, rule, layout, order, clean_count, panels, maps: proof_only(batch.maps()) }
}

// Returns the wafers that match the pattern, each with its best rotation, in no useful order.
pub fn Matcher.matches(self, pattern: [Die]) -> List<Match> {
  claim every found in result { @bears_out(found, pattern) }

  @search(pattern, :all).map(found => found.best)
}

// Compares the map with the wafers, in every rotation.
pub fn Matcher.search(self, map: [Die], among: Among) -> List<Found> {
  claim if among is not :later_than(_) {
    every found in result { @bears_out(found.best, map) }
  }

  probes = Probes.of_dies(@layout, @rotations, map, is_turned_back: among is :later_than(_))
  pattern: ProofOnly<List<Die>> = proof_only(map)
  parallel.map(@panels, panel => @search_panel(panel, probes, pattern, among)).flatten()
}

// `probes` holds one map in each rotation.
simd fn Matcher.search_panel(
  self,
  panel: Panel,
  probes: Probes,
  pattern: ProofOnly<List<Die>>,
  among: Among,
) -> List<Found> {
  proved require is_panel_of(panel, @layout, @maps)
  proved require among is :later_than(_) or probes.holds_turns(@layout, @rotations, pattern)
  claim if among is not :later_than(_) {
    every found in result { @bears_out(found.best, pattern) }
  }

  wanted = match among {
    :all => all_lanes
    :earlier_than(wafer) => panel.lanes_before(u32(wafer))
    :later_than(wafer) => without(all_lanes, panel.lanes_before(u32(wafer + 1)))
  }

  var screen = Screen(), comparison = Comparison(), bests = Bests {}
  screen.set(@rule, panel, probes.runs[0].limits)
  spec is_forward = among is not :later_than(_)
  for turn in 0..@rotations.size {
    invariant comparison.serves(panel)
    invariant if is_forward {
      every found in bests.found { @bears_out(found.best, pattern) }
    }

    if not comparison.screen(panel, probes, turn, screen) { continue }
    if not comparison.keep_only(wanted) { continue }
    comparison.count_the_rest(panel, probes, turn)
    prove if is_forward {
      comparison.has_counted(panel, @layout.by_slot(@rotations[turn].turned(pattern)))
    }

    @offer_passed(edit bests, comparison, panel, turn, pattern, is_swapped: among is :later_than(_))
  }

  take bests.found
}

inline fn Matcher.offer_passed(
  self,
  edit bests: Bests,
  comparison: Comparison,
  panel: Panel,
  turn: Size,
  pattern: ProofOnly<List<Die>>,
  is_swapped: Bool,
) {
  proved require is_panel_of(panel, @layout, @maps) and turn < @rotations.size
  proved require is_swapped
    or comparison.has_counted(panel, @layout.by_slot(@rotations[turn].turned(pattern)))
  proved require is_swapped or every found in bests.found { @bears_out(found.best, pattern) }
  claim is_swapped or every found in bests.found { @bears_out(found.best, pattern) }

  var groups = u64(groups_of(comparison.passed))
  while groups != 0 {
    group = masks.first_set_bit(groups)
    groups = masks.clear_first_set_bit(groups)
    overlaps = comparison.overlaps(panel, group)
    var left = u64(masks.bitmask_x16(k => has_lane(comparison.passed, group, k)))
    while left != 0 {
      k = masks.first_set_bit(left)
      left = masks.clear_first_set_bit(left)
      overlap = if is_swapped { overlaps.at(k).swapped() } else { overlaps.at(k) }
      new = Match { wafer: panel.wafers[group][k], rotation: turn, overlap }
      prove if not is_swapped and @rule.is_met_by(overlap) { @bears_out(new, pattern) } by {
        turned = @rotations[turn].turned(pattern)
        prove are_plain(overlap, @layout.by_slot(turned), panel, group * group_size + k)
        slots_suffice(@layout, turned, @maps[new.wafer], overlap)
      }

      bests.offer(@rule, group * group_size + k, new)
    }
  }
}

// The best match so far in each lane of a panel.
type Bests {
  found: List<Found> = [],
  places: [u16?; lane_count] = [none; lane_count],  // Each lane's index in `found`.
}

fn Bests.offer(edit self, rule: MatchRule, lane: Size, new: Match) {
  claim every found in @found {
    (found.best == new and rule.is_met_by(new.overlap))
      or any was in old @found { was.best == found.best }
  }

  if @places[lane] is some(at) {
    edit best = @found[at].best
    if new.merit() > best.merit() and rule.is_match(new.overlap) { best = new }
  } else if rule.is_match(new.overlap) {
    @places[lane] = u16(@found.size)
    @found.push(Found { best: new, first_rotation: new.rotation })
  }
}

fn Match.merit(self) -> F64 { merit(@overlap.score(), is_turned: @rotation > 0) }
