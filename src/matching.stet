// Finds the wafers that a pattern matches, with their exact counts.
part proofs/matching

import masks
import parallel
import ./arrangement { Arrangement, arrange }
import ./batch { Batch }
import ./comparison { Comparison, are_plain }
import ./counters {
  Group, Lane, all_lanes, bit_at, group_size, groups_of, has_lane, lane_count, without,
}
import ./frame
import ./layout { Layout, slots_suffice }
import ./match_rule { MatchRule, MinScore, merit }
import ./overlap { Overlap }
import ./panel { Panel }
import ./probes { Limits, Probes }
import ./rotation { Rotation }
import ./screen { Screen, could_occur }
import ./wafer { Die }

// A pattern matches the wafer at this index, once it's turned by the rotation at this one.
pub data Match { wafer: Size, rotation: Size, overlap: Overlap }

// A wafer's best match, and the first rotation in which it matched at all.
pub data Found { best: Match, first_rotation: Size }

// Which wafers a map is compared with. A turn isn't exact, so it matters a little which of the two
// is turned. That's the map, unless the wafer is a later one.
pub type Among = all | earlier_than(Size) | later_than(Size)

pub type Matcher {
  pub readonly rotations: List<Rotation>,
  pub readonly rule: MatchRule,
  pub readonly layout: Layout,
  pub readonly order: List<u32>,   // The wafer in each lane, one panel after another.
  pub readonly clean_count: Size,  // The first so many in that order seem to have no scar.
  pub readonly panels: List<Panel>,
  pub readonly maps: ProofOnly<List<List<Die>>>,  // Each wafer's die at each position.
}
  claim every turn in @rotations { turn.targets.size == @layout.slots.size }
  claim every panel in @panels { is_panel_of(panel, @layout, @maps) }
  claim every wafer in 0..@maps.size {
    any panel in @panels { has_wafer(panel, wafer) }
  }

// The match has the die-by-die counts of the turned pattern and its wafer, and they meet the rule.
pub spec fn Matcher.bears_out(self, found: Match, pattern: [Die]) -> Bool {
  found.wafer < @maps.size
    and found.rotation < @rotations.size
    and found.overlap.counts(@rotations[found.rotation].turned(pattern), @maps[found.wafer])
    and @rule.accepts(found.overlap)
}

pub fn Matcher.new(batch: Batch, rotation_count: Size, min_score: MinScore) -> Matcher {
  claim result.maps == batch.maps() and result.layout.outline() == batch.outline
  claim result.rotations.size == rotation_count and identical(result.rule.min_score, min_score)

  rotations =
    rotation.evenly_spaced(batch.grid, rotation_count, frame.around(batch.grid, batch.outline))
  layout = Layout(batch.outline, rotations)
  pair_count = batch.wafers.size * (batch.wafers.size - 1) / 2
  rule = MatchRule(layout.die_count(), pair_count * rotation_count, min_score)
  Matcher.with_rule(batch, rotations, layout, rule)
}

// Returns a matcher for other maps of the same wafers, with the same rotations and limit on luck.
// The old panels go first, since they take most of the memory.
pub fn Matcher.over(take self, batch: Batch) -> Matcher {
  proved require batch.outline == @layout.outline()
  claim result.maps == batch.maps()
  claim identical(result.rotations, old @rotations) and identical(result.rule, old @rule)

  Matcher { rotations, layout, rule, .. } = take self
  Matcher.with_rule(batch, rotations, layout, rule)
}

fn Matcher.with_rule(
  batch: Batch,
  take rotations: List<Rotation>,
  take layout: Layout,
  take rule: MatchRule,
) -> Matcher {
  proved require layout.outline() == batch.outline
  proved require every turn in rotations { turn.targets.size == layout.slots.size }
  claim result.maps == batch.maps() and identical(result.layout, old layout)
  claim identical(result.rotations, old rotations) and identical(result.rule, old rule)

  Arrangement { order, clean_count } = arrange(batch.wafers, layout, rotations, rule)
  panels = parallel.filled_by(order.size.ceil_div(lane_count), index => {
    is_busy = rotations.size > 1 or (index + 1) * lane_count > clean_count
    Panel(layout, batch.wafers, order.chunk_up_to(index, lane_count), is_busy)
  })

  proof every_wafer_has_a_lane(panels, order, batch.wafers.size)
  Matcher { rotations, rule, layout, order, clean_count, panels, maps: proof_only(batch.maps()) }
}

// Returns the wafers that match the pattern, each with its best rotation, in no useful order.
pub fn Matcher.matches(self, pattern: [Die]) -> List<Match> {
  claim every found in result { @bears_out(found, pattern) }

  // No wafer that matches is missed.
  claim every due: Match {
    if @bears_out(due, pattern) {
      any found in result { found.wafer == due.wafer }
    }
  }

  @search(pattern, :all).map(found => found.best)
}

// Compares the map with the wafers, in every rotation.
pub fn Matcher.search(self, map: [Die], among: Among) -> List<Found> {
  claim if among is not :later_than(_) {
    every found in result { @bears_out(found.best, map) }
  }

  claim every due: Match {
    if among is :all and @bears_out(due, map) {
      any found in result { found.best.wafer == due.wafer }
    }
  }

  probes = Probes.of_dies(@layout, @rotations, map, is_turned_back: among is :later_than(_))
  pattern: ProofOnly<List<Die>> = proof_only(map)
  parallel.map(@panels, panel => @search_panel(panel, probes, pattern, among)).flatten()
}

// `probes` holds one map in each rotation.
simd fn Matcher.search_panel(
  self,
  panel: Panel,
  probes: Probes,
  pattern: ProofOnly<List<Die>>,
  among: Among,
) -> List<Found> {
  proved require is_panel_of(panel, @layout, @maps)
  proved require among is :later_than(_) or probes.holds_turns(@layout, @rotations, pattern)
  claim if among is not :later_than(_) {
    every found in result { @bears_out(found.best, pattern) }
  }

  claim every due: Match {
    if among is :all and @bears_out(due, pattern) and has_wafer(panel, due.wafer) {
      any found in result { found.best.wafer == due.wafer }
    }
  }

  wanted = match among {
    :all => all_lanes
    :earlier_than(wafer) => panel.lanes_before(u32(wafer))
    :later_than(wafer) => without(all_lanes, panel.lanes_before(u32(wafer + 1)))
  }

  var screen = Screen(), comparison = Comparison(), bests = Bests {}
  screen.set(@rule, panel, probes.runs[0].limits)
  is_swapped = among is :later_than(_)
  for turn in 0..@rotations.size {
    invariant comparison.serves(panel)
    invariant is_swapped or bests.are_right(self, panel, pattern)
    invariant every group: Group, k: Lane {
      every earlier in 0..turn {
        if among is :all and @is_due(panel, group, k, earlier, pattern) { bests.has(group, k) }
      }
    }

    has_passed = comparison.screen(panel, probes, turn, screen)
    prove every group: Group, k: Lane {
      if among is :all and @is_due(panel, group, k, turn, pattern) {
        has_passed and bit_at(comparison.passed, group, k) == 1
      }
    } by {
      passes_the_screen(
        self,
        panel,
        probes.runs[0].limits,
        screen,
        comparison,
        group,
        k,
        turn,
        pattern,
      )
    }

    if not has_passed or not comparison.keep_only(wanted) { continue }
    comparison.count_the_rest(panel, probes, turn)
    @offer_passed(edit bests, comparison, panel, turn, pattern, is_swapped)
  }

  prove every due: Match {
    if among is :all and @bears_out(due, pattern) and has_wafer(panel, due.wafer) {
      any found in bests.found { found.best.wafer == due.wafer }
    }
  } by {
    is_found(self, panel, bests, due, pattern)
  }

  take bests.found
}

inline fn Matcher.offer_passed(
  self,
  edit bests: Bests,
  comparison: Comparison,
  panel: Panel,
  turn: Size,
  pattern: ProofOnly<List<Die>>,
  is_swapped: Bool,
) {
  proved require is_swapped or @is_ready(bests, comparison, panel, turn, pattern)
  claim is_swapped or bests.are_right(self, panel, pattern)
  claim every group: Group, k: Lane {
    if (old bests).has(group, k)
        or (not is_swapped
          and bit_at(comparison.passed, group, k) == 1
          and @is_due(panel, group, k, turn, pattern)) {
      bests.has(group, k)
    }
  }

  var groups = u64(groups_of(comparison.passed))
  while groups != 0 {
    invariant groups < 1 << 32 and (is_swapped or bests.are_right(self, panel, pattern))
    invariant every group: Group, k: Lane {
      if (old bests).has(group, k) { bests.has(group, k) }
    }

    invariant every group: Group, k: Lane {
      if not is_swapped
          and bit_at(comparison.passed, group, k) == 1
          and @is_due(panel, group, k, turn, pattern) {
        has_bit(groups, group) or bests.has(group, k)
      }
    }

    group = masks.first_set_bit(groups)
    groups = masks.clear_first_set_bit(groups)
    @offer_group(edit bests, comparison, panel, group, turn, pattern, is_swapped)
  }
}

inline fn Matcher.offer_group(
  self,
  edit bests: Bests,
  comparison: Comparison,
  panel: Panel,
  group: Group,
  turn: Size,
  pattern: ProofOnly<List<Die>>,
  is_swapped: Bool,
) {
  proved require is_swapped or @is_ready(bests, comparison, panel, turn, pattern)
  claim is_swapped or bests.are_right(self, panel, pattern)
  claim every other: Group, k: Lane {
    if (old bests).has(other, k) { bests.has(other, k) }
  }

  claim every k: Lane {
    if not is_swapped
        and bit_at(comparison.passed, group, k) == 1
        and @is_due(panel, group, k, turn, pattern) {
      bests.has(group, k)
    }
  }

  overlaps = comparison.overlaps(panel, group)
  var left = u64(masks.bitmask_x16(k => has_lane(comparison.passed, group, k)))
  while left != 0 {
    invariant every k: Lane {
      if not is_swapped
          and bit_at(comparison.passed, group, k) == 1
          and @is_due(panel, group, k, turn, pattern) {
        has_bit(left, k) or bests.has(group, k)
      }
    }

    k = masks.first_set_bit(left)
    left = masks.clear_first_set_bit(left)
    overlap = if is_swapped { overlaps.at(k).swapped() } else { overlaps.at(k) }
    new = Match { wafer: panel.wafers[group][k], rotation: turn, overlap }
    spec before = bests
    bests.offer(@rule, group * group_size + k, new)
    proof if not is_swapped {
      offers_a_lane(self, panel, before, bests, group, k, new, pattern)
    }
  }
}

// The best match so far in each lane of a panel.
type Bests {
  found: List<Found> = [],
  places: [u16?; lane_count] = [none; lane_count],  // Each lane's index in `found`.
}

fn Bests.offer(edit self, rule: MatchRule, lane: Size, new: Match) {
  claim @has_taken(old self, rule, lane, new)

  if @places[lane] is some(at) {
    edit best = @found[at].best
    if new.merit() > best.merit() and rule.is_match(new.overlap) { best = new }
  } else if rule.is_match(new.overlap) {
    @places[lane] = u16(@found.size)
    @found.push(Found { best: new, first_rotation: new.rotation })
  }
}

fn Match.merit(self) -> F64 { merit(@overlap.score(), is_turned: @rotation > 0) }
