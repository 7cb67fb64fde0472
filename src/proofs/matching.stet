// The steps of the proof that a search finds just the wafers that match.
part of matching

spec fn is_panel_of(panel: Panel, layout: Layout, maps: [List<Die>]) -> Bool {
  panel.fringe_start == layout.fringe_start
    and panel.die_count == layout.positions.size
    and every group: Group, k: Lane {
      if group * group_size + k < panel.maps.size {
        panel.wafers[group][k] < maps.size
          and fits(maps[panel.wafers[group][k]], layout)
          and panel.maps[group * group_size + k] == layout.by_slot(maps[panel.wafers[group][k]])
      }
    }
}

// Nothing was tested outside the outline.
spec fn fits(map: [Die], layout: Layout) -> Bool {
  map.size == layout.slots.size
    and every at, die in map { die is :untested or layout.outline()[at] }
}

spec fn has_wafer(panel: Panel, wafer: Int) -> Bool {
  any group: Group, k: Lane {
    group * group_size + k < panel.maps.size and panel.wafers[group][k] == wafer
  }
}

proof fn every_wafer_has_a_lane(panels: [Panel], order: [u32], wafer_count: Int) {
  require every wafer in 0..wafer_count {
    any one in order { one == wafer }
  }

  require order.size <= panels.size * lane_count
  require every index, panel in panels {
    panel.maps.size == min(lane_count, order.size - index * lane_count)
      and every lane in 0..panel.maps.size {
        panel.wafers[lane / group_size][lane % group_size] == order[index * lane_count + lane]
      }
  }

  claim every wafer in 0..wafer_count {
    any panel in panels { has_wafer(panel, wafer) }
  }

  prove every at, wafer in order { has_wafer(panels[at / lane_count], wafer) }
}

// The lane's wafer matches this turn of the pattern.
spec fn Matcher.is_due(
  self,
  panel: Panel,
  group: Group,
  k: Lane,
  turn: Int,
  pattern: [Die],
) -> Bool {
  opaque

  group * group_size + k < panel.maps.size and any due: Match {
    due.wafer == panel.wafers[group][k] and due.rotation == turn and @bears_out(due, pattern)
  }
}

spec fn Matcher.is_ready(
  self,
  bests: Bests,
  comparison: Comparison,
  panel: Panel,
  turn: Size,
  pattern: [Die],
) -> Bool {
  is_panel_of(panel, @layout, @maps)
    and turn < @rotations.size
    and bests.are_right(self, panel, pattern)
    and comparison.has_counted(panel, @layout.by_slot(@rotations[turn].turned(pattern)))
}

spec fn Bests.has(self, group: Group, k: Lane) -> Bool {
  @places[group * group_size + k] is not none
}

spec fn Bests.are_right(self, matcher: Matcher, panel: Panel, pattern: [Die]) -> Bool {
  (every found in @found { matcher.bears_out(found.best, pattern) })
    and every lane, place in @places {
      if place is some(at) {
        at < @found.size
          and @found[at].best.wafer == panel.wafers[lane / group_size][lane % group_size]
      }
    }
}

// The lane has a match now if `new` is one, and at most its own best has changed, to `new`.
spec fn Bests.has_taken(self, before: Bests, rule: MatchRule, lane: Size, new: Match) -> Bool {
  lane < lane_count and match before.places[lane] {
    some(place) => @places == before.places
      and @found.size == before.found.size
      and every at, found in @found {
        found.best == before.found[at].best
          or (at == place and found.best == new and rule.accepts(new.overlap))
      }
    none => if rule.accepts(new.overlap) {
      @found.size == before.found.size + 1
        and before.found.is_prefix_of(@found)
        and @found[before.found.size].best == new
        and (@places[lane] is some(place) and place == before.found.size)
        and every other in 0..lane_count { other == lane or @places[other] == before.places[other] }
    } else {
      @places == before.places and @found == before.found
    }
  }
}

proof fn offers_a_lane(
  matcher: Matcher,
  panel: Panel,
  before: Bests,
  after: Bests,
  group: Group,
  k: Lane,
  new: Match,
  pattern: [Die],
) {
  require is_panel_of(panel, matcher.layout, matcher.maps),
    new.rotation < matcher.rotations.size,
    new.wafer == panel.wafers[group][k]
  require are_plain(
    new.overlap,
    matcher.layout.by_slot(matcher.rotations[new.rotation].turned(pattern)),
    panel,
    group * group_size + k,
  )
  require before.are_right(matcher, panel, pattern),
    after.has_taken(before, matcher.rule, group * group_size + k, new)
  claim after.are_right(matcher, panel, pattern)
  claim if matcher.is_due(panel, group, k, new.rotation, pattern) { after.has(group, k) }

  turned = matcher.rotations[new.rotation].turned(pattern)
  if group * group_size + k < panel.maps.size {
    slots_suffice(matcher.layout, turned, matcher.maps[new.wafer], new.overlap)
  }
}

proof fn passes_the_screen(
  matcher: Matcher,
  panel: Panel,
  limits: Limits,
  screen: Screen,
  comparison: Comparison,
  group: Group,
  k: Lane,
  turn: Size,
  pattern: [Die],
) {
  require is_panel_of(panel, matcher.layout, matcher.maps), turn < matcher.rotations.size
  require screen.loses_no_match(matcher.rule, panel, limits),
    matcher.is_due(panel, group, k, turn, pattern)
  require limits.admit(
    matcher.layout.by_slot(matcher.rotations[turn].turned(pattern)),
    panel.fringe_start,
  )
  require comparison.has_screened(
    panel,
    matcher.layout.by_slot(matcher.rotations[turn].turned(pattern)),
  )
  claim comparison.shared_at(group, k) >= screen.min_shared.at(group, k)

  turned = matcher.rotations[turn].turned(pattern)
  prove group * group_size + k < panel.maps.size
  prove every due: Match {
    if due.wafer == panel.wafers[group][k]
        and due.rotation == turn
        and matcher.bears_out(due, pattern) {
      comparison.shared_at(group, k) >= screen.min_shared.at(group, k)
    }
  } by {
    slots_suffice(matcher.layout, turned, matcher.maps[due.wafer], due.overlap)
    prove could_occur(
      due.overlap,
      matcher.layout.by_slot(turned),
      panel,
      limits,
      group * group_size + k,
    )
  }
}

proof fn is_found(matcher: Matcher, panel: Panel, bests: Bests, due: Match, pattern: [Die]) {
  require bests.are_right(matcher, panel, pattern),
    matcher.bears_out(due, pattern),
    has_wafer(panel, due.wafer)
  require every group: Group, k: Lane {
    if matcher.is_due(panel, group, k, due.rotation, pattern) { bests.has(group, k) }
  }

  claim any found in bests.found { found.best.wafer == due.wafer }

  prove every group: Group, k: Lane {
    if group * group_size + k < panel.maps.size and panel.wafers[group][k] == due.wafer {
      any found in bests.found { found.best.wafer == due.wafer }
    }
  } by {
    prove matcher.is_due(panel, group, k, due.rotation, pattern)
  }
}
