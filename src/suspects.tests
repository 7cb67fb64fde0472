import random
import ./histories { find_histories }
import ./helpers { batch_with_routes, is_as_rare_as, names_of, overlaps_above_expected }

data Named { machines: List<Text>, overlap: Overlap, ln_chance: F64, evidence: Evidence }

fn rank_named(routes: [Text], family: [Size]) -> List<Named> {
  batch = batch_with_routes(routes)
  family_routes = family.map(wafer => Size(batch.wafers[wafer].route))
  (names, exact_test) = (batch.machine_names, ExactTest(routes.size))
  all_histories = find_histories(batch.routes, names)
  rank_suspects(batch.routes, names.size, all_histories, family_routes, none, exact_test)
    .map(suspect => {
      Suspect { machines, overlap, ln_chance, evidence, .. } = suspect
      Named { machines: names_of(batch, machines), overlap, ln_chance, evidence }
    })
}

// `visits` gives each machine with the number of wafers that it saw, counted from the first.
fn ranking(visits: [(Text, Size)], family: List<Size>) -> List<Named> {
  routes = List.filled_by(20, wafer => {
    visits.filter(((_, count)) => wafer < count).map(((name, _)) => name).join(" ")
  })

  rank_named(routes, family)
}

test "ranks machines by how hard their share of the family is to put down to luck" {
  suspects = ranking(
    [("ALL", 20), ("MOST", 15), ("HALF", 10), ("TWIN-1", 5), ("TWIN-2", 5), ("PART", 3)],
    [0, 1, 2, 3],
  )
  expect suspects.map(suspect => "{suspect.machines.join("+")} {suspect.evidence.name}")
    == ["TWIN-1+TWIN-2 strong", "PART strong", "HALF weak"]
  expect suspects[0].overlap == Overlap { total: 20, first: 4, second: 5, shared: 4 }

  // Of the 4,845 ways to choose 4 wafers from 20, 5 lie within the twins' visitors.
  expect (suspects[0].ln_chance.exp() - 5.0 / 4845.0).abs() < 1e-12
}

test "a machine that every wafer visited isn't named, even if there's no other" {
  expect ranking([("ALL", 20)], List.filled_by(each(1..=20), wafer => wafer)).is_empty()
}

test "a machine that the family avoided isn't named" {
  expect ranking([("ALL", 20), ("OTHER", 16)], [16, 17, 18, 19]).is_empty()
}

test "a family of all the wafers has no suspects" {
  expect ranking([("ALL", 20), ("HALF", 10)], List.filled_by(20, wafer => wafer)).is_empty()
}

test "a chance of exactly 5% makes a suspect" {
  // Of the 300 pairs among 25 wafers, 15 lie within a family of six.
  routes: List<Text> = List.filled_by(25, wafer => if wafer < 2 { "ALL ETCH" } else { "ALL" })
  expect rank_named(routes, [0, 1, 2, 3, 4, 5]).map(suspect => suspect.machines) == [["ETCH"]]
}

test "evidence is strong at exactly 5% for all the machines together" {
  // Of the 300 pairs among 25 wafers, 3 lie within a family of three. There are five histories.
  routes = List.filled_by(25, wafer => "OVEN-{wafer % 4}" + (if wafer < 2 { " ETCH" } else { "" }))
  expect rank_named(routes, [0, 1, 2]).map(suspect => suspect.evidence) == [:strong]
}

fn expect_verdict(overlap: Overlap, history_count: Size, exact_test: ExactTest) {
  history = History { machines: [0], wafer_count: overlap.second }
  verdict = judge(history, overlap, none, history_count, exact_test)
  expect (verdict is not none) == is_as_rare_as(overlap, 20)
  expect (verdict?.evidence is some(:strong)) == is_as_rare_as(overlap, 20 * history_count)
}

test "every verdict on up to 30 wafers is the one that whole numbers give" {
  (total, history_count) = (each(1..=30), each(2, 5))
  exact_test = ExactTest(total)
  for overlap in overlaps_above_expected(total) {
    expect_verdict(overlap, history_count, exact_test)
  }
}

test "verdicts at the limits agree with whole numbers on up to 200,000 wafers" (seed: u64) {
  var rng = random.new(seed)
  (family_size, history_count) = (rng.between(2, 2000), rng.between(1, 5))
  total = 20 * family_size * history_count
  exact_test = ExactTest(total)
  for first in family_size - 1..=family_size + 1 {
    expect_verdict(Overlap { total, first, second: 1, shared: 1 }, history_count, exact_test)
  }
}

// This goes wafer by wafer, with no routes or numbers.
fn plain_ranking(routes: [Text], family: [Size]) -> List<Named> {
  var by_visitors = Map<List<Int>, List<Text>>()
  for name in routes.join(" ").words().list().sorted() {
    visitors = List.filled_by(routes.size, at => at).filter(at => routes[at].words().has(name))
    _ = by_visitors.get_or_insert(visitors, []).push_unique(name)
  }

  ranking = by_visitors.filter_map((visitors, machines) => {
    shared = family.count(wafer => visitors.has(wafer))
    overlap = Overlap { total: routes.size, first: family.size, second: visitors.size, shared }
    if not overlap.is_above_expected() { return none }
    ln_chance = ExactTest(routes.size).ln_chance(overlap)
    if not is_as_rare_as(overlap, 20) { return none }
    is_strong = is_as_rare_as(overlap, 20 * by_visitors.size)
    some(Named { machines, overlap, ln_chance, evidence: if is_strong { :strong } else { :weak } })
  })

  ranking.sorted_by(suspect => suspect.ln_chance)
}

test "ranks as the plain version does, whether or not lots stay together" (seed: u64) {
  var rng = random.new(seed)
  lots = List.filled_by(rng.between(1, 8), _ => {
    List.filled_by(rng.between(1, 7), _ => "M{rng.below(9)}").join(" ")
  })

  var routes = List.filled_by(rng.between(1, 40), _ => lots[rng.below(lots.size)])
  if rng.chance(0.5) { routes.sort() }
  family = List.filled_by(routes.size, at => Size(at)).filter(at => {
    rng.chance(if routes[at] == lots[0] { 0.9 } else { 0.1 })
  })

  expect rank_named(routes, family) == plain_ranking(routes, family)
}

test "with lots, chances that differ only by rounding are tied" {
  var suspects = [(-3.5, 9), (-4.0 - 1e-12, 2), (-4.0, 3), (-4.0 + 1e-12, 4), (-4.00001, 1)].map(
    ((ln_chance, shared)) => {
      overlap = Overlap { total: 20, first: 10, second: shared, shared }
      Suspect { machines: [0], overlap, lot_counts: none, ln_chance, evidence: :weak }
    }
  )

  sort_with_ties(edit suspects)
  expect suspects.map(suspect => suspect.overlap.shared) == [1, 4, 3, 2, 9]
}
