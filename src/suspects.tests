import ./helpers { wafers_with_routes }

// `visits` gives each machine with the number of wafers that it saw, counted from the first.
fn ranking(visits: [(Text, Size)], family: List<Size>) -> List<Suspect> {
  routes = List.filled_by(20, wafer => {
    visits.filter(((_, count)) => wafer < count).map(((name, _)) => name).join(" ")
  })

  rank_suspects(wafers_with_routes(routes), [family])[0]
}

test "ranks machines by how hard their share of the family is to put down to luck" {
  suspects = ranking(
    [("ALL", 20), ("MOST", 15), ("HALF", 10), ("TWIN-1", 5), ("TWIN-2", 5), ("PART", 3)],
    [0, 1, 2, 3],
  )
  expect suspects.map(suspect => "{suspect.machines.join("+")} {suspect.evidence.name}")
    == ["TWIN-1+TWIN-2 strong", "PART strong", "HALF weak"]
  expect suspects[0].overlap == Overlap { total: 20, first: 4, second: 5, shared: 4 }

  // Of the 4,845 ways to choose 4 wafers from 20, 5 lie within the twins' visitors.
  expect (suspects[0].ln_chance.exp() - 5.0 / 4845.0).abs() < 1e-12
}

test "a machine that every wafer visited isn't named, even if there's no other" {
  expect ranking([("ALL", 20)], List.filled_by(each(1..=20), wafer => wafer)).is_empty()
}

test "a machine that the family avoided isn't named" {
  expect ranking([("ALL", 20), ("OTHER", 16)], [16, 17, 18, 19]).is_empty()
}

test "a family of all the wafers has no suspects" {
  expect ranking([("ALL", 20), ("HALF", 10)], List.filled_by(20, wafer => wafer)).is_empty()
}
