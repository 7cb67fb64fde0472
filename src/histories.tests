import ./helpers { wafers_with_routes }

test "machines that saw the same wafers share a history, however often and in whatever order" {
  expect find_histories(wafers_with_routes(["A B C", "C", "B C A B"])) == [
    History { machines: ["A", "B"], visitors: [0, 2] },
    History { machines: ["C"], visitors: [0, 1, 2] },
  ]
}

type Machine = a | b | c | d

test "each machine that was visited is in one history, which saw just its wafers" (
  routes: List<List<Machine>>,
) {
  wafers = wafers_with_routes(routes.map(route => route.map(machine => machine.name).join(" ")))
  histories = find_histories(wafers)
  for machine in Machine.all {
    own = histories.filter(history => history.machines.has(machine.name))
    expect own.size == Int(routes.any(route => route.has(machine)))
    for index, route in routes {
      expect own.all(history => history.saw(index) == route.has(machine))
    }
  }
}
