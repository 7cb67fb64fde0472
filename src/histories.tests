import ./helpers { batch_with_routes, names_of }

test "machines that saw the same wafers share a history, however often and in whatever order" {
  batch = batch_with_routes(["A B C", "C", "B C A B"])
  histories = find_histories(batch.routes)
  expect histories.map(history => names_of(batch, history.machines)) == [["A", "B"], ["C"]]
  expect histories.map(history => history.visitors) == [[0, 2], [0, 1, 2]]
}

type Tool = a | b | c | d

test "each machine that was visited is in one history, which saw just its wafers" (
  routes: List<List<Tool>>,
) {
  batch = batch_with_routes(routes.map(route => route.map(machine => machine.name).join(" ")))
  histories = find_histories(batch.routes)
  for machine in Tool.all {
    own = histories.filter(history => names_of(batch, history.machines).has(machine.name))
    expect own.size == Int(routes.any(route => route.has(machine)))
    for index, route in routes {
      expect own.all(
        history => history.visitors.has(batch.wafers[index].route) == route.has(machine)
      )
    }
  }
}
