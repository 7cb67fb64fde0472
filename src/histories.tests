import ./helpers { batch_with_routes, names_of }

test "machines that saw the same wafers share a history, however often and in whatever order" {
  batch = batch_with_routes(["A B C", "C", "B C A B"])
  histories = find_histories(batch.routes, batch.machine_names)
  expect histories.map(history => names_of(batch, history.machines)) == [["A", "B"], ["C"]]
  expect histories.map(history => history.wafer_count) == [2, 3]
}

type Tool = a | b | c | d

test "each machine that was visited is in one history, with just those that saw its wafers" (
  routes: List<List<Tool>>,
) {
  batch = batch_with_routes(routes.map(route => route.map(machine => machine.name).join(" ")))
  histories = find_histories(batch.routes, batch.machine_names)
  for machine in Tool.all {
    own = histories.filter(history => names_of(batch, history.machines).has(machine.name))
    expect own.size == Int(routes.any(route => route.has(machine)))
    twins = Tool.all.filter(other => routes.all(route => route.has(other) == route.has(machine)))
    for history in own {
      expect history.wafer_count == routes.count(route => route.has(machine))
      expect names_of(batch, history.machines).sorted() == twins.map(twin => copy twin.name)
    }
  }
}
