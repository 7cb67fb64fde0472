// Which machines the wafers visited. The wafers of a lot share one route, so it's stored once.

// An index into the list of the machines' names.
pub type Machine = u32

// The machines are in the order of their first visits, and none is repeated.
pub data Route { machines: List<Machine>, wafer_count: Size where it > 0 }

// Numbers the machines and the routes as they're met.
pub type RouteBook {
  machines: Map<Text, Machine> = Map(),
  routes: Map<List<Machine>, u32> = Map(),
  last: (List<Machine>, u32)? = none,  // The last wafer's visits, and its route.
  is_visited: List<Bool> = [],  // Scratch space for each machine, which is false between calls.
}

pub fn RouteBook.new() -> RouteBook { RouteBook {} }

pub fn RouteBook.add_machine(edit self, name: Str) -> Machine {
  @machines.get_or_insert(name, u32(@machines.size))
}

// Returns the number of the route that makes these visits.
pub fn RouteBook.add_route(edit self, visits: [Machine]) -> u32 {
  if @last is some((same, number)) and visits == same { return number }

  @is_visited.grow_to(@machines.size, false)
  route = visits.filter(machine => not replace(edit @is_visited[machine], true))
  for machine in route { @is_visited[machine] = false }
  number = @routes.get_or_insert(route, u32(@routes.size))
  @last = (copy visits, number)
  number
}

// Returns this book's number for each of the other's routes.
pub fn RouteBook.add_all(edit self, other: RouteBook) -> List<u32> {
  machines = other.machines.map((name, _) => @add_machine(name))
  other.routes.map((route, _) => {
    @routes.get_or_insert(route.map(machine => machines[machine]), u32(@routes.size))
  })
}

// Returns the machines' names, and the machines of each route.
pub fn RouteBook.finish(take self) -> (List<Text>, List<List<Machine>>) {
  RouteBook { machines, routes, .. } = take self
  var lists = List<List<Machine>>()
  for (route, _) in take routes.into_list() { lists.push(route) }
  (machines.keys(), lists)
}
