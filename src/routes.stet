// Which machines the wafers visited. Many wafers take the same route, so each is stored once.

// An index into the list of the machines' names.
pub type Machine = u32

// The machines are in the order of their first visits, and none is repeated.
pub data Route { machines: List<Machine>, wafer_count: Size where it > 0 }

pub spec fn is_route(machines: [Machine], machine_count: Int) -> Bool {
  machines.all_distinct(machine => machine)
    and every machine in machines { machine < machine_count }
}

// These machines are just the ones that are called by a name in `visited`.
pub spec fn stands_for(machines: [Machine], names: [Text], visited: [Text]) -> Bool {
  (every machine in machines { machine < names.size and visited.has(names[machine]) })
    and every name in visited {
      any machine in machines { machine < names.size and names[machine] == name }
    }
}

// Numbers the machines and the routes as they're met.
pub type RouteBook {
  machines: Map<Text, Machine> = Map(),
  routes: Map<List<Machine>, u32> = Map(),
  last: (List<Machine>, u32)? = none,  // The last wafer's visits, and its route.
  is_visited: List<Bool> = [],         // Scratch space for each machine.
}
  claim every at, entry in @machines.entry_list() { entry.value == at }
  claim every at, entry in @routes.entry_list() {
    entry.value == at and is_route(entry.key, @machines.size)
  }
  claim if @last is some((visits, number)) {
    number < @routes.size
      and every machine: Machine { @routes.keys()[number].has(machine) == visits.has(machine) }
  }

  claim @is_visited.size <= @machines.size and every flag in @is_visited { not flag }

// Each machine's name.
pub spec fn RouteBook.names(self) -> [Text] { @machines.keys() }

// Each route's machines.
pub spec fn RouteBook.lists(self) -> [List<Machine>] { @routes.keys() }

// No machine or route has lost its number.
pub spec fn RouteBook.extends(self, earlier: RouteBook) -> Bool {
  earlier.names().is_prefix_of(@names()) and earlier.lists().is_prefix_of(@lists())
}

pub fn RouteBook.new() -> RouteBook { RouteBook {} }

pub fn RouteBook.add_machine(edit self, name: Str) -> Machine {
  claim result < @names().size and @names()[result] == name
  claim @extends(old self)

  @machines.get_or_insert(name, u32(@machines.size))
}

// Returns the number of the route that makes these visits.
pub fn RouteBook.add_route(edit self, visits: [Machine]) -> u32 {
  claim result < @lists().size
  claim every machine: Machine { @lists()[result].has(machine) == visits.has(machine) }
  claim @extends(old self)

  if @last is some((same, number)) and visits == same { return number }

  @is_visited.grow_to(@machines.size, false)
  number = @routes.get_or_insert(without_repeats(visits, edit @is_visited), u32(@routes.size))
  @last = (copy visits, number)
  number
}

fn without_repeats(visits: [Machine], edit is_visited: [Bool]) -> List<Machine> {
  proved require every flag in is_visited { not flag }
  claim every flag in is_visited { not flag }
  claim is_route(result, is_visited.size)
  claim every machine: Machine { result.has(machine) == visits.has(machine) }

  var route = List<Machine>()
  for machine in visits {
    if not replace(edit is_visited[machine], true) { route.push(machine) }
  }

  for done, machine in route {
    invariant every at, flag in is_visited {
      if flag { route[done..].any(one => one == at) }
    }

    is_visited[machine] = false
  }

  route
}

// Returns this book's number for each of the other's routes.
pub fn RouteBook.add_all(edit self, other: RouteBook) -> List<u32> {
  claim result.size == other.lists().size
  claim every at, number in result {
    number < @lists().size
      and is_renumbered(other.lists()[at], other.names(), @lists()[number], @names())
  }

  claim @extends(old self)

  var machines = List<Machine>(), numbers = List<u32>()
  for name, _ in other.machines { machines.push(@add_machine(name)) }
  for route, _ in other.routes {
    numbers.push(@routes.get_or_insert(route.map(machine => machines[machine]), u32(@routes.size)))
  }

  numbers
}

// Each machine of the new route has the name that it had in the first.
pub spec fn is_renumbered(
  route: [Machine],
  names: [Text],
  new_route: [Machine],
  new_names: [Text],
) -> Bool {
  new_route.size == route.size and every at, machine in route {
    machine < names.size
      and new_route[at] < new_names.size
      and new_names[new_route[at]] == names[machine]
  }
}

// Returns the machines' names, and the machines of each route.
pub fn RouteBook.finish(take self) -> (List<Text>, List<List<Machine>>) {
  claim result.0 == (old self).names() and result.1 == (old self).lists()

  // One name has one number.
  claim result.0.all_distinct(name => name)
  claim every route in result.1 { is_route(route, result.0.size) }

  RouteBook { machines, routes, .. } = take self
  var lists = List<List<Machine>>()
  for (route, _) in take routes.into_list() { lists.push(route) }
  (machines.keys(), lists)
}
