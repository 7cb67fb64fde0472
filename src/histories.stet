// Which wafers each machine saw.
import ./routes { Machine, Route }

// All the machines that are on exactly these routes, and so saw the same wafers. No evidence could
// tell them apart, so they're judged as one. The visitors are indexes of routes, in rising order.
pub data History { machines: List<Machine>, visitors: List<Int> }

pub spec fn visitors_of(routes: [Route], machine: Machine) -> [Int] {
  claim every visitor in result { 0 <= visitor < routes.size }

  last = routes.last() else return []
  earlier = visitors_of(routes[..routes.size - 1], machine)
  if last.machines.has(machine) { earlier + [routes.size - 1] } else { earlier }
}

pub spec fn History.is_right_for(self, routes: [Route]) -> Bool {
  every machine: Machine {
    @machines.has(machine) == (visitors_of(routes, machine) == @visitors)
  }
}

pub fn find_histories(routes: [Route]) -> List<History> {
  claim every history in result { history.is_right_for(routes) }

  var histories = List<History>()
  for visitors, machines in invert(visitors_by_machine(routes)) {
    invariant every history in histories { history.is_right_for(routes) }

    histories.push(History { machines, visitors })
  }

  histories
}

fn visitors_by_machine(routes: [Route]) -> Map<Machine, List<Int>> {
  claim every machine: Machine {
    (result.get(machine) else []) == visitors_of(routes, machine)
  }

  claim every _, visitors in result { visitors.size > 0 }

  var by_machine = Map<Machine, List<Int>>()
  for index, route in routes {
    invariant every machine: Machine {
      (by_machine.get(machine) else []) == visitors_of(routes[..index], machine)
    }

    add_visits(edit by_machine, route.machines, index)
  }

  by_machine
}

fn add_visits(edit by_machine: Map<Machine, List<Int>>, machines: [Machine], route: Int) {
  proved require every _, visitors in by_machine { visitors.size > 0 and visitors.last() != route }
  claim every _, visitors in by_machine { visitors.size > 0 }
  claim every machine: Machine {
    before = (old by_machine).get(machine) else []
    (by_machine.get(machine) else [])
      == if machines.has(machine) { before + [route] } else { before }
  }

  for machine in machines {
    edit visitors = by_machine.get_or_insert(machine, [])
    if visitors.last() != route { visitors.push(route) }
  }
}

fn invert(by_machine: Map<Machine, List<Int>>) -> Map<List<Int>, List<Machine>> {
  claim every visitors, machines in result {
    every machine: Machine {
      machines.has(machine) == (by_machine.get(machine) == visitors)
    }
  }

  claim every _, machines in result { machines.size > 0 }

  var by_visitors = Map<List<Int>, List<Machine>>()
  for name, seen in by_machine {
    invariant every visitors: List<Int>, machine: Machine {
      (by_visitors.get(visitors) is some(machines) and machines.has(machine))
        == (by_machine.get(machine) == visitors and not _rest.has(machine))
    }

    by_visitors.get_or_insert(seen, []).push(name)
  }

  by_visitors
}
