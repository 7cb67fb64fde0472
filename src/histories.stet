// Finds the machines that saw the same wafers.
import ./routes { Machine, Route, is_route }

// All the machines that saw exactly one set of wafers. No evidence could tell them apart, so
// they're judged as one.
pub data History { machines: List<Machine>, wafer_count: Size }

// Every route was taken by a wafer, so machines on the same routes saw the same wafers.
pub spec fn saw_the_same(routes: [Route], a: Machine, b: Machine) -> Bool {
  every route in routes { route.machines.has(a) == route.machines.has(b) }
}

pub spec fn visitor_count(routes: [Route], machine: Machine) -> Int {
  routes.sum(route => if route.machines.has(machine) { route.wafer_count } else { 0 })
}

pub spec fn is_visited(routes: [Route], machine: Machine) -> Bool {
  any route in routes { route.machines.has(machine) }
}

pub spec fn History.is_right_for(self, routes: [Route]) -> Bool {
  @machines.size > 0 and @machines.all_distinct(machine => machine) and every a in @machines {
    is_visited(routes, a)
      and @wafer_count == visitor_count(routes, a)
      and every b: Machine { @machines.has(b) == saw_the_same(routes, a, b) }
  }
}

// The histories, and the machines of each, are in the order of their names. A machine's number
// depends on the order of the input, so it mustn't settle a tie.
pub fn find_histories(routes: [Route], machine_names: [Text]) -> List<History> {
  proved require every route in routes { is_route(route.machines, machine_names.size) }
  claim every history in result { history.is_right_for(routes) }

  // Each machine that a wafer visited is in just one of them.
  claim every machine: Machine {
    if is_visited(routes, machine) {
      any history in result { history.machines.has(machine) }
    }
  }

  claim every a in 0..result.size, b in 0..result.size, machine in result[a].machines {
    if result[b].machines.has(machine) { a == b }
  }

  classes = classify(routes, machine_names.size)
  wafer_counts = count_wafers(routes, machine_names.size)
  visited = visited_machines(routes, machine_names)
  groups = visited.group_by(machine => classes[machine])
  prove every _, machines in groups { machines.all_distinct(machine => machine) }
  prove every class, machines in groups {
    every machine: Machine {
      machines.has(machine) == (visited.has(machine) and classes[machine] == class)
    }
  }

  prove every a: Machine, b: Machine {
    if saw_the_same(routes, a, b) {
      is_visited(routes, a) == is_visited(routes, b)
        and visitor_count(routes, a) == visitor_count(routes, b)
    }
  }

  groups.map((_, machines) => History { machines, wafer_count: wafer_counts[machines[0]] })
}

// Numbers the machines, so that two have the same number just if they're on the same routes.
fn classify(routes: [Route], machine_count: Size) -> List<u32> {
  claim result.size == machine_count
  claim every a: Machine, b: Machine {
    if a < machine_count and b < machine_count {
      (result[a] == result[b]) == saw_the_same(routes, a, b)
    }
  }

  var classes = List.filled(machine_count, u32(0)), splits: List<u32> = [0]
  for route in routes { split_classes(edit classes, edit splits, route.machines) }
  classes
}

// Moves these machines to new classes, one for each class that they were in. `splits` gives each
// class's latest new one.
fn split_classes(edit classes: [u32], edit splits: List<u32>, machines: [Machine]) {
  proved require every class in classes { class < splits.size }
  proved require every class in splits { class < splits.size }
  claim every class in classes { class < splits.size }
  claim every class in splits { class < splits.size }
  claim every a: Machine, b: Machine {
    if a < classes.size and b < classes.size {
      (classes[a] == classes[b])
        == ((old classes)[a] == (old classes)[b] and machines.has(a) == machines.has(b))
    }
  }

  first_new = splits.size
  for done, machine in machines {
    invariant every class in splits { class < splits.size }

    // No two old classes split into the same new one.
    invariant every a in 0..first_new, b in 0..first_new {
      if splits[a] >= first_new and splits[a] == splits[b] { a == b }
    }

    invariant every a: Machine {
      if a < classes.size {
        if machines[..done].has(a) {
          classes[a] >= first_new and classes[a] == splits[(old classes)[a]]
        } else {
          classes[a] == (old classes)[a]
        }
      }
    }

    class = classes[machine]
    if class >= first_new { continue }
    if splits[class] < first_new {
      splits[class] = u32(splits.size)
      splits.push(0)
    }

    classes[machine] = splits[class]
  }
}

fn count_wafers(routes: [Route], machine_count: Size) -> List<Size> {
  proved require every route in routes { is_route(route.machines, machine_count) }
  claim result.size == machine_count
  claim every machine: Machine {
    if machine < machine_count { result[machine] == visitor_count(routes, machine) }
  }

  var counts = List<Size>.filled(machine_count, 0)
  for route in routes { add_wafers(edit counts, route.machines, route.wafer_count) }
  counts
}

pub fn add_wafers(edit counts: [Size], machines: [Machine], wafer_count: Size) {
  proved require is_route(machines, counts.size)
  claim every machine: Machine {
    if machine < counts.size {
      counts[machine]
        == (old counts)[machine] + (if machines.has(machine) { wafer_count } else { 0 })
    }
  }

  for machine in machines { counts[machine] += wafer_count }
}

// Returns them in the order of their names.
fn visited_machines(routes: [Route], names: [Text]) -> List<Machine> {
  claim is_route(result, names.size)
  claim every machine: Machine { result.has(machine) == is_visited(routes, machine) }

  var machines = List<Machine>(), is_listed = List.filled(names.size, false)
  for done, route in routes {
    for at, next in route.machines {
      invariant every machine: Machine {
        machines.has(machine)
          == (route.machines[..at].has(machine)
            or (any one in routes[..done] { one.machines.has(machine) }))
      }

      if is_listed[next] { continue }
      is_listed[next] = true
      machines.push(next)
    }
  }

  machines.sort_by(machine => names[machine][..])
  machines
}
