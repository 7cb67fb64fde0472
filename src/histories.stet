// Finds the machines that saw the same wafers.
import ./routes { Machine, Route }

// All the machines that saw exactly one set of wafers. No evidence could tell them apart, so
// they're judged as one.
pub data History { machines: List<Machine>, wafer_count: Size }

// Every route was taken by a wafer, so machines on the same routes saw the same wafers.
pub spec fn saw_the_same(routes: [Route], a: Machine, b: Machine) -> Bool {
  every route in routes { route.machines.has(a) == route.machines.has(b) }
}

pub spec fn is_universal(routes: [Route], machine: Machine) -> Bool {
  every route in routes { route.machines.has(machine) }
}

pub spec fn History.is_right_for(self, routes: [Route]) -> Bool {
  every a in @machines {
    (every b: Machine { @machines.has(b) == saw_the_same(routes, a, b) })
      and (if is_universal(routes, a) { @wafer_count >= routes.sum(route => route.wafer_count) })
  }
}

// The histories, and the machines of each, are in the order of their first visits.
pub fn find_histories(routes: [Route], machine_count: Size) -> List<History> {
  tested claim every history in result { history.is_right_for(routes) }

  classes = classify(routes, machine_count)
  wafer_counts = count_wafers(routes, machine_count)
  first_visited(routes, machine_count)
    .group_by(machine => classes[machine])
    .map((_, machines) => { History { machines, wafer_count: wafer_counts[machines[0]] } })
}

// Numbers the machines, so that two have the same number just if they're on the same routes.
fn classify(routes: [Route], machine_count: Size) -> List<u32> {
  var classes = List.filled(machine_count, u32(0)), splits: List<u32> = [0]
  for route in routes { split_classes(edit classes, edit splits, route.machines) }
  classes
}

// Moves these machines to new classes, one for each class that they were in. `splits` gives each
// class's latest new one.
fn split_classes(edit classes: [u32], edit splits: List<u32>, machines: [Machine]) {
  first_new = splits.size
  for machine in machines {
    class = classes[machine]
    if class >= first_new { continue }
    if splits[class] < first_new {
      splits[class] = u32(splits.size)
      splits.push(0)
    }

    classes[machine] = splits[class]
  }
}

fn count_wafers(routes: [Route], machine_count: Size) -> List<Size> {
  var counts = List<Size>.filled(machine_count, 0)
  for route in routes {
    for machine in route.machines { counts[machine] += route.wafer_count }
  }

  counts
}

fn first_visited(routes: [Route], machine_count: Size) -> List<Machine> {
  var machines = List<Machine>(), is_listed = List.filled(machine_count, false)
  for route in routes {
    for machine in route.machines {
      if is_listed[machine] { continue }
      is_listed[machine] = true
      machines.push(machine)
    }
  }

  machines
}
