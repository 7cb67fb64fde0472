// Which wafers each machine saw.
import ./wafer { Wafer }

// All the machines that saw exactly these wafers. No evidence could tell them apart, so they're
// judged as one. The visitors are indexes of wafers, in rising order.
pub data History { machines: List<Text>, visitors: List<Int> }

pub spec fn visitors_of(wafers: [Wafer], machine: Text) -> [Int] {
  claim every visitor in result { 0 <= visitor < wafers.size }

  last = wafers.last() else return []
  earlier = visitors_of(wafers[..wafers.size - 1], machine)
  if last.machines.has(machine) { earlier + [wafers.size - 1] } else { earlier }
}

pub spec fn History.is_right_for(self, wafers: [Wafer]) -> Bool {
  every machine: Text {
    @machines.has(machine) == (visitors_of(wafers, machine) == @visitors)
  }
}

pub fn find_histories(wafers: [Wafer]) -> List<History> {
  claim every history in result { history.is_right_for(wafers) }

  var histories = List<History>()
  for visitors, machines in invert(visitors_by_machine(wafers)) {
    invariant every history in histories { history.is_right_for(wafers) }

    histories.push(History { machines, visitors })
  }

  histories
}

pub fn History.saw(self, wafer: Int) -> Bool {
  @visitors.get(@visitors.partition_point(visitor => visitor < wafer)) == wafer
}

fn visitors_by_machine(wafers: [Wafer]) -> Map<Text, List<Int>> {
  claim every machine: Text {
    (result.get(machine) else []) == visitors_of(wafers, machine)
  }

  claim every _, visitors in result { visitors.size > 0 }

  var by_machine = Map<Text, List<Int>>()
  for index, wafer in wafers {
    invariant every machine: Text {
      (by_machine.get(machine) else []) == visitors_of(wafers[..index], machine)
    }

    add_visits(edit by_machine, wafer.machines, index)
  }

  by_machine
}

// A wafer that comes back to a machine still counts once.
fn add_visits(edit by_machine: Map<Text, List<Int>>, machines: [Text], wafer: Int) {
  proved require every _, visitors in by_machine { visitors.size > 0 and visitors.last() != wafer }
  claim every _, visitors in by_machine { visitors.size > 0 }
  claim every machine: Text {
    before = (old by_machine).get(machine) else []
    (by_machine.get(machine) else [])
      == if machines.has(machine) { before + [wafer] } else { before }
  }

  for machine in machines {
    edit visitors = by_machine.get_or_insert(machine, [])
    if visitors.last() != wafer { visitors.push(wafer) }
  }
}

fn invert(by_machine: Map<Text, List<Int>>) -> Map<List<Int>, List<Text>> {
  claim every visitors, machines in result {
    every machine: Text {
      machines.has(machine) == (by_machine.get(machine) == visitors)
    }
  }

  claim every _, machines in result { machines.size > 0 }

  var by_visitors = Map<List<Int>, List<Text>>()
  for name, seen in by_machine {
    invariant every visitors: List<Int>, machine: Text {
      (by_visitors.get(visitors) is some(machines) and machines.has(machine))
        == (by_machine.get(machine) == visitors and not _rest.has(machine))
    }

    by_visitors.get_or_insert(seen, []).push(name)
  }

  by_visitors
}
