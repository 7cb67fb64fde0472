// The machines that `--watch` asks about.
import ./batch { Batch, Entry, count_by_route }
import ./histories { History, find_histories, is_visited }
import ./routes { Machine }

pub table Reason | message: Str {
  never_visited  | "no tested wafer visited it"
  always_visited | "every tested wafer visited it, so it can't be a suspect"
}

// A name that can't be given a row.
pub data Unwatchable { name: Text, reason: Reason }

// Twins share a history, and so a row. The histories are in the order that they were first named.
pub data Watchlist { names: List<Text> = [], histories: List<History> = [] }

pub spec fn can_be_watched(name: Text, wafers: [Entry]) -> Bool {
  (any wafer in wafers { wafer.visited.has(name) })
    and any wafer in wafers { not wafer.visited.has(name) }
}

pub spec fn has_name(history: History, name: Text, machine_names: [Text]) -> Bool {
  any machine in history.machines {
    machine < machine_names.size and machine_names[machine] == name
  }
}

// It has just the histories of its names, once each.
pub spec fn Watchlist.is_for(self, batch: Batch) -> Bool {
  (every history in @histories {
    history.is_right_for(batch.routes)
      and history.wafer_count < batch.wafers.size
      and any name in @names { has_name(history, name, batch.machine_names) }
  })
    and (every name in @names {
      any history in @histories { has_name(history, name, batch.machine_names) }
    })
    and every a in 0..@histories.size, b in 0..@histories.size, machine in @histories[a].machines {
      if @histories[b].machines.has(machine) { a == b }
    }
}

pub fn Watchlist.new(batch: Batch, names: [Text]) -> Watchlist {
  claim succeeds == every name in names { can_be_watched(name, batch.wafers) }
  claim if succeeds { result.names == names and result.is_for(batch) }

  if names.is_empty() { return Watchlist {} }

  all_histories = find_histories(batch.routes, batch.machine_names)
  var histories = List<History>()
  for done, name in names {
    invariant every history in histories { all_histories.has(history) }
    invariant every history in histories {
      history.wafer_count < batch.wafers.size
        and any earlier in names[..done] { has_name(history, earlier, batch.machine_names) }
    }

    invariant every earlier in names[..done] {
      any history in histories { has_name(history, earlier, batch.machine_names) }
    }

    _ = histories.push_unique(history_of(name, batch, all_histories))
  }

  Watchlist { names, histories }
}

fn history_of(name: Text, batch: Batch, all_histories: [History]) -> History {
  proved require every history in all_histories { history.is_right_for(batch.routes) }
  proved require every machine: Machine {
    if is_visited(batch.routes, machine) {
      any history in all_histories { history.machines.has(machine) }
    }
  }

  claim succeeds == can_be_watched(name, batch.wafers)
  claim if succeeds {
    all_histories.has(result)
      and has_name(result, name, batch.machine_names)
      and result.wafer_count < batch.wafers.size
  }

  prove every wafer in batch.wafers {
    if wafer.visited.has(name) {
      any one in all_histories { has_name(one, name, batch.machine_names) }
    }
  } by {
    if batch.routes[wafer.route].machines.first_where(one => batch.machine_names[one] == name)
        is some(machine) {
      prove is_visited(batch.routes, machine)
    }
  }

  history = all_histories.first_where(one => {
    one.machines.any(machine => batch.machine_names[machine] == name)
  }) else fail Unwatchable { name, reason: :never_visited }

  spec first = history.machines[0]
  proof count_by_route(batch.wafers, batch.routes, route => route.machines.has(first))
  prove every wafer in batch.wafers {
    batch.routes[wafer.route].machines.has(first) == wafer.visited.has(name)
  }

  prove history.wafer_count == batch.wafers.count(wafer => wafer.visited.has(name))
  if history.wafer_count == batch.wafers.size { fail Unwatchable { name, reason: :always_visited } }
  history
}
