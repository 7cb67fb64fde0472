// The machines that `--watch` asks about.
import ./batch { Batch }
import ./histories { History, find_histories }

pub table Reason | message: Str {
  never_visited  | "no tested wafer visited it"
  always_visited | "every tested wafer visited it, so it can't be a suspect"
}

// A name that can't be given a row.
pub data Unwatchable { name: Text, reason: Reason }

// Twins share a history, and so a row. The histories are in the order that they were first named.
pub data Watchlist { names: List<Text> = [], histories: List<History> = [] }

pub fn Watchlist.new(batch: Batch, names: [Text]) -> Watchlist {
  if names.is_empty() { return Watchlist {} }

  all_histories = find_histories(batch.routes, batch.machine_names)
  var histories = List<History>()
  for name in names {
    _ = histories.push_unique(history_of(name, batch, all_histories))
  }

  Watchlist { names, histories }
}

fn history_of(name: Text, batch: Batch, all_histories: [History]) -> History {
  history = all_histories.first_where(one => {
    one.machines.any(machine => batch.machine_names[machine] == name)
  }) else fail Unwatchable { name, reason: :never_visited }

  if history.wafer_count == batch.wafers.size { fail Unwatchable { name, reason: :always_visited } }
  history
}
