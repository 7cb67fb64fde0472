import ./helpers { batch_with, batch_with_routes, names_of }
import ./wafer { Grid, Wafer }

test "twins are watched together, once, where the first of them was named" {
  batch = batch_with_routes(["ETCH STRIP OVEN", "OVEN CMP", "CMP"])
  watchlist = Watchlist(batch, ["OVEN", "STRIP", "CMP", "OVEN", "ETCH"])
  expect watchlist.histories.map(history => names_of(batch, history.machines))
    == [["OVEN"], ["ETCH", "STRIP"], ["CMP"]]
}

// The untested wafer is the only one that visited PROBE, and the only one that missed WASH.
fn sample() -> Batch {
  batch_with(Grid { width: 1, height: 1 }, [
    Wafer { name: "A", machines: ["WASH", "ETCH", "ETCH"], dies: [:failed] },
    Wafer { name: "B", machines: ["WASH"], dies: [:passed] },
    Wafer { name: "C", machines: ["PROBE"], dies: [:untested] },
  ])
}

fn refusal(names: [Text]) -> Unwatchable? {
  _ = Watchlist(sample(), names) catch e { return e }
  none
}

test "a name that no tested wafer visited is refused" {
  name: Text = each("PROBE", "etch", "ETC", "ETCH ", "A", "")
  expect refusal(["ETCH", name, "WASH"]) == Unwatchable { name, reason: :never_visited }
}

test "a machine that every tested wafer visited is refused" {
  expect refusal(["ETCH", "WASH", "PROBE"]) == Unwatchable { name: "WASH", reason: :always_visited }
}

expect refusal(["ETCH"]) is none
