// Wafers that are studied together, in a compact form.
import ./routes { Machine, Route, RouteBook }
import ./wafer { Die, Grid }

// `route` is an index into the batch's routes.
pub data Entry { name: Text, route: Size, dies: List<Die> }

pub type Batch {
  pub readonly grid: Grid,
  pub readonly wafers: List<Entry>,
  pub readonly routes: List<Route>,  // In the order of the first wafer that took each.
  pub readonly machine_names: List<Text>,

  // The names of the wafers on which no die was tested. They say nothing about scars, and would
  // otherwise count as clean wafers in favor of the machines that they visited.
  pub readonly untested: List<Text>,
}

// The wafers' routes are numbered by `book`.
pub fn Batch.new(grid: Grid, take wafers: List<Entry>, take book: RouteBook) -> Batch {
  untested = wafers.filter(wafer => not wafer.was_tested()).map(wafer => wafer.name)
  wafers.retain(wafer => wafer.was_tested())
  (machine_names, visits) = book.finish()
  routes = renumber_routes(edit wafers, visits)
  Batch { grid, wafers, routes, machine_names, untested }
}

// The order of the routes decides that of tied suspects, so it has to follow the wafers' order.
fn renumber_routes(edit wafers: [Entry], take visits: List<List<Machine>>) -> List<Route> {
  var routes = List<Route>(), new_numbers = List<Size?>.filled(visits.size, none)
  for edit wafer in wafers {
    if new_numbers[wafer.route] is some(number) {
      routes[number].wafer_count += 1
      wafer.route = number
    } else {
      new_numbers[wafer.route] = routes.size
      routes.push(Route { machines: replace(edit visits[wafer.route], []), wafer_count: 1 })
      wafer.route = routes.size - 1
    }
  }

  routes
}

// For each position, whether it was tested on any wafer.
pub fn Batch.outline(self) -> List<Bool> {
  var outline = List.filled(@grid.size(), false)
  for wafer in @wafers {
    for position, die in wafer.dies { outline[position] |= die is not :untested }
  }

  outline
}

fn Entry.was_tested(self) -> Bool { @dies.any(die => die is not :untested) }
