// Wafers that are studied together, in a compact form.
import parallel
import ./routes { Machine, Route, RouteBook }
import ./row_bits { RowBits, list_positions }
import ./sparse_map { Scratch, SparseMap }
import ./wafer { Die, Grid }

// `route` is an index into the batch's routes.
pub data Entry { name: Text, route: u32, map: SparseMap }

pub type Batch {
  pub readonly grid: Grid,
  pub readonly outline: List<Bool>,  // For each position, whether it was tested on any wafer.
  pub readonly wafers: List<Entry>,
  pub readonly routes: List<Route>,  // In the order of the first wafer that took each.
  pub readonly machine_names: List<Text>,

  // The names of the wafers on which no die was tested. They say nothing about scars, and would
  // otherwise count as clean wafers in favor of the machines that they visited.
  pub readonly untested: List<Text>,
}

pub fn Batch.dies(self, wafer: Size) -> List<Die> { @wafers[wafer].map.dies(@outline) }

// Visits the maps of the members, which are indexes into `wafers`, with each one's place among
// them. The maps are scattered in memory, so they're fetched some way ahead.
pub inline fn each_map(wafers: [Entry], members: [u32], visit: fn(Size, SparseMap)) {
  for index, member in members {
    if members.get(index + 24) is some(far) { wafers.prefetch(far) }
    if members.get(index + 4) is some(near) { wafers[near].map.prefetch() }
    visit(index, wafers[member].map)
  }
}

// The outline isn't known until the last wafer has been read. This is the one that the maps from
// `first_wafer` on were packed against, with a word for each word of their rows.
data Outline { first_wafer: Size, words: List<u64> }

pub type BatchBuilder {
  pub book: RouteBook = RouteBook(),
  pub readonly wafers: List<Entry> = [],
  outlines: List<Outline> = [],
  scratch: Scratch = Scratch(),
}

pub fn BatchBuilder.new() -> BatchBuilder { BatchBuilder {} }

// All the maps have one size. `visits` are numbered by the builder's book.
pub fn BatchBuilder.add(edit self, take name: Text, visits: [Machine], rows: RowBits) {
  if not @outlines.last_items(1).any(outline => covers(outline.words, rows)) {
    var words = rows.words.map(word => word.tested)
    if @outlines.last() is some(earlier) { include(edit words, earlier.words) }
    @outlines.push(Outline { first_wafer: @wafers.size, words })
  }

  map = SparseMap(rows, @outlines[@outlines.size - 1].words, edit @scratch)
  @wafers.push(Entry { name, route: @book.add_route(visits), map })
}

pub fn BatchBuilder.append(edit self, take later: BatchBuilder) {
  BatchBuilder { book, wafers, outlines, .. } = take later
  new_numbers = @book.add_all(book)
  for outline in take outlines {
    @outlines.push(Outline { ..outline, first_wafer: @wafers.size + outline.first_wafer })
  }

  for wafer in take wafers {
    @wafers.push(Entry { ..wafer, route: new_numbers[wafer.route] })
  }
}

fn covers(outline: [u64], rows: RowBits) -> Bool {
  require outline.size == rows.words.size

  var outside: u64 = 0
  for at, word in rows.words { outside |= word.tested & ~outline[at] }
  outside == 0
}

fn include(edit outline: [u64], other: [u64]) {
  for at, edit word in outline { word |= other[at] }
}

// The wafers are sorted by name, so that no tie is ever settled by the order of the input.
pub fn BatchBuilder.finish(take self, grid: Grid) -> Batch {
  outline = @complete_holes(grid)
  outline_size = outline.count(is_inside => is_inside)
  var wafers = take @wafers
  wafers.sort_by(wafer => wafer.name[..])
  untested = wafers.filter(wafer => wafer.map.hole_count == outline_size).map(wafer => wafer.name)
  wafers.retain(wafer => wafer.map.hole_count < outline_size)

  (machine_names, visits) = (take @book).finish()
  routes = renumber_routes(edit wafers, visits)
  Batch { grid, outline, wafers, routes, machine_names, untested }
}

// Gives each map the holes that its own outline lacked, and returns the whole outline.
fn BatchBuilder.complete_holes(edit self, grid: Grid) -> List<Bool> {
  outlines = replace(edit @outlines, [])
  var whole = List.filled(outlines.first()?.words.size else 0, u64(0))
  for outline in outlines { include(edit whole, outline.words) }

  bounds = outlines.map(outline => Int(outline.first_wafer)) + [@wafers.size]
  parallel.parts(edit @wafers, bounds, (index, edit wafers) => {
    own = outlines[index].words
    missing = positions_in(grid, List.filled_by(own.size, at => whole[at] & ~own[at]))
    if missing.is_empty() { return }
    for edit wafer in wafers { wafer.map.add_holes(missing) }
  })

  var is_inside = List.filled(grid.size(), false)
  for position in positions_in(grid, whole) { is_inside[position] = true }
  is_inside
}

fn positions_in(grid: Grid, words: [u64]) -> List<u32> {
  var positions = List<u32>()
  count = list_positions<1>(grid.width, words.size, at => words[at], edit positions)
  positions.truncate(count)
  positions
}

// The order of the routes decides that of tied suspects, so it has to follow the wafers' order.
fn renumber_routes(edit wafers: [Entry], take visits: List<List<Machine>>) -> List<Route> {
  var routes = List<Route>(), new_numbers = List<u32?>.filled(visits.size, none)
  for edit wafer in wafers {
    if new_numbers[wafer.route] is some(number) {
      routes[number].wafer_count += 1
      wafer.route = number
    } else {
      new_numbers[wafer.route] = u32(routes.size)
      routes.push(Route { machines: replace(edit visits[wafer.route], []), wafer_count: 1 })
      wafer.route = u32(routes.size - 1)
    }
  }

  routes
}
