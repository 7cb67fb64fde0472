// Wafers that are studied together, in a compact form.
import parallel
import ./lots { Lot, are_lots_of, lots_of }
import ./routes { Machine, Route, RouteBook, is_route, stands_for }
import ./row_bits { RowBits, list_positions }
import ./sparse_map { Scratch, SparseMap }
import ./wafer { Die, Grid }

// `route` is an index into the batch's routes.
// `visited` has the names that the input gave for its machines, which is what the claims speak of.
pub data Entry {
  name: Text,
  lot: Text?,
  route: u32,
  map: SparseMap,
  visited: ProofOnly<List<Text>>,
  zone: Zone = Zone {},
}

// The holes that a map has because they were set aside. Maps have the same ones if their zones have
// one number, and the commonest zone is number 0.
pub data Zone { number: u32 = 0, size: u32 = 0 }

pub spec fn Entry.label(self) -> (Text, Text?, List<Text>) { (@name, @lot, @visited) }

pub type Batch {
  pub readonly grid: Grid,
  pub readonly outline: List<Bool>,  // For each position, whether it was tested on any wafer.
  pub readonly wafers: List<Entry>,
  pub readonly routes: List<Route>,  // In the order of the first wafer that took each.
  pub readonly machine_names: List<Text>,
  pub readonly lots: List<Lot>?,  // Either every wafer has a lot, or none does.

  // The names of the wafers on which no die was tested. They say nothing about scars, and would
  // otherwise count as clean wafers in favor of the machines that they visited.
  pub readonly untested: List<Text>,
}
  claim @outline.size == @grid.width * @grid.height

  // One name has one number.
  claim @machine_names.all_distinct(name => name)
  claim every route in @routes { is_route(route.machines, @machine_names.size) }

  // Each wafer has kept its own machines.
  claim every wafer in @wafers {
    wafer.route < @routes.size
      and stands_for(@routes[wafer.route].machines, @machine_names, wafer.visited)
  }

  // Every route belongs to a tested wafer, since its count is above 0.
  claim every at, route in @routes {
    route.wafer_count == @wafers.count(wafer => wafer.route == at)
  }

// Adding up the wanted routes' counts of wafers counts the wafers that took a wanted route.
pub proof fn count_by_route(wafers: [Entry], routes: [Route], is_wanted: fn(Route) -> Bool) {
  require every at, route in routes {
    route.wafer_count == wafers.count(wafer => wafer.route == at)
  }

  claim routes.sum(route => if is_wanted(route) { route.wafer_count } else { 0 })
    == wafers.count(wafer => wafer.route < routes.size and is_wanted(routes[wafer.route]))
  decreases routes.size

  if routes.size > 0 { count_by_route(wafers, routes[..routes.size - 1], is_wanted) }
}

// Each wafer's die at each position.
pub spec fn Batch.maps(self) -> [List<Die>] { @wafers.map(wafer => wafer.map.plain(@outline)) }

pub fn Batch.dies(self, wafer: Size) -> List<Die> { @wafers[wafer].map.dies(@outline) }

// The same wafers, with another map for each.
pub fn Batch.with_maps(self, take maps: List<SparseMap>, zones: [Zone]) -> Batch {
  require maps.size == @wafers.size
  claim result.outline == @outline and result.wafers.size == @wafers.size
  claim every at, wafer in result.wafers { identical(wafer.map, (old maps)[at]) }

  var wafers = List<Entry>()
  for at, map in take maps { wafers.push(Entry { ..@wafers[at], map, zone: zones[at] }) }
  Batch { ..self, wafers }
}

// Visits the maps of the members, which are indexes into `wafers`, with each one's place among
// them. The maps are scattered in memory, so they're fetched some way ahead.
pub inline fn each_map(wafers: [Entry], members: [u32], visit: fn(Size, SparseMap)) {
  for index, member in members {
    fetch_ahead(wafers, members, index)
    visit(index, wafers[member].map)
  }
}

pub inline fn fetch_ahead(wafers: [Entry], members: [u32], index: Size) {
  if members.get(index + 24) is some(far) { wafers.prefetch(far) }
  if members.get(index + 4) is some(near) { wafers[near].map.prefetch() }
}

// The outline isn't known until the last wafer has been read. This is the one that the maps from
// `first_wafer` on were packed against, with a word for each word of their rows.
data Outline { first_wafer: Size, words: List<u64> }

pub type BatchBuilder {
  pub readonly book: RouteBook = RouteBook(),
  pub readonly wafers: List<Entry> = [],
  outlines: List<Outline> = [],
  scratch: Scratch = Scratch(),
}
  claim every wafer in @wafers {
    wafer.route < @book.lists().size
      and stands_for(@book.lists()[wafer.route], @book.names(), wafer.visited)
  }

pub fn BatchBuilder.new() -> BatchBuilder { BatchBuilder {} }

pub fn BatchBuilder.add_machines(edit self, names: [Str]) -> List<Machine> {
  claim result.size == names.size
  claim every at, machine in result {
    machine < @book.names().size and @book.names()[machine] == names[at]
  }

  claim (old @book).names().is_prefix_of(@book.names())

  names.map(name => @book.add_machine(name))
}

// The first wafer decides.
pub fn BatchBuilder.has_lots(self) -> Bool { @wafers.first()?.lot is not none }

// All the maps have one size, and either every wafer has a lot or none does.
pub fn BatchBuilder.add(
  edit self,
  take name: Text,
  take lot: Text?,
  visits: [Machine],
  visited: ProofOnly<List<Text>>,
  rows: RowBits,
) {
  proved require stands_for(visits, @book.names(), visited)
  claim (old @book).names().is_prefix_of(@book.names())
  claim @wafers.map(wafer => wafer.label())
    == (old @wafers).map(wafer => wafer.label()) + [(name, lot, visited)]

  if not @outlines.last_items(1).any(outline => covers(outline.words, rows)) {
    var words = rows.words.map(word => word.tested)
    if @outlines.last() is some(earlier) { include(edit words, earlier.words) }
    @outlines.push(Outline { first_wafer: @wafers.size, words })
  }

  map = SparseMap(rows, @outlines[@outlines.size - 1].words, edit @scratch)
  @wafers.push(Entry { name, lot, route: @book.add_route(visits), map, visited })
}

pub fn BatchBuilder.append(edit self, take later: BatchBuilder) {
  claim (old @book).names().is_prefix_of(@book.names())
  claim @wafers.map(wafer => wafer.label())
    == (old @wafers + (old later).wafers).map(wafer => wafer.label())

  BatchBuilder { book, wafers, outlines, .. } = take later
  new_numbers = @book.add_all(book)
  for outline in take outlines {
    @outlines.push(Outline { ..outline, first_wafer: @wafers.size + outline.first_wafer })
  }

  for wafer in take wafers {
    @wafers.push(Entry { ..wafer, route: new_numbers[wafer.route] })
  }
}

fn covers(outline: [u64], rows: RowBits) -> Bool {
  require outline.size == rows.words.size

  var outside: u64 = 0
  for at, word in rows.words { outside |= word.tested & ~outline[at] }
  outside == 0
}

fn include(edit outline: [u64], other: [u64]) {
  for at, edit word in outline { word |= other[at] }
}

// The wafers are sorted by name, so that no tie is ever settled by the order of the input.
pub fn BatchBuilder.finish(take self, grid: Grid) -> Batch {
  // Every wafer has a tested die.
  claim every wafer in result.wafers {
    wafer.map.hole_count < result.outline.count(is_inside => is_inside)
  }

  // No wafer is made up, or lost without a word.
  claim result.wafers.size + result.untested.size == (old @wafers).size
  claim every wafer in result.wafers { (old @wafers).any(added => added.label() == wafer.label()) }
  claim every added in old @wafers {
    result.untested.has(added.name) or result.wafers.any(wafer => added.label() == wafer.label())
  }

  // If the input gave lots, each has just the tested wafers that named it.
  claim (result.lots is not none) == (old self).has_lots()
  claim if result.lots is some(all) { are_lots_of(all, result.wafers) }

  has_lots = @has_lots()
  outline = @complete_holes(grid)
  var wafers = take @wafers
  untested = sort_out(edit wafers, outline_size: outline.count(is_inside => is_inside))

  (machine_names, visits) = (take @book).finish()
  routes = renumber_routes(edit wafers, visits)
  lots = if has_lots { some(lots_of(wafers)) } else { none }
  Batch { grid, outline, wafers, routes, machine_names, lots, untested }
}

// Sorts the wafers by name. Takes out those that are all holes, and returns their names.
fn sort_out(edit wafers: List<Entry>, outline_size: Size) -> List<Text> {
  claim wafers.size + result.size == (old wafers).size
  claim every wafer in wafers {
    wafer.map.hole_count < outline_size and any added in old wafers { identical(added, wafer) }
  }

  claim every added in old wafers {
    if added.map.hole_count < outline_size {
      any wafer in wafers { identical(added, wafer) }
    } else {
      result.has(added.name)
    }
  }

  wafers.sort_by(wafer => wafer.name[..])
  untested = wafers.filter(wafer => wafer.map.hole_count >= outline_size).map(wafer => wafer.name)
  prove untested.size == wafers.count(wafer => wafer.map.hole_count >= outline_size)
  prove untested.size + wafers.count(wafer => wafer.map.hole_count < outline_size) == wafers.size
  wafers.retain(wafer => wafer.map.hole_count < outline_size)
  untested
}

// Gives each map the holes that its own outline lacked, and returns the whole outline.
fn BatchBuilder.complete_holes(edit self, grid: Grid) -> List<Bool> {
  claim result.size == grid.width * grid.height
  claim @wafers.size == (old @wafers).size
  claim every at, wafer in @wafers { wafer.label() == (old @wafers)[at].label() }

  outlines = replace(edit @outlines, [])
  var whole = List.filled(outlines.first()?.words.size else 0, u64(0))
  for outline in outlines { include(edit whole, outline.words) }

  bounds = outlines.map(outline => Int(outline.first_wafer)) + [@wafers.size]
  parallel.parts(edit @wafers, bounds, (index, edit wafers) => {
    own = outlines[index].words
    missing = positions_in(grid, List.filled_by(own.size, at => whole[at] & ~own[at]))
    if missing.is_empty() { return }
    for edit wafer in wafers { wafer.map.add_holes(missing) }
  })

  var is_inside = List.filled(grid.size(), false)
  for position in positions_in(grid, whole) { is_inside[position] = true }
  is_inside
}

fn positions_in(grid: Grid, words: [u64]) -> List<u32> {
  var positions = List<u32>()
  count = list_positions<1>(grid.width, words.size, at => words[at], edit positions)
  positions.truncate(count)
  positions
}

// Keeps just the routes that these wafers took, and counts the wafers of each.
fn renumber_routes(edit wafers: [Entry], take visits: List<List<Machine>>) -> List<Route> {
  claim every at, wafer in wafers {
    identical(wafer, Entry { ..(old wafers)[at], route: wafer.route })
      and wafer.route < result.size
      and (old wafers)[at].route < (old visits).size
      and result[wafer.route].machines == (old visits)[(old wafers)[at].route]
  }

  claim every route in result { (old visits).has(route.machines) }
  claim every at, route in result {
    route.wafer_count == wafers.count(wafer => wafer.route == at)
  }

  var routes = List<Route>(), new_numbers = List<u32?>.filled(visits.size, none)
  for done, edit wafer in wafers {
    invariant every at in done..wafers.size { identical(wafers[at], (old wafers)[at]) }
    invariant every at in 0..done {
      identical(wafers[at], Entry { ..(old wafers)[at], route: wafers[at].route })
        and (old wafers)[at].route < visits.size
        and new_numbers[(old wafers)[at].route] == wafers[at].route
    }

    invariant every at, new_number in new_numbers {
      if new_number is some(number) {
        number < routes.size and routes[number].machines == (old visits)[at]
      } else {
        visits[at] == (old visits)[at]
      }
    }

    invariant every route in routes { (old visits).has(route.machines) }
    invariant every at, route in routes {
      route.wafer_count == wafers[..done].count(one => one.route == at)
    }

    if new_numbers[wafer.route] is some(number) {
      routes[number].wafer_count += 1
      wafer.route = number
    } else {
      new_numbers[wafer.route] = u32(routes.size)
      routes.push(Route { machines: replace(edit visits[wafer.route], []), wafer_count: 1 })
      wafer.route = u32(routes.size - 1)
    }
  }

  routes
}
