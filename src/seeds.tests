import random
import ./helpers { batch_of, coin_flips }
import /check/plain { PlainStudy }
import ./rotation
import ./wafer { Die, Grid }

const grid = Grid { width: 9, height: 9 }

// Each map comes in all four quarter turns, whose sums differ only in their rounding.
fn tied_maps(edit rng: random.Rng) -> List<List<Die>> {
  scar = coin_flips(edit rng, grid.size())
  turns = rotation.evenly_spaced(grid, 4)
  var maps = List<List<Die>>()
  for _ in 0..20 {
    var dies = turns[rng.below(4)].apply(scar)
    for _ in 0..6 { dies[rng.below(dies.size)] = Die.all[rng.below(3)] }
    maps.append([turns[1].apply(dies), turns[2].apply(dies), turns[3].apply(dies), dies])
  }

  rng.shuffle(edit maps)
  maps
}

test "confirmed seeds come in the plain version's order, though their estimates tie" {
  var rng = random.new(each(1, 2))
  maps = tied_maps(edit rng)
  batch = batch_of(grid, maps)
  matcher = Matcher(batch, 4, 0.3)
  var seeds = Seeds(batch, matcher, 2), found = List<List<Die>>()
  while seeds.first() is some(wafer) {
    if not seeds.confirm_first(batch, matcher) { continue }
    found.push(maps[wafer])
    seeds.drop_first()
  }

  typicality = PlainStudy(grid, maps, 4, 0.3).standings().map(one => one.typicality)
  expect List.filled_by(maps.size, at => exact_typicality(batch, matcher, at)) == typicality
  expect found
    == List.filled_by(maps.size, at => at).sorted_by(at => -typicality[at]).map(at => maps[at])
}

test "wafers that match only their retests aren't tried, unless they're few or two make a family" {
  var rng = random.new(1)
  shape = Grid { width: 20, height: 20 }
  maps = List.filled_by(18, _ => coin_flips(edit rng, shape.size()))
  batch = batch_of(shape, maps + maps + maps[..1])
  matcher = Matcher(batch, each(1, 4), 0.5)
  expect Seeds(batch, matcher, 3).waiting.map(seed => Int(seed.wafer)).sorted() == [0, 18, 36]
  expect Seeds(batch, matcher, 2).waiting.size == 37

  fewer = batch_of(shape, maps[..16] + maps[..16])
  expect Seeds(fewer, Matcher(fewer, 4, 0.5), 3).waiting.size == 32
}
