import random
import ./helpers { batch_of, dies_of, plain_overlap, random_map, with_a_tested_die }
import ./wafer { Grid }

fn fast_overlaps(probe: [Die], maps: [List<Die>]) -> List<Overlap> {
  bit_maps = BitMaps(batch_of(Grid { width: probe.size, height: 1 }, maps))
  packed = bit_maps.probe(probe)
  List.filled_by(maps.size, at => bit_maps.overlaps(packed, at / lanes).at(at % lanes))
}

test "counts only the positions that were tested on both" {
  expect fast_overlaps(dies_of("XXX ... --- X"), [dies_of("X.- X.- X.- .")])
    == [Overlap { total: 5, first: 3, second: 2, shared: 1 }]
}

test "the counts are the plain version's" (seed: u64, extra_dies: u8) {
  var rng = random.new(seed)
  probe = random_map(edit rng, 1 + Int(extra_dies))
  maps =
    List.filled_by(rng.between(1, 40), _ => with_a_tested_die(random_map(edit rng, probe.size)))
  expect fast_overlaps(probe, maps) == maps.map(map => plain_overlap(probe, map))
}

test "every pair has the plain counts, at the edges of a word and of a panel" {
  size = each(1, 31, 32, 33, 64, 65)
  var rng = random.new(size)
  maps = List.filled_by(each(1, 15, 16, 17, 33), _ => with_a_tested_die(random_map(edit rng, size)))
  for probe in maps {
    expect fast_overlaps(probe, maps) == maps.map(map => plain_overlap(probe, map))
  }
}

test "a count can pass 16 bits" {
  size = 70_000
  dead = List.filled(size, Die.failed)
  expect fast_overlaps(dead, [dead])
    == [Overlap { total: size, first: size, second: size, shared: size }]
}

test "what lies opposite an untested position makes no difference" (seed: u64, other: Die) {
  var rng = random.new(seed)
  var a = random_map(edit rng, 100), b = with_a_tested_die(random_map(edit rng, 100))
  before = fast_overlaps(a, [b])
  for at in 0..a.size {
    if a[at] is :untested { b[at] = other } else if b[at] is :untested { a[at] = other }
  }

  expect b.all(die => die is :untested) or fast_overlaps(a, [b]) == before
}

test "the lanes past the last wafer share nothing" {
  bit_maps = BitMaps(batch_of(Grid { width: 3, height: 1 }, [dies_of("XX.")]))
  expect bit_maps.overlaps(bit_maps.probe(dies_of("X-.")), 0).at(each(1..lanes))
    == Overlap { total: 0, first: 0, second: 0, shared: 0 }
}
