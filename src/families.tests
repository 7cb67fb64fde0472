import random
import ./helpers { batch_of, related_maps }
import /check/plain { PlainStudy }
import ./rotation
import ./wafer { Die, Grid }

const grid = Grid { width: 11, height: 11 }

fn map_where(has_failed: fn(Int, Int) -> Bool) -> List<Die> {
  List.filled_by(grid.size(), at => {
    if has_failed(at % grid.width, at / grid.width) { Die.failed } else { Die.passed }
  })
}

const clean = map_where((_, _) => false)
const spot = map_where((x, y) => 4 <= x <= 6 and 4 <= y <= 6)
const top_scratch = map_where((_, y) => y == 1)
const right_scratch = map_where((x, _) => x == 9)
const spot_and_scratch = map_where((x, y) => y == 1 or (4 <= x <= 6 and 4 <= y <= 6))
const rim = map_where(is_on_rim)
const corner_dots = map_where((x, y) => (x == 2 or x == 8) and (y == 2 or y == 8))

fn is_on_rim(x: Int, y: Int) -> Bool { x % 10 == 0 or y % 10 == 0 }

fn families_of(maps: [List<Die>], rotations: Size = 1, min_size: Size = 3) -> List<Family> {
  batch = batch_of(grid, maps)
  find_families(batch, Matcher(batch, rotations, 0.3), min_size)
}

fn wafers_in(families: [Family]) -> List<List<Size>> {
  families.map(family => family.members.map(member => member.wafer))
}

test "groups the same scars, with the largest family first" {
  maps = [spot, top_scratch, clean, spot, top_scratch, top_scratch, spot, top_scratch, clean]
  expect wafers_in(families_of(maps)) == [[1, 4, 5, 7], [0, 3, 6]]
  expect wafers_in(families_of(maps, min_size: 4)) == [[1, 4, 5, 7]]
}

test "clean wafers aren't a family, and nor is a lone wafer" {
  expect families_of([clean, clean, clean]).is_empty()
  expect families_of([spot]).is_empty()
}

test "a wafer with two scars joins both families, and doesn't merge them" {
  maps = [spot_and_scratch, spot, spot, spot, spot, top_scratch, top_scratch, top_scratch]
  expect wafers_in(families_of(maps)) == [[0, 1, 2, 3, 4], [0, 5, 6, 7]]
}

test "a turned scratch is found only with rotations, and is turned back in the composite" {
  maps = [top_scratch, right_scratch, top_scratch, right_scratch]
  expect families_of(maps).is_empty()

  families = families_of(maps, rotations: 4)
  expect wafers_in(families) == [[0, 1, 2, 3]]
  expect families[0].members.map(member => member.rotation) == [0, 1, 0, 1]
  expect families[0].composite.scar() == top_scratch
}

// A band across rows 3 to 6, from one column to another.
fn band(from: Int, to: Int) -> List<Die> { map_where((x, y) => from <= x <= to and 3 <= y <= 6) }

test "scars that partly coincide don't trade wafers" {
  // Wafers 8 and 9 match both bands. The left one explains all of 8, but not 9's last column.
  maps = List.filled(4, band(0, 5)) + List.filled(4, band(4, 9)) + [band(3, 5), band(1, 6)]
  expect Matcher(batch_of(grid, maps), 1, 0.3).matches(band(4, 9)).any(one => one.wafer == 8)
  expect wafers_in(families_of(maps)) == [[0, 1, 2, 3, 8, 9], [4, 5, 6, 7, 9]]
}

test "whatever the scars, no family is too small or lists a wafer twice" (ends: [(u8, u8); 12]) {
  maps = ends.map(((start, length)) => band(start % 11, start % 11 + length % 6))
  for members in wafers_in(families_of(maps, rotations: 2)) {
    expect members.size >= 3
    expect Set.of(members).size == members.size
  }
}

test "above 3, --min-size only hides the smaller families" (seed: u64) {
  var rng = random.new(seed)
  scars = List.filled_by(3, _ => scattered(edit rng, 12, 0, 5))
  maps = List.filled_by(20, _ => {
    failures = scars.filter(_ => rng.chance(0.3)).flatten()
    map_where((x, y) => failures.has(y * grid.width + x))
  })

  (rotations, min_size) = (rng.between(1, 2), rng.between(4, 10))
  expect families_of(maps, rotations, min_size)
    == families_of(maps, rotations).filter(family => family.members.size >= min_size)
}

fn with_spot(dies: [Die]) -> List<Die> {
  List.filled_by(grid.size(), at => if spot[at] is :failed { Die.failed } else { dies[at] })
}

test "in a tie, the first look's family comes first" {
  maps = List.filled(3, with_spot(rim)) + List.filled(9, rim) + List.filled(3, corner_dots)
  expect wafers_in(families_of(maps)).last_items(2) == [[12, 13, 14], [0, 1, 2]]
}

test "a member that matches its family's pattern again is listed once, with its first counts" {
  both = map_where((x, y) => y == 1 or y == 9)
  [family] = families_of([top_scratch, top_scratch, top_scratch, both], rotations: 2) else {
    panic("there's one family")
  }

  expect family.members.map(member => (member.wafer, member.rotation, member.overlap.total))
    == [(0, 0, 121), (1, 0, 121), (2, 0, 121), (3, 0, 121)]
}

test "the second look has the same limit on luck, though most wafers have nothing left" {
  // Three dies of the 49 that are left would be no accident among three wafers, but are among 60.
  dotted = map_where((x, y) => is_on_rim(x, y) or (y == 5 and 4 <= x <= 6))
  inside_rim = map_where((x, y) => 2 <= x <= 8 and 2 <= y <= 8)
  hollow = List.filled_by(grid.size(), at => if inside_rim[at] is :failed {
    Die.untested
  } else {
    rim[at]
  })

  maps = List.filled(3, dotted) + List.filled(9, rim) + List.filled(48, hollow)
  expect families_of(maps[..12]).size == 2
  expect families_of(maps).size == 1
}

// Picks positions whose distance from the center, in rows or columns, is within a range.
fn scattered(edit rng: random.Rng, count: Size, from: Int, to: Int) -> List<Int> {
  var positions = List.filled_by(grid.size(), at => at).filter(at => {
    from <= max((at % grid.width - 5).abs(), (at / grid.width - 5).abs()) <= to
  })

  rng.shuffle(edit positions)
  copy positions[..count]
}

test "each planted scar's family is just its wafers, whatever commoner scar they have" (seed: u64) {
  var rng = random.new(seed)
  (common_size, rare_size) = (rng.between(20, 44), rng.between(5, 8))
  common = scattered(edit rng, common_size, 4, 5)
  rare = scattered(edit rng, rare_size, 0, 2)
  turns = rotation.evenly_spaced(grid, [1, 4][rng.below(2)])

  // The first few wafers may lack the common scar, and so show the rare one by itself.
  (plain_count, rare_count) = (rng.below(6), rng.between(3, 6))
  maps = List.filled_by(24, wafer => {
    var dies = copy clean
    for at in common {
      if wafer >= plain_count { dies[at] = :failed }
    }

    for at in rare {
      if wafer < rare_count { dies[at] = :failed }
    }

    turns[rng.below(turns.size)].apply(dies)
  })

  wafers = List.filled_by(maps.size, at => Size(at))
  expect wafers_in(families_of(maps, turns.size)) == [wafers[plain_count..], wafers[..rare_count]]
}

test "two scars make two families, however often they meet" (seed: u64) {
  var rng = random.new(seed)
  positions = scattered(edit rng, 50, 0, 5)
  scars = [copy positions[..rng.between(10, 25)], copy positions[25..rng.between(35, 50)]]
  var kinds = List<List<Size>>()
  for kind in [List<Size>(), [0], [1], [0, 1]] { kinds.grow_by(rng.between(3, 8), kind) }
  maps = kinds.map(kind => map_where((x, y) => kind.any(at => scars[at].has(y * grid.width + x))))
  wafers = List.filled_by(maps.size, at => Size(at))
  expect wafers_in(families_of(maps)).sorted()
    == [0, 1].map(scar => wafers.filter(wafer => kinds[wafer].has(scar)))
}

test "finds the plain version's families, and their composites" (seed: u64) {
  var rng = random.new(seed)
  width = rng.between(4, 12)
  shape = Grid { width, height: if rng.chance(0.7) { width } else { rng.between(4, 12) } }
  count = rng.between(2, 40)
  maps = related_maps(edit rng, shape, count)
  (rotation_count, min_size) = ([1, 1, 2, 3, 4, 8][rng.below(6)], rng.between(2, 4))
  min_score = [0.01, 0.3, 0.3, 0.5, 0.8, 1.0][rng.below(6)]

  expect_plain(shape, maps, rotation_count, min_score, min_size)
}

test "finds the plain version's families where scars lie on top of others" (seed: u64) {
  var rng = random.new(seed)
  common = scattered(edit rng, 30, 4, 5)

  // These share some of their dies, so that a wafer may match several.
  pool = scattered(edit rng, 16, 0, 2)
  rare = List.filled_by(3, at => copy pool[4 * at..4 * at + 8])
  turns = rotation.evenly_spaced(grid, [1, 1, 2, 4][rng.below(4)])
  maps = List.filled_by(24, _ => {
    var failures = if rng.chance(0.7) { copy common } else { List<Int>() }
    for scar in rare {
      if rng.chance(0.25) { failures.extend(scar) }
    }

    var dies = copy clean
    for at in failures.filter(_ => rng.chance(0.9)) { dies[at] = :failed }
    for _ in 0..rng.below(4) { dies[rng.below(dies.size)] = Die.all[rng.below(3)] }
    turns[rng.below(turns.size)].apply(dies)
  })

  expect_plain(grid, maps, turns.size, [0.3, 0.6][rng.below(2)], rng.between(2, 3))
}

fn expect_plain(
  shape: Grid,
  maps: [List<Die>],
  rotation_count: Size,
  min_score: F64,
  min_size: Size,
) {
  batch = batch_of(shape, maps)
  families = find_families(batch, Matcher(batch, rotation_count, min_score), min_size)
  plain = PlainStudy(shape, maps, rotation_count, min_score)
  expect families.map(family => family.members) == plain.families(plain.standings(), min_size)
  for family in families {
    var composite = plain.stack(family.members)
    composite.crop(batch.outline)
    expect family.composite == composite
  }
}
