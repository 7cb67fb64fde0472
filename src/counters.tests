import random

fn random_column(edit rng: random.Rng) -> Column {
  var column = all_lanes
  if rng.chance(0.5) {
    for edit word in column { word = u32(rng.below(1 << 32)) }
  }

  column
}

fn numbers_of(counter: Counter) -> List<Row> {
  var counts = Counts()
  counts.read_from(counter)
  List.filled_by(group_count, group => counts.row(group))
}

test "each lane counts its own bits" (seed: u64) {
  var rng = random.new(seed)
  columns = List.filled_by(3, _ => random_column(edit rng))
  indexes = List.filled_by(stride * rng.below(40), _ => u32(rng.below(3)))
  var counter = Counter()
  lists = Indexes { items: indexes.flat_map(index => List.filled(group_size, index)), last: 2 }
  counter.count(columns, lists, rng.below(group_size), 0, indexes.size, u32(indexes.size))

  times = [0, 1, 2].map(index => indexes.count(one => one == index))
  for group, row in numbers_of(counter) {
    for k, count in row {
      expect count == [0, 1, 2].sum(index => times[index] * Int(has_lane(columns[index], group, k)))
    }
  }
}

test "a count carries into the second level and the third" {
  count = each(0x100, 0x1_0000)
  var counter = Counter()
  lists = Indexes { items: List.filled(count * group_size, u32(0)), last: 0 }
  counter.count([all_lanes], lists, 0, 0, count, u32(count))
  expect numbers_of(counter).all(row => row.all(number => number == count))
}

// Counting that far from 0 would take a gigabyte of indexes.
test "a count carries into the fourth level" {
  var counter = Counter()
  counter.set([[0xff_ffff; group_size]; group_count], 0xffff_ffff)
  counter.add([all_lanes; 8])
  expect numbers_of(counter).all(row => row.all(number => number == 0x100_00fe))
}

test "numbers read back as they were set, and compare as numbers do" (seed: u64) {
  var rng = random.new(seed)
  max_count = u32((1 << rng.between(1, 32)) - 1)
  var a: Rows = [no_lanes; group_count], b: Rows = [no_lanes; group_count]
  for group in 0..group_count {
    for k in 0..group_size {
      a[group][k] = u32(rng.below(Int(max_count) + 1))
      b[group][k] = a[group][k] ^ ((max_count >> rng.below(32)) & u32(rng.below(1 << 32)))
    }
  }

  var first = Counter(), second = Counter()
  first.set(a, max_count)
  second.set(b, max_count)
  expect numbers_of(first) == a.list()
  below = first.below(second)
  for group in 0..group_count {
    for k in 0..group_size {
      expect has_lane(below, group, k) == (a[group][k] < b[group][k])
    }
  }
}

test "a lane that's set is found in its group" {
  lane = each(0, 1, 15, 16, 511)
  var column = no_lanes
  set_lane(edit column, lane)
  expect has_lane(column, lane / group_size, lane % group_size)
  expect groups_of(column) == u32(1) << (lane / group_size)
}
