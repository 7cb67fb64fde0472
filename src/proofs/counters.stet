// What a counter's bits mean, and the steps of its proofs.
part of counters

// The first number that's too large for so many levels.
spec fn capacity(level_count: LevelCount) -> Int {
  match level_count {
    1 => 0x100
    2 => 0x1_0000
    3 => 0x100_0000
    else => 0x1_0000_0000
  }
}

// A lane's eight bits of one of a Counter's levels.
spec fn level_at(level: Level, group: Group, k: Lane) -> Int {
  claim 0 <= result < 256

  bit_at(level[0], group, k)
    + 2 * bit_at(level[1], group, k)
    + 4 * bit_at(level[2], group, k)
    + 8 * bit_at(level[3], group, k)
    + 16 * bit_at(level[4], group, k)
    + 32 * bit_at(level[5], group, k)
    + 64 * bit_at(level[6], group, k)
    + 128 * bit_at(level[7], group, k)
}

// The same bits, once they've been transposed.
spec fn byte_at(level: Level, group: Group, k: Lane) -> Int {
  claim 0 <= result < 256

  byte_of(level[group % 8][k], group / 8)
}

// Adds up a lane's bits of the first few columns.
spec fn sum_of_four(columns: [Column; 4], count: Int, group: Group, k: Lane) -> Int {
  (if count > 0 { bit_at(columns[0], group, k) } else { 0 })
    + (if count > 1 { bit_at(columns[1], group, k) } else { 0 })
    + (if count > 2 { bit_at(columns[2], group, k) } else { 0 })
    + (if count > 3 { bit_at(columns[3], group, k) } else { 0 })
}

proof fn empty_column(column: Column, group: Group, k: Lane) {
  about bit_at(column, group, k)
  claim if column[k] == 0 { bit_at(column, group, k) == 0 }
}

proof fn four_more_rows(columns: [Column], items: [u32], list: Lane, row: Int) {
  require row >= 0
  claim every group: Group, k: Lane {
    plain_count(columns, items, list, 0, row + 4, group, k)
      == plain_count(columns, items, list, 0, row, group, k)
        + named_bit(columns, items, row * group_size + list, group, k)
        + named_bit(columns, items, row * group_size + list + 16, group, k)
        + named_bit(columns, items, row * group_size + list + 32, group, k)
        + named_bit(columns, items, row * group_size + list + 48, group, k)
  }
}

// The rows from `middle` to `end` can be counted by themselves.
proof fn counts_part(
  columns: [Column],
  items: [u32],
  list: Lane,
  start: Int,
  middle: Int,
  end: Int,
) {
  require 0 <= start <= middle <= end, end * group_size <= items.size
  claim every group: Group, k: Lane {
    plain_count(columns, items, list, start, end, group, k)
      == plain_count(columns, items, list, start, middle, group, k) + plain_count(
        columns,
        items[middle * group_size..end * group_size],
        list,
        0,
        end - middle,
        group,
        k,
      )
  }
}

proof fn full_adder(a: Column, b: Column, c: Column, sum: Column, carry: Column) {
  require every k in 0..group_size { sum[k] == a[k] ^ b[k] ^ c[k] }
  require every k in 0..group_size { carry[k] == (a[k] & b[k]) | ((a[k] ^ b[k]) & c[k]) }
  claim every group: Group, k: Lane {
    bit_at(sum, group, k) + 2 * bit_at(carry, group, k)
      == bit_at(a, group, k) + bit_at(b, group, k) + bit_at(c, group, k)
  } by {
    adds_bits(a[k], b[k], c[k], group)
  }
}

spec fn bit_of(word: u32, at: Group) -> Int { Int((word >> at) & 1) }

proof fn adds_bits(a: u32, b: u32, c: u32, at: Group) {
  claim bit_of(a ^ b ^ c, at) + 2 * bit_of((a & b) | ((a ^ b) & c), at)
    == bit_of(a, at) + bit_of(b, at) + bit_of(c, at) by bits
}

// Each lane whose count of the first rows fits in the counter has that count.
spec fn Counter.has_counted(
  self,
  columns: [Column],
  items: [u32],
  list: Lane,
  row_count: Int,
) -> Bool {
  every group: Group, k: Lane {
    if plain_count(columns, items, list, 0, row_count, group, k) < capacity(@level_count) {
      @at(group, k) == plain_count(columns, items, list, 0, row_count, group, k)
    }
  }
}

proof fn counts_on(
  before: Counter,
  after: Counter,
  more: Level,
  columns: [Column],
  items: [u32],
  list: Lane,
  from: Int,
  to: Int,
) {
  require 0 <= from <= to <= items.size, from % 256 == 0, to % 256 == 0
  require before.has_counted(columns, items, list, from / group_size),
    before.level_count == after.level_count
  require every group: Group, k: Lane {
    level_at(more, group, k)
      == plain_count(columns, items[from..to], list, 0, (to - from) / 256 * stride, group, k)
  }

  require every group: Group, k: Lane {
    if before.at(group, k) + level_at(more, group, k) < capacity(after.level_count) {
      after.at(group, k) == before.at(group, k) + level_at(more, group, k)
    }
  }

  claim after.has_counted(columns, items, list, to / group_size)

  counts_part(columns, items, list, 0, from / group_size, to / group_size)
}

spec fn levels_at(levels: [Level; 4], count: Int, group: Group, k: Lane) -> Int {
  (if count > 0 { level_at(levels[0], group, k) } else { 0 })
    + (if count > 1 { level_at(levels[1], group, k) << 8 } else { 0 })
    + (if count > 2 { level_at(levels[2], group, k) << 16 } else { 0 })
    + (if count > 3 { level_at(levels[3], group, k) << 24 } else { 0 })
}

spec fn bytes_at(levels: [Level; 4], count: Int, group: Group, k: Lane) -> Int {
  (if count > 0 { byte_at(levels[0], group, k) } else { 0 })
    + (if count > 1 { byte_at(levels[1], group, k) << 8 } else { 0 })
    + (if count > 2 { byte_at(levels[2], group, k) << 16 } else { 0 })
    + (if count > 3 { byte_at(levels[3], group, k) << 24 } else { 0 })
}

spec fn byte_of(word: u32, byte: Byte) -> Int { Int((word >> (8 * byte)) & 255) }

proof fn fills_byte(word: u32, number: u32, from: Byte, to: Byte, other: Byte) {
  require byte_of(word, to) == 0
  claim byte_of(word | u32(((number >> (8 * from)) & 255) << (8 * to)), other)
    == if other == to { byte_of(number, from) } else { byte_of(word, other) } by bits
}

proof fn borrows_bits(a: u32, b: u32, borrows: u32, at: Group) {
  claim (bit_of((~a & b) | ((~a | b) & borrows), at) == 1)
    == (bit_of(a, at) < bit_of(b, at) + bit_of(borrows, at)) by bits
}

proof fn byte_by_bits(level: Level, group: Group, k: Lane) {
  claim byte_at(level, group, k)
    == bit_at(level[group % 8], group / 8 * 8, k)
      + 2 * bit_at(level[group % 8], group / 8 * 8 + 1, k)
      + 4 * bit_at(level[group % 8], group / 8 * 8 + 2, k)
      + 8 * bit_at(level[group % 8], group / 8 * 8 + 3, k)
      + 16 * bit_at(level[group % 8], group / 8 * 8 + 4, k)
      + 32 * bit_at(level[group % 8], group / 8 * 8 + 5, k)
      + 64 * bit_at(level[group % 8], group / 8 * 8 + 6, k)
      + 128 * bit_at(level[group % 8], group / 8 * 8 + 7, k)
}

spec fn is_mask_for(distance: Int, low_bits: u32) -> Bool {
  (distance == 1 and low_bits == 0x5555_5555)
    or (distance == 2 and low_bits == 0x3333_3333)
    or (distance == 4 and low_bits == 0x0f0f_0f0f)
}

// The number with one binary digit, which is worth `digit`, taken from the other.
spec fn with_digit_of(number: Group, other: Group, digit: Int) -> Group {
  require digit == 1 or digit == 2 or digit == 4

  (number & ~digit) | (other & digit)
}

spec fn traded(own: u32, other: u32, is_lower: Bool, distance: Group, low_bits: u32) -> u32 {
  if is_lower {
    (own & low_bits) | ((other <<% distance) & ~low_bits)
  } else {
    ((other >> distance) & low_bits) | (own & ~low_bits)
  }
}

proof fn trades_word(own: u32, other: u32, distance: Group, low_bits: u32, i: Group, at: Group) {
  require is_mask_for(distance, low_bits)
  claim bit_of(traded(own, other, i & distance == 0, distance, low_bits), at) == bit_of(
    if with_digit_of(i, at, distance) == i { own } else { other },
    with_digit_of(at, i, distance),
  ) by bits
}

proof fn trades_bits(
  before: Level,
  after: Level,
  distance: Group,
  low_bits: u32,
  i: Group,
  group: Group,
  k: Lane,
) {
  require is_mask_for(distance, low_bits), i < 8
  require has_traded(before, after, distance, low_bits)
  claim bit_at(after[i], group, k)
    == bit_at(before[with_digit_of(i, group, distance)], with_digit_of(group, i, distance), k)

  (other, source) = ((i ^ distance) % 8, with_digit_of(i, group, distance))
  prove source == i or source == other by bits
  trades_word(before[i][k], before[other][k], distance, low_bits, i, group)
}

spec fn has_traded(before: Level, after: Level, distance: Group, low_bits: u32) -> Bool {
  every i in 0..8, k: Lane { after[i][k] == traded_at(before, i, k, distance, low_bits) }
}

spec fn traded_at(before: Level, i: Int, k: Lane, distance: Group, low_bits: u32) -> u32 {
  require 0 <= i < 8

  traded(before[i][k], before[(i ^ distance) % 8][k], i & distance == 0, distance, low_bits)
}

// Which of the four pairs the ith vector is in.
spec fn pair_of(i: Int, distance: Group) -> Int {
  opaque

  claim if 0 <= i < 8 { result < 4 }

  if distance == 1 { i / 2 } else if distance == 2 { i / 4 * 2 + i % 2 } else { i % 4 }
}

proof fn pairs_up(pair: Int, distance: Group, i: Int) {
  require 0 <= pair < 4, distance == 1 or distance == 2 or distance == 4
  require i == pair / distance * 2 * distance + pair % distance
  claim 0 <= i < i + distance < 8
  claim every j in 0..8 {
    (pair_of(j, distance) == pair) == (j == i or j == i + distance)
  }

  claim i ^ distance == i + distance and (i + distance) ^ distance == i
  claim i & distance == 0 and (i + distance) & distance != 0
}

proof fn three_trades(
  from: Level,
  once: Level,
  twice: Level,
  to: Level,
  i: Group,
  group: Group,
  k: Lane,
) {
  require i < 8,
    has_traded(from, once, 1, 0x5555_5555),
    has_traded(once, twice, 2, 0x3333_3333),
    has_traded(twice, to, 4, 0x0f0f_0f0f)
  claim bit_at(to[i], group, k) == bit_at(from[group % 8], group / 8 * 8 + i, k)

  (i4, group4) = (with_digit_of(i, group, 4), with_digit_of(group, i, 4))
  (i2, group2) = (with_digit_of(i4, group4, 2), with_digit_of(group4, i4, 2))
  prove with_digit_of(i2, group2, 1) == group % 8
    and with_digit_of(group2, i2, 1) == group / 8 * 8 + i by bits
  trades_bits(twice, to, 4, 0x0f0f_0f0f, i, group, k)
  trades_bits(once, twice, 2, 0x3333_3333, i4, group4, k)
  trades_bits(from, once, 1, 0x5555_5555, i2, group2, k)
}

proof fn transposes(from: Level, to: Level) {
  require every i in 0..8, group: Group, k: Lane {
    bit_at(to[i], group, k) == bit_at(from[group % 8], group / 8 * 8 + i, k)
  }

  claim every group: Group, k: Lane { byte_at(to, group, k) == level_at(from, group, k) } by {
    byte_by_bits(to, group, k)
  }

  claim every group: Group, k: Lane { level_at(to, group, k) == byte_at(from, group, k) } by {
    byte_by_bits(from, group, k)
  }
}

pub proof fn flips_lanes(column: Column, flipped: Column) {
  require every k in 0..group_size { flipped[k] == ~column[k] }
  claim every group: Group, k: Lane {
    if bit_at(column, group, k) == 0 { bit_at(flipped, group, k) == 1 and column[k] != 0xffff_ffff }
  }
}
