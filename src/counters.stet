// Counts in 512 lanes at once, with one bit of a vector for each lane.
//
// A *column* has a bit for each lane, and a counter adds up columns. It keeps the lowest bit of
// every lane's count in one vector, the next bit in another, and so on, so that adding a column
// takes about two instructions. Where the counts are needed as numbers, they come in *groups* of 16
// lanes. Lane k of group g is bit g of a column's kth word.
part proofs/counters

pub const group_size = 16
pub const group_count = 32
pub const lane_count = group_size * group_count

pub type Group = Int where 0 <= it < group_count
pub type Lane = Int where 0 <= it < group_size  // A lane of one group.
pub type Column = [u32; group_size]
pub type Row = [u32; group_size]  // A number for each lane of one group.
pub type Rows = [Row; group_count]

pub const no_lanes: Column = [0; group_size]
pub const all_lanes: Column = [0xffff_ffff; group_size]

// Columns are added this many at a time, so a list of their indexes is padded to a multiple of it.
pub const stride = 16

// Sixteen lists of columns' indexes, side by side, so that a *row* has one item of each. They're
// checked once, here, and not in the hot loop.
pub data Indexes { items: List<u32>, last: u32 } where every index in items { index <= last }

pub fn Indexes.take_items(edit self) -> List<u32> { replace(edit @items, []) }

// A *level* is eight bits of each count. Those above `level_count` are stale.
type Level = [Column; 8]
type Byte = Int where 0 <= it < 4  // A byte of a word.
type LevelCount = Int where 1 <= it <= 4

// As many rows as one level can count, and their items.
const level_rows = 15 * stride
const level_capacity = level_rows * group_size

pub type Counter { levels: [Level; 4] = [[no_lanes; 8]; 4], level_count: LevelCount = 1 }

// The counts as numbers. It has a counter's bits, in another order.
pub type Counts { levels: [Level; 4] = [[no_lanes; 8]; 4], level_count: LevelCount = 1 }

// A lane's bit of a column.
pub spec fn bit_at(column: Column, group: Group, k: Lane) -> Int {
  opaque

  claim 0 <= result <= 1

  bit_of(column[k], group)
}

// The plain count: how many of the columns that a list names, in a range of rows, have this lane.
pub spec fn plain_count(
  columns: [Column],
  items: [u32],
  list: Lane,
  start: Int,
  end: Int,
  group: Group,
  k: Lane,
) -> Int {
  claim 0 <= result <= max(end - start, 0)
  decreases end - start

  if end <= start { return 0 }
  plain_count(columns, items, list, start, end - 1, group, k)
    + named_bit(columns, items, (end - 1) * group_size + list, group, k)
}

pub spec fn named_bit(columns: [Column], items: [u32], at: Int, group: Group, k: Lane) -> Int {
  if 0 <= at < items.size and items[at] < columns.size {
    bit_at(columns[items[at]], group, k)
  } else {
    0
  }
}

// The number that a lane holds.
pub spec fn Counter.at(self, group: Group, k: Lane) -> Int {
  opaque

  levels_at(@levels, @level_count, group, k)
}

pub spec fn Counts.at(self, group: Group, k: Lane) -> Int {
  opaque

  bytes_at(@levels, @level_count, group, k)
}

pub fn Counter.new() -> Counter { Counter {} }
pub fn Counts.new() -> Counts { Counts {} }

inline fn levels_for(max_count: u32) -> LevelCount {
  claim max_count < capacity(result)

  max(max_count.bit_width().ceil_div(8), 1)
}

// Starts at these numbers, none of which is above `max_count`.
pub inline fn Counter.set(edit self, numbers: Rows, max_count: u32) {
  claim every group: Group, k: Lane {
    if numbers[group][k] <= max_count { @at(group, k) == numbers[group][k] }
  }

  @level_count = levels_for(max_count)
  for level in 0..@level_count {
    invariant every done in 0..level, group: Group, k: Lane {
      level_at(@levels[done], group, k) == byte_of(numbers[group][k], done)
    }

    var bytes: Level = [[0; group_size]; 8]
    pack_bytes(edit bytes, numbers, level)
    transpose(edit @levels[level], bytes)
  }
}

// Packs one byte of each number into `bytes`, which starts as zeros.
inline fn pack_bytes(edit bytes: Level, numbers: Rows, byte: Byte) {
  proved require every group: Group, k: Lane { byte_at(bytes, group, k) == 0 }
  claim every group: Group, k: Lane { byte_at(bytes, group, k) == byte_of(numbers[group][k], byte) }

  for group in 0..group_count {
    invariant every other: Group, k: Lane {
      byte_at(bytes, other, k) == if other < group { byte_of(numbers[other][k], byte) } else { 0 }
    }

    spec before = bytes
    for k in 0..group_size {
      bytes[group % 8][k] |= ((numbers[group][k] >> (8 * byte)) & 255) << (8 * (group / 8))
    }

    prove every other: Group, k: Lane {
      byte_at(bytes, other, k)
        == if other == group { byte_of(numbers[other][k], byte) } else { byte_at(before, other, k) }
    } by {
      fills_byte(before[group % 8][k], numbers[group][k], byte, group / 8, other / 8)
    }
  }
}

// Starts again from the columns that one of the lists names in a range of rows. It only keeps
// enough bits to count up to `max_count`.
pub inline fn Counter.count(
  edit self,
  columns: [Column],
  lists: Indexes,
  list: Lane,
  start: Size,
  end: Size,
  max_count: u32,
) {
  require lists.last < columns.size
  claim every group: Group, k: Lane {
    if (end - start) % stride == 0
        and plain_count(columns, lists.items, list, start, end, group, k) <= max_count {
      @at(group, k) == plain_count(columns, lists.items, list, start, end, group, k)
    }
  }

  items = lists.items[start * group_size..end * group_size]
  @count_all(columns, items, list, levels_for(max_count))
}

inline fn Counter.count_all(
  edit self,
  columns: [Column],
  items: [u32],
  list: Lane,
  level_count: LevelCount,
) {
  require every index in items { index < columns.size }
  claim @level_count == level_count
  claim if items.size % (stride * group_size) == 0 {
    @has_counted(columns, items, list, items.size / group_size)
  }

  var bits: Level = [[0; group_size]; 8]
  count_few(edit bits, columns, items.first_items(level_capacity), list)
  @start_from(bits, level_count)
  spec is_padded = items.size % (stride * group_size) == 0

  for at in level_capacity..items.size by level_capacity {
    invariant if is_padded {
      @has_counted(columns, items, list, min(at, items.size) / group_size)
    }

    var more: Level = [[0; group_size]; 8]
    spec before = self
    count_few(edit more, columns, items[at..min(at + level_capacity, items.size)], list)
    @add(more)
    proof if is_padded {
      counts_on(before, self, more, columns, items, list, at, min(at + level_capacity, items.size))
    }
  }
}

inline fn Counter.start_from(edit self, bits: Level, level_count: LevelCount) {
  claim @level_count == level_count
  claim every group: Group, k: Lane { @at(group, k) == level_at(bits, group, k) }

  store(edit @levels[0], bits)
  @level_count = level_count
  for level in 1..@level_count { store(edit @levels[level], [[0; group_size]; 8]) }
}

inline fn Counter.add(edit self, more: Level) {
  claim @level_count == old @level_count
  claim every group: Group, k: Lane {
    if (old self).at(group, k) + level_at(more, group, k) < capacity(@level_count) {
      @at(group, k) == (old self).at(group, k) + level_at(more, group, k)
    }
  }

  var carry = add_level(edit @levels[0], more, [0; group_size])
  for level in 1..@level_count {
    carry = add_level(edit @levels[level], [[0; group_size]; 8], carry)
  }
}

// Returns the carries out of the top bit.
inline fn add_level(edit sum: Level, more: Level, carry_in: Column) -> Column {
  claim every group: Group, k: Lane {
    level_at(sum, group, k) + 256 * bit_at(result, group, k)
      == level_at(old sum, group, k) + level_at(more, group, k) + bit_at(carry_in, group, k)
  }

  var carry = carry_in
  for bit in 0..8 { carry = add_two(edit sum[bit], more[bit], carry) }
  carry
}

// The hot loop, which is Harley and Seal's tree of carry-save adders.
inline fn count_few(edit bits: Level, columns: [Column], items: [u32], list: Lane) {
  require items.size <= level_capacity
  require every index in items { index < columns.size }
  proved require every group: Group, k: Lane { level_at(bits, group, k) == 0 }
  claim every group: Group, k: Lane {
    level_at(bits, group, k)
      == plain_count(columns, items, list, 0, items.size / (stride * group_size) * stride, group, k)
  }

  for step in 0..items.size / (stride * group_size) {
    // Between steps, no carry is left over.
    invariant every group: Group, k: Lane {
      level_at(bits, group, k) == plain_count(columns, items, list, 0, step * stride, group, k)
    }

    var fours: [Column; 4] = [[0; group_size]; 4]
    for i in 0..4 {
      invariant every group: Group, k: Lane {
        level_at(bits, group, k) + 4 * sum_of_four(fours, i, group, k)
          == plain_count(columns, items, list, 0, step * stride + 4 * i, group, k)
      }

      at = (step * stride + 4 * i) * group_size + list
      twos = add_two(edit bits[0], columns[items[at]], columns[items[at + 16]])
      more_twos = add_two(edit bits[0], columns[items[at + 32]], columns[items[at + 48]])
      fours[i] = add_two(edit bits[1], twos, more_twos)
      proof four_more_rows(columns, items, list, step * stride + 4 * i)
    }

    add_fours(edit bits, fours)
  }
}

inline fn add_fours(edit bits: Level, fours: [Column; 4]) {
  claim every group: Group, k: Lane {
    if level_at(old bits, group, k) + 4 * sum_of_four(fours, 4, group, k) < 256 {
      level_at(bits, group, k) == level_at(old bits, group, k) + 4 * sum_of_four(fours, 4, group, k)
    }
  }

  eights = add_two(edit bits[2], fours[0], fours[1])
  more_eights = add_two(edit bits[2], fours[2], fours[3])
  var carry = add_two(edit bits[3], eights, more_eights)
  for bit in 4..8 { carry = add_two(edit bits[bit], [0; group_size], carry) }
}

// An assignment would keep `from` in memory, where this leaves it in registers.
inline fn store(edit to: Level, from: Level) {
  claim to == from

  for bit in 0..8 {
    for k in 0..group_size { to[bit][k] = from[bit][k] }
  }
}

// Adds two bits to each lane's bit of `sum`, and returns the carries.
inline fn add_two(edit sum: Column, a: Column, b: Column) -> Column {
  claim every group: Group, k: Lane {
    bit_at(sum, group, k) + 2 * bit_at(result, group, k)
      == bit_at(old sum, group, k) + bit_at(a, group, k) + bit_at(b, group, k)
  }

  var carry: Column = [0; group_size]
  for k in 0..group_size {
    carry[k] = (sum[k] & a[k]) | ((sum[k] ^ a[k]) & b[k])
    sum[k] ^= a[k] ^ b[k]
  }

  proof full_adder(old sum, a, b, sum, carry)
  carry
}

// Returns the lanes whose count is below the other's. Both were given the same `max_count`.
pub inline fn Counter.below(self, other: Counter) -> Column {
  require @level_count == other.level_count
  claim every group: Group, k: Lane {
    (bit_at(result, group, k) == 1) == (@at(group, k) < other.at(group, k))
  }

  var is_below = no_lanes
  for level in 0..@level_count {
    invariant every group: Group, k: Lane {
      (bit_at(is_below, group, k) == 1)
        == (levels_at(@levels, level, group, k) < levels_at(other.levels, level, group, k))
    }

    borrow_level(edit is_below, @levels[level], other.levels[level])
  }

  is_below
}

// Works out the borrows in taking `least` from `own`.
inline fn borrow_level(edit borrows: Column, own: Level, least: Level) {
  claim every group: Group, k: Lane {
    (bit_at(borrows, group, k) == 1)
      == (level_at(own, group, k) < level_at(least, group, k) + bit_at(old borrows, group, k))
  }

  for bit in 0..8 { borrow_bit(edit borrows, own[bit], least[bit]) }
}

inline fn borrow_bit(edit borrows: Column, own: Column, least: Column) {
  claim every group: Group, k: Lane {
    (bit_at(borrows, group, k) == 1)
      == (bit_at(own, group, k) < bit_at(least, group, k) + bit_at(old borrows, group, k))
  } by {
    borrows_bits(own[k], least[k], (old borrows)[k], group)
  }

  for k in 0..group_size {
    borrows[k] = (~own[k] & least[k]) | ((~own[k] | least[k]) & borrows[k])
  }
}

pub inline fn Counts.read_from(edit self, counter: Counter) {
  claim every group: Group, k: Lane { @at(group, k) == counter.at(group, k) }

  @level_count = counter.level_count
  for level in 0..@level_count {
    invariant every done in 0..level, group: Group, k: Lane {
      byte_at(@levels[done], group, k) == level_at(counter.levels[done], group, k)
    }

    transpose(edit @levels[level], counter.levels[level])
  }
}

pub inline fn Counts.row(self, group: Group) -> Row {
  claim every k: Lane { result[k] == @at(group, k) }

  var row: Row = [0; group_size]
  shift = 8 * (group / 8)
  for k in 0..group_size { row[k] = (@levels[0][group % 8][k] >> shift) & 255 }
  for level in 1..@level_count {
    invariant every k: Lane { row[k] == bytes_at(@levels, level, group, k) }

    for k in 0..group_size {
      row[k] |= ((@levels[level][group % 8][k] >> shift) & 255) << (8 * level)
    }
  }

  row
}

// In each byte, bit j of the ith vector trades places with bit i of the jth.
inline fn transpose(edit to: Level, from: Level) {
  claim every group: Group, k: Lane {
    byte_at(to, group, k) == level_at(from, group, k)
      and level_at(to, group, k) == byte_at(from, group, k)
  }

  var bits: Level = [[0; group_size]; 8]
  store(edit bits, from)
  trade_bits(edit bits, 1, 0x5555_5555)
  spec once = bits
  trade_bits(edit bits, 2, 0x3333_3333)
  spec twice = bits
  trade_bits(edit bits, 4, 0x0f0f_0f0f)
  store(edit to, bits)
  prove every i in 0..8, group: Group, k: Lane {
    bit_at(to[i], group, k) == bit_at(from[group % 8], group / 8 * 8 + i, k)
  } by {
    three_trades(from, once, twice, to, i, group, k)
  }

  proof transposes(from, to)
}

inline fn trade_bits(edit bits: Level, distance: Group, low_bits: u32) {
  proved require is_mask_for(distance, low_bits)
  claim has_traded(old bits, bits, distance, low_bits)

  for pair in 0..4 {
    i = pair / distance * 2 * distance + pair % distance
    proof pairs_up(pair, distance, i)
    for k in 0..group_size {
      invariant every j in 0..8, lane: Lane {
        bits[j][lane]
          == if pair_of(j, distance) < pair or (pair_of(j, distance) == pair and lane < k) {
            traded_at(old bits, j, lane, distance, low_bits)
          } else {
            (old bits)[j][lane]
          }
      }

      (a, b) = (bits[i][k], bits[i + distance][k])
      bits[i][k] = (a & low_bits) | ((b <<% distance) & ~low_bits)
      bits[i + distance][k] = ((a >> distance) & low_bits) | (b & ~low_bits)
    }
  }
}

pub inline fn set_lane(edit column: Column, lane: Size) {
  require lane < lane_count
  claim every group: Group, k: Lane {
    bit_at(column, group, k)
      == if group * group_size + k == lane { 1 } else { bit_at(old column, group, k) }
  }

  column[lane % group_size] |= u32(1) << (lane / group_size)
}

pub inline fn has_lane(column: Column, group: Group, k: Lane) -> Bool {
  claim result == (bit_at(column, group, k) == 1)

  (column[k] >> group) & 1 != 0
}

// Returns a bit for each group that has one of the column's lanes.
pub inline fn groups_of(column: Column) -> u32 {
  claim every group: Group, k: Lane {
    if bit_at(column, group, k) == 1 { (result >> group) & 1 == 1 }
  }

  var groups: u32 = 0
  for k in 0..group_size { groups |= column[k] }
  groups
}

pub inline fn lanes_where(is_wanted: fn(Group, Int) -> Bool) -> Column {
  var column = no_lanes
  for group in 0..group_count {
    for k in 0..group_size {
      column[k] |= if is_wanted(group, k) { u32(1) << group } else { 0 }
    }
  }

  column
}

pub inline fn without(lanes: Column, others: Column) -> Column {
  var left: Column = [0; group_size]
  for k in 0..group_size { left[k] = lanes[k] & ~others[k] }
  left
}
