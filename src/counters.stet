// Counts in 512 lanes at once, with one bit of a vector for each lane.
//
// A *column* has a bit for each lane, and a counter adds up columns. It keeps the lowest bit of
// every lane's count in one vector, the next bit in another, and so on, so that adding a column
// takes about two instructions. Where the counts are needed as numbers, they come in *groups* of 16
// lanes. Lane k of group g is bit g of a column's kth word.

pub const group_size = 16
pub const group_count = 32
pub const lane_count = group_size * group_count

pub type Group = Int where 0 <= it < group_count
pub type Lane = Int where 0 <= it < group_size  // A lane of one group.
pub type Column = [u32; group_size]
pub type Row = [u32; group_size]  // A number for each lane of one group.
pub type Rows = [Row; group_count]

pub const no_lanes: Column = [0; group_size]
pub const all_lanes: Column = [0xffff_ffff; group_size]

// Columns are added this many at a time, so a list of their indexes is padded to a multiple of it.
pub const stride = 16

// Sixteen lists of columns' indexes, side by side, so that a *row* has one item of each. They're
// checked once, here, and not in the hot loop.
pub data Indexes { items: List<u32>, last: u32 } where every index in items { index <= last }

pub fn Indexes.take_items(edit self) -> List<u32> { replace(edit @items, []) }

// A *level* is eight bits of each count. Those above `level_count` are stale.
type Level = [Column; 8]
type LevelCount = Int where 1 <= it <= 4

// The items in as many rows as one level can count.
const level_capacity = 15 * stride * group_size

pub type Counter { levels: [Level; 4] = [[no_lanes; 8]; 4], level_count: LevelCount = 1 }

// The counts as numbers. It has a counter's bits, in another order.
pub type Counts { levels: [Level; 4] = [[no_lanes; 8]; 4], level_count: LevelCount = 1 }

pub fn Counter.new() -> Counter { Counter {} }
pub fn Counts.new() -> Counts { Counts {} }

inline fn levels_for(max_count: u32) -> LevelCount { max(max_count.bit_width().ceil_div(8), 1) }

// Starts at these numbers, none of which is above `max_count`.
pub inline fn Counter.set(edit self, numbers: Rows, max_count: u32) {
  @level_count = levels_for(max_count)
  for level in 0..@level_count {
    var bytes: Level = [[0; group_size]; 8]
    for group in 0..group_count {
      for k in 0..group_size {
        bytes[group % 8][k] |= ((numbers[group][k] >> (8 * level)) & 255) << (8 * (group / 8))
      }
    }

    transpose(edit @levels[level], bytes)
  }
}

// Starts again from the columns that the kth of the lists names in a range of rows. No lane's count
// will be above `max_count`.
pub inline fn Counter.count(
  edit self,
  columns: [Column],
  lists: Indexes,
  k: Lane,
  start: Size,
  end: Size,
  max_count: u32,
) {
  require lists.last < columns.size

  items = lists.items[start * group_size..end * group_size]
  var bits: Level = [[0; group_size]; 8]
  count_few(edit bits, columns, items.first_items(level_capacity), k)
  store(edit @levels[0], bits)
  @level_count = levels_for(max_count)
  for level in 1..@level_count { store(edit @levels[level], [[0; group_size]; 8]) }

  for at in level_capacity..items.size by level_capacity {
    var more: Level = [[0; group_size]; 8], carry: Column = [0; group_size]
    count_few(edit more, columns, items[at..].first_items(level_capacity), k)
    for bit in 0..8 { carry = add_two(edit @levels[0][bit], more[bit], carry) }
    for level in 1..@level_count {
      for bit in 0..8 {
        carry = add_two(edit @levels[level][bit], [0; group_size], carry)
      }
    }
  }
}

// The hot loop, which is Harley and Seal's tree of carry-save adders.
inline fn count_few(edit bits: Level, columns: [Column], items: [u32], k: Lane) {
  require items.size <= level_capacity
  require every index in items { index < columns.size }

  for step in 0..items.size / (stride * group_size) {
    var fours: [Column; 4] = [[0; group_size]; 4]
    for i in 0..4 {
      at = (step * stride + 4 * i) * group_size + k
      twos = add_two(edit bits[0], columns[items[at]], columns[items[at + 16]])
      more_twos = add_two(edit bits[0], columns[items[at + 32]], columns[items[at + 48]])
      fours[i] = add_two(edit bits[1], twos, more_twos)
    }

    eights = add_two(edit bits[2], fours[0], fours[1])
    more_eights = add_two(edit bits[2], fours[2], fours[3])
    var carry = add_two(edit bits[3], eights, more_eights)
    for bit in 4..8 { carry = add_two(edit bits[bit], [0; group_size], carry) }
  }
}

// An assignment would keep `from` in memory, where this leaves it in registers.
inline fn store(edit to: Level, from: Level) {
  for bit in 0..8 {
    for k in 0..group_size { to[bit][k] = from[bit][k] }
  }
}

// Adds two bits to each lane's bit of `sum`, and returns the carries.
inline fn add_two(edit sum: Column, a: Column, b: Column) -> Column {
  var carry: Column = [0; group_size]
  for k in 0..group_size {
    carry[k] = (sum[k] & a[k]) | ((sum[k] ^ a[k]) & b[k])
    sum[k] ^= a[k] ^ b[k]
  }

  carry
}

// Returns the lanes whose count is below the other's. Both were given the same `max_count`.
pub inline fn Counter.below(self, other: Counter) -> Column {
  require @level_count == other.level_count

  var is_below = no_lanes
  for level in 0..@level_count {
    for bit in 0..8 {
      (own, least) = (@levels[level][bit], other.levels[level][bit])
      for k in 0..group_size {
        is_below[k] = (~own[k] & least[k]) | ((~own[k] | least[k]) & is_below[k])
      }
    }
  }

  is_below
}

pub inline fn Counts.read_from(edit self, counter: Counter) {
  @level_count = counter.level_count
  for level in 0..@level_count { transpose(edit @levels[level], counter.levels[level]) }
}

pub inline fn Counts.row(self, group: Group) -> Row {
  var row: Row = [0; group_size]
  shift = 8 * (group / 8)
  for k in 0..group_size { row[k] = (@levels[0][group % 8][k] >> shift) & 255 }
  for level in 1..@level_count {
    for k in 0..group_size {
      row[k] |= ((@levels[level][group % 8][k] >> shift) & 255) << (8 * level)
    }
  }

  row
}

// In each byte, bit j of the ith vector trades places with bit i of the jth.
inline fn transpose(edit to: Level, from: Level) {
  var bits: Level = [[0; group_size]; 8]
  store(edit bits, from)
  trade_bits(edit bits, 1, 0x5555_5555)
  trade_bits(edit bits, 2, 0x3333_3333)
  trade_bits(edit bits, 4, 0x0f0f_0f0f)
  store(edit to, bits)
}

inline fn trade_bits(edit bits: Level, distance: Int, low_bits: u32) {
  for pair in 0..4 {
    i = pair / distance * 2 * distance + pair % distance
    for k in 0..group_size {
      (a, b) = (bits[i][k], bits[i + distance][k])
      bits[i][k] = (a & low_bits) | ((b <<% distance) & ~low_bits)
      bits[i + distance][k] = ((a >> distance) & low_bits) | (b & ~low_bits)
    }
  }
}

pub inline fn set_lane(edit column: Column, lane: Size) {
  require lane < lane_count

  column[lane % group_size] |= u32(1) << (lane / group_size)
}

pub inline fn has_lane(column: Column, group: Group, k: Int) -> Bool {
  (column[k] >> group) & 1 != 0
}

// Returns a bit for each group that has one of the column's lanes.
pub inline fn groups_of(column: Column) -> u32 {
  var groups: u32 = 0
  for k in 0..group_size { groups |= column[k] }
  groups
}

pub inline fn lanes_where(is_wanted: fn(Group, Int) -> Bool) -> Column {
  var column = no_lanes
  for group in 0..group_count {
    for k in 0..group_size {
      column[k] |= if is_wanted(group, k) { u32(1) << group } else { 0 }
    }
  }

  column
}

pub inline fn without(lanes: Column, others: Column) -> Column {
  var left: Column = [0; group_size]
  for k in 0..group_size { left[k] = lanes[k] & ~others[k] }
  left
}
