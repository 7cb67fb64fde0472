// The plain version of judging by lots. It follows the rules word for word, in whole numbers.
import big { Integer }
import ./helpers { choose }
import ./hit_lots { Cut }
import ./overlap { Overlap }
import ./wafer { Wafer }

// Each lot is given by its members and its size. Returns whether each is above the best cut.
pub fn plain_cut(lots: [(Int, Int)]) -> List<Bool> {
  (members, total) = (lots.sum(lot => lot.0), lots.sum(lot => lot.1))
  var cuts = lots.map(lowest => lots.map(lot => lot.0 * lowest.1 >= lowest.0 * lot.1))
  cuts.retain(is_upper => is_upper.has(false))
  cuts.sort_by(is_upper => is_upper.count(one => one))

  var best = lots.map(_ => false), best_square: (Int, Int)? = none
  for is_upper in cuts {
    var upper = 0, shared = 0
    for at, lot in lots {
      if is_upper[at] { (shared, upper) = (shared + lot.0, upper + lot.1) }
    }

    excess = shared * total - members * upper
    square = (excess * excess.abs(), members * (total - members) * upper * (total - upper))
    if best_square is some(rival) and square.0 * rival.1 <= rival.0 * square.1 { continue }
    (best, best_square) = (is_upper, square)
  }

  best
}

// It happens in so many ways, out of so many.
pub data Chance { ways: Integer, all_ways: Integer }

pub fn Chance.ln(self) -> F64 {
  (@ways.divide_to_float(@all_ways) else panic("there's some way")).ln()
}

// Each lot is given by its size, its members and the wafers seen. This counts the ways to place the
// members so that at least `shared` are seen. For one lot, it's Fisher's test.
pub fn plain_within(lots: [(Int, Int, Int)], shared: Int) -> Chance {
  zero = Integer.from_int(0)
  var ways_by_total: List<Integer> = [Integer.from_int(1)]
  for (size, members, seen) in lots {
    var next = List.filled(ways_by_total.size + min(members, seen), zero)
    for count in 0..=min(members, seen) {
      own_ways = choose(seen, count) * choose(size - seen, members - count)
      for total, ways in ways_by_total {
        next[total + count] = next[total + count].add(ways.mul_int(own_ways))
      }
    }

    ways_by_total = next
  }

  var chance = Chance { ways: zero, all_ways: zero }
  for total, ways in ways_by_total {
    chance.all_ways = chance.all_ways.add(ways)
    if total >= shared { chance.ways = chance.ways.add(ways) }
  }

  chance
}

pub data PlainCounts { wafers: Overlap, lots: Overlap, across: Chance, within: Chance? }

// For each wafer of each lot, whether it's a member and whether the machine saw it. The lots are in
// the order of their names, and a family lists indexes into `wafers`.
fn by_lot_of(wafers: [Wafer], family: [Size], machine: Text) -> List<List<(Bool, Bool)>> {
  var by_name = Map<Text, List<(Bool, Bool)>>()
  for at, wafer in wafers {
    name = wafer.lot else panic("every wafer has a lot")
    by_name.get_or_insert(name, []).push((family.has(at), wafer.machines.has(machine)))
  }

  by_name.keys().sorted().map(name => by_name[name])
}

// The names of the machines, with those that saw the same wafers together.
fn twins_of(wafers: [Wafer]) -> List<List<Text>> {
  var names = wafers.flat_map(wafer => wafer.machines).sorted()
  names.dedup()
  names.group_by(name => wafers.map(wafer => wafer.machines.has(name))).values()
}

fn tries_of(judged: [PlainCounts]) -> Int {
  judged.sum(counts => if counts.within is none { 1 } else { 2 })
}

// Returns whether each lot is hit, in the order of their names.
pub fn plain_hits_at(wafers: [Wafer], family: [Size], cut: Cut) -> List<Bool> {
  shares = by_lot_of(wafers, family, "").map(lot => (Int(lot.count(one => one.0)), Int(lot.size)))
  match cut {
    :best_split => plain_cut(shares)
    :any_member => shares.map(((members, _)) => members > 0)
  }
}

// The same, at the cut that the report uses.
pub fn plain_hits(wafers: [Wafer], family: [Size]) -> List<Bool> {
  cut = plain_hits_at(wafers, family, :best_split)
  with_member = plain_hits_at(wafers, family, :any_member)
  twins = twins_of(wafers)
  by_cut = twins.map(own => plain_counts(wafers, family, cut, own[0]))
  is_better = twins.any(own => {
    across = plain_counts(wafers, family, with_member, own[0]).across
    across.is_as_rare_as(20 * tries_of(by_cut))
      and by_cut.all(rival => across.is_below(rival.across))
  })

  if is_better { with_member } else { cut }
}

pub fn plain_counts(wafers: [Wafer], family: [Size], is_hit: [Bool], machine: Text) -> PlainCounts {
  lots = by_lot_of(wafers, family, machine)
  by_lot = overlap_of(List.filled_by(lots.size, at => {
    (is_hit[at], lots[at].any(one => one.1 and (one.0 or not is_hit[at])))
  }))

  by_wafer = overlap_of(lots.flatten())
  draws = lots.map(lot => (lot.size, lot.count(one => one.0), lot.count(one => one.1)))
  is_split = draws.any(((size, _, seen)) => 0 < seen < size)
  PlainCounts {
    wafers: by_wafer,
    lots: by_lot,
    across: plain_within([(by_lot.total, by_lot.first, by_lot.second)], by_lot.shared),
    within: if is_split { some(plain_within(draws, by_wafer.shared)) } else { none },
  }
}

fn overlap_of(items: [(Bool, Bool)]) -> Overlap {
  Overlap {
    total: items.size,
    first: items.count(item => item.0),
    second: items.count(item => item.1),
    shared: items.count(item => item.0 and item.1),
  }
}

fn Chance.is_below(self, other: Chance) -> Bool {
  @ways.mul(other.all_ways).compare(other.ways.mul(@all_ways)) < 0
}

pub fn Chance.is_as_rare_as(self, odds: Int) -> Bool { @ways.mul_int(odds).compare(@all_ways) <= 0 }

pub fn PlainCounts.chance(self) -> Chance {
  if @within is some(within) and within.is_below(@across) { within } else { @across }
}

// Returns each suspect's names and evidence, in order, as in "CMP-1 = SCRUB-1 weak".
pub fn plain_suspects(wafers: [Wafer], family: [Size]) -> List<Text> {
  is_hit = plain_hits(wafers, family)
  var judged =
    twins_of(wafers).map(own => (own.join(" = "), plain_counts(wafers, family, is_hit, own[0])))
  try_count = tries_of(judged.map(((_, counts)) => counts))

  judged.retain(((_, counts)) => counts.chance().is_as_rare_as(20))
  judged.sort_by(((_, counts)) => {
    (-counts.wafers.shared, counts.wafers.second - counts.wafers.shared)
  })

  judged.sort_with((a, b) => a.1.chance().is_below(b.1.chance()))
  judged.map(((row, counts)) => {
    "{row} {if counts.chance().is_as_rare_as(20 * try_count) { "strong" } else { "weak" }}"
  })
}
