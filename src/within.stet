// The chance that a machine would see so many members, if each lot's were drawn afresh from it.
//
// Adding up the lots' counts directly would lose a tiny chance, since floats stop at about 1e-308.
// So each count's chance is first multiplied by e^(tilt * count), with a tilt that makes the total
// that was seen a typical one. The sum is taken there, and the tilt is undone in logarithms.
import ./overlap { ExactTest }

// Of a lot's `size` wafers, how many are in the family, and how many a machine saw.
pub data Draw { size: Size, member_count: Size, seen_count: Size }

// A tilted chance below this is dropped. The total that was seen has a tilted chance near the
// highest, so that changes an answer by less than rounding does.
const negligible = 1e-24

// Enough to make every lot's highest count all but certain, in any batch that fits in memory.
const max_tilt = 128.0

// The logarithm of the chance that the machine would see at least `shared` members in all.
pub fn ln_chance_within(draws: [Draw], shared: Size, exact_test: ExactTest) -> F64 {
  require shared <= draws.sum(draw => draw.most())

  // Only the members that the machine could have missed are left to luck.
  wanted = shared - draws.sum(draw => draw.fewest())
  if wanted <= 0 { return 0.0 }

  var lot_counts = Map<Draw, Int>()
  for draw in draws {
    if draw.fewest() < draw.most() { lot_counts.increment(draw) }
  }

  kinds = lot_counts.map((draw, lot_count) => Kind(draw, lot_count, exact_test))
  tilt = find_tilt(kinds, F64(wanted))
  var total = Distribution { lowest: 0, chances: [1.0] }, ln_scale = 0.0
  for kind in kinds {
    (one_lot, ln_divisor) = kind.tilted(tilt)
    ln_scale += F64(kind.lot_count) * ln_divisor
    for _ in 0..kind.lot_count { total = total.plus(one_lot) }
  }

  var tail = 0.0
  for at, chance in total.chances {
    excess = total.lowest + at - wanted
    if excess >= 0 { tail += chance * (-tilt * F64(excess)).exp() }
  }

  ln_scale - tilt * F64(wanted) + tail.ln()
}

fn Draw.fewest(self) -> Size { max(@member_count + @seen_count - @size, 0) }
fn Draw.most(self) -> Size { min(@member_count, @seen_count) }

// Lots with the same draw. `ln_chances` is for each count of members seen, from the fewest up.
data Kind { ln_chances: List<F64>, lot_count: Int }

fn Kind.new(draw: Draw, lot_count: Int, exact_test: ExactTest) -> Kind {
  Draw { size, member_count, seen_count } = draw
  ln_chances = List.filled_by(draw.most() - draw.fewest() + 1, extra => {
    shared = draw.fewest() + extra
    exact_test.ln_choose(member_count, shared)
      + exact_test.ln_choose(size - member_count, seen_count - shared)
      - exact_test.ln_choose(size, seen_count)
  })

  Kind { ln_chances, lot_count }
}

// Returns one lot's tilted chances, and the logarithm of the divisor that makes them add up to 1.
fn Kind.tilted(self, tilt: F64) -> (Distribution, F64) {
  logs = List.filled_by(@ln_chances.size, count => @ln_chances[count] + tilt * F64(count))
  highest = logs.max() else panic("some count is possible")
  weights = logs.map(log => (log - highest).exp())
  sum = weights.sum()
  (Distribution(0, weights.map(weight => weight / sum)), highest + sum.ln())
}

// Returns a tilt that brings the mean total within a half of `wanted`, or 0 if it needs no raising.
fn find_tilt(kinds: [Kind], wanted: F64) -> F64 {
  var low = 0.0, high = max_tilt, tilt = 0.0
  loop {
    mean = kinds.sum(kind => F64(kind.lot_count) * kind.tilted(tilt).0.mean())
    if mean < wanted - 0.5 {
      low = tilt
    } else if mean > wanted + 0.5 and tilt > 0.0 {
      high = tilt
    } else {
      return tilt
    }

    tilt = (low + high) / 2.0
  }
}

// The chance of each count, from `lowest` up.
data Distribution { lowest: Size, chances: List<F64> }

// Leaves out the negligible counts at both ends.
fn Distribution.new(lowest: Size, take chances: List<F64>) -> Distribution {
  first = chances.find_where(chance => chance > negligible) else panic("the chances add up to 1")
  last = chances.find_last_where(chance => chance > negligible) else panic("there's a first")
  chances.truncate(last + 1)
  chances.remove_range(0, first)
  Distribution { lowest: lowest + first, chances }
}

fn Distribution.mean(self) -> F64 {
  var mean = 0.0
  for at, chance in @chances { mean += chance * F64(@lowest + at) }
  mean
}

// The distribution of the sum of two unrelated counts.
fn Distribution.plus(self, other: Distribution) -> Distribution {
  var chances = List.filled(@chances.size + other.chances.size - 1, 0.0)
  for shift, factor in other.chances {
    for at, edit chance in chances[shift..shift + @chances.size] { chance += factor * @chances[at] }
  }

  Distribution(@lowest + other.lowest, chances)
}
