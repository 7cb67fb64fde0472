// How much two sets overlap, beyond what their sizes predict. The sets are the failed dies of two
// wafers, or else the wafers of a family and those that visited a machine.
import ./wafer { Die }

// Of `total` items, `first` are in one set, `second` are in the other, and `shared` are in both.
pub data Overlap { total: Size, first: Size, second: Size, shared: Size }

// The plain, die-by-die counts of two maps. An untested position is in none of them.
pub spec fn Overlap.counts(self, a: [Die], b: [Die]) -> Bool {
  a.size == b.size
    and @shared == pair_count(a, b, :failed, :failed)
    and @first == @shared + pair_count(a, b, :failed, :passed)
    and @second == @shared + pair_count(a, b, :passed, :failed)
    and @total == @first + @second - @shared + pair_count(a, b, :passed, :passed)
}

// How many positions have one kind of die on the first map, and the other on the second.
pub spec fn pair_count(a: [Die], b: [Die], on_a: Die, on_b: Die) -> Int {
  range_list(0, min(a.size, b.size)).count(at => a[at] == on_a and b[at] == on_b)
}

// Each die of one map is one of the three kinds, and lies opposite one of them.
pub proof fn pairs_add_up(a: [Die], b: [Die]) {
  require a.size == b.size
  claim every kind: Die {
    a.count(die => die == kind)
        == pair_count(a, b, kind, :failed)
          + pair_count(a, b, kind, :passed)
          + pair_count(a, b, kind, :untested)
      and b.count(die => die == kind)
        == pair_count(a, b, :failed, kind)
          + pair_count(a, b, :passed, kind)
          + pair_count(a, b, :untested, kind)
  }

  claim a.size
    == a.count(die => die == :failed)
      + a.count(die => die == :passed)
      + a.count(die => die == :untested)
}

pub fn Overlap.swapped(self) -> Overlap { Overlap { ..self, first: @second, second: @first } }

// The number of items that unrelated sets of these sizes share, on average.
pub fn Overlap.expected(self) -> F64 {
  require @total > 0

  F64(@first) * F64(@second) / F64(@total)
}

pub fn Overlap.is_above_expected(self) -> Bool { i128(@shared) * @total > i128(@first) * @second }

// The correlation of the sets (the phi coefficient): 1 if they're equal, and 0 if they share just
// what's expected. An empty or a full set always shares just that.
pub fn Overlap.score(self) -> F64 {
  (total, first, second) = (F64(@total), F64(@first), F64(@second))
  spread = (first * (total - first)) * (second * (total - second))
  if spread == 0.0 { 0.0 } else { (F64(@shared) * total - first * second) / spread.sqrt() }
}

// Fisher's exact test, one-sided. It works in logarithms, since a clear match has a chance that's
// far too small for a float.
pub type ExactTest { ln_factorials: List<F64> }

pub fn ExactTest.new(max_total: Size) -> ExactTest {
  ExactTest { ln_factorials: List.filled_by(max_total + 1, n => F64(n + 1).ln_gamma()) }
}

// The logarithm of the chance that unrelated sets of these sizes share at least this much.
pub fn ExactTest.ln_chance(self, overlap: Overlap) -> F64 {
  require overlap.is_above_expected()

  Overlap { total, first, second, shared } = overlap
  ln_exactly = @ln_choose(first, shared)
    + @ln_choose(total - first, second - shared)
    - @ln_choose(total, second)

  // Each larger overlap is less likely than the last, so the sum soon stops changing.
  var sum = 1.0, term = 1.0
  for count in shared..min(first, second) {
    in_neither = total - first - second + count
    term *= F64(first - count) * F64(second - count) / (F64(count + 1) * F64(in_neither + 1))
    if term < F64.epsilon() { break }
    sum += term
  }

  ln_exactly + sum.ln()
}

// The same, for sets that may share no more than what's expected.
pub fn ExactTest.ln_any_chance(self, overlap: Overlap) -> F64 {
  if overlap.is_above_expected() { return @ln_chance(overlap) }

  Overlap { total, first, second, shared } = overlap
  if shared <= max(first + second - total, 0) { return 0.0 }

  // To share less, the second set has to have more of what's outside the first.
  outside = Overlap { total, first: total - first, second, shared: second - shared + 1 }
  (1.0 - @ln_chance(outside).exp()).ln()
}

// Logarithms of chances that are this close may differ only in how they were rounded.
pub const rounding = 1e-7

// What `ln_chance` may come to for a chance of at most `limit`. Small counts often give just that
// chance, and its logarithm may round either way.
pub fn ln_limit(limit: F64) -> F64 { limit.ln() + rounding }

pub fn ExactTest.ln_choose(self, n: Size, k: Size) -> F64 {
  @ln_factorials[n] - @ln_factorials[k] - @ln_factorials[n - k]
}
