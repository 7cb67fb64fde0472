// Thresholds on counts, in whole numbers so that nothing is rounded at the limit.

pub data Fraction { numerator: Size, denominator: Size } where denominator > 0

// The smallest count that's at least this much of the whole.
pub fn Fraction.of(self, whole: Size) -> Size { (whole * @numerator).ceil_div(@denominator) }

expect [0, 2, 3, 4].map(whole => Fraction { numerator: 2, denominator: 3 }.of(whole))
  == [0, 2, 2, 3]
