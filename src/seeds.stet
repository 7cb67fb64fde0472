// The wafers that could start a family, with the most typical first.
//
// They're sorted by their estimates. An exact typicality costs two searches, so it's only worked
// out where the estimates leave in doubt which wafer starts the next family.
import ./all_pairs { estimate_typicality }
import ./batch { Batch }
import ./matching { Matcher }
import ./scores { tolerance }
import ./typicality { exact_typicality }

data Seed { wafer: u32, is_exact: Bool, typicality: F64 }

// The list is kept backward, so that its last item is the next seed.
pub type Seeds { waiting: List<Seed> }

// Leaves out the wafers that match no other.
pub fn Seeds.new(batch: Batch, matcher: Matcher) -> Seeds {
  // `confirm_first` relies on each estimate being within the tolerance.
  tested claim every wafer in 0..batch.wafers.size {
    is_close(result.estimate_for(wafer), exact_typicality(batch, matcher, wafer))
  }

  var waiting = List<Seed>()
  for wafer, typicality in reverse estimate_typicality(batch, matcher) {
    if typicality > 0.0 {
      waiting.push(Seed { wafer: u32(wafer), is_exact: false, typicality })
    }
  }

  // Positive floats sort as their bits do.
  waiting.sort_by_int(seed => Int(seed.typicality.bits()))
  Seeds { waiting }
}

spec fn Seeds.estimate_for(self, wafer: Int) -> F64 {
  @waiting.first_where(seed => seed.wafer == wafer)?.typicality else 0.0
}

spec fn is_close(estimate: F64, exact: F64) -> Bool {
  (estimate - exact).abs() <= tolerance * exact
}

pub fn Seeds.first(self) -> Size? { @waiting.last()?.wafer }

pub fn Seeds.drop_first(edit self) { _ = @waiting.pop() }

pub fn Seeds.drop_placed(edit self, is_placed: [Bool]) {
  @waiting.retain(seed => not is_placed[seed.wafer])
}

// Returns true if the first seed is sure to be the most typical, or as good as that. Otherwise it
// sorts the leading seeds exactly, which may put another one first.
pub fn Seeds.confirm_first(edit self, batch: Batch, matcher: Matcher) -> Bool {
  first = @waiting.last() else return true
  (typicality, map) = (first.typicality, batch.wafers[first.wafer].map)
  edit rivals = @waiting[@start_within(3.0 * tolerance, typicality)..]

  // Equal maps start the same family, and there may be thousands of them.
  if rivals.all(seed => seed.is_exact) or rivals.all(seed => batch.wafers[seed.wafer].map == map) {
    return true
  }

  rivals.parallel_each((_, edit seed) => {
    if not seed.is_exact {
      seed.typicality = exact_typicality(batch, matcher, seed.wafer)
    }

    seed.is_exact = true
  })

  // No rival has moved by more than the tolerance, so those further down stay where they are.
  moved = @start_within(6.0 * tolerance, typicality)
  @waiting[moved..].sort_by(seed => (seed.typicality, -Int(seed.wafer)))
  false
}

// Returns where the seeds begin that fall short of `typicality` by no more than a part of it.
fn Seeds.start_within(self, part: F64, typicality: F64) -> Size {
  @waiting.partition_point(seed => seed.typicality < (1.0 - part) * typicality)
}
