// The wafers that could start a family, with the most typical first.
//
// They're sorted by their estimates. An exact typicality costs two searches, so it's only worked
// out where the estimates leave in doubt which wafer starts the next family.
import ./all_pairs { estimate_typicality }
import ./batch { Batch }
import ./candidate { Quorum }
import ./matching { Matcher }
import ./scores { tolerance }
import ./typicality { exact_typicality }

data Seed { wafer: u32, is_exact: Bool, typicality: F64 }

// The list is kept backward, so that its last item is the next seed.
pub type Seeds { waiting: List<Seed> }

// A turn isn't exact, so a wafer that matches too few others may just start a family, once it's the
// one that's turned. But finding out costs a search, and in a batch of retests, every wafer matches
// one other. So such wafers are only tried if there are at most this many.
const max_long_shots = 32

// Leaves out the wafers that match no other, or too few.
pub fn Seeds.new(batch: Batch, matcher: Matcher, quorum: Quorum) -> Seeds {
  estimates = estimate_typicality(batch, matcher)
  long_shot_count = estimates.count(estimate => 0 < estimate.match_count < quorum - 1)
  fewest_matches = if long_shot_count <= max_long_shots { 1 } else { quorum - 1 }
  var waiting = List<Seed>()
  for wafer, estimate in reverse estimates {
    if estimate.match_count >= fewest_matches {
      waiting.push(Seed { wafer: u32(wafer), is_exact: false, typicality: estimate.typicality })
    }
  }

  // Positive floats sort as their bits do.
  waiting.sort_by_int(seed => Int(seed.typicality.bits()))
  Seeds { waiting }
}

pub fn Seeds.first(self) -> Size? { @waiting.last()?.wafer }

pub fn Seeds.drop_first(edit self) { _ = @waiting.pop() }

pub fn Seeds.drop_placed(edit self, is_placed: [Bool]) {
  @waiting.retain(seed => not is_placed[seed.wafer])
}

// Returns true if the first seed is sure to be the most typical, or as good as that. Otherwise it
// sorts the leading seeds exactly, which may put another one first.
pub fn Seeds.confirm_first(edit self, batch: Batch, matcher: Matcher) -> Bool {
  first = @waiting.last() else return true
  (typicality, map) = (first.typicality, batch.wafers[first.wafer].map)
  edit rivals = @waiting[@start_within(3.0 * tolerance, typicality)..]

  // Equal maps start the same family, and there may be thousands of them.
  if rivals.all(seed => seed.is_exact) or rivals.all(seed => batch.wafers[seed.wafer].map == map) {
    return true
  }

  rivals.parallel_each((_, edit seed) => {
    if not seed.is_exact {
      seed.typicality = exact_typicality(batch, matcher, seed.wafer)
    }

    seed.is_exact = true
  })

  // No rival has moved by more than the tolerance, so those further down stay where they are.
  moved = @start_within(6.0 * tolerance, typicality)
  @waiting[moved..].sort_by(seed => (seed.typicality, -Int(seed.wafer)))
  false
}

// Returns where the seeds begin that fall short of `typicality` by no more than a part of it.
fn Seeds.start_within(self, part: F64, typicality: F64) -> Size {
  @waiting.partition_point(seed => seed.typicality < (1.0 - part) * typicality)
}
