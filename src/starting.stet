// Starts families, each from the most typical wafer that no earlier one has gathered.
import ./batch { Batch }
import ./candidate { Candidate, Quorum, stack }
import ./matching { Matcher }
import ./seeds { Seeds }

// Each new candidate has at least `quorum` wafers that no earlier one has, so that one scar isn't
// found over and over.
pub fn add_candidates(
  edit candidates: List<Candidate>,
  batch: Batch,
  matcher: Matcher,
  quorum: Quorum,
) {
  proved require every candidate in candidates { candidate.is_right(matcher) }
  claim every candidate in candidates { candidate.is_right(matcher) }
  claim (old candidates).is_prefix_of(candidates)

  var is_placed = List.filled(batch.wafers.size, false)
  for candidate in candidates {
    for found in candidate.matches { is_placed[found.wafer] = true }
  }

  var seeds = Seeds(batch, matcher, quorum)
  seeds.drop_placed(is_placed)
  while seeds.first() is some(seed) {
    rough = Candidate(matcher, batch.dies(seed))
    new_count = count_unplaced(rough, is_placed)

    // Its count could only fall if it came later, so its exact place doesn't matter.
    if new_count < quorum {
      seeds.drop_first()
      continue
    }

    if not seeds.confirm_first(batch, matcher) { continue }
    seeds.drop_first()

    // The stacked scar is cleaner than any one wafer, so it usually finds fainter members too.
    refined = Candidate(matcher, stack(batch, matcher.rotations, rough.matches).scar())
    best = if count_unplaced(refined, is_placed) >= new_count { refined } else { rough }

    for found in best.matches { is_placed[found.wafer] = true }
    seeds.drop_placed(is_placed)
    candidates.push(best)
  }
}

fn count_unplaced(candidate: Candidate, is_placed: [Bool]) -> Size {
  candidate.matches.count(found => not is_placed[found.wafer])
}
