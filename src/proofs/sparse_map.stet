// What a map's steps mean, and why counting at its listed positions is counting die by die.
part of sparse_map

spec fn decoded(steps: [u8], position: Int) -> [Int] {
  step = steps.first() else return []
  rest = decoded(steps[1..], position + step)
  if step == long_step { rest } else { [position + step] + rest }
}

spec fn listed_count(positions: [Int], dies: [Die], kind: Die) -> Int {
  positions.count(at => 0 <= at < dies.size and dies[at] == kind)
}

// Going through a list that repeats nothing is as good as going through every position.
pub proof fn count_by_list(positions: [Int], size: Int, test: fn(Int) -> Bool) {
  require positions.all_distinct(at => at), every at in positions { 0 <= at < size }
  claim positions.count(test) == range_list(0, size).count(at => positions.has(at) and test(at))
  decreases positions.size

  if positions.last() is some(last) {
    others = positions[..positions.size - 1]
    count_by_list(others, size, test)
    count_differs_at(
      range_list(0, size),
      last,
      at => positions.has(at) and test(at),
      at => others.has(at) and test(at),
    )
  }
}

proof fn counts_by_lists(map: SparseMap, outline: [Bool], pattern: [Die], kind: Die) {
  require map.is_sound(outline), pattern.size == outline.size
  claim listed_count(map.failure_list(), pattern, kind)
    == pair_count(pattern, map.plain(outline), kind, :failed)
  claim range_list(0, pattern.size).count(at => outline[at] and pattern[at] == kind)
      - listed_count(map.hole_list(), pattern, kind)
    == pair_count(pattern, map.plain(outline), kind, :failed)
      + pair_count(pattern, map.plain(outline), kind, :passed)

  count_by_list(
    map.failure_list(),
    pattern.size,
    at => 0 <= at < pattern.size and pattern[at] == kind,
  )
  count_by_list(map.hole_list(), pattern.size, at => 0 <= at < pattern.size and pattern[at] == kind)
}
