// What a map's steps mean, and why counting at its listed positions is counting die by die.
part of sparse_map

spec fn decoded(steps: [u8], position: Int) -> [Int] {
  step = steps.first() else return []
  rest = decoded(steps[1..], position + step)
  if step == long_step { rest } else { [position + step] + rest }
}

spec fn leads_to(steps: [u8], positions: [u32]) -> Bool {
  decoded(steps, 0) == positions.map(position => Int(position))
}

proof fn adds_a_step(steps: [u8], step: u8, position: Int) {
  claim decoded(steps + [step], position)
    == if step == long_step {
      decoded(steps, position)
    } else {
      decoded(steps, position) + [position + steps.sum() + step]
    }

  decreases steps.size

  if steps.size > 0 { adds_a_step(steps[1..], step, position + steps[0]) }
}

// The steps from `from` on are long ones, but perhaps for the last.
proof fn adds_a_position(steps: [u8], from: Int) {
  require 0 <= from < steps.size, every at in from..steps.size - 1 { steps[at] == long_step }
  claim steps.sum()
    == steps[..from].sum() + long_step * (steps.size - 1 - from) + steps[steps.size - 1]
  claim decoded(steps, 0)
    == if steps[steps.size - 1] == long_step {
      decoded(steps[..from], 0)
    } else {
      decoded(steps[..from], 0) + [steps.sum()]
    }

  decreases steps.size

  last = steps.size - 1
  adds_a_step(steps[..last], steps[last], 0)
  if from < last { adds_a_position(steps[..last], from) }
}

spec fn are_distances(steps: [u8], positions: [u32]) -> Bool {
  steps.size == positions.size and every at, step in steps {
    step != long_step
      and step == Int(positions[at]) - (if at == 0 { 0 } else { Int(positions[at - 1]) })
  }
}

proof fn short_steps_decode(steps: [u8], positions: [u32]) {
  require are_distances(steps, positions)
  claim leads_to(steps, positions) and steps.sum() == (positions.last() else 0)
  decreases steps.size

  if steps.size > 0 {
    last = steps.size - 1
    short_steps_decode(steps[..last], positions[..last])
    adds_a_position(steps, last)
  }
}

spec fn listed_count(positions: [Int], dies: [Die], kind: Die) -> Int {
  positions.count(at => 0 <= at < dies.size and dies[at] == kind)
}

// Going through a list that repeats nothing is as good as going through every position.
pub proof fn count_by_list(positions: [Int], size: Int, test: fn(Int) -> Bool) {
  require positions.all_distinct(at => at), every at in positions { 0 <= at < size }
  claim positions.count(test) == range_list(0, size).count(at => positions.has(at) and test(at))
  decreases positions.size

  if positions.last() is some(last) {
    others = positions[..positions.size - 1]
    count_by_list(others, size, test)
    count_differs_at(
      range_list(0, size),
      last,
      at => positions.has(at) and test(at),
      at => others.has(at) and test(at),
    )
  }
}

proof fn counts_by_lists(map: SparseMap, outline: [Bool], pattern: [Die], kind: Die) {
  require map.is_sound(outline), pattern.size == outline.size
  claim listed_count(map.failure_list(), pattern, kind)
    == pair_count(pattern, map.plain(outline), kind, :failed)
  claim range_list(0, pattern.size).count(at => outline[at] and pattern[at] == kind)
      - listed_count(map.hole_list(), pattern, kind)
    == pair_count(pattern, map.plain(outline), kind, :failed)
      + pair_count(pattern, map.plain(outline), kind, :passed)

  count_by_list(
    map.failure_list(),
    pattern.size,
    at => 0 <= at < pattern.size and pattern[at] == kind,
  )
  count_by_list(map.hole_list(), pattern.size, at => 0 <= at < pattern.size and pattern[at] == kind)
}
