import random
import ./helpers { batch_of }
import ./matching { Matcher }
import ./wafer { Die, Grid }

test "each wafer has one place, and the wafers of a scar are together" {
  var rng = random.new(1)
  maps = List.filled_by(2 * lane_count + 100, wafer => {
    List.filled_by(200, at => {
      is_scarred = wafer % 4 > 0 and at / 30 == wafer % 4 - 1
      if is_scarred or rng.chance(0.01) { Die.failed } else { Die.passed }
    })
  })

  matcher = Matcher(batch_of(Grid { width: 200, height: 1 }, maps), each(1, 2), 0.5)
  order = matcher.order
  expect matcher.clean_count == maps.size / 4
  expect order.sorted() == List.filled_by(maps.size, wafer => u32(wafer))
  expect order.chunks_by(wafer => wafer % 4).size == 4
}
