import ./helpers { batch_of, dies_of }
import ./wafer { Grid }

// Each map and the pattern are one row.
fn division_of(pattern: Str, maps: [Str]) -> Division? {
  batch = batch_of(Grid { width: pattern.size, height: 1 }, maps.map(map => dies_of(map)))
  matcher = Matcher(batch, 1, 0.3)
  members = matcher.matches(dies_of(pattern)).sorted_by(found => found.wafer)
  expect members.size == maps.size
  divide(batch, matcher, dies_of(pattern), members, 3)
}

const left = "XXXXXXXXXXXX...................................."
const right = "....................................XXXXXXXXXXXX"
const both = "XXXXXXXXXXXX........................XXXXXXXXXXXX"

fn maps_with(left_count: Size, right_count: Size, both_count: Size) -> List<Str> {
  List.filled(left_count, left) + List.filled(right_count, right) + List.filled(both_count, both)
}

test "two scars are divided only if enough wafers have each by itself" {
  expect division_of(both, maps_with(3, 3, 20))?.leavers.sorted() == some([0, 1, 2])
  expect division_of(both, maps_with(1, 1, 2)) is not none
  expect division_of(both, maps_with(2, 2, 20)) is none
  expect division_of(both, maps_with(9, 0, 9)) is none
}

test "a scar that was taken out of the pattern doesn't come back" {
  (edge, set_aside) = ("X".repeat(40), "-".repeat(40))
  maps = maps_with(3, 3, 3).map(map => map + edge)
  division =
    division_of(both + set_aside, maps.map(map => map[..])) else panic("there are two scars")
  expect division.new_scar == dies_of(left + set_aside)
  expect division.kept_scar == dies_of(right + set_aside)
}

test "scars are compared within 45 degrees of each rotation" {
  angles = List.filled_by(360, degrees => Size(degrees))
  expect angles.filter(degrees => is_near_a_rotation(degrees, 1)) == angles[..46] + angles[315..]
  expect angles.filter(degrees => not is_near_a_rotation(degrees, 3))
    == angles[46..75] + angles[166..195] + angles[286..315]

  rotation_count = each(4, 5, 72, 3600)
  expect angles.all(degrees => is_near_a_rotation(degrees, rotation_count))
}
