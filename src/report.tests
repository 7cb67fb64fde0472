import ./helpers { batch_with, dies_of }
import ./wafer { Grid, Wafer }

const grid = Grid { width: 5, height: 5 }

fn wafer(name: Str, route: Str, map: Str) -> Wafer {
  Wafer { name, machines: route.words().map(word => copy word), dies: dies_of(map) }
}

// Three wafers have an edge ring. All nine were washed, and only those three saw the twins.
fn sample_wafers() -> List<Wafer> {
  var wafers: List<Wafer> = [
    wafer("A", "WASH ETCH STRIP OVEN", "-XXX- X...X X...X X...X -XXX-"),
    wafer("B", "WASH ETCH STRIP OVEN", "-XXX- X...X X.X.X X...X -XXX-"),
    wafer("C", "WASH STRIP OVEN ETCH", "-X-X- X...X X...X X...X -XXX-"),
    wafer("D", "WASH OVEN", "-...- .X... ..... ..... -...-"),
  ]
  for name in "E F G H I".words() {
    wafers.push(wafer(name, "WASH", "-...- ..... ..... ..... -...-"))
  }

  wafers
}

fn sample() -> Batch { batch_with(grid, sample_wafers()) }

test "a whole report" {
  // The chances are 1 and 4 of the 84 ways to choose three wafers.
  expect report(sample(), Options { details: false }) == """
    9 wafers on a 5 x 5 grid.
    1 family, and 6 wafers in no family.
    Failure rate in the pictures:  . under 15%  :: 15%+  xx 35%+  ## 60%+

    Family 1: 3 wafers, mean score 0.97

        ######
      ## . . .##
      ## .:: .##
      ## . . .##
        ######

      Suspect       This family  Other wafers  Chance  Evidence
      ETCH = STRIP     3/3 100%      0/6   0%  1.2e-2  strong
      OVEN             3/3 100%      1/6  17%  4.8e-2  weak

      Wafers: A B C

    """
}

test "--top cuts the list without parting the twins" {
  text = report(sample(), Options { top: 1, details: false })
  expect text.contains("ETCH = STRIP") and not text.contains("OVEN")
  expect text.contains("and 1 more, past --top 1")
}

test "--details gives each wafer's counts" {
  expect report(sample(), Options { details: true }).lines().last_items(4) == [
    "  Wafer  Compared  Failed  Shared  Expected  Score  Angle",
    "  A            21      12      12       6.9   1.00    0.0",
    "  B            21      13      12       7.4   0.91    0.0",
    "  C            20      11      11       6.0   1.00    0.0",
  ]
}

test "says so when a family has no suspect" {
  var wafers = sample_wafers()
  for edit one in wafers { one.machines = ["WASH"] }
  text = report(batch_with(grid, wafers), Options { details: false })
  expect text.contains("No machine is unusually common") and not text.contains("WASH")
}

test "says so when there's no family" {
  expect report(sample(), Options { min_size: each(4, Int.max_value()), details: false })
    == "9 wafers on a 5 x 5 grid.\n0 families, and 9 wafers in no family.\n"
}

test "a wafer with no tested die is named, and changes nothing else" {
  var wafers = sample_wafers()
  wafers.insert(0, wafer("SCRAP", "ETCH", "-".repeat(25)))
  text = report(batch_with(grid, wafers), Options { details: false })
  note = "Left out, with no tested die: SCRAP\n\n"
  expect text.contains(note)
  expect text.replace(note, "") == report(sample(), Options { details: false })
}

test "every wafer may be untested" {
  batch = batch_with(Grid { width: 1, height: 1 }, [wafer("A", "M", "-")])
  expect report(batch, Options { details: false }).contains("0 families")
}

expect scientific(0.0999.ln()) == "1.0e-1"
expect scientific(-2000.0) == "2.6e-869"
