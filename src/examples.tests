// Whole reports on small batches, as the owner gave them.
import ./helpers { dies_of }
import ./parser { Parser }
import ./report { Options, report }
import ./wafer { Die, Grid, Wafer }

const grid = Grid { width: 15, height: 15 }

const clean = dies_of("""
  -----.....-----
  ---.........---
  --...........--
  -.............-
  -.............-
  ...............
  ...............
  ...............
  ...............
  ...............
  -.............-
  -.............-
  --...........--
  ---.........---
  -----.....-----
  """)

// Each failure is given by its column and row.
fn with_failures(take dies: List<Die>, failures: [(Int, Int)]) -> List<Die> {
  for (column, row) in failures { dies[row * grid.width + column] = :failed }
  dies
}

const hooked =
  with_failures(clean, [(3, 3), (4, 3), (5, 3), (6, 3), (7, 3), (8, 3), (8, 4), (8, 5)])

// Each wafer is given by its machines and its map.
fn named(wafers: [(Text, List<Die>)], name: fn(Int) -> Text) -> List<Wafer> {
  List.filled_by(wafers.size, at => {
    (route, dies) = wafers[at]
    Wafer { name: name(at + 1), machines: route.words().map(word => copy word), dies }
  })
}

fn report_on(shape: Grid, wafers: [Wafer], options: Options) -> Text {
  var parser = Parser()
  for wafer in wafers { _ = parser.add_lines(wafer.to_text(shape)) }
  parser.end_file()
  report(parser.finish() else panic("there are wafers"), options)
}

test "a wafer's name may begin with #, and a machine's may have one inside" {
  wafers = List<(Text, List<Die>)>.filled(3, ("CLEAN#1 ETCH#2", hooked))
    + List<(Text, List<Die>)>.filled(5, ("CLEAN#1 ETCH#3", clean))
  expect report_on(grid, named(wafers, number => "#{number}"), Options { details: false }) == """
    8 wafers on a 15 x 15 grid.
    1 family, and 5 wafers in no family.
    Failure rate in the pictures:  . under 15%  :: 15%+  xx 35%+  ## 60%+

    Family 1: 3 wafers, mean score 1.00

                 . . . . .
             . . . . . . . . .
           . . . . . . . . . . .
         . .############ . . . . .
         . . . . . . .## . . . . .
       . . . . . . . .## . . . . . .
       . . . . . . . . . . . . . . .
       . . . . . . . . . . . . . . .
       . . . . . . . . . . . . . . .
       . . . . . . . . . . . . . . .
         . . . . . . . . . . . . .
         . . . . . . . . . . . . .
           . . . . . . . . . . .
             . . . . . . . . .
                 . . . . .

      Suspect  This family  Other wafers  Chance  Evidence
      ETCH#2      3/3 100%      0/5   0%  1.8e-2  weak

      Wafers: #1 #2 #3

    """
}
