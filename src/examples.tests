// Whole reports on small batches, as the owner gave them.
import ./helpers { Margins, dies_of }
import ./parser { Parser }
import ./report { Options, report }
import ./wafer { Die, Grid, Wafer }

const grid = Grid { width: 15, height: 15 }

const clean = dies_of("""
  -----.....-----
  ---.........---
  --...........--
  -.............-
  -.............-
  ...............
  ...............
  ...............
  ...............
  ...............
  -.............-
  -.............-
  --...........--
  ---.........---
  -----.....-----
  """)

// Each failure is given by its column and row.
fn with_failures(take dies: List<Die>, failures: [(Int, Int)]) -> List<Die> {
  for (column, row) in failures { dies[row * grid.width + column] = :failed }
  dies
}

const hooked =
  with_failures(clean, [(3, 3), (4, 3), (5, 3), (6, 3), (7, 3), (8, 3), (8, 4), (8, 5)])

fn quarter_turned(take dies: List<Die>, count: Size) -> List<Die> {
  for _ in 0..count {
    dies = List.filled_by(grid.size(), at => dies[(14 - at % 15) * 15 + at / 15])
  }

  dies
}

// Each wafer is given by its machines and its map.
fn named(wafers: [(Text, List<Die>)], prefix: Str = "W", digits: Size = 2) -> List<Wafer> {
  List.filled_by(wafers.size, at => {
    (route, dies) = wafers[at]
    name = "{prefix}{(at + 1).zero_pad(digits)}"
    Wafer { name, machines: route.words().map(word => copy word), dies }
  })
}

fn report_on(shape: Grid, wafers: [Wafer], options: Options) -> Text {
  var parser = Parser()
  for wafer in wafers { _ = parser.add_lines(wafer.to_text(shape)) }
  parser.end_file()
  report(parser.finish() else panic("there are wafers"), options)
}

test "a wafer's name may begin with #, and a machine's may have one inside" {
  wafers = List<(Text, List<Die>)>.filled(3, ("CLEAN#1 ETCH#2", hooked))
    + List<(Text, List<Die>)>.filled(5, ("CLEAN#1 ETCH#3", clean))
  expect report_on(grid, named(wafers, "#", digits: 1), Options { details: false }) == """
    8 wafers on a 15 x 15 grid.
    1 family, and 5 wafers in no family.
    Failure rate in the pictures:  . under 15%  :: 15%+  xx 35%+  ## 60%+

    Family 1: 3 wafers, mean score 1.00

                 . . . . .
             . . . . . . . . .
           . . . . . . . . . . .
         . .############ . . . . .
         . . . . . . .## . . . . .
       . . . . . . . .## . . . . . .
       . . . . . . . . . . . . . . .
       . . . . . . . . . . . . . . .
       . . . . . . . . . . . . . . .
       . . . . . . . . . . . . . . .
         . . . . . . . . . . . . .
         . . . . . . . . . . . . .
           . . . . . . . . . . .
             . . . . . . . . .
                 . . . . .

      Suspect  This family  Other wafers  Chance  Evidence
      ETCH#2      3/3 100%      0/5   0%  1.8e-2  weak

      Wafers: #1 #2 #3

    """
}

test "blank margins don't keep a turned scratch from being found" {
  margins = Margins { top: 3, left: 1 }
  var wafers = named(List.filled_by(10, at => {
    if at < 4 {
      ("CLEAN-1 ROBOT-4", quarter_turned(hooked, at))
    } else {
      ("CLEAN-1 ROBOT-1", clean)
    }
  }))

  for edit wafer in wafers { wafer.dies = margins.surround(grid, wafer.dies) }
  expect report_on(margins.widen(grid), wafers, Options { rotations: 4, details: true }) == """
    10 wafers on a 16 x 18 grid, compared in 4 rotations.
    1 family, and 6 wafers in no family.
    Failure rate in the pictures:  . under 15%  :: 15%+  xx 35%+  ## 60%+

    Family 1: 4 wafers, mean score 1.00




                   . . . . .
               . . . . . . . . .
             . . . . . . . . . . .
           . .############ . . . . .
           . . . . . . .## . . . . .
         . . . . . . . .## . . . . . .
         . . . . . . . . . . . . . . .
         . . . . . . . . . . . . . . .
         . . . . . . . . . . . . . . .
         . . . . . . . . . . . . . . .
           . . . . . . . . . . . . .
           . . . . . . . . . . . . .
             . . . . . . . . . . .
               . . . . . . . . .
                   . . . . .

      Suspect  This family  Other wafers  Chance  Evidence
      ROBOT-4     4/4 100%      0/6   0%  4.8e-3  strong

      Wafer  Compared  Failed  Shared  Expected  Score  Angle
      W01         177       8       8       0.4   1.00    0.0
      W02         177       8       8       0.4   1.00   90.0
      W03         177       8       8       0.4   1.00  180.0
      W04         177       8       8       0.4   1.00  270.0

    """
}
