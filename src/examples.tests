// Reports on small batches. The whole ones are as the owner gave them.
import ./helpers { Margins, dies_of }
import ./parser { Parser }
import ./report { Options, report }
import ./wafer { Die, Grid, Wafer }

const grid = Grid { width: 15, height: 15 }

const clean = dies_of("""
  -----.....-----
  ---.........---
  --...........--
  -.............-
  -.............-
  ...............
  ...............
  ...............
  ...............
  ...............
  -.............-
  -.............-
  --...........--
  ---.........---
  -----.....-----
  """)

const ring = dies_of("""
  -----XXXXX-----
  ---XXXX.XXXX---
  --XX.......XX--
  -XX.........XX-
  -X...........X-
  XX...........XX
  XX...........XX
  X.............X
  XX...........XX
  XX...........XX
  -X...........X-
  -XX.........XX-
  --XX.......XX--
  ---XXXX.XXXX---
  -----XXXXX-----
  """)

// Each failure is given by its column and row.
fn with_failures(take dies: List<Die>, failures: [(Int, Int)]) -> List<Die> {
  for (column, row) in failures { dies[row * grid.width + column] = :failed }
  dies
}

const hooked =
  with_failures(clean, [(3, 3), (4, 3), (5, 3), (6, 3), (7, 3), (8, 3), (8, 4), (8, 5)])

const scratch: List<(Int, Int)> = [(9, 5), (7, 6), (8, 6), (6, 7), (5, 8)]
const scratched_ring = with_failures(ring, scratch)

fn quarter_turned(take dies: List<Die>, count: Size) -> List<Die> {
  for _ in 0..count {
    dies = List.filled_by(grid.size(), at => dies[(14 - at % 15) * 15 + at / 15])
  }

  dies
}

fn lot(count: Size, route: Str, dies: [Die]) -> List<(Text, List<Die>)> {
  List.filled_by(count, _ => (copy route, copy dies))
}

// Each wafer is given by its machines and its map.
fn named(wafers: [(Text, List<Die>)], prefix: Str = "W", digits: Size = 2) -> List<Wafer> {
  List.filled_by(wafers.size, at => {
    (route, dies) = wafers[at]
    name = "{prefix}{(at + 1).zero_pad(digits)}"
    Wafer { name, machines: route.words().map(word => copy word), dies }
  })
}

fn report_on(shape: Grid, wafers: [Wafer], options: Options) -> Text {
  var parser = Parser()
  for wafer in wafers { _ = parser.add_lines(wafer.to_text(shape)) }
  parser.end_file()
  report(parser.finish() else panic("there are wafers"), options)
}

test "a wafer's name may begin with #, and a machine's may have one inside" {
  wafers = lot(3, "CLEAN#1 ETCH#2", hooked) + lot(5, "CLEAN#1 ETCH#3", clean)
  expect report_on(grid, named(wafers, "#", digits: 1), Options { details: false }) == """
    8 wafers on a 15 x 15 grid.
    1 family, and 5 wafers in no family.
    Failure rate in the pictures:  . under 15%  :: 15%+  xx 35%+  ## 60%+

    Family 1: 3 wafers, mean score 1.00

                 . . . . .
             . . . . . . . . .
           . . . . . . . . . . .
         . .############ . . . . .
         . . . . . . .## . . . . .
       . . . . . . . .## . . . . . .
       . . . . . . . . . . . . . . .
       . . . . . . . . . . . . . . .
       . . . . . . . . . . . . . . .
       . . . . . . . . . . . . . . .
         . . . . . . . . . . . . .
         . . . . . . . . . . . . .
           . . . . . . . . . . .
             . . . . . . . . .
                 . . . . .

      Suspect  This family  Other wafers  Chance  Evidence
      ETCH#2      3/3 100%      0/5   0%  1.8e-2  weak

      Wafers: #1 #2 #3

    """
}

test "blank margins don't keep a turned scratch from being found" {
  margins = Margins { top: 3, left: 1 }
  var wafers = named(List.filled_by(10, at => {
    if at < 4 {
      ("CLEAN-1 ROBOT-4", quarter_turned(hooked, at))
    } else {
      ("CLEAN-1 ROBOT-1", clean)
    }
  }))

  for edit wafer in wafers { wafer.dies = margins.surround(grid, wafer.dies) }
  expect report_on(margins.widen(grid), wafers, Options { rotations: 4, details: true }) == """
    10 wafers on a 16 x 18 grid, compared in 4 rotations.
    1 family, and 6 wafers in no family.
    Failure rate in the pictures:  . under 15%  :: 15%+  xx 35%+  ## 60%+

    Family 1: 4 wafers, mean score 1.00




                   . . . . .
               . . . . . . . . .
             . . . . . . . . . . .
           . .############ . . . . .
           . . . . . . .## . . . . .
         . . . . . . . .## . . . . . .
         . . . . . . . . . . . . . . .
         . . . . . . . . . . . . . . .
         . . . . . . . . . . . . . . .
         . . . . . . . . . . . . . . .
           . . . . . . . . . . . . .
           . . . . . . . . . . . . .
             . . . . . . . . . . .
               . . . . . . . . .
                   . . . . .

      Suspect  This family  Other wafers  Chance  Evidence
      ROBOT-4     4/4 100%      0/6   0%  4.8e-3  strong

      Wafer  Compared  Failed  Shared  Expected  Score  Angle
      W01         177       8       8       0.4   1.00    0.0
      W02         177       8       8       0.4   1.00   90.0
      W03         177       8       8       0.4   1.00  180.0
      W04         177       8       8       0.4   1.00  270.0

    """
}

test "a scratch that only appears on top of a ring is a family of its own" {
  wafers = named(List.filled_by(12, at => {
    route = "CLEAN-1 CMP-{[2, 3, 1][at % 3]} ETCH-{2 - at % 2}"
    (route, if at % 3 == 0 { scratched_ring } else { ring })
  }))

  expect report_on(grid, wafers, Options { details: true }) == """
    12 wafers on a 15 x 15 grid.
    2 families, and 0 wafers in no family.
    Failure rate in the pictures:  . under 15%  :: 15%+  xx 35%+  ## 60%+

    Family 1: 12 wafers, mean score 0.98

                ##########
            ######## .########
          #### . . . . . . .####
        #### . . . . . . . . .####
        ## . . . . . . . . . . .##
      #### . . . . . . .:: . . .####
      #### . . . . .:::: . . . .####
      ## . . . . .:: . . . . . . .##
      #### . . .:: . . . . . . .####
      #### . . . . . . . . . . .####
        ## . . . . . . . . . . .##
        #### . . . . . . . . .####
          #### . . . . . . .####
            ######## .########
                ##########

      No machine is unusually common in this family's history.

      Wafer  Compared  Failed  Shared  Expected  Score  Angle
      W01         177      69      64      24.9   0.94    0.0
      W02         177      64      64      23.1   1.00    0.0
      W03         177      64      64      23.1   1.00    0.0
      W04         177      69      64      24.9   0.94    0.0
      W05         177      64      64      23.1   1.00    0.0
      W06         177      64      64      23.1   1.00    0.0
      W07         177      69      64      24.9   0.94    0.0
      W08         177      64      64      23.1   1.00    0.0
      W09         177      64      64      23.1   1.00    0.0
      W10         177      69      64      24.9   0.94    0.0
      W11         177      64      64      23.1   1.00    0.0
      W12         177      64      64      23.1   1.00    0.0

    Family 2: 4 wafers, mean score 1.00

                ##########
            ######## .########
          #### . . . . . . .####
        #### . . . . . . . . .####
        ## . . . . . . . . . . .##
      #### . . . . . . .## . . .####
      #### . . . . .#### . . . .####
      ## . . . . .## . . . . . . .##
      #### . . .## . . . . . . .####
      #### . . . . . . . . . . .####
        ## . . . . . . . . . . .##
        #### . . . . . . . . .####
          #### . . . . . . .####
            ######## .########
                ##########

      Suspect  This family  Other wafers  Chance  Evidence
      CMP-2       4/4 100%      0/8   0%  2.0e-3  strong

      Wafer  Compared  Failed  Shared  Expected  Score  Angle
      W01          69       5       5       0.4   1.00    0.0
      W04          69       5       5       0.4   1.00    0.0
      W07          69       5       5       0.4   1.00    0.0
      W10          69       5       5       0.4   1.00    0.0

    """
}

test "a scratch on top of a ring joins the family of that scratch" {
  wafers = lot(6, "CLEAN-1 ETCH-3 CMP-1", ring)
    + lot(2, "CLEAN-1 ETCH-3 CMP-2", scratched_ring)
    + lot(3, "CLEAN-1 ETCH-1 CMP-2", with_failures(clean, scratch))
    + lot(3, "CLEAN-1 ETCH-1 CMP-1", clean)
  expect report_on(grid, named(wafers), Options { details: true }) == """
    14 wafers on a 15 x 15 grid.
    2 families, and 3 wafers in no family.
    Failure rate in the pictures:  . under 15%  :: 15%+  xx 35%+  ## 60%+

    Family 1: 8 wafers, mean score 0.99

                ##########
            ######## .########
          #### . . . . . . .####
        #### . . . . . . . . .####
        ## . . . . . . . . . . .##
      #### . . . . . . .:: . . .####
      #### . . . . .:::: . . . .####
      ## . . . . .:: . . . . . . .##
      #### . . .:: . . . . . . .####
      #### . . . . . . . . . . .####
        ## . . . . . . . . . . .##
        #### . . . . . . . . .####
          #### . . . . . . .####
            ######## .########
                ##########

      Suspect  This family  Other wafers  Chance  Evidence
      ETCH-3      8/8 100%      0/6   0%  3.3e-4  strong

      Wafer  Compared  Failed  Shared  Expected  Score  Angle
      W01         177      64      64      23.1   1.00    0.0
      W02         177      64      64      23.1   1.00    0.0
      W03         177      64      64      23.1   1.00    0.0
      W04         177      64      64      23.1   1.00    0.0
      W05         177      64      64      23.1   1.00    0.0
      W06         177      64      64      23.1   1.00    0.0
      W07         177      69      64      24.9   0.94    0.0
      W08         177      69      64      24.9   0.94    0.0

    Family 2: 5 wafers, mean score 1.00

                xxxxxxxxxx
            xxxxxxxx .xxxxxxxx
          xxxx . . . . . . .xxxx
        xxxx . . . . . . . . .xxxx
        xx . . . . . . . . . . .xx
      xxxx . . . . . . .## . . .xxxx
      xxxx . . . . .#### . . . .xxxx
      xx . . . . .## . . . . . . .xx
      xxxx . . .## . . . . . . .xxxx
      xxxx . . . . . . . . . . .xxxx
        xx . . . . . . . . . . .xx
        xxxx . . . . . . . . .xxxx
          xxxx . . . . . . .xxxx
            xxxxxxxx .xxxxxxxx
                xxxxxxxxxx

      Suspect  This family  Other wafers  Chance  Evidence
      CMP-2       5/5 100%      0/9   0%  5.0e-4  strong

      Wafer  Compared  Failed  Shared  Expected  Score  Angle
      W07          69       5       5       0.4   1.00    0.0
      W08          69       5       5       0.4   1.00    0.0
      W09         177       5       5       0.1   1.00    0.0
      W10         177       5       5       0.1   1.00    0.0
      W11         177       5       5       0.1   1.00    0.0

    """
}

// Three rings are ragged in the same place, and two others are scratched.
fn ragged_rings() -> List<Wafer> {
  ragged = with_failures(ring, [(5, 2), (6, 2), (7, 2), (8, 2), (9, 2)])
  named(
    lot(3, "CLEAN-1 CMP-2", ragged)
      + lot(2, "CLEAN-1 CMP-3", scratched_ring)
      + lot(7, "CLEAN-1 CMP-1", ring)
  )
}

test "a ring's ragged fringe makes no family, and nor do too few scratches" {
  expect report_on(grid, ragged_rings(), Options { details: false }) == """
    12 wafers on a 15 x 15 grid.
    1 family, and 0 wafers in no family.
    Failure rate in the pictures:  . under 15%  :: 15%+  xx 35%+  ## 60%+

    Family 1: 12 wafers, mean score 0.98

                ##########
            ######## .########
          #### .:::::::::: .####
        #### . . . . . . . . .####
        ## . . . . . . . . . . .##
      #### . . . . . . .:: . . .####
      #### . . . . .:::: . . . .####
      ## . . . . .:: . . . . . . .##
      #### . . .:: . . . . . . .####
      #### . . . . . . . . . . .####
        ## . . . . . . . . . . .##
        #### . . . . . . . . .####
          #### . . . . . . .####
            ######## .########
                ##########

      No machine is unusually common in this family's history.

      Wafers: W01 W02 W03 W04 W05 W06 W07 W08 W09 W10 W11 W12

    """
}

test "--min-size applies to a scratch on top of a ring" {
  expect report_on(grid, ragged_rings(), Options { min_size: 2, details: false }) == """
    12 wafers on a 15 x 15 grid.
    2 families, and 0 wafers in no family.
    Failure rate in the pictures:  . under 15%  :: 15%+  xx 35%+  ## 60%+

    Family 1: 12 wafers, mean score 0.98

                ##########
            ######## .########
          #### .:::::::::: .####
        #### . . . . . . . . .####
        ## . . . . . . . . . . .##
      #### . . . . . . .:: . . .####
      #### . . . . .:::: . . . .####
      ## . . . . .:: . . . . . . .##
      #### . . .:: . . . . . . .####
      #### . . . . . . . . . . .####
        ## . . . . . . . . . . .##
        #### . . . . . . . . .####
          #### . . . . . . .####
            ######## .########
                ##########

      No machine is unusually common in this family's history.

      Wafers: W01 W02 W03 W04 W05 W06 W07 W08 W09 W10 W11 W12

    Family 2: 2 wafers, mean score 1.00

                ##########
            ######## .########
          #### . . . . . . .####
        #### . . . . . . . . .####
        ## . . . . . . . . . . .##
      #### . . . . . . .## . . .####
      #### . . . . .#### . . . .####
      ## . . . . .## . . . . . . .##
      #### . . .## . . . . . . .####
      #### . . . . . . . . . . .####
        ## . . . . . . . . . . .##
        #### . . . . . . . . .####
          #### . . . . . . .####
            ######## .########
                ##########

      Suspect  This family  Other wafers  Chance  Evidence
      CMP-3       2/2 100%     0/10   0%  1.5e-2  weak

      Wafers: W04 W05

    """
}

test "a wafer with nothing left for the second look still counts for the suspects" {
  var edge_only = ring.map(die => if die is :failed { die } else { Die.untested })
  edge_only[2 * grid.width + 4..2 * grid.width + 10].fill(:passed)
  wafers = lot(4, "CMP-2", scratched_ring) + lot(8, "CMP-1", ring) + lot(1, "CMP-1", edge_only)
  text = report_on(grid, named(wafers), Options { details: false })
  expect text.contains("Family 1: 13 wafers") and not text.contains("Left out")
  expect text.contains("CMP-2       4/4 100%      0/9   0%")
}

test "a scratch on top of a ring is found at any angle" {
  wafers = List.filled_by(
    4,
    turns => (copy "CLEAN-1 ROBOT-4", quarter_turned(scratched_ring, turns)),
  ) + lot(8, "CLEAN-1 ROBOT-1", ring)
  expect report_on(grid, named(wafers), Options { rotations: 4, details: false }) == """
    12 wafers on a 15 x 15 grid, compared in 4 rotations.
    2 families, and 0 wafers in no family.
    Failure rate in the pictures:  . under 15%  :: 15%+  xx 35%+  ## 60%+

    Family 1: 12 wafers, mean score 0.98

                ##########
            ######## .########
          #### . . . . . . .####
        #### . . . . . . . . .####
        ## . . . . . . . . . . .##
      #### . . . . . . . . . . .####
      #### . . . . .:: . . . . .####
      ## . . . . .:: .:: . . . . .##
      #### . . . . .:: . . . . .####
      #### . . . . . . . . . . .####
        ## . . . . . . . . . . .##
        #### . . . . . . . . .####
          #### . . . . . . .####
            ######## .########
                ##########

      No machine is unusually common in this family's history.

      Wafers: W01 W02 W03 W04 W05 W06 W07 W08 W09 W10 W11 W12

    Family 2: 4 wafers, mean score 1.00

                ##########
            ######## .########
          #### . . . . . . .####
        #### . . . . . . . . .####
        ## . . . . . . . . . . .##
      #### . . . . . . .## . . .####
      #### . . . . .#### . . . .####
      ## . . . . .## . . . . . . .##
      #### . . .## . . . . . . .####
      #### . . . . . . . . . . .####
        ## . . . . . . . . . . .##
        #### . . . . . . . . .####
          #### . . . . . . .####
            ######## .########
                ##########

      Suspect  This family  Other wafers  Chance  Evidence
      ROBOT-4     4/4 100%      0/8   0%  2.0e-3  strong

      Wafers: W01 W02 W03 W04

    """
}
