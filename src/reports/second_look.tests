// Reports on scars that lie on top of a ring, which only the second look finds.
import server/scenarios
import /src/wafer { Die, Wafer }
import ./round_maps { clean, grid, quarter_turned, ring, with_failures }
import ./whole { numbered, report_on }

const scratch: List<(Int, Int)> = [(9, 5), (7, 6), (8, 6), (6, 7), (5, 8)]
const scratched_ring = with_failures(ring, scratch)

test "a scratch that only appears on top of a ring is a family of its own" with scenarios {
  runs = List.filled_by(12, at => {
    route = "CLEAN-1 CMP-{[2, 3, 1][at % 3]} ETCH-{2 - at % 2}"
    (1, route, if at % 3 == 0 { scratched_ring } else { ring })
  })

  expect report_on(grid, numbered("W", digits: 2, runs: runs), "--details") == """
    12 wafers on a 15 x 15 grid.
    2 families, and 0 wafers in no family.
    Failure rate in the pictures:  . under 15%  :: 15%+  xx 35%+  ## 60%+

    Family 1: 12 wafers, mean score 0.98

                ##########
            ######## .########
          #### . . . . . . .####
        #### . . . . . . . . .####
        ## . . . . . . . . . . .##
      #### . . . . . . .:: . . .####
      #### . . . . .:::: . . . .####
      ## . . . . .:: . . . . . . .##
      #### . . .:: . . . . . . .####
      #### . . . . . . . . . . .####
        ## . . . . . . . . . . .##
        #### . . . . . . . . .####
          #### . . . . . . .####
            ######## .########
                ##########

      No machine is unusually common in this family's history.

      Wafer  Compared  Failed  Shared  Expected  Score  Angle
      W01         177      69      64      24.9   0.94    0.0
      W02         177      64      64      23.1   1.00    0.0
      W03         177      64      64      23.1   1.00    0.0
      W04         177      69      64      24.9   0.94    0.0
      W05         177      64      64      23.1   1.00    0.0
      W06         177      64      64      23.1   1.00    0.0
      W07         177      69      64      24.9   0.94    0.0
      W08         177      64      64      23.1   1.00    0.0
      W09         177      64      64      23.1   1.00    0.0
      W10         177      69      64      24.9   0.94    0.0
      W11         177      64      64      23.1   1.00    0.0
      W12         177      64      64      23.1   1.00    0.0

    Family 2: 4 wafers, mean score 1.00

                ##########
            ######## .########
          #### . . . . . . .####
        #### . . . . . . . . .####
        ## . . . . . . . . . . .##
      #### . . . . . . .## . . .####
      #### . . . . .#### . . . .####
      ## . . . . .## . . . . . . .##
      #### . . .## . . . . . . .####
      #### . . . . . . . . . . .####
        ## . . . . . . . . . . .##
        #### . . . . . . . . .####
          #### . . . . . . .####
            ######## .########
                ##########

      Suspect  This family  Other wafers  Chance  Evidence
      CMP-2       4/4 100%      0/8   0%  2.0e-3  strong

      Wafer  Compared  Failed  Shared  Expected  Score  Angle
      W01          69       5       5       0.4   1.00    0.0
      W04          69       5       5       0.4   1.00    0.0
      W07          69       5       5       0.4   1.00    0.0
      W10          69       5       5       0.4   1.00    0.0

    """
}

test "a scratch on top of a ring joins the family of that scratch" with scenarios {
  wafers = numbered("W", digits: 2, runs: [
    (6, "CLEAN-1 ETCH-3 CMP-1", ring),
    (2, "CLEAN-1 ETCH-3 CMP-2", scratched_ring),
    (3, "CLEAN-1 ETCH-1 CMP-2", with_failures(clean, scratch)),
    (3, "CLEAN-1 ETCH-1 CMP-1", clean),
  ])

  expect report_on(grid, wafers, "--details") == """
    14 wafers on a 15 x 15 grid.
    2 families, and 3 wafers in no family.
    Failure rate in the pictures:  . under 15%  :: 15%+  xx 35%+  ## 60%+

    Family 1: 8 wafers, mean score 0.99

                ##########
            ######## .########
          #### . . . . . . .####
        #### . . . . . . . . .####
        ## . . . . . . . . . . .##
      #### . . . . . . .:: . . .####
      #### . . . . .:::: . . . .####
      ## . . . . .:: . . . . . . .##
      #### . . .:: . . . . . . .####
      #### . . . . . . . . . . .####
        ## . . . . . . . . . . .##
        #### . . . . . . . . .####
          #### . . . . . . .####
            ######## .########
                ##########

      Suspect  This family  Other wafers  Chance  Evidence
      ETCH-3      8/8 100%      0/6   0%  3.3e-4  strong

      Wafer  Compared  Failed  Shared  Expected  Score  Angle
      W01         177      64      64      23.1   1.00    0.0
      W02         177      64      64      23.1   1.00    0.0
      W03         177      64      64      23.1   1.00    0.0
      W04         177      64      64      23.1   1.00    0.0
      W05         177      64      64      23.1   1.00    0.0
      W06         177      64      64      23.1   1.00    0.0
      W07         177      69      64      24.9   0.94    0.0
      W08         177      69      64      24.9   0.94    0.0

    Family 2: 5 wafers, mean score 1.00

                xxxxxxxxxx
            xxxxxxxx .xxxxxxxx
          xxxx . . . . . . .xxxx
        xxxx . . . . . . . . .xxxx
        xx . . . . . . . . . . .xx
      xxxx . . . . . . .## . . .xxxx
      xxxx . . . . .#### . . . .xxxx
      xx . . . . .## . . . . . . .xx
      xxxx . . .## . . . . . . .xxxx
      xxxx . . . . . . . . . . .xxxx
        xx . . . . . . . . . . .xx
        xxxx . . . . . . . . .xxxx
          xxxx . . . . . . .xxxx
            xxxxxxxx .xxxxxxxx
                xxxxxxxxxx

      Suspect  This family  Other wafers  Chance  Evidence
      CMP-2       5/5 100%      0/9   0%  5.0e-4  strong

      Wafer  Compared  Failed  Shared  Expected  Score  Angle
      W07          69       5       5       0.4   1.00    0.0
      W08          69       5       5       0.4   1.00    0.0
      W09         177       5       5       0.1   1.00    0.0
      W10         177       5       5       0.1   1.00    0.0
      W11         177       5       5       0.1   1.00    0.0

    """
}

// Three rings are ragged in the same place, and two others are scratched.
fn ragged_rings() -> List<Wafer> {
  ragged = with_failures(ring, [(5, 2), (6, 2), (7, 2), (8, 2), (9, 2)])
  numbered("W", digits: 2, runs: [
    (3, "CLEAN-1 CMP-2", ragged),
    (2, "CLEAN-1 CMP-3", scratched_ring),
    (7, "CLEAN-1 CMP-1", ring),
  ])
}

test "a ring's ragged fringe makes no family, and nor do too few scratches" with scenarios {
  expect report_on(grid, ragged_rings()) == """
    12 wafers on a 15 x 15 grid.
    1 family, and 0 wafers in no family.
    Failure rate in the pictures:  . under 15%  :: 15%+  xx 35%+  ## 60%+

    Family 1: 12 wafers, mean score 0.98

                ##########
            ######## .########
          #### .:::::::::: .####
        #### . . . . . . . . .####
        ## . . . . . . . . . . .##
      #### . . . . . . .:: . . .####
      #### . . . . .:::: . . . .####
      ## . . . . .:: . . . . . . .##
      #### . . .:: . . . . . . .####
      #### . . . . . . . . . . .####
        ## . . . . . . . . . . .##
        #### . . . . . . . . .####
          #### . . . . . . .####
            ######## .########
                ##########

      No machine is unusually common in this family's history.

      Wafers: W01 W02 W03 W04 W05 W06 W07 W08 W09 W10 W11 W12

    """
}

test "--min-size applies to a scratch on top of a ring" with scenarios {
  expect report_on(grid, ragged_rings(), "--min-size 2") == """
    12 wafers on a 15 x 15 grid.
    2 families, and 0 wafers in no family.
    Failure rate in the pictures:  . under 15%  :: 15%+  xx 35%+  ## 60%+

    Family 1: 12 wafers, mean score 0.98

                ##########
            ######## .########
          #### .:::::::::: .####
        #### . . . . . . . . .####
        ## . . . . . . . . . . .##
      #### . . . . . . .:: . . .####
      #### . . . . .:::: . . . .####
      ## . . . . .:: . . . . . . .##
      #### . . .:: . . . . . . .####
      #### . . . . . . . . . . .####
        ## . . . . . . . . . . .##
        #### . . . . . . . . .####
          #### . . . . . . .####
            ######## .########
                ##########

      No machine is unusually common in this family's history.

      Wafers: W01 W02 W03 W04 W05 W06 W07 W08 W09 W10 W11 W12

    Family 2: 2 wafers, mean score 1.00

                ##########
            ######## .########
          #### . . . . . . .####
        #### . . . . . . . . .####
        ## . . . . . . . . . . .##
      #### . . . . . . .## . . .####
      #### . . . . .#### . . . .####
      ## . . . . .## . . . . . . .##
      #### . . .## . . . . . . .####
      #### . . . . . . . . . . .####
        ## . . . . . . . . . . .##
        #### . . . . . . . . .####
          #### . . . . . . .####
            ######## .########
                ##########

      Suspect  This family  Other wafers  Chance  Evidence
      CMP-3       2/2 100%     0/10   0%  1.5e-2  weak

      Wafers: W04 W05

    """
}

test "a wafer with nothing left for the second look still counts for the suspects" with scenarios {
  var edge_only = ring.map(die => if die is :failed { die } else { Die.untested })
  edge_only[2 * grid.width + 4..2 * grid.width + 10].fill(:passed)
  wafers = numbered("W", digits: 2, runs: [
    (4, "CMP-2", scratched_ring),
    (8, "CMP-1", ring),
    (1, "CMP-1", edge_only),
  ])
  text = report_on(grid, wafers)
  expect text.contains("Family 1: 13 wafers") and not text.contains("Left out")
  expect text.contains("CMP-2       4/4 100%      0/9   0%")
}

test "a scratch on top of a ring is found at any angle" with scenarios {
  turned =
    List.filled_by(4, turns => (1, copy "CLEAN-1 ROBOT-4", quarter_turned(scratched_ring, turns)))
  wafers = numbered("W", digits: 2, runs: turned + [(8, "CLEAN-1 ROBOT-1", ring)])
  expect report_on(grid, wafers, "--rotations 4") == """
    12 wafers on a 15 x 15 grid, compared in 4 rotations.
    2 families, and 0 wafers in no family.
    Failure rate in the pictures:  . under 15%  :: 15%+  xx 35%+  ## 60%+

    Family 1: 12 wafers, mean score 0.98

                ##########
            ######## .########
          #### . . . . . . .####
        #### . . . . . . . . .####
        ## . . . . . . . . . . .##
      #### . . . . . . . . . . .####
      #### . . . . .:: . . . . .####
      ## . . . . .:: .:: . . . . .##
      #### . . . . .:: . . . . .####
      #### . . . . . . . . . . .####
        ## . . . . . . . . . . .##
        #### . . . . . . . . .####
          #### . . . . . . .####
            ######## .########
                ##########

      No machine is unusually common in this family's history.

      Wafers: W01 W02 W03 W04 W05 W06 W07 W08 W09 W10 W11 W12

    Family 2: 4 wafers, mean score 1.00

                ##########
            ######## .########
          #### . . . . . . .####
        #### . . . . . . . . .####
        ## . . . . . . . . . . .##
      #### . . . . . . .## . . .####
      #### . . . . .#### . . . .####
      ## . . . . .## . . . . . . .##
      #### . . .## . . . . . . .####
      #### . . . . . . . . . . .####
        ## . . . . . . . . . . .##
        #### . . . . . . . . .####
          #### . . . . . . .####
            ######## .########
                ##########

      Suspect  This family  Other wafers  Chance  Evidence
      ROBOT-4     4/4 100%      0/8   0%  2.0e-3  strong

      Wafers: W01 W02 W03 W04

    """
}
