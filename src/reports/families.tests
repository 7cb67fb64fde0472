// Reports on which wafers make a family, however they're written or turned.
import server/scenarios
import /src/helpers { Margins }
import ./round_maps { clean, grid, hooked, quarter_turned }
import ./whole { numbered, report_on }

test "a wafer's name may begin with #, and a machine's may have one inside" with scenarios {
  wafers = numbered("#", runs: [(3, "CLEAN#1 ETCH#2", hooked), (5, "CLEAN#1 ETCH#3", clean)])
  expect report_on(grid, wafers) == """
    8 wafers on a 15 x 15 grid.
    1 family, and 5 wafers in no family.
    Failure rate in the pictures:  . under 15%  :: 15%+  xx 35%+  ## 60%+

    Family 1: 3 wafers, mean score 1.00

                 . . . . .
             . . . . . . . . .
           . . . . . . . . . . .
         . .############ . . . . .
         . . . . . . .## . . . . .
       . . . . . . . .## . . . . . .
       . . . . . . . . . . . . . . .
       . . . . . . . . . . . . . . .
       . . . . . . . . . . . . . . .
       . . . . . . . . . . . . . . .
         . . . . . . . . . . . . .
         . . . . . . . . . . . . .
           . . . . . . . . . . .
             . . . . . . . . .
                 . . . . .

      Suspect  This family  Other wafers  Chance  Evidence
      ETCH#2      3/3 100%      0/5   0%  1.8e-2  weak

      Wafers: #1 #2 #3

    """
}

test "blank margins don't keep a turned scratch from being found" with scenarios {
  margins = Margins { top: 3, left: 1 }
  turned = List.filled_by(4, turns => (1, copy "CLEAN-1 ROBOT-4", quarter_turned(hooked, turns)))
  var wafers = numbered("W", digits: 2, runs: turned + [(6, "CLEAN-1 ROBOT-1", clean)])
  for edit wafer in wafers { wafer.dies = margins.surround(grid, wafer.dies) }
  expect report_on(margins.widen(grid), wafers, "--rotations 4 --details") == """
    10 wafers on a 16 x 18 grid, compared in 4 rotations.
    1 family, and 6 wafers in no family.
    Failure rate in the pictures:  . under 15%  :: 15%+  xx 35%+  ## 60%+

    Family 1: 4 wafers, mean score 1.00




                   . . . . .
               . . . . . . . . .
             . . . . . . . . . . .
           . .############ . . . . .
           . . . . . . .## . . . . .
         . . . . . . . .## . . . . . .
         . . . . . . . . . . . . . . .
         . . . . . . . . . . . . . . .
         . . . . . . . . . . . . . . .
         . . . . . . . . . . . . . . .
           . . . . . . . . . . . . .
           . . . . . . . . . . . . .
             . . . . . . . . . . .
               . . . . . . . . .
                   . . . . .

      Suspect  This family  Other wafers  Chance  Evidence
      ROBOT-4     4/4 100%      0/6   0%  4.8e-3  strong

      Wafer  Compared  Failed  Shared  Expected  Score  Angle
      W01         177       8       8       0.4   1.00    0.0
      W02         177       8       8       0.4   1.00   90.0
      W03         177       8       8       0.4   1.00  180.0
      W04         177       8       8       0.4   1.00  270.0

    """
}
