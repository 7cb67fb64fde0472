// Reports on which wafers make a family, however they're written or turned.
import server/scenarios
import /src/helpers { Margins, dies_of }
import /src/wafer { Grid, Wafer }
import ./round_maps { clean, grid, hooked, quarter_turned }
import ./whole { find, numbered, printed, report_on }

test "a wafer's name may begin with #, and a machine's may have one inside" with scenarios {
  wafers = numbered("#", runs: [(3, "CLEAN#1 ETCH#2", hooked), (5, "CLEAN#1 ETCH#3", clean)])
  expect report_on(grid, wafers) == """
    8 wafers on a 15 x 15 grid.
    1 family, and 5 wafers in no family.
    Failure rate in the pictures:  . under 15%  :: 15%+  xx 35%+  ## 60%+

    Family 1: 3 wafers, mean score 1.00

                 . . . . .
             . . . . . . . . .
           . . . . . . . . . . .
         . .############ . . . . .
         . . . . . . .## . . . . .
       . . . . . . . .## . . . . . .
       . . . . . . . . . . . . . . .
       . . . . . . . . . . . . . . .
       . . . . . . . . . . . . . . .
       . . . . . . . . . . . . . . .
         . . . . . . . . . . . . .
         . . . . . . . . . . . . .
           . . . . . . . . . . .
             . . . . . . . . .
                 . . . . .

      Suspect  This family  Other wafers  Chance  Evidence
      ETCH#2      3/3 100%      0/5   0%  1.8e-2  weak

      Wafers: #1 #2 #3

    """
}

test "blank margins don't keep a turned scratch from being found" with scenarios {
  margins = Margins { top: 3, left: 1 }
  turned = List.filled_by(4, turns => (1, copy "CLEAN-1 ROBOT-4", quarter_turned(hooked, turns)))
  var wafers = numbered("W", digits: 2, runs: turned + [(6, "CLEAN-1 ROBOT-1", clean)])
  for edit wafer in wafers { wafer.dies = margins.surround(grid, wafer.dies) }
  expect report_on(margins.widen(grid), wafers, "--rotations 4 --details") == """
    10 wafers on a 16 x 18 grid, compared in 4 rotations.
    1 family, and 6 wafers in no family.
    Failure rate in the pictures:  . under 15%  :: 15%+  xx 35%+  ## 60%+

    Family 1: 4 wafers, mean score 1.00




                   . . . . .
               . . . . . . . . .
             . . . . . . . . . . .
           . .############ . . . . .
           . . . . . . .## . . . . .
         . . . . . . . .## . . . . . .
         . . . . . . . . . . . . . . .
         . . . . . . . . . . . . . . .
         . . . . . . . . . . . . . . .
         . . . . . . . . . . . . . . .
           . . . . . . . . . . . . .
           . . . . . . . . . . . . .
             . . . . . . . . . . .
               . . . . . . . . .
                   . . . . .

      Suspect  This family  Other wafers  Chance  Evidence
      ROBOT-4     4/4 100%      0/6   0%  4.8e-3  strong

      Wafer  Compared  Failed  Shared  Expected  Score  Angle
      W01         177       8       8       0.4   1.00    0.0
      W02         177       8       8       0.4   1.00   90.0
      W03         177       8       8       0.4   1.00  180.0
      W04         177       8       8       0.4   1.00  270.0

    """
}

test "a high --min-score drops a wafer with part of the scar, but not one with holes"
    with scenarios {
  (row, blank) = ("XXXXXX......", "............")
  wafers = numbered("F", runs: [(3, "ETCH-3", dies_of(row.repeat(3) + blank.repeat(3)))])
    + numbered("H", runs: [
      (1, "ETCH-3", dies_of("XX--XX...... XXXXXX....-- {row}" + blank.repeat(3))),
    ])
    + numbered("P", runs: [(1, "ETCH-3", dies_of("{row} XXXX........" + blank.repeat(4)))])
    + numbered("G", runs: [(6, "ETCH-1", dies_of(blank.repeat(6)))])

  expect report_on(Grid { width: 12, height: 6 }, wafers, "--min-score 0.8 --details") == """
    11 wafers on a 12 x 6 grid.
    1 family, and 7 wafers in no family.
    Failure rate in the pictures:  . under 15%  :: 15%+  xx 35%+  ## 60%+

    Family 1: 4 wafers, mean score 1.00

      ############ . . . . . .
      ############ . . . . . .
      ############ . . . . . .
       . . . . . . . . . . . .
       . . . . . . . . . . . .
       . . . . . . . . . . . .

      Suspect  This family  Other wafers  Chance  Evidence
      ETCH-3      4/4 100%      1/7  14%  1.5e-2  strong

      Wafer  Compared  Failed  Shared  Expected  Score  Angle
      F1           72      18      18       4.5   1.00    0.0
      F2           72      18      18       4.5   1.00    0.0
      F3           72      18      18       4.5   1.00    0.0
      H1           68      16      16       3.8   1.00    0.0

    """
}

test "a half turn is exact on an oblong grid, in a file that's laid out loosely" with scenarios {
  // It has CR LF, a comment, repeated visits, machines below the maps, and the last wafer first.
  var input = "# from the tester\n"
  for (names, robot, map) in [
    ("C5 C4 C3 C2 C1", "ROBOT-1", "......... ......... ......... ......... ........."),
    ("B2 B1", "ROBOT-4", "......... ......... ........X ........X ....XXXXX"),
    ("A2 A1", "ROBOT-4", "XXXXX.... X........ X........ ......... ........."),
  ] {
    for name in names.words() {
      input.add("wafer {name}\nmachines {robot} {robot}\n{map.replace(" ", "\n")}\n")
      input.add("machines CLEAN-1\n\n")
    }
  }

  expect printed(find("--rotations 2 --details", [input.replace("\n", "\r\n")])) == """
    9 wafers on a 9 x 5 grid, compared in 2 rotations.
    1 family, and 5 wafers in no family.
    Failure rate in the pictures:  . under 15%  :: 15%+  xx 35%+  ## 60%+

    Family 1: 4 wafers, mean score 1.00

      ########## . . . .
      ## . . . . . . . .
      ## . . . . . . . .
       . . . . . . . . .
       . . . . . . . . .

      Suspect  This family  Other wafers  Chance  Evidence
      ROBOT-4     4/4 100%      0/5   0%  7.9e-3  strong

      Wafer  Compared  Failed  Shared  Expected  Score  Angle
      A1           45       7       7       1.1   1.00    0.0
      A2           45       7       7       1.1   1.00    0.0
      B1           45       7       7       1.1   1.00  180.0
      B2           45       7       7       1.1   1.00  180.0

    """
}

test "a wafer that was tested three times is a family, among others tested twice" with scenarios {
  // Each wafer has a row of failures of its own.
  tall = Grid { width: 8, height: 18 }
  var wafers = List<Wafer>()
  for row in 0..tall.height {
    dies = dies_of(".".repeat(8 * row) + "XXXXXXXX" + ".".repeat(8 * (17 - row)))
    (prober, test_count) = if row == 0 { ("PROBE-2", 3) } else { ("PROBE-1", 2) }
    for suffix in ["", "-b", "-c"][..test_count] {
      wafers.push(Wafer { name: "W{(row + 1).zero_pad(2)}{suffix}", machines: [prober], dies })
    }
  }

  expect report_on(tall, wafers) == """
    37 wafers on a 8 x 18 grid.
    1 family, and 34 wafers in no family.
    Failure rate in the pictures:  . under 15%  :: 15%+  xx 35%+  ## 60%+

    Family 1: 3 wafers, mean score 1.00

      ################
       . . . . . . . .
       . . . . . . . .
       . . . . . . . .
       . . . . . . . .
       . . . . . . . .
       . . . . . . . .
       . . . . . . . .
       . . . . . . . .
       . . . . . . . .
       . . . . . . . .
       . . . . . . . .
       . . . . . . . .
       . . . . . . . .
       . . . . . . . .
       . . . . . . . .
       . . . . . . . .
       . . . . . . . .

      Suspect  This family  Other wafers  Chance  Evidence
      PROBE-2     3/3 100%     0/34   0%  1.3e-4  strong

      Wafers: W01 W01-b W01-c

    """
}
