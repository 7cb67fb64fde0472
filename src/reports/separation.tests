// Reports on batches whose scars meet or overlap, and have to be kept apart.
import server/scenarios
import /src/helpers { dies_of }
import /src/wafer { Grid, Wafer }
import ./whole { numbered, report_on }

test "--min-size hides two small families, and doesn't join them by a wafer that's in both"
    with scenarios {
  blank = "............"
  wafers = numbered("A", runs: [(4, "CVD-1", dies_of("XXXX........".repeat(3) + blank.repeat(5)))])
    + numbered("B", runs: [(4, "CMP-2", dies_of("........XXXX".repeat(3) + blank.repeat(5)))])
    + numbered("AB", runs: [
      (1, "CVD-1 CMP-2", dies_of("XXXX....XXXX".repeat(3) + blank.repeat(5))),
    ])
    + numbered("C", runs: [(6, "ETCH-3", dies_of(blank.repeat(6) + ".XXXXXXXXXX." + blank))])

  expect report_on(Grid { width: 12, height: 8 }, wafers, "--min-size 6") == """
    15 wafers on a 12 x 8 grid.
    1 family, and 9 wafers in no family.
    Failure rate in the pictures:  . under 15%  :: 15%+  xx 35%+  ## 60%+

    Family 1: 6 wafers, mean score 1.00

       . . . . . . . . . . . .
       . . . . . . . . . . . .
       . . . . . . . . . . . .
       . . . . . . . . . . . .
       . . . . . . . . . . . .
       . . . . . . . . . . . .
       .#################### .
       . . . . . . . . . . . .

      Suspect  This family  Other wafers  Chance  Evidence
      ETCH-3      6/6 100%      0/9   0%  2.0e-4  strong

      Wafers: C1 C2 C3 C4 C5 C6

    """
}

fn edge_loss_and_block() -> List<Wafer> {
  (edge, blank) = (".XXXXXXXXXXXXXX.", "................")
  block = blank.repeat(2) + "..XXXXXXXXXXXX..".repeat(10) + blank.repeat(3)
  numbered("D", runs: [(4, "CVD-1", dies_of(edge + block))])
    + numbered("E", runs: [(8, "CVD-2", dies_of(edge + blank.repeat(15)))])
}

test "wafers with edge loss and a larger scar are in the edge's family too" with scenarios {
  wafers = edge_loss_and_block()
  expect report_on(Grid { width: 16, height: 16 }, wafers).contains("Family 2: 4 wafers")
  expect report_on(Grid { width: 16, height: 16 }, wafers, "--min-size 5") == """
    12 wafers on a 16 x 16 grid.
    1 family, and 0 wafers in no family.
    Failure rate in the pictures:  . under 15%  :: 15%+  xx 35%+  ## 60%+

    Family 1: 12 wafers, mean score 1.00

       .############################ .
       . . . . . . . . . . . . . . . .
       . . . . . . . . . . . . . . . .
       . .:::::::::::::::::::::::: . .
       . .:::::::::::::::::::::::: . .
       . .:::::::::::::::::::::::: . .
       . .:::::::::::::::::::::::: . .
       . .:::::::::::::::::::::::: . .
       . .:::::::::::::::::::::::: . .
       . .:::::::::::::::::::::::: . .
       . .:::::::::::::::::::::::: . .
       . .:::::::::::::::::::::::: . .
       . .:::::::::::::::::::::::: . .
       . . . . . . . . . . . . . . . .
       . . . . . . . . . . . . . . . .
       . . . . . . . . . . . . . . . .

      No machine is unusually common in this family's history.

      Wafers: D1 D2 D3 D4 E1 E2 E3 E4 E5 E6 E7 E8

    """
}

test "the counts leave out the edge loss that a pattern has lost" with scenarios {
  expect report_on(Grid { width: 16, height: 16 }, edge_loss_and_block(), "--details") == """
    12 wafers on a 16 x 16 grid.
    2 families, and 0 wafers in no family.
    Failure rate in the pictures:  . under 15%  :: 15%+  xx 35%+  ## 60%+

    Family 1: 12 wafers, mean score 1.00

       .############################ .
       . . . . . . . . . . . . . . . .
       . . . . . . . . . . . . . . . .
       . .:::::::::::::::::::::::: . .
       . .:::::::::::::::::::::::: . .
       . .:::::::::::::::::::::::: . .
       . .:::::::::::::::::::::::: . .
       . .:::::::::::::::::::::::: . .
       . .:::::::::::::::::::::::: . .
       . .:::::::::::::::::::::::: . .
       . .:::::::::::::::::::::::: . .
       . .:::::::::::::::::::::::: . .
       . .:::::::::::::::::::::::: . .
       . . . . . . . . . . . . . . . .
       . . . . . . . . . . . . . . . .
       . . . . . . . . . . . . . . . .

      No machine is unusually common in this family's history.

      Wafer  Compared  Failed  Shared  Expected  Score  Angle
      D1           88      14      14       2.2   1.00    0.0
      D2           88      14      14       2.2   1.00    0.0
      D3           88      14      14       2.2   1.00    0.0
      D4           88      14      14       2.2   1.00    0.0
      E1          256      14      14       0.8   1.00    0.0
      E2          256      14      14       0.8   1.00    0.0
      E3          256      14      14       0.8   1.00    0.0
      E4          256      14      14       0.8   1.00    0.0
      E5          256      14      14       0.8   1.00    0.0
      E6          256      14      14       0.8   1.00    0.0
      E7          256      14      14       0.8   1.00    0.0
      E8          256      14      14       0.8   1.00    0.0

    Family 2: 4 wafers, mean score 1.00

       .############################ .
       . . . . . . . . . . . . . . . .
       . . . . . . . . . . . . . . . .
       . .######################## . .
       . .######################## . .
       . .######################## . .
       . .######################## . .
       . .######################## . .
       . .######################## . .
       . .######################## . .
       . .######################## . .
       . .######################## . .
       . .######################## . .
       . . . . . . . . . . . . . . . .
       . . . . . . . . . . . . . . . .
       . . . . . . . . . . . . . . . .

      Suspect  This family  Other wafers  Chance  Evidence
      CVD-1       4/4 100%      0/8   0%  2.0e-3  strong

      Wafer  Compared  Failed  Shared  Expected  Score  Angle
      D1          224     120     120      64.3   1.00    0.0
      D2          224     120     120      64.3   1.00    0.0
      D3          224     120     120      64.3   1.00    0.0
      D4          224     120     120      64.3   1.00    0.0

    """
}

test "a straight scratch that runs along a curved one isn't in its family" with scenarios {
  curved = dies_of("""
    ...........XXX
    .........XXX..
    .......XXX....
    ......XX......
    .....XX.......
    ....XX........
    ...XX.........
    ..XX..........
    ..XX..........
    ..XX..........
    ..XX..........
    ..XX..........
    ..XX..........
    ..XX..........
    """)

  wafers = numbered("C", runs: [(6, "CMP-2 ROBOT-1", curved)])
    + numbered("S", runs: [(3, "CMP-1 ROBOT-4", dies_of("..XX..........".repeat(14)))])
    + numbered("G", runs: [(5, "CMP-1 ROBOT-1", dies_of(".".repeat(14 * 14)))])

  expect report_on(Grid { width: 14, height: 14 }, wafers) == """
    14 wafers on a 14 x 14 grid.
    2 families, and 5 wafers in no family.
    Failure rate in the pictures:  . under 15%  :: 15%+  xx 35%+  ## 60%+

    Family 1: 6 wafers, mean score 1.00

       . . . . . . . . . . .######
       . . . . . . . . .###### . .
       . . . . . . .###### . . . .
       . . . . . .#### . . . . . .
       . . . . .#### . . . . . . .
       . . . .#### . . . . . . . .
       . . .#### . . . . . . . . .
       . .#### . . . . . . . . . .
       . .#### . . . . . . . . . .
       . .#### . . . . . . . . . .
       . .#### . . . . . . . . . .
       . .#### . . . . . . . . . .
       . .#### . . . . . . . . . .
       . .#### . . . . . . . . . .

      Suspect  This family  Other wafers  Chance  Evidence
      CMP-2       6/6 100%      0/8   0%  3.3e-4  strong

      Wafers: C1 C2 C3 C4 C5 C6

    Family 2: 3 wafers, mean score 1.00

       . .#### . . . . . . . . . .
       . .#### . . . . . . . . . .
       . .#### . . . . . . . . . .
       . .#### . . . . . . . . . .
       . .#### . . . . . . . . . .
       . .#### . . . . . . . . . .
       . .#### . . . . . . . . . .
       . .#### . . . . . . . . . .
       . .#### . . . . . . . . . .
       . .#### . . . . . . . . . .
       . .#### . . . . . . . . . .
       . .#### . . . . . . . . . .
       . .#### . . . . . . . . . .
       . .#### . . . . . . . . . .

      Suspect  This family  Other wafers  Chance  Evidence
      ROBOT-4     3/3 100%     0/11   0%  2.7e-3  strong

      Wafers: S1 S2 S3

    """
}

test "a wafer with two scars doesn't join two wafers that have none in common" with scenarios {
  (scar, blank) = ("X".repeat(10), ".".repeat(10))
  wafers = numbered("A", runs: [(1, "M", dies_of(scar + blank + blank + blank))])
    + numbered("B", runs: [(1, "M", dies_of(blank + blank + blank + scar))])
    + numbered("AB", runs: [(1, "M", dies_of(scar + blank + blank + scar))])

  expect report_on(Grid { width: 40, height: 1 }, wafers)
    == "3 wafers on a 40 x 1 grid.\n0 families, and 3 wafers in no family.\n"
}

test "a wafer with edge loss and two more scars is in all three families" with scenarios {
  (edge, blank) = (".XXXXXXXXXXXXXX.", "................")
  (block, dash) = ("..XXXXXXXXXXXX..".repeat(10), ".....XXXXX......")
  wafers = numbered("D", runs: [
    (4, "M", dies_of(edge + blank.repeat(2) + block + blank.repeat(3))),
  ])
    + numbered("DF", runs: [
      (1, "M", dies_of(edge + blank.repeat(2) + block + blank.repeat(2) + dash)),
    ])
    + numbered("E", runs: [(12, "M", dies_of(edge + blank.repeat(15)))])
    + numbered("F", runs: [(3, "M", dies_of(edge + blank.repeat(14) + dash))])

  headings = report_on(Grid { width: 16, height: 16 }, wafers)
    .lines()
    .filter(line => line.starts_with("Family"))
  expect headings.map(line => line.words().list()[2]) == ["20", "5", "4"]
}

test "a wafer with both scars of a divided family is compared with each by itself" with scenarios {
  blank = "............".repeat(3)
  wafers = numbered("L", runs: [(3, "CVD-1 CMP-1", dies_of("XXXX........".repeat(3) + blank))])
    + numbered("R", runs: [(3, "CVD-2 CMP-2", dies_of("........XXXX".repeat(3) + blank))])
    + numbered("LR", runs: [(6, "CVD-1 CMP-2", dies_of("XXXX....XXXX".repeat(3) + blank))])
    + numbered("G", runs: [(3, "CVD-2 CMP-1", dies_of(blank + blank))])

  expect report_on(Grid { width: 12, height: 6 }, wafers, "--details") == """
    15 wafers on a 12 x 6 grid.
    2 families, and 3 wafers in no family.
    Failure rate in the pictures:  . under 15%  :: 15%+  xx 35%+  ## 60%+

    Family 1: 9 wafers, mean score 0.75

      ######## . . . .########
      ######## . . . .########
      ######## . . . .########
       . . . . . . . . . . . .
       . . . . . . . . . . . .
       . . . . . . . . . . . .

      Suspect  This family  Other wafers  Chance  Evidence
      CMP-2       9/9 100%      0/6   0%  2.0e-4  strong

      Wafer  Compared  Failed  Shared  Expected  Score  Angle
      LR1          72      24      12       4.0   0.63    0.0
      LR2          72      24      12       4.0   0.63    0.0
      LR3          72      24      12       4.0   0.63    0.0
      LR4          72      24      12       4.0   0.63    0.0
      LR5          72      24      12       4.0   0.63    0.0
      LR6          72      24      12       4.0   0.63    0.0
      R1           72      12      12       2.0   1.00    0.0
      R2           72      12      12       2.0   1.00    0.0
      R3           72      12      12       2.0   1.00    0.0

    Family 2: 9 wafers, mean score 0.75

      ######## . . . .########
      ######## . . . .########
      ######## . . . .########
       . . . . . . . . . . . .
       . . . . . . . . . . . .
       . . . . . . . . . . . .

      Suspect  This family  Other wafers  Chance  Evidence
      CVD-1       9/9 100%      0/6   0%  2.0e-4  strong

      Wafer  Compared  Failed  Shared  Expected  Score  Angle
      L1           72      12      12       2.0   1.00    0.0
      L2           72      12      12       2.0   1.00    0.0
      L3           72      12      12       2.0   1.00    0.0
      LR1          72      24      12       4.0   0.63    0.0
      LR2          72      24      12       4.0   0.63    0.0
      LR3          72      24      12       4.0   0.63    0.0
      LR4          72      24      12       4.0   0.63    0.0
      LR5          72      24      12       4.0   0.63    0.0
      LR6          72      24      12       4.0   0.63    0.0

    """
}
