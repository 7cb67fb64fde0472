// Reports with `--watch`, and the names that it refuses.
import server/scenarios { CommandResult }
import /src/helpers { dies_of }
import /src/wafer { Die, Wafer }
import ./whole { blot, find, numbered, report_on, small_grid, spotless, text_of, whole_report }

const rim = dies_of("...... ....XX .....X X....X XX...X XXXXXX")
const untested = List.filled(small_grid.size(), Die.untested)

fn refused(name: Str, reason: Str = "no tested wafer visited it") -> CommandResult {
  CommandResult { exit_code: 2, stderr: "scars: can't watch \"{name}\": {reason}\n" }
}

fn thirteen_wafers() -> List<Wafer> {
  numbered("W", digits: 2, runs: [
    (4, "ETCH-1 CMP-1 CVD-1", blot),
    (1, "ETCH-1 CMP-2 CVD-1", blot),
    (1, "ETCH-2 CMP-1 CVD-1", spotless),
    (3, "ETCH-2 CMP-2 CVD-2", spotless),
    (2, "ETCH-3 CMP-2 CVD-2", spotless),
    (2, "ETCH-3 CMP-3 CVD-2", spotless),
  ])
}

test "added rows come last, once each, in the order that they were first named" with scenarios {
  options = "--watch ETCH-3 --watch ETCH-1 --watch CMP-2 --watch ETCH-3"
  expect report_on(small_grid, thirteen_wafers(), options)
    == whole_report("13 wafers", members: 5, others: 8, findings: """
        Suspect  This family  Other wafers  Chance  Evidence
        ETCH-1      5/5 100%      0/8   0%  7.8e-4  strong
        CVD-1       5/5 100%      1/8  13%  4.7e-3  strong
        CMP-1       4/5  80%      1/8  13%  3.2e-2  weak
        ETCH-3      0/5   0%      4/8  50%   1.0e0  none
        CMP-2       1/5  20%      5/8  63%  9.8e-1  none

        Wafers: W01 W02 W03 W04 W05
      """)
}

test "a watched suspect is shown past --top, and isn't counted among the rest" with scenarios {
  expect report_on(small_grid, thirteen_wafers(), "--top 1 --watch CMP-1")
    == whole_report("13 wafers", members: 5, others: 8, findings: """
        Suspect  This family  Other wafers  Chance  Evidence
        ETCH-1      5/5 100%      0/8   0%  7.8e-4  strong
        CMP-1       4/5  80%      1/8  13%  3.2e-2  weak
        and 1 more, past --top 1

        Wafers: W01 W02 W03 W04 W05
      """)
}

test "the line about --top goes once every suspect is shown" with scenarios {
  options = "--top 1 --watch CMP-2 --watch CMP-1 --watch CVD-1"
  expect report_on(small_grid, thirteen_wafers(), options)
    == whole_report("13 wafers", members: 5, others: 8, findings: """
        Suspect  This family  Other wafers  Chance  Evidence
        ETCH-1      5/5 100%      0/8   0%  7.8e-4  strong
        CMP-2       1/5  20%      5/8  63%  9.8e-1  none
        CMP-1       4/5  80%      1/8  13%  3.2e-2  weak
        CVD-1       5/5 100%      1/8  13%  4.7e-3  strong

        Wafers: W01 W02 W03 W04 W05
      """)
}

// Every wafer was cleaned, and each polisher has its own scrubber.
fn wafers_with_twins() -> List<Wafer> {
  numbered("A", runs: [(4, "CLEAN-1 ETCH-1 CMP-2 SCRUB-2", blot)])
    + numbered("B", runs: [(1, "CLEAN-1 ETCH-1 SCRUB-1 CMP-1", blot)])
    + numbered("C", runs: [(3, "CLEAN-1 ETCH-2 SCRUB-2 CMP-2", spotless)])
    + numbered("D", runs: [(4, "CLEAN-1 ETCH-3 CMP-1 SCRUB-1", spotless)])
}

test "watched twins share one row, where the first of them was named" with scenarios {
  options = "--watch SCRUB-1 --watch ETCH-2 --watch CMP-1"
  expect report_on(small_grid, wafers_with_twins(), options)
    == whole_report("12 wafers", members: 5, others: 7, findings: """
        Suspect          This family  Other wafers  Chance  Evidence
        ETCH-1              5/5 100%      0/7   0%  1.3e-3  strong
        CMP-1 = SCRUB-1     1/5  20%      4/7  57%  9.7e-1  none
        ETCH-2              0/5   0%      3/7  43%   1.0e0  none

        Wafers: A1 A2 A3 A4 B1
      """)
}

test "with lots and no suspect, the table follows the sentence that says so" with scenarios {
  var wafers = List<Wafer>()
  for at, lot in ["A", "B", "C", "D", "E"] {
    runs = List.filled_by(5, slot => {
      route = "ETCH-{if at < 2 { 1 } else { 2 }} CMP-{at % 2 + 1} ROBOT-{slot % 2 + 1}"
      (1, route, if at == 0 and slot < 4 { blot } else { spotless })
    })

    wafers.append(numbered("{lot}-", lot: lot, runs: runs))
  }

  expect report_on(small_grid, wafers, "--watch ETCH-1 --watch ROBOT-2")
    == whole_report("25 wafers in 5 lots", members: 4, others: 21, findings: """
        No machine is unusually common in this family's history.
        Suspect  This family  Other wafers  Hit lots  Other lots  Across  Within  Evidence
        ETCH-1      4/4 100%     6/21  29%       1/1         1/4  4.0e-1       -  none
        ROBOT-2     2/4  50%     8/21  38%       1/1         4/4   1.0e0  6.0e-1  none

        Hit lots: A(4/5)

        Wafers: A-1 A-2 A-3 A-4
      """)
}

test "a machine is added only to the families that don't list it" with scenarios {
  wafers = numbered("W", digits: 2, runs: [
    (3, "ETCH-1 CMP-1", blot),
    (1, "ETCH-1 CMP-2", blot),
    (2, "ETCH-2 CMP-2", rim),
    (1, "ETCH-3 CMP-2", rim),
    (2, "ETCH-2 CMP-1", spotless),
    (2, "ETCH-3 CMP-1", spotless),
  ])

  expect report_on(small_grid, wafers, "--watch CMP-2") == """
    11 wafers on a 6 x 6 grid.
    2 families, and 4 wafers in no family.
    Failure rate in the pictures:  . under 15%  :: 15%+  xx 35%+  ## 60%+

    Family 1: 4 wafers, mean score 1.00

      #### . . . .
      ###### . . .
       .###### . .
       . .###### .
       . . . . . .
       . . . . . .

      Suspect  This family  Other wafers  Chance  Evidence
      ETCH-1      4/4 100%      0/7   0%  3.0e-3  strong
      CMP-2       1/4  25%      3/7  43%  8.9e-1  none

      Wafers: W01 W02 W03 W04

    Family 2: 3 wafers, mean score 1.00

       . . . . . .
       . . . .####
       . . . . .##
      ## . . . .##
      #### . . .##
      ############

      Suspect  This family  Other wafers  Chance  Evidence
      CMP-2       3/3 100%      1/8  13%  2.4e-2  weak

      Wafers: W05 W06 W07

    """
}

test "a family of every wafer has no percentage of other wafers" with scenarios {
  wafers = numbered("W", digits: 2, runs: [(2, "ETCH-1", blot), (1, "ETCH-2", blot)])
  expect report_on(small_grid, wafers, "--watch ETCH-1")
    == whole_report("3 wafers", members: 3, others: 0, findings: """
        No machine is unusually common in this family's history.
        Suspect  This family  Other wafers  Chance  Evidence
        ETCH-1      2/3  67%      0/0    -   1.0e0  none

        Wafers: W01 W02 W03
      """)
}

test "a name in the wrong case is refused" with scenarios {
  expect find("--watch ETCH-1 --watch etch-2", [text_of(small_grid, thirteen_wafers())])
    == refused("etch-2")
}

test "a machine that only an untested wafer visited is refused, even with no family"
    with scenarios {
  wafers = numbered("W", digits: 2, runs: [
    (1, "ETCH-1", spotless),
    (1, "ETCH-2", spotless),
    (1, "ETCH-1 PROBE-9", untested),
  ])
  expect find("--watch PROBE-9", [text_of(small_grid, wafers)]) == refused("PROBE-9")
}

test "a machine that every wafer visited is refused, even after a good name" with scenarios {
  expect find("--watch ETCH-1 --watch CLEAN-1", [text_of(small_grid, wafers_with_twins())])
    == refused("CLEAN-1", "every tested wafer visited it, so it can't be a suspect")
}
