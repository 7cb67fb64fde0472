// Runs of `find --watch`. The whole reports are as the owner gave them.
import server/scenarios { CommandResult, run_command }
import ./main

const scar = "XX.... XXX... .XXX.. ..XXX. ...... ......"
const rim = "...... ....XX .....X X....X XX...X XXXXXX"
const clean = "...... ...... ...... ...... ...... ......"
const untested = "------ ------ ------ ------ ------ ------"

// Each run is so many wafers with one map and one route. They're numbered from W01.
fn input_of(runs: [(Int, Str, Str)]) -> Text {
  var text = "", number = 0
  for (count, map, route) in runs {
    for _ in 0..count {
      number += 1
      text.add("wafer W{number.zero_pad(2)}\nmachines {route}\n{map.replace(" ", "\n")}\n")
    }
  }

  text
}

fn find(options: Str, input: Str) -> CommandResult {
  var outcome: CommandResult? = none
  scenarios.run(main.main, autostart: false, () => {
    outcome = run_command("find {options}", input: input)
  })

  outcome else panic("the scene has run")
}

fn printed(stdout: Str) -> CommandResult { CommandResult { exit_code: 0, stdout } }

fn never_visited(name: Str) -> CommandResult {
  CommandResult {
    exit_code: 2,
    stderr: "scars: can't watch \"{name}\": no tested wafer visited it\n",
  }
}

fn thirteen_wafers() -> Text {
  input_of([
    (4, scar, "ETCH-1 CMP-1 CVD-1"),
    (1, scar, "ETCH-1 CMP-2 CVD-1"),
    (1, clean, "ETCH-2 CMP-1 CVD-1"),
    (3, clean, "ETCH-2 CMP-2 CVD-2"),
    (2, clean, "ETCH-3 CMP-2 CVD-2"),
    (2, clean, "ETCH-3 CMP-3 CVD-2"),
  ])
}

// The whole report on those thirteen.
fn with_table(table: Str) -> CommandResult {
  printed("""
    13 wafers on a 6 x 6 grid.
    1 family, and 8 wafers in no family.
    Failure rate in the pictures:  . under 15%  :: 15%+  xx 35%+  ## 60%+

    Family 1: 5 wafers, mean score 1.00

      #### . . . .
      ###### . . .
       .###### . .
       . .###### .
       . . . . . .
       . . . . . .

    {table}

      Wafers: W01 W02 W03 W04 W05

    """)
}

test "added rows come last, once each, in the order that they were first named" with scenarios {
  expect find("--watch ETCH-3 --watch ETCH-1 --watch CMP-2 --watch ETCH-3", thirteen_wafers())
    == with_table("""
        Suspect  This family  Other wafers  Chance  Evidence
        ETCH-1      5/5 100%      0/8   0%  7.8e-4  strong
        CVD-1       5/5 100%      1/8  13%  4.7e-3  strong
        CMP-1       4/5  80%      1/8  13%  3.2e-2  weak
        ETCH-3      0/5   0%      4/8  50%   1.0e0  none
        CMP-2       1/5  20%      5/8  63%  9.8e-1  none
      """)
}

test "a watched suspect is shown past --top, and isn't counted among the rest" with scenarios {
  expect find("--top 1 --watch CMP-1", thirteen_wafers()) == with_table("""
      Suspect  This family  Other wafers  Chance  Evidence
      ETCH-1      5/5 100%      0/8   0%  7.8e-4  strong
      CMP-1       4/5  80%      1/8  13%  3.2e-2  weak
      and 1 more, past --top 1
    """)
}

test "the line about --top goes once every suspect is shown" with scenarios {
  expect find("--top 1 --watch CMP-2 --watch CMP-1 --watch CVD-1", thirteen_wafers())
    == with_table("""
        Suspect  This family  Other wafers  Chance  Evidence
        ETCH-1      5/5 100%      0/8   0%  7.8e-4  strong
        CMP-2       1/5  20%      5/8  63%  9.8e-1  none
        CMP-1       4/5  80%      1/8  13%  3.2e-2  weak
        CVD-1       5/5 100%      1/8  13%  4.7e-3  strong
      """)
}

test "with lots and no suspect, the table follows the sentence that says so" with scenarios {
  var input = ""
  for at, lot in ["A", "B", "C", "D", "E"] {
    for slot in 1..=5 {
      route = "ETCH-{if at < 2 { 1 } else { 2 }} CMP-{at % 2 + 1} ROBOT-{2 - slot % 2}"
      map = if at == 0 and slot < 5 { scar } else { clean }
      input.add("wafer {lot}-{slot}\nlot {lot}\nmachines {route}\n{map.replace(" ", "\n")}\n")
    }
  }

  expect find("--watch ETCH-1 --watch ROBOT-2", input) == printed("""
    25 wafers in 5 lots on a 6 x 6 grid.
    1 family, and 21 wafers in no family.
    Failure rate in the pictures:  . under 15%  :: 15%+  xx 35%+  ## 60%+

    Family 1: 4 wafers, mean score 1.00

      #### . . . .
      ###### . . .
       .###### . .
       . .###### .
       . . . . . .
       . . . . . .

      No machine is unusually common in this family's history.
      Suspect  This family  Other wafers  Hit lots  Other lots  Across  Within  Evidence
      ETCH-1      4/4 100%     6/21  29%       1/1         1/4  4.0e-1       -  none
      ROBOT-2     2/4  50%     8/21  38%       1/1         4/4   1.0e0  6.0e-1  none

      Hit lots: A(4/5)

      Wafers: A-1 A-2 A-3 A-4

    """)
}

test "a machine is added only to the families that don't list it" with scenarios {
  input = input_of([
    (3, scar, "ETCH-1 CMP-1"),
    (1, scar, "ETCH-1 CMP-2"),
    (2, rim, "ETCH-2 CMP-2"),
    (1, rim, "ETCH-3 CMP-2"),
    (2, clean, "ETCH-2 CMP-1"),
    (2, clean, "ETCH-3 CMP-1"),
  ])

  expect find("--watch CMP-2", input) == printed("""
    11 wafers on a 6 x 6 grid.
    2 families, and 4 wafers in no family.
    Failure rate in the pictures:  . under 15%  :: 15%+  xx 35%+  ## 60%+

    Family 1: 4 wafers, mean score 1.00

      #### . . . .
      ###### . . .
       .###### . .
       . .###### .
       . . . . . .
       . . . . . .

      Suspect  This family  Other wafers  Chance  Evidence
      ETCH-1      4/4 100%      0/7   0%  3.0e-3  strong
      CMP-2       1/4  25%      3/7  43%  8.9e-1  none

      Wafers: W01 W02 W03 W04

    Family 2: 3 wafers, mean score 1.00

       . . . . . .
       . . . .####
       . . . . .##
      ## . . . .##
      #### . . .##
      ############

      Suspect  This family  Other wafers  Chance  Evidence
      CMP-2       3/3 100%      1/8  13%  2.4e-2  weak

      Wafers: W05 W06 W07

    """)
}

test "a family of every wafer has no percentage of other wafers" with scenarios {
  input = input_of([(2, scar, "ETCH-1"), (1, scar, "ETCH-2")])
  expect find("--watch ETCH-1", input) == printed("""
    3 wafers on a 6 x 6 grid.
    1 family, and 0 wafers in no family.
    Failure rate in the pictures:  . under 15%  :: 15%+  xx 35%+  ## 60%+

    Family 1: 3 wafers, mean score 1.00

      #### . . . .
      ###### . . .
       .###### . .
       . .###### .
       . . . . . .
       . . . . . .

      No machine is unusually common in this family's history.
      Suspect  This family  Other wafers  Chance  Evidence
      ETCH-1      2/3  67%      0/0    -   1.0e0  none

      Wafers: W01 W02 W03

    """)
}

test "a name in the wrong case is refused" with scenarios {
  expect find("--watch ETCH-1 --watch etch-2", thirteen_wafers()) == never_visited("etch-2")
}

test "a machine that only an untested wafer visited is refused, even with no family"
    with scenarios {
  input = input_of([(1, clean, "ETCH-1"), (1, clean, "ETCH-2"), (1, untested, "ETCH-1 PROBE-9")])
  expect find("--watch PROBE-9", input) == never_visited("PROBE-9")
}
