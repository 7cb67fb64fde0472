// Reports on which lots are hit, when some are worse than others.
import server/scenarios
import /src/helpers { dies_of }
import /src/wafer { Die, Grid, Wafer }
import ./whole { blot, numbered, report_on, small_grid, whole_report }

const grid = Grid { width: 6, height: 5 }
const scar = dies_of("XX.... XXX... .XXX.. ...... ......")

// Lots of one size, named from A. Each route comes with how many wafers are scarred in each of its
// lots.
fn scarred_lots(size: Size, routes: [(Text, List<Int>)], scar_map: [Die] = scar) -> List<Wafer> {
  clean = List.filled(scar_map.size, Die.passed)
  var wafers = List<Wafer>(), letter: u8 = 'A'
  for (route, counts) in routes {
    for count in counts {
      name = "{Char(letter)}"
      wafers.append(numbered(name, lot: name, runs: [
        (count, route, copy scar_map),
        (size - count, route, clean),
      ]))
      letter += 1
    }
  }

  wafers
}

test "one worse lot doesn't clear the guilty machine" with scenarios {
  wafers = scarred_lots(5, [("ETCH-3", [5, 1, 1, 1]), ("ETCH-1", [0, 0, 0, 0])])
  expect report_on(grid, wafers, "--watch ETCH-1")
    == whole_report("40 wafers in 8 lots", members: 8, others: 32, scar: scar, findings: """
          Suspect  This family  Other wafers  Hit lots  Other lots  Across  Within  Evidence
          ETCH-3      8/8 100%    12/32  38%       4/4         0/4  1.4e-2       -  strong
          ETCH-1      0/8   0%    20/32  63%       0/4         4/4   1.0e0       -  none

          Hit lots: A(5/5) B(1/5) C(1/5) D(1/5)

          Wafers: A1 A2 A3 A4 A5 B1 C1 D1
        """)
}

test "nor does a lot with 12 rings, among nine with 3" with scenarios {
  wafers = scarred_lots(25, [
    ("ETCH-3", [12]),
    ("ETCH-3", List.filled(9, 3)),
    ("ETCH-1", List.filled(10, 0)),
  ])
  text = report_on(grid, wafers)
  expect text.contains("10/10        0/10  5.4e-6       -  strong")
  expect text.contains("Hit lots: A(12/25) B(3/25)") and text.contains("J(3/25)")
}

test "the cut stays if hitting every lot with a member would only make a machine weak"
    with scenarios {
  wafers = scarred_lots(5, [
    ("ETCH-3 CMP-1", [5]),
    ("ETCH-3 CMP-2", [1]),
    ("ETCH-3 CMP-1", [1]),
    ("ETCH-3 CMP-2", [1]),
    ("ETCH-1 CMP-1", [0]),
    ("ETCH-1 CMP-2", [0]),
    ("ETCH-1 CMP-1", [0]),
    ("ETCH-1 CMP-2", [0]),
  ])

  expect report_on(grid, wafers, "--watch ETCH-3")
    == whole_report("40 wafers in 8 lots", members: 8, others: 32, scar: scar, findings: """
          No machine is unusually common in this family's history.
          Suspect  This family  Other wafers  Hit lots  Other lots  Across  Within  Evidence
          ETCH-3      8/8 100%    12/32  38%       1/1         3/7  5.0e-1       -  none

          Hit lots: A(5/5)

          Wafers: A1 A2 A3 A4 A5 B1 C1 D1
        """)
}

test "the cut stays if it gives a lower chance" with scenarios {
  wafers = scarred_lots(3, [("ETCH-3", [3, 3, 3, 3, 3]), ("ETCH-1", [1, 0, 0, 0, 0, 0, 0])])
  expect report_on(grid, wafers)
    == whole_report("36 wafers in 12 lots", members: 16, others: 20, scar: scar, findings: """
          Suspect  This family  Other wafers  Hit lots  Other lots  Across  Within  Evidence
          ETCH-3    15/16  94%     0/20   0%       5/5         0/7  1.3e-3       -  strong

          Hit lots: A(3/3) B(3/3) C(3/3) D(3/3) E(3/3)

          Wafers: A1 A2 A3 B1 B2 B3 C1 C2 C3 D1 D2 D3 E1 E2 E3 F1
        """)
}

test "a tie keeps the cut, though it's between two machines" with scenarios {
  // CMP-2 saw just the 4 worst of 10 lots, and ETCH-3 just the 6 with a member. Both are 1 in 210.
  wafers =
    scarred_lots(5, [("ETCH-3 CMP-2", [5, 5, 5, 5]), ("ETCH-3", [1, 1]), ("ETCH-1", [0, 0, 0, 0])])
  expect report_on(grid, wafers).contains("Hit lots: A(5/5) B(5/5) C(5/5) D(5/5)\n")
}

test "watching the machine that lost a tie doesn't move the cut" with scenarios {
  routes: List<(Text, List<Int>)> = [
    ("ETCH-3 CMP-2", [5, 5, 5, 5]),
    ("ETCH-3", [1, 1]),
    ("ETCH-1", [0, 0, 0, 0]),
  ]
  expect report_on(small_grid, scarred_lots(5, routes, blot), "--watch ETCH-3")
    == whole_report("50 wafers in 10 lots", members: 22, others: 28, findings: """
        Suspect  This family  Other wafers  Hit lots  Other lots  Across  Within  Evidence
        CMP-2     20/22  91%     0/28   0%       4/4         0/6  4.8e-3       -  strong
        ETCH-3    22/22 100%     8/28  29%       4/4         2/6  7.1e-2       -  none

        Hit lots: A(5/5) B(5/5) C(5/5) D(5/5)

        Wafers: A1 A2 A3 A4 A5 B1 B2 B3 B4 B5 C1 C2 C3 C4 C5 D1 D2 D3 D4 D5 E1 F1
      """)
}
