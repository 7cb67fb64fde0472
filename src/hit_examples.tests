// Which lots are hit, when some are worse than others. The whole reports are as the owner gave
// them.
import ./helpers { batch_with, dies_of }
import ./report { Options, report }
import ./wafer { Die, Grid, Wafer }

const grid = Grid { width: 6, height: 5 }
const scar = dies_of("XX.... XXX... .XXX.. ...... ......")

// Each lot is given by its route and how many of its wafers are scarred. They're named from A.
fn report_on(size: Size, lots: [(Str, Int)], watch: List<Text> = []) -> Text {
  var wafers = List<Wafer>()
  for at, (route, scarred_count) in lots {
    name = "{Char(u8(65 + at))}"
    for slot in 0..size {
      wafers.push(Wafer {
        name: "{name}{slot + 1}",
        lot: name,
        machines: route.words().map(word => copy word),
        dies: if slot < scarred_count { scar } else { List.filled(grid.size(), Die.passed) },
      })
    }
  }

  report(batch_with(grid, wafers), Options { watch, details: false })
}

// A report on one family, with the lines that all these cases share put in.
fn whole_report(wafer_count: Size, lot_count: Size, member_count: Size, findings: Str) -> Text {
  """
    {wafer_count} wafers in {lot_count} lots on a 6 x 5 grid.
    1 family, and {wafer_count - member_count} wafers in no family.
    Failure rate in the pictures:  . under 15%  :: 15%+  xx 35%+  ## 60%+

    Family 1: {member_count} wafers, mean score 1.00

      #### . . . .
      ###### . . .
       .###### . .
       . . . . . .
       . . . . . .

    {findings}
    """
}

fn lots_on(route: Str, scarred_counts: [Int]) -> List<(Str, Int)> {
  scarred_counts.map(count => (route, count))
}

test "one worse lot doesn't clear the guilty machine" {
  lots = lots_on("ETCH-3", [5, 1, 1, 1]) + lots_on("ETCH-1", [0; 4])
  expect report_on(5, lots, ["ETCH-1"]) == whole_report(40, 8, 8, """
      Suspect  This family  Other wafers  Hit lots  Other lots  Across  Within  Evidence
      ETCH-3      8/8 100%    12/32  38%       4/4         0/4  1.4e-2       -  strong
      ETCH-1      0/8   0%    20/32  63%       0/4         4/4   1.0e0       -  none

      Hit lots: A(5/5) B(1/5) C(1/5) D(1/5)

      Wafers: A1 A2 A3 A4 A5 B1 C1 D1

    """)
}

test "nor does a lot with 12 rings, among nine with 3" {
  lots = lots_on("ETCH-3", [12]) + lots_on("ETCH-3", [3; 9]) + lots_on("ETCH-1", [0; 10])
  text = report_on(25, lots)
  expect text.contains("10/10        0/10  5.4e-6       -  strong")
  expect text.contains("Hit lots: A(12/25) B(3/25)") and text.contains("J(3/25)")
}

test "the cut stays if hitting every lot with a member would only make a machine weak" {
  lots = lots_on("ETCH-3 CMP-1", [5])
    + lots_on("ETCH-3 CMP-2", [1])
    + lots_on("ETCH-3 CMP-1", [1])
    + lots_on("ETCH-3 CMP-2", [1])
    + ["ETCH-1 CMP-1", "ETCH-1 CMP-2", "ETCH-1 CMP-1", "ETCH-1 CMP-2"].map(route => (route, 0))

  expect report_on(5, lots, ["ETCH-3"]) == whole_report(40, 8, 8, """
      No machine is unusually common in this family's history.
      Suspect  This family  Other wafers  Hit lots  Other lots  Across  Within  Evidence
      ETCH-3      8/8 100%    12/32  38%       1/1         3/7  5.0e-1       -  none

      Hit lots: A(5/5)

      Wafers: A1 A2 A3 A4 A5 B1 C1 D1

    """)
}

test "the cut stays if it gives a lower chance" {
  lots = lots_on("ETCH-3", [3; 5]) + lots_on("ETCH-1", [1]) + lots_on("ETCH-1", [0; 6])
  expect report_on(3, lots) == whole_report(36, 12, 16, """
      Suspect  This family  Other wafers  Hit lots  Other lots  Across  Within  Evidence
      ETCH-3    15/16  94%     0/20   0%       5/5         0/7  1.3e-3       -  strong

      Hit lots: A(3/3) B(3/3) C(3/3) D(3/3) E(3/3)

      Wafers: A1 A2 A3 B1 B2 B3 C1 C2 C3 D1 D2 D3 E1 E2 E3 F1

    """)
}

test "a tie keeps the cut, though it's between two machines" {
  // CMP-2 saw just the 4 worst of 10 lots, and ETCH-3 just the 6 with a member. Both are 1 in 210.
  lots = lots_on("ETCH-3 CMP-2", [5; 4]) + lots_on("ETCH-3", [1; 2]) + lots_on("ETCH-1", [0; 4])
  expect report_on(5, lots).contains("Hit lots: A(5/5) B(5/5) C(5/5) D(5/5)\n")
}
