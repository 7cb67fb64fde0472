// Reports on small batches in lots. The whole ones are as the owner gave them.
import ./helpers { dies_of }
import ./parser { Parser }
import ./report { Options, report }
import ./wafer { Die, Grid, Wafer }

const grid = Grid { width: 6, height: 6 }
const scar = dies_of("XX.... XXX... .XXX.. ..XXX. ...... ......")

// Each letter is a wafer, which is scarred (X), clean (.) or untested (-). It takes the route with
// the same index, and the last route serves for the rest.
fn lot(name: Str, letters: Str, routes: [Str]) -> List<Wafer> {
  kinds = dies_of(letters)
  List.filled_by(kinds.size, at => Wafer {
    name: "{name}-{at + 1}",
    lot: name,
    machines: "CLEAN-1 {routes[min(at, routes.size - 1)]}".words().map(word => copy word),
    dies: if kinds[at] is :failed { scar } else { List.filled(grid.size(), kinds[at]) },
  })
}

fn report_on(files: [List<Wafer>], options: Options = Options { details: false }) -> Text {
  var parser = Parser()
  for wafers in files {
    for wafer in wafers { _ = parser.add_lines(wafer.to_text(grid)) }
    parser.end_file()
  }

  report(parser.finish() else panic("there are wafers"), options)
}

// A report on one family, with the lines that all these cases share put in.
fn whole_report(summary: Str, left_out: Str?, member_count: Size, findings: Str) -> Text {
  note = if left_out is some(names) { "Left out, with no tested die: {names}\n\n" } else { "" }
  """
    {summary}
    Failure rate in the pictures:  . under 15%  :: 15%+  xx 35%+  ## 60%+

    {note}Family 1: {member_count} wafers, mean score 1.00

      #### . . . .
      ###### . . .
       .###### . .
       . .###### .
       . . . . . .
       . . . . . .

    {findings}

    """
}

test "the first line counts the lots that have a tested wafer" {
  untested = lot("A", "--", ["M"])
  expect report_on([untested]).starts_with("0 wafers in 0 lots on a 6 x 6 grid.\n")
  expect report_on([untested, lot("B", ".-.", ["M"])], Options { rotations: 4, details: false })
    .starts_with("2 wafers in 1 lot on a 6 x 6 grid, compared in 4 rotations.\n")
}

test "the hit lots are listed by name, and wrapped as wafers are" {
  var wafers = lot("CLEAN", "...", ["M"])
  for number in 3..=12 {
    // The names of the wafers don't sort as those of their lots do.
    for wafer in lot("W{20 - number}", "XX.-", ["M"]) {
      wafers.push(Wafer { ..wafer, lot: "L{number}" })
    }
  }

  expect report_on([wafers]).contains("""
      Hit lots: L10(2/3) L11(2/3) L12(2/3) L3(2/3) L4(2/3) L5(2/3) L6(2/3) L7(2/3)
      L8(2/3) L9(2/3)

      Wafers:
    """)
}

test "--details gives each wafer's lot, and equal shares leave no lot hit" {
  summary = "6 wafers in 2 lots on a 6 x 6 grid.\n1 family, and 2 wafers in no family."
  wafers = lot("A", "XX.", ["M"]) + lot("LOT-B", ".XX", ["M"])
  expect report_on([wafers], Options { details: true }) == whole_report(summary, none, 4, """
      No machine is unusually common in this family's history.

      Hit lots: none

      Wafer    Lot    Compared  Failed  Shared  Expected  Score  Angle
      A-1      A            36      11      11       3.4   1.00    0.0
      A-2      A            36      11      11       3.4   1.00    0.0
      LOT-B-2  LOT-B        36      11      11       3.4   1.00    0.0
      LOT-B-3  LOT-B        36      11      11       3.4   1.00    0.0
    """)
}
