// Reports on small batches in lots. The whole ones are as the owner gave them.
import ./helpers { dies_of }
import ./parser { Parser }
import ./report { Options, report }
import ./wafer { Die, Grid, Wafer }

const grid = Grid { width: 6, height: 6 }
const scar = dies_of("XX.... XXX... .XXX.. ..XXX. ...... ......")

// Each letter is a wafer, which is scarred (X), clean (.) or untested (-). It takes the route with
// the same index, and the last route serves for the rest.
fn lot(name: Str, letters: Str, routes: [Str]) -> List<Wafer> {
  kinds = dies_of(letters)
  List.filled_by(kinds.size, at => Wafer {
    name: "{name}-{at + 1}",
    lot: name,
    machines: "CLEAN-1 {routes[min(at, routes.size - 1)]}".words().map(word => copy word),
    dies: if kinds[at] is :failed { scar } else { List.filled(grid.size(), kinds[at]) },
  })
}

fn report_on(files: [List<Wafer>], options: Options = Options { details: false }) -> Text {
  var parser = Parser()
  for wafers in files {
    for wafer in wafers { _ = parser.add_lines(wafer.to_text(grid)) }
    parser.end_file()
  }

  report(parser.finish() else panic("there are wafers"), options)
}

// A report on one family, with the lines that all these cases share put in.
fn whole_report(summary: Str, left_out: Str?, member_count: Size, findings: Str) -> Text {
  note = if left_out is some(names) { "Left out, with no tested die: {names}\n\n" } else { "" }
  """
    {summary}
    Failure rate in the pictures:  . under 15%  :: 15%+  xx 35%+  ## 60%+

    {note}Family 1: {member_count} wafers, mean score 1.00

      #### . . . .
      ###### . . .
       .###### . .
       . .###### .
       . . . . . .
       . . . . . .

    {findings}

    """
}

test "the first line counts the lots that have a tested wafer" {
  untested = lot("A", "--", ["M"])
  expect report_on([untested]).starts_with("0 wafers in 0 lots on a 6 x 6 grid.\n")
  expect report_on([untested, lot("B", ".-.", ["M"])], Options { rotations: 4, details: false })
    .starts_with("2 wafers in 1 lot on a 6 x 6 grid, compared in 4 rotations.\n")
}

test "the hit lots are listed by name, and wrapped as wafers are" {
  var wafers = lot("CLEAN", "...", ["M"])
  for number in 3..=12 {
    // The names of the wafers don't sort as those of their lots do.
    for wafer in lot("W{20 - number}", "XX.-", ["M"]) {
      wafers.push(Wafer { ..wafer, lot: "L{number}" })
    }
  }

  expect report_on([wafers]).contains("""
      Hit lots: L10(2/3) L11(2/3) L12(2/3) L3(2/3) L4(2/3) L5(2/3) L6(2/3) L7(2/3)
      L8(2/3) L9(2/3)

      Wafers:
    """)
}

test "--details gives each wafer's lot, and equal shares leave no lot hit" {
  summary = "6 wafers in 2 lots on a 6 x 6 grid.\n1 family, and 2 wafers in no family."
  wafers = lot("A", "XX.", ["M"]) + lot("LOT-B", ".XX", ["M"])
  expect report_on([wafers], Options { details: true }) == whole_report(summary, none, 4, """
      No machine is unusually common in this family's history.

      Hit lots: none

      Wafer    Lot    Compared  Failed  Shared  Expected  Score  Angle
      A-1      A            36      11      11       3.4   1.00    0.0
      A-2      A            36      11      11       3.4   1.00    0.0
      LOT-B-2  LOT-B        36      11      11       3.4   1.00    0.0
      LOT-B-3  LOT-B        36      11      11       3.4   1.00    0.0
    """)
}

test "one scarred lot is no evidence against the machines on its route" {
  wafers = lot("A", "XXXXXX", ["ETCH-1 CMP-1"])
    + lot("B", "....", ["ETCH-1 CMP-2"])
    + lot("C", "....", ["ETCH-2 CMP-1"])
    + lot("D", "......", ["ETCH-2 CMP-2"])
    + lot("E", "....", ["ETCH-3 CMP-2"])

  summary = "24 wafers in 5 lots on a 6 x 6 grid.\n1 family, and 18 wafers in no family."
  expect report_on([wafers]) == whole_report(summary, none, 6, """
      No machine is unusually common in this family's history.

      Hit lots: A(6/6)

      Wafers: A-1 A-2 A-3 A-4 A-5 A-6
    """)
}

test "lots may be scattered over files, and an untested wafer counts in none" {
  var wafers = lot("E", "X...", ["CMP-1 ETCH-1"]) + lot("F", "..", ["CMP-1 ETCH-1"])
  for (name, letters) in [("A", "XXX"), ("B", "XX-"), ("C", "X.X"), ("D", "XX")] {
    wafers.append(lot(name, letters, ["CMP-2 SCRUB-2 ETCH-1"]))
  }

  for name in ["G", "H"] { wafers.append(lot(name, "..", ["CMP-1 ETCH-2"])) }
  for name in ["I", "J"] { wafers.append(lot(name, "..", ["CMP-3 ETCH-2"])) }
  for name in ["K", "L"] { wafers.append(lot(name, ".", ["CMP-3 ETCH-2"])) }
  wafers.append(lot("M", "--", ["CMP-2 ETCH-2"]))

  // Every other wafer goes in the second file, from last to first.
  pairs = wafers.chunks(2)
  files = [pairs.map(pair => pair[0]), pairs.filter_map(pair => pair.get(1)).reversed()]

  summary = "26 wafers in 12 lots on a 6 x 6 grid.\n1 family, and 16 wafers in no family."
  expect report_on(files) == whole_report(summary, "B-3 M-1 M-2", 10, """
      Suspect          This family  Other wafers  Hit lots  Other lots  Across  Within  Evidence
      CMP-2 = SCRUB-2    9/10  90%     1/16   6%       4/4         0/8  2.0e-3       -  strong
      ETCH-1            10/10 100%     6/16  38%       4/4         2/8  3.0e-2       -  weak

      Hit lots: A(3/3) B(2/2) C(2/3) D(2/2)

      Wafers: A-1 A-2 A-3 B-1 B-2 C-1 C-3 D-1 D-2 E-1
    """)
}

// Three lots, of which one chamber saw just the scarred half.
fn split_lots() -> List<Wafer> {
  routes = ["ETCH-3 ETCH-3.A", "ETCH-3 ETCH-3.A", "ETCH-3 ETCH-3.B"]
  ["A", "B", "C"].flat_map(name => lot(name, "..XX", routes))
}

test "a chamber is caught within lots, even if no lot is hit" {
  summary = "12 wafers in 3 lots on a 6 x 6 grid.\n1 family, and 6 wafers in no family."
  expect report_on([split_lots()], Options { details: true }) == whole_report(summary, none, 6, """
      Suspect   This family  Other wafers  Hit lots  Other lots  Across  Within  Evidence
      ETCH-3.B     6/6 100%      0/6   0%       0/0         3/3   1.0e0  4.6e-3  strong

      Hit lots: none

      Wafer  Lot  Compared  Failed  Shared  Expected  Score  Angle
      A-3    A          36      11      11       3.4   1.00    0.0
      A-4    A          36      11      11       3.4   1.00    0.0
      B-3    B          36      11      11       3.4   1.00    0.0
      B-4    B          36      11      11       3.4   1.00    0.0
      C-3    C          36      11      11       3.4   1.00    0.0
      C-4    C          36      11      11       3.4   1.00    0.0
    """)
}

test "a history that splits a lot counts as two tries" {
  wafers =
    split_lots() + "D E F G H I J".words().list().flat_map(name => lot(name, "..", ["ETCH-1"]))
  summary = "26 wafers in 10 lots on a 6 x 6 grid.\n1 family, and 20 wafers in no family."
  expect report_on([wafers]) == whole_report(summary, none, 6, """
      Suspect   This family  Other wafers  Hit lots  Other lots  Across  Within  Evidence
      ETCH-3.B     6/6 100%     0/20   0%       3/3         0/7  8.3e-3  4.6e-3  strong
      ETCH-3       6/6 100%     6/20  30%       3/3         0/7  8.3e-3       -  weak

      Hit lots: A(2/4) B(2/4) C(2/4)

      Wafers: A-3 A-4 B-3 B-4 C-3 C-4
    """)
}

test "a machine that saw little of the family can stand out within lots" {
  wafers = lot("A", "XXXXXXXX", ["CMP-1"])
    + lot("B", "XXX...", ["CMP-1 ROBOT-4", "CMP-1 ROBOT-4", "CMP-1 ROBOT-4", "CMP-1"])
    + lot("C", "XX..", ["CMP-2 ROBOT-4", "CMP-2 ROBOT-4", "CMP-2"])
    + lot("D", "........", ["CMP-2 ROBOT-4"])

  summary = "26 wafers in 4 lots on a 6 x 6 grid.\n1 family, and 13 wafers in no family."
  expect report_on([wafers]) == whole_report(summary, none, 13, """
      Suspect  This family  Other wafers  Hit lots  Other lots  Across  Within  Evidence
      ROBOT-4    5/13  38%     8/13  62%       0/1         3/3   1.0e0  8.3e-3  strong

      Hit lots: A(8/8)

      Wafers: A-1 A-2 A-3 A-4 A-5 A-6 A-7 A-8 B-1 B-2 B-3 C-1 C-2
    """)
}

test "of tied suspects, the one that saw more members comes first" {
  (a, b) = ("ETCH-3 ETCH-3.A", "ETCH-3 ETCH-3.B")
  wafers = lot("A", "XXX", [a, b])
    + lot("B", "XXX", [a, b])
    + lot("C", "X.X", [a, a, b])
    + lot("D", "XX", [a, b])
    + ["E", "F", "G", "H", "I"].flat_map(name => lot(name, "..", ["ETCH-1"]))

  summary = "21 wafers in 9 lots on a 6 x 6 grid.\n1 family, and 11 wafers in no family."
  expect report_on([wafers], Options { top: 2, details: false })
    == whole_report(summary, none, 10, """
        Suspect   This family  Other wafers  Hit lots  Other lots  Across  Within  Evidence
        ETCH-3     10/10 100%     1/11   9%       4/4         0/5  7.9e-3       -  weak
        ETCH-3.B    6/10  60%     0/11   0%       4/4         0/5  7.9e-3  6.7e-1  weak
        and 1 more, past --top 2

        Hit lots: A(3/3) B(3/3) C(2/3) D(2/2)

        Wafers: A-1 A-2 A-3 B-1 B-2 B-3 C-1 C-3 D-1 D-2
      """)
}

// The first word of each row of the only table of suspects.
fn suspects_in(text: Str) -> List<Text> {
  table = text.split_text("\n\n").first_where(one => one.starts_with("  Suspect")) else return []
  table.lines()[1..].map(line => copy line.words().list()[0])
}

test "then comes the one that saw fewer other wafers, and then names decide" {
  // Each of the machines saw all the members, and some of one other lot.
  wafers = ["A", "B", "C", "D"].flat_map(name => lot(name, "X", ["P Q R"]))
    + lot("E", "..", ["P"])
    + lot("F", ".", ["R"])
    + lot("G", ".", ["Q"])
    + ["H", "I", "J"].flat_map(name => lot(name, ".", ["OVEN"]))

  expect suspects_in(report_on([wafers])) == ["Q", "R", "P"]
}

test "a chance across lots ties with the same one within them, however they round" {
  // MOST saw just the two hit lots, and FEW just the two members of a lot as large as the count of
  // lots. So both picked 2 of that many.
  count = each(7..=30)
  var wafers = lot("A", "XXXXXXXX", ["MOST"]) + lot("B", "XXXXXXXX", ["MOST"])
  wafers.append(lot("C", "XX" + ".".repeat(count - 2), ["FEW", "FEW", "OVEN"]))
  for number in 3..count { wafers.append(lot("L{number}", ".", ["OVEN"])) }
  expect suspects_in(report_on([wafers])) == ["MOST", "FEW"]
}
