// Reports on batches in lots: what's printed of the lots, and how machines are judged by them.
import server/scenarios
import /src/helpers { dies_of }
import /src/wafer { Wafer }
import ./whole {
  blot, find, numbered, printed, report_on, small_grid, suspect_rows, text_of, whole_report,
}

// Each letter is a wafer, which is scarred (X), clean (.) or untested (-). It takes the route with
// the same index, and the last route serves for the rest.
fn lot(name: Str, letters: Str, routes: [Str]) -> List<Wafer> {
  kinds = dies_of(letters)
  runs = List.filled_by(kinds.size, at => {
    dies = if kinds[at] is :failed { blot } else { List.filled(blot.size, kinds[at]) }
    (1, "CLEAN-1 {routes[min(at, routes.size - 1)]}", dies)
  })

  numbered("{name}-", lot: name, runs: runs)
}

test "the first line counts the lots that have a tested wafer" with scenarios {
  untested = lot("A", "--", ["M"])
  expect report_on(small_grid, untested).starts_with("0 wafers in 0 lots on a 6 x 6 grid.\n")

  files = [untested, lot("B", ".-.", ["M"])].map(wafers => text_of(small_grid, wafers))
  expect printed(find("--rotations 4", files))
    .starts_with("2 wafers in 1 lot on a 6 x 6 grid, compared in 4 rotations.\n")
}

test "the hit lots are listed by name, and wrapped as wafers are" with scenarios {
  var wafers = lot("CLEAN", "...", ["M"])
  for number in 3..=12 {
    // The names of the wafers don't sort as those of their lots do.
    for wafer in lot("W{20 - number}", "XX.-", ["M"]) {
      wafers.push(Wafer { ..wafer, lot: "L{number}" })
    }
  }

  expect report_on(small_grid, wafers).contains("""
      Hit lots: L10(2/3) L11(2/3) L12(2/3) L3(2/3) L4(2/3) L5(2/3) L6(2/3) L7(2/3)
      L8(2/3) L9(2/3)

      Wafers:
    """)
}

test "--details gives each wafer's lot, and equal shares leave no lot hit" with scenarios {
  wafers = lot("A", "XX.", ["M"]) + lot("LOT-B", ".XX", ["M"])
  expect report_on(small_grid, wafers, "--details")
    == whole_report("6 wafers in 2 lots", members: 4, others: 2, findings: """
        No machine is unusually common in this family's history.

        Hit lots: none

        Wafer    Lot    Compared  Failed  Shared  Expected  Score  Angle
        A-1      A            36      11      11       3.4   1.00    0.0
        A-2      A            36      11      11       3.4   1.00    0.0
        LOT-B-2  LOT-B        36      11      11       3.4   1.00    0.0
        LOT-B-3  LOT-B        36      11      11       3.4   1.00    0.0
      """)
}

test "one scarred lot is no evidence against the machines on its route" with scenarios {
  wafers = lot("A", "XXXXXX", ["ETCH-1 CMP-1"])
    + lot("B", "....", ["ETCH-1 CMP-2"])
    + lot("C", "....", ["ETCH-2 CMP-1"])
    + lot("D", "......", ["ETCH-2 CMP-2"])
    + lot("E", "....", ["ETCH-3 CMP-2"])

  expect report_on(small_grid, wafers)
    == whole_report("24 wafers in 5 lots", members: 6, others: 18, findings: """
        No machine is unusually common in this family's history.

        Hit lots: A(6/6)

        Wafers: A-1 A-2 A-3 A-4 A-5 A-6
      """)
}

test "lots may be scattered over files, and an untested wafer counts in none" with scenarios {
  var wafers = lot("E", "X...", ["CMP-1 ETCH-1"]) + lot("F", "..", ["CMP-1 ETCH-1"])
  for (name, letters) in [("A", "XXX"), ("B", "XX-"), ("C", "X.X"), ("D", "XX")] {
    wafers.append(lot(name, letters, ["CMP-2 SCRUB-2 ETCH-1"]))
  }

  for name in ["G", "H"] { wafers.append(lot(name, "..", ["CMP-1 ETCH-2"])) }
  for name in ["I", "J"] { wafers.append(lot(name, "..", ["CMP-3 ETCH-2"])) }
  for name in ["K", "L"] { wafers.append(lot(name, ".", ["CMP-3 ETCH-2"])) }
  wafers.append(lot("M", "--", ["CMP-2 ETCH-2"]))

  // Every other wafer goes in the second file, from last to first.
  pairs = wafers.chunks(2)
  files = [pairs.map(pair => pair[0]), pairs.filter_map(pair => pair.get(1)).reversed()]

  expect printed(find("", files.map(own => text_of(small_grid, own))))
    == whole_report(
      "26 wafers in 12 lots",
      members: 10,
      others: 16,
      left_out: "B-3 M-1 M-2",
      findings: """
            Suspect          This family  Other wafers  Hit lots  Other lots  Across  Within  Evidence
            CMP-2 = SCRUB-2    9/10  90%     1/16   6%       4/4         0/8  2.0e-3       -  strong
            ETCH-1            10/10 100%     6/16  38%       4/4         2/8  3.0e-2       -  weak

            Hit lots: A(3/3) B(2/2) C(2/3) D(2/2)

            Wafers: A-1 A-2 A-3 B-1 B-2 C-1 C-3 D-1 D-2 E-1
          """,
    )
}

// Three lots, of which one chamber saw just the scarred half.
fn split_lots() -> List<Wafer> {
  routes = ["ETCH-3 ETCH-3.A", "ETCH-3 ETCH-3.A", "ETCH-3 ETCH-3.B"]
  ["A", "B", "C"].flat_map(name => lot(name, "..XX", routes))
}

test "a chamber is caught within lots, even if no lot is hit" with scenarios {
  expect report_on(small_grid, split_lots(), "--details")
    == whole_report("12 wafers in 3 lots", members: 6, others: 6, findings: """
        Suspect   This family  Other wafers  Hit lots  Other lots  Across  Within  Evidence
        ETCH-3.B     6/6 100%      0/6   0%       0/0         3/3   1.0e0  4.6e-3  strong

        Hit lots: none

        Wafer  Lot  Compared  Failed  Shared  Expected  Score  Angle
        A-3    A          36      11      11       3.4   1.00    0.0
        A-4    A          36      11      11       3.4   1.00    0.0
        B-3    B          36      11      11       3.4   1.00    0.0
        B-4    B          36      11      11       3.4   1.00    0.0
        C-3    C          36      11      11       3.4   1.00    0.0
        C-4    C          36      11      11       3.4   1.00    0.0
      """)
}

test "a history that splits a lot counts as two tries" with scenarios {
  wafers =
    split_lots() + "D E F G H I J".words().list().flat_map(name => lot(name, "..", ["ETCH-1"]))
  expect report_on(small_grid, wafers)
    == whole_report("26 wafers in 10 lots", members: 6, others: 20, findings: """
        Suspect   This family  Other wafers  Hit lots  Other lots  Across  Within  Evidence
        ETCH-3.B     6/6 100%     0/20   0%       3/3         0/7  8.3e-3  4.6e-3  strong
        ETCH-3       6/6 100%     6/20  30%       3/3         0/7  8.3e-3       -  weak

        Hit lots: A(2/4) B(2/4) C(2/4)

        Wafers: A-3 A-4 B-3 B-4 C-3 C-4
      """)
}

test "a machine that saw little of the family can stand out within lots" with scenarios {
  wafers = lot("A", "XXXXXXXX", ["CMP-1"])
    + lot("B", "XXX...", ["CMP-1 ROBOT-4", "CMP-1 ROBOT-4", "CMP-1 ROBOT-4", "CMP-1"])
    + lot("C", "XX..", ["CMP-2 ROBOT-4", "CMP-2 ROBOT-4", "CMP-2"])
    + lot("D", "........", ["CMP-2 ROBOT-4"])

  expect report_on(small_grid, wafers)
    == whole_report("26 wafers in 4 lots", members: 13, others: 13, findings: """
        Suspect  This family  Other wafers  Hit lots  Other lots  Across  Within  Evidence
        ROBOT-4    5/13  38%     8/13  62%       0/1         3/3   1.0e0  8.3e-3  strong

        Hit lots: A(8/8)

        Wafers: A-1 A-2 A-3 A-4 A-5 A-6 A-7 A-8 B-1 B-2 B-3 C-1 C-2
      """)
}

test "of tied suspects, the one that saw more members comes first" with scenarios {
  (a, b) = ("ETCH-3 ETCH-3.A", "ETCH-3 ETCH-3.B")
  wafers = lot("A", "XXX", [a, b])
    + lot("B", "XXX", [a, b])
    + lot("C", "X.X", [a, a, b])
    + lot("D", "XX", [a, b])
    + ["E", "F", "G", "H", "I"].flat_map(name => lot(name, "..", ["ETCH-1"]))

  expect report_on(small_grid, wafers, "--top 2")
    == whole_report("21 wafers in 9 lots", members: 10, others: 11, findings: """
        Suspect   This family  Other wafers  Hit lots  Other lots  Across  Within  Evidence
        ETCH-3     10/10 100%     1/11   9%       4/4         0/5  7.9e-3       -  weak
        ETCH-3.B    6/10  60%     0/11   0%       4/4         0/5  7.9e-3  6.7e-1  weak
        and 1 more, past --top 2

        Hit lots: A(3/3) B(3/3) C(2/3) D(2/2)

        Wafers: A-1 A-2 A-3 B-1 B-2 B-3 C-1 C-3 D-1 D-2
      """)
}

test "then comes the one that saw fewer other wafers, and then names decide" with scenarios {
  // Each of the machines saw all the members, and some of one other lot.
  wafers = ["A", "B", "C", "D"].flat_map(name => lot(name, "X", ["P Q R"]))
    + lot("E", "..", ["P"])
    + lot("F", ".", ["R"])
    + lot("G", ".", ["Q"])
    + ["H", "I", "J"].flat_map(name => lot(name, ".", ["OVEN"]))

  expect suspect_rows(report_on(small_grid, wafers)).map(row => row[0]) == ["Q", "R", "P"]
}

test "a chance across lots ties with the same one within them, however they round" with scenarios {
  // MOST saw just the two hit lots, and FEW just the two members of a lot as large as the count of
  // lots. So both picked 2 of that many.
  count = each(7..=30)
  var wafers = lot("A", "XXXXXXXX", ["MOST"]) + lot("B", "XXXXXXXX", ["MOST"])
  wafers.append(lot("C", "XX" + ".".repeat(count - 2), ["FEW", "FEW", "OVEN"]))
  for number in 3..count { wafers.append(lot("L{number}", ".", ["OVEN"])) }
  expect suspect_rows(report_on(small_grid, wafers)).map(row => row[0]) == ["MOST", "FEW"]
}
