// Helpers for the tests in this folder, which run the real `find` and read its whole report.
import server/scenarios { CommandResult, run_command, write_file }
import /src/helpers { dies_of }
import /src/main
import /src/wafer { Die, Grid, Wafer }

// Where the scar doesn't matter, it's this one.
pub const small_grid = Grid { width: 6, height: 6 }
pub const blot = dies_of("XX.... XXX... .XXX.. ..XXX. ...... ......")
pub const spotless = List.filled(small_grid.size(), Die.passed)

// Each run is so many wafers with one route and one map. Their names are the prefix and a number.
pub fn numbered(
  prefix: Str,
  digits: Size = 1,
  lot: Text? = none,
  runs: [(Int, Text, List<Die>)],
) -> List<Wafer> {
  var wafers = List<Wafer>()
  for (count, route, dies) in runs {
    machines = route.words().map(word => copy word)
    for _ in 0..count {
      wafers.push(Wafer {
        name: "{prefix}{(wafers.size + 1).zero_pad(digits)}",
        lot,
        machines,
        dies,
      })
    }
  }

  wafers
}

pub fn text_of(grid: Grid, wafers: [Wafer]) -> Text {
  wafers.map(wafer => wafer.to_text(grid)).join("")
}

// Each text is a file of its own. If there's just one, it's standard input.
pub fn find(options: Str, texts: [Text]) -> CommandResult {
  var outcome: CommandResult? = none
  scenarios.run(main.main, autostart: false, () => {
    if texts is [input] {
      outcome = run_command("find {options}", input: input)
    } else {
      names = List.filled_by(texts.size, at => "{at}.txt")
      for at, text in texts { write_file(names[at], text) }
      outcome = run_command("find {options} {names.join(" ")}")
    }
  })

  outcome else panic("the scene has run")
}

pub fn printed(outcome: CommandResult) -> Text {
  expect outcome.exit_code == 0 and outcome.stderr == ""
  outcome.stdout
}

pub fn report_on(grid: Grid, wafers: [Wafer], options: Str = "") -> Text {
  printed(find(options, [text_of(grid, wafers)]))
}

// The whole report on a batch with one family, whose members all have just this scar. `batch` is
// how the report begins, as in "24 wafers in 5 lots", and `findings` is all that's below the
// picture.
pub fn whole_report(
  batch: Str,
  members: Size,
  others: Size,
  scar: [Die] = blot,
  left_out: Str? = none,
  findings: Str,
) -> Text {
  rows = scar
    .map(die => if die is :failed { "##" } else { " ." })
    .chunks(small_grid.width)
    .map(row => row.join(""))
  note = if left_out is some(names) { "Left out, with no tested die: {names}\n\n" } else { "" }
  """
    {batch} on a {small_grid.width} x {rows.size} grid.
    1 family, and {others} wafers in no family.
    Failure rate in the pictures:  . under 15%  :: 15%+  xx 35%+  ## 60%+

    {note}Family 1: {members} wafers, mean score 1.00

      {rows.join("\n  ")}

    {findings}

    """
}

// The words of each row of the first table of suspects.
pub fn suspect_rows(text: Str) -> List<List<Text>> {
  lines = text.lines().map(line => line.words().map(word => copy word))
  header = lines.find_where(words => words.first() == "Suspect") else return []
  below = lines[header + 1..]
  copy below[..below.find_where(words => words.is_empty() or words[0] == "and") else below.size]
}
