// Studies a batch, and writes up its families and their suspects.
import cli
import parallel
import unicode
import unicode/wrapping
import ./composite
import ./families { Family, find_families }
import ./hit_lots { HitLot }
import ./match_rule { MinScore }
import ./matching { Match, Matcher }
import ./overlap { ExactTest, Overlap }
import ./shortlist { Listed, Shortlist, Top, shortlists }
import ./batch { Batch }
import ./watchlist { Watchlist }

const line_width = 78.0

pub data Options {
  rotations: RotationCount = 1,  // try each map at N evenly spaced angles
  min_score: MinScore = 0.3,     // how alike maps must be, where 1 is identical
  min_size: FamilySize = 3,      // the fewest wafers that make a family
  top: Top = 5,                  // the most suspects to list for a family
  watch: List<Text> = [],        // also list this machine in each family, suspect or not
  details: Bool,                 // list each wafer's counts, score and angle
}

pub Options is cli.Cli { watch as "--watch NAME" }

pub type RotationCount = Int where 1 <= it <= 3600  // Angles are printed to a tenth of a degree.
pub type FamilySize = Int where it >= 2

// The parts of a family's section that take a while to write.
data Section { picture: Text, members: Text }

pub fn report(batch: Batch, options: Options) -> Text {
  watchlist = Watchlist(batch, options.watch)
  matcher = Matcher(batch, options.rotations, options.min_score)
  angles = matcher.rotations.map(turn => turn.degrees)
  found = find_families(batch, matcher, options.min_size)
  memberships = found.map(family => family.members.map(member => member.wafer))
  exact_test = ExactTest(batch.wafers.size)
  (suspects, sections) = parallel.both_complete(
    () => shortlists(batch, memberships, options.top, watchlist, exact_test),
    () => parallel.map(found, family => Section {
      picture: indented(family.composite.picture().join("\n")),
      members: indented(member_list(family.members, batch, angles, options.details)),
    }),
  )

  hit_lists = parallel.map(suspects, list => list.hit_lots.map(hits => indented(hit_list(hits))))

  var paragraphs: List<Text> = [summary(batch, options, memberships)]
  if not batch.untested.is_empty() {
    paragraphs.push(name_list("Left out, with no tested die", batch.untested))
  }

  for index, family in found {
    paragraphs.push(heading(index + 1, family))
    paragraphs.push(sections[index].picture)
    paragraphs.push(indented(suspect_section(suspects[index], exact_test)))
    if hit_lists[index] is some(list) { paragraphs.push(list) }
    paragraphs.push(sections[index].members)
  }

  paragraphs.join("\n")
}

fn summary(batch: Batch, options: Options, memberships: [List<Size>]) -> Text {
  var is_placed = List.filled(batch.wafers.size, false)
  for wafer in memberships.flatten() { is_placed[wafer] = true }

  var text = count_wafers(batch.wafers.size)
  if batch.lots is some(all) { text.add(" in {all.size.with_noun("lot", "lots")}") }
  text.add(" on a {batch.grid.width} x {batch.grid.height} grid")
  if options.rotations > 1 { text.add(", compared in {options.rotations} rotations") }
  text.add(".\n{memberships.size.with_noun("family", "families")}, ")
  text.add("and {count_wafers(is_placed.count(one => not one))} in no family.\n")
  if not memberships.is_empty() { text.add("{composite.legend}\n") }
  text
}

fn heading(number: Size, family: Family) -> Text {
  mean_score = family.members.sum(member => member.overlap.score()) / F64(family.members.size)
  "Family {number}: {count_wafers(family.members.size)}, mean score {mean_score.to_fixed(2)}\n"
}

fn suspect_section(list: Shortlist, exact_test: ExactTest) -> Text {
  var text = ""
  if list.rows.is_empty() {
    text.add("No machine is unusually common in this family's history.\n")
  }

  shown = list.rows + list.watched
  if not shown.is_empty() {
    text.add(suspect_table(shown, list.hit_lots is not none, exact_test))
  }

  if list.omitted_count > 0 {
    text.add("and {list.omitted_count} more, past --top {list.rows.size}")
  }

  text
}

fn suspect_table(shown: [Listed], has_lots: Bool, exact_test: ExactTest) -> Text {
  chance_titles: List<Text> = if has_lots {
    ["Hit lots", "Other lots", "Across", "Within"]
  } else {
    ["Chance"]
  }

  var rows: List<List<Text>> = [["Suspect", "This family", "Other wafers"]]
  rows[0].append(chance_titles + ["Evidence"])
  for suspect in shown {
    overlap = suspect.overlap
    counts: List<Text> = [
      suspect.names.join(" = "),
      share(overlap.shared, overlap.first),
      share(overlap.second - overlap.shared, overlap.total - overlap.first),
    ]

    rows.push(counts + chance_cells(suspect, exact_test) + [suspect.evidence?.name else "none"])
  }

  var alignments: List<unicode.Align> = [:left, :right, :right]
  alignments.grow_by(chance_titles.size, :right)
  unicode.format_table(rows, alignments)
}

fn chance_cells(suspect: Listed, exact_test: ExactTest) -> List<Text> {
  counts = suspect.lot_counts else return [scientific(suspect.ln_chance)]
  Overlap { total, first, second, shared } = counts.across
  [
    "{shared}/{first}",
    "{second - shared}/{total - first}",
    scientific(counts.ln_across(exact_test)),
    counts.ln_within(suspect.overlap.shared, exact_test).map(ln_chance => scientific(ln_chance))
      else "-",
  ]
}

fn hit_list(hit_lots: [HitLot]) -> Text {
  hits = hit_lots.map(hit => "{hit.name}({hit.share.member_count}/{hit.share.size})")
  if hits.is_empty() { "Hit lots: none" } else { name_list("Hit lots", hits) }
}

fn member_list(members: [Match], batch: Batch, angles: [F64], has_details: Bool) -> Text {
  if has_details { return member_table(members, batch, angles) }
  name_list("Wafers", members.map(member => batch.wafers[member.wafer].name))
}

fn name_list(label: Str, names: [Text]) -> Text {
  text = "{label}: {names.join(" ")}"
  wrapping.at_spaces(text, line_width, word => F64(unicode.display_width(word))).join("\n") + "\n"
}

// Each row compares one wafer with the family's pattern.
fn member_table(members: [Match], batch: Batch, angles: [F64]) -> Text {
  var rows: List<List<Text>> = [
    ["Wafer", "Compared", "Failed", "Shared", "Expected", "Score", "Angle"],
  ]
  for member in members {
    overlap = member.overlap
    rows.push([
      batch.wafers[member.wafer].name,
      "{overlap.total}",
      "{overlap.second}",
      "{overlap.shared}",
      overlap.expected().to_fixed(1),
      overlap.score().to_fixed(2),
      angles[member.rotation].to_fixed(1),
    ])
  }

  var alignments: List<unicode.Align> = [:left, :right, :right, :right, :right, :right, :right]
  if batch.lots is not none {
    alignments.insert(1, :left)
    rows[0].insert(1, "Lot")
    for at, member in members {
      rows[at + 1].insert(1, batch.wafers[member.wafer].lot else panic("every wafer has a lot"))
    }
  }

  unicode.format_table(rows, alignments)
}

fn count_wafers(count: Size) -> Text { count.with_noun("wafer", "wafers") }

fn share(part: Size, whole: Size) -> Text {
  percent = if whole == 0 { "-" } else { "{(100.0 * F64(part) / F64(whole)).to_fixed(0)}%" }
  "{part}/{whole} {percent.pad_start(4)}"
}

// Takes the number's logarithm, since the number itself may be too small for a float.
fn scientific(ln_number: F64) -> Text {
  log = ln_number / 10.0.ln()
  digits = 10.0.pow(log - log.floor()).to_fixed(1)
  if digits == "10.0" { "1.0e{log.floor() + 1.0}" } else { "{digits}e{log.floor()}" }
}

fn indented(text: Str) -> Text {
  text.lines().map(line => if line.is_empty() { "\n" } else { "  {line}\n" }).join("")
}
