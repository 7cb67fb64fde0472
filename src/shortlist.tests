import random
import ./helpers { batch_with, wafers_in_lots }
import ./plain_lots { plain_counts, plain_hits, plain_suspects, plain_within }
import ./wafer { Grid, Wafer }

fn shortlist_of(wafers: [Wafer], family: [Size], top: Top, watch: [Text]) -> Shortlist {
  batch = batch_with(Grid { width: 1, height: 1 }, wafers)
  shortlists(batch, [copy family], top, Watchlist(batch, watch), ExactTest(wafers.size))[0]
}

fn rows_of(wafers: [Wafer], family: [Size]) -> List<Listed> {
  shortlist_of(wafers, family, 99, []).rows
}

fn verdicts(rows: [Listed]) -> List<Text> {
  rows.map(row => "{row.names.join(" = ")} {row.evidence?.name else "none"}")
}

test "with lots, the suspects, their order and their evidence are those of the plain version" (
  seed: u64,
) {
  var rng = random.new(seed)
  (wafers, family) = wafers_in_lots(edit rng, max_lot_size: 5)
  expect verdicts(rows_of(wafers, family)) == plain_suspects(wafers, family)
}

test "with one wafer in each lot, every machine has the chance and evidence that it has without" (
  seed: u64,
) {
  var rng = random.new(seed)
  (wafers, family) = wafers_in_lots(edit rng, max_lot_size: 5)
  [alone, without] = [true, false].map(has_lots => {
    changed = wafers.map(one => Wafer { ..one, lot: if has_lots { some(one.name) } else { none } })
    rows_of(changed, family)
      .map(row => (row.names, row.ln_chance, row.evidence))
      .sorted_by(row => row.0)
  }) else panic("there are two")

  expect alone == without
}

test "lots that travel whole are no more evidence for having more wafers" (seed: u64) {
  var rng = random.new(seed)
  (wafers, family) = wafers_in_lots(edit rng, max_lot_size: 1)
  var copies = List<Wafer>(), copied_family = List<Size>()
  for at, wafer in wafers {
    for _ in 0..rng.between(1, 6) {
      if family.has(at) { copied_family.push(copies.size) }
      copies.push(Wafer { ..wafer, name: "W{copies.size.zero_pad(3)}" })
    }
  }

  [few, many] = [rows_of(wafers, family), rows_of(copies, copied_family)].map(rows => {
    rows
      .map(row => (row.names, row.lot_counts, row.ln_chance, row.evidence))
      .sorted_by(row => row.0)
  }) else panic("there are two")

  expect few == many
}

test "a machine that saw just the lots with a member is strong, however uneven they are" (
  seed: u64,
) {
  var rng = random.new(seed)
  (scarred_count, clean_count) = (rng.between(4, 8), rng.between(4, 8))
  var wafers = List<Wafer>(), family = List<Size>()
  for lot in 0..scarred_count + clean_count {
    size = rng.between(1, 12)
    member_count = if lot >= scarred_count { 0 } else { [1, 1, rng.between(1, size)][rng.below(3)] }
    machines: List<Text> = [if lot < scarred_count { "ETCH-3" } else { "ETCH-1" }]
    for slot in 0..size {
      if slot < member_count { family.push(wafers.size) }
      name = "W{wafers.size.zero_pad(3)}"
      wafers.push(Wafer { name, lot: "L{lot}", machines, dies: [:passed] })
    }
  }

  rows = rows_of(wafers, family)
  expect verdicts(rows) == ["ETCH-3 strong"]
  expect rows[0].lot_counts?.across.first == scarred_count
}

fn visitors_of(wafers: [Wafer], name: Text) -> List<Bool> {
  wafers.map(wafer => wafer.machines.has(name))
}

// The machines that some of the wafers visited, but not all, by name.
fn watchable(wafers: [Wafer]) -> List<Text> {
  names = Set.of(wafers.flat_map(wafer => wafer.machines)).keys().sorted()
  names.filter(name => visitors_of(wafers, name).has(false))
}

test "watching adds each unlisted machine once, with its twins, and changes no suspect" (
  seed: u64,
  has_lots: Bool,
) {
  var rng = random.new(seed)
  (in_lots, family) = wafers_in_lots(edit rng, max_lot_size: 5)
  wafers = in_lots.map(one => Wafer { ..one, lot: if has_lots { one.lot } else { none } })
  names = watchable(wafers)
  watch = List.filled_by(rng.between(1, 8), _ => rng.choice(names)).filter_map(name => name)
  top = rng.between(1, 3)
  list = shortlist_of(wafers, family, top, watch)
  suspects = rows_of(wafers, family)
  expect list.rows == suspects.first_items(top)

  var shown = list.rows.map(row => row.names)
  for name in watch {
    _ = shown.push_unique(
      names.filter(one => visitors_of(wafers, one) == visitors_of(wafers, name))
    )
  }

  expect (list.rows + list.watched).map(row => row.names) == shown
  expect list.omitted_count == suspects.count(row => not shown.has(row.names))
  for row in list.watched {
    as_suspect = suspects.first_where(one => one.names == row.names)
    expect if as_suspect is some(same) { row == same } else { row.evidence is none }
  }
}

test "a watched machine's counts and chance are the plain ones, however little it saw" (seed: u64) {
  var rng = random.new(seed)
  (in_lots, family) = wafers_in_lots(edit rng, max_lot_size: 5)
  is_hit = plain_hits(in_lots, family)
  for row in shortlist_of(in_lots, family, 1, watchable(in_lots)).watched {
    plain = plain_counts(in_lots, family, is_hit, row.names[0])
    expect row.overlap == plain.wafers and row.lot_counts?.across == plain.lots
    expect (row.ln_chance - plain.chance().ln()).abs() < 1e-9
    expect (row.evidence is not none) == plain.chance().is_as_rare_as(20)
  }

  without_lots = in_lots.map(one => Wafer { ..one, lot: none })
  for row in shortlist_of(without_lots, family, 1, watchable(in_lots)).watched {
    plain = plain_counts(in_lots, family, is_hit, row.names[0]).wafers
    chance = plain_within([(plain.total, plain.first, plain.second)], plain.shared)
    expect row.overlap == plain and row.lot_counts is none
    expect (row.ln_chance - chance.ln()).abs() < 1e-9
    expect (row.evidence is not none) == chance.is_as_rare_as(20)
  }
}
