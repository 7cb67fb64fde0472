import random
import ./helpers { batch_with, wafers_in_lots }
import ./lots { lots_of }
import ./plain_lots { plain_suspects }
import ./wafer { Grid, Wafer }

fn rows_of(wafers: [Wafer], family: [Size]) -> List<Listed> {
  batch = batch_with(Grid { width: 1, height: 1 }, wafers)
  lots = if batch.has_lots { some(lots_of(batch.wafers)) } else { none }
  shortlists(batch, lots, [copy family], 99, ExactTest(wafers.size))[0].rows
}

fn verdicts(rows: [Listed]) -> List<Text> {
  rows.map(row => "{row.names.join(" = ")} {row.evidence.name}")
}

test "with lots, the suspects, their order and their evidence are those of the plain version" (
  seed: u64,
) {
  var rng = random.new(seed)
  (wafers, family) = wafers_in_lots(edit rng, max_lot_size: 5)
  expect verdicts(rows_of(wafers, family)) == plain_suspects(wafers, family)
}

test "with one wafer in each lot, every machine has the chance and evidence that it has without" (
  seed: u64,
) {
  var rng = random.new(seed)
  (wafers, family) = wafers_in_lots(edit rng, max_lot_size: 5)
  [alone, without] = [true, false].map(has_lots => {
    changed = wafers.map(one => Wafer { ..one, lot: if has_lots { some(one.name) } else { none } })
    rows_of(changed, family)
      .map(row => (row.names, row.ln_chance, row.evidence))
      .sorted_by(row => row.0)
  }) else panic("there are two")

  expect alone == without
}

test "lots that travel whole are no more evidence for having more wafers" (seed: u64) {
  var rng = random.new(seed)
  (wafers, family) = wafers_in_lots(edit rng, max_lot_size: 1)
  var copies = List<Wafer>(), copied_family = List<Size>()
  for at, wafer in wafers {
    for _ in 0..rng.between(1, 6) {
      if family.has(at) { copied_family.push(copies.size) }
      copies.push(Wafer { ..wafer, name: "W{copies.size.zero_pad(3)}" })
    }
  }

  [few, many] = [rows_of(wafers, family), rows_of(copies, copied_family)].map(rows => {
    rows
      .map(row => (row.names, row.lot_counts, row.ln_chance, row.evidence))
      .sorted_by(row => row.0)
  }) else panic("there are two")

  expect few == many
}
