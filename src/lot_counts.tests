import random
import ./helpers { batch_with, wafers_in_lots }
import ./hit_lots { Cut, spread_at }
import ./plain_lots { plain_counts, plain_hits_at }
import ./wafer { Grid }

test "each machine's counts and chances are those of the plain version" (seed: u64) {
  var rng = random.new(seed)
  (wafers, family) = wafers_in_lots(edit rng, max_lot_size: 5)
  batch = batch_with(Grid { width: 1, height: 1 }, wafers)
  index = LotIndex(batch, batch.lots else panic("every wafer has a lot"))
  exact_test = ExactTest(wafers.size)
  cut = each(Cut.all)
  is_hit = plain_hits_at(wafers, family, cut)
  for machine, counts in index.count(
    batch,
    family,
    spread_at(index.lots, wafers.size, family, cut),
  ) {
    plain = plain_counts(wafers, family, is_hit, batch.machine_names[machine])
    expect counts.across == plain.lots
    expect (counts.ln_across(exact_test) - plain.across.ln()).abs() < 1e-10

    within = counts.ln_within(plain.wafers.shared, exact_test)
    expect (within is none) == (plain.within is none)
    if within is some(found) and plain.within is some(expected) {
      expect (found - expected.ln()).abs() < 1e-10
    }
  }
}
