import sim
import tasks
import ./helpers { batch_of, dies_of }
import ./rotation
import ./wafer { Grid }

test "a map that was packed wrongly stops the program, rather than being miscounted" {
  batch = batch_of(Grid { width: 4, height: 1 }, [dies_of("X-.-"), dies_of("...-")])
  layout = Layout(batch.outline, rotation.evenly_spaced(batch.grid, 1))
  var wafers = copy batch.wafers
  expect Panel(layout, wafers, [0]).max_holes == 1

  // These are a failure, a hole already, and a position outside the outline.
  wafers[0].map.add_holes([each(0, 1, 3)])
  sim.allow_panics(1)
  expect tasks.isolated(() => Panel(layout, wafers, [0]).max_holes) fails tasks.StopReport { .. }
}
