import ./fixtures { grid_of }
import ./studies { Study }

test "a scout that's outside an envelope stops the program" {
  // The scouts' powder is a little more or less soluble than the envelopes suppose.
  study = fixtures.example()
  other = Study { ..study, solubility_mg_per_ml: study.solubility_mg_per_ml * each(0.99, 1.01) }
  (trial, simulator) = (Trial.new(study), Simulator.new(Trial.new(other)))
  grid = grid_of(3, 1)
  expect fixtures.panic_in(() => { _ = Survey.of(trial, simulator, grid, width) })
    == "a blend's curve is outside its envelope"
}
