import random
import ./fixtures

test "the sink curves stay as close to a tangent as it says" (seed: u32) {
  var rng = random.new(seed)
  trial = Trial.new(fixtures.any_study(edit rng))
  curves = SinkCurves.new(trial)
  minute = (0.01 + rng.float()) * trial.intervals[0].minutes
  (earliest, latest) = (minute * rng.float(), minute * (1.01 + rng.float()))
  tangent = curves.tangent(minute, earliest, latest)

  // The worst points are at the corners, or partway along a stage.
  corners = curves.starts.filter(start => earliest <= start <= latest)
  for at in corners + List.filled_by(100, _ => earliest + (latest - earliest) * rng.float()) {
    past = at - minute
    for setting, released in curves.at(at).values {
      moved = released - tangent.released.values[setting]
      off = moved - tangent.slope.values[setting] * past
      expect -off <= kink + tangent.sag * past * past + 1e-12
      expect off <= kink + tangent.bulge * past * past + 1e-12
      expect moved.abs() <= tangent.steepest * past.abs() + 1e-12
    }
  }
}
