// Limits on what every blend has released at each sampling time, found without simulating any.
//
// The plain version follows a smooth model, apart from rounding: a blend's released mass is its mix
// of the sink curves, read at a sink time that advances at the vessel's pace. This module follows
// that model for one blend, the center, and marks its sink time at each sample. Any other blend
// reaches the mark some minutes after the sample, or before it. That *lag* is nearly linear in its
// shares, and the blend has released its mass at the mark, less what it releases during the lag.
//
// Whatever isn't linear is kept within limits that grow with the square of the distance from the
// center. So an envelope holds for all blends, and is tight for those that are like the center.
//
// Masses here are fractions of the dose.
import ./forms { Form, Line }
import ./grains { dose }
import ./rounding
import ./sinks { SinkCurves, kink }
import ./trials { Interval }

pub data Envelope { least: Form, most: Form }

// Returns an envelope for each interval's sample. Once some blend may be near saturation, they're
// from 0 to 1, which says nothing.
pub fn around(center: [F64], intervals: [Interval], curves: SinkCurves) -> List<Envelope> {
  var course = Course.new(center.size), found = List<Envelope>()
  for sample, interval in intervals {
    window = course.window.next(interval, curves) else break
    if sample > 0 { course.carry_lag(intervals[sample - 1], interval, window) }
    course.allow_for_rounding(sample, interval, window, curves)
    course.window = window
    if not course.stir(center, interval, curves) { break }
    envelope = course.take_sample(center, sample, interval, curves)
    if not (envelope.least.reach() + envelope.most.reach() < useless) { break }
    found.push(envelope)
  }

  anything = Envelope {
    least: Form.constant(center.size, 0.0),
    most: Form.constant(center.size, 1.0),
  }

  found.grow_to(intervals.size, anything)
  found
}

// Limits as large as this would decide nothing. The test for it also catches a NaN.
const useless = 1000.0

// A quantity that's at most `below` under `line`, and at most `above` over it. Neither is negative.
type Estimate { line: Line, below: Form, above: Form }

fn Estimate.exactly(take line: Line) -> Estimate {
  zero = Form.constant(line.values.size, 0.0)
  Estimate { line, below: zero, above: zero }
}

fn Estimate.widen(edit self, factor: F64, by: Form) {
  @below.add(factor, by)
  @above.add(factor, by)
}

fn Estimate.widen_evenly(edit self, by: F64) {
  @below.add_constant(by)
  @above.add_constant(by)
}

// Allows for `other`'s distance from its line, multiplied by anything from 0 to `factor`.
fn Estimate.add_doubt(edit self, factor: F64, other: Estimate) {
  @below.add(factor.abs(), if factor < 0.0 { other.above } else { other.below })
  @above.add(factor.abs(), if factor < 0.0 { other.below } else { other.above })
}

// Rough limits that hold for every blend at a sample, and at any moment of its lag.
type Window {
  earliest: F64 = 0.0,  // sink time
  latest: F64 = 0.0,
  slowest: F64 = 1.0,  // pace
  fastest: F64 = 1.0,
  least_released: F64 = 0.0,
  most_withdrawn: F64 = 0.0,  // Once the sample has been taken.
}

// Returns the next sample's window, or none if some blend may be near saturation by then. The 1%
// covers rounding.
fn Window.next(self, interval: Interval, curves: SinkCurves) -> Window? {
  latest = @latest + 1.01 * interval.pace(@least_released - @most_withdrawn) * interval.minutes
  most_released = curves.most_by(latest)
  slowest = interval.pace(most_released)
  if most_released * F64(dose) > F64(interval.capacity) { return none }
  if slowest < rounding.least_pace(interval) { return none }

  earliest = @earliest + 0.99 * slowest * interval.minutes
  least_released = curves.at(earliest).least()
  Window {
    earliest,
    latest,
    slowest,
    fastest: interval.pace(least_released - @most_withdrawn),
    least_released,
    most_withdrawn: @most_withdrawn + interval.sampled * (most_released - @most_withdrawn),
  }
}

// All the blends, as they stand at a sample.
type Course {
  window: Window = Window {},
  mark: F64 = 0.0,
  dissolved: F64 = 0.0,  // By the center.
  lag: Estimate,
  withdrawn: Estimate,

  // A limit on the size of the lag's line, times how far the pace is from the center's at any
  // moment of the lag.
  slip: Form,
}

fn Course.new(settings: Size) -> Course {
  zero = Estimate.exactly(Line.constant(settings, 0.0))
  Course { lag: zero, withdrawn: zero, slip: zero.below }
}

// A sample changes the pace, and so multiplies a lag by the pace before it over the pace after.
fn Course.carry_lag(edit self, before: Interval, after: Interval, next: Window) {
  pace = before.pace(@dissolved)
  ratio = pace / after.pace(@dissolved * (1.0 - before.sampled))

  // Another blend's ratio differs from the center's by at most `sway` times the difference in pace.
  scaled = ratio * after.fall() / before.fall()
  sway = ((1.0 - scaled).abs() + scaled * before.sampled) / next.slowest

  var lag = Estimate.exactly(@lag.line.times(ratio))
  lag.add_doubt(ratio + sway * max(@window.fastest - pace, pace - @window.slowest), @lag)
  lag.widen(sway, @slip)
  @lag = lag
}

// The rounding of the masses also sways `carry_lag`, by less than `other_minutes`.
fn Course.allow_for_rounding(
  edit self,
  sample: Size,
  interval: Interval,
  next: Window,
  curves: SinkCurves,
) {
  stages = curves.piece(next.latest).stage - curves.piece(@window.earliest).stage + 1
  @lag.widen_evenly(F64(stages) * rounding.minutes_per_stage(interval))
  @lag.widen_evenly(2.0 * rounding.other_minutes(interval, sample))
}

// Moves the mark on by an interval, and adds to the lag how much longer than that each blend takes.
// Returns false if the center strays from where the limits hold.
fn Course.stir(edit self, center: [F64], interval: Interval, curves: SinkCurves) -> Bool {
  withdrawn = @withdrawn.line.at(center)
  var left = F64(interval.minutes), extra = Line.constant(center.size, 0.0)
  var piece = curves.piece(@mark), minutes_per_withdrawn = 0.0, midpoint_error = 0.0
  loop {
    var released = 0.0
    for i, share in center { released += share * curves.released(piece, i, piece.from) }
    @mark = min(piece.to, piece.from + left * interval.pace(released - withdrawn))
    length = @mark - piece.from

    // Each blend is taken through the piece at the pace that it has halfway.
    var least = F64.infinity()
    for i in 0..center.size {
      halfway = curves.released(piece, i, piece.from + length / 2.0)
      extra.values[i] = interval.pace(halfway - @withdrawn.line.values[i])
      least = min(least, min(extra.values[i], interval.pace(halfway)))
    }

    if not (least > 0.0 and length >= 0.0) { return false }
    drop = interval.fall() * curves.slope(piece).most() * length / least
    midpoint_error += length / least * drop * drop / 11.0
    minutes_per_withdrawn += length * interval.fall() / (least * least)

    // 1 / (pace + extra) = 1 / pace - extra / pace^2 + extra^2 / pace^2 / (pace + extra)
    pace = extra.at(center)
    weight = length / (pace * pace)
    for i in 0..center.size {
      extra.values[i] -= pace
      @lag.line.values[i] += weight * (pace - extra.values[i])
    }

    @lag.above.add_product(weight / least, extra, extra)
    left -= length / pace
    if @mark < piece.to or left <= 0.0 { break }
    piece = curves.after(piece)
  }

  @lag.line = @lag.line.shifted(-interval.minutes)
  @lag.above.add_constant(midpoint_error)
  @lag.add_doubt(-minutes_per_withdrawn, @withdrawn)
  @window.earliest < @mark < @window.latest
}

// Returns the limits on what's been released, and withdraws the sample.
fn Course.take_sample(
  edit self,
  center: [F64],
  sample: Size,
  interval: Interval,
  curves: SinkCurves,
) -> Envelope {
  tangent = curves.tangent(@mark, @window.earliest, @window.latest)
  dissolved = tangent.released.plus(-1.0, @withdrawn.line)
  @dissolved = dissolved.at(center)
  pace = interval.pace(@dissolved)
  @slip = @find_slip(dissolved.shifted(-@dissolved), tangent.steepest, interval)

  // How far past the mark a blend's sink time is at the sample, and the square of that.
  var past = Estimate.exactly(@lag.line.times(-pace))
  past.add_doubt(-@window.fastest, @lag)
  past.widen(1.0, @slip)
  var square = Form.constant(center.size, 0.0)
  square.add_product(1.0, past.line, past.line)
  square.add(@mark - @window.earliest + max(-past.line.least(), 0.0), past.below)
  square.add(@window.latest - @mark + max(past.line.most(), 0.0), past.above)

  slope = tangent.slope.at(center)
  var released = Estimate.exactly(tangent.released.plus(slope, past.line))
  released.add_doubt(tangent.slope.most(), past)
  released.below.add(tangent.sag, square)
  released.above.add(tangent.bulge, square)
  released.widen_evenly(kink + rounding.mass(sample))

  // That leaves out how a blend's slope differs from the center's. The envelope has it exactly, and
  // the sample only needs its size.
  extra_slope = tangent.slope.shifted(-slope)
  var middle = Form.constant(center.size, 0.0)
  middle.add_line(released.line)
  middle.add_product(1.0, extra_slope, past.line)
  var envelope = Envelope { least: middle, most: middle }
  envelope.least.add(-1.0, released.below)
  envelope.most.add(1.0, released.above)

  var left_out = Form.constant(center.size, 0.0)
  left_out.add_product_size(1.0, past.line, extra_slope, 1.5 / (@mark * @mark))
  released.widen(1.0, left_out)
  @withdraw(released, interval.sampled)
  envelope
}

// The pace is off the center's because of what's dissolved at the mark, because of doubt about
// what's been withdrawn, and because of what's released during the lag.
fn Course.find_slip(self, extra_dissolved: Line, steepest: F64, interval: Interval) -> Form {
  (fall, longest) = (interval.fall(), @lag.line.reach())
  fall_per_minute = fall * steepest * @window.fastest
  var slip = Form.constant(@slip.settings, 0.0)
  slip.add_product_size(fall, @lag.line, extra_dissolved, 0.2 / @mark)
  for doubt in [@withdrawn.below, @withdrawn.above] { slip.add(fall * longest, doubt) }
  slip.add_product(fall_per_minute, @lag.line, @lag.line)
  for doubt in [@lag.below, @lag.above] { slip.add(fall_per_minute * longest, doubt) }
  slip
}

fn Course.withdraw(edit self, released: Estimate, sampled: F64) {
  var withdrawn =
    Estimate.exactly(@withdrawn.line.times(1.0 - sampled).plus(sampled, released.line))
  withdrawn.add_doubt(1.0 - sampled, @withdrawn)
  withdrawn.add_doubt(sampled, released)
  withdrawn.widen_evenly(rounding.withdrawal)
  @withdrawn = withdrawn
}
