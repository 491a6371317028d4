// What each setting has released after any time in a sink, as a fraction of itself.
import ./forms { Line }
import ./grains { one_percent }
import ./trials { Trial }

// The curves are straight from the start of each stage to the next, and level in the last.
pub type SinkCurves { starts: List<F64>, released: List<Line>, slopes: List<Line> }

pub fn SinkCurves.new(trial: Trial) -> SinkCurves {
  var curves = SinkCurves { starts: [], released: [], slopes: [] }
  var start = 0.0, lost = List.filled(trial.settings(), 0)
  for stage in trial.stages {
    curves.starts.push(start)
    curves.released.push(Line { values: lost.map(mass => F64(mass) / F64(one_percent)) })
    length = F64(stage.sink_minutes)
    curves.slopes.push(Line {
      values: stage.losses.map(loss => F64(loss) / F64(one_percent) / length),
    })

    start += length
    for i, loss in stage.losses { lost[i] += loss }
  }

  curves
}

// A span of sink time that's all in one stage.
pub data Piece { stage: Size, from: F64, to: F64 }

// Returns the rest of the stage that's under way at `minute`.
pub fn SinkCurves.piece(self, minute: F64) -> Piece {
  require minute >= 0.0

  @rest_of(@starts.partition_point(start => start <= minute) - 1, minute)
}

// Returns the next stage that takes any time.
pub fn SinkCurves.after(self, piece: Piece) -> Piece {
  next = @rest_of(piece.stage + 1, piece.to)
  if next.to > next.from { next } else { @piece(piece.to) }
}

fn SinkCurves.rest_of(self, stage: Size, from: F64) -> Piece {
  Piece { stage, from, to: @starts.get(stage + 1) else F64.infinity() }
}

pub fn SinkCurves.slope(self, piece: Piece) -> read Line { @slopes[piece.stage] }

pub fn SinkCurves.released(self, piece: Piece, setting: Size, minute: F64) -> F64 {
  @released[piece.stage].values[setting]
    + @slopes[piece.stage].values[setting] * (minute - @starts[piece.stage])
}

pub fn SinkCurves.at(self, minute: F64) -> Line {
  stage = @piece(minute).stage
  @released[stage].plus(minute - @starts[stage], @slopes[stage])
}

// Returns the most that any setting has released by the end of the stage that `minute` is in.
pub fn SinkCurves.most_by(self, minute: F64) -> F64 {
  @released[min(@piece(minute).stage + 1, @released.size - 1)].most()
}

// The corners between stages may take a curve this far from a tangent, however near its point.
pub const kink = 1e-5

// Straight lines that follow the curves near one sink time. At `past` minutes after it, each curve
// is at most `kink + sag * past^2` below its line, and at most `kink + bulge * past^2` above it. It
// has moved by at most `steepest * |past|`.
pub data Tangent { released: Line, slope: Line, sag: F64, bulge: F64, steepest: F64 }

// The tangent's limits hold from `earliest` to `latest`.
pub fn SinkCurves.tangent(self, minute: F64, earliest: F64, latest: F64) -> Tangent {
  require 0.0 <= earliest < minute < latest

  // The slope is measured across about one stage, so that it doesn't jump at a corner.
  here = @piece(minute)
  half = min((here.to - @starts[here.stage]) / 2.0, 0.02 * minute)
  slope = @at(minute + half).plus(-1.0, @at(minute - half)).times(0.5 / half)
  released = @at(minute)
  var piece = @piece(earliest), sag = 0.0, bulge = 0.0, steepest = 0.0
  loop {
    (from, to) = (piece.from - minute, min(piece.to, latest) - minute)
    for i, start in released.values {
      first = @released(piece, i, piece.from) - start
      last = @released(piece, i, min(piece.to, latest)) - start
      if from != 0.0 { steepest = max(steepest, first / from) }
      if to != 0.0 { steepest = max(steepest, last / to) }
      (first_off, last_off) = (first - slope.values[i] * from, last - slope.values[i] * to)
      sag = max(sag, most_over_square(from, -first_off - kink, to, -last_off - kink))
      bulge = max(bulge, most_over_square(from, first_off - kink, to, last_off - kink))
    }

    if piece.to >= latest { return Tangent { released, slope, sag, bulge, steepest } }
    piece = @after(piece)
  }
}

// Returns the most that y / x^2 gets on a straight line between two points, or 0 if that's more.
fn most_over_square(x0: F64, y0: F64, x1: F64, y1: F64) -> F64 {
  if y0 <= 0.0 and y1 <= 0.0 { return 0.0 }
  rise = (y1 - y0) / (x1 - x0)
  base = y0 - rise * x0
  peak = -2.0 * base / rise
  at_ends = max(y0 / (x0 * x0), y1 / (x1 * x1))
  if x0 < peak < x1 { max(at_ends, -base / (peak * peak)) } else { at_ends }
}
