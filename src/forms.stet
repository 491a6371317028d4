// Functions of a blend that are linear or quadratic in its shares, taken as fractions that total 1.

// A linear function, given by its value at each unmixed blend.
pub data Line { values: List<F64> }

pub fn Line.constant(settings: Size, value: F64) -> Line {
  Line { values: List.filled(settings, value) }
}

pub fn Line.at(self, fractions: [F64]) -> F64 {
  var total = 0.0
  for i, value in @values { total += value * fractions[i] }
  total
}

pub fn Line.least(self) -> F64 { @values.min() else panic("there's a setting") }
pub fn Line.most(self) -> F64 { @values.max() else panic("there's a setting") }

// Returns the furthest that it gets from 0.
pub fn Line.reach(self) -> F64 { max(@most(), -@least()) }

pub fn Line.times(self, factor: F64) -> Line {
  Line { values: @values.map(value => value * factor) }
}

pub fn Line.shifted(self, by: F64) -> Line { Line { values: @values.map(value => value + by) } }

pub fn Line.plus(self, factor: F64, other: Line) -> Line {
  Line { values: List.filled_by(@values.size, i => @values[i] + factor * other.values[i]) }
}

// A quadratic function: the sum of `weight(i, j) * fractions[i] * fractions[j]` over every i and j.
// That's a weighted mean of the weights, so it's always between the least and the most of them.
pub type Form { pub readonly settings: Size, weights: List<F64> }

pub fn Form.constant(settings: Size, value: F64) -> Form {
  Form { settings, weights: List.filled(settings * settings, value) }
}

pub fn Form.weight(self, i: Size, j: Size) -> F64 { @weights[i * @settings + j] }

// Returns a limit on how far it gets from 0, which is NaN if any weight is.
pub fn Form.reach(self) -> F64 {
  var reach = 0.0
  for weight in @weights {
    if weight.is_nan() or weight.abs() > reach { reach = weight.abs() }
  }

  reach
}

pub fn Form.add_constant(edit self, value: F64) {
  for edit weight in @weights { weight += value }
}

pub fn Form.add(edit self, factor: F64, other: Form) {
  for i, weight in other.weights { @weights[i] += factor * weight }
}

pub fn Form.add_line(edit self, line: Line) {
  @add_product(1.0, line, Line.constant(@settings, 1.0))
}

pub fn Form.add_product(edit self, factor: F64, a: Line, b: Line) {
  for i in 0..@settings {
    (a_part, b_part) = (0.5 * factor * a.values[i], 0.5 * factor * b.values[i])
    edit row = @weights[i * @settings..(i + 1) * @settings]
    for j in 0..@settings { row[j] += a_part * b.values[j] + b_part * a.values[j] }
  }
}

// Adds at least `factor * |a * b|`, and exactly that where `|b| = ratio * |a|`.
pub fn Form.add_product_size(edit self, factor: F64, a: Line, b: Line, ratio: F64) {
  require ratio > 0.0

  @add_product(0.5 * factor * ratio, a, a)
  @add_product(0.5 * factor / ratio, b, b)
}
