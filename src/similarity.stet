// The similarity factor f2. It's only ever shown, so nothing here is given to a sweep.
import ./grains { Mass, hundredth, one_percent }
import ./studies { Sampling }

// An f2 in tenths.
pub type Factor = Int where 0 <= it <= 1000

// What f2 compares a curve with: the reference at each of the sampling times that count.
pub type Yardstick { references: List<Mass> }

// Returns none if fewer than three times count.
pub fn Yardstick.of(timetable: [Sampling]) -> Yardstick? {
  claim (result is none) == not counts(timetable, 2)
  claim if result is some(yardstick) {
    yardstick.references.size <= timetable.size and every i, sampling in timetable {
      (i < yardstick.references.size) == counts(timetable, i)
        and if counts(timetable, i) {
          yardstick.references[i] == sampling.reference.units * 100_000
        }
    }
  }

  last = timetable.find_where(sampling => sampling.reference >= 85) else timetable.size - 1
  if last < 2 { return none }
  Yardstick {
    references: timetable[..last + 1].map(sampling => sampling.reference.units * hundredth),
  }
}

// A time counts unless the reference had reached 85% at an earlier one.
spec fn counts(timetable: [Sampling], sample: Size) -> Bool {
  sample < timetable.size and every i in 0..sample { timetable[i].reference.units < 8500 }
}

// `released` is a curve that hasn't been rounded.
pub fn Yardstick.f2(self, released: [Mass]) -> Factor {
  mean = F64(@squares(released)) / F64(one_percent * one_percent) / F64(@references.size)
  f2 = max(100.0 - 25.0 * (1.0 + mean).log10(), 0.0)
  Factor((10.0 * f2).round().to_int() else panic("f2 is finite"))
}

fn Yardstick.squares(self, released: [Mass]) -> i128 {
  require released.size >= @references.size
  claim result == range_list(0, @references.size).sum(i => {
    (released[i] - @references[i]) * (released[i] - @references[i])
  })

  var total: i128 = 0
  for i, reference in @references {
    distance = released[i] - reference
    total += distance * distance
  }

  total
}

pub fn text(factor: Factor) -> Text { "{factor / 10}.{factor % 10}" }

test text {
  0    => "0.0"
  7    => "0.7"
  499  => "49.9"
  1000 => "100.0"
}
