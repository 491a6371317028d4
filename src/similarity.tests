import random
import ./studies { Amount, Hundredths, Percent }

// The references are in hundredths of a percent.
fn yardstick_for(references: [Int]) -> Yardstick? {
  Yardstick.of(List.filled_by(references.size, i => {
    reference = Percent(Hundredths.units(references[i]))
    Sampling { minute: Amount(F64(i + 1)), low: 0, reference, high: 100 }
  }))
}

fn times_that_count(references: [Int]) -> Int? { yardstick_for(references)?.references.size }

test times_that_count {
  [1000, 2000]                   => none
  [1000, 2000, 3000]             => 3
  [8500, 9000, 9500, 9900]       => none
  [1000, 8500, 9500, 9900]       => none
  [1000, 8499, 8500, 9900]       => 3
  [1000, 2000, 8499, 8499, 8499] => 5
  [1000, 2000, 9000, 8000, 9000] => 3
  [9000, 1000, 2000, 3000]       => none
}

// Returns the f2 of a curve that's this many billionths above a reference of 0 throughout.
fn f2_at_distance(distance: Mass, samples: Size) -> Text {
  yardstick = yardstick_for(List.filled(samples, 0)) else panic("enough times count")
  text(yardstick.f2(List.filled(samples, distance)))
}

test f2_at_distance {
  0, 3               => "100.0"
  30_000_000, 3      => "75.0"
  100_000_000, 3     => "49.9"
  100_000_000, 40    => "49.9"
  997_000_000, 3     => "0.1"
  1_000_000_000, 3   => "0.0"
  1_000_000_000, 500 => "0.0"
}

// Both curves print as 0.07, and f2 is 99.95 at a distance of 0.06794.
expect (f2_at_distance(679_000, 3), f2_at_distance(680_000, 3)) == ("100.0", "99.9")

// This undoes the formula, so it needs no logarithm.
test "f2 is the nearest tenth, over just the times that count" (seed: u32) {
  var rng = random.new(seed)
  counted = 3 + rng.below(20)
  references = List.filled_by(counted + rng.below(4), i => {
    if i < counted - 1 { rng.below(8500) } else { 8500 + rng.below(1501) }
  })

  reach = Int(10).pow(5 + rng.below(5))
  released = references.map(reference => {
    Mass((reference * hundredth + rng.below(2 * reach) - reach).clamp(0, grains.dose))
  })

  var mean = 0.0
  for i in 0..counted {
    mean += (F64(released[i]) / 1e7 - F64(references[i]) / 100.0).powi(2) / F64(counted)
  }

  f2 = F64((yardstick_for(references) else panic("enough times count")).f2(released)) / 10.0
  expect F64(10).pow((99.95 - f2) / 25.0) <= 1.0 + mean <= F64(10).pow((100.05 - f2) / 25.0)
}
