import ./fixtures
import ./studies { Amount }
import ./trials { Trial }

test "a stage costs half the last bit of the interval's minutes" {
  minutes = Amount(each(1e-9, 0.3, 4.0, 5.0, 7.99, 1e9))
  interval = Trial.new(fixtures.one_size(20.0, 1.0, [minutes])).intervals[0]
  last_bit = interval.minutes.nextafter(F32.infinity()) - interval.minutes
  expect minutes_per_stage(interval) == F64(last_bit) / 2.0
}
