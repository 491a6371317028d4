// What blends cost. Nothing here is given to a simulation.
import ./blends { Blend }
import ./studies { Hundredths, Price }

// The cost of a kilogram in ten-thousandths, which makes a percent of any price a whole number.
pub type Cost = Int where 0 <= it <= 1_000_000 * 10_000

// `per_kg` has an item for each setting.
pub data Prices { per_kg: List<Price> }

pub fn Prices.cost(self, blend: Blend) -> Cost {
  require blend.shares.size == @per_kg.size
  claim result == range_list(0, @per_kg.size).sum(i => blend.shares[i] * @per_kg[i].units)

  var total = 0
  for i, price in @per_kg { total += blend.shares[i] * price.units }
  total
}

pub fn in_hundredths(cost: Cost) -> Int {
  claim 100 * result - 50 <= cost < 100 * result + 50

  (cost + 50) / 100
}

pub fn text(cost: Cost) -> Text { Hundredths.units(in_hundredths(cost)).text() }

test text {
  0              => "0.00"
  49             => "0.00"
  50             => "0.01"
  240_050        => "24.01"
  9_999_950      => "1000.00"
  10_000_000_000 => "1000000.00"
}
