// Moves the freight with the price of diesel.

must not panic

import ./money { Amount, nearest, scale }
import ./refusals { Refusal, is_too_large }

pub type DieselPrice = Decimal(4) where it > 0
pub type Percent = Decimal(2) where 0 <= it <= 100

// The two prices may be in any unit, as long as it's the same.
pub data Diesel {
  base_price: DieselPrice,  // The price that the rate tables assume.
  current_price: DieselPrice,
  percent_of_freight: Percent,  // The part of the freight that pays for diesel at the base price.
}

// Diesel's part of the freight moves in proportion to its price. A half rounds away from zero.
pub spec fn Diesel.adjustment_due(self, freight_units: Int) -> Int {
  claim if freight_units >= 0 { result >= -freight_units }

  rise = @current_price.units - @base_price.units
  moved = freight_units * (@percent_of_freight.units * rise)
  divisor = @base_price.units * 10_000
  if moved >= 0 { nearest(moved, divisor) } else { -nearest(-moved, divisor) }
}

pub fn Diesel.adjustment(self, freight: Amount) -> Amount fails Refusal {
  require freight >= 0
  claim if is_too_large(@adjustment_due(freight.units)) {
    fails :number_too_large
  } else {
    succeeds and result.units == @adjustment_due(freight.units)
  }

  // The haulier never pays to carry a load, and the price never moves against diesel's.
  claim if succeeds { result >= -freight }
  claim if succeeds and @current_price >= @base_price { result >= 0 }
  claim if succeeds and @current_price <= @base_price { result <= 0 }

  change = i128(@percent_of_freight.units) * (@current_price.units - @base_price.units)
  divisor = i128(@base_price.units) * Percent(100).units
  scale(freight, change, divisor)
}
