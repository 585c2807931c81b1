// Shares a toll or a fare among the loads that are aboard.

must only panic explicitly

import ./cargo { Kilograms }
import ./money { Amount, Exchange, Money, Rounding }

// What a load counts as: its chargeable weight, up to the payload.
pub type Count = Int where it >= 0

// How one section is shared. Each load pays its count over `of_kg`.
pub data Sharing { exchange: Exchange, of_kg: Kilograms, rounding: Rounding }

fn Sharing.units(self, cost: Money, kg: Count) -> i128 {
  require kg <= @of_kg

  @exchange.part_of(cost, kg, @of_kg, @rounding) catch _ {
    panic("a load's own job is refused if its toll or fare can't be converted")
  }
}

pub fn Sharing.share_of(self, cost: Money, kg: Count) -> Amount {
  require kg <= @of_kg

  Amount.units(Int.of(@units(cost, kg)) else panic("it's no more than the load's own job pays"))
}

pub fn sharing_of(
  cost: Money?,
  counts: [Count],
  payload_kg: Kilograms,
  exchange: Exchange,
) -> Sharing {
  require counts.sum(kg => i128(kg)) <= Int.max_value()

  of_kg = max(payload_kg, Int(counts.sum(kg => i128(kg))))
  usual = Sharing { exchange, of_kg, rounding: :to_nearest }

  // A section that nobody pays for needs no exchange rate.
  whole = cost else return usual
  if counts.is_empty() { return usual }

  paid = counts.sum(kg => usual.units(whole, kg))
  if paid > usual.units(whole, of_kg) { Sharing { ..usual, rounding: :down } } else { usual }
}
