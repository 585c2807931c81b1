// Shares a toll or a fare among the loads that are aboard.

must only panic explicitly

part proofs/tolls

import ./cargo { Kilograms }
import ./money {
  Amount, Currency, Exchange, ExchangeRate, Money, Paid, Rounding, covers_its_worth,
  covers_parts_rounded_down, is_overpaid, parts_round_down,
}

// What a load counts as on a section: its chargeable weight, up to the payload, or 0 once it's off.
pub type Count = Int where it >= 0

// A load on a section, and the currency that it pays in.
pub data Payer { kg: Count, currency: Currency }

// How one section is shared. Each load pays its count over `of_kg`.
pub data Sharing { pln_per_eur: ExchangeRate?, of_kg: Kilograms, rounding: Rounding }

pub spec fn Sharing.due(self, cost: Money, kg: Int, currency: Currency) -> Int {
  Exchange { target: currency, pln_per_eur: @pln_per_eur }.part_due(cost, kg, @of_kg, @rounding)
}

// A road with no toll costs nothing.
pub spec fn Sharing.due_of(self, cost: Money?, kg: Int, currency: Currency) -> Int {
  if cost is some(whole) { @due(whole, kg, currency) } else { 0 }
}

// What the loads in one currency owe together.
pub spec fn Sharing.due_in(self, currency: Currency, cost: Money, payers: [Payer]) -> Int {
  payers.sum(payer => if payer.currency == currency { @due(cost, payer.kg, currency) } else { 0 })
}

// The same, or none if no such load is aboard.
pub spec fn Sharing.due_aboard(self, currency: Currency, cost: Money, payers: [Payer]) -> Int? {
  if payers.any(payer => payer.currency == currency and payer.kg > 0) {
    @due_in(currency, cost, payers)
  } else {
    none
  }
}

// The shares are over the payload or the counts' sum, and are rounded down just if they have to be.
pub spec fn Sharing.is_for(self, cost: Money?, payers: [Payer], payload_kg: Int) -> Bool {
  if @of_kg != max(payload_kg, payers.sum(payer => payer.kg)) { return false }
  whole = cost else return true
  usual = Sharing { ..self, rounding: :to_nearest }
  (grosze, cents) = (usual.due_aboard(:pln, whole, payers), usual.due_aboard(:eur, whole, payers))
  (@rounding is :down) == whole.is_passed_by(grosze, cents, @pln_per_eur)
}

pub fn Sharing.share_of(self, cost: Money, payer: Payer) -> Amount {
  require payer.kg <= @of_kg
  claim result.units == @due(cost, payer.kg, payer.currency) and result >= 0

  exchange = Exchange { target: payer.currency, pln_per_eur: @pln_per_eur }
  exchange.part_of(cost, payer.kg, @of_kg, @rounding) catch _ {
    panic("a load's own job is refused if its share can't be converted, or is too large")
  }
}

fn Sharing.paid_in(self, currency: Currency, cost: Money, payers: [Payer]) -> Paid? {
  proved require every payer in payers { payer.kg <= @of_kg }
  claim result == @due_aboard(currency, cost, payers)

  var paid: i128 = 0, is_aboard = false
  for done, payer in payers {
    invariant paid == @due_in(currency, cost, payers[..done])
    invariant is_aboard == payers[..done].any(each => each.currency == currency and each.kg > 0)

    // A load that's off needs no exchange rate.
    if payer.currency == currency and payer.kg > 0 {
      paid += @share_of(cost, payer).units
      is_aboard = true
    }
  }

  if is_aboard { paid } else { none }
}

pub fn sharing_of(
  cost: Money?,
  payers: [Payer],
  payload_kg: Kilograms,
  pln_per_eur: ExchangeRate?,
) -> Sharing {
  proved require payers.sum(payer => payer.kg) <= Int.max_value()
  claim result.pln_per_eur == pln_per_eur and result.is_for(cost, payers, payload_kg)

  of_kg = max(payload_kg, payers.sum(payer => Int(payer.kg)))
  usual = Sharing { pln_per_eur, of_kg, rounding: :to_nearest }
  whole = cost else return usual
  (grosze, cents) = (usual.paid_in(:pln, whole, payers), usual.paid_in(:eur, whole, payers))
  is_over = is_overpaid(whole, grosze, cents, pln_per_eur) catch _ {
    panic("the shares have been converted already")
  }

  if is_over { Sharing { ..usual, rounding: :down } } else { usual }
}
