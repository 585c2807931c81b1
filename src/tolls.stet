// Shares a toll or a fare among the loads that are aboard.

must only panic explicitly

import ./cargo { Kilograms }
import ./money {
  Amount, Exchange, Money, Rounding, part_is_worth_no_more, parts_round_down,
  smaller_part_is_due_no_more,
}

// What a load counts as on a section: its chargeable weight, up to the payload, or 0 once it's off.
pub type Count = Int where it >= 0

// How one section is shared. Each load pays its count over `of_kg`.
pub data Sharing { exchange: Exchange, of_kg: Kilograms, rounding: Rounding }

pub spec fn Sharing.due(self, cost: Money, kg: Int) -> Int {
  @exchange.part_due(cost, kg, @of_kg, @rounding)
}

// A road with no toll costs nothing.
pub spec fn Sharing.due_of(self, cost: Money?, kg: Int) -> Int {
  if cost is some(whole) { @due(whole, kg) } else { 0 }
}

// The shares are over the payload or the counts' sum, and are rounded down just if they have to be.
pub spec fn Sharing.is_for(self, cost: Money?, counts: [Count], payload_kg: Int) -> Bool {
  if @of_kg != max(payload_kg, counts.sum()) { return false }
  whole = cost else return true
  rounded = counts.sum(kg => @exchange.part_due(whole, kg, @of_kg, :to_nearest))
  (@rounding is :down) == (rounded > @exchange.whole_due(whole))
}

fn Sharing.units(self, cost: Money, kg: Count) -> i128 {
  require kg <= @of_kg
  claim result == @due(cost, kg) and result >= 0

  @exchange.part_of(cost, kg, @of_kg, @rounding) catch _ {
    panic("a load's own job is refused if its toll or fare can't be converted")
  }
}

pub fn Sharing.share_of(self, cost: Money, kg: Count) -> Amount {
  require kg <= @of_kg
  claim result.units == @due(cost, kg) and result >= 0

  Amount.units(Int.of(@units(cost, kg)) else panic("it's no more than the load's own job pays"))
}

pub fn sharing_of(
  cost: Money?,
  counts: [Count],
  payload_kg: Kilograms,
  exchange: Exchange,
) -> Sharing {
  proved require counts.sum() <= Int.max_value()
  claim result.exchange == exchange and result.is_for(cost, counts, payload_kg)

  usual = Sharing {
    exchange,
    of_kg: max(payload_kg, counts.sum(kg => Int(kg))),
    rounding: :to_nearest,
  }

  // A section that nobody pays for needs no exchange rate.
  whole = cost else return usual
  if counts.all(kg => kg == 0) { return usual }

  var paid: i128 = 0
  for done, kg in counts {
    invariant paid
      == counts[..done].sum(each => exchange.part_due(whole, each, usual.of_kg, :to_nearest))
    invariant 0 <= paid <= done * Int.max_value()

    paid += usual.share_of(whole, kg).units
  }

  whole_truck = Sharing { ..usual, of_kg: 1 }.units(whole, 1)
  if paid > whole_truck { Sharing { ..usual, rounding: :down } } else { usual }
}

// Together, the loads never pay more than the whole truck does.
pub proof fn shares_stay_within_whole(
  sharing: Sharing,
  cost: Money,
  counts: [Count],
  payload_kg: Int,
) {
  require sharing.is_for(cost, counts, payload_kg)
  claim counts.sum(kg => sharing.due(cost, kg)) <= sharing.exchange.whole_due(cost)

  if sharing.rounding is :down {
    (exchange, of_kg) = (sharing.exchange, sharing.of_kg)
    shares_round_down(sharing, cost, counts)
    smaller_part_is_due_no_more(exchange, cost, counts.sum(), of_kg, of_kg, :down)
    part_is_worth_no_more(exchange, cost, counts.sum(), of_kg)
  }
}

proof fn shares_round_down(sharing: Sharing, cost: Money, counts: [Count]) {
  require sharing.rounding is :down
  claim counts.sum(kg => sharing.due(cost, kg)) <= sharing.due(cost, counts.sum())
  decreases counts.size

  if counts.size > 0 {
    shares_round_down(sharing, cost, counts[1..])
    parts_round_down(sharing.exchange, cost, counts[0], counts[1..].sum(), sharing.of_kg)
  }
}
