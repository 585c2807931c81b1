// Amounts in złoty and euros. This is the only place where money is converted or rounded.

must not panic

part proofs/money

import json { Json }
import ./refusals { Refusal, is_too_large }

pub table Currency | code: Str {
  pln              | "PLN"
  eur              | "EUR"
}

pub Currency is Json {
  pln as "PLN"
  eur as "EUR"
}

pub type Amount = Decimal(2)
pub type Price = Amount where it >= 0
pub type ExchangeRate = Decimal(4) where it > 0

pub data Money { amount: Price, currency: Currency }

// A sum that hasn't been rounded: `numerator / denominator` grosze or cents.
pub data Unrounded { numerator: i128, denominator: Int, currency: Currency }
  where numerator >= 0 and denominator >= 1

pub type Rounding = to_nearest | down

// Converts to the currency of a quote.
pub data Exchange { target: Currency, pln_per_eur: ExchangeRate? }

// The nearest whole number to a fraction, with halves going up.
pub spec fn nearest(numerator: Int, denominator: Int) -> Int {
  if denominator > 0 { (2 * numerator + denominator) / (2 * denominator) } else { 0 }
}

// What a fraction of grosze or cents comes to, in those of the target. Without an exchange rate, a
// sum in the other currency has no worth that could be charged.
pub spec fn Exchange.worth(self, numerator: Int, denominator: Int, currency: Currency) -> Int? {
  match (currency, @target, @pln_per_eur) {
    (:pln, :pln, _) | (:eur, :eur, _) => nearest(numerator, denominator)
    (:eur, :pln, some(rate)) => nearest(numerator * rate.units, denominator * 10_000)
    (:pln, :eur, some(rate)) => nearest(numerator * 10_000, denominator * rate.units)
    else => none
  }
}

spec fn whole_part(numerator: Int, denominator: Int) -> Int {
  if denominator > 0 { numerator / denominator } else { 0 }
}

// What a part of a sum comes to, in the target's grosze or cents, or 0 if it can't be converted.
pub spec fn Exchange.part_due(self, sum: Money, part: Int, whole: Int, rounding: Rounding) -> Int {
  numerator = sum.amount.units * part
  if rounding is :to_nearest { return @worth(numerator, whole, sum.currency) else 0 }

  match (sum.currency, @target, @pln_per_eur) {
    (:pln, :pln, _) | (:eur, :eur, _) => whole_part(numerator, whole)
    (:eur, :pln, some(rate)) => whole_part(numerator * rate.units, whole * 10_000)
    (:pln, :eur, some(rate)) => whole_part(numerator * 10_000, whole * rate.units)
    else => 0
  }
}

// What the whole truck pays.
pub spec fn Exchange.whole_due(self, sum: Money) -> Int {
  @worth(sum.amount.units, 1, sum.currency) else 0
}

// `units × times / over`, in whole grosze or cents. All money is rounded here.
fn round(units: i128, times: i128, over: i128, rounding: Rounding) -> i128 {
  require units >= 0, times >= 0, over >= 1
  claim if succeeds and rounding is :down { result == whole_part(units * times, over) }
  claim if succeeds and rounding is :to_nearest { result == nearest(units * times, over) }

  match rounding {
    :down => units.mul_div(times, over, :floor) else fail Refusal.number_too_large
    :to_nearest => {
      whole = units.mul_div(times, over, :half_up) else fail Refusal.number_too_large
      proof within_a_half_is_nearest(whole, units * times, over)
      whole
    }
  }
}

fn amount_of(units: i128) -> Amount {
  Amount.units(Int.of(units) else fail Refusal.number_too_large)
}

// `amount × times / over`, with a half rounded away from zero.
pub fn scale(amount: Amount, times: i128, over: i128) -> Amount {
  require amount >= 0, times > i128.min_value(), over >= 1

  // The sign is put back afterward, since a proof can't tell when `mul_div` of a negative is none.
  size = amount_of(round(amount.units, times.abs(), over, :to_nearest))
  if times < 0 { -size } else { size }
}

// What to multiply and divide by, to convert from this currency.
fn Exchange.ratio(self, currency: Currency) -> (Int, Int) {
  if currency == @target { return (1, 1) }
  rate = @pln_per_eur else fail Refusal.no_exchange_rate
  one = ExchangeRate(1)
  match @target {
    :pln => (rate.units, one.units)
    :eur => (one.units, rate.units)
  }
}

// The grosze or cents that a sum comes to, which may be more than an Amount holds.
fn Exchange.units_of(self, sum: Unrounded, rounding: Rounding) -> i128 {
  (times, over) = @ratio(sum.currency)
  round(sum.numerator, times, i128(sum.denominator) * over, rounding)
}

pub fn Exchange.convert(self, sum: Unrounded, rounding: Rounding = :to_nearest) -> Amount {
  claim if succeeds { result >= 0 }
  claim if succeeds and rounding is :to_nearest {
    result.units == @worth(sum.numerator, sum.denominator, sum.currency)
  }

  claim if sum.currency != @target and @pln_per_eur is none { fails }
  claim if fails Refusal(refusal) and rounding is :to_nearest {
    match @worth(sum.numerator, sum.denominator, sum.currency) {
      none => refusal is :no_exchange_rate
      some(units) => refusal is :number_too_large and is_too_large(units)
    }
  }

  amount_of(@units_of(sum, rounding))
}

fn Money.part(self, part: Int, whole: Int) -> Unrounded {
  require part >= 0, whole >= 1

  Unrounded { numerator: i128(@amount.units) * part, denominator: whole, currency: @currency }
}

// What `part / whole` of a sum comes to. It's a load's share of a toll or a fare, alone or on a
// trip.
pub fn Exchange.part_of(self, sum: Money, part: Int, whole: Int, rounding: Rounding) -> Amount {
  require 0 <= part <= whole, whole >= 1
  claim if succeeds {
    result.units == @part_due(sum, part, whole, rounding) and result >= 0
  }

  @convert(sum.part(part, whole), rounding)
}

// What grosze and cents are worth together, with nothing rounded, in ten-thousandths of a grosz.
spec fn exact_worth(grosze: Int, cents: Int, pln_per_eur: ExchangeRate) -> Int {
  grosze * 10_000 + cents * pln_per_eur.units
}

spec fn Money.exact_worth(self, pln_per_eur: ExchangeRate) -> Int {
  @amount.units * if @currency is :pln { 10_000 } else { pln_per_eur.units }
}

// Whether these payments come to more than this sum. A currency that nobody pays in is none. In one
// currency they're held to what the whole truck would pay in it, and in both to the sum itself.
pub spec fn Money.is_passed_by(
  self,
  grosze: Int?,
  cents: Int?,
  pln_per_eur: ExchangeRate?,
) -> Bool {
  match (grosze, cents) {
    (none, none) => false
    (some(paid), none) => paid > Exchange { target: :pln, pln_per_eur }.whole_due(self)
    (none, some(paid)) => paid > Exchange { target: :eur, pln_per_eur }.whole_due(self)
    (some(in_pln), some(in_eur)) => {
      rate = pln_per_eur else return true  // Nothing shows that they're within it.
      exact_worth(in_pln, in_eur, rate) > @exact_worth(rate)
    }
  }
}

// Nobody is overcharged: neither currency's payments are more than this sum comes to in it, and if
// there are some of each, they're worth no more than it together.
pub spec fn Money.covers(self, grosze: Int, cents: Int, pln_per_eur: ExchangeRate?) -> Bool {
  grosze <= Exchange { target: :pln, pln_per_eur }.whole_due(self)
    and cents <= Exchange { target: :eur, pln_per_eur }.whole_due(self)
    and if grosze > 0 and cents > 0 {
      pln_per_eur is some(rate) and exact_worth(grosze, cents, rate) <= @exact_worth(rate)
    }
}

// What several customers pay together, in grosze or cents.
pub type Paid = i128 where it >= 0

pub fn is_overpaid(sum: Money, grosze: Paid?, cents: Paid?, pln_per_eur: ExchangeRate?) -> Bool {
  claim if succeeds { result == sum.is_passed_by(grosze, cents, pln_per_eur) }

  to_pln = Exchange { target: :pln, pln_per_eur }
  to_eur = Exchange { target: :eur, pln_per_eur }
  match (grosze, cents) {
    (none, none) => false
    (some(paid), none) => paid > to_pln.units_of(sum.part(1, 1), :to_nearest)
    (none, some(paid)) => paid > to_eur.units_of(sum.part(1, 1), :to_nearest)
    (some(in_pln), some(in_eur)) => {
      // These are in ten-thousandths of a grosz. Whatever overflows is more than any sum is worth.
      (per_cent, per_grosz) = to_pln.ratio(:eur)
      whole = i128(sum.amount.units) * if sum.currency is :pln { per_grosz } else { per_cent }
      pln_worth = in_pln.checked_mul(per_grosz) else return true
      eur_worth = in_eur.checked_mul(per_cent) else return true
      eur_worth > whole - pln_worth
    }
  }
}
