// What rounding can and can't do to the parts of a sum.
part of money

proof fn within_a_half_is_nearest(whole: Int, numerator: Int, denominator: Int) {
  require numerator >= 0, -denominator <= 2 * (numerator - whole * denominator) < denominator
  claim whole == nearest(numerator, denominator)
}

// Rounding never makes a part of a sum worth more than all of it.
pub proof fn part_is_worth_no_more(exchange: Exchange, sum: Money, part: Int, whole: Int) {
  require 0 <= part <= whole, whole >= 1
  claim if exchange.worth(sum.amount.units * part, whole, sum.currency) is some(of_part) {
    exchange.worth(sum.amount.units, 1, sum.currency) is some(of_all) and of_part <= of_all
  }

  part_rounds_no_higher(sum.amount.units, 1, part, whole)
  if exchange.pln_per_eur is some(rate) {
    part_rounds_no_higher(sum.amount.units * rate.units, 10_000, part, whole)
    part_rounds_no_higher(sum.amount.units * 10_000, rate.units, part, whole)
  }
}

proof fn part_rounds_no_higher(numerator: Int, denominator: Int, part: Int, whole: Int) {
  require numerator >= 0, denominator >= 1, 0 <= part <= whole, whole >= 1
  claim nearest(numerator * part, denominator * whole) <= nearest(numerator, denominator)
}

// A load never pays more for being one of more, or for being rounded down.
pub proof fn smaller_part_is_due_no_more(
  exchange: Exchange,
  sum: Money,
  part: Int,
  whole: Int,
  larger: Int,
  rounding: Rounding,
) {
  require 0 <= part, 1 <= whole <= larger
  claim exchange.part_due(sum, part, larger, rounding)
    <= exchange.part_due(sum, part, whole, :to_nearest)

  numerator = sum.amount.units * part
  smaller_rounds_no_higher(numerator, whole, larger)
  if exchange.pln_per_eur is some(rate) {
    smaller_rounds_no_higher(numerator * rate.units, whole * 10_000, larger * 10_000)
    smaller_rounds_no_higher(numerator * 10_000, whole * rate.units, larger * rate.units)
  }
}

proof fn smaller_rounds_no_higher(numerator: Int, denominator: Int, larger: Int) {
  require numerator >= 0, 1 <= denominator <= larger
  claim whole_part(numerator, larger)
    <= nearest(numerator, larger)
    <= nearest(numerator, denominator)
}

// Two parts that are rounded down come to no more than they would as one.
pub proof fn parts_round_down(exchange: Exchange, sum: Money, one: Int, other: Int, whole: Int) {
  require 0 <= one, 0 <= other, whole >= 1
  claim exchange.part_due(sum, one, whole, :down) + exchange.part_due(sum, other, whole, :down)
    <= exchange.part_due(sum, one + other, whole, :down)

  (first, second) = (sum.amount.units * one, sum.amount.units * other)
  whole_parts_add(first, second, whole)
  if exchange.pln_per_eur is some(rate) {
    whole_parts_add(first * rate.units, second * rate.units, whole * 10_000)
    whole_parts_add(first * 10_000, second * 10_000, whole * rate.units)
  }
}

proof fn whole_parts_add(one: Int, other: Int, denominator: Int) {
  require one >= 0, other >= 0, denominator >= 1
  claim whole_part(one, denominator) + whole_part(other, denominator)
    <= whole_part(one + other, denominator)
}

// Payments that are worth no more than a sum are no more than it comes to in either currency.
pub proof fn covers_its_worth(sum: Money, grosze: Int, cents: Int, rate: ExchangeRate) {
  require grosze >= 0, cents >= 0, exact_worth(grosze, cents, rate) <= sum.exact_worth(rate)
  claim sum.covers(grosze, cents, rate)
}

// A sum covers a part of it in each currency, if they're both rounded down.
pub proof fn covers_parts_rounded_down(
  sum: Money,
  grosze: Int,
  cents: Int,
  in_pln: Int,
  in_eur: Int,
  whole: Int,
  pln_per_eur: ExchangeRate?,
) {
  require in_pln >= 0, in_eur >= 0, in_pln + in_eur <= whole, whole >= 1
  require 0 <= grosze <= Exchange { target: :pln, pln_per_eur }.part_due(sum, in_pln, whole, :down)
  require 0 <= cents <= Exchange { target: :eur, pln_per_eur }.part_due(sum, in_eur, whole, :down)
  claim sum.covers(grosze, cents, pln_per_eur)

  if pln_per_eur is some(rate) {
    prove grosze * 10_000 * whole <= sum.exact_worth(rate) * in_pln
    prove cents * rate.units * whole <= sum.exact_worth(rate) * in_eur
    covers_its_worth(sum, grosze, cents, rate)
  }
}
