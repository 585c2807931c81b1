// Why a load or a trip gets no quote.

pub type Refusal =
  | no_pallets
  | blank_id(number: Int)  // The job's pallets are numbered from 1.
  | id_reads_as_two(id: Text)
  | repeated_id(id: Text)
  | too_tall(id: Text)
  | too_wide(id: Text)
  | too_heavy(excess_kg: i128)
  | too_long(excess_cm: i128)        // No permitted plan fits.
  | maybe_too_long(excess_cm: i128)  // The plan that was found doesn't fit, but another may.
  | no_route
  | unknown_country(country: Text)
  | above_rate_table(country: Text, chargeable_kg: Int)
  | no_exchange_rate
  | number_too_large

// Whether a number of kilograms, grosze or cents is more than a quote can hold.
pub spec fn is_too_large(number: Int) -> Bool { number > Int.max_value() }

pub Refusal is Shown {
  fn text(self) -> Text {
    match self {
      :no_pallets => "the load has no pallets"
      :blank_id(number) => "pallet number {number} has no id"
      :id_reads_as_two(id) => "the id \"{id}\" reads as two pallets"
      :repeated_id(id) => "pallet {id} is listed more than once"
      :too_tall(id) => "pallet {id} is taller than the trailer"
      :too_wide(id) => "pallet {id} is wider than the trailer, whichever way it's turned"
      :too_heavy(excess_kg) => "the load is {excess_kg} kg over the trailer's payload"
      :too_long(excess_cm) => "the load's rows are {excess_cm} cm longer than the trailer"
      :maybe_too_long(excess_cm) =>
        "the load's rows are {excess_cm} cm longer than the trailer, but not every plan was tried"
      :no_route => "the route has no sections"
      :unknown_country(country) => "the rates have no table for {country}"
      :above_rate_table(country, kg) => "the table for {country} has no rate for {kg} kg"
      :no_exchange_rate => "an amount has to be converted, and the rates have no pln_per_eur"
      :number_too_large => "a weight or a price is too large to work out"
    }
  }
}

pub type TripRefusal =
  | no_loads
  | no_customer(number: Int)  // The trip's loads are numbered from 1.
  | repeated_customer(customer: Text)
  | no_section(customer: Text, section: Int)
  | own_job(customer: Text, reason: Refusal)
  | too_heavy(excess_kg: i128)
  | too_long(excess_cm: i128)        // No permitted rows of the own jobs' stacks fit.
  | maybe_too_long(excess_cm: i128)  // The plan that was found doesn't fit, but another may.
  | number_too_large

pub TripRefusal is Shown {
  fn text(self) -> Text {
    match self {
      :no_loads => "the trip has no loads"
      :no_customer(number) => "load number {number} has no customer"
      :repeated_customer(customer) => "customer {customer} is listed more than once"
      :no_section(customer, section) => "customer {customer}: the route has no section {section}"
      :own_job(customer, reason) => "customer {customer}: {reason}"
      :too_heavy(excess_kg) => "the trip is {excess_kg} kg over the trailer's payload"
      :too_long(excess_cm) => "the trip's rows are {excess_cm} cm longer than the trailer"
      :maybe_too_long(excess_cm) =>
        "the trip's rows are {excess_cm} cm longer than the trailer, but not every plan was tried"
      :number_too_large => Refusal.number_too_large.text()
    }
  }
}
