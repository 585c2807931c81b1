fn words(refusal: Refusal) -> Text { refusal.text() }

test words {
  :no_pallets                => "the load has no pallets"
  :blank_id(2)               => "pallet number 2 has no id"
  :id_reads_as_two("b, c")   => `the id "b, c" reads as two pallets`
  :repeated_id("a")          => "pallet a is listed more than once"
  :too_tall("a")             => "pallet a is taller than the trailer"
  :too_wide("a")             => "pallet a is wider than the trailer, whichever way it's turned"
  :too_heavy(7)              => "the load is 7 kg over the trailer's payload"
  :too_long(7)               => "the load's rows are 7 cm longer than the trailer"
  :maybe_too_long(7)         => "the load's rows are 7 cm longer than the trailer, but not every plan was tried"
  :no_route                  => "the route has no sections"
  :unknown_country("CZ")     => "the rates have no table for CZ"
  :above_rate_table("CZ", 7) => "the table for CZ has no rate for 7 kg"
  :no_exchange_rate          => "an amount has to be converted, and the rates have no pln_per_eur"
  :number_too_large          => "a weight or a price is too large to work out"
}

fn trip_words(refusal: TripRefusal) -> Text { refusal.text() }

test trip_words {
  :no_loads                    => "the trip has no loads"
  :no_customer(2)              => "load number 2 has no customer"
  :repeated_customer("A")      => "customer A is listed more than once"
  :no_section("A", 4)          => "customer A: the route has no section 4"
  :own_job("A", :too_heavy(7)) => "customer A: the load is 7 kg over the trailer's payload"
  :too_heavy(1)                => "the trip is 1 kg over the trailer's payload"
  :too_long(40)                => "the trip's rows are 40 cm longer than the trailer"
  :maybe_too_long(40)          => "the trip's rows are 40 cm longer than the trailer, but not every plan was tried"
  :number_too_large            => "a weight or a price is too large to work out"
}
