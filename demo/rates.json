{
  "currency": "PLN",
  "pln_per_eur": 4.30,
  "equivalents": { "kg_per_cubic_metre": 333, "kg_per_loading_metre": 1750 },
  "diesel": { "base_price": 5.00, "current_price": 5.50, "percent_of_freight": 30 },
  "countries": {
    "PL": [
      { "up_to_kg": 1500, "per_km": 1.10 },
      { "up_to_kg": 3000, "per_km": 1.60 },
      { "up_to_kg": 6000, "per_km": 2.20 },
      { "up_to_kg": 12000, "per_km": 3.20 },
      { "up_to_kg": 30000, "per_km": 4.40 }
    ],
    "SE": [
      { "up_to_kg": 1500, "per_km": 1.50 },
      { "up_to_kg": 6000, "per_km": 3.00 },
      { "up_to_kg": 30000, "per_km": 6.10 }
    ]
  }
}
