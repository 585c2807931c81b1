{
  "currency": "PLN",
  "loads": [
    { "customer": "Nordverk",
      "pallets": [
        { "id": "lathe", "length_cm": 200, "width_cm": 90, "height_cm": 150, "weight_kg": 900,
          "stackable": false, "floor_only": true },
        { "id": "tools", "length_cm": 120, "width_cm": 80, "height_cm": 100, "weight_kg": 300,
          "stackable": false }
      ] },
    { "customer": "Drukpol", "last_section": 1,
      "pallets": [
        { "id": "paper", "length_cm": 120, "width_cm": 80, "height_cm": 120, "weight_kg": 450,
          "stackable": true },
        { "id": "ink", "length_cm": 120, "width_cm": 80, "height_cm": 90, "weight_kg": 200,
          "stackable": true }
      ] }
  ],
  "route": [
    { "type": "road", "country": "PL", "km": 342.5, "toll": { "amount": 140, "currency": "PLN" } },
    { "type": "ferry", "name": "Świnoujście–Ystad", "fare": { "amount": 520, "currency": "EUR" } },
    { "type": "road", "country": "SE", "km": 60 }
  ]
}
