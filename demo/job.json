{
  "currency": "PLN",
  "trailer": { "length_cm": 1360, "width_cm": 245, "height_cm": 270, "payload_kg": 24000 },
  "pallets": [
    { "id": "tiles", "length_cm": 120, "width_cm": 80, "height_cm": 90, "weight_kg": 800,
      "stackable": true, "max_load_kg": 400 },
    { "id": "paper", "length_cm": 120, "width_cm": 100, "height_cm": 120, "weight_kg": 450,
      "stackable": true },
    { "id": "glass", "length_cm": 120, "width_cm": 80, "height_cm": 140, "weight_kg": 250,
      "stackable": false },
    { "id": "lamps", "length_cm": 120, "width_cm": 80, "height_cm": 160, "weight_kg": 120,
      "stackable": false },
    { "id": "lathe", "length_cm": 200, "width_cm": 90, "height_cm": 150, "weight_kg": 900,
      "stackable": false, "floor_only": true }
  ],
  "route": [
    { "type": "road", "country": "PL", "km": 342.5, "toll": { "amount": 140, "currency": "PLN" } },
    { "type": "ferry", "name": "Świnoujście–Ystad", "fare": { "amount": 520, "currency": "EUR" } },
    { "type": "road", "country": "SE", "km": 60 }
  ]
}
