{
  "currency": "USD",
  "currency_in_yuan": 7.12,
  "freight_per_kg": 0.35,
  "freight_per_cbm": 140,
  "margin_percent": 22,
  "min_margin_percent": 20,
  "rounding": [
    {"step": 0.01},
    {"from": 1, "step": 0.10, "endings": [0.05, 0.09]},
    {"from": 20, "step": 1, "endings": [0.49, 0.99]}
  ],
  "cartons": {
    "PB-310": {"units": 24, "kg": 10.5, "length_cm": 32, "width_cm": 26, "height_cm": 20}
  }
}
