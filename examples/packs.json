{
  "cut_on": "2026-04-10",
  "parts": [
    {"name": "lamp", "price": 10, "lead_days": 5, "components": [{"part": "bulb", "quantity": 2}]},
    {"name": "bulb", "price": 1.5, "lead_days": 20, "pack_size": 1000}
  ],
  "forecasts": [
    {"product": "lamp", "issued": "2026-02-28", "demand": [{"due": "2026-02-28", "quantity": 400}]},
    {"product": "lamp", "issued": "2026-03-01", "demand": [
      {"due": "2026-03-31", "quantity": 100},
      {"due": "2026-04-30", "quantity": 250}
    ]},
    {"product": "lamp", "issued": "2026-04-10", "demand": []}
  ],
  "delivered": [{"part": "lamp", "quantity": 500}],
  "claimed": [{"part": "bulb", "ordered": "2026-04-05", "quantity": 1000}]
}
