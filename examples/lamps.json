{
  "cut_on": "2026-04-10",
  "parts": [
    {"name": "lamp", "price": 10, "lead_days": 5, "by_order": true,
     "components": [{"part": "bulb", "quantity": 2}]},
    {"name": "bulb", "price": 1.5, "lead_days": 20}
  ],
  "forecasts": [
    {"product": "lamp", "issued": "2026-03-01", "demand": [
      {"due": "2026-03-31", "quantity": 100},
      {"due": "2026-04-30", "quantity": 100}
    ]},
    {"product": "lamp", "issued": "2026-04-10", "demand": []}
  ],
  "orders": [
    {"product": "lamp", "placed": "2026-03-20", "due": "2026-03-31", "quantity": 60},
    {"product": "lamp", "placed": "2026-03-20", "due": "2026-03-31", "quantity": 40,
     "canceled_on": "2026-04-10"},
    {"product": "lamp", "placed": "2026-04-01", "due": "2026-04-30", "quantity": 30}
  ],
  "delivered": [{"part": "lamp", "quantity": 60}],
  "claimed": [
    {"part": "bulb", "ordered": "2026-03-06", "quantity": 80},
    {"part": "bulb", "ordered": "2026-04-05", "quantity": 200}
  ]
}
