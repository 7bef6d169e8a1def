{
  "cut_on": "2026-03-28",
  "parts": [
    {"name": "lamp", "price": 10, "lead_days": 5, "components": [{"part": "bulb", "quantity": 2}]},
    {"name": "bulb", "price": 1.5, "lead_days": 20}
  ],
  "forecasts": [
    {"product": "lamp", "issued": "2026-03-01", "demand": [{"due": "2026-03-31", "quantity": 100}]},
    {"product": "lamp", "issued": "2026-03-28", "demand": []}
  ],
  "delivered": [],
  "claimed": [
    {"part": "bulb", "ordered": "2026-03-02", "quantity": 50},
    {"part": "bulb", "ordered": "2026-03-06", "quantity": 150}
  ],
  "returns": [{"part": "bulb", "quantity": 30}]
}
