{
  "cut_on": "2027-03-01",
  "parts": [
    {"name": "router", "price": 80, "lead_days": 7, "firm_days": 21,
     "components": [{"part": "board", "quantity": 1}, {"part": "case", "quantity": 1}]},
    {"name": "modem", "price": 35, "lead_days": 7,
     "components": [{"part": "chip", "quantity": 1}]},
    {"name": "board", "price": 45, "lead_days": 14,
     "components": [{"part": "chip", "quantity": 2}, {"part": "resistor", "quantity": 30}]},
    {"name": "case", "price": 4.25, "lead_days": 30, "pack_size": 250},
    {"name": "chip", "price": 12.5, "lead_days": 60, "pack_size": 100},
    {"name": "resistor", "price": 0.0015, "lead_days": 20, "pack_size": 5000}
  ],
  "forecasts": [
    {"product": "router", "issued": "2026-11-02", "demand": [
      {"due": "2027-02-15", "quantity": 200},
      {"due": "2027-03-15", "quantity": 200},
      {"due": "2027-04-01", "quantity": 300},
      {"due": "2027-05-15", "quantity": 300},
      {"due": "2027-07-15", "quantity": 300}
    ]},
    {"product": "modem", "issued": "2026-11-02", "demand": [{"due": "2027-08-01", "quantity": 150}]},
    {"product": "router", "issued": "2027-03-01", "demand": [{"due": "2027-03-15", "quantity": 50}]}
  ],
  "delivered": [{"part": "router", "quantity": 200}],
  "claimed": [
    {"part": "router", "ordered": "2027-02-22", "quantity": 250},
    {"part": "case", "ordered": "2027-02-23", "quantity": 500},
    {"part": "case", "ordered": "2027-03-03", "quantity": 250},
    {"part": "chip", "ordered": "2027-01-10", "quantity": 1000},
    {"part": "chip", "ordered": "2027-02-23", "quantity": 1200},
    {"part": "resistor", "ordered": "2027-02-19", "quantity": 9000}
  ],
  "paid_before": [{"part": "chip", "quantity": 100}],
  "other_uses": [{"part": "resistor", "quantity": 2000}],
  "returns": [{"part": "chip", "quantity": 200}]
}
