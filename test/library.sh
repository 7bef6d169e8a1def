#!/bin/sh
# Adds this project to a new one, as a user of the library would, and calls it from there.
set -e
project="$(cd "$(dirname "$0")/.." && pwd)"

stet new caller tool empty
cd caller
stet add "$project" acme/liability

cat > src/claims.tests <<'END'
import json
import time { Date }
import acme/liability { Cancellation, Demand, Forecast, Lot, Order, Part, assess }

fn day(number: Int) -> Date { Date.from_day_number(number) }

fn lamps(claimed: Str) -> Cancellation {
  (ordered, cut_on, due) = (day(0), day(7), day(14))
  Cancellation {
    cut_on,
    parts: [Part { name: "lamp", price: 2.5, lead_days: 14 }],
    forecasts: [
      Forecast { product: "lamp", issued: ordered, demand: [Demand { due, quantity: 10 }] },
      Forecast { product: "lamp", issued: cut_on, demand: [] },
    ],
    delivered: [],
    claimed: [Lot { part: claimed, ordered, quantity: 12 }],
  }
}

test "another project can build a case, assess it, and read the answer or the problem" {
  answer = assess(lamps("lamp"))
  expect answer.payment == 25 and answer.lines[0].rejected.beyond_forecast == 2
  expect assess(json.decode_strict<Cancellation>(json.encode(lamps("lamp")))) == answer
  expect assess(lamps("bulb")) fails :unknown_part("bulb")
}

test "it can list orders, and cancel one" {
  var given = Cancellation { ..lamps("lamp"), forecasts: [] }
  given.parts[0].by_order = true
  given.orders =
    [Order { product: "lamp", placed: day(0), due: day(14), quantity: 4, canceled_on: day(7) }]
  expect assess(given).payment == 10
  expect assess(json.decode_strict<Cancellation>(json.encode(given))).payment == 10
}

test "stock that was paid for isn't paid for again" {
  answer = assess(json.decode_strict<Cancellation>("""
    \{
      "cut_on": "2026-03-28",
      "parts": [
        \{"name": "lamp", "price": 10, "lead_days": 5,
         "components": [\{"part": "bulb", "quantity": 2}]},
        \{"name": "bulb", "price": 1.5, "lead_days": 20}
      ],
      "forecasts": [
        \{"product": "lamp", "issued": "2026-03-01",
         "demand": [\{"due": "2026-03-31", "quantity": 100}]},
        \{"product": "lamp", "issued": "2026-03-28", "demand": []}
      ],
      "delivered": [],
      "claimed": [\{"part": "bulb", "ordered": "2026-03-06", "quantity": 200}],
      "paid_before": [\{"part": "bulb", "quantity": 200}]
    }
    """))
  expect answer.payment == 0 and answer.lines[0].rejected.paid_before == 200
}
END
stet test src/claims.tests
