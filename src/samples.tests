// Short ways to write a case in a test, and to read its answer. Days are counted from 1970-01-01.
import time { Date }
import ./assessment { Line, Money, Rejected }
import ./cancellation {
  Cancellation, Component, Count, Demand, Forecast, Lot, Order, Part, Removal,
}
import ./liability { assess }
import ./quantities { Quantity }

pub fn day(number: Int) -> Date { Date.from_day_number(number) }

// Each pair is a day and the quantity that's due on it.
pub fn forecast(product: Str, issued: Int, demand: [(Int, Int)]) -> Forecast {
  lines = demand.map(((due, quantity)) => Demand { due: day(due), quantity: Quantity(quantity) })
  Forecast { product, issued: day(issued), demand: lines }
}

pub fn order(product: Str, placed: Int, due: Int, quantity: Quantity) -> Order {
  Order { product, placed: day(placed), due: day(due), quantity }
}

pub fn canceled(take placed: Order, on: Int) -> Order { Order { ..placed, canceled_on: day(on) } }

pub fn lot(name: Str, ordered: Int, quantity: Quantity) -> Lot {
  Lot { part: name, ordered: day(ordered), quantity }
}

pub fn built_in(name: Str, ordered: Int, quantity: Quantity) -> Lot {
  Lot { ..lot(name, ordered, quantity), built_in: true }
}

pub fn count(name: Str, quantity: Quantity) -> Count { Count { part: name, quantity } }

pub fn units_of(name: Str, counts: [Count]) -> Int {
  counts.filter(each => each.part == name).sum(each => Int(each.quantity))
}

pub fn removal(name: Str, quantity: Quantity, cut_on: Int) -> Removal {
  Removal { part: name, quantity, cut_on: day(cut_on) }
}

pub fn removed_counts(given: Cancellation) -> List<Count> {
  given.removed.map(each => count(each.part, each.quantity))
}

pub fn january(number: Int) -> Int { 20_453 + number }  // These are the months of 2026.
pub fn february(number: Int) -> Int { january(31) + number }
pub fn march(number: Int) -> Int { february(28) + number }
pub fn april(number: Int) -> Int { march(31) + number }
pub fn may(number: Int) -> Int { april(30) + number }
pub fn june(number: Int) -> Int { may(31) + number }

expect "{day(march(1))} {day(june(30))}" == "2026-03-01 2026-06-30"

pub fn lamp_and_bulb() -> List<Part> {
  bulbs = [Component { part: "bulb", quantity: 2 }]
  [
    Part { name: "lamp", price: 10, lead_days: 5, components: bulbs },
    Part { name: "bulb", price: 1.5, lead_days: 20 },
  ]
}

// The last of the forecasts is the cut, and nothing was delivered.
pub fn lamp_case(forecasts: [Forecast], claimed: [Lot]) -> Cancellation {
  cut_on = forecasts[forecasts.size - 1].issued
  Cancellation { cut_on, parts: lamp_and_bulb(), forecasts, delivered: [], claimed }
}

// 100 lamps are due on 31 March, and the cut of 28 March drops them. Their bulbs had to be ordered
// on 6 March, and the lamps started on 26 March.
pub fn lamps(claimed: [Lot]) -> Cancellation {
  first = forecast("lamp", march(1), [(march(31), 100)])
  lamp_case([first, forecast("lamp", march(28), [])], claimed)
}

// Returns the rejected and payable units of the first line, and the payment.
pub fn outcome(given: Cancellation) -> (Rejected, Int, Money) {
  answer = assess(given)
  (answer.lines[0].rejected, answer.lines[0].payable, answer.payment)
}

// Lists each of a line's counts but the claimed units.
pub fn all_counts(line: Line) -> List<Int> {
  rejected = line.rejected
  [
    line.payable,
    line.credited,
    rejected.after_cut,
    rejected.beyond_forecast,
    rejected.too_early,
    rejected.inside_assemblies,
    rejected.paid_before,
    rejected.still_needed,
    rejected.other_use,
    rejected.returnable,
    rejected.not_cut,
  ]
}
