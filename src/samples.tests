// Short ways to write a case in a test. Days are counted from 1970-01-01.
import time { Date }
import ./cancellation { Count, Demand, Forecast, Lot }
import ./quantities { Quantity }

pub fn day(number: Int) -> Date { Date.from_day_number(number) }

// Each pair is a day and the quantity that's due on it.
pub fn forecast(product: Str, issued: Int, demand: [(Int, Int)]) -> Forecast {
  lines = demand.map(((due, quantity)) => Demand { due: day(due), quantity: Quantity(quantity) })
  Forecast { product, issued: day(issued), demand: lines }
}

pub fn lot(name: Str, ordered: Int, quantity: Quantity) -> Lot {
  Lot { part: name, ordered: day(ordered), quantity }
}

pub fn count(name: Str, quantity: Quantity) -> Count { Count { part: name, quantity } }
