// Our own orders, and how they combine with a forecast into the demand for a part that goes by
// them.
import time { Date, epoch_day }
import ./cancellation { Order }
import ./catalog { Catalog }
import ./problem { Problem }
import ./timeline { AnyDay, Due, due_by, larger_of }

part proofs/orders

// An order for the part at this position in the catalog.
pub data Booking { product: Size, placed: Int, canceled: Int?, due: Due }

pub fn Booking.new(order: Order, catalog: Catalog, cut_on: Date) -> Booking {
  claim if succeeds {
    result.is_of(order, catalog) and result.is_by(epoch_day(cut_on))
  }

  product = catalog.position(order.product)
  if not catalog.entries[product].terms.by_order { fail Problem.not_by_order(order.product) }
  if order.due < order.placed { fail Problem.order_of_the_past(order.product, order.placed) }
  if order.placed > cut_on { fail Problem.order_after_cut(order.product, order.placed) }
  if order.canceled_on is some(date) {
    if date < order.placed {
      fail Problem.canceled_before_placed(order.product, order.placed)
    }

    if date > cut_on { fail Problem.canceled_after_cut(order.product, order.placed) }
  }

  Booking {
    product,
    placed: order.placed.day_number(),
    canceled: order.canceled_on.map(date => Int(date.day_number())),
    due: Due { day: order.due.day_number(), quantity: order.quantity },
  }
}

// Returns each part's orders that stood at the end of `day`.
pub fn standing_on(bookings: [Booking], catalog: Catalog, day: Int) -> List<List<Due>> {
  claim result.size == catalog.entries.size and every at, dues in result {
    every by: AnyDay {
      due_by(dues, by.number) == booked(bookings, at, day, by.number)
    }
  }

  var standing = List.filled(catalog.entries.size, List<Due>())
  for done, booking in bookings {
    invariant standing.size == catalog.entries.size and every at, dues in standing {
      every by: AnyDay {
        due_by(dues, by.number) == booked(bookings[..done], at, day, by.number)
      }
    }

    is_canceled = booking.canceled is some(canceled) and canceled <= day
    if booking.placed <= day and not is_canceled { standing[booking.product].push(booking.due) }
  }

  standing
}

// A forecast includes the orders that are due from its day of issue on, and leaves out the overdue
// ones.
pub fn with_forecast(ordered: [Due], forecast: [Due], issued: Int) -> List<Due> {
  claim if succeeds {
    every day: AnyDay {
      due_by(result, day.number) == max(
        due_by(ordered, day.number),
        due_by(ordered, min(day.number, issued - 1)) + due_by(forecast, day.number),
      )
    }
  }

  var demand = ordered.filter(due => due.day < issued)
  demand.append(larger_of(ordered.filter(due => due.day >= issued), forecast))
  demand
}
