// Our own orders, and how they combine with a forecast into the demand for a part that goes by
// them.
import time { Date }
import ./cancellation { Order }
import ./catalog { Catalog }
import ./problem { Problem }
import ./timeline { Due, larger_of }

// An order for the part at this position in the catalog.
pub data Booking { product: Size, placed: Int, canceled: Int?, due: Due }

pub fn Booking.new(order: Order, catalog: Catalog, cut_on: Date) -> Booking {
  product = catalog.position(order.product)
  if not catalog.entries[product].terms.by_order { fail Problem.not_by_order(order.product) }
  if order.due < order.placed { fail Problem.order_of_the_past(order.product, order.placed) }
  if order.placed > cut_on { fail Problem.order_after_cut(order.product, order.placed) }
  if order.canceled_on is some(date) {
    if date < order.placed {
      fail Problem.canceled_before_placed(order.product, order.placed)
    }

    if date > cut_on { fail Problem.canceled_after_cut(order.product, order.placed) }
  }

  Booking {
    product,
    placed: order.placed.day_number(),
    canceled: order.canceled_on.map(date => Int(date.day_number())),
    due: Due { day: order.due.day_number(), quantity: order.quantity },
  }
}

// Returns each part's orders that stood at the end of `day`.
pub fn standing_on(bookings: [Booking], catalog: Catalog, day: Int) -> List<List<Due>> {
  var standing = List.filled(catalog.entries.size, List<Due>())
  for booking in bookings {
    is_canceled = booking.canceled is some(canceled) and canceled <= day
    if booking.placed <= day and not is_canceled { standing[booking.product].push(booking.due) }
  }

  standing
}

// A forecast includes the orders that are due from its day of issue on, and leaves out the overdue
// ones.
pub fn with_forecast(ordered: [Due], forecast: [Due], issued: Int) -> List<Due> {
  overdue = ordered.filter(due => due.day < issued)
  larger_of(ordered, overdue + forecast)
}
