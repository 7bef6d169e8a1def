// Our own orders, and how they combine with a forecast into the demand for a part that goes by
// them.
import ./cancellation { Order }
import ./catalog { Catalog }
import ./quantities { Quantity }
import ./timeline { Due, larger_of }

// An order for the part at this position in the catalog.
pub data Booking { product: Size, placed: Int, canceled: Int?, due: Due }

pub fn bookings_of(orders: [Order], catalog: Catalog) -> List<Booking> {
  orders.map(order => Booking {
    product: catalog.position(order.product),
    placed: order.placed.day_number(),
    canceled: order.canceled_on.map(date => Int(date.day_number())),
    due: Due { day: order.due.day_number(), quantity: order.quantity },
  })
}

// Returns each part's orders that stood at the end of `day`.
pub fn standing_on(bookings: [Booking], catalog: Catalog, day: Int) -> List<List<Due>> {
  var standing = List.filled(catalog.entries.size, List<Due>())
  for booking in bookings {
    is_canceled = booking.canceled is some(canceled) and canceled <= day
    if booking.placed <= day and not is_canceled { standing[booking.product].push(booking.due) }
  }

  standing
}

// A forecast includes the orders that are due from its day of issue on, and leaves out the overdue
// ones.
pub fn with_forecast(ordered: [Due], forecast: [Due], issued: Int) -> List<Due> {
  overdue = ordered.filter(due => due.day < issued)
  larger_of(ordered, overdue + forecast)
}
