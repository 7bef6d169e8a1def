part of orders

import ../terms { on_order }

pub spec fn Booking.is_of(self, order: Order, catalog: Catalog) -> Bool {
  @product < catalog.entries.size
    and every at, entry in catalog.entries {
      (entry.terms.name == order.product) == (at == @product)
    }
    and @due.quantity == order.quantity
    and @has_days_of(order)
}

pub spec fn Booking.has_days_of(self, order: Order) -> Bool {
  @placed == epoch_day(order.placed)
    and @due.day == epoch_day(order.due)
    and if order.canceled_on is some(date) {
      @canceled is some(day) and day == epoch_day(date)
    } else {
      @canceled is none
    }
}

// Nothing happens to the order after `day`.
pub spec fn Booking.is_by(self, day: Int) -> Bool {
  @placed <= day and not (@canceled is some(canceled) and canceled > day)
}

pub spec fn are_bookings_of(bookings: [Booking], orders: [Order], catalog: Catalog) -> Bool {
  bookings.size == orders.size and every at, order in orders { bookings[at].is_of(order, catalog) }
}

// This is `on_order`, going by a position in the catalog.
pub spec fn booked(bookings: [Booking], product: Int, known_on: Int, day: Int) -> Int {
  bookings.sum(each => {
    stands =
      each.placed <= known_on and not (each.canceled is some(canceled) and canceled <= known_on)
    if each.product == product and stands and each.due.day <= day { each.due.quantity } else { 0 }
  })
}

pub proof fn bookings_cover_orders(
  bookings: [Booking],
  orders: [Order],
  catalog: Catalog,
  product: Size,
  known_on: Int,
  day: Int,
) {
  require are_bookings_of(bookings, orders, catalog), product < catalog.entries.size
  decreases orders.size
  claim booked(bookings, product, known_on, day)
    == on_order(orders, catalog.terms_at(product).name, known_on, day)

  if orders.size > 0 {
    last = orders.size - 1
    bookings_cover_orders(bookings[..last], orders[..last], catalog, product, known_on, day)
  }
}
