// What the procurement team supplies.
import json { Json }
import time { Date, epoch_day }
import ./quantities { Positive, Quantity }

pub type Days = u16  // Calendar days.

// Small components cost fractions of a cent.
pub type Price = Decimal(6) where it >= 0

pub data Cancellation {
  cut_on: Date,
  parts: List<Part>,
  forecasts: List<Forecast>,  // The past ones, and those issued on `cut_on`, which are the cut.
  orders: List<Order> = [],  // Ours, for the parts that go by order.
  delivered: List<Count>,  // All deliveries against those. With packs, all since the start.
  claimed: List<Lot>,  // All that the supplier holds or has on order, even if it's been paid for.
  paid_before: List<Count> = [],  // Paid for in earlier cancellations, and still with the supplier.
  other_uses: List<Count> = [],  // What products outside these forecasts will use.
  returns: List<Count> = [],  // What vendors will take back.
  removed: List<Removal> = [],  // Settled in earlier cancellations, and gone since.
  closed_days: List<Date> = [],  // Vendors take no orders on these.
}

pub Cancellation is Json

// A finished good, an assembly or a component, with the terms that were agreed for it.
pub data Part {
  name: Text,
  price: Price,             // For one unit, including all that's inside it.
  lead_days: Days,          // The time to buy it, or to build it once its components are there.
  firm_days: Days = 0,      // Demand for the part itself is a firm order this long before it's due.
  pack_size: Positive = 1,  // It's bought or built in multiples of this.
  by_order: Bool = false,   // Our orders take the place of its forecast.
  components: List<Component> = [],
}

// A line of a parts list: how many of a part go into one assembly.
pub data Component { part: Text, quantity: Positive }

// It replaces all of the product's demand that's due on or after the day it's issued, so it has to
// include any of that which was delivered already. If the product goes by order, it replaces the
// whole of the last forecast, and no order.
pub data Forecast { product: Text, issued: Date, demand: List<Demand> }

pub data Demand { due: Date, quantity: Quantity }

// It stands from the day that it's placed until it's canceled, even if it's overdue by then.
pub data Order {
  product: Text,
  placed: Date,
  due: Date,
  quantity: Quantity,
  canceled_on: Date? = none,
}

// Units of a part, with the day on which they were ordered, or their build began.
pub data Lot {
  part: Text,
  ordered: Date,
  quantity: Quantity,
  built_in: Bool = false,  // They're inside claimed assemblies, and not loose.
}

pub fn oldest_first(lots: [Lot]) -> List<Lot> {
  claim is_permutation(result, lots)
  claim every at in 1..result.size {
    epoch_day(result[at - 1].ordered) <= epoch_day(result[at].ordered)
  }

  var sorted = copy lots
  sorted.sort_by_int(lot => lot.ordered.day_number())
  sorted
}

pub data Count { part: Text, quantity: Quantity }

// Stock that was paid for, found returnable or left for another use under the cut of `cut_on`, and
// has since been collected, scrapped, returned, used by other products or set aside. Units that
// were delivered, by themselves or inside a product, are never listed as removed too.
pub data Removal { part: Text, quantity: Quantity, cut_on: Date }
