// Decides how much of one part's claimed stock had to be ordered.
import ./requirements { Requirement }
import ./quantities { Quantity, plus }

// A claimed lot, with what was required on the day that it was ordered.
pub data Purchase {
  day: Int,
  quantity: Quantity,
  required: Requirement,
  is_after_cut: Bool = false,
  is_built_in: Bool = false,
}

pub data Commitment {
  // The next five fields divide up this one.
  claimed: Quantity,
  after_cut: Quantity,
  beyond_forecast: Quantity,
  too_early: Quantity,
  inside_assemblies: Quantity,
  committed: Quantity,

  // These were delivered, or are inside committed assemblies, so they come before any lot.
  used: Quantity,

  // The committed units of the oldest lot, then of the oldest two, and so on.
  running_totals: List<Quantity>,
}

pub fn built_in_total(purchases: [Purchase]) -> Quantity {
  claim if succeeds { result == built_in_units(purchases) }

  var built_in: Quantity = 0
  for purchase in purchases {
    if purchase.is_built_in { built_in = plus(built_in, purchase.quantity) }
  }

  built_in
}

// The purchases are oldest first. Stock is taken to be used oldest first too, so the units that
// were `delivered`, and those `inside` committed assemblies, fill each requirement before any loose
// lot does. A rejected unit fills none of it. The units that are `shut_in` were claimed too, but
// aren't among the purchases, since they're rejected whatever their dates.
pub fn commitment_of(
  purchases: [Purchase],
  delivered: Quantity,
  inside: Quantity,
  shut_in: Quantity = 0,
) -> Commitment {
  spec used_up = delivered + inside

  claim succeeds
    == (max(used_up, purchases.sum(each => each.quantity) + shut_in) <= Int.max_value())

  // Every unit has exactly one outcome.
  claim if succeeds {
    result.claimed == purchases.sum(each => each.quantity) + shut_in
  }

  claim if succeeds {
    result.claimed
      == result.after_cut
        + result.beyond_forecast
        + result.too_early
        + result.inside_assemblies
        + result.committed
  }

  claim if succeeds { result.committed == committed_units(purchases, used_up) }
  claim if succeeds { result.used == used_up and result.has_totals_of(purchases) }
  claim if succeeds { has_right_reasons(result, purchases, delivered, shut_in) }

  // No lot counts for more than was required on its own day, or at all if it came after the cut.
  claim if succeeds {
    result.committed <= purchases.sum(each => most_that_counts(each, used_up))
  }

  // A requirement is filled once, whether by deliveries, by assemblies or by loose stock.
  claim if succeeds and result.committed > 0 {
    any each in purchases { used_up + result.committed <= each.required.so_far }
  }

  // A supplier that never got ahead of what was required loses nothing.
  claim if succeeds and keeps_pace(purchases, used_up) {
    result.committed == result.claimed - shut_in
  }

  // The same lots are held to three limits, each tighter than the last, so that the differences
  // say why units were rejected.
  var claimed: Quantity = 0, after_cut = 0, forecast = 0, in_time = 0, committed = 0
  var running_totals = List<Quantity>()
  used = plus(delivered, inside)
  for purchase in purchases {
    claimed = plus(claimed, purchase.quantity)
    if purchase.is_after_cut {
      after_cut += purchase.quantity
    } else {
      forecast = topped_up(forecast, purchase.quantity, purchase.required.in_all - delivered)
      in_time = topped_up(in_time, purchase.quantity, purchase.required.so_far - delivered)
      committed = topped_up(committed, purchase.quantity, purchase.required.so_far - used)
    }

    running_totals.push(committed)
  }

  Commitment {
    claimed: plus(claimed, shut_in),
    after_cut,
    beyond_forecast: claimed - after_cut - forecast,
    too_early: forecast - in_time,
    inside_assemblies: in_time - committed + shut_in,
    committed,
    used,
    running_totals,
  }
}

// Returns the committed units of the oldest `count` lots.
pub fn Commitment.among_oldest(self, count: Size) -> Quantity {
  if count == 0 { 0 } else { @running_totals[count - 1] }
}

// Adds as much of `quantity` as fits under the limit. A limit that has fallen takes nothing back.
fn topped_up(total: Int, quantity: Quantity, limit: Int) -> Int {
  max(total, min(total + quantity, limit))
}

pub spec fn built_in_units(purchases: [Purchase]) -> Int {
  claim 0 <= result <= purchases.sum(each => each.quantity)

  purchases.sum(each => if each.is_built_in { each.quantity } else { 0 })
}

// Each lot counts as far as its day's requirement wasn't already met.
pub spec fn committed_units(purchases: [Purchase], used: Int) -> Int {
  claim result >= 0

  last = purchases.last() else return 0
  earlier = committed_units(purchases[..purchases.size - 1], used)
  earlier + most_that_counts(last, used + earlier)
}

pub spec fn Commitment.has_totals_of(self, purchases: [Purchase]) -> Bool {
  are_running_totals(@running_totals, purchases, @used)
}

spec fn are_running_totals(totals: [Quantity], purchases: [Purchase], used: Int) -> Bool {
  totals.size == purchases.size
    and every at, total in totals { total == committed_units(purchases[..at + 1], used) }
}

pub spec fn most_that_counts(purchase: Purchase, met: Int) -> Int {
  if purchase.is_after_cut { return 0 }
  min(purchase.quantity, max(purchase.required.so_far - met, 0))
}

// Each lot counts as far as the whole forecast of its day wasn't already met.
pub spec fn forecast_units(purchases: [Purchase], used: Int) -> Int {
  claim result >= 0

  last = purchases.last() else return 0
  earlier = forecast_units(purchases[..purchases.size - 1], used)
  if last.is_after_cut { return earlier }
  earlier + min(last.quantity, max(last.required.in_all - used - earlier, 0))
}

// A unit is rejected for the first limit that it doesn't fit under.
pub spec fn has_right_reasons(
  commitment: Commitment,
  purchases: [Purchase],
  delivered: Int,
  shut_in: Int,
) -> Bool {
  in_time = commitment.committed + commitment.inside_assemblies - shut_in
  commitment.after_cut == purchases.sum(each => if each.is_after_cut { each.quantity } else { 0 })
    and in_time + commitment.too_early == forecast_units(purchases, delivered)
    and in_time == committed_units(purchases, delivered)
}

pub spec fn keeps_pace(purchases: [Purchase], used: Int) -> Bool {
  every at in 0..purchases.size {
    not purchases[at].is_after_cut
      and used + purchases[..at + 1].sum(each => each.quantity) <= purchases[at].required.so_far
  }
}
