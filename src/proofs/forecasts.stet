part of forecasts

import ../terms { is_latest, is_replaced, standing }

// Each revision's product is the position of the part that its forecast names.
pub spec fn Forecasts.is_for(self, catalog: Catalog) -> Bool {
  every revision in @revisions { revision.is_for(catalog) }
}

spec fn Revision.is_for(self, catalog: Catalog) -> Bool {
  @product < catalog.entries.size and every at, entry in catalog.entries {
    (entry.terms.name == @given.product) == (at == @product)
  }
}

spec fn is_in_order(revisions: [Revision]) -> Bool {
  every later in 0..revisions.size {
    every at in 0..later {
      revisions[at].issued < revisions[later].issued
        or (revisions[at].issued == revisions[later].issued
          and revisions[at].product != revisions[later].product)
    }
  }
}

// The day of the product's first revision among these, if that's no later than `known_on`.
spec fn next_issue(revisions: [Revision], product: Int, known_on: Int) -> Int {
  first = revisions.first() else return Int.max_value()
  if first.product == product and first.issued <= known_on { return first.issued }
  next_issue(revisions[1..], product, known_on)
}

proof fn next_issue_is_first(revisions: [Revision], product: Int, known_on: Int, due: Int) {
  require is_in_order(revisions), due < Int.max_value()
  claim (next_issue(revisions, product, known_on) <= due) == any later in revisions {
    later.product == product and later.issued <= min(known_on, due)
  }

  if revisions.size > 0 { next_issue_is_first(revisions[1..], product, known_on, due) }
}

// A product's standing demand in the revisions from position `from` on.
spec fn Forecasts.standing_from(self, from: Int, product: Int, known_on: Int, day: Int) -> Int {
  require 0 <= from <= @revisions.size

  @revisions[from..].sum(each => if each.product == product {
    standing(@given, each.given, known_on, day)
  } else {
    0
  })
}

proof fn replaced_by_next_issue(
  forecasts: Forecasts,
  catalog: Catalog,
  at: Size,
  known_on: Int,
  due: Int,
) {
  require forecasts.is_for(catalog), at < forecasts.revisions.size, due < Int.max_value()

  spec revision = forecasts.revisions[at]
  claim is_replaced(forecasts.given, revision.given, known_on, due)
    == (next_issue(forecasts.revisions[at + 1..], revision.product, known_on) <= due)

  next_issue_is_first(forecasts.revisions[at + 1..], revision.product, known_on, due)
  prove every other in forecasts.revisions {
    (other.product == revision.product) == (other.given.product == revision.given.product)
  }
}

// What stands of a revision is its demand up to the day of the product's next one.
proof fn kept_demand_stands(
  forecasts: Forecasts,
  catalog: Catalog,
  at: Size,
  known_on: Int,
  kept: Size,
) {
  require forecasts.is_for(catalog), at < forecasts.revisions.size

  spec revision = forecasts.revisions[at]
  spec next = next_issue(forecasts.revisions[at + 1..], revision.product, known_on)

  require revision.issued <= known_on, kept <= revision.demand.size
  require every line, due in revision.demand { (due.day < next) == (line < kept) }

  claim every day: AnyDay {
    due_by(revision.demand[..kept], day.number)
      == standing(forecasts.given, revision.given, known_on, day.number)
  }

  prove every line in revision.given.demand {
    is_replaced(forecasts.given, revision.given, known_on, epoch_day(line.due))
      == (next <= epoch_day(line.due))
  } by {
    replaced_by_next_issue(forecasts, catalog, at, known_on, epoch_day(line.due))
  }

  prove every day: AnyDay {
    due_by(revision.demand[..kept], day.number)
      == standing(forecasts.given, revision.given, known_on, day.number)
  } by {
    // Both sides are the whole forecast, cut off on the day before the next revision.
    prove standing(forecasts.given, revision.given, known_on, day.number)
      == forecast_by(revision.given, min(day.number, next - 1))
    prove due_by(revision.demand[..kept], day.number)
      == due_by(revision.demand, min(day.number, next - 1))
  }
}

proof fn revisions_cover_forecasts(
  forecasts: Forecasts,
  catalog: Catalog,
  product: Int,
  known_on: Int,
) {
  require forecasts.is_for(catalog), 0 <= product < catalog.entries.size

  spec name = catalog.terms_at(product).name
  claim every day: AnyDay {
    forecasts.standing_from(0, product, known_on, day.number)
      == forecast_standing(forecasts.given, name, known_on, day.number)
  } by {
    permutation_sum(
      forecasts.revisions.map(each => each.given),
      forecasts.given,
      each => if each.product == name {
        standing(forecasts.given, each, known_on, day.number)
      } else {
        0
      },
    )
  }
}

spec fn Forecasts.is_standing_on(
  self,
  demand: [List<Due>],
  catalog: Catalog,
  known_on: Int,
) -> Bool {
  demand.size == catalog.entries.size and every at, dues in demand {
    catalog.terms_at(at).by_order or every day: AnyDay {
      due_by(dues, day.number)
        == forecast_standing(@given, catalog.terms_at(at).name, known_on, day.number)
    }
  }
}

// `found` is the position of the last of these revisions that's for the product and was issued by
// `known_on`, if any is.
pub spec fn is_latest_among(
  revisions: [Revision],
  product: Int,
  known_on: Int,
  found: Size?,
) -> Bool {
  every at, revision in revisions {
    not (revision.product == product and revision.issued <= known_on)
      or (found is some(last) and at <= last)
  }
    and if found is some(last) {
      last < revisions.size
        and revisions[last].product == product
        and revisions[last].issued <= known_on
    } else {
      true
    }
}

pub proof fn latest_is_found(
  forecasts: Forecasts,
  catalog: Catalog,
  product: Size,
  known_on: Int,
  found: Size?,
) {
  require forecasts.is_for(catalog), product < catalog.entries.size
  require is_latest_among(forecasts.revisions, product, known_on, found)

  spec name = catalog.terms_at(product).name
  spec latest =
    forecasts.given.first_where(each => is_latest(forecasts.given, each, name, known_on))
  claim if found is some(at) {
    latest is some(forecast) and identical(forecast, forecasts.revisions[at].given)
  } else {
    latest is none
  }

  prove every at, revision in forecasts.revisions {
    is_latest(forecasts.given, revision.given, name, known_on) == (found == at)
  }
}
