// The forecasts up to and including the cut, checked and put in order of issue.
import time { Date, epoch_day }
import ./cancellation { Forecast }
import ./catalog { Catalog }
import ./problem { Problem }
import ./terms { forecast_by, forecast_standing }
import ./timeline { AnyDay, Due, due_by }

part proofs/forecasts

pub type Forecasts {
  pub readonly revisions: List<Revision>,
  pub readonly given: ProofOnly<List<Forecast>>,
}
  // There's one revision for each forecast, in order of issue, and a product has one a day at most.
  claim is_permutation(@revisions.map(revision => revision.given), @given)
  claim is_in_order(@revisions)

// A forecast for the part at this position in the catalog. The demand is in order of its days.
pub type Revision {
  pub readonly product: Size,
  pub readonly issued: Int,
  pub readonly demand: List<Due>,
  pub readonly given: ProofOnly<Forecast>,
}
  claim @issued == epoch_day(@given.issued)
  claim every due in @demand { @issued <= due.day }
  claim @demand.sorted((a, b) => a.day < b.day)
  claim every day: AnyDay {
    due_by(@demand, day.number) == forecast_by(@given, day.number)
  }

pub fn Forecasts.new(catalog: Catalog, forecasts: [Forecast], cut_on: Date) -> Forecasts {
  claim if succeeds {
    result.is_for(catalog) and identical(result.given, forecasts)
  }

  claim if succeeds {
    every revision in result.revisions { revision.issued <= epoch_day(cut_on) }
  }

  var revisions = List<Revision>(), seen = Set<(Size, Int)>()
  for done, forecast in forecasts {
    invariant identical(revisions.map(revision => revision.given), forecasts[..done])
    invariant every revision in revisions {
      revision.is_for(catalog)
        and revision.issued <= epoch_day(cut_on)
        and seen.has((revision.product, revision.issued))
    }

    invariant revisions.all_distinct(revision => (revision.product, revision.issued))

    if forecast.issued > cut_on {
      fail Problem.forecast_after_cut(forecast.product, forecast.issued)
    }

    // Overdue demand stands from the earlier forecast, so it would be counted twice.
    if forecast.demand.any(line => line.due < forecast.issued) {
      fail Problem.forecast_of_the_past(forecast.product, forecast.issued)
    }

    product = catalog.position(forecast.product)
    issued: Int = forecast.issued.day_number()
    if seen.has((product, issued)) {
      fail Problem.repeated_forecast(forecast.product, forecast.issued)
    }

    seen.add((product, issued))
    revisions.push(Revision(product, forecast))
  }

  spec unsorted = revisions
  revisions.sort_by_int(revision => revision.issued)
  proof permutation_map(revisions, unsorted, revision => revision.given)
  proof permutation_distinct(revisions, unsorted, revision => (revision.product, revision.issued))
  Forecasts { revisions, given: proof_only(forecasts) }
}

fn Revision.new(product: Size, forecast: Forecast) -> Revision {
  proved require every line in forecast.demand { epoch_day(forecast.issued) <= epoch_day(line.due) }
  claim result.product == product and identical(result.given, forecast)

  var demand =
    forecast.demand.map(line => Due { day: line.due.day_number(), quantity: line.quantity })
  demand.sort_by_int(due => due.day)
  Revision { product, issued: forecast.issued.day_number(), demand, given: proof_only(forecast) }
}

// Returns the position of each part's latest revision by the end of `day`, if it has one.
pub fn Forecasts.latest_on(self, catalog: Catalog, day: Int) -> List<Size?> {
  claim result.size == catalog.entries.size
    and every product, found in result { is_latest_among(@revisions, product, day, found) }

  var latest = List<Size?>.filled(catalog.entries.size, none)
  for position, revision in @revisions {
    if revision.issued <= day { latest[revision.product] = position }
  }

  latest
}

// Returns what the forecasts said of each part at the end of `day`, with all that was overdue. It
// leaves out the parts that go by order, for which only the latest forecast counts.
pub fn Forecasts.standing_on(self, catalog: Catalog, day: Int) -> List<List<Due>> {
  proved require @is_for(catalog)
  claim @is_standing_on(result, catalog, day)

  var demand = List.filled(catalog.entries.size, List<Due>())
  var replaced_from = List.filled(catalog.entries.size, Int.max_value())
  for at, revision in reverse @revisions {
    invariant demand.size == catalog.entries.size and replaced_from.size == demand.size
    invariant every product, from in replaced_from {
      catalog.terms_at(product).by_order or from == next_issue(@revisions[at..], product, day)
    }

    invariant every product, dues in demand {
      catalog.terms_at(product).by_order or every by: AnyDay {
        due_by(dues, by.number) == @standing_from(at, product, day, by.number)
      }
    }

    if revision.issued > day or catalog.entries[revision.product].terms.by_order { continue }
    kept = revision.demand.partition_point(due => due.day < replaced_from[revision.product])
    proof kept_demand_stands(self, catalog, at, day, kept)
    demand[revision.product].extend(revision.demand[..kept])
    replaced_from[revision.product] = revision.issued
  }

  prove every product in 0..demand.size {
    every by: AnyDay {
      @standing_from(0, product, day, by.number)
        == forecast_standing(@given, catalog.terms_at(product).name, day, by.number)
    }
  } by {
    revisions_cover_forecasts(self, catalog, product, day)
  }

  demand
}
