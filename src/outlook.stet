// What one day's forecasts require, given the assemblies that had been started by then.
import ./catalog { Catalog }
import ./plan { Plan }
import ./quantities { Quantity }
import ./timeline { Due }

part proofs/outlook

// The plans for the forecasts alone, for the started assemblies alone, and for both.
pub type Outlook { forecast: Plan, started: Plan, both: Plan }

// The lists follow the catalog's order.
pub fn Outlook.new(
  catalog: Catalog,
  demand: [List<Due>],
  started: [Quantity],
  gone: [Quantity],
) -> Outlook {
  claim if succeeds { result.is_for(catalog, demand, started, gone) }

  no_demand = catalog.entries.map(_ => List<Due>())
  none_started = catalog.entries.map(_ => Quantity(0))
  Outlook {
    forecast: Plan(catalog, demand, none_started, gone),
    started: Plan(catalog, no_demand, started, gone),
    both: Plan(catalog, demand, started, gone),
  }
}

// The started assemblies count only if they leave the forecasts short of the part. They're no
// reason by themselves to order it, or the rest of their last pack could be bought on any day.
pub fn Outlook.required_by(self, catalog: Catalog, at: Size, ordered: Int, day: Int) -> Quantity {
  claim if succeeds { result == @required(catalog, at, ordered, day) }

  both = @both.required_by(catalog, at, ordered, day)
  is_short = both > @started.required_by(catalog, at, ordered, day)
  if is_short { both } else { @forecast.required_by(catalog, at, ordered, day) }
}
