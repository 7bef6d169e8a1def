// What one day's forecasts require, given the assemblies that had been started by then.
import ./catalog { Catalog }
import ./plan { Plan, Question, questions_behind }
import ./quantities { Quantity }
import ./timeline { Due, Timeline }

part proofs/outlook

// The plans for the forecasts alone, for the started assemblies alone, and for both.
pub type Outlook { forecast: Plan, started: Plan, both: Plan }

// The lists follow the catalog's order. The outlook answers only what's `asked`, which has to be
// about `today` or later days, so that unrelated parts and the past cost little.
pub fn Outlook.new(
  catalog: Catalog,
  demand: [List<Due>],
  started: [Quantity],
  removed_before: [Quantity],
  today: Int,
  asked: [Question],
) -> Outlook {
  claim if succeeds {
    result.is_for(catalog, demand, started, removed_before, today)
  }

  timelines = demand.map(dues => Timeline(dues, today))
  horizon = timelines.map(timeline => timeline.final_day()).max() else today
  behind = questions_behind(catalog, asked, horizon)
  no_demand = List.filled(catalog.entries.size, Timeline.empty())
  none_started = catalog.entries.map(_ => Quantity(0))
  Outlook {
    forecast: Plan(catalog, timelines, none_started, removed_before, horizon, behind),
    started: Plan(catalog, no_demand, started, removed_before, horizon, behind),
    both: Plan(catalog, timelines, started, removed_before, horizon, behind),
  }
}

// The started assemblies count only if they leave the forecasts short of the part. They're no
// reason by themselves to order it, or the rest of their last pack could be bought on any day.
pub fn Outlook.required_by(self, catalog: Catalog, at: Size, ordered: Int, day: Int) -> Quantity {
  proved require @is_right(catalog)
  claim if succeeds { result == @required(catalog, at, ordered, day) }

  both = @both.required_by(catalog, at, ordered, day)
  is_short = both > @started.required_by(catalog, at, ordered, day)
  if is_short { both } else { @forecast.required_by(catalog, at, ordered, day) }
}
