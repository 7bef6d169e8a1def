// What one day's demand requires, given the assemblies that had been started by then.
import ./catalog { Catalog }
import ./part_state { PartState }
import ./plan { Plan, Question, questions_behind }
import ./quantities { Quantity }
import ./timeline { Timeline, before_any_date }

part proofs/outlook

// The plans for the demand alone, for the started assemblies alone, and for both.
pub type Outlook { demand_alone: Plan, started_alone: Plan, both: Plan }
  claim identical(@demand_alone.states, @both.states.map(state => PartState {
    ..state,
    started: 0,
  }))
  claim identical(@started_alone.states, @both.states.map(state => PartState {
    ..state,
    demand: Timeline.empty(),
  }))

// The outlook answers only what's `asked`, which has to be about the states' day or later ones, so
// that unrelated parts and the past cost little.
pub fn Outlook.new(catalog: Catalog, take states: List<PartState>, asked: [Question]) -> Outlook {
  claim if succeeds {
    result.has_right_answers(catalog) and identical(result.states(), old states)
  }

  horizon = states.map(state => state.demand.final_day()).max() else before_any_date
  behind = questions_behind(catalog, asked, horizon)
  none_started = states.map(state => PartState { ..state, started: 0 })
  no_demand = states.map(state => PartState { ..state, demand: Timeline.empty() })
  Outlook {
    demand_alone: Plan(catalog, none_started, horizon, behind),
    started_alone: Plan(catalog, no_demand, horizon, behind),
    both: Plan(catalog, states, horizon, behind),
  }
}

// The started assemblies count only if they leave the demand short of the part. They're no reason
// by themselves to order it, or the rest of their last pack could be bought on any day.
pub fn Outlook.required_by(self, catalog: Catalog, at: Size, ordered: Int, day: Int) -> Quantity {
  proved require @has_right_answers(catalog)
  claim if succeeds { result == @required(catalog, at, ordered, day) }

  both = @both.required_by(catalog, at, ordered, day)
  is_short = both > @started_alone.required_by(catalog, at, ordered, day)
  if is_short { both } else { @demand_alone.required_by(catalog, at, ordered, day) }
}
