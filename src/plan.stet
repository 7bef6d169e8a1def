// Works back from the demand for products to how many of a part have to be ordered by some day.
import ./catalog { Catalog }
import ./quantities { Quantity, in_packs_after, plus, times }
import ./timeline { Timeline }

part proofs/plan

// Asks how many of the part at this position in the catalog have to be ordered or started by a day.
pub data Question { part: Size, day: Int }

// The lists follow the catalog's order. `builds` has the answers to some questions about
// assemblies. No demand falls due after the `horizon`, so that stands for all later days.
pub type Plan {
  demand: List<Timeline>,
  started: List<Quantity>,
  removed_before: List<Quantity>,
  horizon: Int,
  builds: Map<Question, Quantity>,
}

// Returns the questions about assemblies that the answers to these depend on, at any depth. Each
// comes once, and after all that it depends on itself.
pub fn questions_behind(catalog: Catalog, asked: [Question], horizon: Int) -> List<Question> {
  var days = List.filled(catalog.entries.size, List<Int>()), behind = List<Question>()
  for question in asked { pass_up(catalog, question, horizon, edit days) }
  for at in reverse 0..catalog.entries.size {
    if days[at].is_empty() { continue }
    var own = replace(edit days[at], [])
    own.sort()
    own.dedup()
    for day in own {
      question = Question { part: at, day }
      behind.push(question)
      pass_up(catalog, question, horizon, edit days)
    }
  }

  behind.reverse()
  behind
}

// A part has to be there on the day that work starts on its assemblies.
fn pass_up(catalog: Catalog, question: Question, horizon: Int, edit days: [List<Int>]) {
  entry = catalog.entries[question.part]
  arrives = min(question.day + Int(entry.terms.lead_days), horizon)
  for use in entry.uses { days[use.assembly].push(arrives) }
}

// `demand` has what's forecast for each part of the catalog. The units of an assembly that were
// already `started` need their components, even if the demand doesn't call for them. Each
// part's packs start with its units that were `removed_before`, which aren't otherwise counted.
//
// The plan can answer only the questions that these ones are `behind`.
pub fn Plan.new(
  catalog: Catalog,
  take demand: List<Timeline>,
  started: [Quantity],
  removed_before: [Quantity],
  horizon: Int,
  behind: [Question],
) -> Plan {
  require demand.size == catalog.entries.size,
    started.size == demand.size,
    removed_before.size == demand.size
  proved require every timeline in demand { timeline.is_over_by(horizon) }
  claim if succeeds { result.is_from(catalog, old demand, started, removed_before) }

  var plan = Plan { demand, started, removed_before, horizon, builds: Map() }
  for question in behind {
    // The firm window plays no part here. It lets the supplier finish goods early, but it doesn't
    // require any component to be bought sooner.
    planned = plan.total_by(catalog, question.part, question.day, firm_until: question.day)
    plan.builds[question] = max(plan.started[question.part], planned)
  }

  plan
}

// Returns how many of a part had to be ordered or started up to and including `day`. The firm
// window counts from the day on which the lot was `ordered`, however much later `day` is.
pub fn Plan.required_by(self, catalog: Catalog, at: Size, ordered: Int, day: Int) -> Quantity {
  proved require @is_right(catalog)
  claim if succeeds { result == @required(catalog, at, ordered, day) }

  @total_by(catalog, at, day, firm_until: ordered + Int(catalog.entries[at].terms.firm_days))
}

fn Plan.total_by(self, catalog: Catalog, at: Size, day: Int, firm_until: Int) -> Quantity {
  proved require @is_right(catalog)
  claim if succeeds {
    result == needed(catalog, @demand, @started, @removed_before, at, day, firm_until)
  }

  entry = catalog.entries[at]
  arrives = day + Int(entry.terms.lead_days)
  var total = @demand[at].total_by(max(arrives, firm_until))
  for done, use in entry.uses {
    invariant total
      == @demand[at].reached_by(max(arrives, firm_until)) + entry.uses[..done].sum(
        each => for_builds(catalog, @demand, @started, @removed_before, each, at, arrives)
      )

    assemblies = @builds.get(Question { part: use.assembly, day: min(arrives, @horizon) })
      else panic("the plan wasn't made for this question")
    proof horizon_lasts(
      catalog, @demand, @started, @removed_before, @horizon, use.assembly, arrives,
    )
    total = plus(total, times(assemblies, use.quantity))
  }

  in_packs_after(@removed_before[at], total, entry.terms.pack_size)
}
