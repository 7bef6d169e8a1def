// Works back from the demand for products to how many of a part have to be ordered by some day.
import ./catalog { Catalog }
import ./part_state { PartState }
import ./quantities { Quantity, in_packs_after, plus, times }

part proofs/plan

// Asks how many of the part at this position in the catalog have to be ordered or started by a day.
pub data Question { part: Size, day: Int }

// The states follow the catalog's order, and the `answers` are to some questions about assemblies.
// No demand falls due after the `horizon`, so that stands for all later days.
pub type Plan {
  pub readonly states: List<PartState>,
  horizon: Int,
  answers: Map<Question, Quantity>,
}

// Returns the questions about assemblies that the answers to these depend on, at any depth. Each
// comes once, and after all that it depends on itself.
pub fn questions_behind(catalog: Catalog, asked: [Question], horizon: Int) -> List<Question> {
  var days = List.filled(catalog.entries.size, List<Int>()), behind = List<Question>()
  for question in asked { pass_up(catalog, question, horizon, edit days) }
  for at in reverse 0..catalog.entries.size {
    if days[at].is_empty() { continue }
    var own = replace(edit days[at], [])
    own.sort()
    own.dedup()
    for day in own {
      question = Question { part: at, day }
      behind.push(question)
      pass_up(catalog, question, horizon, edit days)
    }
  }

  behind.reverse()
  behind
}

// A part has to be there on the day that work starts on its assemblies.
fn pass_up(catalog: Catalog, question: Question, horizon: Int, edit days: [List<Int>]) {
  entry = catalog.entries[question.part]
  arrives = min(question.day + Int(entry.terms.lead_days), horizon)
  for use in entry.uses { days[use.assembly].push(arrives) }
}

// The plan can answer only the questions that these ones are `behind`.
pub fn Plan.new(
  catalog: Catalog,
  take states: List<PartState>,
  horizon: Int,
  behind: [Question],
) -> Plan {
  require states.size == catalog.entries.size
  proved require every state in states { state.demand.is_over_by(horizon) }
  claim if succeeds {
    result.has_right_answers(catalog) and identical(result.states, old states)
  }

  var plan = Plan { states, horizon, answers: Map() }
  plan.answers.reserve(behind.size)
  for question in behind {
    // The firm window plays no part here. It lets the supplier finish goods early, but it doesn't
    // require any component to be bought sooner.
    planned = plan.total_by(catalog, question.part, question.day, firm_until: question.day)
    plan.answers[question] = max(plan.states[question.part].started, planned)
  }

  plan
}

// Returns how many of a part had to be ordered or started up to and including `day`. The firm
// window counts from the day on which the lot was `ordered`, however much later `day` is.
pub fn Plan.required_by(self, catalog: Catalog, at: Size, ordered: Int, day: Int) -> Quantity {
  proved require @has_right_answers(catalog)
  claim if succeeds { result == @required(catalog, at, ordered, day) }

  @total_by(catalog, at, day, firm_until: ordered + Int(catalog.entries[at].terms.firm_days))
}

fn Plan.total_by(self, catalog: Catalog, at: Size, day: Int, firm_until: Int) -> Quantity {
  proved require @has_right_answers(catalog)
  claim if succeeds { result == needed(catalog, @states, at, day, firm_until) }

  entry = catalog.entries[at]
  arrives = day + Int(entry.terms.lead_days)
  var total = @states[at].demand.total_by(max(arrives, firm_until))
  for done, use in entry.uses {
    invariant total
      == @states[at].demand.reached_by(max(arrives, firm_until))
        + entry.uses[..done].sum(each => for_assembly(catalog, @states, each, at, arrives))

    assemblies = @answers.get(Question { part: use.assembly, day: min(arrives, @horizon) })
      else panic("the plan wasn't made for this question")
    proof horizon_lasts(catalog, @states, @horizon, use.assembly, arrives)
    total = plus(total, times(assemblies, use.quantity))
  }

  in_packs_after(@states[at].removed_before, total, entry.terms.pack_size)
}
