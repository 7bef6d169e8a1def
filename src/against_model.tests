// Compares the assessments of random cases with the model's.
import ../liability { assess }
import ./assessment { Assessment }
import ./cancellation { Cancellation }
import ./model { modeled }
import ./random_cases {
  any_small_case, any_case_with_closed_days, any_case_with_removals, any_case_with_long_leads,
  any_case_with_long_leads_and_closed_days, any_case_with_built_in_lots, any_case_with_orders,
  cases,
}
import ./samples { all_counts }

fn compare_with_model(case_for: fn(Int) -> Cancellation) {
  var reached = List.filled(11, 0)
  for seed in 0..cases {
    world = case_for(seed)
    found = assess(world)
    by_name = Assessment { ..found, lines: found.lines.sorted_by(line => line.part[..]) }
    expect (seed, by_name) == (seed, modeled(world))

    for line in found.lines {
      for at, units in all_counts(line) { reached[at] += units.sign() }
    }
  }

  // The comparison would say little about an outcome that the cases seldom reach.
  expect reached.filter(times => times < 20) == []
}

test "the assessment matches the model's" {
  set_time_limit(120s)
  compare_with_model(any_small_case)
}

test "the assessment matches the model's with long lead times, and lots near their time" {
  set_time_limit(120s)
  compare_with_model(any_case_with_long_leads)
}

test "the assessment matches the model's when stock has been removed" {
  set_time_limit(120s)
  compare_with_model(any_case_with_removals)
}

test "the assessment matches the model's with built-in lots and removed stock" {
  set_time_limit(120s)
  compare_with_model(any_case_with_built_in_lots)
}

test "the assessment matches the model's when parts go by order" {
  set_time_limit(120s)
  compare_with_model(any_case_with_orders)
}

// The comparison would say little if the closed days seldom changed an answer.
fn compare_with_closed_days(case_for: fn(Int) -> Cancellation) {
  compare_with_model(case_for)
  var changed = 0
  for seed in 0..cases {
    world = case_for(seed)
    if assess(world) != assess(Cancellation { ..world, closed_days: [] }) { changed += 1 }
  }

  expect changed >= cases / 10
}

test "the assessment matches the model's when vendors are closed on some days" {
  set_time_limit(120s)
  compare_with_closed_days(any_case_with_closed_days)
}

test "the assessment matches the model's with long lead times, and closed days around each lot" {
  set_time_limit(120s)
  compare_with_closed_days(any_case_with_long_leads_and_closed_days)
}
