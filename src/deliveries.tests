// Forecasts that leave out what was just delivered.
import ./assessment { Rejected }
import ./cancellation { Cancellation, Forecast, Lot }
import ./random_cases { any_case_with_untrimmed_deliveries, demand_after_cut }
import ./liability { assess }
import ./samples { april, count, forecast, lamp_case, lot, march, units_of }

// 100 lamps were delivered, and the last of the forecasts is the cut.
fn after_a_delivery(forecasts: [Forecast], bulbs: Lot) -> Cancellation {
  Cancellation { ..lamp_case(forecasts, [bulbs]), delivered: [count("lamp", 100)] }
}

fn cut_to(demand: [(Int, Int)]) -> Cancellation {
  first = forecast("lamp", march(1), [(march(31), 100), (april(20), 100)])
  after_a_delivery([first, forecast("lamp", march(31), demand)], lot("bulb", march(26), 200))
}

test "a cut that leaves out the day's delivery is refused" {
  expect assess(cut_to([(april(20), 50)])) fails :delivered_beyond_demand("lamp", 100, 50)

  answer = assess(cut_to([(march(31), 100), (april(20), 50)]))
  expect answer.payment == 150 and answer.lines[0].rejected == Rejected { still_needed: 100 }
}

fn revised_to(demand: [(Int, Int)]) -> Cancellation {
  forecasts = [
    forecast("lamp", march(1), [(march(31), 100), (april(30), 100)]),
    forecast("lamp", march(31), demand),
    forecast("lamp", april(10), []),
  ]
  after_a_delivery(forecasts, lot("bulb", april(5), 200))
}

test "an earlier forecast can't leave out a delivery, but deliveries may just equal the demand" {
  expect assess(revised_to([(april(30), 100)])) fails :delivered_beyond_demand("lamp", 100, 0)

  answer = assess(revised_to([(march(31), 100), (april(30), 100)]))
  expect answer.payment == 300 and answer.lines[0].payable == 200
}

test "units inside other products count as neither demand nor deliveries" {
  var spares = cut_to([(march(31), 100)])
  spares.delivered.push(count("bulb", 1))
  expect assess(spares) fails :delivered_beyond_demand("bulb", 1, 0)

  spares.forecasts.push(forecast("bulb", march(1), [(march(1), 1)]))
  expect assess(spares).payment == 300
}

// This pins what README.md's limits say.
test "a forecast that leaves out a delivery goes unseen if enough demand remains" {
  expect assess(cut_to([(april(20), 100)])).payment == 300
  expect assess(cut_to([(march(31), 100), (april(20), 100)])).payment == 0
}

test "a case is refused for its deliveries just when some part has more of them than demand" {
  var refused = 0
  for seed in 0..2000 {
    world = any_case_with_untrimmed_deliveries(seed)
    overdrawn = world.parts
      .map(terms => {
        (
          copy terms.name,
          units_of(terms.name, world.delivered),
          demand_after_cut(world, terms.name),
        )
      })
      .filter(((_, delivered, demand)) => delivered > demand)
    _ = assess(world) catch problem {
      expect problem is :delivered_beyond_demand(name, delivered, demand)
        and overdrawn.has((name, delivered, demand))
      refused += 1
      continue
    }

    expect overdrawn.is_empty()
  }

  expect 500 <= refused <= 1500
}
