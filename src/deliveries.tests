// Forecasts that leave out what was just delivered.
import ./assessment { Rejected }
import ./cancellation { Cancellation, Forecast, Lot }
import ./liability { assess }
import ./samples { april, count, day, forecast, lamp_and_bulb, lot, march }

// 100 lamps were delivered, and the last of the forecasts is the cut.
fn lamps(forecasts: [Forecast], bulbs: Lot) -> Cancellation {
  Cancellation {
    cut_on: forecasts[forecasts.size - 1].issued,
    parts: lamp_and_bulb(),
    forecasts,
    delivered: [count("lamp", 100)],
    claimed: [bulbs],
  }
}

fn cut_to(demand: [(Int, Int)]) -> Cancellation {
  first = forecast("lamp", march(1), [(march(31), 100), (april(20), 100)])
  lamps([first, forecast("lamp", march(31), demand)], lot("bulb", march(26), 200))
}

test "a cut that leaves out the day's delivery is refused" {
  expect assess(cut_to([(april(20), 50)])) fails _

  answer = assess(cut_to([(march(31), 100), (april(20), 50)]))
  expect answer.payment == 150 and answer.lines[0].rejected == Rejected { still_needed: 100 }
}

fn revised_to(demand: [(Int, Int)]) -> Cancellation {
  forecasts = [
    forecast("lamp", march(1), [(march(31), 100), (april(30), 100)]),
    forecast("lamp", march(31), demand),
    forecast("lamp", april(10), []),
  ]
  lamps(forecasts, lot("bulb", april(5), 200))
}

test "so is an earlier forecast that does, but deliveries may just equal the demand" {
  expect assess(revised_to([(april(30), 100)])) fails _

  answer = assess(revised_to([(march(31), 100), (april(30), 100)]))
  expect answer.payment == 300 and answer.lines[0].payable == 200
}
