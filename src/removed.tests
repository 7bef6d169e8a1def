// Second claims, after the stock that was settled under an earlier cut has left the supplier.
import ./assessment { Rejected }
import ./cancellation { Cancellation, Lot }
import ./liability { assess }
import ./samples { april, day, forecast, june, lamp_and_bulb, lot, march, may, removal }

// Of 400 bulbs that were ordered on 6 March, 200 were paid for and collected after the cut of 28
// March, and 200 were too early. More lamps are then forecast, and canceled on 10 June.
fn second_claim(more: [Lot] = []) -> Cancellation {
  Cancellation {
    cut_on: day(june(10)),
    parts: lamp_and_bulb(),
    forecasts: [
      forecast("lamp", march(1), [(march(31), 100), (april(30), 100)]),
      forecast("lamp", march(28), []),
      forecast("lamp", may(1), [(june(30), 50)]),
      forecast("lamp", june(10), []),
    ],
    delivered: [],
    claimed: [lot("bulb", march(6), 200)] + more,
    removed: [removal("bulb", 200, march(28))],
  }
}

test "stock that was too early stays so once the paid stock has left" {
  answer = assess(second_claim())
  expect answer.payment == 0 and answer.lines[0].rejected == Rejected { too_early: 200 }
}

test "a lot that was ordered after that cut is judged without the removed stock" {
  answer = assess(second_claim([lot("bulb", june(5), 100)]))
  expect (answer.lines[0].claimed, answer.lines[0].payable) == (300, 100)
  expect answer.payment == 150
}

test "removed lamps take their bulbs with them, meet no demand and get no line" {
  var second = second_claim([lot("bulb", june(5), 100)])
  second.removed = [removal("lamp", 100, march(28))]
  second.forecasts[3] = forecast("lamp", june(10), [(june(30), 20)])
  answer = assess(second)
  expect answer.lines.map(
    line => (copy line.part, line.claimed, line.rejected.still_needed, line.payable)
  ) == [("bulb", 300, 40, 60)]
  expect answer.payment == 90
}
