import ./cancellation { Forecast, Part }
import ./samples { day, forecast }

// The cut is on day 90. Returns how many lamps had to be ordered by each of these days.
fn required_on(days: [Int], forecasts: [Forecast]) -> List<Int> {
  catalog = Catalog([Part { name: "lamp", price: 9, lead_days: 30 }])
  history = History(catalog, forecasts + [forecast("lamp", 90, [])], [], day(90))
  lots = days.map(each => ClaimedLot { part: 0, day: each, last_covered: each, quantity: 1 })
  requirements_of(catalog, history, [], [], lots).map(requirement => Int(requirement.so_far))
}

test "a lot is judged by the forecast of its own day" {
  forecasts = [
    forecast("lamp", 80, [(100, 20)]),
    forecast("lamp", 72, [(100, 70)]),
    forecast("lamp", 0, [(100, 50)]),
  ]
  expect required_on([-1, 69, 70, 71, 73, 81, 91], forecasts) == [0, 0, 50, 50, 70, 20, 0]
}

test "on the day of a new forecast or of the cut, the larger requirement counts" {
  forecasts = [
    forecast("lamp", 0, [(100, 50)]),
    forecast("lamp", 72, [(100, 70)]),
    forecast("lamp", 80, [(100, 20)]),
  ]
  expect required_on([72, 80, 90], forecasts) == [70, 70, 20]
}

test "demand that's repeated or moved counts once, and overdue demand stands" {
  forecasts = [
    forecast("lamp", 0, [(60, 10), (49, 5), (50, 1)]),
    forecast("lamp", 50, [(70, 10)]),
    forecast("lamp", 55, [(70, 10)]),
  ]
  expect required_on([60], forecasts) == [15]
}
