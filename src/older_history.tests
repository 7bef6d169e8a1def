// Cases that don't list every forecast and order since the product began.
import ./assessment { Rejected }
import ./cancellation { Cancellation }
import ./random_cases { Extras, any_small_case_with, kept_orders }
import ./liability { assess }
import ./model { demand }
import ./samples { april, count, day, forecast, january, lamp_case, lot, march, order }

// Sums up each product's older history as README.md says, on a day that's `gap` ahead of the rest.
// `since` is before the cut and every lot.
fn shortened(world: Cancellation, since: Int, gap: Int = 1) -> Cancellation {
  var short = Cancellation { ..world, forecasts: [], orders: [] }
  for terms in world.parts {
    name = terms.name
    forecasts = world.forecasts.filter(each => each.product == name)
    start = forecasts.map(each => Int(each.issued.day_number())).filter(on => on <= since).max()
      else since
    short.forecasts.append(forecasts.filter(each => each.issued >= day(start)))
    short.orders.append(world.orders.filter(each => {
      is_canceled_since = each.canceled_on is some(date) and date >= day(start)
      each.product == name and (each.due >= day(start) or is_canceled_since)
    }))

    dated = start - gap
    if terms.by_order {
      short.orders.push(order(name, dated, dated, kept_orders(world, name, start - 1)))
    } else {
      short.forecasts.push(forecast(name, dated, [(dated, demand(world, name, start, start - 1))]))
    }
  }

  short
}

// January's lamps left 200 bulbs of their pack, which went into those of 31 March. So the next pack
// had to be ordered on 5 April.
fn after_january(ordered: Int, by_order: Bool) -> Cancellation {
  forecasts = [
    forecast("lamp", january(1), [(january(31), 400)]),
    forecast("lamp", march(1), [(march(31), 100), (april(30), 250)]),
    forecast("lamp", april(10), []),
  ]
  orders = [order("lamp", january(1), january(31), 400), order("lamp", march(1), march(31), 100)]
  var given = lamp_case(forecasts, [lot("bulb", ordered, 1000)])
  given.parts[0].by_order = by_order
  given.parts[1].pack_size = 1000
  given.orders = orders.filter(_ => by_order)
  given.delivered = [count("lamp", 500)]
  given
}

test "a shortened history still shows where a pack ends" {
  by_order = each(false, true)
  early = assess(shortened(after_january(march(6), by_order), march(5)))
  expect early.payment == 0 and early.lines[0].rejected == Rejected { too_early: 1000 }

  in_time = assess(shortened(after_january(april(5), by_order), april(4)))
  expect in_time.payment == 1500 and in_time.lines[0].payable == 1000
}

// This pins what README.md warns of.
test "a history that just leaves January out gets the end of a pack wrong" {
  var short = after_january(each(march(6), april(5)), false)
  _ = short.forecasts.remove(0)
  short.delivered = [count("lamp", 100)]
  expect assess(short).payment == 1200
}

test "shortening the history never changes the answer" {
  set_time_limit(120s)
  extras = each(Extras.all)
  var were_shortened = 0
  for seed in 0..2000 {
    var world = any_small_case_with(seed, extras)
    since = world.cut_on.day_number() - 1 - seed % 12
    world.claimed.retain(each => each.ordered > day(since))
    short = shortened(world, since, 1 + seed % 5)
    expect (seed, assess(short)) == (seed, assess(world))
    if not world.forecasts.all(each => short.forecasts.has(each)) { were_shortened += 1 }
  }

  expect were_shortened >= 500
}
