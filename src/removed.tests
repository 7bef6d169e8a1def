// Second claims, after the stock that was settled under an earlier cut has left the supplier.
import ./assessment { Rejected }
import ./cancellation { Cancellation, Lot }
import ./liability { assess }
import ./samples { april, count, forecast, june, lamp_case, lot, march, may, removal }

// Of 400 bulbs that were ordered on 6 March, 200 were paid for and collected after the cut of 28
// March, and 200 were too early. More lamps are then forecast, and canceled on 10 June.
fn second_claim(more: [Lot] = []) -> Cancellation {
  forecasts = [
    forecast("lamp", march(1), [(march(31), 100), (april(30), 100)]),
    forecast("lamp", march(28), []),
    forecast("lamp", may(1), [(june(30), 50)]),
    forecast("lamp", june(10), []),
  ]
  Cancellation {
    ..lamp_case(forecasts, [lot("bulb", march(6), 200)] + more),
    removed: [removal("bulb", 200, march(28))],
  }
}

test "stock that was too early stays so once the paid stock has left" {
  answer = assess(second_claim())
  expect answer.payment == 0 and answer.lines[0].rejected == Rejected { too_early: 200 }
}

test "with no packs, a lot is judged without the stock that was removed under an earlier cut" {
  answer = assess(second_claim([lot("bulb", june(5), 100)]))
  expect (answer.lines[0].claimed, answer.lines[0].payable) == (300, 100)
  expect answer.payment == 150
}

test "removed lamps take their bulbs with them, meet no demand and get no line" {
  var second = second_claim([lot("bulb", june(5), 100)])
  second.removed = [removal("lamp", 100, march(28))]
  second.forecasts[3] = forecast("lamp", june(10), [(june(30), 20)])
  answer = assess(second)
  expect answer.lines.map(
    line => (copy line.part, line.claimed, line.rejected.still_needed, line.payable)
  ) == [("bulb", 300, 40, 60)]
  expect answer.payment == 90
}

test "a removal under this cut or a later one is refused" {
  var second = second_claim()
  cut_on = june(each(10, 11))
  second.removed = [removal("bulb", 200, cut_on)]
  expect assess(second) fails :removal_not_before_cut("bulb", _)
}

test "removed stock counts against a lot of the very day of its cut, and entries add up" {
  var second = second_claim()
  second.removed = [
    removal("bulb", 30, march(6)),
    removal("lamp", 10, june(9)),
    removal("bulb", 7, march(5)),
    removal("bulb", 30, march(6)),
  ]
  expect assess(second).lines[0].payable == 120
}

test "removed stock covers no other use or return, and earns no credit" {
  var second = second_claim([lot("lamp", march(26), 10), lot("bulb", june(5), 100)])
  second.other_uses = [count("bulb", 5)]
  second.returns = [count("bulb", 7)]
  bulbs = assess(second).lines[1]
  expect (bulbs.rejected.other_use, bulbs.rejected.returnable, bulbs.credited) == (5, 7, 0)
}

test "removed stock that's too much to count is refused" {
  var second = second_claim()
  second.removed = [removal("lamp", Int.max_value(), march(28))]
  expect assess(second) fails :too_large
}

// This pins what README.md's limits say.
test "a claim that keeps the settled lot in place of a rejected one can be paid again" {
  var second = second_claim()
  second.forecasts[0] = forecast("lamp", march(1), [(march(31), 200)])
  second.claimed = [lot("bulb", march(5), 200)]
  expect assess(second).payment == 0
  second.claimed = [lot("bulb", march(6), 200)]
  expect assess(second).payment == 300
}

// Of a pack of 1,000 bulbs, 200 went into lamps that were delivered, and 800 were removed. The
// bulbs for 250 more lamps have to be ordered on 5 June.
fn after_a_pack(claimed: [Lot]) -> Cancellation {
  var second = Cancellation { ..second_claim(), claimed, delivered: [count("lamp", 100)] }
  second.parts[1].pack_size = 1000
  second.removed = [removal("bulb", 800, march(28))]
  second.forecasts[1] = forecast("lamp", march(28), [(march(31), 100)])
  second.forecasts[2] = forecast("lamp", may(1), [(june(30), 250)])
  second
}

test "once the rest of a pack has left, the next demand takes a whole new one, and no sooner" {
  in_time = assess(after_a_pack([lot("bulb", june(5), 1000)]))
  expect in_time.lines[0].payable == 1000 and in_time.payment == 1500

  early = assess(after_a_pack([lot("bulb", june(4), 1000)]))
  expect early.lines[0].rejected == Rejected { too_early: 1000 } and early.payment == 0
}

test "the bulbs inside removed lamps have left their pack too" {
  var second = after_a_pack([lot("bulb", june(4), 1000), lot("bulb", june(5), 1000)])
  second.removed = [removal("lamp", 150, march(28)), removal("bulb", 500, april(2))]
  expect assess(second).lines[0].payable == 1000
  second.claimed = [lot("bulb", june(4), 1000)]
  expect assess(second).payment == 0
}

test "no new pack is required while the units that stayed are enough" {
  var second = second_claim([lot("bulb", june(5), 1000)])
  second.parts[1].pack_size = 1000
  second.removed = [removal("bulb", 800, march(28))]
  second.forecasts[1] = forecast("lamp", march(28), [(june(30), 100)])
  (lamps, payable) = each((100, 200), (150, 200 + 1000))
  second.forecasts[2] = forecast("lamp", may(1), [(june(30), lamps)])
  expect assess(second).lines[0].payable == payable
}

// This pins what README.md's limits say.
test "the rest of a removed pack is required of any later lot, if nothing shows where it went" {
  var second = after_a_pack([lot("bulb", april(1), 1000)])
  second.forecasts.remove_range(0, 2)
  second.delivered = []
  expect assess(second).lines[0].payable == 200
}

test "the rest of a removed pack isn't required once the units that others used are listed too" {
  var second = after_a_pack([lot("bulb", june(4), 1000)])
  second.forecasts[0] = forecast("lamp", march(1), [(march(31), 100)])
  second.forecasts[1] = forecast("lamp", march(28), [])
  second.delivered = []
  expect assess(second).payment == 300

  second.removed.push(removal("bulb", 200, march(28)))
  answer = assess(second)
  expect answer.lines[0].rejected == Rejected { too_early: 1000 } and answer.payment == 0
}

test "with no packs, stock that left before every lot needn't be counted, however much it is" {
  var second = second_claim()
  second.removed = List.filled(2, removal("lamp", Int.max_value(), march(5)))
  expect assess(second).payment == 300
}

// A pack of 1,000 bulbs was paid for and left with the supplier, which put 200 into lamps that we
// then took. The bulbs for the lamps of 30 June have to be ordered on 5 June.
fn after_using_paid_bulbs(lamps: Int) -> Cancellation {
  var second = Cancellation {
    ..after_a_pack([lot("bulb", march(6), 800), lot("bulb", june(5), 1000)]),
    paid_before: [count("bulb", 800)],
    removed: [],
  }

  second.forecasts = [
    forecast("lamp", march(1), [(march(31), 100)]),
    forecast("lamp", march(28), []),
    forecast("lamp", april(1), [(april(30), 100), (june(30), lamps)]),
    forecast("lamp", june(10), []),
  ]
  second
}

test "paid bulbs that went into our deliveries have left their pack once" {
  needed = assess(after_using_paid_bulbs(500))
  expect needed.payment == 1500 and needed.lines[0].payable == 1000
  expect needed.lines[0].rejected == Rejected { paid_before: 800 }

  needless = assess(after_using_paid_bulbs(400))
  expect needless.payment == 0
  expect needless.lines[0].rejected == Rejected { beyond_forecast: 1000, paid_before: 800 }
}

// This pins what README.md's limits say.
test "a case that lists delivered bulbs in removed as well is paid wrongly" {
  var twice = after_using_paid_bulbs(each(400, 500))
  twice.removed = [removal("bulb", 200, march(28))]
  expect assess(twice).payment == 1200
}
