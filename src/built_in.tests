// Claims that list the components of their assemblies too, in case the assemblies are rejected.
import ./assessment { Assessment, Money, Rejected }
import ./cancellation { Cancellation, Component, Lot, Part }
import ./liability { assess }
import ./samples {
  april, built_in, day, february, forecast, january, lamp_and_bulb, lamps, lot, march,
}

// Returns the rejected and payable units of each line.
fn units_by_line(answer: Assessment) -> List<(Rejected, Int)> {
  answer.lines.map(line => (line.rejected, Int(line.payable)))
}

test "the bulbs in lamps that are paid for aren't paid for too" {
  answer = assess(lamps([lot("lamp", march(26), 40), built_in("bulb", march(6), 80)]))
  expect answer.payment == 400 and answer.lines[0].payable == 40
  expect answer.lines[1].rejected == Rejected { inside_assemblies: 80 }
}

test "the newest built-in bulbs stand for those in the rejected lamps" {
  answer = assess(lamps([
    lot("lamp", march(25), 10),
    lot("lamp", march(26), 30),
    built_in("bulb", march(5), 70),
    built_in("bulb", march(6), 10),
    lot("bulb", march(6), 50),
  ]))
  expect answer.lines.map(line => (line.claimed, line.rejected, line.payable)) == [
    (40, Rejected { too_early: 10 }, 30),
    (130, Rejected { inside_assemblies: 60, too_early: 10 }, 60),
  ]
  expect answer.payment == 390
}

// The crates had to be started on 31 March, their lamps on 26 March and their bulbs on 6 March.
fn crates(issued: Int, wanted: Int, claimed: [Lot]) -> Cancellation {
  crate = Part {
    name: "crate",
    price: 50,
    lead_days: 2,
    components: [Component { part: "lamp", quantity: 4 }],
  }

  Cancellation {
    cut_on: day(march(31)),
    parts: [crate] + lamp_and_bulb(),
    forecasts: [forecast("crate", issued, [(april(2), wanted)]), forecast("crate", march(31), [])],
    delivered: [],
    claimed,
  }
}

test "built-in lamps that are paid for hold their bulbs, though their crates are rejected" {
  answer = assess(crates(march(1), 25, [
    lot("crate", march(30), 10),
    built_in("lamp", march(26), 40),
    built_in("bulb", march(6), 80),
  ]))

  expect units_by_line(answer)
    == [(Rejected { too_early: 10 }, 0), (Rejected {}, 40), (Rejected { inside_assemblies: 80 }, 0)]
  expect answer.payment == 400
}

test "a built-in unit that no assembly has room for is rejected for that, whatever its date" {
  ordered = march(each(0, 5, 6, 29))
  expect assess(lamps([built_in("bulb", ordered, 80)])).lines[0].rejected
    == Rejected { inside_assemblies: 80 }
}

test "a marked assembly that's inside nothing makes no room for its components" {
  answer = assess(lamps([built_in("lamp", march(26), 40), built_in("bulb", march(6), 80)]))
  expect answer.payment == 0 and answer.lines[1].rejected == Rejected { inside_assemblies: 80 }
}

test "a case isn't refused because its rejected assemblies hold too many units to count" {
  var huge = lamps([
    lot("lamp", march(25), Int.max_value()),
    each(lot("bulb", march(6), 80), built_in("bulb", march(6), 80)),
  ])
  huge.parts[0].components[0].quantity = each(2, 1_000_000)
  expect assess(huge).payment == 120
}

// 100 lamps and their bulbs were much too early, and another 100 and theirs were on time.
fn early_and_in_time(wanted: Int) -> Cancellation {
  var given = lamps([
    lot("lamp", february(1), 100),
    lot("lamp", march(26), 100),
    built_in("bulb", march(6), 200),
    built_in("bulb", january(12), 200),
  ])
  given.forecasts[0] = forecast("lamp", january(1), [(march(31), wanted)])
  given
}

test "bulbs aren't inside lamps that were started before they were ordered" {
  var given = early_and_in_time(200)
  lamp_line = (Rejected { too_early: 100 }, 100)
  both = assess(given)
  expect units_by_line(both)
    == [lamp_line, (Rejected { too_early: 200, inside_assemblies: 200 }, 0)]
  expect both.payment == 1000

  _ = given.claimed.pop()
  newer = assess(given)
  expect units_by_line(newer) == [lamp_line, (Rejected { inside_assemblies: 200 }, 0)]
  expect newer.payment == 1000
}

test "bulbs can be inside lamps that were started on the day that they were ordered" {
  (started, inside_assemblies, payable, payment) =
    each((march(6), 200, 20, Money(1030)), (march(5), 220, 0, Money(1000)))
  var given = early_and_in_time(250)
  given.claimed.append([lot("lamp", started, 10), built_in("bulb", march(6), 20)])
  answer = assess(given)
  expect units_by_line(answer) == [
    (Rejected { too_early: 110 }, 100),
    (Rejected { too_early: 200, inside_assemblies }, payable),
  ]
  expect answer.payment == payment
}

test "a built-in lamp's own day counts, and not its crate's" {
  inside = early_and_in_time(200).claimed.map(each => Lot { ..each, built_in: true })
  answer = assess(crates(january(1), 50, [lot("crate", march(30), 50)] + inside))
  expect units_by_line(answer) == [
    (Rejected { too_early: 50 }, 0),
    (Rejected { too_early: 100 }, 100),
    (Rejected { too_early: 200, inside_assemblies: 200 }, 0),
  ]
  expect answer.payment == 1000
}

test "a lamp that the claim doesn't list can be as new as its crate, and no newer" {
  // The listed lamps can be in the older crates, which leaves the newer ones' room to the bulbs.
  (started, payable) = each((march(6), 80), (march(5), 0))
  answer = assess(crates(january(1), 50, [
    lot("crate", february(1), 10),
    lot("crate", started, 10),
    built_in("lamp", january(20), 40),
    built_in("bulb", march(6), 200),
  ]))
  expect answer.lines[2].payable == payable
}

// This pins what README.md's limits say.
test "where the dates leave it open, bulbs that are in payable lamps can be paid for again" {
  var given = early_and_in_time(200)
  given.claimed[0].ordered = day(march(6))
  expect assess(given).payment == 1300
}

test "room that's too large to count still holds every built-in unit, at any depth" {
  most = Int.max_value()
  var huge = crates(january(1), 50, [
    lot("crate", march(30), most),
    built_in("lamp", january(1), most),
    built_in("bulb", march(11), 80),
  ])
  huge.forecasts[0] = forecast("bulb", january(1), [(march(31), 80)])
  huge.forecasts[1].product = "bulb"
  for at in 0..2 { huge.parts[at].components[0].quantity = most }
  expect assess(huge).payment == 120
}
