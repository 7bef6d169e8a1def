// Claims that list the components of their assemblies too, in case the assemblies are rejected.
import ./assessment { Rejected }
import ./cancellation { Cancellation, Component, Lot, Part }
import ./liability { assess }
import ./samples { april, built_in, day, forecast, lamp_and_bulb, lot, march }

// The bulbs for 100 lamps had to be ordered on 6 March, and the lamps started on 26 March.
fn lamps(claimed: [Lot]) -> Cancellation {
  Cancellation {
    cut_on: day(march(28)),
    parts: lamp_and_bulb(),
    forecasts: [forecast("lamp", march(1), [(march(31), 100)]), forecast("lamp", march(28), [])],
    delivered: [],
    claimed,
  }
}

test "the bulbs in lamps that are paid for aren't paid for too" {
  answer = assess(lamps([lot("lamp", march(26), 40), built_in("bulb", march(6), 80)]))
  expect answer.payment == 400 and answer.lines[0].payable == 40
  expect answer.lines[1].rejected == Rejected { inside_assemblies: 80 }
}

test "the newest built-in bulbs stand for those in the rejected lamps" {
  answer = assess(lamps([
    lot("lamp", march(25), 10),
    lot("lamp", march(26), 30),
    built_in("bulb", march(5), 70),
    built_in("bulb", march(6), 10),
    lot("bulb", march(6), 50),
  ]))
  expect answer.lines.map(line => (line.claimed, line.rejected, line.payable)) == [
    (40, Rejected { too_early: 10 }, 30),
    (130, Rejected { inside_assemblies: 60, too_early: 10 }, 60),
  ]
  expect answer.payment == 390
}

test "built-in lamps that are paid for hold their bulbs, though their crates are rejected" {
  crate = Part {
    name: "crate",
    price: 50,
    lead_days: 2,
    components: [Component { part: "lamp", quantity: 4 }],
  }

  answer = assess(Cancellation {
    cut_on: day(march(31)),
    parts: [crate] + lamp_and_bulb(),
    forecasts: [forecast("crate", march(1), [(april(2), 25)]), forecast("crate", march(31), [])],
    delivered: [],
    claimed: [
      lot("crate", march(30), 10),
      built_in("lamp", march(26), 40),
      built_in("bulb", march(6), 80),
    ],
  })

  expect answer.lines.map(line => (line.rejected, line.payable))
    == [(Rejected { too_early: 10 }, 0), (Rejected {}, 40), (Rejected { inside_assemblies: 80 }, 0)]
  expect answer.payment == 400
}

test "a built-in unit that no assembly has room for is rejected for that, whatever its date" {
  ordered = march(each(0, 5, 6, 29))
  expect assess(lamps([built_in("bulb", ordered, 80)])).lines[0].rejected
    == Rejected { inside_assemblies: 80 }
}

test "a marked assembly that's inside nothing makes no room for its components" {
  answer = assess(lamps([built_in("lamp", march(26), 40), built_in("bulb", march(6), 80)]))
  expect answer.payment == 0 and answer.lines[1].rejected == Rejected { inside_assemblies: 80 }
}

test "a case isn't refused because its rejected assemblies hold too many units to count" {
  var huge = lamps([
    lot("lamp", march(25), Int.max_value()),
    each(lot("bulb", march(6), 80), built_in("bulb", march(6), 80)),
  ])
  huge.parts[0].components[0].quantity = each(2, 1_000_000)
  expect assess(huge).payment == 120
}
