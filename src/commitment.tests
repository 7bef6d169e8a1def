// The whole forecast calls for 1,000.
fn bought(quantity: Quantity, so_far: Quantity) -> Purchase {
  Purchase { day: 0, quantity, required: Requirement { so_far, in_all: 1000 } }
}

test "each rejected unit gets one reason" {
  late = Purchase { day: 9, quantity: 7, required: Requirement {}, is_after_cut: true }
  expect commitment_of([bought(1200, 600), late], delivered: 100, inside: 150) == Commitment {
    claimed: 1207,
    after_cut: 7,
    beyond_forecast: 300,
    too_early: 400,
    inside_assemblies: 150,
    committed: 350,
    used: 250,
    running_totals: [350, 350],
  }
}

test "an early lot doesn't come good later, or crowd out one that was on time" {
  expect commitment_of([bought(1000, 0), bought(0, 1000)], 0, 0).committed == 0
  expect commitment_of([bought(1000, 0), bought(1000, 1000)], 0, 0).committed == 1000
}

test "two lots can't fill the same requirement" {
  expect commitment_of([bought(80, 100), bought(80, 100)], 0, 0).committed == 100
}

test "a lower forecast stops further orders, and leaves earlier ones committed" {
  expect commitment_of([bought(500, 500), bought(100, 200)], 0, 0).committed == 500
}

test "nothing is committed once deliveries have met the requirement" {
  expect commitment_of([bought(50, 100)], delivered: 2000, inside: 0).beyond_forecast == 50
  expect commitment_of([], 0, 0).claimed == 0
}
