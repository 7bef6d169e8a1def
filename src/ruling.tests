import ./requirements { Requirement }

// A router holds a board, and a board holds two chips. All were required for 100 routers, and
// these are the claimed quantities.
fn claimed(routers: Quantity, boards: Quantity, chips: Quantity) -> List<Facts> {
  [
    Facts { purchases: bought(routers, 100), is_cut: true },
    Facts { uses: [Use { assembly: 0, quantity: 1 }], purchases: bought(boards, 100) },
    Facts { uses: [Use { assembly: 1, quantity: 2 }], purchases: bought(chips, 200) },
  ]
}

fn bought(quantity: Quantity, required: Quantity) -> List<Purchase> {
  [Purchase { day: 0, quantity, required: Requirement { so_far: required, in_all: required } }]
}

fn payable(parts: [Facts]) -> List<Int> {
  rule_on_all(parts).map(each => Int(each.netting.payable))
}

fn credited(parts: [Facts]) -> List<Int> {
  rule_on_all(parts).map(each => Int(each.netting.credited))
}

test "a component is counted once, at any depth" {
  expect payable(claimed(10, 100, 200)) == [10, 90, 0]
  expect payable(claimed(10, 30, 200)) == [10, 30, 120]
}

test "a rejected assembly doesn't take the place of its components" {
  var parts = claimed(0, 100, 200)
  parts[1].purchases[0].is_after_cut = true
  expect payable(parts) == [0, 0, 200]
}

test "delivered goods have used their components" {
  var parts = claimed(0, 0, 200)
  parts[0].delivered = 40
  expect payable(parts) == [0, 0, 120]
}

test "remaining demand and other uses draw on finished goods first, and then on what makes them" {
  var needed = claimed(10, 30, 120), used = claimed(10, 30, 120)
  needed[0].offsets.still_needed = 45
  used[0].offsets.other_use = 45
  expect payable(needed) == [0, 0, 110] and payable(used) == [0, 0, 110]
}

test "a return of assemblies leaves loose components alone" {
  var parts = claimed(0, 30, 140)
  parts[1].offsets.returnable = 100
  expect payable(parts) == [0, 0, 140]
}

test "paid components aren't charged again inside finished goods" {
  var parts = claimed(100, 0, 0)
  parts[1].offsets.paid_before = 10
  parts[2].offsets.paid_before = 500
  expect payable(parts) == [100, 0, 0] and credited(parts) == [0, 10, 180]
}

test "paid assemblies aren't charged again as loose components" {
  var parts = claimed(4, 0, 192)
  parts[0].offsets.paid_before = 10
  expect payable(parts) == [0, 0, 180]
}

test "paid boards inside routers that are still needed take nothing from loose chips" {
  var parts = claimed(10, 0, 180)
  parts[0].offsets.still_needed = 10
  parts[1].offsets.paid_before = 10
  expect payable(parts) == [0, 0, 180] and credited(parts) == [0, 0, 0]
}

test "nothing is payable if no product that holds the part was cut" {
  var parts = claimed(10, 30, 120)
  parts[0].is_cut = false
  expect payable(parts) == [0, 0, 0]
}
