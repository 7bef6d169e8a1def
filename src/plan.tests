import ./cancellation { Component, Part }

// A router holds a board and a chip, and the board holds two more chips.
fn parts() -> List<Part> {
  [
    Part {
      name: "router",
      price: 50,
      lead_days: 5,
      components: [
        Component { part: "board", quantity: 1 },
        Component { part: "chip", quantity: 1 },
      ],
    },
    Part {
      name: "board",
      price: 20,
      lead_days: 10,
      components: [Component { part: "chip", quantity: 2 }],
    },
    Part { name: "chip", price: 3, lead_days: 30 },
  ]
}

// Ten routers are due on day 100. Returns each day on which more of a part is required, with the
// new total.
fn rises(parts: [Part], name: Str) -> List<(Int, Int)> {
  catalog = Catalog(parts)
  plan = Plan(catalog, [[Due { day: 100, quantity: 10 }], [], []], [0, 0, 0], [0, 0, 0])
  at = catalog.position(name)
  var found = List<(Int, Int)>()
  for day in 0..200 {
    required = plan.required_by(catalog, at, day, day)
    if required != plan.required_by(catalog, at, day - 1, day - 1) { found.push((day, required)) }
  }

  expect plan.required_by(catalog, at, 0, last_day) == plan.required_by(catalog, at, 200, 200)
  found
}

test "lead times add up along each path through the parts lists" {
  expect rises(parts(), "router") == [(95, 10)]
  expect rises(parts(), "board") == [(85, 10)]
  expect rises(parts(), "chip") == [(55, 20), (65, 30)]
}

test "a firm window commits the finished goods, and no component any sooner" {
  var firm = parts()
  firm[0].firm_days = 60
  expect rises(firm, "router") == [(40, 10)]
  expect rises(firm, "chip") == [(55, 20), (65, 30)]
}

test "a whole batch of an assembly needs components for all of it" {
  var batched = parts()
  batched[1].pack_size = 25
  expect rises(batched, "board") == [(85, 25)]
  expect rises(batched, "chip") == [(55, 50), (65, 60)]
}

test "one pack serves every use of a component" {
  var packed = parts()
  packed[2].pack_size = 1000
  expect rises(packed, "chip") == [(55, 1000)]
}

test "a requirement that's too large to count is refused" {
  var huge = parts()
  huge[1].components[0].quantity = Int.max_value()
  expect rises(huge, "chip") fails :too_large
}
