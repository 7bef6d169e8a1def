import ./cancellation { Component, Part }
import ./timeline { Due, Timeline, last_day }

// A router holds a board and a chip, and the board holds two more chips.
fn parts() -> List<Part> {
  [
    Part {
      name: "router",
      price: 50,
      lead_days: 5,
      components: [
        Component { part: "board", quantity: 1 },
        Component { part: "chip", quantity: 1 },
      ],
    },
    Part {
      name: "board",
      price: 20,
      lead_days: 10,
      components: [Component { part: "chip", quantity: 2 }],
    },
    Part { name: "chip", price: 3, lead_days: 30 },
  ]
}

// Only the routers have demand, and nothing was started or removed.
fn states_with(routers: Timeline) -> List<PartState> {
  demands = [routers, Timeline.empty(), Timeline.empty()]
  demands.map(demand => PartState { demand, started: 0, removed_before: 0 })
}

// Ten routers are due on day 100. Returns each day on which more of a part is required, with the
// new total.
fn rises(parts: [Part], name: Str) -> List<(Int, Int)> {
  catalog = Catalog(parts)
  at = catalog.position(name)
  states = states_with(Timeline([Due { day: 100, quantity: 10 }], -1))
  asked = List.filled_by(202, day => Question { part: at, day: day - 1 })
  plan = Plan(catalog, states, 100, questions_behind(catalog, asked, 100))
  var found = List<(Int, Int)>()
  for day in 0..200 {
    required = plan.required_by(catalog, at, day, day)
    if required != plan.required_by(catalog, at, day - 1, day - 1) { found.push((day, required)) }
  }

  expect plan.required_by(catalog, at, 0, last_day) == plan.required_by(catalog, at, 200, 200)
  found
}

test "lead times add up along each path through the parts lists" {
  expect rises(parts(), "router") == [(95, 10)]
  expect rises(parts(), "board") == [(85, 10)]
  expect rises(parts(), "chip") == [(55, 20), (65, 30)]
}

test "a firm window commits the finished goods, and no component any sooner" {
  var firm = parts()
  firm[0].firm_days = 60
  expect rises(firm, "router") == [(40, 10)]
  expect rises(firm, "chip") == [(55, 20), (65, 30)]
}

test "a whole batch of an assembly needs components for all of it" {
  var batched = parts()
  batched[1].pack_size = 25
  expect rises(batched, "board") == [(85, 25)]
  expect rises(batched, "chip") == [(55, 50), (65, 60)]
}

test "one pack serves every use of a component" {
  var packed = parts()
  packed[2].pack_size = 1000
  expect rises(packed, "chip") == [(55, 1000)]
}

test "a requirement that's too large to count is refused" {
  var huge = parts()
  huge[1].components[0].quantity = Int.max_value()
  expect rises(huge, "chip") fails :too_large
}

test "a question depends only on the assemblies that hold its part, once for each day" {
  catalog = Catalog(parts())
  behind =
    questions_behind(catalog, [Question { part: 2, day: 0 }, Question { part: 2, day: 10 }], 45)
  expect behind.map(each => (Int(each.part), each.day))
    == [(0, 45), (0, 40), (0, 30), (1, 40), (1, 30)]
  expect questions_behind(catalog, [Question { part: 0, day: 0 }], 45) == []
}

test "the rest of a batch serves later days" {
  var batched = parts()
  batched[0].pack_size = 100
  catalog = Catalog(batched)
  dues = [(14, 160), (6, 30), (10, 20)].map(((day, quantity)) => Due { day, quantity })
  states = states_with(Timeline(dues, 0))
  plan = Plan(catalog, states, 14, [])
  expect [0, 1, 8, 9, 99].map(day => plan.required_by(catalog, 0, day, day))
    == [0, 100, 100, 300, 300]
}
