import ./cancellation { Component }

fn made_of(name: Str, components: [Str]) -> Part {
  Part {
    name,
    price: 1,
    lead_days: 0,
    components: components.map(each => Component { part: each, quantity: 2 }),
  }
}

test "a component comes after every assembly that holds it" {
  catalog = Catalog([
    made_of("chip", []),
    made_of("board", ["chip"]),
    made_of("router", ["chip", "board"]),
    made_of("modem", []),
  ])
  expect catalog.entries.map(entry => entry.terms.name) == ["modem", "router", "board", "chip"]
  expect catalog.entries[catalog.position("chip")].uses
    == [Use { assembly: 1, quantity: 2 }, Use { assembly: 2, quantity: 2 }]
}

test "a part has to be given exactly once" {
  expect Catalog([made_of("board", ["chip"])]) fails :unknown_part("chip")
  expect Catalog([made_of("chip", []), made_of("chip", [])]) fails :repeated_part("chip")
  expect Catalog([]).position("chip") fails :unknown_part("chip")
}

test "a part can't contain itself" {
  expect Catalog([made_of("a", ["a"])]) fails :contains_itself(["a"])
  expect Catalog([made_of("a", ["b"]), made_of("b", ["a"])]) fails :contains_itself(["a", "b"])
  expect "{Problem.contains_itself(["a", "b"])}" == "a part contains itself: a > b > a"
}
