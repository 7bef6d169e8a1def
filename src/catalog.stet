// The parts, checked and put in an order in which every assembly comes before its components.
import graph { Graph }
import ./cancellation { Part }
import ./problem { Problem }
import ./quantities { Positive }

// One unit of the assembly at this position in the catalog holds `quantity` of the part.
pub data Use { assembly: Size, quantity: Positive }

pub data Entry { terms: Part, uses: List<Use> }

pub type Catalog { pub readonly entries: List<Entry>, positions: Map<Text, Size> }

// The parts are sorted by their depth in the parts lists and then by name, so the order in which
// they're given doesn't matter.
pub fn Catalog.new(parts: [Part]) -> Catalog {
  depths = depths_of(parts)
  var order = List.filled_by(parts.size, at => at)
  order.sort_by(at => (depths[at], parts[at].name[..]))
  sorted = order.map(at => parts[at])

  positions = positions_of(sorted)
  var entries = sorted.map(terms => Entry { terms, uses: [] })
  for assembly, terms in sorted {
    for component in terms.components {
      at = position_in(positions, component.part)
      entries[at].uses.push(Use { assembly, quantity: component.quantity })
    }
  }

  Catalog { entries, positions }
}

pub fn Catalog.position(self, name: Str) -> Size { position_in(@positions, name) }

fn position_in(positions: Map<Text, Size>, name: Str) -> Size {
  positions.get(name) else fail Problem.unknown_part(name)
}

fn positions_of(parts: [Part]) -> Map<Text, Size> {
  var positions = Map<Text, Size>()
  for at, terms in parts {
    if positions.has(terms.name) { fail Problem.repeated_part(terms.name) }
    positions[terms.name] = at
  }

  positions
}

// A part's depth is the length of the longest chain of assemblies above it.
fn depths_of(parts: [Part]) -> List<Int> {
  positions = positions_of(parts)
  contents =
    parts.map(terms => terms.components.map(each => Int(position_in(positions, each.part))))
  components_first = Graph.of_lists(contents).reverse_toposort() catch cycle {
    fail Problem.contains_itself(cycle.nodes.map(at => parts[at].name))
  }

  var depths = List.filled(parts.size, 0)
  for assembly in reverse components_first {
    for at in contents[assembly] { depths[at] = max(depths[at], depths[assembly] + 1) }
  }

  depths
}
