// The parts, checked and put in an order in which every assembly comes before its components.
import graph { Graph }
import ./cancellation { Part }
import ./problem { Problem }
import ./quantities { Positive }
import ./terms { per_unit }

part proofs/catalog

// One unit of the assembly at this position in the catalog holds `quantity` of the part.
pub data Use { assembly: Size, quantity: Positive }

pub data Entry { terms: Part, uses: List<Use> }

pub type Catalog {
  pub readonly entries: List<Entry>,
  positions: Map<Text, Size>,
  pub readonly given: ProofOnly<List<Part>>,
}
  // It has each part that was given, once, and no other.
  claim is_permutation(@entries.map(entry => entry.terms), @given)
  claim is_index_of(@positions, @entries.map(entry => entry.terms))

  // Each part's uses are just what the parts lists say, and its assemblies come before it.
  claim is_top_down(@entries)
  claim every entry in @entries {
    every at, assembly in @entries {
      held_by(entry.uses, at) == per_unit(assembly.terms.components, entry.terms.name)
    }
  }

// The parts are sorted by their depth in the parts lists and then by name, so the order in which
// they're given doesn't matter.
pub fn Catalog.new(parts: [Part]) -> Catalog {
  claim if succeeds { identical(result.given, parts) }

  sorted = in_order(parts)
  positions = positions_of(sorted)
  var entries = sorted.map(terms => Entry { terms, uses: [] })
  for assembly, terms in sorted {
    invariant is_top_down(entries) and is_linked(entries, sorted, assembly, 0)

    for done, component in terms.components {
      invariant is_top_down(entries) and is_linked(entries, sorted, assembly, done)

      at = position_in(positions, component.part)
      if at <= assembly { panic("a component was sorted ahead of its assembly") }
      entries[at].uses.push(Use { assembly, quantity: component.quantity })
    }
  }

  prove identical(entries.map(entry => entry.terms), sorted)
  Catalog { entries, positions, given: proof_only(parts) }
}

pub fn Catalog.position(self, name: Str) -> Size {
  claim if succeeds { result < @entries.size }
  claim every at, entry in @entries { (entry.terms.name == name) == (succeeds and result == at) }

  position_in(@positions, name)
}

pub spec fn Catalog.terms_at(self, at: Int) -> Part {
  require 0 <= at < @entries.size

  @entries[at].terms
}

spec fn is_top_down(entries: [Entry]) -> Bool {
  every at, entry in entries {
    every use in entry.uses {
      use.assembly < at and not entries[use.assembly].terms.components.is_empty()
    }
  }
}

spec fn held_by(uses: [Use], assembly: Int) -> Int {
  uses.sum(use => if use.assembly == assembly { use.quantity } else { 0 })
}

spec fn is_index_of(positions: Map<Text, Size>, parts: [Part]) -> Bool {
  every at, terms in parts { positions.get(terms.name) == at }
    and every name, at in positions { at < parts.size and parts[at].name == name }
}

fn position_in(positions: Map<Text, Size>, name: Str) -> Size {
  positions.get(name) else fail Problem.unknown_part(name)
}

fn positions_of(parts: [Part]) -> Map<Text, Size> {
  claim if succeeds { is_index_of(result, parts) }

  var positions = Map<Text, Size>()
  for at, terms in parts {
    if positions.has(terms.name) { fail Problem.repeated_part(terms.name) }
    positions[terms.name] = at
  }

  positions
}

fn in_order(parts: [Part]) -> List<Part> {
  claim if succeeds { is_permutation(result, parts) }

  depths = depths_of(parts)
  var order = List.filled_by(parts.size, at => at)
  spec unsorted = order
  order.sort_by(at => (depths[at], parts[at].name[..]))
  prove parts.is_empty() or identical(unsorted.map(at => parts.get(at) else parts[0]), parts)
  order.map(at => parts[at])
}

// A part's depth is the length of the longest chain of assemblies above it.
fn depths_of(parts: [Part]) -> List<Int> {
  positions = positions_of(parts)
  contents =
    parts.map(terms => terms.components.map(each => Int(position_in(positions, each.part))))
  components_first = Graph.of_lists(contents).reverse_toposort() catch cycle {
    fail Problem.contains_itself(cycle.nodes.map(at => parts[at].name))
  }

  var depths = List.filled(parts.size, 0)
  for assembly in reverse components_first {
    for at in contents[assembly] { depths[at] = max(depths[at], depths[assembly] + 1) }
  }

  depths
}
