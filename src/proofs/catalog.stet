part of catalog

// The uses have been filled in from the parts before `assembly`, and from `done` lines of its list.
spec fn is_linked(entries: [Entry], sorted: [Part], assembly: Int, done: Size) -> Bool {
  entries.size == sorted.size
    and every at, entry in entries { identical(entry.terms, sorted[at]) }
    and every entry in entries {
      every at, other in sorted {
        lines = if at < assembly {
          other.components.size
        } else if at == assembly {
          done
        } else {
          0
        }

        held_by(entry.uses, at)
          == per_unit(other.components[..min(lines, other.components.size)], entry.terms.name)
      }
    }
}

// A sum over a part's uses is the same as one over the parts lists that were given.
pub proof fn uses_match_parts_lists(catalog: Catalog, at: Int, count: fn(Part) -> Int) {
  require 0 <= at < catalog.entries.size

  spec entry = catalog.entries[at]
  claim entry.uses.sum(use => use.quantity * count(catalog.terms_at(use.assembly)))
    == catalog.given.sum(
      assembly => per_unit(assembly.components, entry.terms.name) * count(assembly)
    )

  sorted = catalog.entries.map(each => each.terms)
  sum_by_assembly(entry.uses, sorted, entry.terms.name, count, sorted.size)
}

// Adds up the uses whose assemblies come before `end`.
spec fn sum_before(uses: [Use], sorted: [Part], count: fn(Part) -> Int, end: Int) -> Int {
  require end <= sorted.size

  uses.sum(use => if use.assembly < end { use.quantity * count(sorted[use.assembly]) } else { 0 })
}

proof fn sum_by_assembly(uses: [Use], sorted: [Part], name: Str, count: fn(Part) -> Int, end: Int) {
  require 0 <= end <= sorted.size
  require every at, assembly in sorted { held_by(uses, at) == per_unit(assembly.components, name) }
  decreases end
  claim sum_before(uses, sorted, count, end)
    == sorted[..end].sum(assembly => per_unit(assembly.components, name) * count(assembly))

  if end > 0 {
    sum_by_assembly(uses, sorted, name, count, end - 1)
    one_more_assembly(uses, sorted, count, end - 1)
  }
}

proof fn one_more_assembly(uses: [Use], sorted: [Part], count: fn(Part) -> Int, at: Int) {
  require 0 <= at < sorted.size
  claim sum_before(uses, sorted, count, at + 1)
    == sum_before(uses, sorted, count, at) + held_by(uses, at) * count(sorted[at])
}

pub proof fn names_differ(catalog: Catalog, at: Int, other: Int) {
  require 0 <= at < other < catalog.entries.size
  claim catalog.terms_at(at).name != catalog.terms_at(other).name
}
