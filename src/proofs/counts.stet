part of counts

import ../catalog { Use, uses_match_parts_lists }

// The units of a part that come with the counted ones by way of these assemblies.
pub spec fn contained_through(uses: [Use], counts: [Count], catalog: Catalog) -> Int {
  claim result >= 0

  uses.sum(use => if use.assembly < catalog.entries.size {
    use.quantity * with_contents(catalog.given, counts, catalog.terms_at(use.assembly))
  } else {
    0
  })
}

// Looking through more levels than there are parts ahead of this one finds nothing more.
pub proof fn contents_follow_uses(counts: [Count], catalog: Catalog, at: Size, levels: Int) {
  require at < catalog.entries.size, at < levels
  decreases at
  claim contained(catalog.given, counts, catalog.terms_at(at), levels)
    == contained_through(catalog.entries[at].uses, counts, catalog)

  prove every use in catalog.entries[at].uses {
    assembly = catalog.terms_at(use.assembly)
    counted(counts, assembly.name) + contained(catalog.given, counts, assembly, levels - 1)
      == with_contents(catalog.given, counts, assembly)
  } by {
    contents_follow_uses(counts, catalog, use.assembly, levels - 1)
    contents_follow_uses(counts, catalog, use.assembly, catalog.given.size)
  }

  uses_match_parts_lists(
    catalog,
    at,
    assembly => counted(counts, assembly.name)
      + contained(catalog.given, counts, assembly, levels - 1),
  )
}
