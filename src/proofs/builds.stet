part of builds

import ../commitment { committed_units }

pub spec fn is_oldest_first(purchases: [Purchase]) -> Bool {
  every later in 0..purchases.size {
    every at in 0..later { purchases[at].day <= purchases[later].day }
  }
}

pub spec fn made_by(purchases: [Purchase], day: Int) -> [Purchase] {
  purchases.filter(each => each.day <= day)
}

// The committed units among the purchases up to `day`, with the used ones if there are any.
pub spec fn started_units(purchases: [Purchase], used: Int, day: Int) -> Int {
  loose = committed_units(made_by(purchases, day), used)
  if loose == 0 { 0 } else { used + loose }
}

spec fn are_builds_in(name: Str, purchases: [Purchase], used: Int, built: [Build]) -> Bool {
  every build in built { build.part == name } and every day: AnyDay {
    started_by(built, name, day.number) == started_units(purchases, used, day.number)
  }
}

// These are the builds of the assemblies among the first `done` parts of the catalog.
pub spec fn are_builds_of(catalog: Catalog, rulings: [Ruling], done: Int, built: [Build]) -> Bool {
  rulings.size == catalog.entries.size and every at, entry in catalog.entries {
    every day: AnyDay {
      started_by(built, entry.terms.name, day.number)
        == if at < done and not entry.terms.components.is_empty() {
          started_units(rulings[at].judged, rulings[at].commitment.used, day.number)
        } else {
          0
        }
    }
  }
}

proof fn one_more_part(
  catalog: Catalog,
  rulings: [Ruling],
  at: Size,
  built: [Build],
  own: [Build],
) {
  require are_builds_of(catalog, rulings, at, built), at < catalog.entries.size
  require not catalog.terms_at(at).components.is_empty()
  require are_builds_in(
    catalog.terms_at(at).name,
    rulings[at].judged,
    rulings[at].commitment.used,
    own,
  )
  claim are_builds_of(catalog, rulings, at + 1, built + own)
}
