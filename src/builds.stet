// When the committed assemblies were started. From then on their components are shut inside them,
// whatever the forecasts go on to say.
import ./catalog { Catalog }
import ./commitment { Purchase, topped_up }
import ./quantities { Quantity, plus }
import ./ruling { Facts, Ruling }

// This many more units of an assembly are known to have been started by this day.
pub data Build { part: Text, day: Int, quantity: Quantity }

pub fn committed_builds(catalog: Catalog, facts: [Facts], rulings: [Ruling]) -> List<Build> {
  var built = List<Build>()
  for at, entry in catalog.entries {
    if entry.terms.components.is_empty() { continue }
    ruling = rulings[at]
    used = plus(ruling.gross.delivered, ruling.gross.committed - ruling.commitment.committed)
    built.append(builds_in(entry.terms.name, facts[at].purchases, used))
  }

  built
}

// The units that were `used`, in deliveries or other assemblies, have no date. Stock is used oldest
// first, so they were started no later than the first committed lot.
fn builds_in(name: Str, purchases: [Purchase], used: Quantity) -> List<Build> {
  var built = List<Build>(), committed = 0
  for purchase in purchases {
    if purchase.is_after_cut { continue }
    before = committed
    committed = topped_up(committed, purchase.quantity, purchase.required.so_far - used)
    if committed == before { continue }

    quantity = if before == 0 { used + committed } else { committed - before }
    built.push(Build { part: name, day: purchase.day, quantity })
  }

  built
}

// Returns how many of each part in the catalog had been started by the end of `day`.
pub fn started_on(catalog: Catalog, built: [Build], day: Int) -> List<Quantity> {
  var started = List.filled(catalog.entries.size, Quantity(0))
  for build in built {
    if build.day > day { continue }
    at = catalog.position(build.part)
    started[at] = plus(started[at], build.quantity)
  }

  started
}
