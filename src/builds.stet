// When the committed assemblies were started. From then on their components are shut inside them,
// whatever the forecasts go on to say.
import ./catalog { Catalog }
import ./commitment { Commitment, Purchase }
import ./quantities { Quantity, plus }
import ./ruling { Ruling }
import ./terms { started_by }
import ./timeline { AnyDay }

part proofs/builds

// This many more units of an assembly are known to have been started by this day.
pub data Build { part: Text, day: Int, quantity: Quantity }

pub fn committed_builds(catalog: Catalog, rulings: [Ruling]) -> List<Build> {
  proved require every ruling in rulings {
    is_oldest_first(ruling.judged) and ruling.commitment.has_totals_of(ruling.judged)
  }

  proved require rulings.size == catalog.entries.size
  claim are_builds_of(catalog, rulings, catalog.entries.size, result)

  var built = List<Build>()
  for at, entry in catalog.entries {
    if entry.terms.components.is_empty() { continue }
    own = builds_in(entry.terms.name, rulings[at].judged, rulings[at].commitment)
    proof one_more_part(catalog, rulings, at, built, own)
    built.append(own)
  }

  built
}

// The units that were `used`, in deliveries or other assemblies, have no date. Stock is used oldest
// first, so they were started no later than the first committed lot.
fn builds_in(name: Str, purchases: [Purchase], commitment: Commitment) -> List<Build> {
  proved require is_oldest_first(purchases) and commitment.has_totals_of(purchases)
  claim are_builds_in(name, purchases, commitment.used, result)

  var built = List<Build>()
  for at, purchase in purchases {
    // The purchases are in order, so each leaves earlier days alone and completes the later ones.
    invariant are_builds_in(name, purchases[..at], commitment.used, built)

    (before, after) = (commitment.among_oldest(at), commitment.among_oldest(at + 1))
    if after == before { continue }

    quantity = if before == 0 { commitment.used + after } else { after - before }
    built.push(Build { part: name, day: purchase.day, quantity })
  }

  built
}

// Returns how many of each part in the catalog had been started by the end of `day`.
pub fn started_on(catalog: Catalog, built: [Build], day: Int) -> List<Quantity> {
  claim if succeeds {
    result.size == catalog.entries.size and every at, entry in catalog.entries {
      result[at] == started_by(built, entry.terms.name, day)
    }
  }

  var started = List.filled(catalog.entries.size, Quantity(0))
  for build in built {
    if build.day > day { continue }
    at = catalog.position(build.part)
    started[at] = plus(started[at], build.quantity)
  }

  started
}
