// A slow model of README.md's rules, which follows each unit by itself and calls none of the code.
// It only handles small quantities, and cases in which each assembly is listed before its
// components.
import time { Date }
import ./assessment { Assessment, Line, Money, Rejected }
import ./cancellation { Cancellation, Count, Lot, Part }

const last_day = 3_000_000  // This is later than any date.

// What has become of a committed unit.
type Fate = charged | paid_before | kept

// What a part's assemblies have left to it.
data Inherited {
  inside: List<Fate> = [],
  places: List<Int> = [],  // Each place in a rejected assembly, as the day that this was started.
  delivered: Int = 0,      // Removed units count as delivered, for every lot.
  paid_before: Int = 0,
  still_needed: Int = 0,
  other_use: Int = 0,
  is_cut: Bool = false,
}

// An assembly's units that were delivered or built in, and the day of each committed loose one.
data Made { used: Int, days: List<Int> }

// For a lot that was ordered after its cut, a removed unit is also demand that's already due.
fn already_due(world: Cancellation, name: Str, ordered: Int) -> Int {
  world.removed
    .filter(each => each.part == name and each.cut_on.day_number() < ordered)
    .sum(each => Int(each.quantity))
}

// The used units are older than any loose one, and have no days of their own.
fn started(made: Map<Text, Made>, name: Str, known_on: Int) -> Int {
  own = made.get(name) else return 0
  loose = own.days.count(day => day <= known_on)
  if loose == 0 { 0 } else { own.used + loose }
}

// Returns each day once, in order.
fn days_of(dates: [Date]) -> List<Int> {
  var days = dates.map(date => Int(date.day_number())).sorted()
  days.dedup()
  days
}

// Returns the day on which each unit of a part that goes by order is due. From the latest
// forecast's day of issue on, its first unit is our first ordered one, and so on. Each is due as
// soon as either says.
fn units_by_order(world: Cancellation, name: Str, known_on: Int) -> List<Int> {
  var units = world.orders
    .filter(each => each.product == name and each.placed.day_number() <= known_on)
    .filter(each => not (each.canceled_on is some(date) and date.day_number() <= known_on))
    .flat_map(each => List.filled(each.quantity, Int(each.due.day_number())))
    .sorted()
  latest = world.forecasts
      .filter(each => each.product == name and each.issued.day_number() <= known_on)
      .max_by(each => each.issued)
    else return units

  overdue = units.count(due => due < latest.issued.day_number())
  forecast = latest.demand.flat_map(line => List.filled(line.quantity, Int(line.due.day_number())))
  for at, due in forecast.sorted() {
    if overdue + at < units.size {
      units[overdue + at] = min(units[overdue + at], due)
    } else {
      units.push(due)
    }
  }

  units
}

pub fn demand(world: Cancellation, name: Str, known_on: Int, due_by: Int) -> Int {
  if world.parts.any(terms => terms.name == name and terms.by_order) {
    return units_by_order(world, name, known_on).count(due => due <= due_by)
  }

  // The demand for each day comes from the latest forecast that was issued by then.
  own = world.forecasts.filter(each => each.product == name)
  var total = 0
  for due in days_of(own.flat_map(each => each.demand.map(line => line.due))) {
    if due > due_by { break }
    latest = own
        .filter(each => each.issued.day_number() <= min(known_on, due))
        .max_by(each => each.issued)
      else continue
    total += latest.demand
      .filter(line => line.due.day_number() == due)
      .sum(line => Int(line.quantity))
  }

  total
}

fn ordered_by(
  world: Cancellation,
  made: Map<Text, Made>,
  terms: Part,
  ordered: Int,
  known_on: Int,
  day: Int,
  firm_days: Int,
) -> Int {
  arrives = day + Int(terms.lead_days)
  var needed = demand(world, terms.name, known_on, max(arrives, day + firm_days))
  needed += already_due(world, terms.name, ordered)
  for assembly in world.parts {
    for component in assembly.components {
      if component.part != terms.name { continue }
      planned = ordered_by(world, made, assembly, ordered, known_on, arrives, 0)
      needed += component.quantity * max(planned, started(made, assembly.name, known_on))
    }
  }

  while needed % terms.pack_size != 0 { needed += 1 }
  needed
}

fn allowed(world: Cancellation, made: Map<Text, Made>, terms: Part, ordered: Int, day: Int) -> Int {
  var most = 0
  for known_on in [ordered - 1, ordered] {
    most = max(most, ordered_by(world, Map(), terms, ordered, known_on, day, terms.firm_days))
    needed = ordered_by(world, made, terms, ordered, known_on, day, terms.firm_days)
    opened = ordered_by(
      Cancellation { ..world, forecasts: [], orders: [] },
      made,
      terms,
      ordered,
      known_on,
      day,
      0,
    )
    if needed > opened { most = max(most, needed) }
  }

  most
}

// A bought part takes a day longer to get for each closed day that follows the lot's. Its firm
// window stays as it is.
fn terms_on(world: Cancellation, terms: Part, ordered: Int) -> Part {
  var delayed = copy terms, next = ordered + 1
  while terms.components.is_empty() and world.closed_days.any(date => date.day_number() == next) {
    delayed.lead_days += 1
    next += 1
  }

  delayed
}

// Returns the day of each unit in a part's lots that fits under the limit of that day.
fn units_under(world: Cancellation, lots: [Lot], limit_on: fn(Int) -> Int) -> List<Int> {
  var units = List<Int>()
  for day in days_of(lots.map(lot => lot.ordered)) {
    if day > world.cut_on.day_number() { break }
    limit = limit_on(day)
    for lot in lots {
      if lot.ordered.day_number() != day { continue }
      for _ in 0..lot.quantity {
        if units.size < limit { units.push(day) }
      }
    }
  }

  units
}

// Returns the part's loose lots, and the built-in units that find a place, newest first. Each takes
// the oldest place that isn't older than itself.
fn lots_to_judge(world: Cancellation, name: Str, edit places: List<Int>) -> List<Lot> {
  own = world.claimed.filter(lot => lot.part == name)
  units = own
    .filter(lot => lot.built_in)
    .flat_map(lot => List.filled(lot.quantity, Lot { ..lot, quantity: 1 }))
  var lots = own.filter(lot => not lot.built_in)
  for unit in reverse units.sorted_by(unit => unit.ordered) {
    at = places.find_where(started => started >= unit.ordered.day_number()) else continue
    _ = places.remove(at)
    lots.push(unit)
  }

  lots
}

// Returns the day of each of these lots' units that isn't among the committed ones.
fn rejected_days(lots: [Lot], committed: [Int]) -> List<Int> {
  var days = lots.flat_map(lot => List.filled(lot.quantity, Int(lot.ordered.day_number())))
  for day in committed { _ = days.remove(days.find(day) else panic("it's in no lot")) }
  days
}

fn counted(counts: [Count], name: Str) -> Int {
  counts.filter(each => each.part == name).sum(each => Int(each.quantity))
}

// Changes the fate of one unit, and returns false if there's no such unit.
fn change_one(edit units: List<Fate>, was: Fate, becomes: Fate) -> Bool {
  at = units.find(was) else return false
  units[at] = becomes
  true
}

// Keeps up to `wanted` of the loose units for some other purpose, and returns how many.
fn keep(edit loose: List<Fate>, wanted: Int) -> Int {
  var kept = 0
  while kept < wanted and change_one(edit loose, :charged, :kept) { kept += 1 }
  kept
}

fn cents(quantity: Int, terms: Part) -> Money {
  Money.units((quantity * terms.price.units + 5000) / 10_000)
}

// Returns the part's line, and what each unit of a component inherits from it.
fn judge(
  world: Cancellation,
  edit made: Map<Text, Made>,
  terms: Part,
  above: Inherited,
) -> (Line, Inherited) {
  name = terms.name
  cut_day = Int(world.cut_on.day_number())
  remaining = demand(world, name, cut_day, last_day)
  is_cut = above.is_cut or remaining < demand(world, name, cut_day - 1, last_day)
  removed = world.removed.filter(each => each.part == name).sum(each => Int(each.quantity))
  delivered = above.delivered + counted(world.delivered, name) + removed
  needed = above.still_needed + remaining - counted(world.delivered, name)
  other_use = above.other_use + counted(world.other_uses, name)
  returns = counted(world.returns, name)

  own = world.claimed.filter(lot => lot.part == name)
  claimed = own.sum(lot => Int(lot.quantity))
  var places = above.places.sorted()
  lots = lots_to_judge(world, name, edit places)
  judged = lots.sum(lot => Int(lot.quantity))
  by_cut = units_under(world, lots, _ => claimed).size
  forecast =
    units_under(world, lots, day => allowed(world, made, terms, day, last_day) - delivered).size
  in_time = units_under(world, lots, day => {
    allowed(world, made, terms_on(world, terms, day), day, day) - delivered
  }).size

  days = units_under(world, lots, day => {
    allowed(world, made, terms_on(world, terms, day), day, day) - delivered - above.inside.size
  })

  committed = days.size
  made[name] = Made { used: delivered + above.inside.size, days }

  var loose = List.filled(committed, Fate.charged), inside = copy above.inside
  var credited = 0, taken_apart = 0
  for _ in 0..above.paid_before + counted(world.paid_before, name) {
    has_spare = loose.count(fate => fate == :charged) > needed + other_use + returns
    if not has_spare and change_one(edit inside, :charged, :paid_before) {
      credited += 1
    } else if not change_one(edit loose, :charged, :paid_before) {
      if not change_one(edit inside, :kept, :paid_before) { taken_apart += 1 }
    }
  }

  rejected = Rejected {
    after_cut: judged - by_cut,
    beyond_forecast: by_cut - forecast,
    too_early: forecast - in_time,
    inside_assemblies: claimed - judged + in_time - committed,
    paid_before: loose.count(fate => fate == :paid_before),
    still_needed: keep(edit loose, needed),
    other_use: keep(edit loose, other_use),
    returnable: keep(edit loose, returns),
    not_cut: keep(edit loose, if is_cut { 0 } else { claimed }),
  }

  payable = loose.count(fate => fate == :charged)
  line = Line {
    part: name,
    claimed,
    rejected,
    payable,
    price: terms.price,
    charge: cents(payable, terms),
    credited,
    credit: cents(credited, terms),
  }

  // A place that no listed unit took holds an unlisted one, which may be as new as its assembly.
  below = Inherited {
    inside: inside + loose,
    delivered,
    places: places + rejected_days(lots, days),
    paid_before: taken_apart,
    still_needed: needed - rejected.still_needed,
    other_use: other_use - rejected.other_use,
    is_cut,
  }

  (line, below)
}

// The lines are in order of their names.
pub fn modeled(world: Cancellation) -> Assessment {
  var inherited = Map<Text, Inherited>(), made = Map<Text, Made>(), lines = List<Line>()
  for terms in world.parts {
    (line, below) = judge(world, edit made, terms, inherited.get(terms.name) else Inherited {})
    if line.claimed > 0 or line.credited > 0 { lines.push(line) }
    for component in terms.components {
      edit heir = inherited.get_or_insert(component.part, Inherited {})
      for _ in 0..component.quantity {
        heir.inside.extend(below.inside)
        heir.places.extend(below.places)
        heir.delivered += below.delivered
        heir.paid_before += below.paid_before
        heir.still_needed += below.still_needed
        heir.other_use += below.other_use
        heir.is_cut = heir.is_cut or below.is_cut
      }
    }
  }

  Assessment {
    payment: max(lines.sum(line => line.charge - line.credit), 0),
    lines: lines.sorted_by(line => line.part[..]),
  }
}
