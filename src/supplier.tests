// Plays a supplier that orders each day just what it's short of, and then assesses what it's left
// with at the cut. The right answer is known from how the stock came about, and not from the rules.
import ./assessment { Line }
import ./cancellation { Cancellation, Lot }
import ./generated { any_cancellation }
import ./liability { assess }
import ./model { demand }
import ./samples { count, day, lot }

const cases = 1000

// Parts go by their position in the case, in which each assembly is listed before its components.
data Supplier {
  world: Cancellation,
  made: List<Int>,  // All that it has bought or started.
  delivered: List<Int>,
  lots: List<Lot> = [],

  // Each assembly of which it had more than the forecasts called for, with the day.
  ahead: List<(Text, Int)> = [],
}

fn Supplier.position(self, name: Str) -> Int {
  @world.parts.find_where(terms => terms.name == name) else panic("it isn't a part")
}

// Returns the position of each assembly that holds the part, with how many one holds.
fn Supplier.holders(self, at: Int) -> List<(Int, Int)> {
  var holders = List<(Int, Int)>()
  for assembly, terms in @world.parts {
    for each in terms.components {
      if each.part == @world.parts[at].name { holders.push((assembly, each.quantity)) }
    }
  }

  holders
}

fn Supplier.used(self, at: Int) -> Int {
  @delivered[at] + @holders(at).sum(((assembly, quantity)) => quantity * @made[assembly])
}

fn Supplier.loose(self, at: Int) -> Int { @made[at] - @used(at) }

// Returns how many units it's short of on `today`, for all that has to be ordered by `by`. Only
// loose units can meet a need, so nothing that has been built is taken apart.
fn Supplier.short_of(
  edit self,
  at: Int,
  known_on: Int,
  today: Int,
  by: Int,
  firm_days: Int,
) -> Int {
  terms = copy @world.parts[at]
  arrives = by + Int(terms.lead_days)
  var needed = demand(@world, terms.name, known_on, max(arrives, by + firm_days)) - @delivered[at]
  for (assembly, quantity) in @holders(at) {
    needed += quantity * max(@short_of(assembly, known_on, today, arrives, 0), 0)
  }

  short = (needed - @loose(at)).ceil_div(terms.pack_size) * terms.pack_size
  if short < 0 and not terms.components.is_empty() { @ahead.push((terms.name, today)) }
  short
}

// It starts no batch until it has ordered the components.
fn Supplier.order(edit self, at: Int, known_on: Int, today: Int) {
  terms = copy @world.parts[at]
  var quantity = @short_of(at, known_on, today, today, terms.firm_days)
  for each in terms.components {
    batches = @loose(@position(each.part)) / (each.quantity * terms.pack_size)
    quantity = min(quantity, batches * terms.pack_size)
  }

  if quantity <= 0 { return }
  @made[at] += quantity
  @lots.push(lot(terms.name, today, quantity))
}

// It buys in the morning, before any forecast of the day arrives. In the afternoon it builds, buys
// again and delivers what's due.
fn Supplier.work(edit self, today: Int) {
  for at in 0..@made.size {
    if @world.parts[at].components.is_empty() { @order(at, today - 1, today) }
  }

  for at in 0..@made.size { @order(at, today, today) }
  for at in 0..@made.size {
    due = demand(@world, @world.parts[at].name, today, today)
    @delivered[at] += min(due - @delivered[at], @loose(at))
  }
}

// It has used its oldest stock first, and claims the rest.
fn Supplier.claim_at_cut(self) -> Cancellation {
  var sent = Cancellation { ..@world, claimed: [], delivered: [] }
  for at, terms in @world.parts {
    sent.delivered.push(count(terms.name, @delivered[at]))
    var to_use = @used(at)
    for each in @lots.filter(each => each.part == terms.name) {
      gone = min(to_use, each.quantity)
      to_use -= gone
      if gone < each.quantity {
        sent.claimed.push(Lot { ..each, quantity: each.quantity - gone })
      }
    }
  }

  sent
}

// Whether the claim still has a lot to show each day on which it was ahead. Once those assemblies
// are used up, a case doesn't say when they were started. README.md has that as a limit.
fn Supplier.is_on_record(self) -> Bool {
  lots = @claim_at_cut().claimed
  @ahead.all(((name, today)) => lots.any(each => each.part == name and each.ordered <= day(today)))
}

fn each_history(check: fn(Int, Supplier)) {
  var were_ahead = 0
  for seed in 0..cases {
    world = any_cancellation(seed)
    nothing = List.filled(world.parts.size, 0)
    var supplier = Supplier { world, made: nothing, delivered: nothing }
    for today in 0..=Int(world.cut_on.day_number()) { supplier.work(today) }
    if not supplier.is_on_record() { continue }
    were_ahead += supplier.ahead.size.sign()
    check(seed, supplier)
  }

  // The histories would say little if few had assemblies that the forecasts had left behind.
  expect were_ahead >= cases / 4
}

// The units that had to be ordered, whatever became of them.
fn committed(line: Line) -> Int {
  rejected = line.rejected
  line.claimed
    - rejected.after_cut
    - rejected.beyond_forecast
    - rejected.too_early
    - rejected.inside_assemblies
}

test "a supplier is never told that it needn't have ordered what it was short of" {
  set_time_limit(120s)
  each_history((seed, supplier) => {
    for line in assess(supplier.claim_at_cut()).lines {
      expect (seed, committed(line)) == (seed, line.claimed)
    }
  })
}

test "and it gains nothing by buying more, on any day" {
  set_time_limit(120s)
  each_history((seed, supplier) => {
    var padded = supplier.claim_at_cut()
    for terms in padded.parts.filter(each => each.components.is_empty()) {
      for today in 0..=Int(padded.cut_on.day_number()) {
        padded.claimed.push(lot(terms.name, today, 50))
      }
    }

    for line in assess(padded).lines {
      expect (seed, committed(line)) == (seed, supplier.loose(supplier.position(line.part)))
    }
  })
}
