// Plays a supplier that orders each day just what it's short of, and then assesses what it's left
// with at the cut. The right answer is known from how the stock came about, and not from the rules.
import random
import ./assessment { Line }
import ./cancellation { Cancellation, Lot, Part }
import ./random_cases {
  any_small_case, any_forecast, kept_orders, with_any_closed_days, with_any_orders,
}
import ./liability { assess }
import ./model { demand }
import ./samples { built_in, count, day, lot, removal, removed_counts, units_of }

const cases = 1000

// Parts go by their position in the case, in which each assembly is listed before its components.
data Supplier {
  world: Cancellation,
  made: List<Int>,  // All that it has bought or started.
  delivered: List<Int>,
  lots: List<Lot> = [],

  // Each assembly of which it had more than the forecasts called for, with the day.
  ahead: List<(Text, Int)> = [],
}

fn Supplier.position(self, name: Str) -> Int {
  @world.parts.find_where(terms => terms.name == name) else panic("it isn't a part")
}

// Returns the position of each assembly that holds the part, with how many one holds.
fn Supplier.holders(self, at: Int) -> List<(Int, Int)> {
  var holders = List<(Int, Int)>()
  for assembly, terms in @world.parts {
    for each in terms.components {
      if each.part == @world.parts[at].name { holders.push((assembly, each.quantity)) }
    }
  }

  holders
}

fn Supplier.used(self, at: Int) -> Int {
  @delivered[at]
    + units_of(@world.parts[at].name, removed_counts(@world))
    + @holders(at).sum(((assembly, quantity)) => quantity * @made[assembly])
}

fn Supplier.loose(self, at: Int) -> Int { @made[at] - @used(at) }

// It can start an assembly on any day, but it can buy only when the vendors are open.
fn Supplier.can_order(self, terms: Part, today: Int) -> Bool {
  not terms.components.is_empty() or not @world.closed_days.has(day(today))
}

// Returns how many units it's short of on `today`, for all that has to be ordered by `by` or is
// within `firm_days` of today. Only loose units can meet a need, so nothing that has been built is
// taken apart.
fn Supplier.short_of(
  edit self,
  at: Int,
  known_on: Int,
  today: Int,
  by: Int,
  firm_days: Int,
) -> Int {
  terms = copy @world.parts[at]
  arrives = by + Int(terms.lead_days)
  var needed =
    demand(@world, terms.name, known_on, max(arrives, today + firm_days)) - @delivered[at]
  for (assembly, quantity) in @holders(at) {
    needed += quantity * max(@short_of(assembly, known_on, today, arrives, 0), 0)
  }

  short = (needed - @loose(at)).ceil_div(terms.pack_size) * terms.pack_size
  if short < 0 and not terms.components.is_empty() { @ahead.push((terms.name, today)) }
  short
}

// It orders all that can't wait for its next chance, and starts no batch until it has ordered the
// components.
fn Supplier.order(edit self, at: Int, known_on: Int, today: Int) {
  terms = copy @world.parts[at]
  if not @can_order(terms, today) { return }
  var next_chance = today + 1
  while not @can_order(terms, next_chance) { next_chance += 1 }

  var quantity = @short_of(at, known_on, today, next_chance - 1, terms.firm_days)
  for each in terms.components {
    batches = @loose(@position(each.part)) / (each.quantity * terms.pack_size)
    quantity = min(quantity, batches * terms.pack_size)
  }

  if quantity <= 0 { return }
  @made[at] += quantity
  @lots.push(lot(terms.name, today, quantity))
}

// It buys in the morning, before any forecast of the day arrives. In the afternoon it builds, buys
// again and delivers what's due. It never delivers against an order that's going to be canceled.
fn Supplier.work(edit self, today: Int) {
  for at in 0..@made.size {
    if @world.parts[at].components.is_empty() { @order(at, today - 1, today) }
  }

  for at in 0..@made.size { @order(at, today, today) }
  for at in 0..@made.size {
    terms = @world.parts[at]
    due = if terms.by_order {
      kept_orders(@world, terms.name, today)
    } else {
      demand(@world, terms.name, today, today)
    }

    @delivered[at] += min(due - @delivered[at], @loose(at))
  }
}

// It has used its oldest stock first, and claims the rest.
fn Supplier.claim_at_cut(self) -> Cancellation {
  var sent = Cancellation { ..@world, claimed: [], delivered: [] }
  for at, terms in @world.parts {
    sent.delivered.push(count(terms.name, @delivered[at]))
    var to_use = @used(at)
    for each in @lots.filter(each => each.part == terms.name) {
      gone = min(to_use, each.quantity)
      to_use -= gone
      if gone < each.quantity {
        sent.claimed.push(Lot { ..each, quantity: each.quantity - gone })
      }
    }
  }

  sent
}

// Whether the claim still has a lot to show each day on which it was ahead. Once those assemblies
// are used up, a case doesn't say when they were started. README.md has that as a limit.
fn Supplier.is_on_record(self) -> Bool {
  lots = @claim_at_cut().claimed
  @ahead.all(((name, today)) => lots.any(each => each.part == name and each.ordered <= day(today)))
}

fn Supplier.cut_day(self) -> Int { @world.cut_on.day_number() }

fn Supplier.new(take world: Cancellation) -> Supplier {
  nothing = List.filled(world.parts.size, 0)
  var supplier = Supplier { world, made: nothing, delivered: nothing }
  for today in 0..=supplier.cut_day() { supplier.work(today) }
  supplier
}

// Its claim, with more of each bought part than it had any reason to order, on every open day.
fn Supplier.padded_claim(self) -> Cancellation {
  var padded = @claim_at_cut()
  for terms in padded.parts.filter(each => each.components.is_empty()) {
    for today in 0..=@cut_day() {
      if @can_order(terms, today) { padded.claimed.push(lot(terms.name, today, 50)) }
    }
  }

  padded
}

// The stock that's paid for or returnable is collected.
fn Supplier.settle(edit self, seed: Int) {
  settled_on = @cut_day()
  for line in assess(@claim_at_cut()).lines {
    @world.removed.push(removal(line.part, line.payable + line.rejected.returnable, settled_on))
  }

  @forecast_again(seed)
}

// New forecasts follow, and another cut.
fn Supplier.forecast_again(edit self, seed: Int) {
  settled_on = @cut_day()
  var rng = random.new(u64(seed + settled_on))
  product = copy @world.parts[0].name
  @world.forecasts.push(any_forecast(edit rng, product, settled_on + 1 + rng.below(5), 4))
  @world.forecasts.push(any_forecast(edit rng, product, settled_on + 10, rng.below(2)))
  @world.cut_on = day(settled_on + 10)
}

fn any_world(seed: Int, has_orders: Bool, has_closed_days: Bool) -> Cancellation {
  var world = any_small_case(seed)
  if has_orders { world = with_any_orders(world, seed) }
  if has_closed_days { world = with_any_closed_days(world, seed) }
  world
}

fn each_history(check: fn(Int, Supplier)) {
  has_orders = each(false, true)
  has_closed_days = each(false, true)
  var were_ahead = 0
  for seed in 0..cases {
    supplier = Supplier(any_world(seed, has_orders, has_closed_days))
    if not supplier.is_on_record() { continue }
    were_ahead += supplier.ahead.size.sign()
    check(seed, supplier)
  }

  // The histories would say little if few had assemblies that the forecasts had left behind.
  expect were_ahead >= cases / 4
}

// The units that had to be ordered, whatever became of them.
fn committed(line: Line) -> Int {
  rejected = line.rejected
  line.claimed
    - rejected.after_cut
    - rejected.beyond_forecast
    - rejected.too_early
    - rejected.inside_assemblies
}

test "a supplier is never told that it needn't have ordered what it was short of" {
  set_time_limit(120s)
  each_history((seed, supplier) => {
    for line in assess(supplier.claim_at_cut()).lines {
      expect (seed, committed(line)) == (seed, line.claimed)
    }
  })
}

// Just what the supplier was short of has to be committed, however much more it claims.
fn expect_no_gain_or_loss(seed: Int, supplier: Supplier, padded: Cancellation) {
  for line in assess(padded).lines {
    expect (seed, committed(line)) == (seed, supplier.loose(supplier.position(line.part)))
  }
}

test "a supplier gains nothing by buying more, on any day" {
  set_time_limit(120s)
  each_history((seed, supplier) => expect_no_gain_or_loss(seed, supplier, supplier.padded_claim()))
}

// With no loose lots of the bought parts, each of their requirements has room to spare.
fn Supplier.claim_for_assemblies(self) -> Cancellation {
  var sent = @claim_at_cut()
  sent.claimed.retain(each => not sent.parts[@position(each.part)].components.is_empty())
  sent
}

test "a supplier gains nothing by listing the components of its assemblies, on any day" {
  set_time_limit(120s)
  each_history((seed, supplier) => {
    sent = supplier.claim_for_assemblies()
    var listed = copy sent
    for terms in sent.parts {
      for today in 0..=supplier.cut_day() { listed.claimed.push(built_in(terms.name, today, 50)) }
    }

    expect (seed, assess(listed).payment) == (seed, assess(sent).payment)
  })
}

test "a supplier gains nothing by rejected assemblies that are too old for its built-in lots" {
  set_time_limit(120s)
  each_history((seed, supplier) => {
    sent = supplier.claim_for_assemblies()
    var listed = copy sent

    // This product is late, and all that went straight into it is older than any demand.
    product = sent.parts[0]
    listed.claimed.push(lot(product.name, supplier.cut_day() + 1, 5))
    for terms in sent.parts {
      listed.claimed.push(lot(terms.name, -1, 50))
      if product.components.any(each => each.part == terms.name) {
        listed.claimed.push(built_in(terms.name, -1, 1_000_000))
        continue
      }

      for today in 0..=supplier.cut_day() { listed.claimed.push(built_in(terms.name, today, 50)) }
    }

    expect (seed, assess(listed).payment) == (seed, assess(sent).payment)
  })
}

fn Supplier.has_lost_stock(self) -> Bool { @world.removed.any(each => each.quantity > 0) }

test "when the settled stock has left, none that was rejected counts in its place" {
  set_time_limit(120s)
  has_orders = each(false, true)
  has_closed_days = each(false, true)
  var checked = 0
  for seed in 0..cases {
    var supplier = Supplier(any_world(seed, has_orders, has_closed_days))
    extra = supplier.padded_claim().claimed[supplier.claim_at_cut().claimed.size..]
    supplier.settle(seed)
    if not supplier.is_on_record() { continue }
    var second = supplier.claim_at_cut()
    second.claimed.extend(extra)
    expect_no_gain_or_loss(seed, supplier, second)
    if supplier.has_lost_stock() { checked += 1 }
  }

  expect checked >= cases / 4
}

test "a supplier neither gains nor loses by stock that left under either of two earlier cuts" {
  set_time_limit(120s)
  has_packs = each(false, true)
  has_orders = each(false, true)
  has_closed_days = each(false, true)
  var checked = 0
  for seed in 0..cases {
    var world = any_world(seed, has_orders, has_closed_days)
    if not has_packs {
      for edit terms in world.parts { terms.pack_size = 1 }
    }

    var supplier = Supplier(world)
    for _ in 0..2 {
      first_day = supplier.cut_day() + 1
      supplier.settle(seed)
      for today in first_day..=supplier.cut_day() { supplier.work(today) }
    }

    if not supplier.is_on_record() { continue }
    expect_no_gain_or_loss(seed, supplier, supplier.padded_claim())
    if supplier.has_lost_stock() { checked += 1 }
  }

  expect checked >= cases / 20
}

// The units of a part that were delivered, by themselves or inside assemblies at any depth.
fn Supplier.shipped(self, at: Int) -> Int {
  @delivered[at] + @holders(at).sum(((assembly, quantity)) => quantity * @shipped(assembly))
}

test "a supplier neither gains nor loses by paid stock that stayed and went into our deliveries" {
  set_time_limit(120s)
  has_orders = each(false, true)
  var checked = 0
  for seed in 0..cases {
    first = Supplier(any_world(seed, has_orders, false))
    var supplier = copy first
    supplier.forecast_again(seed)
    for today in first.cut_day() + 1..=supplier.cut_day() { supplier.work(today) }
    if not supplier.is_on_record() { continue }

    // The first answer is carried into the second case as README.md says.
    var second = Cancellation { ..supplier.padded_claim(), paid_before: [] }, paid_and_used = 0
    for line in assess(first.claim_at_cut()).lines {
      at = supplier.position(line.part)
      used = (supplier.shipped(at) - first.used(at)).clamp(0, line.payable)
      second.paid_before.push(count(line.part, line.payable - used))
      paid_and_used += used
    }

    expect_no_gain_or_loss(seed, supplier, second)
    checked += paid_and_used.sign()
  }

  expect checked >= cases / 20
}
