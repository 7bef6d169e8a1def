# Canceled forecast liability

When a manufacturer cuts its forecast, its supplier asks to be paid for everything already bought.
This library works out what had to be ordered by the day of the cut, subtracts what was paid for
before, will still be used or can be returned, and gives the justified payment and the rejected
quantities, part by part. A small command drives it.

## The command

`stet build` writes the command to tmp/main. Try it on [the example](examples/routers.json):

    $ tmp/main examples/routers.json
    Part      Claimed  Rejected  Payable   Price     Amount
    router        250       100      150   80.00  12,000.00
    case          750       400      350    4.25   1,487.50
    chip        2,200     1,450      750   12.50   9,375.00
    resistor    9,000     2,000    7,000  0.0015      10.50

    Part      Rejected  Reason
    router          50  ordered earlier than required
    router          50  needed for the remaining forecasts
    case           250  ordered after the cut
    case           150  already counted inside assemblies
    chip           600  ordered earlier than required
    chip           400  already counted inside assemblies
    chip           100  paid for in an earlier cancellation
    chip           150  needed for the remaining forecasts
    chip           200  the vendor will take them back
    resistor     2,000  other products will use them

    Justified payment: 22,873.00

[Another example](examples/lamps.json) has orders. `--json` prints the same answer as JSON, and `-`
reads standard input. It exits with 0 for any assessment, 1 for a mistake in the case, 2 for a wrong
command line or a file that can't be read, and 3 if output was lost.

## The library

Add this folder to your project with `stet add DIR acme/liability`, under any scope. `assess` takes
a `Cancellation` (src/cancellation.stet) and returns an `Assessment` (src/assessment.stet), or fails
with a `Problem` (src/problem.stet). It uses no files and no clock. Build the record in code, or
read it from JSON:

```stet
import json
import acme/liability { Cancellation, Money, assess }

pub fn payment_for(case_json: Str) -> Money {
  assess(json.decode_strict<Cancellation>(case_json)).payment
}
```

## What you supply

Quantities are whole, days are calendar days, and prices have up to six places. Fields marked ? may
be left out.

| Field | Holds |
|-|-|
| `cut_on` | The day of the cut. |
| `parts` | Every finished good, assembly and component: its `name`, the agreed `price` of a unit with all that's inside it, the `lead_days` to buy or build it, its firm window in `firm_days`?, its `pack_size`?, whether it goes `by_order`?, and its `components`? as a `part` and a `quantity`. |
| `forecasts` | Each has a `product`, the day it was `issued`, and its `demand` as a `due` day and a `quantity`. It replaces all of that product's demand from its day of issue on, and demand that was due earlier stands, unless the product goes by order. So it includes all that's due on or after that day, even if it's been delivered. Those issued on `cut_on` are the cut. Go back to those that stood on the day before the oldest claimed lot was ordered, or it can be rejected. If any part has a `pack_size`, go back to the product's start, or [sum up its older history](#a-case-with-packs). |
| `orders`? | Our orders for parts that go by order. Each has a `product`, the day it was `placed`, a `due` day, a `quantity`, and the day it was `canceled_on`?. One that's canceled on `cut_on` is enough of a cut, with no forecast on that day. |
| `delivered` | All that was delivered against those forecasts and orders. A case with packs counts every delivery since the product began. A case is refused if this lists more of a part than its whole demand after the cut, past and future. Units inside other products don't count there. |
| `claimed` | All the stock that the supplier holds or has on order, even if it's still needed or was paid for. Each lot has a `part`, a `quantity`, and the day it was `ordered` or its build began. Its `built_in`? is true if its units are inside claimed assemblies. |
| `paid_before`? | Stock that was paid for in earlier cancellations and is still with the supplier, even inside an assembly. After a payment, add each line's `payable` to it and take off its `credited`, down to zero. |
| `other_uses`? | What products outside these forecasts will use. |
| `returns`? | What vendors will take back. |
| `removed`? | Stock that was paid for, or found `returnable` or `other_use`, under an earlier cut, and has since been collected, scrapped, returned, used by other products or set aside for us. Never list units that were delivered, or went into anything in `delivered`. Each entry has a `part`, a `quantity` and the `cut_on` of that cut. Leave it out of `claimed`, `paid_before`, `other_uses` and `returns`. |
| `closed_days`? | The dates on which vendors take no orders, in any order, and repeated if you like. No day is closed unless it's listed, not even a Sunday. Cover the time from the oldest claimed lot to the first open day after the cut. |

`delivered`, `paid_before`, `other_uses` and `returns` are lists of a `part` and a `quantity`.

### A case with orders

Mark a part with `"by_order": true`, and our orders take the place of its forecast. List all the
orders that `delivered` counts against, and all others that stood when any claimed lot was ordered,
or since. To cancel some of an order, list those units separately. To move one, cancel it and place
another. A case is refused if more of the part was delivered than its orders that stand after the
cut.

Here 100 lamps were ordered for 31 March. 60 were delivered, and the other 40 are canceled with the
rest of the forecast. An order for 30 more still stands, so 60 bulbs are still needed, and the
payment is 330.00 for the other 220.

```json
{
  "cut_on": "2026-04-10",
  "parts": [
    {"name": "lamp", "price": 10, "lead_days": 5, "by_order": true,
     "components": [{"part": "bulb", "quantity": 2}]},
    {"name": "bulb", "price": 1.5, "lead_days": 20}
  ],
  "forecasts": [
    {"product": "lamp", "issued": "2026-03-01", "demand": [
      {"due": "2026-03-31", "quantity": 100},
      {"due": "2026-04-30", "quantity": 100}
    ]},
    {"product": "lamp", "issued": "2026-04-10", "demand": []}
  ],
  "orders": [
    {"product": "lamp", "placed": "2026-03-20", "due": "2026-03-31", "quantity": 60},
    {"product": "lamp", "placed": "2026-03-20", "due": "2026-03-31", "quantity": 40,
     "canceled_on": "2026-04-10"},
    {"product": "lamp", "placed": "2026-04-01", "due": "2026-04-30", "quantity": 30}
  ],
  "delivered": [{"part": "lamp", "quantity": 60}],
  "claimed": [
    {"part": "bulb", "ordered": "2026-03-06", "quantity": 80},
    {"part": "bulb", "ordered": "2026-04-05", "quantity": 200}
  ]
}
```

### A case with closed days

The second lot above was ordered on Sunday 5 April, when it fell due. If vendors are closed at
weekends, the supplier has to order it on Friday 3 April. That lot is too early, and the payment is
30.00, until the case lists those days:

    "closed_days": ["2026-04-04", "2026-04-05"]

With that, the payment is 330.00 again. A lot of Thursday 2 April would still be too early.

### A case with packs

Where a pack ends depends on all that was ever used of the part. So a case with packs or batches
counts every delivery since the product began. You may sum up each product's older history, which
never changes the answer:

1. Pick a day that's before both the cut and the oldest claimed lot. The forecast that stood on that
   day is the product's first real one, and its real history starts on the day that this was issued.
   If it had no forecast yet, that starts on the day that you picked.
2. Keep the forecasts that were issued from the start on, and the orders that were due or canceled
   from the start on.
3. Replace the rest with one forecast, issued and due before the first real one. It has all the
   demand that fell due before the start, even if some is still undelivered. If the product goes by
   order, use one order instead, placed and due before the start and the first real order. It has
   all the orders that were due before the start and were never canceled.
4. Add the older deliveries to `delivered`.

[Here](examples/packs.json) the forecast of 28 February stands for 400 lamps that we took in
January. They left 200 bulbs of a pack, which went into the 100 lamps of 31 March. So the next pack
had to be ordered on 5 April, and the payment is 1,500.00. A pack of 6 March would get 0.00. With
January left out, either would get 1,200.00, with no warning.

```json
{
  "cut_on": "2026-04-10",
  "parts": [
    {"name": "lamp", "price": 10, "lead_days": 5, "components": [{"part": "bulb", "quantity": 2}]},
    {"name": "bulb", "price": 1.5, "lead_days": 20, "pack_size": 1000}
  ],
  "forecasts": [
    {"product": "lamp", "issued": "2026-02-28", "demand": [{"due": "2026-02-28", "quantity": 400}]},
    {"product": "lamp", "issued": "2026-03-01", "demand": [
      {"due": "2026-03-31", "quantity": 100},
      {"due": "2026-04-30", "quantity": 250}
    ]},
    {"product": "lamp", "issued": "2026-04-10", "demand": []}
  ],
  "delivered": [{"part": "lamp", "quantity": 500}],
  "claimed": [{"part": "bulb", "ordered": "2026-04-05", "quantity": 1000}]
}
```

If lamps go by order, January is this order in place of that forecast, and the 100 lamps have an
order too:

    {"product": "lamp", "placed": "2026-02-28", "due": "2026-02-28", "quantity": 400}

### Carrying an answer into `removed`

Settled units that went into anything in `delivered`, or were delivered themselves, come off
`paid_before` and `claimed`, and are never listed in `removed`. The delivery already counts them. If
200 bulbs of a paid pack of 1,000 went into lamps that we took, the next case has 800 in `claimed`,
800 in `paid_before` and none in `removed`.

When a line's `payable` or `returnable` units leave the supplier in any other way, or its
`other_use` units have been used by other products, change the next case like this:

1. Add them to `removed`, with the `cut_on` of the case that settled them, and not the day on which
   they left. An assembly's entry covers all that's inside it, so don't add its components too.
2. Take the paid ones back off `paid_before`, with any components that it still lists and that left
   inside them. Take the returned ones off `returns`, and the used ones off `other_uses`.
3. Drop them from `claimed`, starting with the oldest units that had to be ordered, and drop the
   built-in lots that left inside them.

Keep the entries in every later case. If 200 of 400 bulbs were paid for under the cut of 28 March
and collected, the next case claims the other 200, and has:

    "removed": [{"part": "bulb", "quantity": 200, "cut_on": "2026-03-28"}]

If 800 bulbs of a pack of 1,000 were collected and other products used 200, list both. With only the
800, the rest of the pack is still required, and 200 bulbs of a later lot are paid for in its place.

## How a claim is assessed

**The demand for a part that goes by order,** as it stood at the end of a day. An order stands if it
was placed by that day and wasn't canceled by then. No forecast cancels one, not even the cut. Only
the latest forecast counts, and before its day of issue the demand is just the standing orders. So
forecast that we never ordered lapses when the next one is issued. From its day of issue on, the
demand due by each day is the larger of two running totals: the forecast's and the standing orders'.
With no forecast yet, the demand is the standing orders. This demand takes the place of the forecast
in all that follows, so a lapse or a canceled order can lower a product's total at the cut.

**What had to be ordered.** A product has to be started its lead time before it's due, and each
component has to be ordered its own lead time before that, down through the parts lists. A finished
good is also committed once it's within its firm window. Running totals are rounded up to whole
packs. Each lot is judged by the demand that stood at the end of the day that it was ordered, or of
the day before if that requires more, after the older lots and what deliveries have used.

A committed assembly keeps its components from the day that it was started, even if the forecasts
then drop it or put it off. If that leaves other demand short of a component, the units inside the
assembly are required on top of that demand.

**Closed days.** When the day after a lot's is closed, the lot is in time for all that has to be
ordered by the last day of that unbroken run of closed days. So a Friday's lot covers the weekend
too. The lot's own day may be open or closed, and it's still judged by that day's demand. This is
only for parts that have no components, wherever they're used, and for their built-in lots.
Assemblies are started on any day. Lead times count calendar days, a firm window opens no sooner,
and packs apply as usual.

**Built-in lots.** An assembly that wasn't committed is rejected whole, so its components count only
if the claim lists them as lots, with their own dates. There's room for them inside the claim's
unmarked assemblies, at any depth, but not inside any committed assembly, marked or not. At any
depth, a built-in unit can't be inside an assembly that was started before the day the unit was
ordered. As many of a part's built-in units as fit by those dates, the newest, are judged as loose
ones. Its other built-in units are rejected as `inside_assemblies`, ahead of any other reason.

A built-in assembly that's judged and rejected has room from its own day, and is taken to be in the
oldest assembly that it fits. One that the claim doesn't list can be as new as the assembly that
it's in.

**Removed stock.** A lot that was ordered on or before an entry's `cut_on` is judged as if those
units had been delivered, with all that's inside them. For a later lot they count both as demand
that's already due and as delivered, so the packs are counted afresh. They meet no remaining demand,
cover no other use or return, earn no credit and get no line.

**What's rejected.** A unit is rejected for the first of these that applies. The rest are payable.

| Reason | The unit |
|-|-|
| `after_cut` | was ordered after the day of the cut. |
| `beyond_forecast` | is more than the whole forecast of its day called for. |
| `too_early` | was forecast, but didn't yet have to be ordered. |
| `inside_assemblies` | is for a requirement that committed assemblies already fill, or is built in, as above. |
| `paid_before` | was paid for in an earlier cancellation. |
| `still_needed` | is for undelivered demand that remains, for any product in the forecasts. |
| `other_use` | will be used elsewhere. |
| `returnable` | will go back to its vendor. |
| `not_cut` | is left over, but goes into no product whose total the cut lowered. |

If there are too few committed assemblies to cover remaining demand, another use or an earlier
payment, the rest comes off their components. Units that were paid for before and are now inside
payable assemblies are credited at their own price.

[NOTES.md](NOTES.md) has the finer rules.

## Limits

- The library can't tell whether the claimed stock exists, or whether its dates are true. A supplier
  that used its newer stock first has the older stock rejected.
- Dates are taken as given when stock is removed too, so the claim has to drop the lots that were
  settled, and not those that were rejected. If it drops a rejected lot and keeps the settled one,
  that one can be paid for again.
- A case that lists the same units in both `delivered` and `removed` can't be detected. They count
  twice, and the payment can be too high or too low.
- A case has no dates for assemblies that were removed, or used up in deliveries or in other
  assemblies. They count as started only along with a committed lot of the same part. If they were
  built ahead of the forecasts and all are gone, components that had to be ordered for another
  product meanwhile can be rejected.
- A forecast that leaves out delivered units is caught only if the deliveries then exceed the whole
  demand. The mistake goes unseen if enough demand remains, and the payment can be too high or too
  low.
- Units that were scrapped or went to other products also move where a pack ends, and the payment is
  off if the case doesn't show them. It can show them as a product with its own demand and
  deliveries, or in `removed` if an earlier cut settled them.
- The rest of a pack that was partly removed is required from then on. Keep the forecasts, orders
  and deliveries that used it in later cases, and list in `removed` what other products used of it.
  Otherwise a later lot is committed in its place, however early it was. That also happens if the
  supplier never bought it.
- A case has one list of closed days, which goes for every vendor.
- Where the dates leave it open which assembly a built-in unit is in, the newest units are still
  judged. So one that's really in a payable assembly can be paid for again, in the place of an older
  one that's in a rejected assembly.
- An unmarked lot is taken to be loose. If its units are really inside a claimed assembly, they're
  paid for twice when the supplier bought so few that the requirement has room for both.
- A forecast must leave out our overdue orders. If it carries one forward to a later day, both
  count, and the components for those units can be paid for twice.
- Collecting paid stock late can revive a rejected lot. If the supplier buys more while it still
  holds ours, the next cut rejects that many. Once we've collected ours, a later cut of the product
  pays for the new lot, even if it cuts just one unit.
- Canceling an order lowers nothing while the latest forecast still covers its units, so their stock
  is `still_needed`. To cancel that demand, issue a lower forecast on the same day.
- A case has one parts list, lead time, pack size and price for each part, for its whole history. If
  those terms changed, stock that was rightly ordered under the old ones can be rejected.
- A lot that's ordered on the day of the cut may follow the demand from before the cut, and covers
  all the closed days that follow, even those after the cut. So if a shutdown begins the next day, a
  supplier that already knows of the cut can order for the whole shutdown and be paid.
- Depth costs time. A chain of 5,000 assemblies, with a lot at each level and two years of demand,
  takes about four seconds.

## What's proved, and what's only tested

**Proved** of every case: `assess` comes to an end, with no limit on the case's size or depth.

The other proofs go by the case as it was given. They show that the code follows the rules above,
and not that those rules are fair to every real history. In particular, packs are counted from the
first demand in the case, so it has to go back to the start. Limits has the known gaps.

Below, *committed* stock is what had to be ordered: the claimed units, less those that are
`after_cut`, `beyond_forecast`, `too_early` or `inside_assemblies`. "Inside" means at any depth.

**Proved** of every assessment that `assess` returns:

- Each claimed part has one line, with all of its claimed units and its agreed price. The payable
  and rejected units add up to the claimed ones.
- No part has more in `delivered` than its own demand after the cut, past and future.
- No lot is paid for if it was ordered after the cut, or beyond what was required on its day. A lot
  may follow the demand of its own day or of the day before, whichever requires more. A payable
  assembly is paid for whole, whenever its components were bought.
- Loose units are paid for only if they were required on top of those that were delivered, are
  inside committed assemblies, or have been removed since.
- Of the `built_in` units that were ordered from any day on, no more are judged as loose ones than
  go into the unmarked assemblies that were started from that day on. The room that committed
  assemblies and older built-in ones take of that is counted by a formula, which the code is proved
  to follow. None of this shows which assembly a unit is really in, so one can still be paid for
  twice, as Limits says.
- A part's payable units, with those inside committed assemblies, are never more than the claim's
  unmarked lots come to. So marking lots as `built_in` adds nothing to that total.
- Stock that's listed in `paid_before` is never charged again, loose or inside an assembly.
- Loose units are paid for only if enough committed stock is left for the returns, the other uses
  and the remaining demand. That demand is the total after the cut less all that was delivered, in
  exact units. So components for the rest of an assembly's batch are paid for, though they'll be
  used.
- The units that are payable, credited, and rejected for each reason are exactly those that "How a
  claim is assessed" gives. Nothing else is held back.
- Each charge and credit is the line's units at that price, to the nearest cent. The payment is the
  charges less the credits, or zero if that would be negative.

The claims are at the top of `assess`, in src/liability.stet, and the public `assess` is proved to
give the same answer or problem for every case. src/rules.stet spells the claims out, in terms that
src/terms.stet defines, and the lemmas are in src/proofs/. The bound on built-in units follows from
those rules, in src/laws.stet.

**Proved** of what's required of a lot, in src/laws.stet:

- For a part that goes by order, the demand covers all of our standing orders. An order is added on
  top of a forecast only if it was overdue when that forecast was issued. So no unit counts twice,
  as long as your forecasts leave out overdue orders.
- Orders that are placed or canceled after a lot's day don't change what's required of it, as long
  as the same assemblies count as started.
- If no part has packs, stock that was removed under a cut before a lot's day doesn't change what's
  required of it, again as long as the same assemblies count as started.
- A lot is never in time for what could have been ordered on a later open day. If its part has no
  components, it's in time for all that had to be ordered on the closed days that directly follow
  it. A firm window opens no sooner for them.
- With no closed days, or for an assembly, a lot is in time for just what had to be ordered by its
  own day.

It's also proved that the reasons which are picked for a line's printed table add up to its rejected
units.

**Only tested:**

- Which cases are accepted and which are refused, and for what reason. The proofs don't say that any
  call succeeds, or how long it takes.
- That a supplier which orders just what it's short of has all of its stock counted as committed,
  and gains nothing by buying more on any open day, even in later claims once its settled stock has
  left or gone into our deliveries. In those tests the case has every forecast from the start, and
  nothing is delivered early. Even then, Limits has two exceptions: used-up assemblies, and the rest
  of a removed pack.
- That ordering just what was forecast changes no answer, and that later orders and cancellations
  don't change which of the earlier lots' units are committed.
- That the formula for room comes to the same as giving each built-in unit a place in a rejected
  assembly that wasn't started before it was ordered, and that a supplier gains nothing by rejected
  assemblies that are too old to hold its built-in lots.
- That summing up older history changes no answer.
- The order of the lines, and leaving out a part that's neither claimed nor credited.
- Reading JSON, printing the tables and JSON, the wording of the reasons, and the exit codes.
- That a claim sent again after payment is worth nothing, that the order of the input doesn't
  matter, and that a further offset doesn't raise the payment if no assembly is priced below its
  components.

Besides worked cases, the tests compare 14,000 random ones with a separate model that follows each
unit. 4,000 have lead times of up to 400 days, and lots ordered within a few days of their time.
6,000 have removed stock, and 4,000 of those have built-in lots too. In 3,000 about half of the
parts go by order, and 4,000 have closed days. 10,000 are run again with their quantities
multiplied, by up to five billion. A case with 21,200 parts, a year of weekly forecasts and 200,000
lots takes under a second and 115 MB, with or without closed weekends. It takes about two seconds if
assemblies were started or orders were placed on each day of that year, and five or six if stock was
removed under each day too. With all of those, packs, and orders due on each day, it takes about
ten. A case with 11,200 parts, three years of weekly forecasts and daily orders, and three lots of
each part takes about two seconds and 240 MB.

**Checked as it runs:** sums and products, so a case is refused if a number that it needs doesn't
fit in 64 bits. The units inside rejected assemblies may be any number: their count stops at 2^126,
which no claim can fill. Three more checks could fail only by a bug: that each assembly was sorted
ahead of its components, that each day's plan covers all that its lots depend on, and that no room
is negative.
