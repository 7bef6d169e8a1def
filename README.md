# Canceled forecast liability

When a manufacturer cuts its forecast, its supplier asks to be paid for everything already bought.
This library checks that claim for the manufacturer, who is "we" below. It works out what had to be
ordered by the day of the cut, and subtracts what was paid for before, will still be used or can be
returned. It gives the justified payment and the rejected quantities, part by part. A small command
drives it.

## An example

On 1 March we forecast 100 lamps for 31 March, and on 28 March we cut that to nothing. A lamp takes
5 days to build and holds 2 bulbs, which take 20 days to arrive. The supplier claims for 200 bulbs,
and the vendor will take 30 back. This is that case, in examples/bulbs.json:

```json
{
  "cut_on": "2026-03-28",
  "parts": [
    {"name": "lamp", "price": 10, "lead_days": 5, "components": [{"part": "bulb", "quantity": 2}]},
    {"name": "bulb", "price": 1.5, "lead_days": 20}
  ],
  "forecasts": [
    {"product": "lamp", "issued": "2026-03-01", "demand": [{"due": "2026-03-31", "quantity": 100}]},
    {"product": "lamp", "issued": "2026-03-28", "demand": []}
  ],
  "delivered": [],
  "claimed": [
    {"part": "bulb", "ordered": "2026-03-02", "quantity": 50},
    {"part": "bulb", "ordered": "2026-03-06", "quantity": 150}
  ],
  "returns": [{"part": "bulb", "quantity": 30}]
}
```

Run `stet build` in this folder, which writes the command to tmp/main. Then give it the case:

```console
$ tmp/main examples/bulbs.json
Part  Claimed  Rejected  Payable  Price  Amount
bulb      200        80      120   1.50  180.00

Part  Rejected  Reason
bulb        50  ordered earlier than required
bulb        30  the vendor will take them back

Justified payment: 180.00
```

The bulbs didn't have to be ordered until 6 March, so the 50 of 2 March were too early. Of the other
150, the vendor takes 30, and we pay for 120.

## The command

The command reads a case from a JSON file, or from standard input if the file is `-`. With `--json`
it prints the same answer as JSON. It exits with 0 for any assessment, 1 for a mistake in the case,
2 for a wrong command line or a file that can't be read, and 3 if output was lost.

There's also [a larger case](examples/routers.json), with [its answer](examples/routers.txt).

## The library

Add this folder to your project with `stet add DIR acme/liability`, under any scope. `assess` takes
a `Cancellation` (src/cancellation.stet) and returns an `Assessment` (src/assessment.stet), or fails
with a `Problem` (src/problem.stet). It uses no files and no clock. Build the record in code, or
read it from JSON:

```stet
import json
import acme/liability { Cancellation, Money, assess }

pub fn payment_for(case_json: Str) -> Money {
  assess(json.decode_strict<Cancellation>(case_json)).payment
}
```

## What you supply

To assess a claim, write a case with the fields below. Quantities are whole, days are calendar days,
and prices have up to six places. Fields marked ? may be left out.

| Field | Holds |
|-|-|
| `cut_on` | The day of the cut. |
| `parts` | Every finished good, assembly and component: its `name`, the agreed `price` of a unit with all that's inside it, the `lead_days` to buy or build it, its firm window in `firm_days`?, its `pack_size`?, whether it goes `by_order`?, and its `components`? as a `part` and a `quantity`. |
| `forecasts` | Each has a `product`, the day it was `issued`, and its `demand` as a `due` day and a `quantity`. It replaces all of that product's demand from its day of issue on, and demand that was due earlier stands, unless the product goes by order. So it includes all that's due on or after that day, even if it's been delivered. Those issued on `cut_on` are the cut. Go back to those that stood on the day before the oldest claimed lot was ordered, or it can be rejected. If any part has a `pack_size`, go back to the product's start, or [sum up its older history](#a-case-with-packs). |
| `orders`? | Our orders for parts that go by order. Each has a `product`, the day it was `placed`, a `due` day, a `quantity`, and the day it was `canceled_on`?. One that's canceled on `cut_on` counts as a cut, with no forecast on that day, but it lowers nothing that a forecast still covers. |
| `delivered` | All that was delivered against those forecasts and orders. A case with packs counts every delivery since the product began. A case is refused if this lists more of a part than its whole demand after the cut, past and future. Units inside other products don't count there. |
| `claimed` | All the stock that the supplier holds or has on order, even if it's still needed or was paid for. Each lot has a `part`, a `quantity`, and the day it was `ordered` or its build began. Its `built_in`? is true if its units are inside claimed assemblies. |
| `paid_before`? | Stock that was paid for in earlier cancellations and is still with the supplier, even inside an assembly. After a payment, add each line's `payable` to it and take off its `credited`, down to zero. |
| `other_uses`? | What products outside these forecasts will use. |
| `returns`? | What vendors will take back. |
| `removed`? | Stock that was paid for, or found `returnable` or `other_use`, under an earlier cut, and has since been collected, scrapped, returned, used by other products or set aside for us. Never list units that were delivered, or went into anything in `delivered`. Each entry has a `part`, a `quantity` and the `cut_on` of that cut. Leave it out of `claimed`, `paid_before`, `other_uses` and `returns`. |
| `closed_days`? | The dates on which vendors take no orders, in any order, and repeated if you like. No day is closed unless it's listed, not even a Sunday. Cover the time from the oldest claimed lot to the first open day after the cut. |

`delivered`, `paid_before`, `other_uses` and `returns` are lists of a `part` and a `quantity`.

## How a claim is assessed

Each claimed lot is compared with what had to be ordered on its day. The units that had to be
ordered are called *committed*. We pay for those, less the ones that were paid for before, will
still be used or will be returned.

**What had to be ordered.** A product has to be started its lead time before it's due, and each
component has to be ordered its own lead time before that, down through the parts lists. A finished
good is also committed once it's within its firm window. Running totals are rounded up to whole
packs. Each lot is judged by the demand that stood at the end of the day that it was ordered, or of
the day before if that requires more, after the older lots and what deliveries have used.

A committed assembly keeps its components from the day that it was started, even if the forecasts
then drop it or put it off. If that leaves other demand short of a component, the units inside the
assembly are required on top of that demand.

**Parts that go by order.** An order stands at the end of a day if it was placed by that day and
wasn't canceled by then. No forecast cancels one, not even the cut. Only the latest forecast counts,
and before its day of issue the demand is just the standing orders. So forecast that we never
ordered lapses when the next one is issued. From its day of issue on, the demand due by each day is
the larger of two running totals: the forecast's and the standing orders'. With no forecast yet, the
demand is the standing orders. This demand takes the place of the forecast in all the other rules,
so a lapse or a canceled order can lower a product's total at the cut.

**Closed days.** When the day after a lot's is closed, the lot is in time for all that has to be
ordered by the last day of that unbroken run of closed days. So a Friday's lot covers the weekend
too. The lot's own day may be open or closed, and it's still judged by that day's demand. This is
only for parts that have no components, wherever they're used, and for their built-in lots.
Assemblies are started on any day. Lead times count calendar days, a firm window opens no sooner,
and packs apply as usual.

**Built-in lots.** An assembly that wasn't committed is rejected whole, so its components count only
if the claim lists them as lots, with their own dates. There's room for them inside the claim's
unmarked assemblies, at any depth, but not inside any committed assembly, marked or not. At any
depth, a built-in unit can't be inside an assembly that was started before the day the unit was
ordered. As many of a part's built-in units as fit by those dates, the newest, are judged as loose
ones. Its other built-in units are rejected as `inside_assemblies`, ahead of any other reason.

A built-in assembly that's judged and rejected has room from its own day, and is taken to be in the
oldest assembly that it fits. One that the claim doesn't list can be as new as the assembly that
it's in.

**Removed stock.** A lot that was ordered on or before an entry's `cut_on` is judged as if those
units had been delivered, with all that's inside them. For a later lot they count both as demand
that's already due and as delivered, so the packs are counted afresh. They meet no remaining demand,
cover no other use or return, earn no credit and get no line.

**What's rejected.** A unit is rejected for the first of these that applies. One that passes the
first four is committed, and one that passes them all is payable.

| Reason | The unit |
|-|-|
| `after_cut` | was ordered after the day of the cut. |
| `beyond_forecast` | is more than the whole forecast of its day called for. |
| `too_early` | was forecast, but didn't yet have to be ordered. |
| `inside_assemblies` | is for a requirement that committed assemblies already fill, or is built in, as above. |
| `paid_before` | was paid for in an earlier cancellation. |
| `still_needed` | is for undelivered demand that remains, for any product in the forecasts. |
| `other_use` | will be used elsewhere. |
| `returnable` | will go back to its vendor. |
| `not_cut` | is left over, but goes into no product whose total the cut lowered. |

If there are too few committed assemblies to cover remaining demand, another use or an earlier
payment, the rest comes off their components. Units that were paid for before and are now inside
payable assemblies are credited at their own price.

[NOTES.md](NOTES.md) has the finer rules.

## Cases that need more care

### A case with orders

Mark a part with `"by_order": true`, and our orders take the place of its forecast. List all the
orders that `delivered` counts against, and all others that stood when any claimed lot was ordered,
or since. To cancel some of an order, list those units separately. To move one, cancel it and place
another. A case is refused if more of the part was delivered than its orders that stand after the
cut.

In [this case](examples/lamps.json), 100 lamps were ordered for 31 March. 60 were delivered, and the
other 40 are canceled with the rest of the forecast. An order for 30 more still stands, so 60 bulbs
are still needed, and the payment is 330.00 for the other 220.

```json
{
  "cut_on": "2026-04-10",
  "parts": [
    {"name": "lamp", "price": 10, "lead_days": 5, "by_order": true,
     "components": [{"part": "bulb", "quantity": 2}]},
    {"name": "bulb", "price": 1.5, "lead_days": 20}
  ],
  "forecasts": [
    {"product": "lamp", "issued": "2026-03-01", "demand": [
      {"due": "2026-03-31", "quantity": 100},
      {"due": "2026-04-30", "quantity": 100}
    ]},
    {"product": "lamp", "issued": "2026-04-10", "demand": []}
  ],
  "orders": [
    {"product": "lamp", "placed": "2026-03-20", "due": "2026-03-31", "quantity": 60},
    {"product": "lamp", "placed": "2026-03-20", "due": "2026-03-31", "quantity": 40,
     "canceled_on": "2026-04-10"},
    {"product": "lamp", "placed": "2026-04-01", "due": "2026-04-30", "quantity": 30}
  ],
  "delivered": [{"part": "lamp", "quantity": 60}],
  "claimed": [
    {"part": "bulb", "ordered": "2026-03-06", "quantity": 80},
    {"part": "bulb", "ordered": "2026-04-05", "quantity": 200}
  ]
}
```

### A case with closed days

The second lot above was ordered on Sunday 5 April, when it fell due. If vendors are closed at
weekends, the supplier has to order it on Friday 3 April. That lot is too early, and the payment is
30.00, until the case lists those days:

    "closed_days": ["2026-04-04", "2026-04-05"]

With that, the payment is 330.00 again. A lot of Thursday 2 April would still be too early.

### A case with packs

Where a pack ends depends on all that was ever used of the part. So a case with packs or batches
counts every delivery since the product began. You may sum up each product's older history, which
never changes the answer:

1. Pick a day that's before both the cut and the oldest claimed lot. The forecast that stood on that
   day is the product's first real one, and its real history starts on the day that this was issued.
   If it had no forecast yet, that starts on the day that you picked.
2. Keep the forecasts that were issued from the start on, and the orders that were due or canceled
   from the start on.
3. Replace the rest with one forecast, issued and due before the first real one. It has all the
   demand that fell due before the start, even if some is still undelivered. If the product goes by
   order, use one order instead, placed and due before the start and the first real order. It has
   all the orders that were due before the start and were never canceled.
4. Add the older deliveries to `delivered`.

[Here](examples/packs.json) the forecast of 28 February stands for 400 lamps that we took in
January. They left 200 bulbs of a pack, which went into the 100 lamps of 31 March. So the next pack
had to be ordered on 5 April, and the payment is 1,500.00. A pack of 6 March would get 0.00. With
January left out, either would get 1,200.00, with no warning.

```json
{
  "cut_on": "2026-04-10",
  "parts": [
    {"name": "lamp", "price": 10, "lead_days": 5, "components": [{"part": "bulb", "quantity": 2}]},
    {"name": "bulb", "price": 1.5, "lead_days": 20, "pack_size": 1000}
  ],
  "forecasts": [
    {"product": "lamp", "issued": "2026-02-28", "demand": [{"due": "2026-02-28", "quantity": 400}]},
    {"product": "lamp", "issued": "2026-03-01", "demand": [
      {"due": "2026-03-31", "quantity": 100},
      {"due": "2026-04-30", "quantity": 250}
    ]},
    {"product": "lamp", "issued": "2026-04-10", "demand": []}
  ],
  "delivered": [{"part": "lamp", "quantity": 500}],
  "claimed": [{"part": "bulb", "ordered": "2026-04-05", "quantity": 1000}]
}
```

If lamps go by order, January is this order in place of that forecast, and the 100 lamps have an
order too:

    {"product": "lamp", "placed": "2026-02-28", "due": "2026-02-28", "quantity": 400}

### Carrying an answer into `removed`

Settled units that went into anything in `delivered`, or were delivered themselves, come off
`paid_before` and `claimed`, and are never listed in `removed`. The delivery already counts them. If
200 bulbs of a paid pack of 1,000 went into lamps that we took, the next case has 800 in `claimed`,
800 in `paid_before` and none in `removed`.

When a line's `payable` or `returnable` units leave the supplier in any other way, or its
`other_use` units have been used by other products, change the next case like this:

1. Add them to `removed`, with the `cut_on` of the case that settled them, and not the day on which
   they left. An assembly's entry covers all that's inside it, so don't add its components too.
2. Take the paid ones back off `paid_before`, with any components that it still lists and that left
   inside them. Take the returned ones off `returns`, and the used ones off `other_uses`.
3. Drop them from `claimed`, starting with the oldest units that had to be ordered, and drop the
   built-in lots that left inside them.

Keep the entries in every later case. If 200 of 400 bulbs were paid for under the cut of 28 March
and collected, the next case claims the other 200, and has:

    "removed": [{"part": "bulb", "quantity": 200, "cut_on": "2026-03-28"}]

If 800 bulbs of a pack of 1,000 were collected and other products used 200, list both. With only the
800, the rest of the pack is still required, and 200 bulbs of a later lot are paid for in its place.

## Limits

- The library can't tell whether the claimed stock exists, or whether its dates are true. A supplier
  that used its newer stock first has the older stock rejected.
- Dates are taken as given when stock is removed too, so the claim has to drop the lots that were
  settled, and not those that were rejected. If it drops a rejected lot and keeps the settled one,
  that one can be paid for again.
- A case that lists the same units in both `delivered` and `removed` can't be detected. They count
  twice, and the payment can be too high or too low.
- A case has no dates for assemblies that were removed, or used up in deliveries or in other
  assemblies. They count as started only along with a committed lot of the same part. If they were
  built ahead of the forecasts and all are gone, components that had to be ordered for another
  product meanwhile can be rejected.
- A forecast that leaves out delivered units is caught only if the deliveries then exceed the whole
  demand. The mistake goes unseen if enough demand remains, and the payment can be too high or too
  low.
- Units that were scrapped or went to other products also move where a pack ends, and the payment is
  off if the case doesn't show them. It can show them as a product with its own demand and
  deliveries, or in `removed` if an earlier cut settled them.
- The rest of a pack that was partly removed is required from then on. Keep the forecasts, orders
  and deliveries that used it in later cases, and list in `removed` what other products used of it.
  Otherwise a later lot is committed in its place, however early it was. That also happens if the
  supplier never bought it.
- A case has one list of closed days, which goes for every vendor.
- Where the dates leave it open which assembly a built-in unit is in, the newest units are still
  judged. So one that's really in a payable assembly can be paid for again, in the place of an older
  one that's in a rejected assembly.
- An unmarked lot is taken to be loose. If its units are really inside a claimed assembly, they're
  paid for twice when the supplier bought so few that the requirement has room for both.
- A forecast must leave out our overdue orders. If it carries one forward to a later day, both
  count, and the components for those units can be paid for twice.
- Collecting paid stock late can revive a rejected lot. If the supplier buys more while it still
  holds ours, the next cut rejects that many. Once we've collected ours, a later cut of the product
  pays for the new lot, even if it cuts just one unit.
- Canceling an order lowers nothing while the latest forecast still covers its units, so their stock
  is `still_needed`. To cancel that demand, issue a lower forecast on the same day.
- A case has one parts list, lead time, pack size and price for each part, for its whole history. If
  those terms changed, stock that was rightly ordered under the old ones can be rejected.
- A lot that's ordered on the day of the cut may follow the demand from before the cut, and covers
  all the closed days that follow, even those after the cut. So if a shutdown begins the next day, a
  supplier that already knows of the cut can order for the whole shutdown and be paid.
- A case is refused as too large if a number that it needs doesn't fit in 64 bits.
- A case with 21,200 parts, a year of weekly forecasts and 200,000 lots takes about a second.
  Orders, started assemblies and removed stock on every day of that year take it to several seconds.
- Depth costs time. A chain of 5,000 assemblies, with a lot at each level and two years of demand,
  takes about four seconds.

## What's proved, and what's only tested

A proof covers every case, and a test covers only those that were tried. The proofs show that the
program follows its rules for the case as you gave it. They can't show that the case is true, or
that the rules are fair to every history, so read Limits too.

**It's proved** that `assess` always comes to an end, and that whenever it gives an answer:

- Every claimed unit is either payable or rejected for one reason, in just the numbers that "How a
  claim is assessed" gives.
- No lot is paid for if it was ordered after the cut, or beyond what was required on its day. A
  payable assembly is paid for whole, whenever its components were bought.
- Stock that's listed in `paid_before` isn't charged again, loose or inside an assembly.
- Loose units are paid for only if enough stock is left for the remaining demand, the other uses and
  the returns. That demand is counted in exact units, and not in whole batches.
- No more of a part is paid for, by itself and inside assemblies, than the claim's unmarked lots
  hold. That's about totals, so one unit can still be paid for twice, as Limits says.
- Demand counts once, even if it's both forecast and ordered, as long as your forecasts leave out
  overdue orders.
- Closed days never put a lot in time for what could have waited for a later open day.
- No part has more in `delivered` than its whole demand after the cut.
- Each charge and credit is its units at the agreed price, to the nearest cent. The payment is the
  charges less the credits, or zero if that would be negative.

**These are only tested,** on worked cases and on thousands of random ones:

- The right cases are accepted, and the others are refused for the right reason.
- A supplier that orders just what it's short of has all of its stock counted as committed, and
  gains nothing by buying more. That's tested with the whole history and no early deliveries, and
  Limits has two exceptions: used-up assemblies, and the rest of a removed pack.
- The count of built-in units that fit in rejected assemblies is the same as placing them one by
  one.
- Later orders and cancellations don't change which of the earlier units are committed.
- Summing up older history, or listing a case in another order, changes no answer.
- A claim that's sent again after it was paid is worth nothing.
- The command reads the case, prints the answer and exits as described, and the lines are in order.

Sums and products are checked as the program runs, and so are a few of its own steps, where a bug
would stop it. Its speed is only measured.

For programmers, the exact claims are at the top of `assess` in src/liability.stet, and in
src/rules.stet and src/laws.stet.
