# Canceled forecast liability

When a manufacturer cuts its forecast, its supplier asks to be paid for everything already bought.
This library works out what had to be ordered by the day of the cut, subtracts what was paid for
before, will still be used or can be returned, and gives the justified payment and the rejected
quantities, part by part. A small command drives it.

## The command

`stet build` writes the command to tmp/main. Try it on [the example](examples/routers.json):

    $ tmp/main examples/routers.json
    Part      Claimed  Rejected  Payable   Price     Amount
    router        250       100      150   80.00  12,000.00
    case          750       400      350    4.25   1,487.50
    chip        2,200     1,450      750   12.50   9,375.00
    resistor    9,000     2,000    7,000  0.0015      10.50

    Part      Rejected  Reason
    router          50  ordered earlier than required
    router          50  needed for the remaining forecasts
    case           250  ordered after the cut
    case           150  already counted inside assemblies
    chip           600  ordered earlier than required
    chip           400  already counted inside assemblies
    chip           100  paid for in an earlier cancellation
    chip           150  needed for the remaining forecasts
    chip           200  the vendor will take them back
    resistor     2,000  other products will use them

    Justified payment: 22,873.00

`--json` prints the same answer as JSON, and `-` reads standard input. It exits with 0 for any
assessment, 1 for a mistake in the case, 2 for a wrong command line or a file that can't be read,
and 3 if output was lost.

## The library

`assess`, in src/liability.stet, takes a `Cancellation` (src/cancellation.stet) and returns an
`Assessment` (src/assessment.stet), or fails with a `Problem` (src/problem.stet). It uses no files
and no clock. Build the record in code, or read it from JSON, as this module in src/ would:

```stet
import json
import ./assessment { Money }
import ./cancellation { Cancellation }
import ./liability { assess }

pub fn payment_for(case_json: Str) -> Money {
  assess(json.decode_strict<Cancellation>(case_json)).payment
}
```

## What you supply

Quantities are whole, days are calendar days, and prices have up to six places. Fields marked ? may
be left out.

| Field | Holds |
|-|-|
| `cut_on` | The day of the cut. |
| `parts` | Every finished good, assembly and component: its `name`, the agreed `price` of a unit with all that's inside it, the `lead_days` to buy or build it, its firm window in `firm_days`?, its `pack_size`?, and its `components`? as a `part` and a `quantity`. |
| `forecasts` | Each has a `product`, the day it was `issued`, and its `demand` as a `due` day and a `quantity`. It replaces all of that product's demand from its day of issue on, and demand that was due earlier stands. Those issued on `cut_on` are the cut. Go back as far as the oldest lot in the claim. |
| `delivered` | All that was delivered against those forecasts. |
| `claimed` | All the loose stock that the supplier holds or has on order, even if it's still needed or was paid for. Each lot has a `part`, a `quantity`, and the day it was `ordered` or its build began. |
| `paid_before`? | Stock that was paid for in earlier cancellations and is still with the supplier, even inside an assembly. After a payment, add each line's `payable` to it and take off its `credited`. |
| `other_uses`? | What products outside these forecasts will use. |
| `returns`? | What vendors will take back. |

`delivered` and the last three are lists of a `part` and a `quantity`.

## How a claim is assessed

**What had to be ordered.** A product has to be started its lead time before it's due, and each
component has to be ordered its own lead time before that, down through the parts lists. A finished
good is also committed once it's within its firm window. Running totals are rounded up to whole
packs. Each lot is judged by the forecasts that stood on the day that it was ordered, after the
older lots and what deliveries have used.

**What's rejected.** A unit is rejected for the first of these that applies. The rest are payable.

| Reason | The unit |
|-|-|
| `after_cut` | was ordered after the day of the cut. |
| `beyond_forecast` | is more than the whole forecast of its day called for. |
| `too_early` | was forecast, but didn't yet have to be ordered. |
| `inside_assemblies` | is for a requirement that committed assemblies already fill. |
| `paid_before` | was paid for in an earlier cancellation. |
| `still_needed` | is for undelivered demand that remains, for any product in the forecasts. |
| `other_use` | will be used elsewhere. |
| `returnable` | will go back to its vendor. |
| `not_cut` | is left over, but goes into no product whose total the cut lowered. |

If there are too few committed assemblies to cover remaining demand, another use or an earlier
payment, the rest comes off their components. Units that were paid for before and are now inside
payable assemblies are credited at their own price. An assembly that wasn't committed is rejected
whole, so its components count only if the claim lists them as lots, with their own dates.

[NOTES.md](NOTES.md) has the finer rules, and the readings of the brief that the owner should
confirm.

## What's proved, and what's only tested

Proved of every assessment that's returned:

- On each line, the payable and rejected units add up to the claimed ones.
- Each charge and credit is the line's units at the line's price, to the nearest cent. The payment
  is the charges less the credits, or zero if that would be negative.

Proved of the ruling on each part, given its lots, what was required on their days, and its offsets:

- No lot is paid for beyond what was required on its day, or at all if it's marked as after the cut.
- Loose units are paid for only if they fit in a requirement along with the units that were
  delivered and those inside payable assemblies, at any depth.
- If any units are charged for, loose or inside assemblies, the committed stock covers both them and
  the earlier payments for that part.
- If loose units are payable, enough others are left for the part's remaining demand, other uses and
  returns.
- If the part was cut, all its committed loose stock is payable, less its own offsets and those that
  its assemblies passed down. If the lots never ran ahead of what was required, all are committed.

The rest is only tested: working out requirements from forecasts, lead times, firm windows and
packs; gathering each part's lots, offsets and price; how much of an offset an assembly passes down;
which reason a rejected unit gets; and reading and printing. The tests have worked cases, and
compare 2,000 random ones with a separate model that follows each unit. On those they also check
that a claim sent again after payment is worth nothing. A case with 21,200 parts, a year of weekly
forecasts and 200,000 lots takes under a second and about 100 MB.

Sums and products are checked as it runs, and a case that doesn't fit in 64 bits is refused. The
library can't tell whether the claimed stock exists, or whether its dates are true.
