# Reviews

Bugs 1 to 4 and gap 1 have since been dealt with, and README.md has the rules and the limits that
remain. The other gaps stand as the program answers them.

## 2027-01-09, at b266646

One bug, and some gaps for the owner to decide. In the examples, all dates are in 2026. A lamp costs
10.00, takes 5 days and holds 2 bulbs. A torch takes 5 days and holds 1. A bulb costs 1.50 and takes
20 days.

### What was tried
- 1,000 histories of a simulated supplier that buys just what it's short of, for 21 to 30 weeks,
  with weekly forecasts, shared assemblies, firm windows, packs and closed days. Two made a late
  delivery and were dropped. Given every forecast since the start, the rest were paid to the cent.
- About 30 cases by hand, on the edges of the rules and on each gap that README.md and NOTES.md
  name.
- Odd JSON, names, dates and numbers, repeated keys, a file cut short, the same file twice, and the
  answer piped back in. Each was read rightly or refused, and nothing panicked.
- Tangled parts lists of up to 20,000 parts or nine levels, with up to two years of weekly forecasts
  or one of daily ones. They took 5 to 33 seconds.
- A call from another project.

### Bug 1. With packs, a case that goes back as far as README.md says is paid wrongly
README.md says to go back to the forecasts "that stood when the oldest claimed lot was ordered", and
to list what was delivered against those.

In January we forecast and took 400 lamps. The supplier bought a pack of 1,000 bulbs for them, and
had 200 left, which went into the 100 lamps that it delivered on 31 March. So its next pack had to
be ordered on 5 April, for the lamps of 30 April. Nothing was ever canceled before. This is the
case, with a pack that was ordered a month too early:

```json
{
  "cut_on": "2026-04-10",
  "parts": [
    {"name": "lamp", "price": 10, "lead_days": 5, "components": [{"part": "bulb", "quantity": 2}]},
    {"name": "bulb", "price": 1.5, "lead_days": 20, "pack_size": 1000}
  ],
  "forecasts": [
    {"product": "lamp", "issued": "2026-03-01", "demand": [
      {"due": "2026-03-31", "quantity": 100},
      {"due": "2026-04-30", "quantity": 250}
    ]},
    {"product": "lamp", "issued": "2026-04-10", "demand": []}
  ],
  "delivered": [{"part": "lamp", "quantity": 100}],
  "claimed": [{"part": "bulb", "ordered": "2026-03-06", "quantity": 1000}]
}
```

| The pack was ordered on | The right payment | What the program did |
|-|-|-|
| 6 March | 0.00, since an early purchase creates no liability (SPEC.md, rule 2) | 1,200.00 |
| 5 April | 1,500.00, since it had to order the whole pack (rule 5) | 1,200.00 |

Both times it pays for 800 bulbs and calls 200 `beyond_forecast`, with no warning. It gives both
right answers if the case also has the forecast of 1 January, with 400 lamps due on 31 January, and
500 lamps delivered. README.md asks for such older history only where stock was removed.

This is the ordinary case for a product that has been made for a while. When the simulated histories
were cut back as README.md says, 495 of the 498 with packs got a wrong payment, and the worst was
39% short. None of the 500 without packs did.

### Gaps for the owner to decide
Each follows the rules as they're written, and could cost one side money. README.md and NOTES.md
didn't warn of the first three.

1. **A forecast that leaves out what was just delivered.** 100 lamps are due on 31 March and 100 on
   20 April. The first 100 are delivered on 31 March, and that day's cut lists just 50 for 20 April.
   The claim is 200 bulbs of 26 March. All are paid for, 300.00, though 100 will be used. With the
   cut a day later it's 150.00. A delivery that's a day early does the same. If the forecast that
   leaves them out is an ordinary one before the cut, the supplier is underpaid: bulbs that were
   ordered on time are `beyond_forecast`. Should such a case be refused, or should README.md say
   that a forecast has to repeat delivered units until their day has passed?
2. **A forecast that carries overdue units forward.** Lamps go by order, and our order for 100, due
   on 31 March, is late. The forecast of 1 April lists those 100 for 30 April. Both count, so after
   we cancel both, 200 bulbs of 6 March and 200 of 5 April are all paid for: 600.00 for 100 lamps'
   bulbs, which are worth 300.00.
3. **Components for the rest of a batch.** Lamps are built in batches of 100, and we cut 100 to 10.
   Of 200 bulbs, 180 are paid for, 270.00, though the batch for the 10 lamps will use them all. If
   we collect them, the supplier has to buy 180 more, and a later cut from 10 to 9 pays 273.00.
4. **Used-up assemblies.** 100 lamps are delivered, and a forecast drops them before their due day
   has passed. 200 bulbs that were ordered on time for torches then get 0.00, and not 300.00. This
   is under Limits, but it happens even if the lamps were built and delivered on their very days.
5. **An unmarked lot that's inside an assembly.** 40 lamps and their 80 bulbs get 520.00, and not
   400.00, if the supplier leaves out `built_in`.
6. **Removed stock.** A claim that keeps the 200 bulbs that were settled, in place of 200 that were
   rejected, is paid 300.00 again. So are 200 bulbs of a pack that was bought early, if the 200 that
   other products used aren't listed in `removed`.
7. **One list of closed days.** Another vendor's two-week shutdown makes 200 bulbs that were ordered
   two weeks early payable, 300.00.
8. **Stock of an earlier lowering.** If a forecast dropped the lamps the day before the cut, or they
   lapsed, their 200 bulbs are `not_cut`. Yet cutting 100 lamps to 99 pays 1,203.00 for a pack's
   rest.
9. **Demand that's put off.** Moving 100 lamps to the year 2099 costs nothing. Nor can overdue
   demand be canceled, unless the part goes by order.
10. **A purchase that's one day early** gets nothing, though its proper day came three weeks before
    the cut. So does older stock that's left because the supplier used its newer stock first.
11. **Offsets that come off other stock.** A supplier that overbought by 200 bulbs, and returns 200,
    gets nothing for the 200 that it had to order. A claim that leaves out stock that's still needed
    or paid for loses as many other units, so 100 paid lamps cancel 200 bulbs for torches. A credit
    of 300.00 against lamps that are priced at 100.00 takes the other 200.00 off unrelated parts.

## 2027-01-09, a second review, at 392d492

Three more bugs, and six more gaps. The numbers go on from the review above, and the examples have
the same parts and year. The code hasn't changed since, so bug 1 is still open.

### What was tried
- Several cuts in a row. A simulated supplier that buys just what it's short of claimed at three
  cuts, in 400 histories of 28 weeks, half with packs and half with orders that differ from the
  forecasts. Each answer was carried into the next case. Paid stock was collected at once, collected
  ten days later, or left to go into our later deliveries. Each claim was also padded with needless
  lots. That gave bug 3 and the figures in gap 12.
- About 35 cases by hand, on built-in lots against their assemblies' dates, stock that leaves
  between cuts, and the gaps in README.md and NOTES.md that the first review doesn't list.
- A byte order mark, UTF-16, Latin-1, prices that a spreadsheet would write, and line breaks and
  escape codes in a name. Each was read and printed safely, or refused.
- Up to three years of daily orders, with old lots in the claim.

### Bug 2. Built-in bulbs are paid for both by themselves and inside their lamps
The supplier built 100 lamps much too early, from bulbs that it bought too early. It built another
100 on time, from bulbs that it bought on time. It lists and marks all of them truthfully:

```json
{
  "cut_on": "2026-03-28",
  "parts": [
    {"name": "lamp", "price": 10, "lead_days": 5, "components": [{"part": "bulb", "quantity": 2}]},
    {"name": "bulb", "price": 1.5, "lead_days": 20}
  ],
  "forecasts": [
    {"product": "lamp", "issued": "2026-01-01", "demand": [{"due": "2026-03-31", "quantity": 200}]},
    {"product": "lamp", "issued": "2026-03-28", "demand": []}
  ],
  "delivered": [],
  "claimed": [
    {"part": "lamp", "ordered": "2026-02-01", "quantity": 100},
    {"part": "bulb", "ordered": "2026-01-12", "quantity": 200, "built_in": true},
    {"part": "lamp", "ordered": "2026-03-26", "quantity": 100},
    {"part": "bulb", "ordered": "2026-03-06", "quantity": 200, "built_in": true}
  ]
}
```

**The right payment is 1,000.00,** for the lamps of 26 March. The bulbs of 6 March are in those
lamps, since the others were finished a month before those bulbs were ordered. The bulbs of
12 January were too early. The program itself pays 0.00 for the first two lots alone, and 1,000.00
for the last two.

**It paid 1,300.00,** for the 100 lamps and for 200 bulbs, with no warning. It also pays 1,300.00 if
the lot of 12 January is left out, when the only bulbs claimed are those in the payable lamps.

SPEC.md and rules 1 and 9 forbid this, and README.md lists as proved that a marked unit "is never
paid for both by itself and inside an assembly". That holds of the totals, but not of the lots. The
program does follow README.md's rule that the newest built-in units are the ones judged, which the
owner asked for. So the two rules conflict here, and the owner may have to choose.

### Bug 3. Paid stock that went into our deliveries is misjudged, if listed as README.md says
README.md says that `removed` holds paid stock that has since been "used", and to add payable units
to it when they "leave the supplier". NOTES.md says that a supplier must use paid stock first.

Under the cut of 28 March we paid for a pack of 1,000 bulbs, and left it with the supplier. It put
200 into 100 lamps that we then took. It needed a new pack on 5 June, and we cut again:

```json
{
  "cut_on": "2026-06-10",
  "parts": [
    {"name": "lamp", "price": 10, "lead_days": 5, "components": [{"part": "bulb", "quantity": 2}]},
    {"name": "bulb", "price": 1.5, "lead_days": 20, "pack_size": 1000}
  ],
  "forecasts": [
    {"product": "lamp", "issued": "2026-03-01", "demand": [{"due": "2026-03-31", "quantity": 100}]},
    {"product": "lamp", "issued": "2026-03-28", "demand": []},
    {"product": "lamp", "issued": "2026-04-01", "demand": [
      {"due": "2026-04-30", "quantity": 100},
      {"due": "2026-06-30", "quantity": 500}
    ]},
    {"product": "lamp", "issued": "2026-06-10", "demand": []}
  ],
  "delivered": [{"part": "lamp", "quantity": 100}],
  "claimed": [
    {"part": "bulb", "ordered": "2026-03-06", "quantity": 800},
    {"part": "bulb", "ordered": "2026-06-05", "quantity": 1000}
  ],
  "paid_before": [{"part": "bulb", "quantity": 800}],
  "removed": [{"part": "bulb", "quantity": 200, "cut_on": "2026-03-28"}]
}
```

| Lamps due on 30 June | The right payment | What the program did |
|-|-|-|
| 500 | 1,500.00, since it had to order the whole pack (rule 5) | 1,200.00 |
| 400 | 0.00, since the 800 paid bulbs were enough (rule 2) | 1,200.00 |

There's no warning. Both answers are right if the 200 come off `paid_before` and are listed nowhere,
but README.md doesn't say to do that. It happens without packs too. In the simulated histories,
listing such stock in `removed` changed the payment in 276 of the 800 second and third claims.

### Bug 4. A long history with daily orders takes minutes
The case has 200 products that go by order, each made of 6 assemblies. There are 999 assemblies on
three levels, each with 15 of 10,000 components, and 3 assemblies of the level below. Each product
has weekly forecasts that look a year ahead, and an order due on each weekday. Each part has three
lots. The components' are 90 days old on average, and the assemblies' are up to 20.

| History | The claim | Time |
|-|-|-|
| One year | All 33,597 lots | 46 seconds |
| Three years | All 33,597 lots | 3 minutes or more |
| Three years | One component's lots, one on each of the last 500 days | 49 seconds |
| Three years | Empty | 0.5 seconds |

Seconds should do. The one component's claim gets the same answer in 0.4 seconds if the case has
only the 14 assemblies and products that hold it. With 23,500 parts on five levels of products and
assemblies, I stopped the run after five and a half minutes. Bug 1 makes long histories ordinary,
since a case with packs has to go back to the start.

### More gaps for the owner to decide
Each follows the rules as they're written. README.md and NOTES.md don't warn of 13, 14 or 16.

12. **Collecting paid lamps costs the supplier other stock.** The cut of 28 March drops 100 lamps
    that were started on 26 March, and adds 200 torches for 22 April. The supplier orders their 200
    bulbs that day, and that cut finds them `still_needed`. We pay for the lamps, and cut the
    torches on 10 April. If the lamps are still there, the bulbs get 300.00. If we've collected
    them, the bulbs are `beyond_forecast`, and get 0.00. This is the limit behind gap 4. Of 1,800
    simulated claims with packs, 39 lost committed stock to it, and one got 998.00 in place of
    1,400.00. None of the 1,800 without packs did.
13. **The rest of a pack that others used, with no earlier cut.** Of a pack of 1,000, 200 bulbs went
    into our lamps of 31 January and 800 into other products. The next pack, for 250 lamps on
    30 April, gets 1,200.00 whether it was ordered on 1 February or on time, on 5 April. It should
    get 0.00 or 1,500.00. It does if `removed` lists the 800 under a made-up cut, but README.md
    allows only stock that a real one settled.
14. **Collecting late revives a rejected lot.** We paid for 200 bulbs on 28 March. On 5 April the
    supplier buys 200 more for new demand, though it holds ours, and the cut of 10 April rejects
    them. We then collect ours. At the next cut of lamps, even of one unit, the rejected lot is paid
    300.00.
15. **Canceling an order with no new forecast.** The forecast of 1 March has 100 lamps for 31 March,
    and we cancel our order for them on 10 April. README.md calls that "enough of a cut", but the
    200 bulbs are `still_needed`, and get 0.00. With an empty forecast on that day they get 300.00.
16. **Terms that changed.** A case has one parts list and one lead time for its whole history. If a
    lamp now holds 1 bulb, 200 that were rightly ordered when it held 2 get 150.00, and not 300.00.
    If the lead time has since gone from 20 days to 15, they get nothing.
17. **A lot on the day of a cut that comes just before a shutdown.** We cancel 100 lamps for
    14 April on Friday 6 March, and vendors close until 22 March. The supplier can order their 200
    bulbs that afternoon, knowing of the cut, and be paid 300.00. Gains of this kind are usually
    limited to a day's purchases, and here they cover the whole shutdown.
