# Reviews

## 2027-01-09, at b266646

One bug, and some gaps for the owner to decide. In the examples, all dates are in 2026. A lamp costs
10.00, takes 5 days and holds 2 bulbs. A torch takes 5 days and holds 1. A bulb costs 1.50 and takes
20 days.

### What was tried
- 1,000 histories of a simulated supplier that buys just what it's short of, for 21 to 30 weeks,
  with weekly forecasts, shared assemblies, firm windows, packs and closed days. Two made a late
  delivery and were dropped. Given every forecast since the start, the rest were paid to the cent.
- About 30 cases by hand, on the edges of the rules and on each gap that README.md and NOTES.md
  name.
- Odd JSON, names, dates and numbers, repeated keys, a file cut short, the same file twice, and the
  answer piped back in. Each was read rightly or refused, and nothing panicked.
- Tangled parts lists of up to 20,000 parts or nine levels, with up to two years of weekly forecasts
  or one of daily ones. They took 5 to 33 seconds.
- A call from another project.

### Bug 1. With packs, a case that goes back as far as README.md says is paid wrongly
README.md says to go back to the forecasts "that stood when the oldest claimed lot was ordered", and
to list what was delivered against those.

In January we forecast and took 400 lamps. The supplier bought a pack of 1,000 bulbs for them, and
had 200 left, which went into the 100 lamps that it delivered on 31 March. So its next pack had to
be ordered on 5 April, for the lamps of 30 April. Nothing was ever canceled before. This is the
case, with a pack that was ordered a month too early:

```json
{
  "cut_on": "2026-04-10",
  "parts": [
    {"name": "lamp", "price": 10, "lead_days": 5, "components": [{"part": "bulb", "quantity": 2}]},
    {"name": "bulb", "price": 1.5, "lead_days": 20, "pack_size": 1000}
  ],
  "forecasts": [
    {"product": "lamp", "issued": "2026-03-01", "demand": [
      {"due": "2026-03-31", "quantity": 100},
      {"due": "2026-04-30", "quantity": 250}
    ]},
    {"product": "lamp", "issued": "2026-04-10", "demand": []}
  ],
  "delivered": [{"part": "lamp", "quantity": 100}],
  "claimed": [{"part": "bulb", "ordered": "2026-03-06", "quantity": 1000}]
}
```

| The pack was ordered on | The right payment | What the program did |
|-|-|-|
| 6 March | 0.00, since an early purchase creates no liability (SPEC.md, rule 2) | 1,200.00 |
| 5 April | 1,500.00, since it had to order the whole pack (rule 5) | 1,200.00 |

Both times it pays for 800 bulbs and calls 200 `beyond_forecast`, with no warning. It gives both
right answers if the case also has the forecast of 1 January, with 400 lamps due on 31 January, and
500 lamps delivered. README.md asks for such older history only where stock was removed.

This is the ordinary case for a product that has been made for a while. When the simulated histories
were cut back as README.md says, 495 of the 498 with packs got a wrong payment, and the worst was
39% short. None of the 500 without packs did.

### Gaps for the owner to decide
Each follows the rules as they're written, and could cost one side money. README.md and NOTES.md
didn't warn of the first three.

1. **A forecast that leaves out what was just delivered.** 100 lamps are due on 31 March and 100 on
   20 April. The first 100 are delivered on 31 March, and that day's cut lists just 50 for 20 April.
   The claim is 200 bulbs of 26 March. All are paid for, 300.00, though 100 will be used. With the
   cut a day later it's 150.00. A delivery that's a day early does the same. If the forecast that
   leaves them out is an ordinary one before the cut, the supplier is underpaid: bulbs that were
   ordered on time are `beyond_forecast`. Should such a case be refused, or should README.md say
   that a forecast has to repeat delivered units until their day has passed?
2. **A forecast that carries overdue units forward.** Lamps go by order, and our order for 100, due
   on 31 March, is late. The forecast of 1 April lists those 100 for 30 April. Both count, so after
   we cancel both, 200 bulbs of 6 March and 200 of 5 April are all paid for: 600.00 for 100 lamps'
   bulbs, which are worth 300.00.
3. **Components for the rest of a batch.** Lamps are built in batches of 100, and we cut 100 to 10.
   Of 200 bulbs, 180 are paid for, 270.00, though the batch for the 10 lamps will use them all. If
   we collect them, the supplier has to buy 180 more, and a later cut from 10 to 9 pays 273.00.
4. **Used-up assemblies.** 100 lamps are delivered, and a forecast drops them before their due day
   has passed. 200 bulbs that were ordered on time for torches then get 0.00, and not 300.00. This
   is under Limits, but it happens even if the lamps were built and delivered on their very days.
5. **An unmarked lot that's inside an assembly.** 40 lamps and their 80 bulbs get 520.00, and not
   400.00, if the supplier leaves out `built_in`.
6. **Removed stock.** A claim that keeps the 200 bulbs that were settled, in place of 200 that were
   rejected, is paid 300.00 again. So are 200 bulbs of a pack that was bought early, if the 200 that
   other products used aren't listed in `removed`.
7. **One list of closed days.** Another vendor's two-week shutdown makes 200 bulbs that were ordered
   two weeks early payable, 300.00.
8. **Stock of an earlier lowering.** If a forecast dropped the lamps the day before the cut, or they
   lapsed, their 200 bulbs are `not_cut`. Yet cutting 100 lamps to 99 pays 1,203.00 for a pack's
   rest.
9. **Demand that's put off.** Moving 100 lamps to the year 2099 costs nothing. Nor can overdue
   demand be canceled, unless the part goes by order.
10. **A purchase that's one day early** gets nothing, though its proper day came three weeks before
    the cut. So does older stock that's left because the supplier used its newer stock first.
11. **Offsets that come off other stock.** A supplier that overbought by 200 bulbs, and returns 200,
    gets nothing for the 200 that it had to order. A claim that leaves out stock that's still needed
    or paid for loses as many other units, so 100 paid lamps cancel 200 bulbs for torches. A credit
    of 300.00 against lamps that are priced at 100.00 takes the other 200.00 off unrelated parts.
