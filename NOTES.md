# Notes

## Open questions
None.

## Rules that must always hold
1. We never pay for a component twice, once loose and once inside an assembly, as far as the case's
   marks and dates can show it. So no more built-in units are paid for by themselves than the
   rejected assemblies hold, and none as if it were inside an assembly that was started before it
   was ordered. Where the dates leave it open which units those are, they're taken to be the newest.
2. We never pay for stock that was ordered before the lead time required it, or after the cut. A
   purchase that falls due on a closed day is required from the last open day before, and never
   while it could still wait for a later open day. No day is closed unless it's listed.
3. We never pay again for stock that we paid for in an earlier cancellation.
4. We never pay for stock that will still be used, or that a vendor will take back.
5. The supplier is paid for all the rest of what it had to order, in whole packs.
6. Every unit that's claimed is either paid for or rejected for one stated reason, in whole units.
7. The payment is the payable units at their agreed prices, less credits, and is never negative.
8. The requirement that removed stock filled stays filled, for every lot ordered by the day of its
   cut.
9. A unit of demand never counts twice, once as forecast and once as our order.
10. The demand that a lot is judged by never depends on an order placed or canceled on a later day.
11. Summing up older history as README.md says never changes the answer.
12. No case is assessed if more of a part was delivered than its whole demand after the cut.

## Other rules
What had to be ordered:
- An early purchase stays rejected, even if its proper day came before the cut. Any agreed margin
  has to be part of the lead time.
- A firm window covers finished goods alone. A loose component is judged by lead times, even if it's
  for a firm order.
- Whether a lot follows the demand of its own day or of the day before, it follows the same day's
  demand for every product.
- Closed days don't change which started assemblies and removed stock count against a lot.
- Stock is taken to be used oldest first, so deliveries and assemblies fill a requirement before any
  loose lot does. But an assembly that was started before a lot was ordered fills only the
  requirement for that assembly.
- An assembly's pack size is its batch size, and components are required for the whole batch.
- For a lot ordered after their cut, removed units count among the packs that were opened for
  started assemblies too.

What's paid:
- Any cut of a product makes all of its leftovers payable, so cutting 100 lamps to 99 pays for 802
  bulbs of a pack of 1,000. A cut that only puts demand off costs nothing. Stock for a product that
  was only lowered earlier has to be assessed with that earlier day as the cut.
- Remaining demand is subtracted in exact units. So the rest of an opened pack is payable if the
  part was cut, and so are the components for the rest of a batch, though they'll be used.
- Offsets come off the committed stock that the claim lists. So a supplier that overbought can't set
  other uses and returns against its own excess first, and one that leaves out stock that's still
  needed, or already paid for, is underpaid.
- Units inside a committed assembly can't be returned or put to another use. A built-in unit that's
  judged as a loose one can be, and it can be still needed.
- A supplier must use paid stock before it makes more, unless that stock is listed in `removed`. So
  paid lamps that are neither committed nor removed are taken to have been taken apart.
- Units that were paid for before are taken to be spare loose ones first, and then ones inside
  payable assemblies.
- A credit isn't limited to the charge for its assembly. If an assembly is priced below its
  components, their credit also lowers the payment for unrelated parts.
- There are no restocking fees or markups. Each part's charge and credit are rounded once, and half
  a cent goes up.

The case and the answer:
- Any part may have a forecast of its own, as a spare does.
- Repeated lines in a parts list, a forecast, the orders, the claim or a list of counts are added
  up.
- The answer has a line for each part that's claimed or credited, by depth in the parts lists and
  then by name. Names are compared exactly.
- A case is refused if it has an unknown field or part, a part that's given twice or contains
  itself, a lead time or firm window over 65,535 days, two forecasts for a product on one day, a
  forecast that's later than the cut or has demand due before its own day, neither a forecast nor a
  canceled order on the day of the cut, or a removal whose `cut_on` isn't before its own.
- It's also refused if an order is for a part that doesn't go by order, is due or canceled before it
  was placed, or is placed or canceled after the cut.
- Units that were delivered inside other products need no order of their own.
