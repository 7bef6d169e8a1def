# Notes

## Open questions
SPEC.md is a brief. These are the readings that were chosen, and each can change a payment.

1. **Does an early purchase become liable once its proper day arrives?** Here it doesn't. Stock that
   was ordered one day early is rejected, even if it would have been due before the cut. Any agreed
   margin has to be part of the lead time.
2. **Does a firm window cover loose components?** Here it covers finished goods alone. A loose
   component is judged by lead times, even if it's for a firm order.
3. **Which stock do other uses and returns come off?** Here they come off the committed stock, as
   the brief words it. A supplier that overbought can't set them against its own excess first.
4. **Are the components of a rejected assembly paid for?** Only if the claim lists them as lots of
   their own, since nothing else shows when they were ordered.
5. **Does the claim list stock that's still needed, or already paid for?** It's taken to list all
   that the supplier holds or has on order. One that leaves such stock out is underpaid.
6. **Where do prices come from?** The brief gives none, so each part has one agreed price. There
   are no restocking fees, markups or disputes over price.
7. **When were used-up assemblies started?** A case has no dates for those that were delivered or
   built in, so they count as started only along with a committed loose lot of the same part. If
   they were built ahead of the forecasts and all are gone, components that had to be ordered for
   another product meanwhile can be rejected. Ruling that out needs their dates, or the benefit of
   the doubt for the supplier. A lot's date is taken as given too, so a supplier that used its newer
   stock first has the older stock rejected.
8. **What if paid stock has left the supplier?** A case then has no record of it, and the
   requirement that it filled looks open. Of 400 bulbs, 200 were paid for and collected, and 200
   were rejected as too early. If those are claimed again in a later cut they're paid for, against
   rule 2. Stock that was returned does the same. Ruling that out needs the dates of the lots that
   have left.
9. **Must a supplier use paid stock before it makes more?** Here it must. If it sets 100 paid lamps
   aside and delivers new ones, the paid ones are taken to have been taken apart, and their 200
   bulbs come off the bulbs that it bought for other products. That favors rule 3 over rule 5.
10. **Should a payment be limited to what this cut changed?** Here any cut of a product makes all of
    its leftovers payable, and no cut makes none. Cutting 100 lamps to 99 pays for 802 bulbs of a
    pack of 1,000, though 800 would have been left anyway. Stock for a product that was only lowered
    earlier is `not_cut`, and has to be assessed with that earlier day as the cut.
11. **Should a credit be limited to the charge for its assembly?** Here it isn't. If an assembly is
    priced below its components, their credit also lowers the payment for unrelated parts.

## Rules that must always hold
1. We never pay for a component twice, once loose and once inside an assembly.
2. We never pay for stock that was ordered before the lead time required it, or after the cut.
3. We never pay again for stock that we paid for in an earlier cancellation.
4. We never pay for stock that will still be used, or that a vendor will take back.
5. The supplier is paid for all the rest of what it had to order, in whole packs.
6. Every unit that's claimed is either paid for or rejected for one stated reason, in whole units.
7. The payment is the payable units at their agreed prices, less credits, and is never negative.

## Other rules
- On the day that a forecast or the cut is issued, an order may follow the old forecast or the new
  one, whichever requires more.
- Stock is taken to be used oldest first, so deliveries and assemblies fill a requirement before any
  loose lot does. But an assembly that was started before a lot was ordered fills only the
  requirement for that assembly.
- An assembly's pack size is its batch size, and components are required for the whole batch.
- Remaining demand is subtracted in exact units, so the rest of an opened pack is payable if the
  part was cut.
- A cut that only puts demand off, and leaves its total as it was, costs nothing.
- Overdue demand can't be canceled. It's still needed until it's delivered.
- Units inside a committed assembly can't be returned or put to another use.
- Units that were paid for before are taken to be spare loose ones first, and then ones inside
  payable assemblies.
- Any part may have a forecast of its own, as a spare does.
- Repeated lines in a parts list, a forecast, the claim or a list of counts are added up.
- Each part's charge and credit are rounded once, and half a cent goes up.
- The answer has a line for each part that's claimed or credited, by depth in the parts lists and
  then by name. Names are compared exactly.
- A case is refused if it has an unknown field or part, a part that's given twice or contains
  itself, a lead time or firm window over 65,535 days, two forecasts for a product on one day, a
  forecast that's later than the cut or has demand due before its own day, or no forecast on the day
  of the cut.
