# Notes

## Open questions
SPEC.md is a brief. These are the readings that were chosen, and each can change a payment.

1. **Does an early purchase become liable once its proper day arrives?** Here it doesn't. Stock that
   was ordered one day early is rejected, even if it would have been due before the cut. Any agreed
   margin has to be part of the lead time.
2. **Does a firm window cover loose components?** Here it covers finished goods alone. A loose
   component is judged by lead times, even if it's for a firm order.
3. **Which stock do other uses and returns come off?** Here they come off the committed stock, as
   the brief words it. A supplier that overbought can't set them against its own excess first.
4. **Are the components of a rejected assembly paid for?** Only if the claim lists them as lots of
   their own, since nothing else shows when they were ordered.
5. **Does the claim list stock that's still needed, or already paid for?** It's taken to list all
   that the supplier holds or has on order. One that leaves such stock out is underpaid.
6. **Where do prices come from?** The brief gives none, so each part has one agreed price. There
   are no restocking fees, markups or disputes over price.

## Rules that must always hold
1. We never pay for a component twice, once loose and once inside an assembly.
2. We never pay for stock that was ordered before the lead time required it, or after the cut.
3. We never pay again for stock that we paid for in an earlier cancellation.
4. We never pay for stock that will still be used, or that a vendor will take back.
5. The supplier is paid for all the rest of what it had to order, in whole packs.
6. Every unit that's claimed is either paid for or rejected for one stated reason, in whole units.
7. The payment is the payable units at their agreed prices, less credits, and is never negative.
