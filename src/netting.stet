// Subtracts from one part's committed stock all that the manufacturer needn't pay for.
import ./quantities { Quantity }

// Units that give the supplier no loss.
pub data Offsets {
  paid_before: Quantity = 0,
  still_needed: Quantity = 0,
  other_use: Quantity = 0,
  returnable: Quantity = 0,
}

pub data Netting {
  // These three divide up the committed loose stock.
  subtracted: Offsets,
  not_cut: Quantity,
  payable: Quantity,

  // Units that were paid for before, and are inside assemblies that are charged for now.
  credited: Quantity,
}

// `charged_inside` counts the units inside assemblies that are being charged for. They can't be
// taken out to be used or returned, so only an earlier payment reduces them. `is_cut` says whether
// the cut lowered the demand for this part, or for anything that holds it.
pub fn net(
  committed: Quantity,
  charged_inside: Quantity,
  offsets: Offsets,
  is_cut: Bool,
) -> Netting {
  spec wanted = offsets.still_needed + offsets.other_use + offsets.returnable
  spec charged = result.payable + charged_inside - result.credited

  claim committed == total(result.subtracted) + result.not_cut + result.payable
  claim result.payable == if is_cut { max(committed - wanted - offsets.paid_before, 0) } else { 0 }
  claim result.credited
    == min(charged_inside, max(offsets.paid_before - max(committed - wanted, 0), 0))

  // What's charged now and what was paid before never add up to more than the supplier holds.
  claim charged == 0 or charged + offsets.paid_before <= committed + charged_inside

  // Enough loose stock is left unpaid to cover every use and return.
  claim result.payable == 0 or result.payable + wanted <= committed

  // No reason is given for more units than it applies to.
  claim result.subtracted.paid_before + result.credited <= offsets.paid_before
  claim result.subtracted.still_needed <= offsets.still_needed
  claim result.subtracted.other_use <= offsets.other_use
  claim result.subtracted.returnable <= offsets.returnable
  claim result.not_cut == 0 or not is_cut

  // Each offset takes as much as it can of what the ones before it have left.
  spec taken = result.subtracted
  spec unpaid = committed - taken.paid_before
  claim taken.paid_before == min(committed, offsets.paid_before - result.credited)
  claim taken.still_needed == min(unpaid, offsets.still_needed)
  claim taken.other_use == min(unpaid - taken.still_needed, offsets.other_use)
  claim taken.returnable == min(unpaid - taken.still_needed - taken.other_use, offsets.returnable)

  // Units of a part are all alike. The paid ones are taken to be loose ones that nobody wants, and
  // then ones inside the assemblies, which leaves the most loose stock to be used or returned.
  var unwanted: Quantity = committed
  for quantity in [offsets.still_needed, offsets.other_use, offsets.returnable] {
    _ = draw(edit unwanted, quantity)
  }

  credited = min(charged_inside, max(offsets.paid_before - unwanted, 0))

  var left: Quantity = committed
  paid_before = draw(edit left, offsets.paid_before - credited)
  still_needed = draw(edit left, offsets.still_needed)
  other_use = draw(edit left, offsets.other_use)
  returnable = draw(edit left, offsets.returnable)
  Netting {
    subtracted: Offsets { paid_before, still_needed, other_use, returnable },
    not_cut: if is_cut { 0 } else { left },
    payable: if is_cut { left } else { 0 },
    credited,
  }
}

// Takes up to `wanted` from the stock, and returns how many it got.
fn draw(edit stock: Quantity, wanted: Quantity) -> Quantity {
  drawn = min(stock, wanted)
  stock -= drawn
  drawn
}

pub spec fn total(offsets: Offsets) -> Int {
  offsets.paid_before + offsets.still_needed + offsets.other_use + offsets.returnable
}
