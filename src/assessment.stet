// The answer to a claim: the justified payment, and the rejected quantities part by part.
import json { Json }
import ./cancellation { Price }
import ./problem { Problem }
import ./quantities { Quantity }
import ./ruling { Ruling }

pub type Money = Decimal(2)

pub data Assessment { payment: Money, lines: List<Line> }

pub Assessment is Json

pub data Line {
  part: Text,
  claimed: Quantity,
  rejected: Rejected,
  payable: Quantity,
  price: Price,
  charge: Money,

  // Units that were paid for before, and are inside assemblies that are payable now.
  credited: Quantity,
  credit: Money,
}

// A unit is rejected for the first of these reasons that applies.
pub data Rejected {
  after_cut: Quantity = 0,
  beyond_forecast: Quantity = 0,
  too_early: Quantity = 0,
  inside_assemblies: Quantity = 0,
  paid_before: Quantity = 0,
  still_needed: Quantity = 0,
  other_use: Quantity = 0,
  returnable: Quantity = 0,
  not_cut: Quantity = 0,
}

internal fn Line.new(name: Str, price: Price, ruling: Ruling) -> Line {
  claim if succeeds {
    result.part == name and result.price == price and is_priced(result)
  }

  claim if succeeds {
    result.payable == ruling.netting.payable and result.credited == ruling.netting.credited
  }

  commitment = ruling.commitment
  netting = ruling.netting
  Line {
    part: name,
    claimed: commitment.claimed,
    rejected: Rejected {
      after_cut: commitment.after_cut,
      beyond_forecast: commitment.beyond_forecast,
      too_early: commitment.too_early,
      inside_assemblies: commitment.inside_assemblies,
      paid_before: netting.subtracted.paid_before,
      still_needed: netting.subtracted.still_needed,
      other_use: netting.subtracted.other_use,
      returnable: netting.subtracted.returnable,
      not_cut: netting.not_cut,
    },
    payable: netting.payable,
    price,
    charge: worth(netting.payable, price),
    credited: netting.credited,
    credit: worth(netting.credited, price),
  }
}

// Credits can exceed charges only if an assembly is priced below its components. They just offset
// this claim, and are no grounds for a refund.
internal fn Assessment.new(take lines: List<Line>) -> Assessment {
  claim if succeeds { result.lines == old lines and is_totaled(result) }

  var balance: Money = 0
  for line in lines {
    balance = balance.checked_add(line.charge - line.credit) else fail Problem.too_large
  }

  Assessment { payment: max(balance, 0), lines }
}

pub const price_units_per_cent = 10_000

fn worth(quantity: Quantity, price: Price) -> Money {
  claim if succeeds { is_worth(result, quantity, price) }

  cents = price.units.mul_div(quantity, price_units_per_cent, :half_up) else fail Problem.too_large
  Money.units(cents)
}

pub spec fn is_totaled(assessment: Assessment) -> Bool {
  assessment.payment.units
    == max(assessment.lines.sum(line => line.charge.units - line.credit.units), 0)
}

pub spec fn is_priced(line: Line) -> Bool {
  is_worth(line.charge, line.payable, line.price)
    and is_worth(line.credit, line.credited, line.price)
}

// The amount is the nearest cent, and half a cent goes up. A price counts in millionths.
pub spec fn is_worth(amount: Money, quantity: Int, price: Price) -> Bool {
  -5000 < amount.units * 10_000 - quantity * price.units <= 5000
}

pub spec fn adds_up(line: Line) -> Bool { line.claimed == line.payable + units_in(line.rejected) }

pub spec fn units_in(rejected: Rejected) -> Int {
  rejected.after_cut
    + rejected.beyond_forecast
    + rejected.too_early
    + rejected.inside_assemblies
    + rejected.paid_before
    + rejected.still_needed
    + rejected.other_use
    + rejected.returnable
    + rejected.not_cut
}

expect worth(3, 19.99) == 59.97
expect worth(4, 0.001) == 0.00 and worth(5, 0.001) == 0.01
expect worth(Int.max_value(), 1) fails :too_large
