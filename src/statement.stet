// Writes an assessment for people to read.
import unicode
import ./assessment { Assessment, Money, Rejected, price_units_per_cent, units_in }
import ./cancellation { Price }
import ./quantities { Quantity }

pub fn statement_of(assessment: Assessment) -> Text {
  var charges: List<List<Text>> = [["Part", "Claimed", "Rejected", "Payable", "Price", "Amount"]]
  var credits: List<List<Text>> = [["Paid before, now in assemblies", "Units", "Price", "Amount"]]
  var rejections: List<List<Text>> = [["Part", "Rejected", "Reason"]]
  for line in assessment.lines {
    price = price_text(line.price)
    if line.claimed > 0 {
      charges.push([
        line.part,
        line.claimed.with_commas(),
        (line.claimed - line.payable).with_commas(),
        line.payable.with_commas(),
        price,
        money_text(line.charge),
      ])
    }

    if line.credited > 0 {
      credits.push([line.part, line.credited.with_commas(), price, money_text(-line.credit)])
    }

    for (quantity, reason) in reasons(line.rejected) {
      rejections.push([line.part, quantity.with_commas(), reason])
    }
  }

  section(charges, [:left, :right, :right, :right, :right, :right])
    + section(credits, [:left, :right, :right, :right])
    + section(rejections, [:left, :right, :left])
    + "Justified payment: {money_text(assessment.payment)}\n"
}

// Returns the reasons that apply, each with its units.
fn reasons(rejected: Rejected) -> List<(Quantity, Text)> {
  // No rejected unit is left without a reason.
  claim result.sum(row => row.0) == units_in(rejected)

  rows: List<(Quantity, Text)> = [
    (rejected.after_cut, "ordered after the cut"),
    (rejected.beyond_forecast, "more than the forecast called for"),
    (rejected.too_early, "ordered earlier than required"),
    (rejected.inside_assemblies, "already counted inside assemblies"),
    (rejected.paid_before, "paid for in an earlier cancellation"),
    (rejected.still_needed, "needed for the remaining forecasts"),
    (rejected.other_use, "other products will use them"),
    (rejected.returnable, "the vendor will take them back"),
    (rejected.not_cut, "not for a product that was cut"),
  ]
  rows.filter(row => row.0 > 0)
}

// A table that has only its heading is left out.
fn section(rows: [List<Text>], alignments: [unicode.Align]) -> Text {
  if rows.size == 1 { "" } else { unicode.format_table(rows, alignments) + "\n" }
}

fn money_text(amount: Money) -> Text { amount.text().with_commas() }

// Shows cents, and further places only if the price has them.
fn price_text(price: Price) -> Text {
  if price.units % price_units_per_cent == 0 {
    money_text(Money.units(price.units / price_units_per_cent))
  } else {
    price.text().without_trailing_zeros().with_commas()
  }
}

expect [price_text(1200), price_text(0.5), price_text(0.00105)] == ["1,200.00", "0.50", "0.00105"]
