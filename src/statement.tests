import ./assessment { Line }

fn line_of(name: Str, rejected: Rejected, claimed: Quantity) -> Line {
  Line { part: name, claimed, rejected, payable: 0, price: 2, charge: 0, credited: 0, credit: 0 }
}

test "every reason is printed beside its own units" {
  rejected = Rejected {
    after_cut: 1,
    beyond_forecast: 20,
    too_early: 300,
    inside_assemblies: 4000,
    paid_before: 50_000,
    still_needed: 600_000,
    other_use: 7_000_000,
    returnable: 80_000_000,
    not_cut: 900_000_000,
  }

  chip = Line { ..line_of("chip", rejected, 987_655_321), payable: 1000, charge: 2000 }
  expect statement_of(Assessment { payment: 2000, lines: [chip] }) == """
    Part      Claimed     Rejected  Payable  Price    Amount
    chip  987,655,321  987,654,321    1,000   2.00  2,000.00

    Part     Rejected  Reason
    chip            1  ordered after the cut
    chip           20  more than the forecast called for
    chip          300  ordered earlier than required
    chip        4,000  already counted inside assemblies
    chip       50,000  paid for in an earlier cancellation
    chip      600,000  needed for the remaining forecasts
    chip    7,000,000  other products will use them
    chip   80,000,000  the vendor will take them back
    chip  900,000,000  not for a product that was cut

    Justified payment: 2,000.00

    """
}

// Returns the cells of each row below a table's heading.
fn rows_of(table_text: Str) -> List<List<Text>> {
  table_text.lines()[1..].map(row => row.words().map(cell => cell.replace(",", "")))
}

type Units = Int where 0 <= it <= 1_000_000_000_000

test "the printed reasons add up to the printed rejected units" (parts: List<[Units; 9]>) {
  var lines: List<Line> = [line_of("first", Rejected { not_cut: 1 }, 1)]
  for at, units in parts {
    rejected = Rejected {
      after_cut: units[0],
      beyond_forecast: units[1],
      too_early: units[2],
      inside_assemblies: units[3],
      paid_before: units[4],
      still_needed: units[5],
      other_use: units[6],
      returnable: units[7],
      not_cut: units[8],
    }

    lines.push(Line { ..line_of("part{at}", rejected, units.sum(n => Int(n)) + 1), payable: 1 })
  }

  printed = statement_of(Assessment { payment: 0, lines })
  [charges, rejections, _] = printed.split_text("\n\n") else panic("there are two tables")
  expect rows_of(charges).map(row => row[0]) == lines.map(line => line.part)
  for charge in rows_of(charges) {
    own = rows_of(rejections).filter(row => row[0] == charge[0])
    expect charge[2] == "{own.sum(row => row[1].to_int() else panic("it isn't a number"))}"
  }
}

test "a part that's only credited has no row of charges, and no reasons" {
  board = Line { ..line_of("board", Rejected {}, 0), credited: 1, credit: 2 }
  expect statement_of(Assessment { payment: 0, lines: [board] }) == """
    Paid before, now in assemblies  Units  Price  Amount
    board                               1   2.00   -2.00

    Justified payment: 0.00

    """
}

test "a part's name can't add a row to the tables" {
  forged = line_of("chip\nJustified payment: 9", Rejected { not_cut: 1 }, 1)
  printed = statement_of(Assessment { payment: 0, lines: [forged] })
  expect printed.lines().count(row => row.starts_with("Justified payment")) == 1
}
