// The rules in NOTES.md, stated of a case and the lines of its assessment. `assess` is proved to
// keep each of them.
import ./assessment { Line, Rejected }
import ./cancellation { Cancellation, Part }

// A part that has no line has nothing claimed, paid or credited.
pub spec fn line_about(lines: [Line], terms: Part) -> Line {
  lines.first_where(line => line.part == terms.name) else Line {
    part: terms.name,
    claimed: 0,
    rejected: Rejected {},
    payable: 0,
    price: terms.price,
    charge: 0,
    credited: 0,
    credit: 0,
  }
}

// Each line is for a different part of the case. Every part has its agreed price, and all the units
// that were claimed of it.
pub spec fn answers_the_claim(given: Cancellation, lines: [Line]) -> Bool {
  lines.all_distinct(line => line.part)
    and every line in lines {
      any terms in given.parts { terms.name == line.part }
    }
    and every terms in given.parts {
      line = line_about(lines, terms)
      line.price == terms.price
        and line.claimed
          == given.claimed.sum(lot => if lot.part == terms.name { lot.quantity } else { 0 })
    }
}
