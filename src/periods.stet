// Divides the time up to the cut into periods, so that one outlook serves all the lots of each.
import ./builds { Build }
import ./history { History, has_every_change }
import ./timeline { before_any_date }

part proofs/periods

// The demand and the started assemblies stay the same from the end of the `first_day` until the
// `next_day`, which is no longer part of the period.
pub data Period { first_day: Int, next_day: Int } where first_day < next_day

// The periods are in order. They begin before any date, since the rest of a removed pack is
// required even with no demand, and the last takes in the day of the cut.
pub fn periods_of(history: History, built: [Build]) -> List<Period> {
  claim are_periods_of(result, history, built)

  days = boundaries(history, built)
  List.filled_by(days.size - 1, at => Period { first_day: days[at], next_day: days[at + 1] })
}

// Returns each day on which a period begins, and then the day after the cut.
fn boundaries(history: History, built: [Build]) -> List<Int> {
  claim every later in 0..result.size {
    every at in 0..later { result[at] < result[later] }
  }

  claim result.size >= 2
    and result[0] <= before_any_date
    and result[result.size - 1] == history.cut_day + 1
  claim has_every_change(result, history.book())
  claim every build in built { build.day > history.cut_day or result.has(build.day) }

  var days = history.change_days()
  days.append(built.map(build => build.day).filter(day => day <= history.cut_day))
  days.push(before_any_date)
  days.push(history.cut_day + 1)
  days.sort()
  days.dedup()
  days
}
