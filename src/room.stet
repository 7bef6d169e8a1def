// The room that rejected assemblies have for built-in units. A unit can't be inside an assembly
// that was started before the day it was ordered, so the room depends on that day.
import ./catalog { Use }
import ./commitment { Commitment, Purchase }
import ./quantities { Quantity, plus }
import ./ruling { Ruling }
import ./timeline { AnyDay }

part proofs/room

// Parts lists multiply the room without end, so a count of it stops here. That changes no answer,
// since all the lots that a list can hold couldn't fill it.
pub const most_room: i128 = 1 << 126

pub type Room = i128 where it >= 0

// The rejected units of an assembly, loose or inside other rejected ones. Each step counts those
// that can have been started on its day or later.
pub type Rejects { steps: List<Step> }
  claim is_rising(@steps)

data Step { day: Int, units: Room }

// What an assembly's oldest few lots come to. `left` is the most room that they leave for newer
// units.
data Tally { left: Room, unmarked: Quantity }

// Returns how many units of a part fit in its rejected assemblies, if all were ordered on `day`.
fn room_on(uses: [Use], earlier: [Ruling], day: Int) -> Room {
  claim result == room_since(uses, earlier, day)

  var room: Room = 0
  for use in uses {
    more = earlier[use.assembly].rejects.since(day).checked_mul(use.quantity) else most_room
    room += min(more, most_room - room)
  }

  room
}

// The purchases are oldest first. Returns them with only those built-in units, the newest, that fit
// in the rejected assemblies.
pub fn left_to_judge(purchases: [Purchase], uses: [Use], earlier: [Ruling]) -> List<Purchase> {
  claim result == newest_that_fit(purchases, uses, earlier, 0)

  var judged = copy purchases, taken: Room = 0
  for at, purchase in reverse purchases {
    invariant judged.size == purchases.size and judged[..at] == purchases[..at]
    invariant newest_that_fit(purchases, uses, earlier, 0)
      == newest_that_fit(purchases[..at], uses, earlier, taken) + judged[at..]

    if not purchase.is_built_in { continue }
    kept = min(purchase.quantity, max(room_on(uses, earlier, purchase.day) - taken, 0))
    judged[at].quantity = Quantity(kept)
    taken += kept
  }

  judged
}

pub fn Rejects.empty() -> Rejects { Rejects { steps: [] } }

// The `judged` lots are oldest first, and count from their own days, less the units that are
// committed. The room that none of them fills holds units that the claim
// doesn't list, which can be as new as the assemblies around them.
pub fn Rejects.new(
  judged: [Purchase],
  commitment: Commitment,
  uses: [Use],
  earlier: [Ruling],
) -> Rejects {
  proved require is_oldest_first(judged) and commitment.has_totals_of(judged)

  spec used = commitment.used
  claim if succeeds {
    every day: AnyDay {
      result.started_since(day.number) == rejected_since(judged, used, uses, earlier, day.number)
    }
  }

  tallies = tallies_of(judged, uses, earlier)
  all = tallies[judged.size]
  days = step_days(judged, uses, earlier)
  var steps = List<Step>()
  for done, day in days {
    invariant are_steps_of(steps, days[..done], judged, used, uses, earlier)

    count = judged.partition_point(each => each.day < day)
    proof older_come_first(judged, day - 1, count)
    older = tallies[count]
    room = min(room_on(uses, earlier, day), older.left)
    committed = commitment.running_totals[judged.size] - commitment.running_totals[count]
    units = room + (all.unmarked - older.unmarked) - committed
    steps.push(Step { day, units })
  }

  prove all.is_of(judged, uses, earlier)
  proof steps_are_enough(judged, used, uses, earlier, days, steps)
  Rejects { steps }
}

// Returns the tally of no lots, then of the oldest one, and so on.
fn tallies_of(judged: [Purchase], uses: [Use], earlier: [Ruling]) -> List<Tally> {
  claim if succeeds {
    result.size == judged.size + 1
      and every count, tally in result { tally.is_of(judged[..count], uses, earlier) }
  }

  var tally = Tally { left: most_room, unmarked: 0 }, tallies: List<Tally> = [tally]
  for at, each in judged {
    invariant tally.is_of(judged[..at], uses, earlier) and tallies.size == at + 1

    if each.is_built_in {
      tally.left = min(tally.left, room_on(uses, earlier, each.day)) - each.quantity
    } else {
      tally.unmarked = plus(tally.unmarked, each.quantity)
    }

    tallies.push(tally)
  }

  tallies
}

// Returns each day on which one of these lots was started, or an assembly that holds the part.
fn step_days(judged: [Purchase], uses: [Use], earlier: [Ruling]) -> List<Int> {
  claim every later in 0..result.size {
    every at in 0..later { result[at] < result[later] }
  }

  claim has_every_day(result, judged, uses, earlier)

  var days = judged.map(each => each.day)
  for done, use in uses {
    invariant has_every_day(days, judged, uses[..done], earlier)

    days.append(earlier[use.assembly].rejects.steps.map(step => step.day))
  }

  days.sort()
  days.dedup()
  days
}

fn Rejects.since(self, day: Int) -> Room {
  claim result == @started_since(day)

  at = @steps.partition_point(step => step.day < day)
  if at == @steps.size { 0 } else { @steps[at].units }
}
