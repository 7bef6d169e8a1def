// The room that rejected assemblies have for built-in units. A unit can't be inside an assembly
// that was started before the day it was ordered, so the room depends on that day.
//
// Each step is written three times, and they're kept apart so that one slip can't change them all.
// The spec goes by positions in the catalog, as the code does, and the rule reads the case by name.
//
//   The code, here    Its spec, in proofs/room.stet   Its rule, in rules.stet
//   room_on           room_on_spec                    room_on_rule
//   newest_that_fit   newest_that_fit_spec            newest_that_fit_rule
//   Tally.room_left   room_left_spec                  room_left_rule
//   Tally.unmarked    unmarked_spec                   unmarked_rule
//   Holders.since     holders_since_spec              holders_since_rule
import ./catalog { Use }
import ./commitment { Commitment, Purchase }
import ./quantities { Quantity, plus }
import ./ruling { Ruling }
import ./timeline { AnyDay }

part proofs/room

// Parts lists multiply the room without end, so a count of it stops here. That changes no answer,
// since all the lots that a list can hold couldn't fill it.
pub const most_room: i128 = 1 << 126

pub type Room = i128 where it >= 0

// The units of an assembly that can hold built-in lots: the rejected ones, loose or inside other
// rejected ones. Each step counts those that can have been started on its day or later.
pub type Holders { steps: List<Step> }
  claim is_rising(@steps)

data Step { day: Int, units: Room }

// What an assembly's oldest few lots come to. `room_left` is the most room that they leave for
// newer units.
data Tally { room_left: Room, unmarked: Quantity }

// Returns how many units of a part fit in its rejected assemblies, if all were ordered on `day`.
fn room_on(uses: [Use], earlier: [Ruling], day: Int) -> Room {
  claim result == room_on_spec(uses, earlier, day)

  var room: Room = 0
  for use in uses {
    more = earlier[use.assembly].holders.since(day).checked_mul(use.quantity) else most_room
    room += min(more, most_room - room)
  }

  room
}

// The purchases are oldest first. Returns them with only those built-in units, the newest, that fit
// in the rejected assemblies.
pub fn newest_that_fit(purchases: [Purchase], uses: [Use], earlier: [Ruling]) -> List<Purchase> {
  claim result == newest_that_fit_spec(purchases, uses, earlier, 0)

  var judged = copy purchases, taken: Room = 0
  for at, purchase in reverse purchases {
    invariant newest_that_fit_spec(purchases, uses, earlier, 0)
      == newest_that_fit_spec(purchases[..at], uses, earlier, taken) + judged[at..]

    if not purchase.is_built_in { continue }
    kept = min(purchase.quantity, max(room_on(uses, earlier, purchase.day) - taken, 0))
    judged[at].quantity = Quantity(kept)
    taken += kept
  }

  judged
}

pub fn Holders.empty() -> Holders { Holders { steps: [] } }

// The `judged` lots are oldest first. The units that can have been started on some day or later are
// of two kinds, and all are rejected but those that the lots from that day on have committed.
//
// The loose ones are just the unmarked lots from that day on.
//
// The others are inside rejected assemblies. No unit is newer than the assembly around it, so they
// can only be in the room of that day. Older built-in lots take the oldest room that they fit, and
// reach this room once that runs out: all the built-in units from an older lot on share the room of
// that lot's day, so newer units get no more than `room_left`. Each place that remains does hold a
// unit that counts. It's either in a built-in lot from that day on, or the claim doesn't list it,
// and then it can be as new as the assembly around it.
pub fn Holders.new(
  judged: [Purchase],
  commitment: Commitment,
  uses: [Use],
  earlier: [Ruling],
) -> Holders {
  proved require is_oldest_first(judged) and commitment.has_totals_of(judged)

  spec used = commitment.used
  claim if succeeds {
    every day: AnyDay {
      result.since_spec(day.number) == holders_since_spec(judged, used, uses, earlier, day.number)
    }
  }

  tallies = tallies_of(judged, uses, earlier)
  all = tallies[judged.size]
  days = step_days(judged, uses, earlier)
  var steps = List<Step>()
  for done, day in days {
    invariant are_steps_of(steps, days[..done], judged, used, uses, earlier)

    count = judged.partition_point(each => each.day < day)
    proof older_come_first(judged, day - 1, count)
    older = tallies[count]
    loose = all.unmarked - older.unmarked
    inside = min(room_on(uses, earlier, day), older.room_left)
    committed = commitment.among_oldest(judged.size) - commitment.among_oldest(count)
    steps.push(Step { day, units: inside + loose - committed })
  }

  proof steps_are_enough(judged, used, uses, earlier, days, steps)
  Holders { steps }
}

// Returns the tally of no lots, then of the oldest one, and so on.
fn tallies_of(judged: [Purchase], uses: [Use], earlier: [Ruling]) -> List<Tally> {
  claim if succeeds {
    result.size == judged.size + 1
      and every count, tally in result { tally.is_of(judged[..count], uses, earlier) }
  }

  var tally = Tally { room_left: most_room, unmarked: 0 }, tallies: List<Tally> = [tally]
  for at, each in judged {
    invariant tally.is_of(judged[..at], uses, earlier) and tallies.size == at + 1

    if each.is_built_in {
      tally.room_left = min(tally.room_left, room_on(uses, earlier, each.day)) - each.quantity
    } else {
      tally.unmarked = plus(tally.unmarked, each.quantity)
    }

    tallies.push(tally)
  }

  tallies
}

// Returns each day on which one of these lots was started, or an assembly that holds the part.
fn step_days(judged: [Purchase], uses: [Use], earlier: [Ruling]) -> List<Int> {
  claim every later in 0..result.size {
    every at in 0..later { result[at] < result[later] }
  }

  claim has_every_day(result, judged, uses, earlier)

  var days = judged.map(each => each.day)
  for done, use in uses {
    invariant has_every_day(days, judged, uses[..done], earlier)

    days.append(earlier[use.assembly].holders.steps.map(step => step.day))
  }

  days.sort()
  days.dedup()
  days
}

// Returns how many can have been started on `day` or later.
fn Holders.since(self, day: Int) -> Room {
  claim result == @since_spec(day)

  at = @steps.partition_point(step => step.day < day)
  if at == @steps.size { 0 } else { @steps[at].units }
}
