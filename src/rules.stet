// The rules in NOTES.md, stated of a case and the lines of its assessment. `assess` is proved to
// keep each of them.
import time { epoch_day }
import ./assessment { Line, Rejected }
import ./builds { Build }
import ./cancellation { Cancellation, Lot, Part }
import ./room { most_room }
import ./terms {
  counted, forecast_on_its_day, is_late, is_lowered, lots_of, per_unit, required_on_its_day,
  started_by, undelivered, unmarked, with_contents,
}
import ./timeline { AnyDay }

// A part that has no line has nothing claimed, paid or credited.
pub spec fn line_about(lines: [Line], terms: Part) -> Line {
  lines.first_where(line => line.part == terms.name) else Line {
    part: terms.name,
    claimed: 0,
    rejected: Rejected {},
    payable: 0,
    price: terms.price,
    charge: 0,
    credited: 0,
    credit: 0,
  }
}

// Each line is for a different part of the case. Every part has its agreed price, and all the units
// that were claimed of it.
pub spec fn answers_the_claim(given: Cancellation, lines: [Line]) -> Bool {
  lines.all_distinct(line => line.part)
    and every line in lines {
      any terms in given.parts { terms.name == line.part }
    }
    and every terms in given.parts {
      line = line_about(lines, terms)
      line.price == terms.price
        and line.claimed
          == given.claimed.sum(lot => if lot.part == terms.name { lot.quantity } else { 0 })
    }
}

// Each part's line keeps the rules. Some go by when the committed assemblies were started, which
// the lines don't show, so `built` says that.
pub spec fn keeps_the_rules(given: Cancellation, built: [Build], lines: [Line]) -> Bool {
  every terms in given.parts {
    has_demand_for_deliveries(given, terms)
      and has_its_builds(given, built, lines, terms)
      and counts_once(given, built, lines, terms)
      and pays_for_no_more_than_there_is(given, lines, terms)
      and pays_nothing_early_or_late(given, built, lines, terms)
      and pays_nothing_again(given, lines, terms)
      and leaves_enough(given, lines, terms)
      and commits_what_was_required(given, built, lines, terms)
      and pays_what_is_left(given, lines, terms)
  }
}

// Rule 12. No case is assessed if more of a part was delivered than its own demand, past and
// future.
pub spec fn has_demand_for_deliveries(given: Cancellation, terms: Part) -> Bool {
  undelivered(given, terms) >= 0
}

// An assembly's committed units were started on the days of their lots, and those that were used up
// are older than any of them. No other unit counts as started, but for the removed ones that
// `started_with` adds.
pub spec fn has_its_builds(
  given: Cancellation,
  built: [Build],
  lines: [Line],
  terms: Part,
) -> Bool {
  used = used_up(given, lines, terms)
  every day: AnyDay {
    lots = ordered_by(judged_lots(given, built, lines, terms), day.number)
    loose = fitting(given, built, terms, lots, :required, used)
    started_by(built, terms.name, day.number)
      == if terms.components.is_empty() or loose == 0 { 0 } else { used + loose }
  }
}

// Rule 1. A part's loose units, and as many of its built-in ones as fit in the rejected assemblies
// by their dates.
pub spec fn judged_lots(given: Cancellation, built: [Build], lines: [Line], terms: Part) -> [Lot] {
  newest_that_fit_rule(given, built, lines, terms, lots_of(given, terms.name), 0, given.parts.size)
}

// A built-in lot keeps as many units as have room on its day, beyond what newer ones have `taken`.
// This and the next three look up through at most `levels` assemblies. src/room.stet pairs each
// with its code.
pub spec fn newest_that_fit_rule(
  given: Cancellation,
  built: [Build],
  lines: [Line],
  terms: Part,
  lots: [Lot],
  taken: Int,
  levels: Size,
) -> [Lot] {
  decreases (levels, 1, lots.size)

  newest = lots.last() else return []
  older = lots[..lots.size - 1]
  if not newest.built_in {
    return newest_that_fit_rule(given, built, lines, terms, older, taken, levels) + [newest]
  }

  room = room_on_rule(given, built, lines, terms, epoch_day(newest.ordered), levels)
  kept = min(newest.quantity, max(room - taken, 0))
  newest_that_fit_rule(given, built, lines, terms, older, taken + kept, levels)
    + [Lot { ..newest, quantity: kept }]
}

// How many of a part are inside rejected assemblies that can have been started on `day` or later.
pub spec fn room_on_rule(
  given: Cancellation,
  built: [Build],
  lines: [Line],
  terms: Part,
  day: Int,
  levels: Size,
) -> Int {
  decreases (levels, 0, 0)

  if levels == 0 { return 0 }
  min(most_room, given.parts.sum(assembly => {
    per_unit(assembly.components, terms.name)
      * holders_since_rule(given, built, lines, assembly, day, levels - 1)
  }))
}

// How many of an assembly are rejected and can have been started on `day` or later. Those are as
// many as other rejected ones have room for, unless built-in lots that are known to be older need
// it. Unmarked lots come on top, and committed units come off.
pub spec fn holders_since_rule(
  given: Cancellation,
  built: [Build],
  lines: [Line],
  terms: Part,
  day: Int,
  levels: Size,
) -> Int {
  decreases (levels, 2, 0)

  lots = newest_that_fit_rule(given, built, lines, terms, lots_of(given, terms.name), 0, levels)
  older = ordered_by(lots, day - 1)
  inside = min(
    room_on_rule(given, built, lines, terms, day, levels),
    room_left_rule(given, built, lines, terms, older, levels),
  )

  used = used_up(given, lines, terms)
  committed = fitting(given, built, terms, lots, :required, used)
    - fitting(given, built, terms, older, :required, used)
  inside + unmarked_rule(lots) - unmarked_rule(older) - committed
}

// The most room that these lots leave for newer units. Each built-in one fills some of the room of
// its own day, and so of every earlier day.
pub spec fn room_left_rule(
  given: Cancellation,
  built: [Build],
  lines: [Line],
  terms: Part,
  lots: [Lot],
  levels: Size,
) -> Int {
  decreases (levels, 1, lots.size)

  newest = lots.last() else return most_room
  left = room_left_rule(given, built, lines, terms, lots[..lots.size - 1], levels)
  if not newest.built_in { return left }
  min(left, room_on_rule(given, built, lines, terms, epoch_day(newest.ordered), levels))
    - newest.quantity
}

pub spec fn unmarked_rule(lots: [Lot]) -> Int {
  lots.sum(lot => if lot.built_in { 0 } else { lot.quantity })
}

pub spec fn ordered_by(lots: [Lot], day: Int) -> [Lot] {
  lots.filter(lot => epoch_day(lot.ordered) <= day)
}

// The units of a part that were delivered, or are inside committed assemblies.
pub spec fn used_up(given: Cancellation, lines: [Line], terms: Part) -> Int {
  in_all(given, lines, terms, :delivered) + in_assemblies(given, lines, terms, :committed)
}

// Rules 1 and 8. Loose units are paid for only if one day's requirement had room for them, along
// with all that were delivered, all that are inside committed assemblies, and all that were removed
// under a cut of that day or later.
pub spec fn counts_once(given: Cancellation, built: [Build], lines: [Line], terms: Part) -> Bool {
  payable = line_about(lines, terms).payable
  used = used_up(given, lines, terms)
  payable == 0 or any lot in lots_of(given, terms.name) {
    not is_late(given, lot) and payable + used <= required_on_its_day(given, built, terms, lot)
  }
}

// Rule 1. A built-in lot adds nothing to the supplier's stock, since its units are inside other
// lots. That stock covers both the payable units and all that are inside committed assemblies.
pub spec fn pays_for_no_more_than_there_is(
  given: Cancellation,
  lines: [Line],
  terms: Part,
) -> Bool {
  line_about(lines, terms).payable + in_assemblies(given, lines, terms, :committed)
    <= with_contents(given.parts, unmarked(given), terms)
}

// Rule 2. No lot is paid for beyond what was required on its own day, allowing for the closed days
// that follow, or at all if it came after the cut.
pub spec fn pays_nothing_early_or_late(
  given: Cancellation,
  built: [Build],
  lines: [Line],
  terms: Part,
) -> Bool {
  line_about(lines, terms).payable <= lots_of(given, terms.name).sum(lot => {
    if is_late(given, lot) {
      0
    } else {
      min(lot.quantity, required_on_its_day(given, built, terms, lot))
    }
  })
}

// Rule 3. If any units are charged for, loose or inside assemblies, the committed stock covers both
// them and all that were paid for before, loose or inside assemblies.
pub spec fn pays_nothing_again(given: Cancellation, lines: [Line], terms: Part) -> Bool {
  charged = in_all(given, lines, terms, :charged)
  charged == 0
    or charged + in_all(given, lines, terms, :paid_before)
      <= in_all(given, lines, terms, :committed)
}

// Rule 4. If loose units are paid for, the committed stock that isn't charged for covers the part's
// returns, and the remaining demand and other uses of it and of all that it goes into.
pub spec fn leaves_enough(given: Cancellation, lines: [Line], terms: Part) -> Bool {
  uncharged = in_all(given, lines, terms, :committed) - in_all(given, lines, terms, :charged)
  line_about(lines, terms).payable == 0
    or in_all(given, lines, terms, :wanted) + counted(given.returns, terms.name) <= uncharged
}

// Rules 5 and 6. Just the units that had to be ordered are committed, and each of the others is
// rejected for the first limit that it doesn't fit under. A built-in unit that isn't judged is
// rejected ahead of those.
pub spec fn commits_what_was_required(
  given: Cancellation,
  built: [Build],
  lines: [Line],
  terms: Part,
) -> Bool {
  line = line_about(lines, terms)
  lots = judged_lots(given, built, lines, terms)
  judged = lots.sum(lot => lot.quantity)
  delivered = in_all(given, lines, terms, :delivered)
  inside = in_assemblies(given, lines, terms, :committed)

  by_the_cut = lots.sum(lot => if is_late(given, lot) { 0 } else { lot.quantity })
  forecast = fitting(given, built, terms, lots, :forecast, delivered)
  in_time = fitting(given, built, terms, lots, :required, delivered)
  committed = fitting(given, built, terms, lots, :required, delivered + inside)
  line.rejected.after_cut == judged - by_the_cut
    and line.rejected.beyond_forecast == by_the_cut - forecast
    and line.rejected.too_early == forecast - in_time
    and line.rejected.inside_assemblies == line.claimed - judged + in_time - committed
    and committed_on(line) == committed
}

// Rules 5 and 6. Each offset takes what it can of the committed units that the ones before it have
// left. The rest are all paid for if the cut reached the part, and otherwise none are.
pub spec fn pays_what_is_left(given: Cancellation, lines: [Line], terms: Part) -> Bool {
  line = line_about(lines, terms)
  rejected = line.rejected
  paid = counted(given.paid_before, terms.name) + paid_and_taken_apart(given, lines, terms)
  needed = undelivered(given, terms) + in_assemblies(given, lines, terms, :unmet_need)
  other_use = counted(given.other_uses, terms.name) + in_assemblies(given, lines, terms, :unmet_use)
  returned = counted(given.returns, terms.name)

  spare = max(committed_on(line) - needed - other_use - returned, 0)
  unpaid = committed_on(line) - rejected.paid_before
  line.credited == min(in_assemblies(given, lines, terms, :charged), max(paid - spare, 0))
    and rejected.paid_before == min(committed_on(line), paid - line.credited)
    and rejected.still_needed == min(unpaid, needed)
    and rejected.other_use == min(unpaid - rejected.still_needed, other_use)
    and rejected.returnable == min(unpaid - rejected.still_needed - rejected.other_use, returned)
    and line.payable
      == if in_all(given, lines, terms, :lowered) > 0 { max(spare - paid, 0) } else { 0 }
}

// The units of a part that were paid for inside assemblies, beyond the assemblies that are
// committed.
pub spec fn paid_and_taken_apart(given: Cancellation, lines: [Line], terms: Part) -> Int {
  given.parts.sum(
    assembly => per_unit(assembly.components, terms.name)
      * paid_beyond_committed(given, lines, assembly)
  )
}

pub spec fn paid_beyond_committed(given: Cancellation, lines: [Line], terms: Part) -> Int {
  max(in_all(given, lines, terms, :paid_before) - in_all(given, lines, terms, :committed), 0)
}

pub spec type Limit = forecast | required

// Each lot counts as far as its day's limit wasn't already met, by `used` units and the older lots.
pub spec fn fitting(
  given: Cancellation,
  built: [Build],
  terms: Part,
  lots: [Lot],
  limit: Limit,
  used: Int,
) -> Int {
  lot = lots.last() else return 0
  older = fitting(given, built, terms, lots[..lots.size - 1], limit, used)
  if is_late(given, lot) { return older }
  most = match limit {
    :forecast => forecast_on_its_day(given, built, terms, lot)
    :required => required_on_its_day(given, built, terms, lot)
  }

  older + min(lot.quantity, max(most - used - older, 0))
}

pub spec fn committed_on(line: Line) -> Int {
  rejected = line.rejected
  line.payable
    + rejected.paid_before
    + rejected.still_needed
    + rejected.other_use
    + rejected.returnable
    + rejected.not_cut
}

// Something to count for each part, and so for the components inside it.
pub spec type Measure =
  | delivered
  | committed
  | charged
  | paid_before
  | wanted
  | unmet_need
  | unmet_use
  | lowered

pub spec fn own(given: Cancellation, lines: [Line], terms: Part, measure: Measure) -> Int {
  line = line_about(lines, terms)
  match measure {
    :delivered => counted(given.delivered, terms.name)
    :committed => committed_on(line)
    :charged => line.payable - line.credited
    :paid_before => counted(given.paid_before, terms.name)
    :wanted => undelivered(given, terms) + counted(given.other_uses, terms.name)
    :unmet_need => undelivered(given, terms) - line.rejected.still_needed
    :unmet_use => counted(given.other_uses, terms.name) - line.rejected.other_use
    :lowered => if is_lowered(given, terms) { 1 } else { 0 }
  }
}

// Counts a part's own units, and those inside assemblies.
pub spec fn in_all(given: Cancellation, lines: [Line], terms: Part, measure: Measure) -> Int {
  own(given, lines, terms, measure) + in_assemblies(given, lines, terms, measure)
}

// Counts the units of a part that are inside assemblies, at any depth.
pub spec fn in_assemblies(
  given: Cancellation,
  lines: [Line],
  terms: Part,
  measure: Measure,
) -> Int {
  within(given, lines, terms, measure, given.parts.size)
}

pub spec fn within(
  given: Cancellation,
  lines: [Line],
  terms: Part,
  measure: Measure,
  levels: Int,
) -> Int {
  decreases levels

  if levels <= 0 { return 0 }
  given.parts.sum(assembly => {
    per_unit(assembly.components, terms.name)
      * (own(given, lines, assembly, measure) + within(given, lines, assembly, measure, levels - 1))
  })
}
