// How far NOTES.md says that a day is overbooked. Only claims use these, so they're written apart
// from src/overbooking.stet.
import time { Date }
import ../share/schedule { Schedule }
import ./facts
import ./standing { Summary }
import ./state { State }

// A later day goes by its load, which `State.invariants` shows to be the sum of its turns.
pub spec fn excess(db: State, today: Date, day: Date) -> Int {
  if day < today { return 0 }
  if day > today {
    return max(0, (db.loads.row(day) else 0) - db.capacity_on(day))
  }

  if not is_any_waiting(db, today) { return 0 }
  max(0, booked_today(db, today) - db.capacity_on(today))
}

pub spec fn is_any_waiting(db: State, today: Date) -> Bool {
  any id: Text { db.plots.row(id) is not none and is_waiting(db, id, today) }
}

pub spec fn booked_today(db: State, today: Date) -> Int {
  db.plots.entries().map(row => row.0).sum(id => bushes_today(db, id, today))
}

// Today's turn counts if it's waiting or was picked today, with the bushes that its plot has now.
pub spec fn bushes_today(db: State, id: Str, today: Date) -> Int {
  plot = facts.plot(db, id) else return 0
  if is_waiting(db, id, today) or was_picked_on_turn(db, id, today) { plot.bushes } else { 0 }
}

pub spec fn is_waiting(db: State, id: Str, today: Date) -> Bool {
  any picked: Date {
    facts.is_last_picking(db, id, picked) and would_wait(db, id, picked, today)
  }
}

// The claims of `pickings.record` and `pickings.remove` say when this is set.
pub spec fn was_picked_on_turn(db: State, id: Str, today: Date) -> Bool {
  facts.picking(db, id, today)?.was_on_turn == true
}

// Only a change to the pickings can take a picked turn out of today's total. So reserving,
// cancelling and pausing never do.
pub proof fn picked_turn_stays_counted(db: State, was: State, id: Str, today: Date) {
  require identical(db.pickings, was.pickings)

  claim was_picked_on_turn(db, id, today) == was_picked_on_turn(was, id, today)
}

// Whether the plot would have a turn waiting today, if it hadn't been picked today.
pub spec fn would_wait_unpicked(db: State, id: Str, today: Date) -> Bool {
  any picked: Date {
    is_last_before(db, id, picked, today) and would_wait(db, id, picked, today)
  }
}

pub spec fn is_last_before(db: State, id: Str, picked: Date, today: Date) -> Bool {
  picked < today and db.pickings.row((id, picked)) is not none and every day: Date {
    if picked < day < today { db.pickings.row((id, day)) is none }
  }
}

// Whether the plot has a turn waiting today, if it was last picked on `picked`.
pub spec fn would_wait(db: State, id: Str, picked: Date, today: Date) -> Bool {
  (db.turns.row(id)?.day == today and picked < today)
    or facts.is_latest_owed(db, id, picked, today, today)
}

// Whether the plot is told of each overbooked day on which it has a turn waiting, and of no other.
// Nothing but "too early" or a pause is shown in place of that flag.
pub spec fn is_flagged_rightly(db: State, shown: Summary) -> Bool {
  Schedule { today, due, upcoming, .. } = shown.schedule
  var days = List<Date>()
  if due == today and excess(db, today, today) > 0 { days = days + [today] }
  if upcoming is some(day) and excess(db, today, day) > 0 { days = days + [day] }
  is_paused = facts.plot(db, shown.id)?.is_paused == true
  is_too_early = shown.schedule.unsettled is some(day) and day < shown.schedule.range.first
  shown.overbooked == days
    and (shown.status == :paused) == is_paused
    and (shown.status == :too_early) == (is_too_early and not is_paused)
    and (shown.status == :overbooked) == (days.size > 0 and not is_too_early and not is_paused)
}
