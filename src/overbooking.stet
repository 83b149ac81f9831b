// How far a day is overbooked. The crew's sheet, the plots' flags and the special days all ask
// here, so that they agree.
import time { Date }
import ./access
import ./day_totals
import ./state { State }

// The bushes that are booked past the day's capacity, or 0 if no turn is waiting for the crew on
// it.
pub fn excess_on(db: State, today: Date, day: Date) -> Int {
  claim result == day_totals.excess(db, today, day)

  if day < today { return 0 }
  booked = if day == today { booked_today(db, today) else return 0 } else { db.load_on(day) }
  max(0, booked - db.capacity_on(day))
}

// This is none once no turn is waiting. Today's load won't do, since it drops a turn when its plot
// reserves again, and doesn't follow a recount.
fn booked_today(db: State, today: Date) -> Int? {
  claim (result is not none) == day_totals.is_any_waiting(db, today)
  claim if result is some(booked) { booked == day_totals.booked_today(db, today) }

  var booked = 0, is_any_waiting = false
  ids = db.plots.all().keys()
  for done, id in ids {
    invariant booked == ids[..done].sum(it => day_totals.bushes_today(db, it, today))
    invariant is_any_waiting == any it in ids[..done] { day_totals.is_waiting(db, it, today) }

    is_waiting = is_due_today(db, id, today)
    if is_waiting { is_any_waiting = true }
    if is_waiting or was_picked_on_turn(db, id, today) {
      booked += access.bushes(db.plots.get(id) else panic("its key was just read"))
    }
  }

  if is_any_waiting { booked } else { none }
}

pub fn is_due_today(db: State, plot_id: Str, today: Date) -> Bool {
  claim result == day_totals.is_waiting(db, plot_id, today)

  db.schedule(plot_id, today).due == today
}

// Whether the plot was picked today, for today's turn.
fn was_picked_on_turn(db: State, plot_id: Str, today: Date) -> Bool {
  claim result == day_totals.was_picked_on_turn(db, plot_id, today)

  db.pickings.get((plot_id, today)) is some(picking) and access.was_on_turn(picking)
}
