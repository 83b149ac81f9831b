// How far a day is overbooked. The crew's sheet, the plots' flags and the special days all ask
// here, so that they agree.
import time { Date }
import ./access
import ./state { State }

// The bushes that are booked past the day's capacity, or 0 if no turn is waiting for the crew on
// it.
pub fn excess_on(db: State, today: Date, day: Date) -> Int {
  if day < today { return 0 }
  booked = if day == today { booked_today(db, today) else return 0 } else { db.load_on(day) }
  max(0, booked - db.capacity_on(day))
}

// This is none once no turn is waiting. Today's load won't do, since it drops a turn when its plot
// reserves again, and doesn't follow a recount.
fn booked_today(db: State, today: Date) -> Int? {
  var booked = 0, is_any_waiting = false
  for row in db.plots.all() {
    is_waiting = db.schedule(row.key(), today).due == today
    if is_waiting { is_any_waiting = true }
    if is_waiting or was_picked_on_turn(db, row.key(), today) {
      booked += access.bushes(row.value())
    }
  }

  if is_any_waiting { booked } else { none }
}

// Whether the plot was picked today, for today's turn. That turn was waiting when the picking was
// recorded, or would be now without it, as when a mistake that made it lapse has been removed.
fn was_picked_on_turn(db: State, plot_id: Str, today: Date) -> Bool {
  picking = db.pickings.get((plot_id, today)) else return false
  if access.was_on_turn(picking) { return true }
  before = db.pickings.all().under(plot_id).before((plot_id, today)).reversed().limit(1).keys()
  before.first() is some(key) and db.schedule_after(key.1, plot_id, today).due == today
}
