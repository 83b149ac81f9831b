// What the saved rows say about a plot, in the words of NOTES.md. Only claims use these. They're
// written apart from the code that works out the same things, so that a slip there can't change
// them too.
import time { Date }
import server/private_rows { Private }
import ../share/rounds { RoundDays }
import ../share/schedule { Schedule }
import ./access { Action, Caller, OpenPlot }
import ./day_totals
import ./standing { Summary }
import ./state { Picking, Plot, State, no_account }

spec fn inside<T: Copy>(stored: Private<T>) -> T? {
  stored.read(private_rows.read_as(stored.owner))
}

pub spec fn plot(db: State, plot_id: Str) -> Plot? { inside(try db.plots.row(plot_id)) }

pub spec fn picking(db: State, plot_id: Str, day: Date) -> Picking? {
  inside(try db.pickings.row((plot_id, day)))
}

pub spec fn is_saved(db: State, opened: OpenPlot) -> Bool {
  db.plots.row(opened.id)?.owner == opened.owner and plot(db, opened.id) == opened.row
}

// The table of who may do what, for a plot that exists.
pub spec fn is_allowed(db: State, caller: Caller, plot_id: Str, action: Action) -> Bool {
  stored = db.plots.row(plot_id) else return false
  is_own = stored.owner == caller.id and caller.id != no_account
  match action {
    :see => caller.role != :farmer or is_own
    :book => caller.role == :clerk or is_own
    :record => caller.role != :farmer
    :manage => caller.role == :clerk
  }
}

// Whether what a screen is sent about a plot is all true of the book.
pub spec fn is_true_of(db: State, today: Date, shown: Summary) -> Bool {
  schedule = shown.schedule
  schedule.today == today
    and runs_from_last_picking(db, shown.id, schedule)
    and has_turns_as_saved(db, shown.id, schedule)
    and day_totals.is_flagged_rightly(db, shown)
}

pub spec fn runs_from_last_picking(db: State, plot_id: Str, schedule: Schedule) -> Bool {
  is_last_picking(db, plot_id, schedule.last_picked)
    and time.days_between(schedule.last_picked, schedule.range.first) == db.terms.min_days
    and time.days_between(schedule.last_picked, schedule.range.last) == db.terms.max_days
}

pub spec fn is_last_picking(db: State, plot_id: Str, day: Date) -> Bool {
  db.pickings.row((plot_id, day)) is not none and every other: Date {
    if db.pickings.row((plot_id, other)) is not none { other <= day }
  }
}

// This takes the schedule's word for today and for the last picking.
pub spec fn has_turns_as_saved(db: State, plot_id: Str, schedule: Schedule) -> Bool {
  Schedule { today, last_picked, owed, unsettled, due, upcoming, .. } = schedule
  reserved = db.turns.row(plot_id)?.day
  is_future = reserved is some(day) and day > today
  is_waiting_today = reserved == today and today > last_picked
  is_latest_owed(db, plot_id, last_picked, today, owed)
    and upcoming == (if is_future { reserved } else { none })
    and unsettled == (if is_future or is_waiting_today { reserved } else { none })
    and due == (if is_waiting_today { reserved } else { owed })
}

// A good turn that the crew has missed isn't forgotten, however long ago it was, and no other is
// owed. A plot that has several is listed by the latest.
pub spec fn is_latest_owed(
  db: State,
  plot_id: Str,
  picked: Date,
  today: Date,
  owed: Date?,
) -> Bool {
  (if owed is some(latest) { is_owed(db, plot_id, picked, today, latest) }) and every day: Date {
    if is_owed(db, plot_id, picked, today, day) { owed is some(latest) and latest >= day }
  }
}

// Whether the crew owes the plot's turn on `day`, if it was last picked on `picked`.
pub spec fn is_owed(db: State, plot_id: Str, picked: Date, today: Date, day: Date) -> Bool {
  range_that_settled(db, plot_id, day, today) is some(min_days)
    and time.days_between(picked, day) >= min_days
}

// The days to regrow that the plot's turn on that day goes by, or none if it has no settled one.
pub spec fn range_that_settled(db: State, plot_id: Str, day: Date, today: Date) -> RoundDays? {
  if db.settled_ranges.row((plot_id, day)) is some(min_days) { return min_days }
  has_passed = db.turns.row(plot_id)?.day == day and day < today
  if has_passed or db.earlier_turns.row(plot_id) == day { db.terms.min_days } else { none }
}
