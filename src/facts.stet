// What the saved rows say about a plot, in the words of NOTES.md. Only claims use these. They're
// written apart from the code that works out the same things, so that a slip there can't change
// them too.
import time { Date }
import ../share/schedule { Schedule }
import ./standing { Summary }
import ./state { State }

// Whether what a screen is sent about a plot is all true of the book.
pub spec fn is_true_of(db: State, today: Date, shown: Summary) -> Bool {
  shown.schedule.today == today and runs_from_last_picking(db, shown.id, shown.schedule)
}

pub spec fn runs_from_last_picking(db: State, plot_id: Str, schedule: Schedule) -> Bool {
  is_last_picking(db, plot_id, schedule.last_picked)
    and time.days_between(schedule.last_picked, schedule.range.first) == db.terms.min_days
    and time.days_between(schedule.last_picked, schedule.range.last) == db.terms.max_days
}

pub spec fn is_last_picking(db: State, plot_id: Str, day: Date) -> Bool {
  db.pickings.row((plot_id, day)) is not none and every other: Date {
    if db.pickings.row((plot_id, other)) is not none { other <= day }
  }
}
