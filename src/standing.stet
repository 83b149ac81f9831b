// How each plot stands, and which days it can have. Nothing here is saved, so a flag appears or
// clears as soon as a picking, a turn, the terms or the date changes.
import time { Date }
import server/backend { Now, User }
import ../share/days
import ../share/schedule { Schedule, Status }
import ./access { Caller, OpenPlot }
import ./account
import ./booking { Verdict }
import ./plots { Details }
import ./state { State }
import ./turns { Held }

pub data Summary { key id: Text, details: Details, schedule: Schedule, status: Status }

// One day that a plot could ask for. `room` counts the plot's own turn as free, and `note` is
// the clerk's reason if it's a special day.
pub data Offer { key day: Date, verdict: Verdict, room: Int, note: Text? }

pub data PlotPage {
  plot: Summary,
  held: Held,
  booked_by: Text?,  // who reserved the upcoming turn, if that wasn't the reader
  offers: List<Offer>,
  may_book: Bool,
  may_record: Bool,
  may_manage: Bool,
}

export query mine(user: User, db: State, now: Now) -> List<PlotPage> {
  caller = access.reader(user)
  access.own_plots(db, caller).map(plot => page(db, caller, plot, days.in_kenya(now)))
}

export query of_plot(user: User, db: State, now: Now, plot_id: Text) -> PlotPage {
  caller = access.reader(user)
  page(db, caller, access.plot(db, caller, plot_id, :see), days.in_kenya(now))
}

export query all(user: User, db: State, now: Now) -> List<Summary> {
  access.all_plots(db, access.reader(user)).map(plot => summary(db, plot, days.in_kenya(now)))
}

pub fn summary(db: State, plot: OpenPlot, today: Date) -> Summary {
  schedule = db.schedule(plot.id, today)
  is_overbooked = schedule.next_turn() is some(day) and db.load_on(day) > db.capacity_on(day)
  Summary {
    id: plot.id,
    details: plots.details_of(plot),
    schedule,
    status: if plot.row.is_paused { :paused } else { schedule.status(is_overbooked) },
  }
}

fn page(db: State, caller: Caller, plot: OpenPlot, today: Date) -> PlotPage {
  PlotPage {
    plot: summary(db, plot, today),
    held: turns.held(db, plot.id, today),
    booked_by: other_booker(db, caller, plot.id, today),
    offers: offers(db, plot, today),
    may_book: caller.may_book(plot),
    may_record: caller.may(:record),
    may_manage: caller.may(:manage),
  }
}

fn other_booker(db: State, caller: Caller, plot_id: Str, today: Date) -> Text? {
  turn = try db.turns.get(plot_id)
  if turn.day <= today or turn.booked_by == caller.id { return none }
  account.name_of(db, turn.booked_by)
}

fn offers(db: State, plot: OpenPlot, today: Date) -> List<Offer> {
  first = max(db.schedule(plot.id, today).range.first, days.after(today, 1))
  first.through(booking.last_offered(db, plot, today)).map(day => Offer {
    day,
    verdict: booking.verdict(db, plot, today, day),
    room: max(0, booking.room_for(db, plot.id, day)),
    note: db.note_on(day),
  })
}
