// How each plot stands, and which days it can have. Nothing here is saved, so a flag appears or
// clears as soon as a picking, a turn, the terms or the date changes.
import time { Date }
import server/backend { Now, User }
import ../share/days
import ../share/schedule { Schedule, Status }
import ./access { Caller, OpenPlot }
import ./account
import ./booking { Verdict }
import ./day_totals
import ./facts
import ./open_days
import ./overbooking
import ./plots { Details }
import ./state { State, Turn, no_account }
import ./turns { Held }

pub data Summary {
  key id: Text,
  details: Details,
  schedule: Schedule,
  status: Status,
  overbooked: List<Date>,  // the overbooked days on which it has a turn waiting, with today first
}

// One day that a plot could ask for. `room` counts the plot's own turn as free, and `note` is
// the clerk's reason if it's a special day.
pub data Offer { key day: Date, verdict: Verdict, room: Int, note: Text? }

// A day whose capacity is 0. `reason` is the clerk's, if it's a special day.
pub data DayOff { day: Date, reason: Text? }

pub data PlotPage {
  plot: Summary,
  days_off: List<DayOff>,  // those on which it has a turn waiting, today or later
  held: Held,
  booked_by: Text?,   // who reserved the upcoming turn, if that wasn't the reader
  moved_from: Date?,  // the plot's old day, if a plan or a swap gave it the upcoming turn
  offers: List<Offer>,
  may_book: Bool,
  may_record: Bool,
  may_manage: Bool,
}

export query mine(user: User, db: State, now: Now) -> List<PlotPage> {
  claim succeeds and every it in result {
    facts.is_right_page(db, access.reader(user), days.in_kenya(now), it)
  }

  claim succeeds
    and if user.id != no_account {
      facts.are_farmed_by(db, user.id, result.map(it => it.plot.id))
    }

  (caller, today) = (access.reader(user), days.in_kenya(now))
  own = access.own_plots(db, caller)
  excess_today = excess_if_due(db, own, today)
  own.map(plot => page(db, caller, plot, today, excess_today))
}

export query of_plot(user: User, db: State, now: Now, plot_id: Text) -> PlotPage {
  claim succeeds == facts.is_allowed(db, access.reader(user), plot_id, :see)
  claim if succeeds {
    result.plot.id == plot_id
      and facts.is_right_page(db, access.reader(user), days.in_kenya(now), result)
  }

  (caller, today) = (access.reader(user), days.in_kenya(now))
  plot = access.plot(db, caller, plot_id, :see)
  page(db, caller, plot, today, excess_if_due(db, [plot], today))
}

// Today's excess takes a look at every plot, so a farmer with no turn today is spared it.
fn excess_if_due(db: State, shown: [OpenPlot], today: Date) -> Int {
  claim every it in shown { is_excess_for(db, it, today, result) }

  is_due = shown.any(plot => overbooking.is_due_today(db, plot.id, today))
  if is_due { overbooking.excess_on(db, today, today) } else { 0 }
}

export query all(user: User, db: State, now: Now) -> List<Summary> {
  claim succeeds == (access.reader(user).role != :farmer)
  claim if succeeds {
    every it in result { facts.is_true_of(db, days.in_kenya(now), it) }
  }

  claim if succeeds {
    result.map(it => it.id) == db.plots.entries().map(row => row.0)
  }

  register = access.all_plots(db, access.reader(user))
  today = days.in_kenya(now)
  excess_today = overbooking.excess_on(db, today, today)
  register.map(plot => summary(db, plot, today, excess_today))
}

// Today's excess only matters to a plot that has a turn waiting today.
pub spec fn is_excess_for(db: State, plot: OpenPlot, today: Date, excess_today: Int) -> Bool {
  if day_totals.is_waiting(db, plot.id, today) {
    excess_today == day_totals.excess(db, today, today)
  }
}

// The caller works out today's excess, since that's too slow to do again for each plot.
pub fn summary(db: State, plot: OpenPlot, today: Date, excess_today: Int) -> Summary {
  proved require facts.is_saved(db, plot) and is_excess_for(db, plot, today, excess_today)
  claim result.id == plot.id and facts.is_true_of(db, today, result)
  claim result.schedule == db.schedule(plot.id, today)

  schedule = db.schedule(plot.id, today)
  prove (schedule.due == today) == overbooking.is_due_today(db, plot.id, today)
  overbooked = schedule.waiting_days().filter(day => {
    (if day == today { excess_today } else { overbooking.excess_on(db, today, day) }) > 0
  })

  Summary {
    id: plot.id,
    details: plots.details_of(plot),
    schedule,
    status: if plot.row.is_paused { :paused } else { schedule.status(not overbooked.is_empty()) },
    overbooked,
  }
}

fn page(db: State, caller: Caller, plot: OpenPlot, today: Date, excess_today: Int) -> PlotPage {
  proved require facts.is_saved(db, plot) and is_excess_for(db, plot, today, excess_today)
  claim result.plot.id == plot.id and facts.is_right_page(db, caller, today, result)

  shown = summary(db, plot, today, excess_today)
  future = db.future_turn(plot.id, today)
  PlotPage {
    plot: shown,
    days_off: days_off(db, shown.schedule),
    held: turns.held(db, plot.id, today),
    booked_by: other_booker(db, caller, future),
    moved_from: future?.moved_from,
    offers: offers(db, plot, today),
    may_book: caller.may_book(plot),
    may_record: caller.may(:record),
    may_manage: caller.may(:manage),
  }
}

fn days_off(db: State, schedule: Schedule) -> List<DayOff> {
  claim facts.are_days_off(db, schedule, result)

  schedule.waiting_days()
    .filter(day => db.capacity_on(day) == 0)
    .map(day => DayOff { day, reason: db.note_on(day) })
}

fn other_booker(db: State, caller: Caller, future: Turn?) -> Text? {
  turn = try future
  if turn.booked_by == caller.id { none } else { account.name_of(db, turn.booked_by) }
}

fn offers(db: State, plot: OpenPlot, today: Date) -> List<Offer> {
  proved require facts.is_saved(db, plot)
  claim open_days.are_right(db, plot.id, db.last_picked(plot.id), today, result)
  claim open_days.is_calendar(db, plot.id, db.last_picked(plot.id), today, result)

  first = max(db.schedule(plot.id, today).range.first, days.after(today, 1))
  first.through(booking.last_offered(db, plot, today)).map(day => Offer {
    day,
    verdict: booking.verdict(db, plot, today, day),
    room: max(0, booking.room_for(db, plot.id, day)),
    note: db.note_on(day),
  })
}
