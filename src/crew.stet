// The crew's work, a day at a time.
import time { Date }
import server/backend { Now, User }
import ../share/days
import ../share/schedule { Schedule }
import ./access { OpenPlot }
import ./day_totals
import ./facts
import ./overbooking
import ./pickings { Kilos }
import ./standing { Summary }
import ./state { State }

pub data Picked { plot: Summary, kilos: Kilos?, may_remove: Bool }

// `behind` has the turns of earlier days that still haven't been picked. It's only on today's
// sheet.
pub data Sheet {
  today: Date,
  day: Date,
  capacity: Int,
  excess: Int,
  note: Text?,
  behind: List<Summary> = [],
  to_pick: List<Summary> = [],
  picked: List<Picked> = [],
}

spec fn Sheet.is_true_of(self, db: State) -> Bool {
  (every it in @behind { facts.is_true_of(db, @today, it) })
    and (every it in @to_pick { facts.is_true_of(db, @today, it) })
    and (every it in @picked { facts.is_true_of(db, @today, it.plot) })
}

// `to_pick` has just the plots with a turn waiting on the sheet's day, and `behind` just those with
// an earlier one.
spec fn Sheet.has_right_lists(self) -> Bool {
  (every it in @to_pick { @is_to_pick(it.schedule) })
    and (every it in @behind { @is_behind(it.schedule) })
}

spec fn Sheet.has_turn_of(self, plot_id: Str, schedule: Schedule) -> Bool {
  (if @is_to_pick(schedule) {
    any it in @to_pick { it.id == plot_id }
  })
    and (if @is_behind(schedule) {
      any it in @behind { it.id == plot_id }
    })
}

spec fn Sheet.is_to_pick(self, schedule: Schedule) -> Bool {
  schedule.due == @day or schedule.upcoming == @day
}

spec fn Sheet.is_behind(self, schedule: Schedule) -> Bool {
  @day == @today and schedule.due is not none and not @is_to_pick(schedule)
}

// With no day, this gives today's.
export query sheet(user: User, db: State, now: Now, chosen_day: Date?) -> Sheet {
  claim succeeds == (access.reader(user).role != :farmer)
  claim if succeeds { result.today == days.in_kenya(now) and result.is_true_of(db) }
  claim if succeeds {
    result.day == (chosen_day else result.today) and result.has_right_lists()
  }

  claim if succeeds { result.capacity == db.capacity_on(result.day) }

  // The plots' flags go by this same total, wherever they're shown.
  claim if succeeds {
    result.excess == day_totals.excess(db, result.today, result.day)
  }

  // No plot is left off, so a turn that the crew owes is on today's sheet until it's picked.
  claim if succeeds {
    every id: Text {
      if db.plots.row(id) is not none { result.has_turn_of(id, db.schedule(id, result.today)) }
    }
  }

  plots = access.all_plots(db, access.reader(user))
  today = days.in_kenya(now)
  day = chosen_day else today
  excess = overbooking.excess_on(db, today, day)
  excess_today = if day == today { excess } else { overbooking.excess_on(db, today, today) }
  var found = Sheet { today, day, capacity: db.capacity_on(day), excess, note: db.note_on(day) }
  for done, plot in plots {
    invariant found.today == today and found.day == day and found.excess == excess
    invariant found.capacity == db.capacity_on(day)
    invariant found.is_true_of(db) and found.has_right_lists()
    invariant every it in plots[..done] { found.has_turn_of(it.id, db.schedule(it.id, today)) }

    found.add(db, plot, excess_today)
  }

  // The leaf that has waited longest comes first.
  found.behind.sort_by(plot => plot.schedule.last_picked)
  found.to_pick.sort_by(plot => plot.schedule.last_picked)
  found
}

fn Sheet.add(edit self, db: State, plot: OpenPlot, excess_today: Int) {
  proved require facts.is_saved(db, plot) and excess_today == day_totals.excess(db, @today, @today)

  summary = standing.summary(db, plot, @today, excess_today)
  (due, upcoming) = (summary.schedule.due, summary.schedule.upcoming)
  if due == @day or upcoming == @day {
    @to_pick.push(summary)
  } else if due is not none and @day == @today {
    @behind.push(summary)
  }

  if db.pickings.get((plot.id, @day)) is some(stored) {
    kilos = access.picking(plot, stored).kilos
    @picked.push(Picked { plot: summary, kilos, may_remove: pickings.has_several(db, plot.id) })
  }
}

pub data DayLoad { key day: Date, booked: Int, capacity: Int }

const outlook_days = 14

// How full the coming days are, from tomorrow on.
export query outlook(user: User, db: State, now: Now) -> List<DayLoad> {
  claim succeeds == (access.reader(user).role != :farmer)
  claim if succeeds { result.size == 14 }
  claim if succeeds {
    every it in result {
      max(0, it.booked - it.capacity) == day_totals.excess(db, days.in_kenya(now), it.day)
    }
  }

  access.reader(user).permit(:see)
  today = days.in_kenya(now)
  days.after(today, 1)
    .through(days.after(today, outlook_days))
    .map(day => DayLoad { day, booked: db.load_on(day), capacity: db.capacity_on(day) })
}
