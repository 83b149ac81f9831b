// The crew's work, a day at a time.
import time { Date }
import server/backend { Now, User }
import ../share/days
import ./access { OpenPlot }
import ./facts
import ./overbooking
import ./pickings { Kilos }
import ./standing { Summary }
import ./state { State }

pub data Picked { plot: Summary, kilos: Kilos?, may_remove: Bool }

// `behind` has the turns of earlier days that still haven't been picked. It's only on today's
// sheet.
pub data Sheet {
  today: Date,
  day: Date,
  capacity: Int,
  excess: Int,
  note: Text?,
  behind: List<Summary> = [],
  to_pick: List<Summary> = [],
  picked: List<Picked> = [],
}

spec fn Sheet.is_true_of(self, db: State) -> Bool {
  (every it in @behind { facts.is_true_of(db, @today, it) })
    and (every it in @to_pick { facts.is_true_of(db, @today, it) })
    and (every it in @picked { facts.is_true_of(db, @today, it.plot) })
}

// With no day, this gives today's.
export query sheet(user: User, db: State, now: Now, chosen_day: Date?) -> Sheet {
  claim if succeeds { result.today == days.in_kenya(now) and result.is_true_of(db) }

  today = days.in_kenya(now)
  day = chosen_day else today
  excess = overbooking.excess_on(db, today, day)
  excess_today = if day == today { excess } else { overbooking.excess_on(db, today, today) }
  var found = Sheet { today, day, capacity: db.capacity_on(day), excess, note: db.note_on(day) }
  for plot in access.all_plots(db, access.reader(user)) { found.add(db, plot, excess_today) }

  // The leaf that has waited longest comes first.
  found.behind.sort_by(plot => plot.schedule.last_picked)
  found.to_pick.sort_by(plot => plot.schedule.last_picked)
  found
}

fn Sheet.add(edit self, db: State, plot: OpenPlot, excess_today: Int) {
  summary = standing.summary(db, plot, @today, excess_today)
  (due, upcoming) = (summary.schedule.due, summary.schedule.upcoming)
  if due == @day or upcoming == @day {
    @to_pick.push(summary)
  } else if due is not none and @day == @today {
    @behind.push(summary)
  }

  if db.pickings.get((plot.id, @day)) is some(stored) {
    kilos = access.picking(plot, stored).kilos
    @picked.push(Picked { plot: summary, kilos, may_remove: pickings.has_several(db, plot.id) })
  }
}

pub data DayLoad { key day: Date, booked: Int, capacity: Int }

const outlook_days = 14

// How full the coming days are, from tomorrow on.
export query outlook(user: User, db: State, now: Now) -> List<DayLoad> {
  access.reader(user).permit(:see)
  today = days.in_kenya(now)
  days.after(today, 1)
    .through(days.after(today, outlook_days))
    .map(day => DayLoad { day, booked: db.load_on(day), capacity: db.capacity_on(day) })
}
