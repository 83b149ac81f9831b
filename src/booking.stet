// Which days a plot can reserve. The calendar and the mutation both ask `verdict`, so a day is
// offered exactly when it would be accepted.
import calls
import time { Date }
import ../share/days
import ../share/rounds { Range }
import ./access { OpenPlot }
import ./facts
import ./open_days
import ./state { State }

pub type Verdict = open | open_late | paused | past | too_early | too_late | resting | full

// How many days past its range a plot is offered, once no day inside it is left.
pub const late_days = 7

pub fn verdict(db: State, plot: OpenPlot, today: Date, day: Date) -> Verdict {
  proved require facts.is_saved(db, plot)
  spec picked = db.last_picked(plot.id)

  // The rules would all hold if every day were refused, so this says exactly which are open.
  claim (result == :open) == open_days.is_open(db, plot.id, picked, today, day)
  claim (result == :open_late) == open_days.is_open_late(db, plot.id, picked, today, day)
  claim result == open_days.verdict(db, plot.id, picked, today, day)

  // Nobody is offered coarse leaf while a day in their range has room.
  claim if result == :open_late { not open_days.has_room_in_range(db, plot.id, picked, today) }

  range = db.terms.range_after(db.last_picked(plot.id))
  timing = range.timing(day)
  if plot.row.is_paused { return :paused }
  if not day.is_after(today) { return :past }
  if timing is :too_early { return :too_early }
  if timing is :late and day.is_after(last_offered(db, plot, today)) { return :too_late }
  if db.capacity_on(day) == 0 { return :resting }
  if not has_room(db, plot, day) { return :full }
  if timing is :late { :open_late } else { :open }
}

// This is the end of the range, unless the plot would then be left with no day at all.
pub fn last_offered(db: State, plot: OpenPlot, today: Date) -> Date {
  proved require facts.is_saved(db, plot)
  spec picked = db.last_picked(plot.id)
  claim time.days_between(picked, result) == open_days.days_to_last(db, plot.id, picked, today)

  Range { first, last } = db.terms.range_after(db.last_picked(plot.id))
  in_range = first.through(last)
  for done, day in in_range {
    invariant every it in in_range[..done] {
      not open_days.fits_in_range(db, plot.id, picked, today, it)
    }

    if day.is_after(today) and has_room(db, plot, day) { return last }
  }

  prove every day: Date {
    if open_days.fits_in_range(db, plot.id, picked, today, day) { in_range.has(day) }
  }

  days.after(max(last, today), late_days)
}

fn has_room(db: State, plot: OpenPlot, day: Date) -> Bool {
  plot.row.bushes <= room_for(db, plot.id, day)
}

// How many bushes the crew could take from this plot, whose own turn isn't in its way.
pub fn room_for(db: State, plot_id: Str, day: Date) -> Int {
  own = if db.turns.get(plot_id) is some(turn) and turn.day == day { turn.bushes } else { 0 }
  db.capacity_on(day) - (db.load_on(day) - own)
}

// Fails with the reason if the plot can't have this day.
pub fn check_day(db: State, plot: OpenPlot, today: Date, day: Date) {
  proved require facts.is_saved(db, plot)
  claim succeeds == (verdict(db, plot, today, day) is :open | :open_late)

  range = db.terms.range_after(db.last_picked(plot.id))
  name = days.label(day)
  reason: Text = match verdict(db, plot, today, day) {
    :open | :open_late => return
    :paused => "This plot is paused. Ask the clerk to resume it."
    :past => "Turns are reserved from tomorrow on, so {name} can't be."
    :too_early => "{name} is too early. The shoots need until {days.label(range.first)}."
    :too_late =>
      "{name} is too late. Choose a day up to {days.label(last_offered(db, plot, today))}."
    :resting => "The crew isn't picking on {name}."
    :full => "The crew no longer has room for this plot on {name}. Choose another day."
  }

  fail calls.invalid(reason)
}
