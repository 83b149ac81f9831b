// Which plots may swap days, and what a swap does. Only claims use these, so they're written apart
// from src/swaps.stet.
import time { Date }
import ./facts
import ./open_days
import ./state { State }
import ./swaps { Partner, Side, Swap }

// Whether the plots have those future days, which differ, and each is inside the other's range.
pub spec fn are_partners(db: State, today: Date, swap: Swap) -> Bool {
  Swap { own, other } = swap
  own.day != other.day and suits(db, today, own, other.day) and suits(db, today, other, own.day)
}

spec fn suits(db: State, today: Date, side: Side, new_day: Date) -> Bool {
  db.turns.row(side.plot_id)?.day == side.day
    and side.day > today
    and is_in_range(db, side.plot_id, new_day)
}

pub spec fn is_in_range(db: State, id: Str, day: Date) -> Bool {
  any picked: Date {
    facts.is_last_picking(db, id, picked)
      and db.terms.min_days <= time.days_between(picked, day) <= db.terms.max_days
  }
}

// Whether the plot isn't paused, and would fit on that day once the other had left it.
pub spec fn fits_in_place_of(db: State, id: Str, leaving: Side) -> Bool {
  facts.plot(db, id) is some(plot)
    and not plot.is_paused
    and db.capacity_on(leaving.day) > 0
    and plot.bushes <= open_days.room(db, leaving.plot_id, leaving.day)
}

// Whether the plot has that day for all of its bushes, as reserved by the clerk, and is told of its
// old one.
pub spec fn has_moved(db: State, was: State, from: Side, day: Date, clerk_id: Str) -> Bool {
  turn = db.turns.row(from.plot_id) else return false
  turn.day == day
    and turn.bushes == facts.plot(was, from.plot_id)?.bushes
    and turn.booked_by == clerk_id
    and turn.moved_from == from.day
}

// Whether these are all of the plot's partners and no others, each with its details as saved.
pub spec fn is_whole_list(db: State, today: Date, plot_id: Str, lines: [Partner]) -> Bool {
  turn = db.turns.row(plot_id) else return lines.is_empty()
  own = Side { plot_id, day: turn.day }
  (every it in lines { is_true_line(db, today, plot_id, it) }) and every id: Text {
    if db.plots.row(id) is not none { lists_if_partner(db, today, own, id, lines) }
  }
}

pub spec fn is_true_line(db: State, today: Date, plot_id: Str, line: Partner) -> Bool {
  line.swap.own.plot_id == plot_id
    and are_partners(db, today, line.swap)
    and facts.has_details_as_saved(db, line.swap.other.plot_id, line.details)
}

pub spec fn lists_if_partner(db: State, today: Date, own: Side, id: Str, lines: [Partner]) -> Bool {
  turn = db.turns.row(id) else return true
  pair = Swap { own, other: Side { plot_id: id, day: turn.day } }
  if are_partners(db, today, pair) {
    any it in lines { it.swap == pair }
  }
}
