// Two plots exchange their future days in one change, so that neither has to give its day up first.
import fields
import time { Date }
import server/backend { Now, User }
import ../share/days
import ./access
import ./plots { Details }
import ./state { State }

// A plot and its future day.
pub data Side { plot_id: Text, day: Date }

pub data Swap { own: Side, other: Side }

// A line of the list. `details` are the other plot's.
pub data Partner { details: Details, swap: Swap }

pub Partner is fields.Fields

// The plots that this one could swap with. Whether the days have room is left to the swap itself.
export query partners(user: User, db: State, now: Now, plot_id: Text) -> List<Partner> {
  (caller, today) = (access.reader(user), days.in_kenya(now))
  plot = access.plot(db, caller, plot_id, :manage)
  own = side_of(db, plot.id, today) else return []
  found = access.all_plots(db, caller).filter_map(it => {
    other = try side_of(db, it.id, today)
    if other.day == own.day { return none }
    if not is_in_range(db, own.plot_id, other.day) { return none }
    if not is_in_range(db, other.plot_id, own.day) { return none }
    some(Partner { details: plots.details_of(it), swap: Swap { own, other } })
  })

  // The sort is stable, and the register is in the order that the plots were registered.
  found.sorted_by(it => it.swap.other.day)
}

fn side_of(db: State, plot_id: Str, today: Date) -> Side? {
  turn = try db.turns.get(plot_id)
  if turn.day > today { Side { plot_id, day: turn.day } } else { none }
}

fn is_in_range(db: State, plot_id: Str, day: Date) -> Bool {
  db.terms.range_after(db.last_picked(plot_id)).timing(day) is :in_range
}
