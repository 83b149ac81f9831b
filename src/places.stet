// Which plots a plan to catch up has to take. A waiting turn is good if it isn't too early, and has
// a place within its day's capacity.
import time { Date }
import ../share/schedule { Schedule }
import ./access { OpenPlot }
import ./plots { Details }
import ./state { State }

pub data Entry { id: Text, details: Details, schedule: Schedule, has_good_turn: Bool }

// Why a plot has a line in a plan.
pub type Why = missed | too_early | no_place | no_turn | gives_way

// The plots that aren't paused, in the order that gives them their places.
pub fn in_order(db: State, register: [OpenPlot], today: Date) -> List<Entry> {
  var entries = register.filter(plot => not plot.row.is_paused).map(plot => Entry {
    id: plot.id,
    details: plots.details_of(plot),
    schedule: db.schedule(plot.id, today),
    has_good_turn: false,
  })

  // Ids sort in the order that the plots were registered.
  entries.sort_by(it => (it.schedule.last_picked, -it.details.bushes, it.id[..]))

  var placed = Map<Date, Int>()
  placed[today] = register.sum(plot => picked_on_turn(db, plot, today))
  for edit entry in entries {
    for day in entry.schedule.waiting_days() {
      if entry.schedule.too_early_turn() == day { continue }
      total = (placed.get(day) else 0) + entry.details.bushes
      if total <= db.capacity_on(day) {
        placed[day] = total
        entry.has_good_turn = true
      }
    }
  }

  entries
}

// The bushes that the plot has already taken of today, even if it's since been paused.
fn picked_on_turn(db: State, plot: OpenPlot, today: Date) -> Int {
  stored = db.pickings.get((plot.id, today)) else return 0
  if access.picking(plot, stored).was_on_turn { plot.row.bushes } else { 0 }
}

// This is none if the plot doesn't need a new day. With several turns, it goes by the latest.
pub fn Entry.need(self) -> Why? {
  if @has_good_turn { return none }
  if @schedule.too_early_turn() is not none { return :too_early }
  if not @schedule.waiting_days().is_empty() { return :no_place }
  if @schedule.due is not none { return :missed }
  if @details.account_id is none and @schedule.is_time_to_book() { :no_turn } else { none }
}

// If the plot is neither due today nor behind, its good turn is its future one.
pub fn Entry.may_give_way(self) -> Bool { @has_good_turn and @schedule.due is none }
