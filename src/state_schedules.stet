// Reads a plot's schedule from its pickings and its turns. state_turns.stet says where those turns
// are saved.
part of state

// This is read from the pickings each time, so there's no copy of it to go out of date.
pub fn State.last_picked(self, plot_id: Str) -> Date {
  claim @pickings.row((plot_id, result)) is not none
  claim every day: Date {
    if @pickings.row((plot_id, day)) is not none { day <= result }
  }

  latest = @pickings.all().under(plot_id).reversed().limit(1).keys()
  (latest.first() else panic("every plot has a picking")).1
}

pub fn State.future_turn(self, plot_id: Str, today: Date) -> Turn? {
  turn = try @turns.get(plot_id)
  if turn.day > today { turn } else { none }
}

pub fn State.schedule(self, plot_id: Str, today: Date) -> Schedule {
  // A plot's range always runs from its last actual picking.
  claim result.today == today and facts.runs_from_last_picking(self, plot_id, result)

  // The crew owes each turn that it has missed, in whichever table that's saved, unless it was too
  // early by the range that settled it.
  claim facts.has_turns_as_saved(self, plot_id, result)

  @schedule_after(@last_picked(plot_id), plot_id, today)
}

// How the plot would stand if that were its last picking.
pub fn State.schedule_after(self, last_picked: Date, plot_id: Str, today: Date) -> Schedule {
  claim result.today == today and result.last_picked == last_picked
  claim facts.has_turns_as_saved(self, plot_id, result)

  settled = @settled_after(last_picked, plot_id, today)
  schedule.work_out(@terms, today, last_picked, @turns.get(plot_id)?.day, settled)
}

// Those up to the last picking are complete, so they needn't be read.
fn State.settled_after(self, last_picked: Date, plot_id: Str, today: Date) -> List<SettledTurn> {
  claim every it in result {
    facts.range_that_settled(self, plot_id, it.day, today) == it.min_days
  }

  claim every day: Date {
    if day > last_picked and facts.range_that_settled(self, plot_id, day, today) is some(min_days) {
      result.has(SettledTurn { day, min_days })
    }
  }

  proof day_keys.are_in_order(plot_id, last_picked)
  kept = @settled_ranges.all().under(plot_id).after((plot_id, last_picked)).to_list()
  recent = @settled_by_current_range(plot_id, today)
  kept.map(((key, min_days)) => SettledTurn { day: key.1, min_days })
    + recent.map(day => SettledTurn { day, min_days: @terms.min_days })
}

// The settled turns that have no row in `settled_ranges`.
fn State.settled_by_current_range(self, plot_id: Str, today: Date) -> List<Date> {
  claim every day: Date {
    result.has(day)
      == (@settled_ranges.row((plot_id, day)) is none
        and facts.range_that_settled(self, plot_id, day, today) is not none)
  }

  var found = List<Date>()
  if @earlier_turns.get(plot_id) is some(day) { found.push(day) }
  if @turns.get(plot_id) is some(turn) and turn.day < today { found.push(turn.day) }
  found.filter(day => not @settled_ranges.has((plot_id, day)))
}
