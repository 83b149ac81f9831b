// The test of each rule in src/state_rules.stet. Each compares the saved data before and after a
// change. They're written apart from the mutations, so that a slip there can't change them too.
import time { Date }
import server/private_rows { Private }
import server/saved_state { Tx }
import ./roles { Role }
import ./state { Plot, State, no_account }

fn is_clerk(tx: Tx) -> Bool { tx.role >= Role.clerk.rank() }

pub fn only_clerk_renames_others(before: State, after: State, tx: Tx) -> Bool {
  is_clerk(tx) or after.names.all_changes(before.names, (id, _, _) => id == tx.user_id)
}

pub fn only_clerk_sets_terms(before: State, after: State, tx: Tx) -> Bool {
  is_clerk(tx)
    or (after.terms == before.terms
      and after.special_days.all_changes(before.special_days, (_, _, _) => false))
}

pub fn only_clerk_changes_plots(before: State, after: State, tx: Tx) -> Bool {
  is_clerk(tx) or after.plots.all_changes(before.plots, (_, _, _) => false)
}

pub fn only_leader_or_clerk_changes_pickings(before: State, after: State, tx: Tx) -> Bool {
  tx.role >= Role.crew_leader.rank()
    or after.pickings.all_changes(before.pickings, (_, _, _) => false)
}

pub fn only_farmer_or_clerk_changes_turns(before: State, after: State, tx: Tx) -> Bool {
  is_clerk(tx) or changes_only_own_turns(before, after, tx.user_id)
}

fn changes_only_own_turns(before: State, after: State, user_id: Str) -> Bool {
  after.turns.all_changes(before.turns, (id, _, _) => is_farmer_of(before, id, user_id))
    and after.earlier_turns.all_changes(before.earlier_turns, (id, _, _) => {
      is_farmer_of(before, id, user_id)
    })
    and after.settled_ranges.all_changes(before.settled_ranges, (key, _, _) => {
      is_farmer_of(before, key.0, user_id)
    })
}

fn is_farmer_of(db: State, plot_id: Str, user_id: Str) -> Bool {
  user_id != no_account and db.plots.get(plot_id) is some(plot) and plot.owner == user_id
}

// A clerk may change any turn, but not as a side effect. Only pausing a plot cancels its turns.
pub fn turns_stay_through_other_changes(before: State, after: State) -> Bool {
  same_facts = after.terms == before.terms
    and after.special_days.all_changes(before.special_days, (_, _, _) => false)
    and after.pickings.all_changes(before.pickings, (_, _, _) => false)
  if same_facts and after.plots.all_changes(before.plots, (_, _, _) => false) { return true }

  after.turns.all_changes(before.turns, (id, old_turn, new_turn) => {
    old_turn?.day == new_turn?.day or (new_turn is none and same_facts and is_paused(after, id))
  })
    and after.earlier_turns.all_changes(before.earlier_turns, (id, old_day, new_day) => {
      old_day == new_day or (new_day is none and same_facts and is_paused(after, id))
    })
    and after.settled_ranges.all_changes(before.settled_ranges, (key, _, new_row) => {
      new_row is not none or (same_facts and is_paused(after, key.0))
    })
}

fn is_paused(db: State, plot_id: Str) -> Bool {
  db.plots.get(plot_id) is some(plot)
    and plot.read(private_rows.read_as(plot.owner))?.is_paused == true
}

// `turns` has one row for each plot, so a second future turn could only be among these.
pub fn plots_hold_one_future_turn(before: State, after: State, today: Date) -> Bool {
  after.earlier_turns.all_new_values(before.earlier_turns, day => day, day => day <= today)
}

// Otherwise a turn could be added to today, or to what the crew owes, and pass no other rule.
pub fn earlier_turns_were_reserved(before: State, after: State) -> Bool {
  after.earlier_turns.all_changes(before.earlier_turns, (id, old_day, new_day) => {
    new_day is none or new_day == old_day or new_day == before.turns.get(id)?.day
  })
}

// Otherwise a new range could add to what the crew owes, or take from it.
pub fn settled_turns_keep_their_range(before: State, after: State, today: Date) -> Bool {
  is_new_range = after.terms.min_days != before.terms.min_days
  are_true = after.settled_ranges.all_changes(before.settled_ranges, (key, old_row, new_row) => {
    if old_row == new_row { return true }

    // A row goes only when its turn is cancelled, and is never edited.
    if new_row is none {
      return not is_new_range and not is_settled(after, key.0, key.1, today)
    }

    old_row is none and new_row == before.terms.min_days and is_settled(before, key.0, key.1, today)
  })

  are_true
    and (not is_new_range or after.plots.all().keys().all(id => has_ranges(after, id, today)))
}

fn is_settled(db: State, plot_id: Str, day: Date, today: Date) -> Bool {
  db.earlier_turns.get(plot_id) == day or (db.turns.get(plot_id)?.day == day and day < today)
}

// Whether each of the plot's settled turns has a range of its own.
fn has_ranges(db: State, plot_id: Str, today: Date) -> Bool {
  if db.earlier_turns.get(plot_id) is some(day) and not db.settled_ranges.has((plot_id, day)) {
    return false
  }

  turn = db.turns.get(plot_id) else return true
  turn.day >= today or db.settled_ranges.has((plot_id, turn.day))
}

pub fn picked_days_have_come(before: State, after: State, today: Date) -> Bool {
  after.pickings.all_changes(before.pickings, (key, _, row) => row is none or key.1 <= today)
}

// Only a new row is tested, since a saved picking stays however old it becomes.
pub fn new_pickings_are_recent(before: State, after: State, today: Date) -> Bool {
  after.pickings.all_changes(before.pickings, (key, old_row, new_row) => {
    old_row is not none or new_row is none or time.days_between(key.1, today) <= 180
  })
}

pub fn new_days_are_regrown(before: State, after: State, today: Date) -> Bool {
  after.turns.all_changes(before.turns, (id, old_turn, new_turn) => {
    turn = new_turn else return true
    if old_turn?.day == turn.day { return true }
    turn.day > today and time.days_between(before.last_picked(id), turn.day) >= after.terms.min_days
  })
}

// Other rules see to it that a settled turn was in `turns` first.
pub fn paused_plots_gain_no_turn(before: State, after: State) -> Bool {
  after.turns.all_changes(before.turns, (id, old_turn, new_turn) => {
    new_turn is none or old_turn?.day == new_turn?.day or not is_paused(after, id)
  })
}

// The clerk may lower the capacity, so a day is only tested when something is added to it.
pub fn new_turns_fit(before: State, after: State) -> Bool {
  after.turns.all_changes(before.turns, (_, old_turn, new_turn) => {
    turn = new_turn else return true
    adds_nothing =
      old_turn is some(previous) and previous.day == turn.day and previous.bushes >= turn.bushes
    adds_nothing or after.load_on(turn.day) <= after.capacity_on(turn.day)
  })
}

// Otherwise a day could be filled past its capacity by turns that count too few bushes.
pub fn turns_count_all_bushes(before: State, after: State, today: Date) -> Bool {
  after.turns.all_changes(before.turns, (id, _, _) => counts_all_bushes(after, id, today))
    and after.plots.all_changes(before.plots, (id, old_plot, new_plot) => {
      previous = old_plot else return true
      (new_plot is some(plot) and bushes_of(plot) == bushes_of(previous))
        or counts_all_bushes(after, id, today)
    })
}

fn counts_all_bushes(db: State, plot_id: Str, today: Date) -> Bool {
  turn = db.turns.get(plot_id) else return true
  if turn.day <= today { return true }
  db.plots.get(plot_id) is some(plot) and bushes_of(plot) == turn.bushes
}

fn bushes_of(plot: Private<Plot>) -> Int? { plot.read(private_rows.read_as(plot.owner))?.bushes }

pub fn plots_have_pickings(before: State, after: State) -> Bool {
  new_plots_have_one = after.plots.all_changes(before.plots, (id, old_plot, _) => {
    old_plot is not none or after.pickings.count_under(id) > 0
  })

  new_plots_have_one
    and after.pickings.all_changes(
      before.pickings,
      (key, _, _) => after.pickings.count_under(key.0) > 0,
    )
}

pub fn loads_add_up(before: State, after: State) -> Bool {
  after.turns.totals_match(
    before.turns,
    key: turn => turn.day,
    amount: turn => turn.bushes,
    totals: after.loads,
    totals_before: before.loads,
    total: load => load,
  )
}
