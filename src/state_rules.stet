// The list of rules that every change has to follow. Each one's test is in rules.stet.
part of state

pub State is saved_state.Stored {
  keeps_members = true
  keeps_jobs = true
  staff_role = Role.clerk.rank()

  // This runs after every change, and if a rule is broken, nothing is saved. Each is also proved
  // for every mutation, including any that's added later.
  fn rules(before: State, after: State, edit tx: saved_state.Tx) {
    // A new table won't compile until it's listed here, so give it a rule. `invariants` covers the
    // loads.
    State {
      terms: _,
      special_days: _,
      names: _,
      plots: _,
      pickings: _,
      turns: _,
      earlier_turns: _,
      settled_ranges: _,
      loads: _,
    } = after

    today = days.in_kenya(tx.now)

    own_name = rules.only_clerk_renames_others(before, after, tx)
    kept_names = tx.keeps_rule("only a clerk can set someone else's name", own_name)
    proved require kept_names

    same_terms = rules.only_clerk_sets_terms(before, after, tx)
    kept_terms = tx.keeps_rule("only a clerk can set the range or the capacity", same_terms)
    proved require kept_terms

    same_plots = rules.only_clerk_changes_plots(before, after, tx)
    kept_plots = tx.keeps_rule("only a clerk can register or change a plot", same_plots)
    proved require kept_plots

    by_crew = rules.only_leader_or_clerk_changes_pickings(before, after, tx)
    kept_by_crew = tx.keeps_rule("only a crew leader or a clerk can change the pickings", by_crew)
    proved require kept_by_crew

    have_come = rules.picked_days_have_come(before, after, today)
    kept_have_come = tx.keeps_rule("no picking is recorded for a day that hasn't come", have_come)
    proved require kept_have_come

    recent = rules.new_pickings_are_recent(before, after, today)
    kept_recent = tx.keeps_rule("no picking is newly saved for over 180 days ago", recent)
    proved require kept_recent

    by_farmer = rules.only_farmer_or_clerk_changes_turns(before, after, tx)
    kept_by_farmer = tx.keeps_rule("only its farmer or a clerk can change a plot's turn", by_farmer)
    proved require kept_by_farmer

    one_turn = rules.plots_hold_one_future_turn(before, after, today)
    kept_one_turn = tx.keeps_rule("a plot holds one future turn", one_turn)
    proved require kept_one_turn

    reserved = rules.earlier_turns_were_reserved(before, after)
    kept_reserved = tx.keeps_rule("only a day that was reserved becomes a settled turn", reserved)
    proved require kept_reserved

    same_range = rules.settled_turns_keep_their_range(before, after, today)
    kept_same_range = tx.keeps_rule("a settled turn keeps the range that settled it", same_range)
    proved require kept_same_range

    turns_stay = rules.turns_stay_through_other_changes(before, after)
    kept_turns_stay =
      tx.keeps_rule("new terms, pickings and edits of a plot move no turn", turns_stay)
    proved require kept_turns_stay

    regrown = rules.new_days_are_regrown(before, after, today)
    kept_regrown =
      tx.keeps_rule("a turn is reserved for a future day when the shoots have regrown", regrown)
    proved require kept_regrown

    in_rounds = rules.paused_plots_gain_no_turn(before, after)
    kept_in_rounds = tx.keeps_rule("a paused plot never gains a turn", in_rounds)
    proved require kept_in_rounds

    all_fit = rules.new_turns_fit(before, after)
    kept_all_fit = tx.keeps_rule("a booking never takes a day past its capacity", all_fit)
    proved require kept_all_fit

    all_counted = rules.turns_count_all_bushes(before, after, today)
    kept_all_counted = tx.keeps_rule("a future turn counts all of its plot's bushes", all_counted)
    proved require kept_all_counted
  }

  // These are proved too, and a new release tests them on the rows that it starts with.
  fn invariants(before: State, after: State, edit checks: saved_state.Checks) {
    picked = rules.plots_have_pickings(before, after)
    kept_picked = checks.keeps_rule("every plot has a picking for its range to run from", picked)
    proved require kept_picked

    add_up = rules.loads_add_up(before, after)
    kept_add_up = checks.keeps_rule("a day's load is the sum of its turns", add_up)
    proved require kept_add_up
  }
}
