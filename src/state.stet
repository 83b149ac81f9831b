// What the server saves. Rows are held in memory, and each change is synced to a log on disk before
// the reply is sent.
part state_schedules, state_turns

import time { Date }
import server/members
import server/private_rows { Private }
import server/saved_state
import server/store
import ../share/days
import ../share/rounds { Bushes, RoundDays, Terms }
import ../share/schedule { Schedule, SettledTurn }
import ./changes
import ./day_keys
import ./facts
import ./roles { Role }
import ./rules

// A form shows the message that follows each `where`.
pub type UserName = Text
  where not it.is_blank() and it.char_count() <= 100, "Enter a name of up to 100 characters."

pub type PlotName = Text
  where not it.is_blank() and it.char_count() <= 60, "Name the plot, in up to 60 characters."

pub type Phone = Text where it.char_count() <= 30, "Keep the number to 30 characters."
pub type Directions = Text where it.char_count() <= 200, "Keep the directions to 200 characters."

pub data Plot {
  name: PlotName,
  farmer: UserName,
  phone: Phone,
  directions: Directions,
  bushes: Bushes,
  is_paused: Bool = false,
}

pub type Tenths = Decimal(1)

pub type Kilos = Tenths
  where 0.1 <= it <= 100_000.0, "Enter a weight such as 84.5, or leave it blank."

// `kilos` is the weight of the green leaf, if it was weighed. `was_on_turn` says that the plot had
// a turn waiting on that very day, or would have but for a picking that's since been removed. That
// can't always be told once it has reserved again or been paused.
pub data Picking { kilos: Kilos?, recorded_by: Text, was_on_turn: Bool = false }

pub type Capacity = Int where 0 <= it <= 1_000_000, "Enter a number from 0 to 1,000,000."

pub type Reason = Text
  where not it.is_blank() and it.char_count() <= 60, "Say why, in up to 60 characters."

pub data SpecialDay { capacity: Capacity, reason: Reason }

// `moved_from` is the plot's old day, if a plan to catch up or a swap gave it this one instead.
pub data Turn { day: Date, bushes: Bushes, booked_by: Text, moved_from: Date? = none }

// The owner of a plot whose farmer has no account.
pub const no_account = ""

pub data PlotIndexes { account: store.Index<Text> }

pub PlotIndexes is store.Indexes<Text, Private<Plot>> {
  fn add_keys(edit self, _id: Text, plot: Private<Plot>) { @account.add(plot.owner) }
}

pub type State {
  pub terms: Terms = Terms {},
  pub special_days: store.Table<Date, SpecialDay> = store.Table(),
  pub names: store.Table<Text, UserName> = store.Table(),  // by account id

  // By id. A row's owner is its farmer's account.
  pub plots: store.Table<Text, Private<Plot>, store.InMemory, PlotIndexes> = store.Table(),

  // By plot and day. A row's owner is its plot, so it follows the plot to a new farmer.
  pub pickings: store.Table<(Text, Date), Private<Picking>> = store.Table(),

  // The next three hold the turns, and state_turns.stet says how a turn moves among them.
  pub turns: store.Table<Text, Turn> = store.Table(),  // by plot, the one that it last reserved
  pub earlier_turns: store.Table<Text, Date> = store.Table(),  // by plot
  pub settled_ranges: store.Table<(Text, Date), RoundDays> = store.Table(),  // by plot and day

  // The bushes in each day's `turns`.
  pub loads: store.Table<Date, Int> = store.Table(),
}

pub State is store.Tables

pub fn State.capacity_on(self, day: Date) -> Int {
  // The rules and the code both call this, so only this claim would notice a mistake in it.
  claim if @special_days.row(day) is some(special) {
    result == special.capacity
  } else if @terms.rest_days.has(days.weekday(day)) {
    result == 0
  } else {
    result == @terms.daily_bushes
  }

  @special_days.get(day)?.capacity else @terms.usual_capacity(day)
}

pub fn State.note_on(self, day: Date) -> Text? { @special_days.get(day)?.reason }

pub fn State.load_on(self, day: Date) -> Int { @loads.get(day) else 0 }

pub const database = saved_state.Database<State>.new()

// Users sign in with an email address that they've shown is theirs. Their session is in a cookie.
pub const store_options: saved_state.Options = saved_state.Options {
  members: members.Options {
    token_transport: :cookie,
    names: :confirmed_emails,
    top_role: Role.clerk.rank(),  // so that a clerk who leaves can be removed by another
  },
}

pub State is saved_state.Stored {
  keeps_members = true
  keeps_jobs = true
  staff_role = Role.clerk.rank()

  // This runs after every change, and if a rule is broken, nothing is saved. Each is also proved
  // for every mutation, including any that's added later.
  fn rules(before: State, after: State, edit tx: saved_state.Tx) {
    // A new table won't compile until it's listed here. `invariants` covers the loads.
    State {
      terms,
      special_days,
      names,
      plots,
      pickings,
      turns: _,
      earlier_turns,
      settled_ranges: _,
      loads: _,
    } = after

    is_clerk = tx.role >= Role.clerk.rank()
    today = days.in_kenya(tx.now)

    only_own_name = names.all_changes(before.names, (id, _, _) => id == tx.user_id)
    kept_names =
      tx.keeps_rule("only a clerk can set someone else's name", is_clerk or only_own_name)
    proved require kept_names

    same_terms =
      terms == before.terms and special_days.all_changes(before.special_days, (_, _, _) => false)
    kept_terms =
      tx.keeps_rule("only a clerk can set the range or the capacity", is_clerk or same_terms)
    proved require kept_terms

    same_plots = plots.all_changes(before.plots, (_, _, _) => false)
    kept_plots = tx.keeps_rule("only a clerk can register or change a plot", is_clerk or same_plots)
    proved require kept_plots

    by_crew = tx.role >= Role.crew_leader.rank()
      or pickings.all_changes(before.pickings, (_, _, _) => false)
    kept_by_crew = tx.keeps_rule("only a crew leader or a clerk can change the pickings", by_crew)
    proved require kept_by_crew

    have_come =
      pickings.all_changes(before.pickings, (key, _, row) => row is none or key.1 <= today)
    kept_have_come = tx.keeps_rule("no picking is recorded for a day that hasn't come", have_come)
    proved require kept_have_come

    recent = rules.new_pickings_are_recent(before, after, today)
    kept_recent = tx.keeps_rule("no picking is newly saved for over 180 days ago", recent)
    proved require kept_recent

    by_farmer = is_clerk or rules.changes_only_own_turns(before, after, tx.user_id)
    kept_by_farmer = tx.keeps_rule("only its farmer or a clerk can change a plot's turn", by_farmer)
    proved require kept_by_farmer

    // `turns` has one row for each plot, so a second future turn could only be among these.
    one_turn = earlier_turns.all_new_values(before.earlier_turns, day => day, day => day <= today)
    kept_one_turn = tx.keeps_rule("a plot holds one future turn", one_turn)
    proved require kept_one_turn

    reserved = rules.earlier_turns_were_reserved(before, after)
    kept_reserved = tx.keeps_rule("only a day that was reserved becomes a settled turn", reserved)
    proved require kept_reserved

    same_range = rules.settled_turns_keep_their_range(before, after, today)
    kept_same_range = tx.keeps_rule("a settled turn keeps the range that settled it", same_range)
    proved require kept_same_range

    turns_stay = rules.turns_stay_through_other_changes(before, after)
    kept_turns_stay =
      tx.keeps_rule("new terms, pickings and edits of a plot move no turn", turns_stay)
    proved require kept_turns_stay

    regrown = rules.new_days_are_regrown(before, after, today)
    kept_regrown =
      tx.keeps_rule("a turn is reserved for a future day when the shoots have regrown", regrown)
    proved require kept_regrown

    in_rounds = rules.paused_plots_gain_no_turn(before, after)
    kept_in_rounds = tx.keeps_rule("a paused plot never gains a turn", in_rounds)
    proved require kept_in_rounds

    all_fit = rules.new_turns_fit(before, after)
    kept_all_fit = tx.keeps_rule("a booking never takes a day past its capacity", all_fit)
    proved require kept_all_fit

    all_counted = rules.turns_count_all_bushes(before, after, today)
    kept_all_counted = tx.keeps_rule("a future turn counts all of its plot's bushes", all_counted)
    proved require kept_all_counted
  }

  // These are proved too, and a new release tests them on the rows that it starts with.
  fn invariants(before: State, after: State, edit checks: saved_state.Checks) {
    picked = rules.plots_have_pickings(before, after)
    kept_picked = checks.keeps_rule("every plot has a picking for its range to run from", picked)
    proved require kept_picked

    add_up = rules.loads_add_up(before, after)
    kept_add_up = checks.keeps_rule("a day's load is the sum of its turns", add_up)
    proved require kept_add_up
  }
}
