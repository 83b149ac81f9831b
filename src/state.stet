// What the server saves. Rows are held in memory, and each change is synced to a log on disk before
// the reply is sent.
part state_rules, state_schedules, state_turns

import time { Date }
import server/members
import server/private_rows { Private }
import server/saved_state
import server/store
import ../share/days
import ../share/rounds { Bushes, RoundDays, Terms }
import ../share/schedule { Schedule, SettledTurn }
import ./changes
import ./day_keys
import ./facts
import ./roles { Role }
import ./rules

// A form shows the message that follows each `where`.
pub type UserName = Text
  where not it.is_blank() and it.char_count() <= 100, "Enter a name of up to 100 characters."

pub type PlotName = Text
  where not it.is_blank() and it.char_count() <= 60, "Name the plot, in up to 60 characters."

pub type Phone = Text where it.char_count() <= 30, "Keep the number to 30 characters."
pub type Directions = Text where it.char_count() <= 200, "Keep the directions to 200 characters."

pub data Plot {
  name: PlotName,
  farmer: UserName,
  phone: Phone,
  directions: Directions,
  bushes: Bushes,
  is_paused: Bool = false,
}

pub type Tenths = Decimal(1)

pub type Kilos = Tenths
  where 0.1 <= it <= 100_000.0, "Enter a weight such as 84.5, or leave it blank."

// `kilos` is the weight of the green leaf, if it was weighed. `was_on_turn` says that the plot had
// a turn waiting on that very day, or would have but for a picking that's since been removed. That
// can't always be told once it has reserved again or been paused.
pub data Picking { kilos: Kilos?, recorded_by: Text, was_on_turn: Bool = false }

pub type Capacity = Int where 0 <= it <= 1_000_000, "Enter a number from 0 to 1,000,000."

pub type Reason = Text
  where not it.is_blank() and it.char_count() <= 60, "Say why, in up to 60 characters."

pub data SpecialDay { capacity: Capacity, reason: Reason }

// `moved_from` is the plot's old day, if a plan to catch up or a swap gave it this one instead.
pub data Turn { day: Date, bushes: Bushes, booked_by: Text, moved_from: Date? = none }

// The owner of a plot whose farmer has no account.
pub const no_account = ""

pub data PlotIndexes { account: store.Index<Text> }

pub PlotIndexes is store.Indexes<Text, Private<Plot>> {
  fn add_keys(edit self, _id: Text, plot: Private<Plot>) { @account.add(plot.owner) }
}

pub type State {
  pub terms: Terms = Terms {},
  pub special_days: store.Table<Date, SpecialDay> = store.Table(),
  pub names: store.Table<Text, UserName> = store.Table(),  // by account id

  // By id. A row's owner is its farmer's account.
  pub plots: store.Table<Text, Private<Plot>, store.InMemory, PlotIndexes> = store.Table(),

  // By plot and day. A row's owner is its plot, so it follows the plot to a new farmer.
  pub pickings: store.Table<(Text, Date), Private<Picking>> = store.Table(),

  // The next three hold the turns, and state_turns.stet says how a turn moves among them.
  pub turns: store.Table<Text, Turn> = store.Table(),  // by plot, the one that it last reserved
  pub earlier_turns: store.Table<Text, Date> = store.Table(),  // by plot
  pub settled_ranges: store.Table<(Text, Date), RoundDays> = store.Table(),  // by plot and day

  // The bushes in each day's `turns`.
  pub loads: store.Table<Date, Int> = store.Table(),
}

pub State is store.Tables

pub fn State.capacity_on(self, day: Date) -> Int {
  // The rules and the code both call this, so only this claim would notice a mistake in it.
  claim if @special_days.row(day) is some(special) {
    result == special.capacity
  } else if @terms.rest_days.has(days.weekday(day)) {
    result == 0
  } else {
    result == @terms.daily_bushes
  }

  @special_days.get(day)?.capacity else @terms.usual_capacity(day)
}

pub fn State.note_on(self, day: Date) -> Text? { @special_days.get(day)?.reason }

pub fn State.load_on(self, day: Date) -> Int { @loads.get(day) else 0 }

pub const database = saved_state.Database<State>.new()

// Users sign in with an email address that they've shown is theirs. Their session is in a cookie.
pub const store_options: saved_state.Options = saved_state.Options {
  members: members.Options {
    token_transport: :cookie,
    names: :confirmed_emails,
    top_role: Role.clerk.rank(),  // so that a clerk who leaves can be removed by another
  },
}
