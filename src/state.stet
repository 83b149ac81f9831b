// What the server saves, and the rules that every change has to follow. Rows are held in memory,
// and each change is synced to a log on disk before the reply is sent.
import server/members
import server/private_rows { Private }
import server/saved_state
import server/store
import ../share/rounds { Bushes, Terms }
import ./roles { Role }

// A form shows the message that follows each `where`.
pub type UserName = Text
  where not it.is_blank() and it.char_count() <= 100, "Enter a name of up to 100 characters."

pub type PlotName = Text
  where not it.is_blank() and it.char_count() <= 60, "Name the plot, in up to 60 characters."

pub type Phone = Text where it.char_count() <= 30, "Keep the number to 30 characters."
pub type Directions = Text where it.char_count() <= 200, "Keep the directions to 200 characters."

pub data Plot {
  name: PlotName,
  farmer: UserName,
  phone: Phone,
  directions: Directions,
  bushes: Bushes,
}

// The owner of a plot whose farmer has no account.
pub const no_account = ""

pub data PlotIndexes { account: store.Index<Text> }

pub PlotIndexes is store.Indexes<Text, Private<Plot>> {
  fn add_keys(edit self, _id: Text, plot: Private<Plot>) { @account.add(plot.owner) }
}

pub type State {
  pub terms: Terms = Terms {},
  pub names: store.Table<Text, UserName> = store.Table(),  // by account id

  // By id. A row's owner is its farmer's account.
  pub plots: store.Table<Text, Private<Plot>, store.InMemory, PlotIndexes> = store.Table(),
}

pub State is store.Tables

pub const database = saved_state.Database<State>.new()

// Users sign in with an email address that they've shown is theirs. Their session is in a cookie.
pub const store_options: saved_state.Options = saved_state.Options {
  members: members.Options {
    token_transport: :cookie,
    names: :confirmed_emails,
    top_role: Role.clerk.rank(),  // so that a clerk who leaves can be removed by another
  },
}

pub State is saved_state.Stored {
  keeps_members = true
  keeps_jobs = true
  staff_role = Role.clerk.rank()

  // This runs after every change. If a rule is broken, nothing is saved.
  fn rules(before: State, after: State, edit tx: saved_state.Tx) {
    State { terms, names, plots } = after
    is_clerk = tx.role >= Role.clerk.rank()

    only_own_name = names.all_changes(before.names, (id, _, _) => id == tx.user_id)
    tx.guard_rule("only a clerk can set someone else's name", is_clerk or only_own_name)

    tx.guard_rule(
      "only a clerk can set the range or the capacity",
      is_clerk or terms == before.terms,
    )

    same_plots = plots.all_changes(before.plots, (_, _, _) => false)
    tx.guard_rule("only a clerk can register or change a plot", is_clerk or same_plots)
  }
}
