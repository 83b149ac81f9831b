// Who may see and do what. Queries and mutations get their plots from these functions, and don't
// test the caller themselves.
import calls
import server/backend { Tx, User }
import server/private_rows { Private }
import ./facts
import ./roles { Role }
import ./state { Picking, Plot, State, no_account }

// Only this module can make a Caller, so no export can ask as someone else.
pub check Caller { pub readonly id: Text, pub readonly role: Role }

pub fn reader(user: User) -> Caller {
  claim result.stands_for(user.id, user.role)

  Caller { id: user.id, role: roles.with_rank(user.role) }
}

// A mutation goes by its transaction, which is who `State.rules` judges.
pub fn author(tx: Tx) -> Caller {
  claim result.stands_for(tx.user_id, tx.role)

  Caller { id: tx.user_id, role: roles.with_rank(tx.role) }
}

// Other claims call `reader` and `author`, so only this would notice a mistake in them. The ranks
// are written out, since a saved one can't change its meaning.
spec fn Caller.stands_for(self, account_id: Str, rank: Int) -> Bool {
  @id == account_id and (@role == :clerk) == (rank >= 5) and (@role == :farmer) == (rank < 1)
}

pub type Action = see | book | record | manage

// The first row that matches wins.
table may(role: Role, action: Action, is_own_plot: Bool) -> Bool {
  :clerk       | _               | _    => true
  :crew_leader | :see or :record | _    => true
  _            | :see or :book   | true => true
  _            | _               | _    => false
}

table refusal(action: Action) -> Str {
  :see    => "Only the clerk and the crew leader can see every plot."
  :book   => "Only the plot's farmer or the clerk can change its turn."
  :record => "Only the crew leader or the clerk can record a picking."
  :manage => "Only the clerk can do that."
}

// Whether the caller may do this to any plot at all.
pub fn Caller.may(self, action: Action) -> Bool { may(@role, action, is_own_plot: false) }

pub fn Caller.permit(self, action: Action) {
  if not @may(action) { fail forbidden(action) }
}

pub fn forbidden(action: Action) -> calls.CallError { calls.forbidden(refusal(action)) }

fn Caller.farms(self, owner: Str) -> Bool { owner != no_account and owner == @id }

// A plot that the caller may see.
pub check OpenPlot { pub readonly id: Text, pub readonly owner: Text, pub readonly row: Plot }

pub fn open(caller: Caller, id: Str, stored: Private<Plot>) -> OpenPlot? {
  claim if result is not none { caller.role != :farmer or stored.owner == caller.id }

  if not may(caller.role, :see, caller.farms(stored.owner)) { return none }
  row = try stored.read(private_rows.read_as(stored.owner))
  OpenPlot { id, owner: stored.owner, row }
}

// Returns the plot if the caller may do `action` to it. Another farmer can't tell that it exists.
pub fn plot(db: State, caller: Caller, id: Str, action: Action) -> OpenPlot {
  claim succeeds == facts.is_allowed(db, caller, id, action)
  claim if succeeds { result.id == id and facts.is_saved(db, result) }

  if action is :record | :manage { caller.permit(action) }
  stored = db.plots.get(id) else fail no_such_plot()
  found = open(caller, id, stored) else fail no_such_plot()
  if not may(caller.role, action, caller.farms(stored.owner)) { fail forbidden(action) }

  found
}

fn no_such_plot() -> calls.CallError { calls.not_found("There's no such plot in your book.") }

pub fn Caller.may_book(self, seen: OpenPlot) -> Bool { may(@role, :book, @farms(seen.owner)) }

pub fn own_plots(db: State, caller: Caller) -> List<OpenPlot> {
  claim every it in result { facts.is_saved(db, it) }
  claim if caller.id != no_account { facts.are_farmed_by(db, caller.id, result.map(it => it.id)) }

  rows = db.plots.all_with_key(it => it.account, caller.id).to_list()
  prove facts.are_farmed_by(db, caller.id, rows.map(row => row.0))
  own = rows.filter_map(((id, stored)) => open(caller, id, stored))
  prove if caller.id != no_account { own.map(it => it.id) == rows.map(row => row.0) }
  own
}

pub fn all_plots(db: State, caller: Caller) -> List<OpenPlot> {
  claim if succeeds {
    result.map(it => it.id) == db.plots.entries().map(row => row.0)
      and every it in result { facts.is_saved(db, it) }
  }

  caller.permit(:see)
  db.plots.all().to_list().filter_map(((id, stored)) => open(caller, id, stored))
}

// Whoever may see a plot may see its pickings.
pub fn picking(of_plot: OpenPlot, stored: Private<Picking>) -> Picking {
  claim stored.owner == of_plot.id

  stored.read(private_rows.read_as(of_plot.id)) else panic("that picking is of another plot")
}

// Every farmer's flag depends on how much of today the other plots take, so these two are read for
// anyone. They're only for src/overbooking.stet, which gives out nothing but the day's excess.
pub fn bushes(stored: Private<Plot>) -> Int {
  stored.read(private_rows.read_as(stored.owner))?.bushes else panic("its owner can read it")
}

pub fn was_on_turn(stored: Private<Picking>) -> Bool {
  stored.read(private_rows.read_as(stored.owner))?.was_on_turn == true
}
