// The register of plots, which the clerk keeps.
import calls
import fields
import time { Date }
import unicode
import server/backend { Tx, User }
import server/private_rows { Private }
import ../share/rounds { Bushes, Range }
import ./access { Caller, OpenPlot }
import ./pickings
import ./state { Picking, Plot, State, no_account }

pub type PlotName = state.PlotName
pub type FarmerName = state.UserName
pub type Phone = state.Phone
pub type Directions = state.Directions

// What the clerk writes down about a plot. `account_id` is who may sign in and reserve for it.
pub data Details {
  name: PlotName,
  farmer: FarmerName,
  phone: Phone = "",
  directions: Directions = "",
  bushes: Bushes,
  account_id: Text? = none,
}

pub data Listed { key id: Text, name: Text, farmer: Text, bushes: Int, range: Range }

pub Listed is fields.Fields

export query list(user: User, db: State) -> List<Listed> {
  access.all_plots(db, access.reader(user)).map(plot => Listed {
    id: plot.id,
    name: plot.row.name,
    farmer: plot.row.farmer,
    bushes: plot.row.bushes,
    range: db.terms.range_after(db.last_picked(plot.id)),
  })
}

// A plot begins with one picking, for its first range to run from.
export mutation register(edit db: State, edit tx: Tx, details: Details, last_picked: Date) -> Text {
  caller = access.author(tx)
  caller.permit(:manage)
  id = tx.new_id()
  check_details(db, caller, id, details)
  pickings.check_has_come(last_picked, tx.now, field: "last_picked")
  db.plots.insert(id, to_row(details))
  db.pickings.put((id, last_picked), Private(id, Picking { kilos: none, recorded_by: caller.id }))
  id
}

pub fn details_of(plot: OpenPlot) -> Details {
  Plot { name, farmer, phone, directions, bushes } = plot.row
  account_id = if plot.owner == no_account { none } else { some(plot.owner) }
  Details { name, farmer, phone, directions, bushes, account_id }
}

fn to_row(details: Details) -> Private<Plot> {
  Details { name, farmer, phone, directions, bushes, account_id } = details
  Private(account_id else no_account, Plot { name, farmer, phone, directions, bushes })
}

fn check_details(db: State, caller: Caller, id: Str, details: Details) {
  if details.account_id is some(account_id) and not db.names.has(account_id) {
    fail calls.invalid("That account no longer exists.", field: "account_id")
  }

  // A plot that was registered twice could hold two turns.
  is_registered = access.all_plots(db, caller).any(other => {
    other.id != id
      and is_same_name(other.row.name, details.name)
      and is_same_name(other.row.farmer, details.farmer)
  })

  if is_registered {
    fail calls.invalid("{details.farmer} already has a plot by that name.", field: "name")
  }
}

fn is_same_name(a: Str, b: Str) -> Bool { unicode.name_key(a) == unicode.name_key(b) }
