// The register of plots, which the clerk keeps.
import calls { Edit, Seen }
import time { Date }
import unicode
import server/backend { Tx }
import server/private_rows { Private }
import ../share/days
import ../share/rounds { Bushes }
import ./access { Caller, OpenPlot }
import ./booking
import ./changes
import ./facts
import ./pickings
import ./state { Picking, Plot, State, Turn, no_account }
import ./turns { Held }

pub type PlotName = state.PlotName
pub type FarmerName = state.UserName
pub type Phone = state.Phone
pub type Directions = state.Directions

// What the clerk writes down about a plot. `account_id` is who may sign in and reserve for it.
pub data Details {
  name: PlotName,
  farmer: FarmerName,
  phone: Phone = "",
  directions: Directions = "",
  bushes: Bushes,
  account_id: Text? = none,
}

// A plot begins with one picking, for its first range to run from.
export mutation register(edit db: State, edit tx: Tx, details: Details, last_picked: Date) -> Text {
  claim identical(db, State { ..old db, plots: db.plots, pickings: db.pickings })
  claim if succeeds { facts.has_details_as_saved(db, result, details) }
  claim if succeeds { db.pickings.row((result, last_picked)) is not none }
  claim if succeeds {
    db.pickings.differs_only_at(old db.pickings, (result, last_picked))
  }

  caller = access.author(tx)
  caller.permit(:manage)
  id = tx.new_id()
  check_details(db, caller, id, details)
  pickings.check_has_come(last_picked, tx.now, field: "last_picked")
  pickings.check_is_recent(last_picked, tx.now, field: "last_picked")
  db.plots.insert(id, to_row(details, is_paused: false))
  db.pickings.put((id, last_picked), Private(id, Picking { kilos: none, recorded_by: caller.id }))
  prove facts.has_details_as_saved(db, id, details)
  id
}

export mutation update(edit db: State, edit tx: Tx, id: Text, change: Edit<Details>) -> Details {
  claim identical(db, State { ..old db, plots: db.plots, turns: db.turns, loads: db.loads })
  claim db.plots.differs_only_at(old db.plots, id) and db.turns.differs_only_at(old db.turns, id)
  claim if fails { identical(db, old db) }

  // The plot keeps its day, even if it changes hands, and stays paused if it was.
  claim db.turns.row(id)?.day == old db.turns.row(id)?.day
  claim facts.plot(db, id)?.is_paused == facts.plot(old db, id)?.is_paused
  claim if succeeds { facts.has_details_as_saved(db, id, result) }

  caller = access.author(tx)
  plot = access.plot(db, caller, id, :manage)
  details = change.over(details_of(plot))
  check_details(db, caller, id, details)
  resize_turn(edit db, id, details.bushes, days.in_kenya(tx.now))
  db.plots.put(id, to_row(details, plot.row.is_paused))
  prove facts.has_details_as_saved(db, id, details)
  details
}

// A future turn takes as much of its day as the plot has bushes, so more of them have to fit.
fn resize_turn(edit db: State, id: Str, bushes: Bushes, today: Date) {
  claim identical(db, State { ..old db, turns: db.turns, loads: db.loads })
  claim db.turns.differs_only_at(old db.turns, id)
  claim if fails { identical(db, old db) }
  claim if succeeds {
    db.turns.row(id)
      == if old db.turns.row(id) is some(turn) and turn.day > today {
        Turn { ..turn, bushes }
      } else {
        old db.turns.row(id)
      }
  }

  turn = db.future_turn(id, today) else return
  if bushes > turn.bushes and bushes > booking.room_for(db, id, turn.day) {
    fail calls.invalid(
      "That many won't fit on {days.label(turn.day)}. Move or cancel the plot's turn first.",
      field: "bushes",
    )
  }

  db.set_turn(id, Turn { ..turn, bushes })
}

// Takes a plot out of the rounds, as after pruning. That cancels the turns that the clerk saw.
export mutation pause(edit db: State, edit tx: Tx, seen: Seen<Held>) {
  spec id = seen.value.plot_id
  claim succeeds
    == (facts.is_allowed(old db, access.author(old tx), id, :manage)
      and seen.value == turns.held(old db, id, days.in_kenya(old tx.now)))
  claim if succeeds {
    changes.cancel_all(db, id) and changes.set_paused(db, old db, id, true)
  }

  claim changes.are_only_to_turns(db, State { ..old db, plots: db.plots })
  claim changes.leave_other_plots(db, old db, id)
  claim if fails { identical(db, old db) }

  plot = access.plot(db, access.author(tx), seen.value.plot_id, :manage)
  turns.check_unchanged(db, plot.id, days.in_kenya(tx.now), seen)

  // A settled turn can be dated after today, if the server's clock has been put back.
  db.clear_turns_through(plot.id, days.end_of_calendar)
  spec paused = Plot { ..plot.row, is_paused: true }
  db.plots.put(plot.id, Private(plot.owner, Plot { ..plot.row, is_paused: true }))
  prove facts.plot(db, id) == paused
}

export mutation resume(edit db: State, edit tx: Tx, id: Text) {
  claim succeeds == facts.is_allowed(old db, access.author(old tx), id, :manage)
  claim if succeeds { changes.set_paused(db, old db, id, false) }
  claim identical(db, State { ..old db, plots: db.plots })

  plot = access.plot(db, access.author(tx), id, :manage)
  db.plots.put(id, Private(plot.owner, Plot { ..plot.row, is_paused: false }))
}

pub fn details_of(plot: OpenPlot) -> Details {
  Plot { name, farmer, phone, directions, bushes, .. } = plot.row
  account_id = if plot.owner == no_account { none } else { some(plot.owner) }
  Details { name, farmer, phone, directions, bushes, account_id }
}

fn to_row(details: Details, is_paused: Bool) -> Private<Plot> {
  Details { name, farmer, phone, directions, bushes, account_id } = details
  Private(account_id else no_account, Plot { name, farmer, phone, directions, bushes, is_paused })
}

fn check_details(db: State, caller: Caller, id: Str, details: Details) {
  if details.account_id is some(account_id)
      and (account_id == no_account or not db.names.has(account_id)) {
    fail calls.invalid("That account no longer exists.", field: "account_id")
  }

  // A plot that was registered twice could hold two turns. An older book may have such a pair, so a
  // plot can always keep the names that it has.
  namesakes = access.all_plots(db, caller).filter(plot => {
    is_same_name(plot.row.name, details.name) and is_same_name(plot.row.farmer, details.farmer)
  })

  if not namesakes.is_empty() and namesakes.all(plot => plot.id != id) {
    fail calls.invalid("{details.farmer} already has a plot by that name.", field: "name")
  }
}

fn is_same_name(a: Str, b: Str) -> Bool { as_read(a) == as_read(b) }

// Leaves out what a reader wouldn't notice: case, extra spaces, unseen marks, and the shape of an
// apostrophe.
fn as_read(name: Str) -> Text {
  var seen = ""
  for char in name.chars {
    if unicode.is_default_ignorable(char) { continue }
    seen.push_char(if char is '’' | '‘' | 'ʼ' | 'ʻ' | '`' | '´' { '\'' } else { char })
  }

  unicode.name_key(unicode.words(seen).join(" "))
}
