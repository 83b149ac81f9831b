// Books that are filled without a server, for tests that need many plots, or rows that no call
// would save today.
import calls { Seen }
import server/private_rows { Private }
import server/saved_state { Tx }
import ../share/days { march }
import ../share/rounds { Bushes }
import ./access
import ./catch_up
import ./planner { Line }
import ./plots { Details }
import ./roles { Role }
import ./state { Picking, Plot, State, Turn, no_account }

// Every day here is a day in March.
pub fn clerk_on(day: Int) -> Tx {
  saved_state.fake_tx("clerk", march(day).start_of_day(), Role.clerk.rank())
}

pub fn cys_plot(bushes: Bushes) -> Details { Details { name: "Plot", farmer: "Cy", bushes } }

// Saves a plot with its one picking and any turn, and tests no rule.
pub fn put_plot(edit db: State, id: Str, details: Details, picked: Int, turn: Int? = none) {
  Details { name, farmer, phone, directions, bushes, account_id } = details
  plot = Plot { name, farmer, phone, directions, bushes }
  db.plots.put(id, Private(account_id else no_account, plot))
  db.pickings.put((id, march(picked)), Private(id, Picking { kilos: none, recorded_by: "" }))
  if turn is some(day) {
    db.set_turn(id, Turn { day: march(day), bushes, booked_by: "" })
  }
}

// Has the clerk confirm that day's plan, and returns its lines.
pub fn save_plan(edit db: State, today: Int, left_out: List<Text> = []) -> List<Line> {
  var tx = clerk_on(today)
  lines = catch_up.work_out(db, access.author(tx), march(today), left_out)
  moves = Map.of(lines, line => (line.id, line.move))
  catch_up.confirm(edit db, edit tx, left_out, Seen.of(moves))
  lines
}
