// Plays generated weeks of a cooperative against a slow, plain model of NOTES.md, which counts days
// as numbers and keeps no totals. The two have to accept the same bookings and show the same turns.
import calls { Seen }
import server/saved_state
import ../share/days { march }
import ../share/rounds { Terms }
import ./access
import ./pickings
import ./plots { Details }
import ./roles { Role }
import ./standing
import ./state { State }
import ./turns

type PlotNumber = Int where 0 <= it <= 2
type Offset = Int where 0 <= it <= 12
type Few = Int where 1 <= it <= 4

type Step =
  | reserve(PlotNumber, Offset)
  | cancel_upcoming(PlotNumber)
  | pick(PlotNumber, Few)
  | remove_last_picking(PlotNumber)
  | set_capacity(Few)
  | wait(Few)

const min_days = 2
const max_days = 4

// `turns` has every day that was reserved and not moved or cancelled. `current` is the last one,
// until it's cancelled.
data ModelPlot { bushes: Int, picked: List<Int> = [0], turns: List<Int> = [], current: Int? = none }

data Model { today: Int = 1, capacity: Int = 3, plots: List<ModelPlot> }

fn ModelPlot.last_picked(self) -> Int { @picked.max() else panic("there's always one") }

fn Model.upcoming(self, n: Int) -> Int? { @plots[n].turns.first_where(day => day > @today) }

fn Model.due(self, n: Int) -> Int? {
  plot = @plots[n]
  plot.turns
    .filter(day => {
      is_flagged_today = day == @today and plot.current == day and day > plot.last_picked()
      day <= @today and (day >= plot.last_picked() + min_days or is_flagged_today)
    })
    .max()
}

fn Model.fits(self, n: Int, day: Int) -> Bool {
  var total = @plots[n].bushes
  for other, plot in @plots {
    if other != n and plot.turns.has(day) { total += plot.bushes }
  }

  day > @today and total <= @capacity
}

fn Model.accepts(self, n: Int, day: Int) -> Bool {
  (first, last) = (@plots[n].last_picked() + min_days, @plots[n].last_picked() + max_days)
  var latest = max(last, @today) + 7
  for good_day in first..=last {
    if @fits(n, good_day) { latest = last }
  }

  first <= day <= latest and @fits(n, day)
}

fn Model.cancel_upcoming(edit self, n: Int) {
  today = @today
  @plots[n].turns.retain(day => day <= today)
  @plots[n].current = none
}

fn clerk_on(day: Int) -> saved_state.Tx {
  saved_state.fake_tx("clerk", march(day).start_of_day(), Role.clerk.rank())
}

fn take_step(edit db: State, edit model: Model, ids: [Text], step: Step) {
  var tx = clerk_on(model.today)
  today = march(model.today)
  match step {
    :reserve(n, offset) => {
      (day, seen) = (model.today + offset, Seen.of(turns.held(db, ids[n], today)))
      is_refused = turns.reserve(edit db, edit tx, seen, march(day)) fails _
      expect is_refused != model.accepts(n, day)
      if is_refused { return }
      model.cancel_upcoming(n)
      model.plots[n].turns.push(day)
      model.plots[n].current = day
    }
    :cancel_upcoming(n) => {
      day = model.upcoming(n) else return
      turns.cancel(edit db, edit tx, Seen.of(turns.held(db, ids[n], today)), march(day))
      model.cancel_upcoming(n)
    }
    :pick(n, count) => {
      day = model.today + 1 - count
      if model.plots[n].picked.has(day) { return }
      pickings.record(edit db, edit tx, ids[n], march(day), none)
      model.plots[n].picked.push(day)
    }
    :remove_last_picking(n) => {
      if model.plots[n].picked.size == 1 { return }
      day = model.plots[n].last_picked()
      pickings.remove(edit db, edit tx, ids[n], march(day))
      model.plots[n].picked.retain(other => other != day)
    }
    :set_capacity(bushes) => (db.terms.daily_bushes, model.capacity) = (bushes, bushes)
    :wait(count) => model.today += count
  }
}

fn expect_same(db: State, model: Model, n: Int, id: Str) {
  plot = access.plot(db, access.author(clerk_on(model.today)), id, :see)
  shown = standing.summary(db, plot, march(model.today))
  last_picked = model.plots[n].last_picked()
  expect shown.schedule.range.first == march(last_picked + min_days)
  expect shown.schedule.upcoming == model.upcoming(n).map(march)
  expect shown.schedule.due == model.due(n).map(march)
  waiting = [model.due(n), model.upcoming(n)].filter_map(day => day)
  expect (shown.status == :too_early) == waiting.any(day => day < last_picked + min_days)
}

test "the book agrees with a plain model" (steps: List<Step>) {
  var db = State { terms: Terms { min_days, max_days, daily_bushes: 3 } }, tx = clerk_on(1)
  var model = Model { plots: [] }, ids = List<Text>()
  for bushes in 1..=3 {
    details = Details { name: "Plot {bushes}", farmer: "Cy", bushes }
    ids.push(plots.register(edit db, edit tx, details, march(0)))
    model.plots.push(ModelPlot { bushes })
  }

  for step in steps {
    take_step(edit db, edit model, ids, step)
    for n, id in ids { expect_same(db, model, n, id) }
  }
}
