// Plays generated weeks of a cooperative against a slow, plain model of NOTES.md, which counts days
// as numbers and keeps no totals. The two have to accept the same bookings and show the same turns.
import calls { Edit, Seen }
import random
import server/saved_state
import ../share/days { Weekday, march }
import ../share/rounds { Terms }
import ./access
import ./overbooking
import ./pickings
import ./plots { Details }
import ./roles { Role }
import ./special_days
import ./standing
import ./state { State }
import ./terms
import ./turns

type PlotNumber = Int where 0 <= it <= 2
type Offset = Int where 0 <= it <= 12
type Few = Int where 1 <= it <= 4

type Special = Int where 0 <= it <= 5  // a special day's capacity

type Step =
  | reserve(PlotNumber, Offset)
  | cancel_upcoming(PlotNumber)
  | cancel_due(PlotNumber)
  | pick(PlotNumber, Few)
  | remove_last_picking(PlotNumber)
  | recount(PlotNumber, Few)
  | pause_and_resume(PlotNumber)
  | set_capacity(Few)
  | set_range(Few)
  | set_rest_day(Weekday?)
  | add_special_day(Offset, Special)
  | remove_special_day(Offset)
  | wait(Few)

// How many days after its first day a range ends.
const range_width = 2

// `settled_by` is the days to regrow at the moment when the turn was settled.
data ModelTurn { day: Int, settled_by: Int? = none }

// `turns` has every day that was reserved and not moved or cancelled. `picked_on_turn` has the days
// on which the plot was picked while that day's turn was waiting.
data ModelPlot {
  bushes: Int,
  picked: List<Int> = [0],
  picked_on_turn: List<Int> = [],
  turns: List<ModelTurn> = [],
}

data Model {
  today: Int = 1,
  capacity: Int = 3,
  rest_day: Weekday? = none,
  special_days: Map<Int, Int> = Map(),
  min_days: Int = 2,
  plots: List<ModelPlot>,
}

// Day 1 is a Monday.
fn Model.capacity_on(self, day: Int) -> Int {
  if @special_days.get(day) is some(special) { return special }
  if @rest_day == Weekday.all[(day - 1) % 7] { 0 } else { @capacity }
}

fn ModelPlot.last_picked(self) -> Int { @picked.max() else panic("there's always one") }

fn ModelPlot.owed(self) -> Int? {
  @turns
    .filter(turn => turn.settled_by is some(min_days) and turn.day >= @last_picked() + min_days)
    .map(turn => turn.day)
    .max()
}

fn ModelPlot.unsettled(self) -> Int? {
  @turns.first_where(turn => turn.settled_by is none and turn.day > @last_picked())?.day
}

fn Model.upcoming(self, n: Int) -> Int? {
  @plots[n].turns.first_where(turn => turn.day > @today)?.day
}

fn Model.due(self, n: Int) -> Int? {
  if @plots[n].unsettled() == @today { @today } else { @plots[n].owed() }
}

fn Model.is_too_early(self, n: Int) -> Bool {
  @plots[n].unsettled() is some(day) and day < @plots[n].last_picked() + @min_days
}

fn Model.not_ready_until(self, n: Int) -> Int? {
  ready = @plots[n].last_picked() + @min_days
  if @plots[n].owed() is not none and @today < ready { ready } else { none }
}

fn Model.is_waiting(self, n: Int, day: Int) -> Bool { @due(n) == day or @upcoming(n) == day }

// Whether the plot's turn for that day is waiting, or has been picked on it.
fn Model.is_booked(self, n: Int, day: Int) -> Bool {
  var unpicked = copy self
  if @plots[n].picked.size > 1 { unpicked.plots[n].picked.retain(other => other != day) }
  @plots[n].picked_on_turn.has(day) or unpicked.is_waiting(n, day)
}

// How far today or a later day is overbooked.
fn Model.excess(self, day: Int) -> Int {
  var total = 0, is_any_waiting = false
  for n, plot in @plots {
    if @is_booked(n, day) { total += plot.bushes }
    if @is_waiting(n, day) { is_any_waiting = true }
  }

  if is_any_waiting { max(0, total - @capacity_on(day)) } else { 0 }
}

fn Model.overbooked_days(self, n: Int) -> List<Int> {
  [@due(n), @upcoming(n)].filter_map(day => day).filter(day => day >= @today and @excess(day) > 0)
}

fn Model.settle(edit self, n: Int) {
  (today, min_days) = (@today, @min_days)
  for edit turn in @plots[n].turns {
    if turn.day <= today and turn.settled_by is none { turn.settled_by = min_days }
  }
}

fn Model.fits(self, n: Int, day: Int) -> Bool {
  var total = @plots[n].bushes
  for other, plot in @plots {
    if other != n and plot.turns.any(turn => turn.day == day) { total += plot.bushes }
  }

  day > @today and total <= @capacity_on(day)
}

fn Model.accepts(self, n: Int, day: Int) -> Bool {
  first = @plots[n].last_picked() + @min_days
  last = first + range_width
  var latest = max(last, @today) + 7
  for good_day in first..=last {
    if @fits(n, good_day) { latest = last }
  }

  first <= day <= latest and @fits(n, day)
}

fn Model.cancel_upcoming(edit self, n: Int) {
  today = @today
  @plots[n].turns.retain(turn => turn.day <= today)
}

// The turns before it go too, unless that would lose an owed turn for one that's too early.
fn Model.cancel_due(edit self, n: Int, day: Int) {
  goes_alone = @plots[n].unsettled() == day and @is_too_early(n) and @plots[n].owed() is not none
  @plots[n].turns.retain(turn => turn.day > day or (goes_alone and turn.day < day))
}

fn Model.terms(self) -> Terms {
  Terms {
    min_days: @min_days,
    max_days: @min_days + range_width,
    daily_bushes: @capacity,
    rest_days: if @rest_day is some(day) { [day] } else { [] },
  }
}

fn clerk_on(day: Int) -> saved_state.Tx {
  saved_state.fake_tx("clerk", march(day).start_of_day(), Role.clerk.rank())
}

fn take_step(edit db: State, edit model: Model, ids: [Text], step: Step) {
  var tx = clerk_on(model.today)
  today = march(model.today)
  match step {
    :reserve(n, offset) => {
      (day, seen) = (model.today + offset, Seen.of(turns.held(db, ids[n], today)))
      is_refused = turns.reserve(edit db, edit tx, seen, march(day)) fails _
      expect is_refused != model.accepts(n, day)
      if is_refused { return }
      model.cancel_upcoming(n)
      model.settle(n)
      model.plots[n].turns.push(ModelTurn { day })
    }
    :cancel_upcoming(n) => {
      day = model.upcoming(n) else return
      turns.cancel(edit db, edit tx, Seen.of(turns.held(db, ids[n], today)), march(day))
      model.cancel_upcoming(n)
    }
    :cancel_due(n) => {
      day = model.due(n) else return
      turns.cancel(edit db, edit tx, Seen.of(turns.held(db, ids[n], today)), march(day))
      model.cancel_due(n, day)
    }
    :pick(n, count) => {
      day = model.today + 1 - count
      if model.plots[n].picked.has(day) { return }
      pickings.record(edit db, edit tx, ids[n], march(day), none)
      if day == model.today and model.due(n) == day { model.plots[n].picked_on_turn.push(day) }
      model.plots[n].picked.push(day)
    }
    :remove_last_picking(n) => {
      if model.plots[n].picked.size == 1 { return }
      day = model.plots[n].last_picked()
      pickings.remove(edit db, edit tx, ids[n], march(day))
      model.plots[n].picked.retain(other => other != day)
      model.plots[n].picked_on_turn.retain(other => other != day)
    }
    :recount(n, bushes) => {
      details = plots.details_of(access.plot(db, access.author(tx), ids[n], :see))
      change = Edit.of(details, Details { ..details, bushes })
      is_refused = plots.update(edit db, edit tx, ids[n], change) fails _
      model.plots[n].bushes = bushes
      expect is_refused
        == (bushes > details.bushes and model.upcoming(n) is some(day) and not model.fits(n, day))
      if is_refused { model.plots[n].bushes = details.bushes }
    }
    :pause_and_resume(n) => {
      plots.pause(edit db, edit tx, Seen.of(turns.held(db, ids[n], today)))
      plots.resume(edit db, edit tx, ids[n])
      model.plots[n].turns.clear()
    }
    :set_capacity(bushes) => {
      model.capacity = bushes
      _ = terms.update(edit db, edit tx, Edit.of(db.terms, model.terms()))
    }
    :set_rest_day(day) => {
      model.rest_day = day
      _ = terms.update(edit db, edit tx, Edit.of(db.terms, model.terms()))
    }
    :add_special_day(offset, capacity) => {
      day = model.today + offset
      is_refused = special_days.add(edit db, edit tx, march(day), capacity, "Special") fails _
      expect is_refused == model.special_days.has(day)
      if not is_refused { model.special_days[day] = capacity }
    }
    :remove_special_day(offset) => {
      special_days.remove(edit db, edit tx, march(model.today + offset))
      _ = model.special_days.swap_remove(model.today + offset)
    }
    :set_range(min_days) => {
      owed_before = ids.map(id => turns.held(db, id, today))
      model.min_days = min_days
      _ = terms.update(edit db, edit tx, Edit.of(db.terms, model.terms()))

      // Whatever the model says, no range adds to the crew's work or takes from it.
      expect ids.map(id => turns.held(db, id, today)) == owed_before
    }
    :wait(count) => for _ in 0..count {
      for n in 0..ids.size { model.settle(n) }
      model.today += 1
    }
  }
}

fn expect_same(db: State, model: Model, n: Int, id: Str) {
  plot = access.plot(db, access.author(clerk_on(model.today)), id, :see)
  today = march(model.today)
  shown = standing.summary(db, plot, today, overbooking.excess_on(db, today, today))
  expect shown.schedule.range.first == march(model.plots[n].last_picked() + model.min_days)
  expect shown.schedule.upcoming == model.upcoming(n).map(march)
  expect shown.schedule.due == model.due(n).map(march)
  expect (shown.status == :too_early) == model.is_too_early(n)
  expect shown.schedule.not_ready_until() == model.not_ready_until(n).map(march)
  expect shown.overbooked == model.overbooked_days(n).map(march)
  for day in [model.today, model.upcoming(n) else model.today + 1] {
    expect overbooking.excess_on(db, today, march(day)) == model.excess(day)
  }

  expect (shown.status == :overbooked)
    == (not model.is_too_early(n) and not model.overbooked_days(n).is_empty())
}

fn play_steps(steps: [Step]) {
  var model = Model { plots: [] }, ids = List<Text>()
  var db = State { terms: model.terms() }, tx = clerk_on(1)
  for bushes in 1..=3 {
    details = Details { name: "Plot {bushes}", farmer: "Cy", bushes }
    ids.push(plots.register(edit db, edit tx, details, march(0)))
    model.plots.push(ModelPlot { bushes })
  }

  for step in steps {
    take_step(edit db, edit model, ids, step)
    for n, id in ids { expect_same(db, model, n, id) }
  }
}

test "the book agrees with a plain model" (steps: List<Step>) { play_steps(steps) }

test "it agrees on the weeks that once showed a mistake" {
  play_steps([:reserve(0, 1), :wait(2), :set_range(3)])
  play_steps([:recount(2, 1), :reserve(2, 2), :set_capacity(1), :wait(2), :recount(2, 2)])
}

// Generated steps seldom leave a plot with several turns behind it. Here each has a reservation
// every few days, among whatever else happens.
fn busy_step(edit rng: random.Rng) -> Step {
  (n, few) = (rng.below(3), 1 + rng.below(4))
  match rng.below(23) {
    0..=6 => :reserve(n, few)
    7..=10 => :wait(1)
    11..=12 => :set_range(few)
    13..=14 => :pick(n, 1 + rng.below(2))
    15 => :remove_last_picking(n)
    16 => :cancel_upcoming(n)
    17 => :cancel_due(n)
    18 => :recount(n, few)
    19 => :pause_and_resume(n)
    else => :set_capacity(few)
  }
}

test "a busy book agrees with a plain model" (seed: Int) {
  var rng = random.new(seed), steps = List<Step>()
  for _ in 0..150 { steps.push(busy_step(edit rng)) }
  play_steps(steps)
}

test "so does one with rest days and special days" (seed: Int) {
  var rng = random.new(seed), steps = List<Step>()
  for _ in 0..150 {
    steps.push(match rng.below(20) {
      0 => :set_rest_day(Weekday.all.get(rng.below(9)))
      1..=2 => :add_special_day(rng.below(4), rng.below(6))
      3 => :remove_special_day(rng.below(4))
      else => busy_step(edit rng)
    })
  }

  play_steps(steps)
}
