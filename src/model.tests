// Plays generated weeks of a cooperative against a slow, plain model of NOTES.md, which counts days
// as numbers and keeps no totals. The two have to accept the same bookings and show the same turns.
import calls { Edit, Seen }
import random
import time { Date }
import server/backend
import server/saved_state
import ../share/days { Weekday, march }
import ../share/rounds { Terms }
import ./access
import ./catch_up
import ./helpers { unweighed }
import ./overbooking
import ./pickings
import ./places { Why }
import ./planner { Move }
import ./plots { Details }
import ./roles { Role }
import ./special_days { Setting }
import ./standing { DayOff, Summary }
import ./state { State }
import ./swaps { Side, Swap }
import ./terms
import ./turns

type PlotNumber = Int where 0 <= it <= 2
type Offset = Int where 0 <= it <= 12
type Few = Int where 1 <= it <= 4

type Special = Int where 0 <= it <= 5  // a special day's capacity

table Person | role: Role {
  clerk      | :clerk
  leader     | :crew_leader
  ann        | :farmer
  bo         | :farmer
}

// The clerk takes each step, unless it comes just after `next_by`.
type Step =
  | next_by(Person)
  | reserve(PlotNumber, Offset)
  | cancel_upcoming(PlotNumber)
  | cancel_due(PlotNumber)
  | pick(PlotNumber, Few)
  | pick_long_ago(PlotNumber, Few)
  | remove_last_picking(PlotNumber)
  | remove_previous_picking(PlotNumber)
  | recount(PlotNumber, Few)
  | hand_over(PlotNumber, Person?)
  | pause(PlotNumber)
  | resume(PlotNumber)
  | pause_and_resume(PlotNumber)
  | set_capacity(Few)
  | set_range(Few)
  | set_rest_day(Weekday?)
  | add_special_day(Offset, Special)
  | remove_special_day(Offset)
  | catch_up(PlotNumber?)  // which may leave out a plot
  | swap(PlotNumber, PlotNumber)
  | wait(Few)
  | rotate  // brings the next plot of a bigger book among the three that steps can name

// How many days after its first day a range ends.
const range_width = 2

// `settled_by` is the days to regrow at the moment when the turn was settled.
data ModelTurn { day: Int, settled_by: Int? = none, moved_from: Int? = none }

// `turns` has every day that was reserved and not moved or cancelled. `picked_on_turn` has the days
// on which the plot was picked while that day's turn was waiting.
data ModelPlot {
  registered: Int,
  bushes: Int,
  farmer: Person?,
  is_paused: Bool = false,
  picked: List<Int> = [0],
  picked_on_turn: List<Int> = [],
  turns: List<ModelTurn> = [],
}

data Model {
  today: Int = 1,
  capacity: Int = 3,
  rest_day: Weekday? = none,
  special_days: Map<Int, Int> = Map(),
  min_days: Int = 2,
  plots: List<ModelPlot>,
}

// Day 1 is a Monday.
fn Model.capacity_on(self, day: Int) -> Int {
  if @special_days.get(day) is some(special) { return special }
  if @rest_day == Weekday.all[(day - 1) % 7] { 0 } else { @capacity }
}

fn ModelPlot.last_picked(self) -> Int { @picked.max() else panic("there's always one") }

fn ModelPlot.owed(self) -> Int? {
  @turns
    .filter(turn => turn.settled_by is some(min_days) and turn.day >= @last_picked() + min_days)
    .map(turn => turn.day)
    .max()
}

fn ModelPlot.unsettled(self) -> Int? {
  @turns.first_where(turn => turn.settled_by is none and turn.day > @last_picked())?.day
}

fn Model.upcoming(self, n: Int) -> Int? {
  @plots[n].turns.first_where(turn => turn.day > @today)?.day
}

fn Model.due(self, n: Int) -> Int? {
  if @plots[n].unsettled() == @today { @today } else { @plots[n].owed() }
}

fn Model.is_too_early(self, n: Int) -> Bool {
  @plots[n].unsettled() is some(day) and day < @plots[n].last_picked() + @min_days
}

fn Model.not_ready_until(self, n: Int) -> Int? {
  ready = @plots[n].last_picked() + @min_days
  if @plots[n].owed() is not none and @today < ready { ready } else { none }
}

fn Model.is_waiting(self, n: Int, day: Int) -> Bool { @due(n) == day or @upcoming(n) == day }

// Whether the plot's turn for that day is waiting, or has been picked on it.
fn Model.is_booked(self, n: Int, day: Int) -> Bool {
  @plots[n].picked_on_turn.has(day) or @is_waiting(n, day)
}

// The latest picking before the last, or the last if it's the only one.
fn ModelPlot.previous_picking(self) -> Int {
  @picked.filter(day => day < @last_picked()).max() else @last_picked()
}

// These fall on both sides of the oldest day that can be recorded.
fn Model.long_ago(self, count: Few) -> Int { @today - 178 - count }

fn Model.pick(edit self, n: Int, day: Int) -> Bool {
  if @plots[n].picked.has(day) or @today - day > 180 { return false }
  if day == @today and @due(n) == day { @plots[n].picked_on_turn.push(day) }
  @plots[n].picked.push(day)
  true
}

fn Model.remove_picking(edit self, n: Int, day: Int) -> Bool {
  if @plots[n].picked.size == 1 { return false }
  @plots[n].picked.retain(other => other != day)
  @plots[n].picked_on_turn.retain(other => other != day)

  // That may have brought back a turn which today's picking completes.
  today = @today
  if @plots[n].picked.has(today) and @plots[n].picked.size > 1 {
    var unpicked = copy self
    unpicked.plots[n].picked.retain(other => other != today)
    if unpicked.is_waiting(n, today) { @plots[n].picked_on_turn.push(today) }
  }

  true
}

// How far today or a later day is overbooked.
fn Model.excess(self, day: Int) -> Int {
  var total = 0, is_any_waiting = false
  for n, plot in @plots {
    if @is_booked(n, day) { total += plot.bushes }
    if @is_waiting(n, day) { is_any_waiting = true }
  }

  if is_any_waiting { max(0, total - @capacity_on(day)) } else { 0 }
}

fn Model.overbooked_days(self, n: Int) -> List<Int> {
  [@due(n), @upcoming(n)].filter_map(day => day).filter(day => day >= @today and @excess(day) > 0)
}

fn Model.days_off(self, n: Int) -> List<DayOff> {
  [@due(n), @upcoming(n)]
    .filter_map(day => day)
    .filter(day => day >= @today and @capacity_on(day) == 0)
    .map(day => DayOff {
      day: march(day),
      reason: if @special_days.has(day) { "Special" } else { none },
    })
}

fn Model.settle(edit self, n: Int) {
  (today, min_days) = (@today, @min_days)
  for edit turn in @plots[n].turns {
    if turn.day <= today and turn.settled_by is none { turn.settled_by = min_days }
  }
}

fn Model.fits(self, n: Int, day: Int) -> Bool {
  var total = @plots[n].bushes
  for other, plot in @plots {
    if other != n and plot.turns.any(turn => turn.day == day) { total += plot.bushes }
  }

  day > @today and total <= @capacity_on(day)
}

fn Model.accepts(self, n: Int, day: Int) -> Bool {
  first = @plots[n].last_picked() + @min_days
  last = first + range_width
  var latest = max(last, @today) + 7
  for good_day in first..=last {
    if @fits(n, good_day) { latest = last }
  }

  first <= day <= latest and @fits(n, day) and not @plots[n].is_paused
}

fn Model.cancel_upcoming(edit self, n: Int) {
  today = @today
  @plots[n].turns.retain(turn => turn.day <= today)
}

// The turns before it go too, unless it's flagged as too early.
fn Model.cancel_due(edit self, n: Int, day: Int) {
  goes_alone = @plots[n].unsettled() == day and @is_too_early(n)
  @plots[n].turns.retain(turn => turn.day > day or (goes_alone and turn.day < day))
}

fn Model.reserve(edit self, n: Int, turn: ModelTurn) -> Bool {
  if not @accepts(n, turn.day) { return false }
  @cancel_upcoming(n)
  @settle(n)
  @plots[n].turns.push(turn)
  true
}

fn Model.latest_turn(self, n: Int) -> Int? { [@due(n), @upcoming(n)].filter_map(day => day).max() }

fn Model.moved_from(self, n: Int) -> Int? {
  @plots[n].turns.first_where(turn => turn.day > @today)?.moved_from
}

fn Model.first_day(self, n: Int) -> Int { @plots[n].last_picked() + @min_days }

fn Model.last_day(self, n: Int) -> Int { @first_day(n) + range_width }

fn Model.in_order(self) -> List<Int> {
  List
    .filled_by(@plots.size, n => n)
    .sorted_by(n => (@plots[n].last_picked(), -@plots[n].bushes, @plots[n].registered))
}

// The plots whose turns on that day are good, in order.
fn Model.good_on(self, day: Int) -> List<Int> {
  var good = List<Int>()
  picked = @plots.filter(plot => plot.picked_on_turn.has(day)).sum(plot => plot.bushes)
  for n in @in_order() {
    if not @is_waiting(n, day) or (@is_too_early(n) and @plots[n].unsettled() == day) { continue }
    taken = picked + good.sum(other => @plots[other].bushes)
    if taken + @plots[n].bushes <= @capacity_on(day) { good.push(n) }
  }

  good
}

fn Model.has_good_turn(self, n: Int) -> Bool {
  @good_on(@today).has(n) or (@upcoming(n) is some(day) and @good_on(day).has(n))
}

fn Model.why_taken(self, n: Int) -> Why? {
  if @plots[n].is_paused or @has_good_turn(n) { return none }
  if @latest_turn(n) is some(day) {
    return if day < @today { :missed } else if @is_too_early(n) { :too_early } else { :no_place }
  }

  if @plots[n].farmer is none and @first_day(n) - @today <= 2 { :no_turn } else { none }
}

fn Model.earliest(self, n: Int, from: Int, to: Int) -> Int? {
  for day in from..=to {
    if @accepts(n, day) { return day }
  }

  none
}

// Which of the `movable` plots gives way to this one, and the day that it moves to.
fn Model.giving_way(self, n: Int, movable: [Int]) -> (Int, Int)? {
  for day in @first_day(n)..=@last_day(n) {
    for other in reverse movable {
      if @upcoming(other) != day { continue }
      later = @earliest(other, day + 1, @last_day(other)) else continue
      var trial = copy self
      expect trial.reserve(other, ModelTurn { day: later })
      if trial.accepts(n, day) { return (other, later) }
    }
  }

  none
}

data ModelLine { n: Int, why: Why, move: Move, is_late: Bool }

fn Model.save_line(edit self, n: Int, why: Why, new_day: Int?) -> ModelLine {
  old_day = @latest_turn(n)
  if new_day is some(day) {
    moved_from = if old_day == day { @moved_from(n) } else { old_day }
    @cancel_upcoming(n)
    while @due(n) is some(due) { @cancel_due(n, due) }
    expect @reserve(n, ModelTurn { day, moved_from })
  }

  move = Move { from: old_day.map(march), to: new_day.map(march) }
  ModelLine { n, why, move, is_late: new_day is some(day) and day > @last_day(n) }
}

// Each line is saved as soon as it's worked out, and again if it gets a better day.
fn Model.catch_up(edit self, left_out: Int?) -> List<ModelLine> {
  before = copy self
  included = before.in_order().filter(n => left_out != n)
  var lines = List<ModelLine>()
  for n in included {
    why = before.why_taken(n) else continue
    if @earliest(n, @today, @last_day(n)) is none {
      movable = included.filter(other => {
        before.has_good_turn(other) and @due(other) is none and lines.all(it => it.n != other)
      })

      if @giving_way(n, movable) is some((other, later)) {
        lines.push(@save_line(other, :gives_way, later))
      }
    }

    new_day = @earliest(n, @today, @today + 20)
    lines.push(@save_line(n, why, new_day))
  }

  loop {
    last_time = copy lines
    for edit line in lines {
      if line.move.to is not none and not line.is_late { continue }
      latest = if line.is_late { @last_day(line.n) } else { @today + 20 }
      new_day = @earliest(line.n, @today, latest) else continue

      // The plot's farmer is only told of the final plan.
      @plots[line.n] = before.plots[line.n]
      line = @save_line(line.n, line.why, new_day)
    }

    if lines == last_time { return lines }
  }
}

fn Model.partners(self, n: Int) -> List<Int> {
  own_day = @upcoming(n) else return []
  List
    .filled_by(@plots.size, other => other)
    .filter(other => {
      @upcoming(other) is some(day)
        and day != own_day
        and @first_day(n) <= day <= @last_day(n)
        and @first_day(other) <= own_day <= @last_day(other)
    })
    .sorted_by(other => (@upcoming(other) else 0, @plots[other].registered))
}

// It's what the clerk would do by hand, if nobody could take a day meanwhile.
fn Model.swap(edit self, n: Int, other: Int) -> Bool {
  if not @partners(n).has(other) { return false }
  (own_day, other_day) = (@upcoming(n) else 0, @upcoming(other) else 0)
  @cancel_upcoming(other)
  @reserve(n, ModelTurn { day: other_day, moved_from: own_day })
    and @reserve(other, ModelTurn { day: own_day, moved_from: other_day })
}

fn Model.terms(self) -> Terms {
  Terms {
    min_days: @min_days,
    max_days: @min_days + range_width,
    daily_bushes: @capacity,
    rest_days: if @rest_day is some(day) { [day] } else { [] },
  }
}

fn Model.may(self, who: Person, step: Step) -> Bool {
  match step {
    :reserve(n, _) | :cancel_upcoming(n) | :cancel_due(n) =>
      who == :clerk or @plots[n].farmer == who
    :pick(_, _) | :pick_long_ago(_, _) | :remove_last_picking(_) | :remove_previous_picking(_) =>
      who is :clerk | :leader
    :wait(_) | :next_by(_) | :rotate => true
    else => who == :clerk
  }
}

// Returns false if the step should be refused, and the model is then thrown away.
fn Model.apply(edit self, step: Step) -> Bool {
  match step {
    :reserve(n, offset) => return @reserve(n, ModelTurn { day: @today + offset })
    :cancel_upcoming(n) => {
      if @upcoming(n) is none { return false }
      @cancel_upcoming(n)
    }
    :cancel_due(n) => @cancel_due(n, @due(n) else return false)
    :pick(n, count) => return @pick(n, @today + 1 - count)
    :pick_long_ago(n, count) => return @pick(n, @long_ago(count))
    :remove_last_picking(n) => return @remove_picking(n, @plots[n].last_picked())
    :remove_previous_picking(n) => return @remove_picking(n, @plots[n].previous_picking())
    :recount(n, bushes) => {
      has_grown = bushes > @plots[n].bushes
      @plots[n].bushes = bushes
      if has_grown and @upcoming(n) is some(day) and not @fits(n, day) { return false }
    }
    :hand_over(n, farmer) => @plots[n].farmer = farmer
    :pause(n) => (@plots[n].turns, @plots[n].is_paused) = ([], true)
    :resume(n) => @plots[n].is_paused = false
    :pause_and_resume(n) => (@plots[n].turns, @plots[n].is_paused) = ([], false)
    :set_capacity(bushes) => @capacity = bushes
    :set_range(min_days) => @min_days = min_days
    :set_rest_day(day) => @rest_day = day
    :add_special_day(offset, capacity) => {
      if @special_days.has(@today + offset) { return false }
      @special_days[@today + offset] = capacity
    }
    :remove_special_day(offset) => _ = @special_days.swap_remove(@today + offset)
    :wait(count) => for _ in 0..count {
      for n in 0..@plots.size { @settle(n) }
      @today += 1
    }
    :catch_up(left_out) => _ = @catch_up(left_out)
    :swap(n, other) => return @swap(n, other)
    :next_by(_) | :rotate => {}
  }

  true
}

fn tx_of(who: Person, day: Int) -> saved_state.Tx {
  saved_state.fake_tx(who.name, march(day).start_of_day(), who.role.rank())
}

// Makes the step's call to the real book. `wanted` are the terms that the step asks for.
fn send(edit db: State, who: Person, model: Model, ids: [Text], step: Step, wanted: Terms) {
  var tx = tx_of(who, model.today)
  seen = ids.map(id => Seen.of(turns.held(db, id, march(model.today))))
  clerk = access.author(tx_of(:clerk, model.today))
  saved = ids.map(id => plots.details_of(access.plot(db, clerk, id, :see)))
  match step {
    :reserve(n, offset) => turns.reserve(edit db, edit tx, seen[n], march(model.today + offset))
    :cancel_upcoming(n) => turns.cancel(edit db, edit tx, seen[n], march(model.upcoming(n) else 0))
    :cancel_due(n) => turns.cancel(edit db, edit tx, seen[n], march(model.due(n) else 0))
    :pick(n, count) =>
      pickings.record(edit db, edit tx, ids[n], march(model.today + 1 - count), none)
    :pick_long_ago(n, count) =>
      pickings.record(edit db, edit tx, ids[n], march(model.long_ago(count)), none)
    :remove_last_picking(n) =>
      pickings.remove(edit db, edit tx, unweighed(ids[n], march(model.plots[n].last_picked())))
    :remove_previous_picking(n) =>
      pickings.remove(edit db, edit tx, unweighed(ids[n], march(model.plots[n].previous_picking())))
    :recount(n, bushes) =>
      _ = plots.update(edit db, edit tx, ids[n], Edit.of(saved[n], Details { ..saved[n], bushes }))
    :hand_over(n, farmer) => {
      details = Details { ..saved[n], account_id: account_of(farmer) }
      _ = plots.update(edit db, edit tx, ids[n], Edit.of(saved[n], details))
    }
    :pause(n) => plots.pause(edit db, edit tx, seen[n])
    :resume(n) => plots.resume(edit db, edit tx, ids[n])
    :pause_and_resume(n) => {
      plots.pause(edit db, edit tx, seen[n])
      plots.resume(edit db, edit tx, ids[n])
    }
    :set_capacity(_) | :set_range(_) | :set_rest_day(_) => {
      _ = terms.update(edit db, edit tx, Edit.of(db.terms, wanted))

      // Whatever the model says, no terms add to the crew's work or take from it.
      expect ids.map(id => turns.held(db, id, march(model.today))) == seen.map(it => it.value)
    }
    :add_special_day(offset, capacity) =>
      special_days.add(edit db, edit tx, march(model.today + offset), capacity, "Special")
    :remove_special_day(offset) => {
      day = model.today + offset
      capacity = model.special_days.get(day) else 0
      shown = Setting { day: march(day), capacity, reason: "Special" }
      special_days.remove(edit db, edit tx, Seen.of(shown))
    }
    :catch_up(left_out) => confirm_plan(edit db, edit tx, model, ids, left_out)
    :swap(n, other) => make_swap(edit db, edit tx, model, ids, n, other)
    :wait(_) | :next_by(_) | :rotate => {}
  }
}

fn confirm_plan(
  edit db: State,
  edit tx: saved_state.Tx,
  model: Model,
  ids: [Text],
  left_out: Int?,
) {
  skipped: List<Text> = if left_out is some(n) { [ids[n]] } else { [] }
  clerk = access.author(tx_of(:clerk, model.today))
  lines = catch_up.work_out(db, clerk, march(model.today), skipped)
  var after = copy model
  expect after.catch_up(left_out) == lines.map(line => {
    n = ids.find(line.id) else panic("there are no other plots")
    ModelLine { n, why: line.why, move: line.move, is_late: line.is_late }
  })

  was = copy db
  catch_up.confirm(edit db, edit tx, skipped, Seen.of(Map.of(lines, line => (line.id, line.move))))
  for n, id in ids {
    expect_unharmed(db, was, id, march(model.today), model.has_good_turn(n))
  }
}

// This has to be so whatever the model's plan says.
fn expect_unharmed(db: State, was: State, id: Str, today: Date, had_good_turn: Bool) {
  (before, after) = (was.schedule(id, today), db.schedule(id, today))
  if after == before { return }
  expect after.upcoming is some(day)
    and day >= before.range.first
    and db.load_on(day) <= db.capacity_on(day)
    and (not had_good_turn
      or (before.due is none and before.upcoming is some(held) and held < day <= before.range.last))
}

// The swap is sent whether or not the list has it.
fn make_swap(
  edit db: State,
  edit tx: saved_state.Tx,
  model: Model,
  ids: [Text],
  n: Int,
  other: Int,
) {
  sides =
    List.filled_by(ids.size, i => Side { plot_id: ids[i], day: march(model.latest_turn(i) else 0) })

  clerk = access.author(tx_of(:clerk, model.today))
  expect swaps.partners_of(db, clerk, march(model.today), ids[n]).map(line => line.swap)
    == model.partners(n).map(i => Swap { own: sides[n], other: sides[i] })
  swaps.swap(edit db, edit tx, Seen.of(Swap { own: sides[n], other: sides[other] }))
}

fn account_of(farmer: Person?) -> Text? { "{(try farmer).name}" }

fn take_step(edit db: State, edit model: Model, ids: [Text], who: Person, step: Step) {
  var after = copy model
  is_accepted = after.apply(step) and model.may(who, step)
  is_refused = send(edit db, who, model, ids, step, after.terms()) fails _
  expect is_refused != is_accepted
  if is_accepted { model = after }
}

fn expect_same(db: State, model: Model, n: Int, id: Str) {
  plot = access.plot(db, access.author(tx_of(:clerk, model.today)), id, :see)
  today = march(model.today)
  expect_shown(standing.summary(db, plot, today, overbooking.excess_on(db, today, today)), model, n)
  for day in [model.today, model.upcoming(n) else model.today + 1] {
    expect overbooking.excess_on(db, today, march(day)) == model.excess(day)
  }
}

fn expect_shown(shown: Summary, model: Model, n: Int) {
  expect shown.schedule.range.first == march(model.plots[n].last_picked() + model.min_days)
  expect shown.schedule.upcoming == model.upcoming(n).map(march)
  expect shown.schedule.due == model.due(n).map(march)
  expect (shown.status == :paused) == model.plots[n].is_paused
  expect (shown.status == :too_early) == model.is_too_early(n)
  expect shown.schedule.not_ready_until() == model.not_ready_until(n).map(march)
  expect shown.overbooked == model.overbooked_days(n).map(march)
  expect (shown.status == :overbooked)
    == (not model.is_too_early(n) and not model.overbooked_days(n).is_empty())
}

// A farmer is shown the plots that are theirs now, each with its turns, its flag and its open days.
fn expect_same_screen(db: State, model: Model, ids: [Text], farmer: Person) {
  pages = standing.mine(backend.fake_user(farmer.name), db, march(model.today).start_of_day())
  expect pages.size == model.plots.count(plot => plot.farmer == farmer)
  for page in pages {
    n = ids.find(page.plot.id) else panic("there are no other plots")
    expect model.plots[n].farmer == farmer
    expect_shown(page.plot, model, n)
    expect page.moved_from == model.moved_from(n).map(march)
    expect page.days_off == model.days_off(n)
    open = page.offers.filter(offer => offer.verdict is :open | :open_late).map(offer => offer.day)
    var accepted = List<Int>()
    for day in model.today..model.today + 15 {
      if model.accepts(n, day) { accepted.push(day) }
    }

    expect open == accepted.map(march)
  }
}

fn play_steps(steps: [Step], plot_count: Int = 3) {
  var model = Model { plots: [] }, ids = List<Text>()
  var db = State { terms: model.terms() }, tx = tx_of(:clerk, 1)
  for person in Person.all { db.names.put(person.name, "Someone") }
  farmers: List<Person?> = [:ann, :bo, none]
  for registered in 0..plot_count {
    (bushes, farmer) = (1 + registered % 3, farmers[registered % 3])
    details = Details {
      name: "Plot {registered}",
      farmer: "Cy",
      bushes,
      account_id: account_of(farmer),
    }

    ids.push(plots.register(edit db, edit tx, details, march(0)))
    model.plots.push(ModelPlot { registered, bushes, farmer })
  }

  var who = Person.clerk
  for step in steps {
    take_step(edit db, edit model, ids, who, step)
    if step is :rotate {
      ids = ids[1..] + ids[..1]
      model.plots = model.plots[1..] + model.plots[..1]
    }

    who = if step is :next_by(next) { next } else { :clerk }
    for n, id in ids { expect_same(db, model, n, id) }
    for farmer in [Person.ann, :bo] { expect_same_screen(db, model, ids, farmer) }
  }
}

test "the book agrees with a plain model" (steps: List<Step>) { play_steps(steps) }

test "it agrees on the weeks that once showed a mistake" {
  play_steps([:reserve(0, 1), :wait(2), :set_range(3)])
  play_steps([:recount(2, 1), :reserve(2, 2), :set_capacity(1), :wait(2), :recount(2, 2)])
  play_steps([
    :reserve(0, 1), :reserve(1, 1), :wait(1), :set_capacity(2), :reserve(0, 2), :pick(0, 2),
    :pick(0, 1), :remove_previous_picking(0), :pause(0),
  ])
}

test "a plan cancels today's turn as the clerk would, with one that a mistaken picking hides" {
  play_steps([
    :reserve(0, 1), :wait(1), :pick(0, 1), :reserve(0, 2), :wait(2), :add_special_day(0, 0),
    :catch_up(none), :remove_last_picking(0),
  ])
}

// Generated steps seldom leave a plot with several turns behind it. Here each has a reservation
// every few days, among whatever else happens.
fn busy_step(edit rng: random.Rng) -> Step {
  (n, few) = (rng.below(3), 1 + rng.below(4))
  match rng.below(24) {
    0..=6 => :reserve(n, few)
    7..=10 => :wait(1)
    11..=12 => :set_range(few)
    13..=14 => :pick(n, 1 + rng.below(2))
    15 => :remove_last_picking(n)
    16 => :cancel_upcoming(n)
    17 => :cancel_due(n)
    18 => :recount(n, few)
    19 => :pause_and_resume(n)
    20 => :remove_previous_picking(n)
    else => :set_capacity(few)
  }
}

test "a busy book agrees with a plain model" (seed: Int) {
  var rng = random.new(seed), steps = List<Step>()
  for _ in 0..150 { steps.push(busy_step(edit rng)) }
  play_steps(steps)
}

test "so does one with rest days and special days" (seed: Int) {
  var rng = random.new(seed), steps = List<Step>()
  for _ in 0..150 {
    steps.push(match rng.below(20) {
      0 => :set_rest_day(Weekday.all.get(rng.below(9)))
      1..=2 => :add_special_day(rng.below(4), rng.below(6))
      3 => :remove_special_day(rng.below(4))
      else => busy_step(edit rng)
    })
  }

  play_steps(steps)
}

test "so does one where everyone tries everything, and plots change hands" (seed: Int) {
  var rng = random.new(seed), steps = List<Step>()
  for _ in 0..150 {
    if rng.below(2) == 0 { steps.push(:next_by(Person.all[rng.below(4)])) }
    steps.push(match rng.below(26) {
      0..=1 => :hand_over(rng.below(3), Person.all.get(rng.below(5)))
      2 => :pause(rng.below(3))
      3..=5 => :resume(rng.below(3))
      6 => :set_rest_day(Weekday.all.get(rng.below(9)))
      7 => :add_special_day(rng.below(4), rng.below(6))
      8 => :remove_special_day(rng.below(4))
      9 => :pick_long_ago(rng.below(3), 1 + rng.below(4))
      else => busy_step(edit rng)
    })
  }

  play_steps(steps)
}

// Here the crew's days are nearly full, and it misses most turns, so that others have to give way.
test "so does a crowded one that the clerk keeps catching up" (seed: Int) {
  var rng = random.new(seed), steps: List<Step> = [:set_range(1)]
  for _ in 0..12 {
    steps.push(:set_capacity(4))
    for _ in 0..8 {
      if rng.below(2) == 0 { steps.push(:pick(0, 1 + rng.below(2))) }
      if rng.below(3) > 0 { steps.push(:reserve(0, 1 + rng.below(2))) }
      if rng.below(4) == 0 { steps.push(:recount(0, 1 + rng.below(2))) }
      if rng.below(6) == 0 { steps.push(busy_step(edit rng)) }
      steps.push(:rotate)
    }

    if rng.below(2) == 0 { steps.push(:wait(1)) }
    if rng.below(2) == 0 { steps.push(:pick(rng.below(3), 1)) }
    if rng.below(2) == 0 { steps.push(:set_capacity(2 + rng.below(2))) }
    if rng.below(8) == 0 { steps.push(:next_by(Person.all[rng.below(4)])) }
    steps.extend([
      :catch_up(PlotNumber.of(rng.below(8))),
      :set_range(1 + rng.below(2)),
      :wait(rng.below(2) + 1),
    ])
  }

  play_steps(steps, plot_count: 8)
}

// Here most plots have a future turn, on days that are nearly full, and many have missed one too.
test "so does one where neighbours keep swapping days" (seed: Int) {
  var rng = random.new(seed), steps: List<Step> = [:set_range(1)]
  for _ in 0..10 {
    steps.extend([:set_capacity(4), :wait(1)])
    for _ in 0..5 {
      if rng.below(3) > 0 { steps.push(:pick(0, 1 + rng.below(2))) }
      steps.extend([:reserve(0, 1 + rng.below(3)), :rotate])
    }

    for _ in 0..4 {
      if rng.below(3) == 0 { steps.push(busy_step(edit rng)) }
      if rng.below(8) == 0 { steps.push(:add_special_day(rng.below(4), rng.below(6))) }
      if rng.below(8) == 0 { steps.push(:next_by(Person.all[rng.below(4)])) }
      steps.extend([:swap(0, rng.below(3)), :rotate])
    }

    if rng.below(4) == 0 { steps.push(:catch_up(none)) }
    steps.push(:set_range(1))
  }

  play_steps(steps, plot_count: 5)
}
