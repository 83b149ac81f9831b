// A slow, plain model of the book's rules, which counts days as numbers and keeps no totals.
// model_driver.tests compares it with the real book, over the weeks in model_weeks.tests.
import ../share/days { Weekday, march }
import ../share/rounds { Terms }
import ./places { Why }
import ./planner { Move }
import ./roles { Role }
import ./standing { DayOff }

pub type PlotNumber = Int where 0 <= it <= 2
type Offset = Int where 0 <= it <= 12
type Few = Int where 1 <= it <= 4

type Special = Int where 0 <= it <= 5  // a special day's capacity

pub table Person | role: Role {
  clerk          | :clerk
  leader         | :crew_leader
  ann            | :farmer
  bo             | :farmer
}

// The clerk takes each step, unless it comes just after `next_by`.
pub type Step =
  | next_by(Person)
  | reserve(PlotNumber, Offset)
  | cancel_upcoming(PlotNumber)
  | cancel_due(PlotNumber)
  | pick(PlotNumber, Few)
  | pick_long_ago(PlotNumber, Few)
  | remove_last_picking(PlotNumber)
  | remove_previous_picking(PlotNumber)
  | recount(PlotNumber, Few)
  | hand_over(PlotNumber, Person?)
  | pause(PlotNumber)
  | resume(PlotNumber)
  | pause_and_resume(PlotNumber)
  | set_capacity(Few)
  | set_range(Few)
  | set_rest_day(Weekday?)
  | add_special_day(Offset, Special)
  | remove_special_day(Offset)
  | catch_up(PlotNumber?)  // which may leave out a plot
  | swap(PlotNumber, PlotNumber)
  | wait(Few)
  | rotate  // brings the next plot of a bigger book among the three that steps can name

// How many days after its first day a range ends.
const range_width = 2

// `settled_by` is the days to regrow at the moment when the turn was settled.
data ModelTurn { day: Int, settled_by: Int? = none, moved_from: Int? = none }

// `turns` has every day that was reserved and not moved or cancelled. `picked_on_turn` has the days
// on which the plot was picked while that day's turn was waiting.
pub data ModelPlot {
  registered: Int,
  bushes: Int,
  farmer: Person?,
  is_paused: Bool = false,
  picked: List<Int> = [0],
  picked_on_turn: List<Int> = [],
  turns: List<ModelTurn> = [],
}

pub data Model {
  today: Int = 1,
  capacity: Int = 3,
  rest_day: Weekday? = none,
  special_days: Map<Int, Int> = Map(),
  min_days: Int = 2,
  plots: List<ModelPlot>,
}

// Day 1 is a Monday.
fn Model.capacity_on(self, day: Int) -> Int {
  if @special_days.get(day) is some(special) { return special }
  if @rest_day == Weekday.all[(day - 1) % 7] { 0 } else { @capacity }
}

pub fn ModelPlot.last_picked(self) -> Int { @picked.max() else panic("there's always one") }

fn ModelPlot.owed(self) -> Int? {
  @turns
    .filter(turn => turn.settled_by is some(min_days) and turn.day >= @last_picked() + min_days)
    .map(turn => turn.day)
    .max()
}

fn ModelPlot.unsettled(self) -> Int? {
  @turns.first_where(turn => turn.settled_by is none and turn.day > @last_picked())?.day
}

pub fn Model.upcoming(self, n: Int) -> Int? {
  @plots[n].turns.first_where(turn => turn.day > @today)?.day
}

pub fn Model.due(self, n: Int) -> Int? {
  if @plots[n].unsettled() == @today { @today } else { @plots[n].owed() }
}

pub fn Model.is_too_early(self, n: Int) -> Bool {
  @plots[n].unsettled() is some(day) and day < @plots[n].last_picked() + @min_days
}

pub fn Model.not_ready_until(self, n: Int) -> Int? {
  ready = @plots[n].last_picked() + @min_days
  if @plots[n].owed() is not none and @today < ready { ready } else { none }
}

fn Model.is_waiting(self, n: Int, day: Int) -> Bool { @due(n) == day or @upcoming(n) == day }

// Whether the plot's turn for that day is waiting, or has been picked on it.
fn Model.is_booked(self, n: Int, day: Int) -> Bool {
  @plots[n].picked_on_turn.has(day) or @is_waiting(n, day)
}

// The latest picking before the last, or the last if it's the only one.
pub fn ModelPlot.previous_picking(self) -> Int {
  @picked.filter(day => day < @last_picked()).max() else @last_picked()
}

// These fall on both sides of the oldest day that can be recorded.
pub fn Model.long_ago(self, count: Few) -> Int { @today - 178 - count }

fn Model.pick(edit self, n: Int, day: Int) -> Bool {
  if @plots[n].picked.has(day) or @today - day > 180 { return false }
  if day == @today and @due(n) == day { @plots[n].picked_on_turn.push(day) }
  @plots[n].picked.push(day)
  true
}

fn Model.remove_picking(edit self, n: Int, day: Int) -> Bool {
  if @plots[n].picked.size == 1 { return false }
  @plots[n].picked.retain(other => other != day)
  @plots[n].picked_on_turn.retain(other => other != day)

  // That may have brought back a turn which today's picking completes.
  today = @today
  if @plots[n].picked.has(today) and @plots[n].picked.size > 1 {
    var unpicked = copy self
    unpicked.plots[n].picked.retain(other => other != today)
    if unpicked.is_waiting(n, today) { @plots[n].picked_on_turn.push(today) }
  }

  true
}

// How far today or a later day is overbooked.
pub fn Model.excess(self, day: Int) -> Int {
  var total = 0, is_any_waiting = false
  for n, plot in @plots {
    if @is_booked(n, day) { total += plot.bushes }
    if @is_waiting(n, day) { is_any_waiting = true }
  }

  if is_any_waiting { max(0, total - @capacity_on(day)) } else { 0 }
}

pub fn Model.overbooked_days(self, n: Int) -> List<Int> {
  [@due(n), @upcoming(n)].filter_map(day => day).filter(day => day >= @today and @excess(day) > 0)
}

pub fn Model.days_off(self, n: Int) -> List<DayOff> {
  [@due(n), @upcoming(n)]
    .filter_map(day => day)
    .filter(day => day >= @today and @capacity_on(day) == 0)
    .map(day => DayOff {
      day: march(day),
      reason: if @special_days.has(day) { "Special" } else { none },
    })
}

fn Model.settle(edit self, n: Int) {
  (today, min_days) = (@today, @min_days)
  for edit turn in @plots[n].turns {
    if turn.day <= today and turn.settled_by is none { turn.settled_by = min_days }
  }
}

fn Model.fits(self, n: Int, day: Int) -> Bool {
  var total = @plots[n].bushes
  for other, plot in @plots {
    if other != n and plot.turns.any(turn => turn.day == day) { total += plot.bushes }
  }

  day > @today and total <= @capacity_on(day)
}

pub fn Model.accepts(self, n: Int, day: Int) -> Bool {
  first = @plots[n].last_picked() + @min_days
  last = first + range_width
  var latest = max(last, @today) + 7
  for in_range in first..=last {
    if @fits(n, in_range) { latest = last }
  }

  first <= day <= latest and @fits(n, day) and not @plots[n].is_paused
}

fn Model.cancel_upcoming(edit self, n: Int) {
  today = @today
  @plots[n].turns.retain(turn => turn.day <= today)
}

// The turns before it go too, unless it's flagged as too early.
fn Model.cancel_due(edit self, n: Int, day: Int) {
  goes_alone = @plots[n].unsettled() == day and @is_too_early(n)
  @plots[n].turns.retain(turn => turn.day > day or (goes_alone and turn.day < day))
}

fn Model.reserve(edit self, n: Int, turn: ModelTurn) -> Bool {
  if not @accepts(n, turn.day) { return false }
  @cancel_upcoming(n)
  @settle(n)
  @plots[n].turns.push(turn)
  true
}

pub fn Model.latest_turn(self, n: Int) -> Int? {
  [@due(n), @upcoming(n)].filter_map(day => day).max()
}

pub fn Model.moved_from(self, n: Int) -> Int? {
  @plots[n].turns.first_where(turn => turn.day > @today)?.moved_from
}

fn Model.first_day(self, n: Int) -> Int { @plots[n].last_picked() + @min_days }

fn Model.last_day(self, n: Int) -> Int { @first_day(n) + range_width }

fn Model.in_order(self) -> List<Int> {
  List
    .filled_by(@plots.size, n => n)
    .sorted_by(n => (@plots[n].last_picked(), -@plots[n].bushes, @plots[n].registered))
}

// The plots whose turns on that day are good, in order.
fn Model.good_on(self, day: Int) -> List<Int> {
  var good = List<Int>()
  picked = @plots.filter(plot => plot.picked_on_turn.has(day)).sum(plot => plot.bushes)
  for n in @in_order() {
    if not @is_waiting(n, day) or (@is_too_early(n) and @plots[n].unsettled() == day) { continue }
    taken = picked + good.sum(other => @plots[other].bushes)
    if taken + @plots[n].bushes <= @capacity_on(day) { good.push(n) }
  }

  good
}

pub fn Model.has_good_turn(self, n: Int) -> Bool {
  @good_on(@today).has(n) or (@upcoming(n) is some(day) and @good_on(day).has(n))
}

fn Model.why_taken(self, n: Int) -> Why? {
  if @plots[n].is_paused or @has_good_turn(n) { return none }
  if @latest_turn(n) is some(day) {
    return if day < @today { :missed } else if @is_too_early(n) { :too_early } else { :no_place }
  }

  if @plots[n].farmer is none and @first_day(n) - @today <= 2 { :no_turn } else { none }
}

fn Model.earliest(self, n: Int, from: Int, to: Int) -> Int? {
  for day in from..=to {
    if @accepts(n, day) { return day }
  }

  none
}

// Which of the `movable` plots gives way to this one, and the day that it moves to.
fn Model.giving_way(self, n: Int, movable: [Int]) -> (Int, Int)? {
  for day in @first_day(n)..=@last_day(n) {
    for other in reverse movable {
      if @upcoming(other) != day { continue }
      later = @earliest(other, day + 1, @last_day(other)) else continue
      var trial = copy self
      expect trial.reserve(other, ModelTurn { day: later })
      if trial.accepts(n, day) { return (other, later) }
    }
  }

  none
}

pub data ModelLine { n: Int, why: Why, move: Move, is_late: Bool }

fn Model.save_line(edit self, n: Int, why: Why, new_day: Int?) -> ModelLine {
  old_day = @latest_turn(n)
  if new_day is some(day) {
    moved_from = if old_day == day { @moved_from(n) } else { old_day }
    @cancel_upcoming(n)
    while @due(n) is some(due) { @cancel_due(n, due) }
    expect @reserve(n, ModelTurn { day, moved_from })
  }

  move = Move { from: old_day.map(march), to: new_day.map(march) }
  ModelLine { n, why, move, is_late: new_day is some(day) and day > @last_day(n) }
}

// Each line is saved as soon as it's worked out, and again if it gets a better day.
pub fn Model.catch_up(edit self, left_out: Int?) -> List<ModelLine> {
  before = copy self
  included = before.in_order().filter(n => left_out != n)
  var lines = List<ModelLine>()
  for n in included {
    why = before.why_taken(n) else continue
    if @earliest(n, @today, @last_day(n)) is none {
      movable = included.filter(other => {
        before.has_good_turn(other) and @due(other) is none and lines.all(it => it.n != other)
      })

      if @giving_way(n, movable) is some((other, later)) {
        lines.push(@save_line(other, :gives_way, later))
      }
    }

    new_day = @earliest(n, @today, @today + 20)
    lines.push(@save_line(n, why, new_day))
  }

  loop {
    last_time = copy lines
    for edit line in lines {
      if line.move.to is not none and not line.is_late { continue }
      latest = if line.is_late { @last_day(line.n) } else { @today + 20 }
      new_day = @earliest(line.n, @today, latest) else continue

      // The plot's farmer is only told of the final plan.
      @plots[line.n] = before.plots[line.n]
      line = @save_line(line.n, line.why, new_day)
    }

    if lines == last_time { return lines }
  }
}

pub fn Model.partners(self, n: Int) -> List<Int> {
  own_day = @upcoming(n) else return []
  List
    .filled_by(@plots.size, other => other)
    .filter(other => {
      @upcoming(other) is some(day)
        and day != own_day
        and @first_day(n) <= day <= @last_day(n)
        and @first_day(other) <= own_day <= @last_day(other)
    })
    .sorted_by(other => (@upcoming(other) else 0, @plots[other].registered))
}

// It's what the clerk would do by hand, if nobody could take a day meanwhile.
fn Model.swap(edit self, n: Int, other: Int) -> Bool {
  if not @partners(n).has(other) { return false }
  (own_day, other_day) = (@upcoming(n) else 0, @upcoming(other) else 0)
  @cancel_upcoming(other)
  @reserve(n, ModelTurn { day: other_day, moved_from: own_day })
    and @reserve(other, ModelTurn { day: own_day, moved_from: other_day })
}

pub fn Model.terms(self) -> Terms {
  Terms {
    min_days: @min_days,
    max_days: @min_days + range_width,
    daily_bushes: @capacity,
    rest_days: if @rest_day is some(day) { [day] } else { [] },
  }
}

pub fn Model.may(self, who: Person, step: Step) -> Bool {
  match step {
    :reserve(n, _) | :cancel_upcoming(n) | :cancel_due(n) =>
      who == :clerk or @plots[n].farmer == who
    :pick(_, _) | :pick_long_ago(_, _) | :remove_last_picking(_) | :remove_previous_picking(_) =>
      who is :clerk | :leader
    :wait(_) | :next_by(_) | :rotate => true
    else => who == :clerk
  }
}

// Returns false if the step should be refused, and the model is then thrown away.
pub fn Model.apply(edit self, step: Step) -> Bool {
  match step {
    :reserve(n, offset) => return @reserve(n, ModelTurn { day: @today + offset })
    :cancel_upcoming(n) => {
      if @upcoming(n) is none { return false }
      @cancel_upcoming(n)
    }
    :cancel_due(n) => @cancel_due(n, @due(n) else return false)
    :pick(n, count) => return @pick(n, @today + 1 - count)
    :pick_long_ago(n, count) => return @pick(n, @long_ago(count))
    :remove_last_picking(n) => return @remove_picking(n, @plots[n].last_picked())
    :remove_previous_picking(n) => return @remove_picking(n, @plots[n].previous_picking())
    :recount(n, bushes) => {
      has_grown = bushes > @plots[n].bushes
      @plots[n].bushes = bushes
      if has_grown and @upcoming(n) is some(day) and not @fits(n, day) { return false }
    }
    :hand_over(n, farmer) => @plots[n].farmer = farmer
    :pause(n) => (@plots[n].turns, @plots[n].is_paused) = ([], true)
    :resume(n) => @plots[n].is_paused = false
    :pause_and_resume(n) => (@plots[n].turns, @plots[n].is_paused) = ([], false)
    :set_capacity(bushes) => @capacity = bushes
    :set_range(min_days) => @min_days = min_days
    :set_rest_day(day) => @rest_day = day
    :add_special_day(offset, capacity) => {
      if @special_days.has(@today + offset) { return false }
      @special_days[@today + offset] = capacity
    }
    :remove_special_day(offset) => _ = @special_days.swap_remove(@today + offset)
    :wait(count) => for _ in 0..count {
      for n in 0..@plots.size { @settle(n) }
      @today += 1
    }
    :catch_up(left_out) => _ = @catch_up(left_out)
    :swap(n, other) => return @swap(n, other)
    :next_by(_) | :rotate => {}
  }

  true
}
