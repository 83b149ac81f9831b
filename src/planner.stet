// Works out the new days in a plan to catch up.
import fields
import time { Date }
import ../share/days
import ../share/schedule { Schedule }
import ./booking { late_days }
import ./places { Entry, Why }
import ./plots { Details }
import ./state { State }

// `from` is the plot's latest turn. `to` is none if there's no room for it.
pub data Move { from: Date?, to: Date? }

pub data Line { key id: Text, details: Details, why: Why, move: Move, is_late: Bool }

pub Line is fields.Fields

// A plot's days are counted from today here, since a search may try each of them many times.
// `first` and `last` are the ends of what's left of its range, and `held` is its future turn.
type Candidate { entry: Entry, bushes: Int, first: Int, last: Int, held: Int? }
  claim @held == @entry.schedule.upcoming.map(day => time.days_between(@entry.schedule.today, day))
  claim @last == max(0, time.days_between(@entry.schedule.today, @entry.schedule.range.last))

fn Candidate.new(entry: Entry) -> Candidate {
  (today, range) = (entry.schedule.today, entry.schedule.range)
  Candidate {
    entry,
    bushes: entry.details.bushes,
    first: max(1, time.days_between(today, range.first)),
    last: max(0, time.days_between(today, range.last)),
    held: entry.schedule.upcoming.map(day => time.days_between(today, day)),
  }
}

type Draft {
  today: Date,
  room: List<Int>,  // what each day would have left if the lines so far had been saved
  movable: List<List<Candidate>>,  // each day's turns that may still give way, in order
  lines: List<Line> = [],
}
  claim every day, plots in @movable {
    every it in plots { it.held == day and it.entry.schedule.due is none }
  }

// The plots come in order. Any that isn't among them keeps the room that it has.
pub fn lines(db: State, entries: [Entry], today: Date) -> List<Line> {
  candidates = entries.map(entry => Candidate(entry))
  horizon = candidates.map(it => max(it.last + late_days, it.held else 0)).max() else return []
  coming = today.through(days.after(today, horizon))
  var draft = Draft {
    today,
    room: coming.map(day => db.capacity_on(day) - db.load_on(day)),
    movable: coming.map(_ => List<Candidate>()),
  }

  for plot in candidates {
    if plot.entry.may_give_way() and plot.held is some(day) { draft.movable[day].push(plot) }
  }

  for plot in candidates {
    why = plot.entry.need() else continue
    new_day = draft.find_day(plot)
    draft.add_line(plot, why, new_day)
  }

  draft.lines
}

// This may add the line of a turn that gives way.
fn Draft.find_day(edit self, plot: Candidate) -> Int? {
  if @earliest_open(plot, plot.first, plot.last) is some(day) { return day }
  for day in plot.first..=plot.last {
    if @make_room(day, plot.bushes - @room_for(plot, day)) { return day }
  }

  @earliest_open(plot, plot.last + 1, plot.last + late_days)
}

// Moves the day's last turn that frees that many bushes and can go later, if it has one.
fn Draft.make_room(edit self, day: Int, wanted: Int) -> Bool {
  for at in reverse 0..@movable[day].size {
    other = @movable[day][at]
    if other.bushes < wanted { continue }
    later = @earliest_open(other, day + 1, other.last) else continue
    moved = @movable[day].remove(at)
    @add_line(moved, :gives_way, later)
    return true
  }

  false
}

fn Draft.earliest_open(self, plot: Candidate, first: Int, last: Int) -> Int? {
  for day in first..=last {
    if plot.bushes <= @room_for(plot, day) { return day }
  }

  none
}

// A plot's own turn isn't in its way.
fn Draft.room_for(self, plot: Candidate, day: Int) -> Int {
  @room[day] + if plot.held == day { plot.bushes } else { 0 }
}

fn Draft.add_line(edit self, plot: Candidate, why: Why, new_day: Int?) {
  // A good turn only moves to a later day inside its range, and not if its plot is due or behind.
  proved require if plot.entry.has_good_turn {
    Schedule { today, range, due, upcoming, .. } = plot.entry.schedule
    due is none
      and upcoming is some(held)
      and new_day is some(day)
      and time.days_between(today, held) < day <= time.days_between(today, range.last)
  }

  if new_day is some(day) {
    if plot.held is some(held) { @room[held] += plot.bushes }
    @room[day] -= plot.bushes
  }

  Entry { id, details, schedule, .. } = plot.entry
  move = Move { from: schedule.latest_turn(), to: new_day.map(day => days.after(@today, day)) }
  @lines.push(Line { id, details, why, move, is_late: new_day is some(day) and day > plot.last })
}
