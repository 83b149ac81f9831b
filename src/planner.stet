// Works out the new days in a plan to catch up.
import fields
import time { Date }
import ../share/days
import ../share/schedule { Schedule }
import ./booking { late_days }
import ./places { Entry, Why }
import ./plots { Details }
import ./state { State }

// `from` is the plot's latest turn. `to` is none if there's no room for it.
pub data Move { from: Date?, to: Date? }

pub data Line { key id: Text, details: Details, why: Why, move: Move, is_late: Bool }

pub Line is fields.Fields

// A plot's days are counted from today here, since a search may try each of them many times.
// `first` and `last` are the ends of what's left of its range. `reserved` is its future turn in the
// book, which no line changes.
type Candidate { entry: Entry, bushes: Int, first: Int, last: Int, reserved: Int? }
  claim @reserved
    == @entry.schedule.upcoming.map(day => time.days_between(@entry.schedule.today, day))
  claim @last == max(0, time.days_between(@entry.schedule.today, @entry.schedule.range.last))

fn Candidate.new(entry: Entry) -> Candidate {
  (today, range) = (entry.schedule.today, entry.schedule.range)
  Candidate {
    entry,
    bushes: entry.details.bushes,
    first: max(1, time.days_between(today, range.first)),
    last: max(0, time.days_between(today, range.last)),
    reserved: entry.schedule.upcoming.map(day => time.days_between(today, day)),
  }
}

// A line whose day may yet change.
type Choice { plot: Candidate, why: Why, day: Int? }
  // A good turn only moves to a later day inside its range, and not if its plot is due or behind.
  claim if @plot.entry.has_good_turn {
    Schedule { today, range, due, upcoming, .. } = @plot.entry.schedule
    due is none
      and upcoming is some(reserved)
      and @day is some(day)
      and time.days_between(today, reserved) < day <= time.days_between(today, range.last)
  }

fn Choice.is_late(self) -> Bool { @day is some(day) and day > @plot.last }

// Where the plot takes up room by the lines so far. One with no room keeps the day that it
// reserved.
fn Choice.day_so_far(self) -> Int? {
  if @day is none { @plot.reserved } else { @day }
}

fn Choice.line(self) -> Line {
  Entry { id, details, schedule, .. } = @plot.entry
  to = @day.map(day => days.after(schedule.today, day))
  Line {
    id,
    details,
    why: @why,
    move: Move { from: schedule.latest_turn(), to },
    is_late: @is_late(),
  }
}

type Draft {
  room: List<Int>,  // what each day would have left if the lines so far had been saved
  movable: List<List<Candidate>>,  // each day's turns that may still give way, in order
  choices: List<Choice> = [],
}
  claim every day, plots in @movable {
    every it in plots { it.reserved == day and it.entry.schedule.due is none }
  }

// The plots come in order. Any that isn't among them keeps the room that it has.
pub fn lines(db: State, entries: [Entry], today: Date) -> List<Line> {
  candidates = entries.map(entry => Candidate(entry))
  horizon = candidates.map(it => max(it.last + late_days, it.reserved else 0)).max() else return []
  coming = today.through(days.after(today, horizon))
  var draft = Draft {
    room: coming.map(day => db.capacity_on(day) - db.load_on(day)),
    movable: coming.map(_ => List<Candidate>()),
  }

  for plot in candidates {
    if plot.entry.may_give_way() and plot.reserved is some(day) { draft.movable[day].push(plot) }
  }

  for plot in candidates {
    why = plot.entry.need() else continue
    day = draft.find_day(plot)
    draft.add_line(Choice { plot, why, day })
  }

  draft.look_again()
  draft.choices.map(it => it.line())
}

// The plot has no line yet, so its day so far is the one that it reserved. This may add the line of
// a turn that gives way.
fn Draft.find_day(edit self, plot: Candidate) -> Int? {
  if @open_in_range(plot, plot.reserved) is some(day) { return day }
  for day in plot.first..=plot.last {
    if @make_room(day, plot.bushes - @room_for(plot, plot.reserved, day)) { return day }
  }

  @open_late(plot, plot.reserved)
}

// Moves the day's last turn that frees that many bushes and can go later, if it has one.
fn Draft.make_room(edit self, day: Int, wanted: Int) -> Bool {
  for at in reverse 0..@movable[day].size {
    other = @movable[day][at]
    if other.bushes < wanted { continue }
    later = @earliest_open(other, other.reserved, day + 1, other.last) else continue
    moved = @movable[day].remove(at)
    @add_line(Choice { plot: moved, why: :gives_way, day: later })
    return true
  }

  false
}

// A line may have left room that one above it could use. This ends, since a line only goes from no
// room to a late day, and from either to its range.
fn Draft.look_again(edit self) {
  var has_changed = true
  while has_changed {
    has_changed = false
    for at in 0..@choices.size {
      day = @better_day(@choices[at]) else continue
      @take_room(@choices[at].plot.bushes, @choices[at].day_so_far(), day)
      @choices[at].day = day
      has_changed = true
    }
  }
}

fn Draft.better_day(self, choice: Choice) -> Int? {
  if choice.day is not none and not choice.is_late() { return none }
  if @open_in_range(choice.plot, choice.day_so_far()) is some(day) { return day }
  if choice.day is none { @open_late(choice.plot, choice.day_so_far()) } else { none }
}

fn Draft.open_in_range(self, plot: Candidate, day_so_far: Int?) -> Int? {
  @earliest_open(plot, day_so_far, plot.first, plot.last)
}

fn Draft.open_late(self, plot: Candidate, day_so_far: Int?) -> Int? {
  @earliest_open(plot, day_so_far, plot.last + 1, plot.last + late_days)
}

fn Draft.earliest_open(self, plot: Candidate, day_so_far: Int?, first: Int, last: Int) -> Int? {
  for day in first..=last {
    if plot.bushes <= @room_for(plot, day_so_far, day) { return day }
  }

  none
}

// A plot's own turn isn't in its way.
fn Draft.room_for(self, plot: Candidate, day_so_far: Int?, day: Int) -> Int {
  @room[day] + if day_so_far == day { plot.bushes } else { 0 }
}

fn Draft.add_line(edit self, take choice: Choice) {
  if choice.day is some(day) { @take_room(choice.plot.bushes, choice.plot.reserved, day) }
  @choices.push(choice)
}

fn Draft.take_room(edit self, bushes: Int, day_so_far: Int?, day: Int) {
  if day_so_far is some(left) { @room[left] += bushes }
  @room[day] -= bushes
}
