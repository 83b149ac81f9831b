// These tests break each rule on purpose. The mutations never do, so nothing else would notice if a
// rule were weakened or removed.

import ../share/days { march }

fn plot_of(account_id: Str, bushes: Bushes = 400, is_paused: Bool = false) -> Private<Plot> {
  Private(account_id, Plot {
    name: "Hill",
    farmer: "Someone",
    phone: "",
    directions: "",
    bushes,
    is_paused,
  })
}

fn turn_on(day: Int, bushes: Bushes = 400) -> Turn {
  Turn { day: march(day), bushes, booked_by: "" }
}

fn picking_of(plot_id: Str) -> Private<Picking> {
  Private(plot_id, Picking { kilos: none, recorded_by: "leader" })
}

// It's 1 March. Ann farms the plot "hill", which was last picked on 24 February and has a turn
// on 5 March. Bo's "brook" has only turns whose days have passed. The crew picks 1,000 bushes a
// day.
fn sample_state() -> State {
  var sample = State { terms: Terms { daily_bushes: 1_000 } }
  sample.names.put("ann", "Ann")
  sample.plots.put("hill", plot_of("ann"))
  sample.pickings.put(("hill", march(-4)), picking_of("hill"))
  sample.plots.put("brook", plot_of("bo", 601))
  sample.pickings.put(("brook", march(-9)), picking_of("brook"))
  sample.set_turn("hill", turn_on(5))
  sample.settled_ranges.put(("brook", march(-2)), 6)
  sample.earlier_turns.put("brook", march(-1))
  sample.set_turn("brook", turn_on(0, 601))
  sample
}

table role_of(user_id: Str) -> Role {
  "clerk"  => :clerk
  "leader" => :crew_leader
  else     => :farmer
}

// Returns the name of the rule that refuses this edit of the sample, if any does.
fn broken_rule(user_id: Str, make_edit: fn(edit State)) -> Text? {
  broken_rule_in(sample_state(), user_id, make_edit)
}

fn broken_rule_in(before: State, user_id: Str, make_edit: fn(edit State)) -> Text? {
  var after = copy before
  var tx = saved_state.fake_tx(user_id, march(1).start_of_day(), role_of(user_id).rank())
  make_edit(edit after)
  saved_state.run_rules(before, after, edit tx)
  "{try tx.broken_rule}"
}

test "only a clerk can set someone else's name" {
  expect broken_rule(each("ann", "clerk"), db => db.names.put("ann", "Anne")) is none
  expect broken_rule(each("bo", "leader"), db => db.names.put("ann", "Anne"))
    == "only a clerk can set someone else's name"
}

test "only a clerk can register or change a plot" {
  expect broken_rule("ann", db => {
    db.plots.put("new", plot_of("ann"))
    db.pickings.put(("new", march(0)), picking_of("new"))
  }) == "only a clerk can register or change a plot"

  expect broken_rule("clerk", db => db.plots.put("hill", plot_of("cy"))) is none
  expect broken_rule(each("ann", "leader", ""), db => db.plots.put("hill", plot_of("cy")))
    == "only a clerk can register or change a plot"
}

test "only a clerk can set the range or the capacity" {
  expect broken_rule("clerk", db => db.terms.daily_bushes = 10) is none
  expect broken_rule(each("ann", "leader"), db => db.terms.daily_bushes = 10)
    == "only a clerk can set the range or the capacity"
  holiday = SpecialDay { capacity: 0, reason: "Holiday" }
  expect broken_rule("leader", db => db.special_days.put(march(9), holiday))
    == "only a clerk can set the range or the capacity"
}

test "only a crew leader or a clerk can change the pickings" {
  key = ("hill", march(1))
  expect broken_rule(each("leader", "clerk"), db => db.pickings.put(key, picking_of("hill")))
    is none
  expect broken_rule("ann", db => db.pickings.put(key, picking_of("hill")))
    == "only a crew leader or a clerk can change the pickings"
}

test "no picking is recorded for a day that hasn't come" {
  expect broken_rule("leader", db => db.pickings.put(("hill", march(2)), picking_of("hill")))
    == "no picking is recorded for a day that hasn't come"
}

test "no picking is newly saved for over 180 days ago" {
  oldest = ("hill", march(1 - 180))
  too_old = ("hill", march(1 - 181))
  expect broken_rule("leader", db => db.pickings.put(oldest, picking_of("hill"))) is none
  expect broken_rule(each("leader", "clerk"), db => db.pickings.put(too_old, picking_of("hill")))
    == "no picking is newly saved for over 180 days ago"

  var before = sample_state()
  before.pickings.put(too_old, picking_of("hill"))
  weighed = Private("hill", Picking { kilos: 62.0, recorded_by: "leader" })
  expect broken_rule_in(before, "leader", db => db.pickings.put(too_old, weighed)) is none
  expect broken_rule_in(before, "leader", db => db.pickings.remove(too_old)) is none
}

test "every plot has a picking for its range to run from" {
  rule = "every plot has a picking for its range to run from"
  expect broken_rule("clerk", db => db.plots.put("new", plot_of("ann"))) == rule
  expect broken_rule("clerk", db => db.pickings.remove(("hill", march(-4)))) == rule
}

test "only its farmer or a clerk can change a plot's turn" {
  expect broken_rule(each("ann", "clerk"), db => db.set_turn("hill", turn_on(6))) is none
  outsider = each("bo", "leader", "")
  rule = "only its farmer or a clerk can change a plot's turn"
  expect broken_rule(outsider, db => db.set_turn("hill", turn_on(6))) == rule
  expect broken_rule(outsider, db => db.clear_turn("hill")) == rule
  expect broken_rule(outsider, db => db.earlier_turns.put("hill", march(1))) == rule
  expect broken_rule(outsider, db => db.settled_ranges.put(("hill", march(1)), 7)) == rule
}

test "a plot holds one future turn" {
  expect broken_rule("ann", db => db.earlier_turns.put("hill", march(2)))
    == "a plot holds one future turn"
}

test "only a day that was reserved becomes a settled turn" {
  expect broken_rule("bo", db => db.earlier_turns.put("brook", march(0))) is none
  expect broken_rule(each("ann", "clerk"), db => db.earlier_turns.put("hill", march(1)))
    == "only a day that was reserved becomes a settled turn"
}

test "a settled turn keeps the range that settled it" {
  rule = "a settled turn keeps the range that settled it"
  (today, longer) = (march(1), Terms { min_days: 10 })
  expect broken_rule("clerk", db => db.set_terms(longer, today)) is none
  expect broken_rule("clerk", db => db.terms = longer) == rule
  expect broken_rule("clerk", db => db.settled_ranges.put(("brook", march(-1)), 8)) == rule
  expect broken_rule("clerk", db => db.settled_ranges.put(("brook", march(-2)), 7)) == rule
  for day in [march(-1), march(0)] {
    var before = sample_state()
    before.set_terms(longer, today)
    expect broken_rule_in(before, "bo", db => db.settled_ranges.remove(("brook", day))) == rule
  }

  expect broken_rule("ann", db => db.settled_ranges.put(("hill", march(each(0, 2, 5))), 7)) == rule
  expect broken_rule("clerk", db => {
    db.set_terms(longer, today)
    db.settled_ranges.remove(each(("brook", march(-2)), ("brook", march(-1)), ("brook", march(0))))
  }) == rule
}

type OtherChange = capacity | special_day | picking | new_farmer | pause_hill | pause_brook

fn make(edit db: State, change: OtherChange) {
  match change {
    :capacity => db.terms.daily_bushes = 900
    :special_day => db.special_days.put(march(5), SpecialDay { capacity: 0, reason: "Holiday" })
    :picking => db.pickings.put(("brook", march(-8)), picking_of("brook"))
    :new_farmer => db.plots.put("brook", plot_of("cy", 601))
    :pause_hill => db.plots.put("hill", plot_of("ann", is_paused: true))
    :pause_brook => db.plots.put("brook", plot_of("bo", 601, is_paused: true))
  }
}

test "new terms, pickings and edits of a plot move no turn" {
  rule = "new terms, pickings and edits of a plot move no turn"
  change = OtherChange.all[each(0..OtherChange.all.size)]
  expect broken_rule("clerk", db => make(edit db, change)) is none
  expect broken_rule("clerk", db => {
    make(edit db, change)
    db.set_turn("brook", turn_on(6, 601))
  }) == rule

  dropped = each("turn", "earlier turn", "settled turn")
  expect broken_rule("clerk", db => {
    make(edit db, change)
    match dropped {
      "turn" => db.clear_turn("brook")
      "earlier turn" => db.earlier_turns.remove("brook")
      else => db.settled_ranges.remove(("brook", march(-2)))
    }
  }) == if change == :pause_brook { none } else { some(rule) }
}

test "a turn is reserved for a future day when the shoots have regrown" {
  rule = "a turn is reserved for a future day when the shoots have regrown"
  expect broken_rule("ann", db => db.set_turn("hill", turn_on(3))) is none
  expect broken_rule("clerk", db => db.set_turn("hill", turn_on(2))) == rule
  expect broken_rule("clerk", db => db.set_turn("brook", turn_on(1, 601))) == rule
}

test "a paused plot never gains a turn" {
  var before = sample_state()
  make(edit before, :pause_hill)
  if each(true, false) { before.clear_turn("hill") }
  expect broken_rule_in(before, each("ann", "clerk"), db => db.set_turn("hill", turn_on(3)))
    == "a paused plot never gains a turn"
  expect broken_rule_in(before, "clerk", db => db.set_turn("brook", turn_on(3, 601))) is none
}

test "a booking never takes a day past its capacity" {
  rule = "a booking never takes a day past its capacity"
  expect broken_rule("bo", db => db.set_turn("brook", turn_on(6, 601))) is none
  expect broken_rule("clerk", db => db.set_turn("brook", turn_on(5, 601))) == rule
  expect broken_rule("clerk", db => {
    db.plots.put("hill", plot_of("ann", 1_001))
    db.set_turn("hill", turn_on(5, 1_001))
  }) == rule
}

test "a future turn counts all of its plot's bushes" {
  rule = "a future turn counts all of its plot's bushes"
  expect broken_rule("bo", db => db.set_turn("brook", turn_on(5, 600))) == rule
  expect broken_rule("clerk", db => db.plots.put("hill", plot_of("ann", 401))) == rule
}

test "a day's load is the sum of its turns" {
  expect broken_rule("clerk", db => db.loads.remove(march(5)))
    == "a day's load is the sum of its turns"
}
