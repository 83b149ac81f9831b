// These tests break each rule on purpose. The mutations never do, so nothing else would notice if a
// rule were weakened or removed.

fn plot_of(account_id: Str, bushes: Bushes = 400) -> Private<Plot> {
  Private(account_id, Plot { name: "Hill", farmer: "Someone", phone: "", directions: "", bushes })
}

// Ann farms the plot "hill".
fn sample_state() -> State {
  var sample = State {}
  sample.names.put("ann", "Ann")
  sample.plots.put("hill", plot_of("ann"))
  sample
}

table role_of(user_id: Str) -> Role {
  "clerk"  => :clerk
  "leader" => :crew_leader
  else     => :farmer
}

// Returns the name of the rule that refuses this edit of the sample, if any does.
fn broken_rule(user_id: Str, make_edit: fn(edit State)) -> Text? {
  before = sample_state()
  var after = copy before
  var tx = saved_state.fake_tx(user_id, Moment.epoch(), role_of(user_id).rank())
  make_edit(edit after)
  saved_state.run_rules(before, after, edit tx)
  "{try tx.broken_rule}"
}

test "only a clerk can set someone else's name" {
  expect broken_rule(each("ann", "clerk"), db => db.names.put("ann", "Anne")) is none
  expect broken_rule(each("bo", "leader"), db => db.names.put("ann", "Anne"))
    == "only a clerk can set someone else's name"
}

test "only a clerk can register or change a plot" {
  id = each("hill", "new")
  expect broken_rule("clerk", db => db.plots.put(id, plot_of("ann", 300))) is none
  expect broken_rule(each("ann", "leader", ""), db => db.plots.put(id, plot_of("ann", 300)))
    == "only a clerk can register or change a plot"
}

test "only a clerk can set the range or the capacity" {
  expect broken_rule("clerk", db => db.terms.daily_bushes = 10) is none
  expect broken_rule(each("ann", "leader"), db => db.terms.daily_bushes = 10)
    == "only a clerk can set the range or the capacity"
}
