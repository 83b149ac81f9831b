// Takes each step in both the real book and the plain model. The two have to accept the same steps
// and show the same turns.
import calls { Edit, Seen }
import time { Date }
import server/backend
import server/saved_state
import ../share/days { march }
import ../share/rounds { Terms }
import ./access
import ./catch_up
import ./helpers { unweighed }
import ./model { Model, ModelLine, ModelPlot, Person, Step }
import ./overbooking
import ./pickings
import ./plots { Details }
import ./special_days { Setting }
import ./standing { Summary }
import ./state { State }
import ./swaps { Side, Swap }
import ./terms
import ./turns

fn tx_of(who: Person, day: Int) -> saved_state.Tx {
  saved_state.fake_tx(who.name, march(day).start_of_day(), who.role.rank())
}

// Makes the step's call to the real book. `wanted` are the terms that the step asks for.
fn send(edit db: State, who: Person, model: Model, ids: [Text], step: Step, wanted: Terms) {
  var tx = tx_of(who, model.today)
  seen = ids.map(id => Seen.of(turns.held(db, id, march(model.today))))
  clerk = access.author(tx_of(:clerk, model.today))
  saved = ids.map(id => plots.details_of(access.plot(db, clerk, id, :see)))
  match step {
    :reserve(n, offset) => turns.reserve(edit db, edit tx, seen[n], march(model.today + offset))
    :cancel_upcoming(n) => turns.cancel(edit db, edit tx, seen[n], march(model.upcoming(n) else 0))
    :cancel_due(n) => turns.cancel(edit db, edit tx, seen[n], march(model.due(n) else 0))
    :pick(n, count) =>
      pickings.record(edit db, edit tx, ids[n], march(model.today + 1 - count), none)
    :pick_long_ago(n, count) =>
      pickings.record(edit db, edit tx, ids[n], march(model.long_ago(count)), none)
    :remove_last_picking(n) =>
      pickings.remove(edit db, edit tx, unweighed(ids[n], march(model.plots[n].last_picked())))
    :remove_previous_picking(n) =>
      pickings.remove(edit db, edit tx, unweighed(ids[n], march(model.plots[n].previous_picking())))
    :recount(n, bushes) =>
      _ = plots.update(edit db, edit tx, ids[n], Edit.of(saved[n], Details { ..saved[n], bushes }))
    :hand_over(n, farmer) => {
      details = Details { ..saved[n], account_id: account_of(farmer) }
      _ = plots.update(edit db, edit tx, ids[n], Edit.of(saved[n], details))
    }
    :pause(n) => plots.pause(edit db, edit tx, seen[n])
    :resume(n) => plots.resume(edit db, edit tx, ids[n])
    :pause_and_resume(n) => {
      plots.pause(edit db, edit tx, seen[n])
      plots.resume(edit db, edit tx, ids[n])
    }
    :set_capacity(_) | :set_range(_) | :set_rest_day(_) => {
      _ = terms.update(edit db, edit tx, Edit.of(db.terms, wanted))

      // Whatever the model says, no terms add to the crew's work or take from it.
      expect ids.map(id => turns.held(db, id, march(model.today))) == seen.map(it => it.value)
    }
    :add_special_day(offset, capacity) =>
      special_days.add(edit db, edit tx, march(model.today + offset), capacity, "Special")
    :remove_special_day(offset) => {
      day = model.today + offset
      capacity = model.special_days.get(day) else 0
      shown = Setting { day: march(day), capacity, reason: "Special" }
      special_days.remove(edit db, edit tx, Seen.of(shown))
    }
    :catch_up(left_out) => confirm_plan(edit db, edit tx, model, ids, left_out)
    :swap(n, other) => make_swap(edit db, edit tx, model, ids, n, other)
    :wait(_) | :next_by(_) | :rotate => {}
  }
}

fn confirm_plan(
  edit db: State,
  edit tx: saved_state.Tx,
  model: Model,
  ids: [Text],
  left_out: Int?,
) {
  skipped: List<Text> = if left_out is some(n) { [ids[n]] } else { [] }
  clerk = access.author(tx_of(:clerk, model.today))
  lines = catch_up.work_out(db, clerk, march(model.today), skipped)
  var after = copy model
  expect after.catch_up(left_out) == lines.map(line => {
    n = ids.find(line.id) else panic("there are no other plots")
    ModelLine { n, why: line.why, move: line.move, is_late: line.is_late }
  })

  was = copy db
  catch_up.confirm(edit db, edit tx, skipped, Seen.of(Map.of(lines, line => (line.id, line.move))))
  for n, id in ids {
    expect_unharmed(db, was, id, march(model.today), model.has_good_turn(n))
  }
}

// This has to be so whatever the model's plan says.
fn expect_unharmed(db: State, was: State, id: Str, today: Date, had_good_turn: Bool) {
  (before, after) = (was.schedule(id, today), db.schedule(id, today))
  if after == before { return }
  expect after.upcoming is some(day)
    and day >= before.range.first
    and db.load_on(day) <= db.capacity_on(day)
    and (not had_good_turn
      or (before.due is none and before.upcoming is some(held) and held < day <= before.range.last))
}

// The swap is sent whether or not the list has it.
fn make_swap(
  edit db: State,
  edit tx: saved_state.Tx,
  model: Model,
  ids: [Text],
  n: Int,
  other: Int,
) {
  sides =
    List.filled_by(ids.size, i => Side { plot_id: ids[i], day: march(model.latest_turn(i) else 0) })

  clerk = access.author(tx_of(:clerk, model.today))
  expect swaps.partners_of(db, clerk, march(model.today), ids[n]).map(line => line.swap)
    == model.partners(n).map(i => Swap { own: sides[n], other: sides[i] })
  swaps.swap(edit db, edit tx, Seen.of(Swap { own: sides[n], other: sides[other] }))
}

fn account_of(farmer: Person?) -> Text? { "{(try farmer).name}" }

fn take_step(edit db: State, edit model: Model, ids: [Text], who: Person, step: Step) {
  var after = copy model
  is_accepted = after.apply(step) and model.may(who, step)
  is_refused = send(edit db, who, model, ids, step, after.terms()) fails _
  expect is_refused != is_accepted
  if is_accepted { model = after }
}

fn expect_same(db: State, model: Model, n: Int, id: Str) {
  plot = access.plot(db, access.author(tx_of(:clerk, model.today)), id, :see)
  today = march(model.today)
  expect_shown(standing.summary(db, plot, today, overbooking.excess_on(db, today, today)), model, n)
  for day in [model.today, model.upcoming(n) else model.today + 1] {
    expect overbooking.excess_on(db, today, march(day)) == model.excess(day)
  }
}

fn expect_shown(shown: Summary, model: Model, n: Int) {
  expect shown.schedule.range.first == march(model.plots[n].last_picked() + model.min_days)
  expect shown.schedule.upcoming == model.upcoming(n).map(march)
  expect shown.schedule.due == model.due(n).map(march)
  expect (shown.status == :paused) == model.plots[n].is_paused
  expect (shown.status == :too_early) == model.is_too_early(n)
  expect shown.schedule.not_ready_until() == model.not_ready_until(n).map(march)
  expect shown.overbooked == model.overbooked_days(n).map(march)
  expect (shown.status == :overbooked)
    == (not model.is_too_early(n) and not model.overbooked_days(n).is_empty())
}

// A farmer is shown the plots that are theirs now, each with its turns, its flag and its open days.
fn expect_same_screen(db: State, model: Model, ids: [Text], farmer: Person) {
  pages = standing.mine(backend.fake_user(farmer.name), db, march(model.today).start_of_day())
  expect pages.size == model.plots.count(plot => plot.farmer == farmer)
  for page in pages {
    n = ids.find(page.plot.id) else panic("there are no other plots")
    expect model.plots[n].farmer == farmer
    expect_shown(page.plot, model, n)
    expect page.moved_from == model.moved_from(n).map(march)
    expect page.days_off == model.days_off(n)
    open = page.offers.filter(offer => offer.verdict is :open | :open_late).map(offer => offer.day)
    var accepted = List<Int>()
    for day in model.today..model.today + 15 {
      if model.accepts(n, day) { accepted.push(day) }
    }

    expect open == accepted.map(march)
  }
}

pub fn play_steps(steps: [Step], plot_count: Int = 3) {
  var model = Model { plots: [] }, ids = List<Text>()
  var db = State { terms: model.terms() }, tx = tx_of(:clerk, 1)
  for person in Person.all { db.names.put(person.name, "Someone") }
  farmers: List<Person?> = [:ann, :bo, none]
  for registered in 0..plot_count {
    (bushes, farmer) = (1 + registered % 3, farmers[registered % 3])
    details = Details {
      name: "Plot {registered}",
      farmer: "Cy",
      bushes,
      account_id: account_of(farmer),
    }

    ids.push(plots.register(edit db, edit tx, details, march(0)))
    model.plots.push(ModelPlot { registered, bushes, farmer })
  }

  var who = Person.clerk
  for step in steps {
    take_step(edit db, edit model, ids, who, step)
    if step is :rotate {
      ids = ids[1..] + ids[..1]
      model.plots = model.plots[1..] + model.plots[..1]
    }

    who = if step is :next_by(next) { next } else { :clerk }
    for n, id in ids { expect_same(db, model, n, id) }
    for farmer in [Person.ann, :bo] { expect_same_screen(db, model, ids, farmer) }
  }
}
