// The plans that the clerk is given.
import calls { Seen }
import tasks
import server/scenarios { anonymous }
import ../share/days { march }
import ../share/rounds { Terms }
import ./bare_books { cys_plot, put_plot, save_plan }
import ./helpers {
  Cooperative, cooperative, edit_plot, page_of, pass_days, reserve, seen_turns, set_terms,
}
import ./main { play }
import ./crew
import ./plots { Details }
import ./turns

with scenarios

// Each line is as in "Hill missed 3>7 late", with days in March.
fn planned(coop: Cooperative, left_out: List<Text> = []) -> List<Text> {
  coop.clerk.send(Server.catch_up.plan(left_out)).map(line => {
    (from, to) = (day_or(line.move.from, ""), day_or(line.move.to, "no room"))
    "{line.details.name} {line.why.name} {from}>{to}{if line.is_late { " late" } else { "" }}"
  })
}

fn seen_now(coop: Cooperative, left_out: List<Text> = []) -> Seen<Map<Text, Move>> {
  Seen.of(Map.of(coop.clerk.send(Server.catch_up.plan(left_out)), line => (line.id, line.move)))
}

pub fn confirm_now(coop: Cooperative, left_out: List<Text> = []) {
  coop.clerk.send(Server.catch_up.confirm(left_out, seen_now(coop, left_out)))
}

const has_changed = "The plan has changed. Check it again."

fn day_or(date: Date?, otherwise: Str) -> Text {
  if date is some(it) { "{it.day}" } else { otherwise }
}

fn booked_plot(
  coop: Cooperative,
  name: plots.PlotName,
  bushes: rounds.Bushes,
  picked: Int,
  day: Int,
) -> Text {
  id = coop.add_plot(name, bushes, picked)
  reserve(coop.clerk, id, day)
  id
}

// It's the 5th, and the crew has missed Hill and Ridge on the 3rd, and Brook on the 4th. This also
// returns Ridge's id.
pub fn after_rain() -> (Cooperative, Text) {
  coop = cooperative()
  reserve(coop.ann, coop.hill, 3)
  ridge = booked_plot(coop, "Ridge", 400, picked: -4, day: 3)
  reserve(coop.bo, coop.brook, 4)
  pass_days(4)
  (coop, ridge)
}

test "missed plots get the earliest open days, in order" {
  play(() => {
    (coop, _) = after_rain()
    expect planned(coop) == ["Brook missed 4>6", "Hill missed 3>7", "Ridge missed 3>6"]
    expect coop.names_behind() == ["Brook", "Hill", "Ridge"]

    confirm_now(coop)
    expect coop.names_behind().is_empty() and coop.turn_days() == ["7", "6", "6"]
    expect coop.clerk.send(Server.crew.outlook())[0].booked == 900
    expect planned(coop).is_empty()
  })
}

test "a plot can be left out, and only a clerk sees or confirms a plan" {
  play(() => {
    (coop, _) = after_rain()
    expect planned(coop, [coop.brook]) == ["Hill missed 3>6", "Ridge missed 3>6"]
    confirming = Server.catch_up.confirm([coop.brook], seen_now(coop, [coop.brook]))
    for outsider in [coop.ann, coop.leader] {
      expect outsider.send(confirming) fails e and e.message == "Only the clerk can do that."
      expect outsider.send(Server.catch_up.plan([])) fails e
        and e.message == "Only the clerk can do that."
    }

    expect anonymous().send(Server.catch_up.plan([])) fails e and e.kind is :signed_out
    coop.clerk.send(confirming)
    expect coop.names_behind() == ["Brook"] and coop.turn_days() == ["6", "none", "6"]
  })
}

test "a plan that has changed is refused, and a plot with a good turn isn't taken" {
  play(() => {
    (coop, ridge) = after_rain()
    first = seen_now(coop)
    reserve(coop.ann, coop.hill, 9)
    expect coop.clerk.send(Server.catch_up.confirm([], first)) fails e and e.message == has_changed
    expect coop.names_behind() == ["Brook", "Hill", "Ridge"]
      and coop.turn_days() == ["9", "none", "none"]
    expect planned(coop) == ["Brook missed 4>6", "Ridge missed 3>6"]

    second = seen_now(coop)
    edit_plot(coop.clerk, ridge, it => Details { ..it, directions: "Past the church" })
    coop.clerk.send(Server.catch_up.confirm([], second))
    expect coop.names_behind() == ["Hill"] and coop.turn_days() == ["9", "6", "6"]
  })
}

test "picked turns have their places first, and then bigger plots" {
  play(() => {
    coop = cooperative()
    reserve(coop.ann, coop.hill, 3)
    ridge = booked_plot(coop, "Ridge", 400, picked: -4, day: 3)
    pass_days(2)
    coop.add_special_day(3, 900, "Short crew")
    expect planned(coop) == ["Ridge no_place 3>4"]
    coop.pick(ridge, march(3))
    expect planned(coop) == ["Hill no_place 3>4"]
    if each(false, true) { coop.pause(ridge) }
    expect planned(coop) == ["Hill no_place 3>4"]
    expect coop.leader.send(Server.crew.sheet(none)).excess == 100
    confirm_now(coop)
    sheet = coop.leader.send(Server.crew.sheet(none))
    expect sheet.excess == 0 and sheet.to_pick.is_empty()
  })
}

test "turns that are too early are moved, and plots with no account are booked" {
  play(() => {
    coop = cooperative()
    reserve(coop.ann, coop.hill, 3)
    coop.pick(coop.hill, march(1))
    _ = coop.add_plot("Vale", 300, picked: -4)
    _ = coop.add_plot("Dell", 300, picked: -3)
    expect planned(coop) == ["Vale no_turn >3", "Hill too_early 3>8"]
    pass_days(1)
    expect planned(coop) == ["Vale no_turn >3", "Dell no_turn >4", "Hill too_early 3>8"]
  })
}

// It's the 7th. Brook was missed on the 6th, and Hill has the 8th, the last day of Brook's range.
pub fn with_hill_in_the_way() -> Cooperative {
  coop = cooperative()
  reserve(coop.bo, coop.brook, 6)
  reserve(coop.ann, coop.hill, 8)
  pass_days(6)
  coop
}

test "a good turn gives way, unless it's left out or has no later day in its range" {
  play(() => {
    coop = with_hill_in_the_way()
    expect planned(coop) == ["Hill gives_way 8>9", "Brook missed 6>8"]
    expect planned(coop, [coop.hill]) == ["Brook missed 6>9 late"]
    expect planned(coop, [coop.brook]).is_empty()
    coop.pick(coop.hill, march(-6))
    coop.remove_picking(coop.hill, march(-4))
    expect planned(coop) == ["Brook missed 6>9 late"]
  })
}

test "a turn doesn't give way if its plot is due today or behind" {
  play(() => {
    coop = cooperative()
    reserve(coop.bo, coop.brook, 5)
    reserve(coop.ann, coop.hill, each(6, 7))
    pass_days(6)
    reserve(coop.ann, coop.hill, 8)
    expect planned(coop) == ["Brook missed 5>9 late"]
  })
}

test "the last in order that makes enough room gives way, on the earliest day that has one" {
  play(() => {
    coop = cooperative()
    reserve(coop.bo, coop.brook, 4)
    _ = booked_plot(coop, "Stuck", 600, picked: -8, day: 6)
    _ = booked_plot(coop, "First", 400, picked: -3, day: 7)
    _ = booked_plot(coop, "Second", 400, picked: -2, day: 7)
    _ = booked_plot(coop, "Small", 100, picked: -1, day: 7)
    reserve(coop.ann, coop.hill, 8)
    pass_days(4)
    expect planned(coop) == ["Second gives_way 7>8", "Brook missed 4>7"]
  })
}

test "a turn doesn't give way if this plan gave it its day" {
  play(() => {
    coop = cooperative()
    reserve(coop.bo, coop.brook, 5)
    _ = booked_plot(coop, "Ridge", 800, picked: -5, day: 6)
    _ = booked_plot(coop, "Vale", 600, picked: -2, day: 8)
    pass_days(6)
    expect planned(coop) == ["Vale gives_way 8>9", "Brook missed 5>8", "Ridge missed 6>10 late"]
  })
}

test "a plot that fits nowhere has no room, and a paused one isn't taken" {
  play(() => {
    coop = cooperative()
    reserve(coop.bo, coop.brook, 2)
    set_terms(coop.clerk, Terms { daily_bushes: 400 })
    vale = coop.add_plot("Vale", 300, picked: -6)
    expect planned(coop) == ["Brook no_place 2>no room", "Vale no_turn >3"]
    is_paused = each(false, true)
    if is_paused {
      coop.pause(vale)
      expect planned(coop) == ["Brook no_place 2>no room"]
    }

    confirm_now(coop)
    expect coop.turn_days() == ["none", "2", if is_paused { "none" } else { "3" }]
    expect page_of(coop.bo, coop.brook).plot.status == :overbooked
  })
}

test "a plot that's past its range gets a late day" {
  play(() => {
    coop = cooperative()
    reserve(coop.ann, coop.hill, 3)
    pass_days(12)
    expect planned(coop) == ["Hill missed 3>14 late"]
    confirm_now(coop)
    expect page_of(coop.ann, coop.hill).plot.status == :booked_late
  })
}

// test/large_cooperative.py times a plan of this size.
test "one plan catches up with 1,000 plots" {
  set_time_limit(2m)
  var db = State { terms: Terms { daily_bushes: 1_000 } }
  ids = List.filled_by(1_000, number => number.zero_pad(3))
  for number, id in ids {
    put_plot(edit db, id, cys_plot(10), picked: -4, turn: 3 + number % 2)
  }

  lines = save_plan(edit db, today: 5)
  expect lines.count(line => line.why == :missed) == 1_000
  expect lines.count(line => line.is_late) == 500
  for number, id in ids {
    schedule = db.schedule(id, march(5))
    expect schedule.due is none and schedule.upcoming == march(6 + number / 100)
  }
}

test "a turn that doesn't fit leaves its place to a smaller one, and ties go by registration" {
  play(() => {
    coop = cooperative()
    _ = booked_plot(coop, "Old", 400, picked: -6, day: 4)
    _ = booked_plot(coop, "Big", 400, picked: -5, day: 4)
    _ = booked_plot(coop, "Twin B", 100, picked: -4, day: 4)
    _ = booked_plot(coop, "Twin A", 100, picked: -4, day: 4)
    coop.add_special_day(4, 500, "Short crew")
    expect planned(coop) == ["Big no_place 4>2", "Twin A no_place 4>3"]
  })
}

test "a turn that's too early takes no place, but keeps its room until its own line" {
  play(() => {
    coop = cooperative()
    reserve(coop.ann, coop.hill, 3)
    _ = booked_plot(coop, "Ridge", 400, picked: -4, day: 3)
    _ = coop.add_plot("Vale", 100, picked: -4)
    coop.pick(coop.hill, march(1))
    coop.add_special_day(3, 500, "Short crew")
    expect planned(coop) == ["Vale no_turn >4", "Hill too_early 3>8"]
  })
}

// It's the 7th. Brook was missed on the 5th. Hill has the 8th, the last day of Brook's range, but
// was picked on the 6th.
pub fn with_hill_too_early() -> Cooperative {
  coop = cooperative()
  reserve(coop.bo, coop.brook, 5)
  reserve(coop.ann, coop.hill, 8)
  pass_days(6)
  coop.pick(coop.hill, march(6))
  coop
}

test "a plot isn't made late when a line further down empties a day in its range" {
  play(() => {
    coop = with_hill_too_early()
    expect planned(coop) == ["Brook missed 5>8", "Hill too_early 8>13"]
    expect planned(coop, [coop.hill]) == ["Brook missed 5>9 late"]
    confirm_now(coop)
    expect coop.turn_days() == ["13", "8"] and coop.names_behind().is_empty()
    expect coop.clerk.send(Server.crew.outlook())[0].booked == 500
  })
}

test "nor is it left with no room" {
  play(() => {
    coop = with_hill_too_early()
    for day in 9..=15 { coop.add_special_day(day, 0, "Repairs") }

    expect planned(coop) == ["Brook missed 5>8", "Hill too_early 8>16"]
    expect planned(coop, [coop.hill]) == ["Brook missed 5>no room"]
    confirm_now(coop)
    expect coop.turn_days() == ["16", "8"]
  })
}

test "a plot with no room takes a late day that a line further down leaves" {
  play(() => {
    coop = with_hill_too_early()
    vale = booked_plot(coop, "Vale", 600, picked: 0, day: 10)
    coop.pick(vale, march(7))
    for day in [8, 9, 11, 12, 13, 14, 15] { coop.add_special_day(day, 0, "Repairs") }

    expect planned(coop)
      == ["Brook missed 5>10 late", "Hill too_early 8>16", "Vale too_early 10>17"]
    confirm_now(coop)
    expect coop.turn_days() == ["16", "10", "17"]
  })
}

// Vale leaves the only day that Hill could have, and Hill then leaves Brook's.
test "the lines are gone through until nothing changes" {
  play(() => {
    coop = with_hill_too_early()
    edit_plot(coop.clerk, coop.hill, it => Details { ..it, bushes: 300 })
    vale = booked_plot(coop, "Vale", 200, picked: 0, day: 13)
    coop.pick(vale, march(7))
    for day in 8..=27 {
      capacity = match day {
        8 => 700
        13 => 400
        14 => 200
        else => 0
      }

      coop.add_special_day(day, capacity, "Repairs")
    }

    expect planned(coop, [vale]) == ["Brook missed 5>no room", "Hill too_early 8>no room"]
    expect planned(coop) == ["Brook missed 5>8", "Hill too_early 8>13", "Vale too_early 13>14"]
    confirm_now(coop)
    expect coop.turn_days() == ["13", "8", "14"]
  })
}

test "confirming cancels a missed turn along with the one that's too early beside it" {
  play(() => {
    coop = cooperative()
    reserve(coop.ann, coop.hill, 3)
    pass_days(3)
    reserve(coop.ann, coop.hill, 5)
    pass_days(each(0, 1))
    set_terms(coop.clerk, Terms { min_days: 12, daily_bushes: 1_000 })
    expect planned(coop) == ["Hill too_early 5>8"]
    confirm_now(coop)
    schedule = page_of(coop.ann, coop.hill).plot.schedule
    expect schedule.due is none and schedule.upcoming == march(8)
  })
}

test "a plan is still confirmed if only its order has changed" {
  play(() => {
    (coop, ridge) = after_rain()
    set_terms(coop.clerk, Terms {})
    seen = seen_now(coop)
    edit_plot(coop.clerk, ridge, it => Details { ..it, bushes: 700 })
    expect planned(coop) == ["Brook missed 4>6", "Ridge missed 3>6", "Hill missed 3>6"]
    coop.clerk.send(Server.catch_up.confirm([], seen))
    expect coop.clerk.send(Server.crew.outlook())[0].booked == 1_800
  })
}

test "a plan is refused if it's yesterday's, or has been cut short or tampered with" {
  play(() => {
    (coop, ridge) = after_rain()
    var moves = copy seen_now(coop).value
    match each("yesterday's", "short", "new day", "old day") {
      "yesterday's" => pass_days(1)
      "short" => _ = moves.swap_remove(ridge)
      "new day" => moves[ridge] = Move { from: march(3), to: march(8) }
      else => moves[ridge] = Move { from: none, to: march(6) }
    }

    expect coop.clerk.send(Server.catch_up.confirm([], Seen.of(moves))) fails e
      and e.message == has_changed
    expect coop.names_behind().size == 3 and coop.turn_days() == ["none", "none", "none"]
  })
}

test "when a plan is confirmed twice while a farmer reserves, exactly one of them is saved" {
  set_time_limit(2m)
  play(() => {
    (coop, _) = after_rain()
    confirming = Server.catch_up.confirm([], seen_now(coop))
    reserving = Server.turns.reserve(seen_turns(coop.ann, coop.hill), march(6))
    simulate(only: [], () => {
      (first, second, ann) = tasks.all(
        () => coop.clerk.post_call(confirming),
        () => coop.clerk.post_call(confirming),
        () => coop.ann.post_call(reserving),
      )
      expect [first, second, ann].count(reply => reply.status() == 200) == 1
      expect coop.turn_days()
        == if ann.status() == 200 { ["6", "none", "none"] } else { ["7", "6", "6"] }
    })
  })
}
