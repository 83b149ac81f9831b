// The plans that the clerk is given. The numbered cases are the owner's.
import calls { Seen }
import server/scenarios { anonymous }
import ../share/days { march }
import ../share/rounds { Terms }
import ./helpers { Cooperative, cooperative, page_of, pass_days, reserve, set_terms }
import ./main { play }
import ./plots
import ./special_days

with scenarios

// Each line is as in "Hill missed 3>7 late", with days in March.
fn planned(coop: Cooperative, left_out: List<Text> = []) -> List<Text> {
  coop.clerk.send(Server.catch_up.plan(left_out)).map(line => {
    (from, to) = (day_or(line.move.from, ""), day_or(line.move.to, "no room"))
    "{line.details.name} {line.why.name} {from}>{to}{if line.is_late { " late" } else { "" }}"
  })
}

fn day_or(date: Date?, otherwise: Str) -> Text {
  if date is some(it) { "{it.day}" } else { otherwise }
}

fn booked_plot(
  coop: Cooperative,
  name: plots.PlotName,
  bushes: rounds.Bushes,
  picked: Int,
  day: Int,
) -> Text {
  id = coop.add_plot(name, bushes, picked)
  reserve(coop.clerk, id, day)
  id
}

fn pause(coop: Cooperative, plot_id: Str) {
  coop.clerk.send(Server.plots.pause(Seen.of(page_of(coop.clerk, plot_id).held)))
}

// It's the 5th, and the crew has missed Hill and Ridge on the 3rd, and Brook on the 4th. This also
// returns Ridge's id.
pub fn after_rain() -> (Cooperative, Text) {
  coop = cooperative()
  reserve(coop.ann, coop.hill, 3)
  ridge = booked_plot(coop, "Ridge", 400, picked: -4, day: 3)
  reserve(coop.bo, coop.brook, 4)
  pass_days(4)
  (coop, ridge)
}

test "case 1: missed plots get the earliest open days, in order" {
  play(() => {
    (coop, _) = after_rain()
    expect planned(coop) == ["Brook missed 4>6", "Hill missed 3>7", "Ridge missed 3>6"]
  })
}

test "case 2: a plot can be left out, and only a clerk sees a plan" {
  play(() => {
    (coop, _) = after_rain()
    expect planned(coop, [coop.brook]) == ["Hill missed 3>6", "Ridge missed 3>6"]
    for outsider in [coop.ann, coop.leader] {
      expect outsider.send(Server.catch_up.plan([])) fails e
        and e.message == "Only the clerk can do that."
    }

    expect anonymous().send(Server.catch_up.plan([])) fails e and e.kind is :signed_out
  })
}

test "case 3: a plot with a good turn isn't taken, even if it was missed" {
  play(() => {
    (coop, _) = after_rain()
    reserve(coop.ann, coop.hill, 9)
    expect planned(coop) == ["Brook missed 4>6", "Ridge missed 3>6"]
  })
}

test "case 4: picked turns have their places first, and then bigger plots" {
  play(() => {
    coop = cooperative()
    reserve(coop.ann, coop.hill, 3)
    ridge = booked_plot(coop, "Ridge", 400, picked: -4, day: 3)
    pass_days(2)
    coop.clerk.send(Server.special_days.add(march(3), 900, "Short crew"))
    expect planned(coop) == ["Ridge no_place 3>4"]
    coop.pick(ridge, march(3))
    expect planned(coop) == ["Hill no_place 3>4"]
    pause(coop, ridge)
    expect planned(coop) == ["Hill no_place 3>4"]
  })
}

test "case 5: turns that are too early are moved, and plots with no account are booked" {
  play(() => {
    coop = cooperative()
    reserve(coop.ann, coop.hill, 3)
    coop.pick(coop.hill, march(1))
    _ = coop.add_plot("Vale", 300, picked: -4)
    _ = coop.add_plot("Dell", 300, picked: -3)
    expect planned(coop) == ["Vale no_turn >3", "Hill too_early 3>8"]
    pass_days(1)
    expect planned(coop) == ["Vale no_turn >3", "Dell no_turn >4", "Hill too_early 3>8"]
  })
}

// It's the 7th. Brook was missed on the 6th, and Hill has the 8th, the last day of Brook's range.
pub fn with_hill_in_the_way() -> Cooperative {
  coop = cooperative()
  reserve(coop.bo, coop.brook, 6)
  reserve(coop.ann, coop.hill, 8)
  pass_days(6)
  coop
}

test "case 6: a good turn gives way, unless it's left out or has no later day in its range" {
  play(() => {
    coop = with_hill_in_the_way()
    expect planned(coop) == ["Hill gives_way 8>9", "Brook missed 6>8"]
    expect planned(coop, [coop.hill]) == ["Brook missed 6>9 late"]
    expect planned(coop, [coop.brook]).is_empty()
    coop.pick(coop.hill, march(-6))
    coop.remove_picking(coop.hill, march(-4))
    expect planned(coop) == ["Brook missed 6>9 late"]
  })
}

test "a turn doesn't give way if its plot is due today or behind" {
  play(() => {
    coop = cooperative()
    reserve(coop.bo, coop.brook, 5)
    reserve(coop.ann, coop.hill, each(6, 7))
    pass_days(6)
    reserve(coop.ann, coop.hill, 8)
    expect planned(coop) == ["Brook missed 5>9 late"]
  })
}

test "the last in order that makes enough room gives way, on the earliest day that has one" {
  play(() => {
    coop = cooperative()
    reserve(coop.bo, coop.brook, 4)
    _ = booked_plot(coop, "Stuck", 600, picked: -8, day: 6)
    _ = booked_plot(coop, "First", 400, picked: -3, day: 7)
    _ = booked_plot(coop, "Second", 400, picked: -2, day: 7)
    _ = booked_plot(coop, "Small", 100, picked: -1, day: 7)
    reserve(coop.ann, coop.hill, 8)
    pass_days(4)
    expect planned(coop) == ["Second gives_way 7>8", "Brook missed 4>7"]
  })
}

test "a turn doesn't give way if this plan gave it its day" {
  play(() => {
    coop = cooperative()
    reserve(coop.bo, coop.brook, 5)
    _ = booked_plot(coop, "Ridge", 800, picked: -5, day: 6)
    _ = booked_plot(coop, "Vale", 600, picked: -2, day: 8)
    pass_days(6)
    expect planned(coop) == ["Vale gives_way 8>9", "Brook missed 5>8", "Ridge missed 6>10 late"]
  })
}

test "case 7: a plot that fits nowhere has no room, and a paused one isn't taken" {
  play(() => {
    coop = cooperative()
    reserve(coop.bo, coop.brook, 2)
    set_terms(coop.clerk, Terms { daily_bushes: 400 })
    vale = coop.add_plot("Vale", 300, picked: -6)
    expect planned(coop) == ["Brook no_place 2>no room", "Vale no_turn >3"]
    pause(coop, vale)
    expect planned(coop) == ["Brook no_place 2>no room"]
  })
}

test "case 8: a plot that's past its range gets a late day" {
  play(() => {
    coop = cooperative()
    reserve(coop.ann, coop.hill, 3)
    pass_days(12)
    expect planned(coop) == ["Hill missed 3>14 late"]
  })
}

test "a turn that doesn't fit leaves its place to a smaller one, and ties go by registration" {
  play(() => {
    coop = cooperative()
    _ = booked_plot(coop, "Old", 400, picked: -6, day: 4)
    _ = booked_plot(coop, "Big", 400, picked: -5, day: 4)
    _ = booked_plot(coop, "Twin B", 100, picked: -4, day: 4)
    _ = booked_plot(coop, "Twin A", 100, picked: -4, day: 4)
    coop.clerk.send(Server.special_days.add(march(4), 500, "Short crew"))
    expect planned(coop) == ["Big no_place 4>2", "Twin A no_place 4>3"]
  })
}

test "a turn that's too early takes no place, but keeps its room until its own line" {
  play(() => {
    coop = cooperative()
    reserve(coop.ann, coop.hill, 3)
    _ = booked_plot(coop, "Ridge", 400, picked: -4, day: 3)
    _ = coop.add_plot("Vale", 100, picked: -4)
    coop.pick(coop.hill, march(1))
    coop.clerk.send(Server.special_days.add(march(3), 500, "Short crew"))
    expect planned(coop) == ["Vale no_turn >4", "Hill too_early 3>8"]
  })
}
