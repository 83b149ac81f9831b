// The plans that the clerk is given. The numbered cases are the owner's.
import calls { Seen }
import server/scenarios { anonymous }
import ../share/days { march }
import ../share/rounds { Terms }
import ./helpers { Cooperative, cooperative, page_of, pass_days, reserve, set_terms }
import ./main { play }
import ./plots
import ./special_days

with scenarios

// Each line is as in "Hill missed 3>7 late", with days in March.
fn planned(coop: Cooperative, left_out: List<Text> = []) -> List<Text> {
  coop.clerk.send(Server.catch_up.plan(left_out)).map(line => {
    (from, to) = (day_or(line.move.from, ""), day_or(line.move.to, "no room"))
    "{line.details.name} {line.why.name} {from}>{to}{if line.is_late { " late" } else { "" }}"
  })
}

fn day_or(date: Date?, otherwise: Str) -> Text {
  if date is some(it) { "{it.day}" } else { otherwise }
}

fn booked_plot(
  coop: Cooperative,
  name: plots.PlotName,
  bushes: rounds.Bushes,
  picked: Int,
  day: Int,
) -> Text {
  id = coop.add_plot(name, bushes, picked)
  reserve(coop.clerk, id, day)
  id
}

fn pause(coop: Cooperative, plot_id: Str) {
  coop.clerk.send(Server.plots.pause(Seen.of(page_of(coop.clerk, plot_id).held)))
}

// It's the 5th, and the crew has missed Hill and Ridge on the 3rd, and Brook on the 4th. This also
// returns Ridge's id.
pub fn after_rain() -> (Cooperative, Text) {
  coop = cooperative()
  reserve(coop.ann, coop.hill, 3)
  ridge = booked_plot(coop, "Ridge", 400, picked: -4, day: 3)
  reserve(coop.bo, coop.brook, 4)
  pass_days(4)
  (coop, ridge)
}

test "case 1: missed plots get the earliest open days, in order" {
  play(() => {
    (coop, _) = after_rain()
    expect planned(coop) == ["Brook missed 4>6", "Hill missed 3>7", "Ridge missed 3>6"]
  })
}

test "case 2: a plot can be left out, and only a clerk sees a plan" {
  play(() => {
    (coop, _) = after_rain()
    expect planned(coop, [coop.brook]) == ["Hill missed 3>6", "Ridge missed 3>6"]
    for outsider in [coop.ann, coop.leader] {
      expect outsider.send(Server.catch_up.plan([])) fails e
        and e.message == "Only the clerk can do that."
    }

    expect anonymous().send(Server.catch_up.plan([])) fails e and e.kind is :signed_out
  })
}

test "case 3: a plot with a good turn isn't taken, even if it was missed" {
  play(() => {
    (coop, _) = after_rain()
    reserve(coop.ann, coop.hill, 9)
    expect planned(coop) == ["Brook missed 4>6", "Ridge missed 3>6"]
  })
}

test "case 4: picked turns have their places first, and then bigger plots" {
  play(() => {
    coop = cooperative()
    reserve(coop.ann, coop.hill, 3)
    ridge = booked_plot(coop, "Ridge", 400, picked: -4, day: 3)
    pass_days(2)
    coop.clerk.send(Server.special_days.add(march(3), 900, "Short crew"))
    expect planned(coop) == ["Ridge no_place 3>4"]
    coop.pick(ridge, march(3))
    expect planned(coop) == ["Hill no_place 3>4"]
    pause(coop, ridge)
    expect planned(coop) == ["Hill no_place 3>4"]
  })
}

test "case 5: turns that are too early are moved, and plots with no account are booked" {
  play(() => {
    coop = cooperative()
    reserve(coop.ann, coop.hill, 3)
    coop.pick(coop.hill, march(1))
    _ = coop.add_plot("Vale", 300, picked: -4)
    _ = coop.add_plot("Dell", 300, picked: -3)
    expect planned(coop) == ["Vale no_turn >3", "Hill too_early 3>8"]
    pass_days(1)
    expect planned(coop) == ["Vale no_turn >3", "Dell no_turn >4", "Hill too_early 3>8"]
  })
}

test "case 7: a plot that fits nowhere has no room, and a paused one isn't taken" {
  play(() => {
    coop = cooperative()
    reserve(coop.bo, coop.brook, 2)
    set_terms(coop.clerk, Terms { daily_bushes: 400 })
    vale = coop.add_plot("Vale", 300, picked: -6)
    expect planned(coop) == ["Brook no_place 2>no room", "Vale no_turn >3"]
    pause(coop, vale)
    expect planned(coop) == ["Brook no_place 2>no room"]
  })
}

test "case 8: a plot that's past its range gets a late day" {
  play(() => {
    coop = cooperative()
    reserve(coop.ann, coop.hill, 3)
    pass_days(12)
    expect planned(coop) == ["Hill missed 3>14 late"]
  })
}

test "a turn that doesn't fit leaves its place to a smaller one, and ties go by registration" {
  play(() => {
    coop = cooperative()
    _ = booked_plot(coop, "Old", 400, picked: -6, day: 4)
    _ = booked_plot(coop, "Big", 400, picked: -5, day: 4)
    _ = booked_plot(coop, "Twin B", 100, picked: -4, day: 4)
    _ = booked_plot(coop, "Twin A", 100, picked: -4, day: 4)
    coop.clerk.send(Server.special_days.add(march(4), 500, "Short crew"))
    expect planned(coop) == ["Big no_place 4>2", "Twin A no_place 4>3"]
  })
}

test "a turn that's too early takes no place, but keeps its room until its own line" {
  play(() => {
    coop = cooperative()
    reserve(coop.ann, coop.hill, 3)
    _ = booked_plot(coop, "Ridge", 400, picked: -4, day: 3)
    _ = coop.add_plot("Vale", 100, picked: -4)
    coop.pick(coop.hill, march(1))
    coop.clerk.send(Server.special_days.add(march(3), 500, "Short crew"))
    expect planned(coop) == ["Vale no_turn >4", "Hill too_early 3>8"]
  })
}
