// Swapping two plots' days.
import tasks
import server/scenarios { anonymous, kill, start }
import ../share/days { march }
import ../share/rounds { Terms }
import ./crew
import ./helpers {
  Cooperative, cooperative, edit_plot, page_of, pass_days, reserve, seen_turns, set_terms,
}
import ./main { play }
import ./standing
import ./turns

with scenarios

// Hill has the first of those days, and Ridge the second. Ridge has Hill's size and range, and no
// account. This also returns its id.
pub fn hill_and_ridge(hill_day: Int, ridge_day: Int) -> (Cooperative, Text) {
  coop = cooperative()
  ridge = coop.add_plot("Ridge", 600, picked: -4)
  reserve(coop.ann, coop.hill, hill_day)
  reserve(coop.clerk, ridge, ridge_day)
  (coop, ridge)
}

// Each line is as in "Ridge 5", with a day in March.
fn listed(coop: Cooperative, plot_id: Str) -> List<Text> {
  lines = coop.clerk.send(Server.swaps.partners(plot_id))
  lines.map(it => "{it.details.name} {it.swap.other.day.day}")
}

// The call that a page would make if it showed the plots with those days.
fn swapping(own_id: Str, own_day: Int, other_id: Str, other_day: Int) -> calls.ExportCall<()> {
  Server.swaps.swap(Seen.of(Swap {
    own: Side { plot_id: own_id, day: march(own_day) },
    other: Side { plot_id: other_id, day: march(other_day) },
  }))
}

// Why the swap is refused. It has to be the same from either plot's screen, and change nothing.
fn refusal(coop: Cooperative, own_id: Str, own_day: Int, other_id: Str, other_day: Int) -> Text {
  before = coop.clerk.send(Server.standing.all())
  coop.clerk.send(swapping(own_id, own_day, other_id, other_day)) catch first {
    expect coop.clerk.send(swapping(other_id, other_day, own_id, own_day)) fails second
      and second.message == first.message
    expect coop.clerk.send(Server.standing.all()) == before
    return first.message
  }

  "It was accepted."
}

fn sheet(coop: Cooperative, day: Int) -> List<Text> {
  coop.leader.send(Server.crew.sheet(march(day))).to_pick.map(plot => plot.details.name)
}

test "a plot is listed if each day is inside the other's range" {
  play(() => {
    (coop, _) = hill_and_ridge(3, 5)
    reserve(coop.bo, coop.brook, 8)
    expect listed(coop, coop.hill) == ["Ridge 5", "Brook 8"]
    if each(true, false) {
      reserve(coop.ann, coop.hill, 9)
    } else {
      reserve(coop.bo, coop.brook, 2)
    }

    expect listed(coop, coop.hill) == ["Ridge 5"]
  })
}

test "plots on one day are listed in the order that they were registered" {
  play(() => {
    (coop, _) = hill_and_ridge(3, 5)
    (vale, acre) = (coop.add_plot("Vale", 100, picked: -4), coop.add_plot("Acre", 200, picked: -5))
    reserve(coop.clerk, acre, 5)
    reserve(coop.clerk, vale, 5)
    expect listed(coop, coop.hill) == ["Ridge 5", "Vale 5", "Acre 5"]
  })
}

test "a plot on the same day isn't listed, and nor is one with no future turn" {
  play(() => {
    coop = cooperative()
    vale = coop.add_plot("Vale", 400, picked: -4)
    reserve(coop.ann, coop.hill, 3)
    reserve(coop.clerk, vale, 3)
    expect listed(coop, coop.hill).is_empty() and listed(coop, coop.brook).is_empty()

    reserve(coop.clerk, vale, 4)
    expect listed(coop, vale) == ["Hill 3"]
    pass_days(2)
    expect listed(coop, vale).is_empty() and listed(coop, coop.hill).is_empty()
  })
}

test "two full days are swapped, and swapped back" {
  play(() => {
    (coop, ridge) = hill_and_ridge(3, 5)
    set_terms(coop.clerk, Terms { daily_bushes: 600 })
    expect listed(coop, coop.hill) == ["Ridge 5"]
    coop.clerk.send(swapping(coop.hill, 3, ridge, 5))
    expect sheet(coop, 3) == ["Ridge"] and sheet(coop, 5) == ["Hill"]

    kill()
    start([])
    hill = page_of(coop.ann, coop.hill)
    expect hill.moved_from == march(3) and hill.booked_by == "Clerk"
    expect page_of(coop.leader, ridge).moved_from == march(5)
    coop.clerk.send(swapping(coop.hill, 5, ridge, 3))
    expect coop.turn_days() == ["3", "none", "5"]
    expect page_of(coop.ann, coop.hill).moved_from == march(5)
  })
}

test "a swap leaves other plots alone, and each day's room follows it" {
  play(() => {
    (coop, _) = hill_and_ridge(3, 5)
    reserve(coop.bo, coop.brook, 8)
    coop.clerk.send(swapping(coop.hill, 3, coop.brook, 8))
    expect coop.turn_days() == ["8", "3", "5"]
    expect page_of(coop.bo, coop.brook).booked_by == "Clerk"
    booked = coop.clerk.send(Server.crew.outlook()).filter(it => it.booked > 0)
    expect booked.map(it => (it.day.day, it.booked)) == [(3, 500), (5, 600), (8, 600)]
  })
}

test "a turn that's too early can be swapped for one that isn't" {
  play(() => {
    (coop, ridge) = hill_and_ridge(3, 9)
    coop.pick(coop.hill, march(1))
    expect page_of(coop.ann, coop.hill).plot.status == :too_early
    expect listed(coop, coop.hill) == ["Ridge 9"]
    coop.clerk.send(swapping(coop.hill, 3, ridge, 9))
    expect coop.turn_days() == ["9", "none", "3"]
    for id in [coop.hill, ridge] { expect page_of(coop.clerk, id).plot.status == :booked }
  })
}

test "a turn that's missed stays, and so does one that's due today" {
  play(() => {
    (coop, ridge) = hill_and_ridge(3, 7)
    is_missed = each(true, false)
    pass_days(if is_missed { 3 } else { 2 })
    reserve(coop.ann, coop.hill, 6)
    coop.clerk.send(swapping(coop.hill, 6, ridge, 7))
    expect coop.turn_days() == ["7", "none", "6"]
    expect (if is_missed { coop.names_behind() } else { sheet(coop, 3) }) == ["Hill"]
  })
}

test "a swap is refused once either future day has moved, gone or come" {
  play(() => {
    (coop, ridge) = hill_and_ridge(3, 5)
    match each("moved", "paused", "come") {
      "moved" => reserve(coop.clerk, ridge, 6)
      "paused" => coop.pause(ridge)
      else => pass_days(2)
    }

    expect refusal(coop, coop.hill, 3, ridge, 5)
      == "One of these turns has changed. Check it again."
  })
}

test "a swap is still made after a change to anything else" {
  play(() => {
    (coop, ridge) = hill_and_ridge(3, 5)
    edit_plot(coop.clerk, ridge, it => Details { ..it, directions: "Past the dip", bushes: 700 })
    pass_days(1)
    coop.clerk.send(swapping(coop.hill, 3, ridge, 5))
    expect coop.turn_days() == ["5", "none", "3"]
  })
}

test "only a clerk sees the list or swaps, even if one farmer has both plots" {
  play(() => {
    (coop, ridge) = hill_and_ridge(3, 5)
    if each(false, true) {
      account_id = page_of(coop.ann, coop.hill).plot.details.account_id
      edit_plot(coop.clerk, ridge, it => Details { ..it, account_id })
    }

    (listing, call) = (Server.swaps.partners(coop.hill), swapping(coop.hill, 3, ridge, 5))
    expect anonymous().send(listing) fails e and e.kind is :signed_out
    expect anonymous().send(call) fails e and e.kind is :signed_out
    for outsider in [coop.ann, coop.bo, coop.leader] {
      expect outsider.send(listing) fails e and e.message == "Only the clerk can do that."
      expect outsider.send(call) fails e and e.message == "Only the clerk can do that."
    }

    expect coop.turn_days() == ["3", "none", "5"]
  })
}

test "a swap is refused if a day is outside the other plot's range, or is the same" {
  play(() => {
    (coop, ridge) = hill_and_ridge(9, 5)
    reserve(coop.bo, coop.brook, 8)
    expect refusal(coop, coop.hill, 9, coop.brook, 8)
      == "Tue 9 Mar is too late for Bo's Brook. Its range ends on Mon 8 Mar."
    coop.pick(coop.hill, march(-1))
    expect refusal(coop, coop.hill, 9, ridge, 5)
      == "Fri 5 Mar is too early for Ann's Hill. The shoots need until Sat 6 Mar."
    expect refusal(coop, ridge, 5, ridge, 5) == "These turns are on the same day."
    expect refusal(coop, ridge, 5, "nowhere", 6) == "There's no such plot in your book."
  })
}

test "a swap can fill a day to the last bush, and no further" {
  play(() => {
    coop = cooperative()
    vale = coop.add_plot("Vale", 401, picked: -4)
    reserve(coop.ann, coop.hill, 3)
    reserve(coop.bo, coop.brook, 8)
    reserve(coop.clerk, vale, 8)
    expect listed(coop, coop.hill) == ["Brook 8", "Vale 8"]
    expect refusal(coop, coop.hill, 3, coop.brook, 8)
      == "The crew has no room for Ann's Hill on Mon 8 Mar, even with the swap."
    edit_plot(coop.clerk, vale, it => Details { ..it, bushes: 400 })
    coop.clerk.send(swapping(coop.hill, 3, coop.brook, 8))
    expect coop.turn_days() == ["8", "3", "8"]
  })
}

test "an even swap is refused on an overbooked day, though it would make that no worse" {
  play(() => {
    (coop, ridge) = hill_and_ridge(3, 5)
    reserve(coop.clerk, coop.add_plot("Vale", 400, picked: -4), 5)
    set_terms(coop.clerk, Terms { daily_bushes: 900 })
    expect refusal(coop, coop.hill, 3, ridge, 5)
      == "The crew has no room for Ann's Hill on Fri 5 Mar, even with the swap."
  })
}

test "nobody is swapped onto a day off, or a day that would still be overbooked" {
  play(() => {
    (coop, ridge) = hill_and_ridge(3, 5)
    reserve(coop.bo, coop.brook, 8)
    coop.add_special_day(5, 599, "Short crew")
    expect refusal(coop, coop.hill, 3, ridge, 5)
      == "The crew has no room for Ann's Hill on Fri 5 Mar, even with the swap."

    // A smaller plot brings the day back within its capacity.
    coop.clerk.send(swapping(coop.brook, 8, ridge, 5))
    coop.add_special_day(8, 0, "Holiday")
    expect refusal(coop, coop.hill, 3, ridge, 8) == "The crew isn't picking on Mon 8 Mar."
  })
}

test "when a swap is sent twice while a farmer moves her turn, exactly one of them is saved" {
  set_time_limit(2m)
  play(() => {
    (coop, ridge) = hill_and_ridge(3, 5)
    moving = Server.turns.reserve(seen_turns(coop.ann, coop.hill), march(6))
    taking = Server.turns.reserve(seen_turns(coop.bo, coop.brook), march(5))
    simulate(only: [], () => {
      (first, second, ann, bo) = tasks.all(
        () => coop.clerk.post_call(swapping(coop.hill, 3, ridge, 5)),
        () => coop.clerk.post_call(swapping(ridge, 5, coop.hill, 3)),
        () => coop.ann.post_call(moving),
        () => coop.bo.post_call(taking),
      )
      expect [first, second, ann].count(reply => reply.status() == 200) == 1

      // The 5th is never free for Bo to take.
      expect bo.status() != 200
      expect coop.turn_days()
        == if ann.status() == 200 { ["6", "none", "5"] } else { ["5", "none", "3"] }
    })
  })
}
