// What a farmer's notice says of whether the crew is coming. The numbered cases are the owner's.
import test_tabs { css }
import server/scenarios { wait }
import ../share/days { march }
import ../share/rounds { Terms }
import ./helpers { Cooperative, cooperative, pass_days, reserve, set_terms }
import ./main { play }
import ./special_days

with scenarios, test_tabs

fn notice(coop: Cooperative) -> List<Text> { coop.ann.open_tab("/").texts(css(".notice > *")) }

const turn_stands =
  "More bushes are booked than it can pick. The turn stands, but another day would be safer."

const not_coming = "The turn isn't cancelled, but don't expect the crew that day."

test "case 1: news of a later day doesn't hide a turn that's due or missed" {
  play(() => {
    coop = cooperative()
    reserve(coop.ann, coop.hill, 3)
    pass_days(2)
    reserve(coop.ann, coop.hill, 9)
    coop.clerk.send(Server.special_days.add(march(9), 500, "Short crew"))
    overbooked = "The crew is overbooked on Tuesday 9 March"
    expect notice(coop) == [overbooked, turn_stands, "The plot's turn is today."]

    pass_days(1)
    expect notice(coop)
      == [overbooked, turn_stands, "The turn on Wednesday 3 March is still waiting."]

    coop.pick(coop.hill, march(4))
    expect notice(coop) == [
      "Tuesday 9 March is now too early",
      "The plot was picked on Thu 4 Mar, so its shoots need until Thu 11 Mar.",
    ]
  })
}

test "case 2: a farmer is told that today is closed, and why" {
  play(() => {
    coop = cooperative()
    reserve(coop.ann, coop.hill, 3)
    pass_days(2)
    (capacity, told): (special_days.Capacity, List<Text>) = each(
      (0, ["The crew isn't working on Wednesday 3 March", "Lorry broke down", not_coming]),
      (500, ["The crew is overbooked on Wednesday 3 March", turn_stands]),
    )

    coop.clerk.send(Server.special_days.add(march(3), capacity, "Lorry broke down"))
    expect notice(coop) == told
    sheet = coop.leader.open_tab("/crew")
    expect sheet.texts(css(".plot-name")) == ["Hill"]
    expect sheet.is_visible("Overbooked by {600 - capacity}")
    expect coop.clerk.open_tab("/office").texts(css(".plot-line .badge"))[0] == "Day overbooked"
  })
}

test "case 3: a turn on a new rest day can be moved, or be left until the crew works again" {
  play(() => {
    coop = cooperative()
    reserve(coop.ann, coop.hill, 7)
    set_terms(coop.clerk, Terms { daily_bushes: 1_000, rest_days: [:sunday] })
    expect notice(coop) == ["The crew isn't working on Sunday 7 March", not_coming]
    tab = coop.ann.open_tab("/")
    if each(false, true) {
      tab.click("Mon 8 Mar, Open")
      tab.click("Move")
      expect tab.is_visible("The crew comes on Monday 8 March")
    } else {
      set_terms(coop.clerk, Terms { daily_bushes: 1_000 })
      wait(3s)
      expect tab.is_visible("The crew comes on Sunday 7 March")
    }
  })
}
