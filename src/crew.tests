import test_tabs { BrowserTab, css }
import server/scenarios { becomes_true, wait }
import ../share/rounds { Terms }
import ../share/days { march }
import ./helpers { Cooperative, cancel, cooperative, pass_days, reserve, set_terms }
import ./main { play }
import ./pickings
import ./plots { Details, Phone }

with scenarios, test_tabs

fn listed(tab: BrowserTab, section: Str, part: Str = ".plot-name") -> List<Text> {
  tab.texts(css("section[aria-label='{section}'] {part}"))
}

fn totals(tab: BrowserTab) -> Text { tab.texts(css(".stats > div > *")).join(" | ") }

// It's Thursday 4 March. Brook's turn was missed on Tuesday, and Hill and Ridge are due today.
fn on_thursday() -> Cooperative {
  coop = cooperative()
  reserve(coop.bo, coop.brook, 2)
  reserve(coop.ann, coop.hill, 4)
  reserve(coop.clerk, coop.add_plot("Ridge", 150, picked: -8), 4)
  reserve(coop.clerk, coop.add_plot("Spring", 70, picked: -3), 5)
  pass_days(3)
  coop
}

test "today's sheet has what's behind and what's due, with the oldest leaf first" {
  play(() => {
    tab = on_thursday().leader.open_tab("/")
    expect tab.address() == "/crew" and tab.is_visible("Thursday 4 March")
    expect listed(tab, "Behind") == ["Brook"]
    expect listed(tab, "Behind", ".note") == ["10 days' growth, was due Tue 2 Mar"]
    expect listed(tab, "To pick") == ["Ridge", "Hill"]
    expect totals(tab) == "Bushes to pick | 750 | and 500 behind | Picked | 0 | Capacity | 1,000"

    tab.click("Day after")
    expect listed(tab, "To pick") == ["Spring"] and listed(tab, "Behind").is_empty()
    expect totals(tab) == "Bushes to pick | 70 | Capacity | 1,000"
    expect not tab.is_visible("Record Spring of Cy")
  })
}

test "the plots that are behind are listed oldest leaf first, with any day that they also hold" {
  play(() => {
    coop = on_thursday()
    pass_days(1)
    reserve(coop.ann, coop.hill, 9)
    tab = coop.leader.open_tab("/crew")
    expect listed(tab, "Behind") == ["Ridge", "Brook", "Hill"]
    expect listed(tab, "Behind", ".note")[2]
      == "9 days' growth, was due Thu 4 Mar, also booked for Tue 9 Mar"
  })
}

test "tomorrow's sheet says so, and one bush and one day are in the singular" {
  play(() => {
    coop = cooperative()
    set_terms(coop.clerk, Terms { min_days: 1, daily_bushes: 1_000 })
    reserve(coop.clerk, coop.add_plot("Pot", 1, picked: 1), 2)
    tab = coop.leader.open_tab("/crew?day=2027-03-02")
    expect tab.is_visible("Crew's sheet · tomorrow")
    expect listed(tab, "To pick", ".about > *") == ["Pot", "Cy · 1 bush", "1 day's growth"]
  })
}

test "the crew leader records the day's pickings, and removes a mistake" {
  play(() => {
    tab = on_thursday().leader.open_tab("/crew")
    for (plot, kilos) in [("Brook of Bo", "61.5"), ("Hill of Ann", "80"), ("Ridge of Cy", "")] {
      tab.click("Record {plot}")
      tab.type("Kilos, if weighed", kilos)
      tab.click("Record")
    }

    expect totals(tab)
      == "Bushes to pick | 0 | Picked | 1,250 | 141.5 kg weighed | Capacity | 1,000"
    tab.click("Remove Brook of Bo")
    tab.click("Remove")
    expect listed(tab, "Picked") == ["Hill", "Ridge"] and listed(tab, "Behind") == ["Brook"]
  })
}

test "a picking that's recorded from an earlier day's sheet is dated that day" {
  play(() => {
    tab = on_thursday().leader.open_tab("/crew?day=2027-03-02")
    tab.click("Record Brook of Bo")
    tab.click("Record")
    expect listed(tab, "Picked") == ["Brook"]
    tab.click("Today")
    expect listed(tab, "Picked").is_empty() and listed(tab, "Behind").is_empty()
  })
}

test "the sheet warns of a turn that's too early, and of a day that's overbooked" {
  play(() => {
    coop = on_thursday()
    coop.pick(coop.hill, march(1))
    set_terms(coop.clerk, Terms { daily_bushes: 700 })
    tab = coop.leader.open_tab("/crew")
    expect listed(tab, "To pick", "li:has(.badge) :is(.plot-name, .badge)") == ["Hill", "Too early"]
    expect totals(tab).ends_with("Capacity | 700 | Overbooked by 50")
    set_terms(coop.clerk, Terms { daily_bushes: 750 })
    expect becomes_true(3s, () => totals(tab).ends_with("Capacity | 750"))
  })
}

test "the crew leader is warned of a day that's reserved while they're recording" {
  play(() => {
    coop = on_thursday()
    tab = coop.leader.open_tab("/crew")
    tab.click("Record Hill of Ann")
    reserve(coop.ann, coop.hill, 6)
    wait(3s)
    expect tab.texts(css("dialog .alert"))
      == ["This makes the turn on Sat 6 Mar too early. It will be flagged for the farmer to move."]
  })
}

test "whatever happens to the plot, an open picking form warns as a new one does" {
  play(() => {
    coop = on_thursday()
    reserve(coop.ann, coop.hill, 6)
    (address, button): (Text, Text) =
      each(("/crew", "Record Hill of Ann"), ("/plots/{coop.hill}", "Record a picking"))
    tab = coop.leader.open_tab(address)
    tab.click(button)
    tab.type("Kilos, if weighed", "80")
    match each("moved", "cancelled", "picked", "paused", "new range") {
      "moved" => reserve(coop.ann, coop.hill, 7)
      "cancelled" => cancel(coop.ann, coop.hill, 6)
      "picked" => coop.pick(coop.hill, march(4))
      "paused" => coop.pause(coop.hill)
      else => set_terms(coop.clerk, Terms { min_days: 2 })
    }

    wait(3s)
    fresh = coop.leader.open_tab("/plots/{coop.hill}")
    fresh.click("Record a picking")
    for day in ["2027-03-03", "2027-03-04"] {
      tab.type("Picked on", day)
      fresh.type("Picked on", day)
      expect tab.texts(css("dialog .alert")) == fresh.texts(css("dialog .alert"))
    }

    expect tab.value("Kilos, if weighed") == "80"
  })
}

test "the crew leader is told if the clerk has already recorded the same picking" {
  play(() => {
    coop = on_thursday()
    tab = coop.leader.open_tab("/crew")
    tab.click("Record Hill of Ann")
    coop.clerk.send(Server.pickings.record(coop.hill, march(4), none))
    wait(3s)
    tab.click("Record")
    expect tab.is_visible("This plot's picking on Thu 4 Mar has already been recorded.")
  })
}

test "the crew leader doesn't remove a picking that the clerk put right while they were deciding" {
  play(() => {
    coop = cooperative()
    coop.leader.send(Server.pickings.record(coop.hill, march(1), 8.0))
    (address, button): (Text, Text) = each(
      ("/crew", "Remove Hill of Ann"),
      ("/plots/{coop.hill}", "Remove the picking on Mon 1 Mar"),
    )
    (tab, office) = (coop.leader.open_tab(address), coop.clerk.open_tab(address))
    tab.click(button)
    office.click(button)
    office.click("Remove")
    coop.clerk.send(Server.pickings.record(coop.hill, march(1), 80.0))
    wait(3s)
    tab.click("Remove")
    expect coop.ann.send(Server.pickings.history(coop.hill))[0].kilos == 80.0
    expect tab.screen().contains("has changed")
  })
}

test "a tap calls the number that's shown, and what isn't one number is only shown" {
  play(() => {
    (phone, link): (Phone, Text?) = each(
      ("+254 712 345 678", "tel:+254712345678"),
      ("(0712) 345-678", "tel:0712345678"),
      ("0712 345 678 / 0722 111 222", none),
    )

    coop = cooperative()
    ridge = Details { name: "Ridge", farmer: "Cy", phone, bushes: 10 }
    _ = coop.clerk.send(Server.plots.register(ridge, march(1)))
    tab = coop.leader.open_tab("/crew")
    expect tab.is_visible(phone)
    call = css(".farmer-line a")
    expect (if tab.count(call) == 0 { none } else { tab.attribute(call, "href") }) == link
  })
}

test "a farmer can't open the sheet, and the crew leader can open any day's" {
  play(() => {
    coop = cooperative()
    expect coop.ann.open_tab("/crew")
      .is_visible("Only the clerk and the crew leader can see every plot.")
    for day in ["0000-01-01", "9999-12-31"] {
      expect coop.leader.open_tab("/crew?day={day}").is_visible("No turns are waiting on this day.")
    }
  })
}
