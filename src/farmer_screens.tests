// What a farmer sees and does on the page.
import test_tabs { css, open_blank_tab, open_tab }
import server/scenarios { becomes_true, move_clock, wait }
import ../share/days { march }
import ../share/rounds { Terms }
import ./account { join_by_form, sign_in_by_form }
import ./helpers { cooperative, notice, page_of, pass_days, reserve, set_terms }
import ./main { play }
import ./people { invited }
import ./plots { Details }

with scenarios, test_tabs

test "a farmer sees their own plot's range, and which of its days are open" {
  play(() => {
    coop = cooperative()
    set_terms(coop.clerk, Terms { daily_bushes: 1_000, rest_days: [:sunday] })
    reserve(coop.bo, coop.brook, 4)
    tab = coop.ann.open_tab("/")
    expect tab.texts(css("article hgroup > *")) == ["Hill", "600 bushes"]
    expect notice(tab) == ["No day is reserved yet", "The plot should be picked by Wed 10 Mar."]
    expect tab.texts(css(".growth dd")) == ["Wed 24 Feb", "Wed 3 Mar", "Wed 10 Mar"]
    expect tab.texts(css(".day-date")) == [3, 4, 5, 6, 7, 8, 9, 10].map(day => "{day} Mar")
    expect tab.texts(css(".day-state"))
      == ["Open", "No room", "Open", "Open", "Day off", "Open", "Open", "Open"]
    expect tab.texts(css(".day small"))[..3] == ["1,000 left", "500 left", "1,000 left"]
    expect tab.is_disabled("Thu 4 Mar, No room") and tab.is_disabled("Sun 7 Mar, Day off")
    expect not tab.received_text().contains("Brook")
  })
}

test "the bar shows the range, today and the turn to scale" {
  play(() => {
    coop = cooperative()
    set_terms(coop.clerk, Terms { min_days: 8, max_days: 17 })
    reserve(coop.ann, coop.hill, 6)
    tab = coop.ann.open_tab("/")

    // The bar has the 20 days from 24 February to 15 March, so each is 5% of it.
    styles = [".band.regrowing", ".band.ready", ".mark.today", ".mark.turn"].map(
      part => tab.attribute(css(part), "style") else ""
    )
    expect styles == ["width: 40%;", "width: 50%;", "left: 27.5%;", "left: 52.5%;"]
  })
}

test "a farmer reserves a day, moves it and cancels it" {
  play(() => {
    tab = cooperative().ann.open_tab("/")
    tab.click("Fri 5 Mar, Open")
    expect tab.is_visible("Reserve Friday 5 March for Hill?")
    tab.click("Reserve")
    expect notice(tab)
      == ["The crew comes on Friday 5 March", "That's in 4 days, 9 days after the last picking."]

    expect not tab.screen().contains("Reserved by")
    tab.click("Mon 8 Mar, Open")
    expect tab.is_visible("Move Hill from Fri 5 Mar to Mon 8 Mar?")
    tab.click("Move")
    expect tab.is_visible("Mon 8 Mar, Reserved") and tab.is_visible("Fri 5 Mar, Open")

    tab.click("Cancel Mon 8 Mar")
    tab.click("Keep it")
    expect tab.is_visible("Mon 8 Mar, Reserved")
    tab.click("Cancel Mon 8 Mar")
    tab.click("Cancel the turn")
    expect notice(tab)[0] == "No day is reserved yet"
  })
}

test "cancelling today's turn cancels a missed one too, though the question only names today's" {
  play(() => {
    coop = cooperative()
    reserve(coop.ann, coop.hill, 3)
    pass_days(3)
    reserve(coop.ann, coop.hill, 6)
    pass_days(2)
    tab = coop.ann.open_tab("/")
    tab.click("Cancel Sat 6 Mar")
    expect tab.is_visible("Cancel Hill's turn on Saturday 6 March?")
    expect tab.is_visible("The crew won't come for it.")
    tab.click("Cancel the turn")
    expect notice(tab)[0] == "No day is reserved yet"

    sheet = coop.leader.open_tab("/crew")
    expect sheet.is_visible("Saturday 6 March") and not sheet.screen().contains("Hill")
  })
}

test "a late picking flags the turn on a screen that's already open" {
  play(() => {
    coop = cooperative()
    reserve(coop.ann, coop.hill, 3)
    pass_days(3)
    reserve(coop.clerk, coop.hill, 10)
    tab = coop.ann.open_tab("/")
    expect tab.is_visible("Reserved by Clerk")
    expect notice(tab) == [
      "The turn on Wednesday 3 March is still waiting",
      "It stays on the crew's sheet until it's picked. Wed 10 Mar is reserved as well.",
    ]

    coop.pick(coop.hill, march(4))
    expect becomes_true(3s, () => tab.is_visible("Wednesday 10 March is now too early"))
    expect notice(tab)[1]
      == "The plot was picked on Thu 4 Mar, so its shoots need until Thu 11 Mar."
    expect tab.texts(css(".day-date"))[0] == "11 Mar"
  })
}

test "a farmer is told if the day fills up while they're deciding" {
  play(() => {
    coop = cooperative()
    tab = coop.ann.open_tab("/")
    tab.click("Fri 5 Mar, Open")
    reserve(coop.bo, coop.brook, 5)
    wait(3s)
    tab.click("Reserve")
    expect tab.screen().contains("The crew no longer has room for this plot on Fri 5 Mar.")
    expect tab.is_disabled("Fri 5 Mar, No room")
  })
}

test "a farmer doesn't undo a move that the clerk made while they were deciding" {
  play(() => {
    coop = cooperative()
    tab = coop.ann.open_tab("/")
    tab.click("Fri 5 Mar, Open")
    reserve(coop.clerk, coop.hill, 8)
    wait(3s)
    tab.click("Reserve")
    expect tab.screen().contains("has changed")
    expect page_of(coop.ann, coop.hill).held.upcoming == march(8)
  })
}

test "a reservation whose reply is lost is still made, and shown" {
  play(() => {
    tab = cooperative().ann.open_tab("/")
    tab.click("Fri 5 Mar, Open")
    tab.set_network(:lost_reply(1), only: "/_calls/turns/reserve")
    tab.click("Reserve")
    expect becomes_true(10s, () => tab.is_visible("Fri 5 Mar is reserved for Hill."))
    expect tab.is_visible("Fri 5 Mar, Reserved")
  })
}

test "an open screen follows the date in Kenya, wherever the phone thinks it is" {
  play(() => {
    coop = cooperative()
    reserve(coop.bo, coop.brook, 2)
    tab = open_blank_tab()
    tab.set_time_zone("America/Los_Angeles")
    tab.visit("/")
    sign_in_by_form(tab, "bo", "a-password")
    expect notice(tab)[1] == "That's tomorrow, 8 days after the last picking."
    move_clock(12h)
    expect becomes_true(5s, () => tab.is_visible("The plot's turn is today"))
  })
}

test "a plot that no day has room for says what can be done" {
  play(() => {
    coop = cooperative()
    set_terms(coop.clerk, Terms { daily_bushes: 599 })
    expect coop.ann.open_tab("/").screen().contains("None of these days has room for 600 bushes.")
  })
}

test "someone who has just joined is told how to get their plots" {
  play(() => {
    tab = open_tab("/")
    join_by_form(tab, "cy")
    expect tab.is_visible("You have no plots here yet")
  })
}

test "a crew leader who farms a plot reserves for that one alone" {
  play(() => {
    coop = cooperative()
    (leader, id) = invited("Kip", :crew_leader)
    ridge = Details { name: "Ridge", farmer: "Kip", bushes: 100, account_id: id }
    _ = coop.clerk.send(Server.plots.register(ridge, march(0)))
    tab = leader.open_tab("/")
    tab.click("Mine")
    expect tab.texts(css("article h2")) == ["Ridge"]
    tab.click("Sun 7 Mar, Open")
    tab.click("Reserve")
    expect notice(tab)[0] == "The crew comes on Sunday 7 March"
    expect reserve(leader, coop.hill, 7) fails e and e.kind is :forbidden
  })
}

test "a farmer whose range has gone is offered late days, and told what that costs" {
  play(() => {
    coop = cooperative()
    pass_days(10)
    tab = coop.ann.open_tab("/")
    expect notice(tab) == [
      "The leaf is turning coarse",
      "It should have been picked by Wed 10 Mar, and no day is reserved.",
    ]
    expect tab.is_visible("No day in the plot's range is left, so later ones are open.")
    tab.click("Fri 12 Mar, Late")
    tab.click("Reserve")
    expect notice(tab)[1]
      == "That's 16 days after the last picking, so some of the leaf may be coarse."
  })
}
