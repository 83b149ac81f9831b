import test_tabs
import server/scenarios
import ./account { signed_in }
import ./main { play }
import ./people { invited }

test "the clerk sets the range, the capacity and the rest days" with scenarios, test_tabs {
  play(() => {
    clerk = signed_in("clerk")
    tab = clerk.open_tab("/settings")
    tab.type("Days to regrow", "15")
    tab.click("Save")
    expect tab.is_visible("Shoots can't turn coarse before they've regrown.")

    tab.type("Days to regrow", "9")
    tab.type("Days until coarse", "12")
    tab.type("Bushes a day", "4500")
    tab.click("Sunday")
    tab.click("Save")
    expect clerk.send(Server.terms.current())
      == Terms { min_days: 9, max_days: 12, daily_bushes: 4500, rest_days: [:sunday] }
  })
}

test "only the clerk changes the terms, and not from a screen that's out of date" with scenarios {
  play(() => {
    (clerk, (leader, _)) = (signed_in("clerk"), invited("leader", :crew_leader))
    smaller = Server.terms.update(Edit.of(Terms {}, Terms { daily_bushes: 100 }))
    expect leader.send(smaller) fails e and e.message == "Only the clerk can do that."
    _ = clerk.send(Server.terms.update(Edit.of(Terms {}, Terms { min_days: 8 })))
    expect clerk.send(smaller) fails _
    expect clerk.send(Server.terms.current()) == Terms { min_days: 8 }
  })
}
