import test_tabs { css }
import server/scenarios { wait }
import ../share/days { march }
import ../share/rounds { Terms }
import ./helpers { cooperative, page_of, pass_days, reserve, set_terms }
import ./main { play }
import ./people { invited }

test "a special day's capacity takes the place of the usual one, even on a rest day"
    with scenarios {
  play(() => {
    coop = cooperative()
    set_terms(coop.clerk, Terms { daily_bushes: 1_000, rest_days: [:sunday] })
    coop.add_special_day(7, 1_100, "Extra hands")
    coop.add_special_day(5, 599, "Half day")
    expect reserve(coop.ann, coop.hill, 5) fails e and e.message.contains("no longer has room")
    reserve(coop.ann, coop.hill, 7)
    reserve(coop.bo, coop.brook, 7)

    extra_hands = Setting { day: march(7), capacity: 1_100, reason: "Extra hands" }
    coop.clerk.send(Server.special_days.remove(Seen.of(extra_hands)))
    expect page_of(coop.bo, coop.brook).plot.status == :overbooked
  })
}

test "only the clerk sets a special day, once, and not in the past" with scenarios {
  play(() => {
    coop = cooperative()
    adding = Server.special_days.add(march(1), 0, "Hail")
    expect coop.leader.send(adding) fails e and e.kind is :forbidden
    coop.clerk.send(adding)
    hail = Seen.of(Setting { day: march(1), capacity: 0, reason: "Hail" })
    expect coop.leader.send(Server.special_days.remove(hail)) fails e and e.kind is :forbidden
    expect coop.clerk.send(adding) fails e
      and e.message == "That's already a special day. Remove it first."
    expect coop.add_special_day(0, 0, "Hail") fails e
      and e.message == "Sun 28 Feb has already passed."
  })
}

test "closing a day tells the clerk what's booked, and its farmers why" with scenarios, test_tabs {
  play(() => {
    coop = cooperative()
    reserve(coop.ann, coop.hill, 5)
    office = coop.clerk.open_tab("/settings")
    office.type("Date", "2027-03-05")
    office.type("Bushes that day", "0")
    office.type("Reason", "Factory closed")
    office.click("Add")
    expect office.texts(css(".special-days :is(strong, small, .badge)"))
      == ["Fri 5 Mar 2027", "No picking · Factory closed", "600 too many booked"]

    farm = coop.ann.open_tab("/")
    expect farm.is_visible("The crew isn't working on Friday 5 March")
    expect farm.is_visible("Fri 5 Mar: Factory closed")

    office.click("Remove Fri 5 Mar")
    expect office.is_visible("No special days are coming up.")
    expect page_of(coop.ann, coop.hill).plot.status == :booked
  })
}

test "the list has only the days to come, and doesn't flag one that's just full"
    with scenarios, test_tabs {
  play(() => {
    coop = cooperative()
    reserve(coop.ann, coop.hill, 3)
    for day in [2, 3] { coop.add_special_day(day, 600, "Short crew") }

    pass_days(2)
    expect coop.clerk.open_tab("/settings").texts(css(".special-days :is(strong, small, .badge)"))
      == ["Wed 3 Mar 2027", "600 bushes · Short crew"]
  })
}

test "a removal that arrives late leaves a special day that has been set afresh"
    with scenarios, test_tabs {
  play(() => {
    coop = cooperative()
    coop.add_special_day(5, 0, "Factory closed")
    (slow, other) =
      (coop.clerk.open_tab("/settings"), invited("Di", :clerk).0.open_tab("/settings"))
    slow.set_network(:late_request(10s), only: "/_calls/special_days/remove")
    slow.click("Remove Fri 5 Mar")
    other.click("Remove Fri 5 Mar")
    coop.add_special_day(5, 500, "Half day")
    wait(20s)
    expect coop.clerk.send(Server.special_days.coming()).map(it => it.capacity) == [500]
    expect slow.screen().contains("has changed")
  })
}
