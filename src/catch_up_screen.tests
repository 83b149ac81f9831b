// The clerk's screen for catching up.
import calls { Seen }
import test_tabs { BrowserTab, css }
import server/scenarios { wait }
import ../share/days { march }
import ../share/rounds { Terms }
import ./catch_up { after_rain, with_hill_in_the_way, with_hill_too_early }
import ./helpers { Cooperative, cooperative, edit_plot, pass_days, reserve, set_terms }
import ./main { play }
import ./plots { Details }
import ./swaps { hill_and_ridge }

with scenarios, test_tabs

fn open_plan(coop: Cooperative) -> BrowserTab {
  tab = coop.clerk.open_tab("/office")
  tab.click("Catch up")
  tab
}

fn confirm(tab: BrowserTab) {
  tab.click("Confirm the plan")
  tab.click("Confirm")
}

// Each line's plot, reason, old day and new day.
fn lines(tab: BrowserTab) -> List<Text> {
  cells = tab.texts(css("tbody td:is(:nth-child(1), :nth-child(3), :nth-child(4), :nth-child(5))"))
  cells.chunks(4).map(it => it.join(" | "))
}

fn office_count(coop: Cooperative, nth: Int) -> Text {
  coop.clerk.open_tab("/office").texts(css(".stats dd"))[nth]
}

fn count_behind(coop: Cooperative) -> Text { office_count(coop, 2) }

test "the clerk confirms a plan, and its lines stay for her to call the farmers" {
  play(() => {
    (coop, ridge) = after_rain()
    edit_plot(coop.clerk, ridge, it => Details { ..it, phone: "0712 345678" })
    tab = open_plan(coop)
    plan: List<Text> = [
      "Brook | Crew is behind | Thu 4 Mar | Sat 6 Mar",
      "Hill | Crew is behind | Wed 3 Mar | Sun 7 Mar",
      "Ridge | Crew is behind | Wed 3 Mar | Sat 6 Mar",
    ]
    expect lines(tab) == plan and tab.is_visible("3 plots with a new day")
    expect tab.texts(css(".farmer-line > *"))
      == ["Bo · 500 bushes", "Ann · 600 bushes", "Cy · 400 bushes", "0712 345678"]
    tab.click("Confirm the plan")
    expect tab.is_visible("Reserve these days for 3 plots?")
    tab.click("Back")
    expect count_behind(coop) == "3 plots"

    tab.set_network(each(:ok, :lost_reply(1)))
    confirm(tab)
    wait(1m)
    expect tab.is_visible("The plan is saved. Call the farmers before you leave this screen.")
    expect lines(tab) == plan and tab.count(css("main button")) == 0
    expect count_behind(coop) == "0 plots"

    tab.click("Office")
    if each(true, false) { tab.click("Catch up") } else { tab.back() }
    expect tab.is_visible("Nothing to catch up.") and tab.count(css("main button")) == 0
  })
}

test "the clerk leaves a plot out, and nobody else has the screen" {
  play(() => {
    (coop, _) = after_rain()
    for outsider in [coop.ann, coop.leader] {
      expect outsider.open_tab("/office/catch-up").is_visible("Only the clerk can do that.")
    }

    expect not coop.leader.open_tab("/office").is_visible("Catch up")
    tab = open_plan(coop)
    tab.click("Leave out Brook of Bo")
    expect lines(tab) == [
      "Hill | Crew is behind | Wed 3 Mar | Sat 6 Mar",
      "Ridge | Crew is behind | Wed 3 Mar | Sat 6 Mar",
    ]
    confirm(tab)
    expect count_behind(coop) == "1 plot" and tab.texts(css(".list strong")) == ["Brook"]
  })
}

test "a plan that has changed on her is refused, and she's shown the new one" {
  play(() => {
    (coop, ridge) = after_rain()
    tab = open_plan(coop)
    reserve(coop.ann, coop.hill, 9)
    wait(1m)
    expect lines(tab).size == 3
    confirm(tab)
    expect tab.is_visible("The plan has changed. Check it again.")
      and count_behind(coop) == "3 plots"
    expect lines(tab) == [
      "Brook | Crew is behind | Thu 4 Mar | Sat 6 Mar",
      "Ridge | Crew is behind | Wed 3 Mar | Sat 6 Mar",
    ]

    edit_plot(coop.clerk, ridge, it => Details { ..it, directions: "Uphill" })
    wait(1m)
    confirm(tab)
    expect not tab.is_visible("The plan has changed. Check it again.")
      and count_behind(coop) == "1 plot"
  })
}

test "each line says why it's there" {
  play(() => {
    coop = cooperative()
    reserve(coop.ann, coop.hill, 3)
    coop.pick(coop.hill, march(1))
    _ = coop.add_plot("Vale", 300, picked: -4)
    expect lines(open_plan(coop))
      == ["Vale | Needs a day | – | Wed 3 Mar", "Hill | Too early | Wed 3 Mar | Mon 8 Mar"]
  })
}

test "a turn that gives way can be left out and put back" {
  play(() => {
    tab = open_plan(with_hill_in_the_way())
    plan: List<Text> = [
      "Hill | Gives way | Mon 8 Mar | Tue 9 Mar",
      "Brook | Crew is behind | Sat 6 Mar | Mon 8 Mar",
    ]
    expect lines(tab) == plan
    tab.click("Leave out Hill of Ann")
    expect lines(tab) == ["Brook | Crew is behind | Sat 6 Mar | Tue 9 Mar Late"]
    tab.click("Leave out Brook of Bo")
    expect tab.is_visible("Nothing to catch up.")
    tab.click("Put back Hill of Ann")
    tab.click("Put back Brook of Bo")
    expect lines(tab) == plan and not tab.is_visible("Left out")
  })
}

test "the clerk sees a plot take the day that a line further down leaves, and its farmer is told" {
  play(() => {
    coop = with_hill_too_early()
    tab = open_plan(coop)
    expect lines(tab) == [
      "Brook | Crew is behind | Fri 5 Mar | Mon 8 Mar",
      "Hill | Too early | Mon 8 Mar | Sat 13 Mar",
    ]
    confirm(tab)
    expect coop.bo.open_tab("/").is_visible("The clerk moved this turn from Fri 5 Mar.")
    expect coop.ann.open_tab("/").is_visible("The clerk moved this turn from Mon 8 Mar.")
  })
}

test "a plot that's given the day that it had is counted, and keeps what a swap said of it" {
  play(() => {
    (coop, ridge) = hill_and_ridge(3, 5)
    swap = coop.clerk.send(Server.swaps.partners(coop.hill))[0].swap
    coop.clerk.send(Server.swaps.swap(Seen.of(swap)))
    coop.pause(ridge)
    set_terms(coop.clerk, Terms { daily_bushes: 1_100 })
    reserve(coop.bo, coop.brook, 5)
    set_terms(coop.clerk, Terms { daily_bushes: 500 })
    coop.add_special_day(5, 1_000, "Extra hands")

    tab = open_plan(coop)
    expect lines(tab) == [
      "Brook | Gives way | Fri 5 Mar | Sat 6 Mar",
      "Hill | Day overbooked | Fri 5 Mar | Fri 5 Mar",
    ]
    tab.click("Confirm the plan")
    expect tab.is_visible("Reserve these days for 2 plots?")
    expect tab.is_visible("Each new day replaces all of its plot's waiting turns.")
    tab.click("Confirm")
    expect coop.bo.open_tab("/").is_visible("The clerk moved this turn from Fri 5 Mar.")
    expect coop.ann.open_tab("/").is_visible("The clerk moved this turn from Wed 3 Mar.")
  })
}

test "a plan can't be confirmed while it's being worked out again" {
  play(() => {
    (coop, _) = after_rain()
    tab = open_plan(coop)
    tab.set_network(:late_request(5s), only: "catch_up/plan")
    tab.click("Leave out Brook of Bo")
    expect tab.is_disabled("Confirm the plan")
    tab.click("Leave out Ridge of Cy")
    wait(1m)
    expect lines(tab) == ["Hill | Crew is behind | Wed 3 Mar | Sat 6 Mar"]
    expect not tab.is_disabled("Confirm the plan")
  })
}

test "a plot with no room is marked" {
  play(() => {
    coop = cooperative()
    reserve(coop.bo, coop.brook, 2)
    set_terms(coop.clerk, Terms { daily_bushes: 400 })
    _ = coop.add_plot("Vale", 300, picked: -6)
    tab = open_plan(coop)
    expect lines(tab)
      == ["Brook | Day overbooked | Tue 2 Mar | No room", "Vale | Needs a day | – | Wed 3 Mar"]
    expect tab.is_visible("1 plot with a new day, and 1 with no room")
  })
}

test "a late day doesn't hide a plot that's turning coarse" {
  play(() => {
    coop = cooperative()
    reserve(coop.ann, coop.hill, 3)
    pass_days(12)
    expect office_count(coop, 3) == "2 plots"
    tab = open_plan(coop)
    expect lines(tab) == ["Hill | Crew is behind | Wed 3 Mar | Sun 14 Mar Late"]
    confirm(tab)
    expect count_behind(coop) == "0 plots" and office_count(coop, 3) == "2 plots"
  })
}

test "a long plan is in pages, and is confirmed whole" {
  play(() => {
    coop = cooperative()
    for number in 1..=26 { _ = coop.add_plot("Plot {number}", 100, picked: -4) }
    tab = open_plan(coop)
    expect lines(tab).size == 25 and tab.is_visible("26 plots with a new day")
    confirm(tab)
    tab.click("Next page")
    expect lines(tab) == ["Plot 26 | Needs a day | – | Fri 5 Mar"]
    expect open_plan(coop).is_visible("Nothing to catch up.")
  })
}
