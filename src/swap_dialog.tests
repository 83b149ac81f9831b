// Swapping days from a plot's screen.
import test_tabs { BrowserTab, css }
import server/scenarios { TestClient, kill, start, wait }
import ../share/rounds { Terms }
import ./helpers {
  Cooperative, cancel, cooperative, edit_plot, page_of, pass_days, reserve, set_terms,
}
import ./main { play }
import ./people { invited }
import ./plots { Details }
import ./swaps { hill_and_ridge }

with scenarios, test_tabs

const has_changed = "One of these turns has changed. Check it again."

fn open_hills_list(coop: Cooperative) -> BrowserTab {
  tab = coop.clerk.open_tab("/plots/{coop.hill}")
  tab.click("Swap days")
  tab
}

// Each line's plot and day.
fn lines(tab: BrowserTab) -> List<Text> {
  cells = tab.texts(css("dialog tbody td:is(:nth-child(1), :nth-child(3))"))
  cells.chunks(2).map(it => it.join(" | "))
}

fn has_button(reader: TestClient, plot_id: Str) -> Bool {
  tab = reader.open_tab("/plots/{plot_id}")
  expect tab.is_visible("Pickings")
  tab.is_visible("Swap days")
}

test "the clerk swaps two full days and back, and each screen names its old day" {
  play(() => {
    (coop, ridge) = hill_and_ridge(3, 5)
    set_terms(coop.clerk, Terms { daily_bushes: 600 })
    tab = open_hills_list(coop)
    expect tab.is_visible("Hill has Wed 3 Mar.") and lines(tab) == ["Ridge | Fri 5 Mar"]
    tab.click("Choose Cy's Ridge")
    expect tab.is_visible("Hill moves to Fri 5 Mar, and Ridge to Wed 3 Mar.")
    tab.click("Back")
    expect coop.turn_days() == ["3", "none", "5"]

    tab.click("Choose Cy's Ridge")
    tab.set_network(each(:ok, :lost_reply(1)))
    tab.click("Swap")
    expect test_tabs.becomes_true(20s, () => tab.count(css(".swap-dialog")) == 0)
    expect tab.is_visible("Hill and Ridge have swapped days.")
    expect tab.is_visible("The crew comes on Friday 5 March")
    tab.visit("/plots/{ridge}")
    expect tab.texts(css(".moved")) == ["The clerk moved this turn from Fri 5 Mar."]

    kill()
    start([])
    anns = coop.ann.open_tab("/")
    expect anns.texts(css(".moved")) == ["The clerk moved this turn from Wed 3 Mar."]
    expect anns.is_visible("Reserved by Clerk") and not anns.received_text().contains("Ridge")
    again = open_hills_list(coop)
    again.click("Choose Cy's Ridge")
    again.click("Swap")
    anns.reload()
    expect anns.is_visible("The crew comes on Wednesday 3 March")
    expect anns.texts(css(".moved")) == ["The clerk moved this turn from Fri 5 Mar."]
  })
}

test "each line has the plot, its farmer, phone, bushes and day" {
  play(() => {
    (coop, _) = hill_and_ridge(3, 5)
    reserve(coop.bo, coop.brook, 8)
    edit_plot(coop.clerk, coop.brook, it => Details { ..it, phone: "0712 345678" })
    tab = open_hills_list(coop)
    expect lines(tab) == ["Ridge | Fri 5 Mar", "Brook | Mon 8 Mar"]
    expect tab.texts(css("dialog .farmer-line > *"))
      == ["Cy · 600 bushes", "Bo · 500 bushes", "0712 345678"]
    tab.click("Choose Bo's Brook")
    tab.click("Swap")
    expect coop.turn_days() == ["8", "3", "5"]
  })
}

test "an empty list says so, and a plot with no future turn has no button" {
  play(() => {
    coop = cooperative()
    reserve(coop.ann, coop.hill, 3)
    reserve(coop.clerk, coop.add_plot("Vale", 400, picked: -4), 3)
    tab = open_hills_list(coop)
    expect tab.is_visible("No plot to swap with.")
    tab.click("Close")
    expect tab.count(css(".swap-dialog")) == 0 and not has_button(coop.clerk, coop.brook)
    pass_days(2)
    expect not has_button(coop.clerk, coop.hill)
  })
}

test "the clerk is told if another has moved the chosen turn, and can choose again" {
  play(() => {
    ((coop, ridge), (other_clerk, _)) = (hill_and_ridge(3, 5), invited("Di", :clerk))
    tab = open_hills_list(coop)
    tab.click("Choose Cy's Ridge")
    reserve(other_clerk, ridge, 6)

    // Her list may or may not have followed the change by the time she confirms.
    wait(each(0s, 10s))
    tab.click("Swap")
    expect tab.is_visible(has_changed)
    tab.click("Back")
    expect coop.turn_days() == ["3", "none", "6"] and lines(tab) == ["Ridge | Sat 6 Mar"]
    tab.click("Choose Cy's Ridge")
    tab.click("Swap")
    expect coop.turn_days() == ["6", "none", "3"]
  })
}

test "new directions don't stop the clerk's swap" {
  play(() => {
    (coop, ridge) = hill_and_ridge(3, 5)
    tab = open_hills_list(coop)
    tab.click("Choose Cy's Ridge")
    edit_plot(coop.clerk, ridge, it => Details { ..it, directions: "Past the dip" })
    wait(10s)
    tab.click("Swap")
    expect coop.turn_days() == ["5", "none", "3"]
  })
}

test "she's still told if the change has emptied her list, or taken the button away" {
  play(() => {
    (coop, ridge) = hill_and_ridge(3, 5)
    tab = open_hills_list(coop)
    tab.click("Choose Cy's Ridge")
    (id, day) = each((ridge, 5), (coop.hill, 3))
    cancel(coop.clerk, id, day)
    wait(10s)
    tab.click("Swap")
    expect tab.is_visible(has_changed)
    tab.click("Back")
    expect tab.is_visible("No plot to swap with.")
  })
}

test "she's told which plot wouldn't fit" {
  play(() => {
    coop = cooperative()
    reserve(coop.ann, coop.hill, 3)
    reserve(coop.bo, coop.brook, 8)
    reserve(coop.clerk, coop.add_plot("Vale", 500, picked: -4), 8)
    tab = open_hills_list(coop)
    tab.click("Choose Bo's Brook")
    tab.click("Swap")
    expect tab.is_visible("The crew has no room for Ann's Hill on Mon 8 Mar, even with the swap.")
    expect coop.turn_days() == ["3", "8", "8"]
  })
}

test "neither the farmer nor the crew leader has the button" {
  play(() => {
    (coop, ridge) = hill_and_ridge(3, 5)
    if each(false, true) {
      account_id = page_of(coop.ann, coop.hill).plot.details.account_id
      edit_plot(coop.clerk, ridge, it => Details { ..it, account_id })
    }

    expect has_button(coop.clerk, coop.hill)
    expect not has_button(coop.ann, coop.hill) and not has_button(coop.leader, coop.hill)
    expect not coop.ann.open_tab("/").is_visible("Swap days")
  })
}
