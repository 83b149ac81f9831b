// What people type has to fit on a phone. These run in Chromium, since they need a layout.
import calls { Edit }
import test_tabs { BrowserTab, css }
import server/scenarios { TestClient, wait }
import ../share/days { march }
import ./helpers { cooperative, edit_plot, page_of, pass_days, reserve }
import ./main { play }
import ./people { invited }
import ./plots { Details }

with scenarios, test_tabs

const phone_width = 360

// A cell with a menu's button is left out, since the look lets that hang over its edge.
const text_boxes: [Str] = [
  "html", "dialog", "form", "hgroup", "h1", "h2", "p", "li", "td:not(:has(.icon))", "dd", "small",
  ".card", ".notice", ".farmer-line", "[popover]", "[role=listbox]", "[role=option]",
]

// Nothing spills out of its box, is cut off or has to be scrolled to, and nothing floats off the
// side.
fn expect_fits(tab: BrowserTab) {
  overflowing =
    text_boxes.filter(it => tab.is_visible(css(it)) and tab.overflows_horizontally(css(it)))
  expect overflowing == []
  for box in tab.bounding_boxes(css("main, dialog, [popover], [role=listbox], [role=status]")) {
    expect box.x >= 0.0 and box.x + box.width <= F64(phone_width)
  }
}

fn open_phone(reader: TestClient, address: Str) -> BrowserTab {
  tab = reader.open_tab(address)
  tab.resize(phone_width, 740)
  tab
}

test "a map link and a plot's title number fit on a phone" {
  set_time_limit(2m)
  play(() => {
    coop = cooperative()
    details = Details {
      ..page_of(coop.ann, coop.hill).plot.details,
      name: "KERICHO/KAPSUSER/4521",
      directions: "https://www.google.com/maps/place/Kericho/@-0.3689,35.2863,17z/data=!3m1!4b1!4m6!3m5!1s0x182a6bb04b5e2c1f:0x5d1b7c2a9e8f3d40",
    }

    id = coop.clerk.send(Server.plots.register(details, march(-4)))
    tab = open_phone(coop.leader, "/plots/{id}")
    expect tab.is_visible(details.name) and tab.is_visible(details.directions)
    expect_fits(tab)
    tab.click("Record a picking")
    expect_fits(tab)

    mine = open_phone(coop.ann, "/")
    expect_fits(mine)
    name = mine.bounding_box(css("h2", text: details.name))
    expect name.x + name.width < mine.bounding_box("Pickings of {details.name}").x
  })
}

// The widest text of that length, with nowhere to break it.
fn widest(size: Int, first: Str = "W") -> Text { "{first}{"W".repeat(size - 1)}" }

// It's the 3rd, and each kind of text is as long as it may be. The farmer's two plots are due
// today, which is closed, and hold the 8th and the 9th.
data LongBook { clerk: TestClient, farmer: TestClient, plot_id: Text }

fn long_book() -> LongBook {
  coop = cooperative()
  ((farmer, account_id), (clerk, _)) = (invited(widest(50)), invited(widest(60, "C"), :clerk))
  coop.clerk.send(Server.people.invite(widest(100), "{widest(64)}@{widest(63)}.ke", :farmer))
  ids = ["A", "B"].map(initial => {
    details = Details {
      name: widest(60, initial),
      farmer: widest(100),
      phone: if initial == "A" { widest(30) } else { "0{"-".repeat(20)}712345678" },
      directions: widest(200),
      bushes: 300,
      account_id,
    }

    clerk.send(Server.plots.register(details, march(-4)))
  })

  for id in ids { reserve(farmer, id, 3) }
  pass_days(2)
  for number, id in ids { reserve(clerk, id, 8 + number) }
  for day in [3, 8, 9] { coop.add_special_day(day, 0, widest(60)) }

  LongBook { clerk, farmer, plot_id: ids[0] }
}

// Opens the screen and presses each of those in turn. It has to fit throughout.
fn tour(reader: TestClient, address: Str, presses: List<Text> = []) -> BrowserTab {
  tab = open_phone(reader, address)
  expect_fits(tab)
  for target in presses {
    tab.click(target)
    expect_fits(tab)
  }

  tab
}

test "the longest words that can be typed fit on each of a farmer's screens" {
  set_time_limit(5m)
  play(() => {
    LongBook { farmer, plot_id, .. } = long_book()
    for address in ["/", "/account"] { _ = tour(farmer, address) }
    _ = tour(farmer, "/plots/{plot_id}", [
      "Fri 5 Mar, Open", "Move", "Cancel Wed 3 Mar", "Cancel the turn",
    ])
  })
}

test "they fit on each of the clerk's screens, with its questions and messages" {
  set_time_limit(5m)
  play(() => {
    LongBook { clerk, plot_id, .. } = long_book()
    (plot, first, second) = ("/plots/{plot_id}", widest(60, "A"), widest(60, "B"))
    for address in ["/office", "/settings"] { _ = tour(clerk, address) }
    _ = tour(clerk, "/office/catch-up", ["Leave out {first} of {widest(100)}"])
    _ = tour(clerk, "/people", ["Change {widest(50).lower_ascii()}@example.com", "Make clerk"])
    _ = tour(clerk, plot, ["Pause"])
    _ = tour(clerk, plot, ["Swap days", "Choose {widest(100)}'s {second}", "Swap"])

    register = tour(clerk, "/plots")
    register.type("Search", widest(200))
    wait(1s)
    expect_fits(register)

    _ = tour(clerk, "/crew", [
      "Record {first} of {widest(100)}",
      css("dialog .primary"),
      "Remove {first} of {widest(100)}",
    ])
  })
}

test "they fit in a plot's form, with its list of accounts and its refusals" {
  set_time_limit(5m)
  play(() => {
    LongBook { clerk, plot_id, .. } = long_book()
    (plot, first, second) = ("/plots/{plot_id}", widest(60, "A"), widest(60, "B"))
    form = tour(clerk, plot, ["Edit", "Farmer's account"])
    form.type("Farmer's account", "W")
    expect form.count(css("[role=option]")) == 3
    expect_fits(form)
    form.press("down")
    form.press("enter")
    form.type("Plot's name", second)
    form.click("Save")
    expect form.is_visible("{widest(100)} already has a plot by that name.")
    expect_fits(form)

    // Someone else's change is shown in the form.
    edit_plot(clerk, plot_id, it => Details { ..it, directions: widest(200, "M") })
    form.type("Plot's name", first)
    form.type("Directions for the crew", "Uphill")
    wait(1s)
    form.click("Save")
    expect form.is_visible("Use theirs")
    expect_fits(form)
  })
}

test "in a wide window, they neither push a table's columns out nor cover the menu" {
  set_time_limit(5m)
  play(() => {
    LongBook { clerk, plot_id, .. } = long_book()
    for address in ["/office/catch-up", "/people", "/plots", "/plots/{plot_id}"] {
      tab = clerk.open_tab(address)
      tab.resize(900, 740)
      table = tab.bounding_box(css("table"))
      expect table.x + table.width <= 900.0
      expect not tab.bounding_box("Settings").overlaps(tab.bounding_box(css(".account-link")))
    }
  })
}
