// What people type has to fit on a phone. These run in Chromium, since they need a layout.
import test_tabs { BrowserTab, css }
import server/scenarios
import ../share/days { march }
import ./helpers { cooperative, page_of }
import ./main { play }
import ./plots { Details }

with scenarios, test_tabs

const phone_width = 360

fn expect_fits(tab: BrowserTab) {
  expect not tab.overflows_horizontally(css("html, h1, h2, hgroup, hgroup > p, dialog"))
}

test "case 6: a map link and a plot's title number fit on a phone" {
  play(() => {
    coop = cooperative()
    details = Details {
      ..page_of(coop.ann, coop.hill).plot.details,
      name: "KERICHO/KAPSUSER/4521",
      directions: "https://www.google.com/maps/place/Kericho/@-0.3689,35.2863,17z/data=!3m1!4b1!4m6!3m5!1s0x182a6bb04b5e2c1f:0x5d1b7c2a9e8f3d40",
    }

    id = coop.clerk.send(Server.plots.register(details, march(-4)))
    tab = coop.leader.open_tab("/plots/{id}")
    tab.resize(phone_width, 740)
    expect tab.is_visible(details.name) and tab.is_visible(details.directions)
    expect_fits(tab)
    tab.click("Record a picking")
    expect_fits(tab)

    mine = coop.ann.open_tab("/")
    mine.resize(phone_width, 740)
    expect_fits(mine)
    name = mine.bounding_box(css("h2", text: details.name))
    expect name.x + name.width < mine.bounding_box("Pickings of {details.name}").x
  })
}
