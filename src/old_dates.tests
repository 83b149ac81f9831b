// A picking's date can be up to 180 days before today. One that's been saved stays, at any age.
import calls { Edit }
import test_tabs { css }
import time { Date }
import server/scenarios { kill, move_clock, start }
import ../share/days { march }
import ../share/rounds { Range }
import ./helpers { Cooperative, cooperative, page_of, pass_days, reserve }
import ./main { play }
import ./pickings
import ./plots { Details, PlotName }
import ./standing

with scenarios, test_tabs

// On 1 March 2027, the 2nd is 180 days ago.
fn last_september(day: Int) -> Date { days.after(Date { year: 2026, month: 9, day: 1 }, day - 1) }

fn register(coop: Cooperative, name: PlotName, picked: Date) -> Text {
  coop.clerk.send(Server.plots.register(Details { name, farmer: "Cy", bushes: 300 }, picked))
}

fn picked_days(coop: Cooperative, plot_id: Str) -> List<Date> {
  coop.clerk.send(Server.pickings.history(plot_id)).map(entry => entry.day)
}

const beside_the_date = "label:has(input[type=date]) + .field-error"

test "a plot isn't registered with last year's date, and the form keeps what was typed" {
  play(() => {
    coop = cooperative()
    tab = coop.clerk.open_tab("/plots")
    tab.click("Register a plot")
    typed: [(Str, Str)] = [
      ("Plot's name", "Ridge"),
      ("Bushes", "400"),
      ("Farmer", "Cy"),
      ("Last picked on", "2026-02-27"),
    ]
    for (label, text) in typed { tab.type(label, text) }
    tab.click("Register")
    expect tab.texts(css(beside_the_date))
      == ["Fri 27 Feb 2026 is more than 180 days ago. Check the year."]
    expect typed.all(((label, text)) => tab.value(label) == text)
    expect coop.clerk.send(Server.standing.all()).map(it => it.details.name) == ["Hill", "Brook"]

    tab.type("Last picked on", "2027-02-27")
    tab.click("Register")
    expect tab.texts(css(".growth dd")) == ["Sat 27 Feb", "Sat 6 Mar", "Sat 13 Mar"]
  })
}

test "a picking isn't recorded with last year's date, and the form keeps what was typed" {
  play(() => {
    coop = cooperative()
    reserve(coop.ann, coop.hill, 3)
    tab = coop.leader.open_tab("/plots/{coop.hill}")
    tab.click("Record a picking")
    tab.type("Picked on", "2026-03-01")
    tab.type("Kilos, if weighed", "62")
    tab.click("Record")
    expect tab.texts(css(beside_the_date))
      == ["Sun 1 Mar 2026 is more than 180 days ago. Check the year."]
    expect tab.value("Picked on") == "2026-03-01" and tab.value("Kilos, if weighed") == "62"
    expect picked_days(coop, coop.hill) == [march(-4)]

    tab.type("Picked on", "2027-03-01")
    tab.click("Record")
    expect tab.is_visible("Wednesday 3 March is now too early") and tab.is_visible("62.0 kg")
  })
}

test "exactly 180 days is accepted, until the day ends in Kenya" {
  play(() => {
    coop = cooperative()
    move_clock(11h + 59m)
    refusal = "Tue 1 Sep 2026 is more than 180 days ago. Check the year."
    expect register(coop, "Ridge", last_september(1)) fails e and e.message == refusal
    expect coop.pick(coop.hill, last_september(1)) fails e and e.message == refusal
    _ = register(coop, "Ridge", last_september(2))
    coop.pick(coop.hill, last_september(2))
    expect page_of(coop.ann, coop.hill).plot.schedule.range
      == Range { first: march(3), last: march(10) }

    // Hill is refused for the year too. "Already been recorded" would pass for this year's picking.
    move_clock(1m)
    next_refusal = "Wed 2 Sep 2026 is more than 180 days ago. Check the year."
    expect register(coop, "Vale", last_september(2)) fails e and e.message == next_refusal
    for plot_id in [copy coop.brook, copy coop.hill] {
      expect coop.pick(plot_id, last_september(2)) fails e and e.message == next_refusal
    }
  })
}

test "a saved picking still counts once it's too old to record, and can be removed" {
  play(() => {
    coop = cooperative()
    field = register(coop, "Old Field", last_september(2))
    pass_days(10)
    kill()
    start([])

    details = page_of(coop.clerk, field).plot.details
    edited = Details { ..details, phone: "0712 345 678" }
    expect coop.clerk.send(Server.plots.update(field, Edit.of(details, edited))) == edited
    reserve(coop.clerk, field, 12)
    shown = page_of(coop.clerk, field).plot
    expect shown.status == :booked_late and shown.schedule.last_picked == last_september(2)

    coop.pick(field, march(11))
    expect picked_days(coop, field) == [march(11), last_september(2)]
    coop.remove_picking(field, last_september(2))
    expect picked_days(coop, field) == [march(11)]
  })
}
