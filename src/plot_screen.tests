// A plot's own screen, as its farmer and the crew leader see it.
import test_tabs { css }
import server/scenarios
import ../share/days { march }
import ./helpers { cooperative, pass_days, reserve }
import ./main { play }
import ./pickings

with scenarios, test_tabs

test "a farmer reads their plot's pickings, and has no buttons to change them" {
  play(() => {
    coop = cooperative()
    pass_days(4)
    coop.leader.send(Server.pickings.record(coop.hill, march(5), 1_084.5))
    tab = coop.ann.open_tab("/")
    tab.click("Pickings of Hill")
    expect tab.texts(css("tbody td"))
      == ["Fri 5 Mar 2027", "9 days", "1,084.5 kg", "Leader", "Wed 24 Feb 2027", "–", "–", "Clerk"]
    expect not tab.is_visible("Record a picking")
    tab.visit("/plots/{coop.brook}")
    expect tab.is_visible("There's no such plot in your book.")
  })
}

test "the crew leader is warned of a turn that a picking makes too early, and can't move it" {
  play(() => {
    coop = cooperative()
    reserve(coop.ann, coop.hill, 7)
    tab = coop.leader.open_tab("/plots/{coop.hill}")
    expect tab.count(css(".day")) == 0 and not tab.is_visible("Cancel Sun 7 Mar")
    tab.click("Record a picking")
    expect tab.texts(css("dialog .alert"))
      == ["This makes the turn on Sun 7 Mar too early. It will be flagged for the farmer to move."]
    tab.type("Picked on", "2027-02-28")
    expect tab.count(css("dialog .alert")) == 0
    tab.type("Picked on", "2027-02-23")
    expect tab.texts(css("dialog .alert"))
      == ["A later picking is recorded, on Wed 24 Feb, so the range won't change."]

    tab.type("Picked on", "2027-03-01")
    tab.type("Kilos, if weighed", "0")
    tab.click("Record")
    expect tab.is_visible("Enter a weight such as 84.5, or leave it blank.")
    tab.type("Kilos, if weighed", "62")
    tab.click("Record")
    expect tab.is_visible("Sunday 7 March is now too early") and tab.is_visible("62.0 kg")

    tab.click("Remove the picking on Mon 1 Mar")
    tab.click("Remove")
    expect tab.is_visible("The crew comes on Sunday 7 March")
    expect not tab.is_visible("Remove the picking on Wed 24 Feb")
  })
}
