// The round that README.md shows a newcomer. Change the two together.
import test_tabs { css, open_tab }
import server/scenarios
import ./account { sign_in_by_form }
import ./helpers { notice }
import ./main { play }

with scenarios, test_tabs

test "a new clerk registers a plot, reserves a day, records a picking and sees the next range" {
  play(() => {
    tab = open_tab("/")
    sign_in_by_form(tab, "clerk", "a-password")

    tab.click("Plots")
    tab.click("Register a plot")
    tab.type("Plot's name", "Hill")
    tab.type("Bushes", "600")
    tab.type("Farmer", "Ann")
    tab.type("Last picked on", "2027-02-22")
    tab.click("Register")
    expect tab.texts(css(".growth dd")) == ["Mon 22 Feb", "Mon 1 Mar", "Mon 8 Mar"]

    tab.click("Tue 2 Mar, Open")
    tab.click("Reserve")
    expect notice(tab)[0] == "The crew comes on Tuesday 2 March"

    tab.click("Record a picking")
    tab.type("Kilos, if weighed", "84.5")
    tab.click("Record")
    expect tab.texts(css(".growth dd")) == ["Mon 1 Mar", "Mon 8 Mar", "Mon 15 Mar"]
    expect notice(tab)[0] == "Tuesday 2 March is now too early"

    tab.click("Mon 8 Mar, Open")
    tab.click("Move")
    expect notice(tab)[0] == "The crew comes on Monday 8 March"
  })
}
