// What the scenes share. Each starts on Monday 1 March 2027, at noon in Kenya.
import calls { Edit, Seen }
import test_tabs { BrowserTab, css }
import time { Date }
import server/scenarios { TestClient, move_clock }
import ../share/days { march }
import ../share/rounds { Bushes, Terms }
import ./account { signed_in }
import ./crew
import ./people { invited }
import ./pickings { Recorded }
import ./plots { Details, PlotName }
import ./special_days { Capacity, Reason }
import ./standing { PlotPage }
import ./terms
import ./turns { Held }

// The crew picks 1,000 bushes a day, on a round of 7 to 14 days. Ann's Hill has 600 bushes and was
// picked on 24 February, so its range is 3 to 10 March. Bo's Brook has 500 and was picked on the
// 22nd, so its range is 1 to 8 March. The two never fit in one day.
pub data Cooperative {
  clerk: TestClient,
  leader: TestClient,
  ann: TestClient,
  bo: TestClient,
  hill: Text,
  brook: Text,
}

pub fn cooperative() -> Cooperative {
  (clerk, (leader, _)) = (signed_in("clerk"), invited("Leader", :crew_leader))
  ((ann, ann_id), (bo, bo_id)) = (invited("Ann"), invited("Bo"))
  set_terms(clerk, Terms { daily_bushes: 1_000 })
  hill = Details { name: "Hill", farmer: "Ann", bushes: 600, account_id: ann_id }
  brook = Details { name: "Brook", farmer: "Bo", bushes: 500, account_id: bo_id }
  Cooperative {
    hill: clerk.send(Server.plots.register(hill, march(-4))),
    brook: clerk.send(Server.plots.register(brook, march(-6))),
    clerk,
    leader,
    ann,
    bo,
  }
}

pub fn set_terms(clerk: TestClient, wanted: Terms) {
  _ = clerk.send(Server.terms.update(Edit.of(clerk.send(Server.terms.current()), wanted)))
}

// Registers a plot of Cy's, who has no account. `picked` is a day in March.
pub fn Cooperative.add_plot(self, name: PlotName, bushes: Bushes, picked: Int) -> Text {
  @clerk.send(Server.plots.register(Details { name, farmer: "Cy", bushes }, march(picked)))
}

pub fn Cooperative.pick(self, plot_id: Str, day: Date) {
  @leader.send(Server.pickings.record(plot_id, day, none))
}

// A picking that wasn't weighed, as a screen shows it.
pub fn unweighed(plot_id: Str, day: Date) -> Seen<Recorded> {
  Seen.of(Recorded { plot_id, day, kilos: none })
}

pub fn Cooperative.remove_picking(self, plot_id: Str, day: Date) {
  @leader.send(Server.pickings.remove(unweighed(plot_id, day)))
}

pub fn page_of(reader: TestClient, plot_id: Str) -> PlotPage {
  reader.send(Server.standing.of_plot(plot_id))
}

// The plot's turns, as a screen that's up to date shows them.
pub fn seen_turns(reader: TestClient, plot_id: Str) -> Seen<Held> {
  Seen.of(page_of(reader, plot_id).held)
}

// From here on, a day that's a number is a day in March.
pub fn reserve(booker: TestClient, plot_id: Str, day: Int) {
  booker.send(Server.turns.reserve(seen_turns(booker, plot_id), march(day)))
}

pub fn cancel(booker: TestClient, plot_id: Str, day: Int) {
  booker.send(Server.turns.cancel(seen_turns(booker, plot_id), march(day)))
}

pub fn Cooperative.pause(self, plot_id: Str) {
  @clerk.send(Server.plots.pause(seen_turns(@clerk, plot_id)))
}

pub fn edit_plot(clerk: TestClient, plot_id: Str, make_edit: fn(Details) -> Details) {
  saved = page_of(clerk, plot_id).plot.details
  _ = clerk.send(Server.plots.update(plot_id, Edit.of(saved, make_edit(saved))))
}

pub fn Cooperative.add_special_day(self, day: Int, capacity: Capacity, reason: Reason) {
  @clerk.send(Server.special_days.add(march(day), capacity, reason))
}

// Each plot's future day or "none", in the order that they were registered.
pub fn Cooperative.turn_days(self) -> List<Text> {
  @clerk.send(Server.standing.all()).map(plot => {
    if plot.schedule.upcoming is some(date) { "{date.day}" } else { "none" }
  })
}

// The plots that today's sheet has under "Behind".
pub fn Cooperative.names_behind(self) -> List<Text> {
  @leader.send(Server.crew.sheet(none)).behind.map(plot => plot.details.name)
}

// The days on which those were due.
pub fn Cooperative.days_behind(self) -> List<Int> {
  @leader.send(Server.crew.sheet(none)).behind.filter_map(plot => plot.schedule.due?.day)
}

// The headline of the notice that the tab shows, and then its lines.
pub fn notice(tab: BrowserTab) -> List<Text> { tab.texts(css(".notice > *")) }

pub fn pass_days(count: Int) { move_clock(24h * count) }
