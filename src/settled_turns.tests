// What the crew owes when the clerk changes the range. Hill was last picked on 24 February.
import test_tabs { css }
import server/scenarios { kill, start }
import ../share/days { march }
import ../share/rounds { RoundDays, Terms }
import ./crew
import ./helpers { Cooperative, cancel, cooperative, page_of, pass_days, reserve, set_terms }
import ./main { play }
import ./standing { Summary }

with scenarios, test_tabs

fn set_range(coop: Cooperative, min_days: RoundDays, max_days: RoundDays) {
  set_terms(coop.clerk, Terms { min_days, max_days, daily_bushes: 1_000 })
}

fn hill(coop: Cooperative) -> Summary { page_of(coop.ann, coop.hill).plot }

test "a missed turn is still owed when the range is lengthened" {
  play(() => {
    coop = cooperative()
    reserve(coop.ann, coop.hill, 3)
    pass_days(3)
    set_range(coop, 10, 16)
    expect coop.days_behind() == [3] and hill(coop).status == :missed
    pass_days(2)
    expect coop.days_behind() == [3]
    coop.pick(coop.hill, march(6))
    range = hill(coop).schedule.range
    expect coop.days_behind().is_empty() and (range.first, range.last) == (march(16), march(22))
  })
}

test "a shorter range doesn't bring back a lapsed turn, though removing the picking does" {
  play(() => {
    coop = cooperative()
    reserve(coop.ann, coop.hill, 6)
    coop.pick(coop.hill, march(1))
    expect hill(coop).status == :too_early
    pass_days(6)
    set_range(coop, 5, 14)
    expect coop.days_behind().is_empty() and hill(coop).status == :unbooked
    coop.remove_picking(coop.hill, march(1))
    expect coop.days_behind() == [6]
  })
}

test "a turn goes by the range at the end of its day, even after a restart" {
  play(() => {
    coop = cooperative()
    reserve(coop.ann, coop.hill, 3)
    pass_days(2)
    set_range(coop, 10, 16)
    expect hill(coop).status == :too_early
    pass_days(1)
    expect coop.days_behind().is_empty()
    set_range(coop, 7, 14)
    kill()
    start([])
    expect coop.days_behind().is_empty()
  })
}

test "today's turn is settled once the plot reserves another beside it" {
  play(() => {
    coop = cooperative()
    reserve(coop.ann, coop.hill, 3)
    pass_days(2)
    reserve(coop.ann, coop.hill, 9)
    set_range(coop, 10, 16)
    expect coop.leader.send(Server.crew.sheet(none)).to_pick.map(plot => plot.id) == [coop.hill]
    expect hill(coop).status == :due_today
    pass_days(1)
    expect coop.days_behind() == [3]
  })
}

test "a settled turn for today isn't flagged when the day beside it is cancelled" {
  play(() => {
    coop = cooperative()
    reserve(coop.ann, coop.hill, 3)
    pass_days(2)
    reserve(coop.ann, coop.hill, 9)
    cancel(coop.ann, coop.hill, 9)
    set_range(coop, 10, 16)
    expect hill(coop).status == :due_today
  })
}

// It's 9 March. Hill was missed on the 3rd, and a longer range has made today's turn too early.
fn owed_and_too_early() -> Cooperative {
  coop = cooperative()
  reserve(coop.ann, coop.hill, 3)
  pass_days(3)
  reserve(coop.ann, coop.hill, 9)
  set_range(coop, 15, 20)
  pass_days(5)
  expect hill(coop).status == :too_early
  coop
}

test "a missed turn outlasts a later one that lapses or is cancelled as too early" {
  play(() => {
    coop = owed_and_too_early()
    match each("passes", "replaced", "cancelled") {
      "passes" => pass_days(1)
      "replaced" => reserve(coop.ann, coop.hill, 12)
      else => cancel(coop.ann, coop.hill, 9)
    }

    expect coop.days_behind() == [3]
    set_range(coop, 7, 14)
    expect coop.days_behind() == [3]
    cancel(coop.ann, coop.hill, 3)
    expect coop.days_behind().is_empty()
  })
}

test "cancelling a turn that a mistaken picking made too early leaves the missed one that it hid" {
  play(() => {
    coop = cooperative()
    reserve(coop.ann, coop.hill, 3)
    pass_days(3)
    reserve(coop.ann, coop.hill, 5)
    coop.pick(coop.hill, march(4))
    pass_days(each(0, 1))
    expect hill(coop).status == :too_early and coop.days_behind().is_empty()
    cancel(coop.ann, coop.hill, 5)
    coop.remove_picking(coop.hill, march(4))
    expect coop.days_behind() == [3]
  })
}

test "pausing a plot cancels a turn that an earlier range settled" {
  play(() => {
    coop = owed_and_too_early()
    coop.pause(coop.hill)
    expect hill(coop).schedule.due is none
  })
}

// What the crew's sheet and the office say of Hill, and the last line of its farmer's notice.
fn told(coop: Cooperative) -> List<Text> {
  line = ".plot-line:has(a[href='/plots/{coop.hill}'])"
  [
    coop.leader.open_tab("/crew").texts(css("{line} :is(.note, .badge)")).join(" | "),
    coop.clerk.open_tab("/office").texts(css("{line} .note")).join(" | "),
    coop.ann.open_tab("/").texts(css(".notice > :last-child")).join(" | "),
  ]
}

test "everyone is told that an owed plot isn't ready, until the day when it is" {
  play(() => {
    coop = cooperative()
    reserve(coop.ann, coop.hill, 3)
    pass_days(3)
    set_range(coop, 10, 16)
    expect coop.clerk.open_tab("/office").texts(css(".stats dd"))[2] == "1 plot"
    expect told(coop) == [
      "8 days' growth, was due Wed 3 Mar, not ready until Sat 6 Mar | Not ready",
      "Was due Wed 3 Mar. It's not ready until Sat 6 Mar",
      "The crew owes this plot a turn, but it's not ready until Sat 6 Mar.",
    ]

    pass_days(2)
    expect told(coop) == [
      "10 days' growth, was due Wed 3 Mar",
      "Was due Wed 3 Mar",
      "It stays on the crew's sheet until it's picked. Another day can be reserved as well.",
    ]
  })
}

test "they're told so whatever else there is to say of the plot" {
  play(() => {
    coop = cooperative()
    reserve(coop.ann, coop.hill, 3)
    pass_days(2)
    reserve(coop.ann, coop.hill, 9)
    (min_days, ready, office): (RoundDays, Text, Text) = each(
      (10, "Sat 6 Mar", ""),
      (14, "Wed 10 Mar", "Booked for Tue 9 Mar, but not ready until Wed 10 Mar"),
    )

    set_range(coop, min_days, 16)
    expect told(coop) == [
      "7 days' growth, not ready until {ready}, also booked for Tue 9 Mar | Not ready",
      office,
      "The crew owes this plot a turn, but it's not ready until {ready}.",
    ]
  })
}

test "the office says that an owed plot isn't ready when its next day is overbooked too" {
  play(() => {
    coop = cooperative()
    reserve(coop.ann, coop.hill, 3)
    pass_days(3)
    reserve(coop.ann, coop.hill, 9)
    set_terms(coop.clerk, Terms { min_days: 10, daily_bushes: 599 })
    expect told(coop)[1]
      == "Booked for Tue 9 Mar, which has more than the crew can pick. It's not ready until Sat 6 Mar"
  })
}

test "a missed turn isn't forgotten if the server's clock is put back" {
  play(() => {
    coop = cooperative()
    reserve(coop.ann, coop.hill, 9)
    pass_days(8)
    reserve(coop.ann, coop.hill, 10)
    pass_days(-2)
    reserve(coop.ann, coop.hill, 8)
    pass_days(3)
    reserve(coop.ann, coop.hill, 12)

    // This makes the turn on the 8th lapse, but the one on the 9th is still owed.
    coop.pick(coop.hill, march(2))
    expect coop.days_behind() == [9]
  })
}

test "pausing a plot cancels a turn that was settled before the server's clock was put back" {
  play(() => {
    coop = cooperative()
    reserve(coop.ann, coop.hill, 9)
    pass_days(8)
    reserve(coop.ann, coop.hill, 10)
    pass_days(-1)
    coop.pause(coop.hill)
    pass_days(2)
    expect coop.days_behind().is_empty()
  })
}
