// What a farmer's notice says of whether the crew is coming.
import test_tabs { css }
import server/scenarios { wait }
import ../share/days { march }
import ../share/rounds { Terms }
import ./helpers { Cooperative, cooperative, notice, pass_days, reserve, set_terms }
import ./main { play }
import ./special_days
import ./terms

with scenarios, test_tabs

fn anns_notice(coop: Cooperative) -> List<Text> { notice(coop.ann.open_tab("/")) }

const turn_stands =
  "More bushes are booked than it can pick. The turn stands, but another day would be safer."

const not_coming = "The turn isn't cancelled, but don't expect the crew that day."

test "news of a later day doesn't hide a turn that's due or missed" {
  play(() => {
    coop = cooperative()
    reserve(coop.ann, coop.hill, 3)
    pass_days(2)
    reserve(coop.ann, coop.hill, 9)
    coop.add_special_day(9, 500, "Short crew")
    overbooked = "The crew is overbooked on Tuesday 9 March"
    expect anns_notice(coop) == [overbooked, turn_stands, "The plot's turn is today."]

    pass_days(1)
    expect anns_notice(coop)
      == [overbooked, turn_stands, "The turn on Wednesday 3 March is still waiting."]

    coop.pick(coop.hill, march(4))
    expect anns_notice(coop) == [
      "Tuesday 9 March is now too early",
      "The plot was picked on Thu 4 Mar, so its shoots need until Thu 11 Mar.",
    ]
  })
}

test "a farmer is told that today is closed, and why" {
  play(() => {
    coop = cooperative()
    reserve(coop.ann, coop.hill, 3)
    pass_days(2)
    (capacity, told): (special_days.Capacity, List<Text>) = each(
      (0, ["The crew isn't working on Wednesday 3 March", "Lorry broke down", not_coming]),
      (500, ["The crew is overbooked on Wednesday 3 March", turn_stands]),
    )

    coop.add_special_day(3, capacity, "Lorry broke down")
    expect anns_notice(coop) == told
    sheet = coop.leader.open_tab("/crew")
    expect sheet.texts(css(".plot-name")) == ["Hill"]
    expect sheet.is_visible("Overbooked by {600 - capacity}")
    expect coop.clerk.open_tab("/office").texts(css(".plot-line .badge"))[0] == "Day overbooked"
  })
}

test "a turn on a new rest day can be moved, or be left until the crew works again" {
  play(() => {
    coop = cooperative()
    reserve(coop.ann, coop.hill, 7)
    set_terms(coop.clerk, Terms { daily_bushes: 1_000, rest_days: [:sunday] })
    expect anns_notice(coop) == ["The crew isn't working on Sunday 7 March", not_coming]
    tab = coop.ann.open_tab("/")
    if each(false, true) {
      tab.click("Mon 8 Mar, Open")
      tab.click("Move")
      expect tab.is_visible("The crew comes on Monday 8 March")
    } else {
      set_terms(coop.clerk, Terms { daily_bushes: 1_000 })
      wait(3s)
      expect tab.is_visible("The crew comes on Sunday 7 March")
    }
  })
}

// It's the 3rd. Hill is due today, and has the 9th too.
fn with_two_turns() -> Cooperative {
  coop = cooperative()
  reserve(coop.ann, coop.hill, 3)
  pass_days(2)
  reserve(coop.ann, coop.hill, 9)
  coop
}

test "when today is closed, a later day that's overbooked ends the same line" {
  play(() => {
    coop = with_two_turns()
    coop.add_special_day(3, 0, "Rain")
    coop.add_special_day(9, 500, "Short crew")
    expect anns_notice(coop) == [
      "The crew isn't working on Wednesday 3 March",
      "Rain",
      "{not_coming} Tue 9 Mar is overbooked too.",
    ]
  })
}

test "when today is overbooked, a later day that's closed has lines of its own" {
  play(() => {
    coop = with_two_turns()
    coop.add_special_day(3, 500, "Short crew")
    coop.add_special_day(9, 0, "Holiday")
    expect anns_notice(coop) == [
      "The crew is overbooked on Wednesday 3 March",
      turn_stands,
      "The crew isn't working on Tuesday 9 March.",
      "Holiday",
    ]
  })
}

test "a flag comes first, then the turn that's owed, and then that the plot isn't ready" {
  play(() => {
    coop = cooperative()
    reserve(coop.ann, coop.hill, 3)
    pass_days(3)
    reserve(coop.ann, coop.hill, 9)
    set_terms(coop.clerk, Terms { min_days: 14, max_days: 20, daily_bushes: 1_000 })
    expect anns_notice(coop) == [
      "Tuesday 9 March is now too early",
      "The plot was picked on Wed 24 Feb, so its shoots need until Wed 10 Mar.",
      "The turn on Wednesday 3 March is still waiting.",
      "The crew owes this plot a turn, but it's not ready until Wed 10 Mar.",
    ]
  })
}

type DayIs = usual | short | closed | resting

fn make_day(coop: Cooperative, day: Int, kind: DayIs) {
  match kind {
    :usual => {}
    :short => coop.add_special_day(day, 500, "Short crew")
    :closed => coop.add_special_day(day, 0, "Shut on day {day}")
    :resting => {
      saved = coop.clerk.send(Server.terms.current())
      set_terms(coop.clerk, Terms {
        ..saved,
        rest_days: saved.rest_days + [days.weekday(march(day))],
      })
    }
  }
}

// It's Friday the 5th. Hill may have been missed on the 3rd, be due today and hold the 9th, and a
// longer round may have made the last of those too early. This goes by what was done to the book,
// and not by the status that the plot is given.
test "whatever else it says, a notice says if the crew is due, is behind or isn't working" {
  set_time_limit(5m)
  play(() => {
    coop = cooperative()
    (was_missed, is_due, has_later) = (each(false, true), each(false, true), each(false, true))
    if was_missed { reserve(coop.ann, coop.hill, 3) }
    pass_days(3)
    if is_due { reserve(coop.ann, coop.hill, 5) }
    pass_days(1)
    if has_later { reserve(coop.ann, coop.hill, 9) }
    is_too_early = (is_due or has_later) and each(false, true)
    if is_too_early {
      set_terms(coop.clerk, Terms { min_days: 14, daily_bushes: 1_000 })
    }

    today = each(DayIs.all)
    later = if has_later { each(DayIs.all) } else { :closed }
    make_day(coop, 5, today)
    make_day(coop, 9, later)

    lines = anns_notice(coop)
    told = lines.join(" ")
    expect lines[0].ends_with("is now too early") == is_too_early

    // Today's turn stands for a missed one, while the plot has it beside another or all is well.
    is_about_today = lines[0].contains("Friday 5 March")
    stands_for_missed = is_due and (has_later or (today is :usual and not is_too_early))
    expect (is_about_today or told.contains("The plot's turn is today")) == is_due
    expect told.contains("The turn on Wednesday 3 March is still waiting")
      == (was_missed and not stands_for_missed)

    regrown_turns = [
      (5, today, is_due and (has_later or not is_too_early)),
      (9, later, has_later and not is_too_early),
    ]

    for (day, kind, has_turn) in regrown_turns {
      expect told.contains("The crew isn't working on {days.long_label(march(day))}")
        == (has_turn and kind is :closed | :resting)
      expect lines.has("Shut on day {day}") == (has_turn and kind is :closed)
    }

    expect told.contains("overbooked")
      == (not is_too_early
        and regrown_turns.any(((_, kind, has_turn)) => has_turn and kind is :short))
    if told.contains("The turn stands") {
      expect (if is_about_today { today } else { later }) == :short
    }
  })
}
