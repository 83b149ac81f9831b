// The steps of the proofs in src/privacy.stet. Each shows that two books agree on one thing.
part of privacy

proof fn same_choices(a: State, b: State, caller: Caller, today: Date, id: Str) {
  require look_alike(a, b, caller.id, today)

  claim if facts.is_farmed_by(a, caller.id, id)
      and a.schedule(id, today) returns x
      and b.schedule(id, today) returns y {
    x == y and has_same_days(a, b, id, x.last_picked, today)
  }

  if facts.is_farmed_by(a, caller.id, id)
      and a.schedule(id, today) returns x
      and b.schedule(id, today) returns y {
    same_schedule(a, b, id, x, y)
    same_days(a, b, id, x.last_picked, today)
  }
}

proof fn same_refusal(a: State, b: State, farmer: Str, today: Date, plot: OpenPlot, day: Date) {
  require look_alike(a, b, farmer, today) and plot.owner == farmer
  require facts.is_saved(a, plot) and facts.is_saved(b, plot)

  claim if booking.check_day(a, plot, today, day) fails _ {
    not (booking.check_day(b, plot, today, day) succeeds)
  }

  claim if booking.check_day(b, plot, today, day) fails _ {
    not (booking.check_day(a, plot, today, day) succeeds)
  }

  claim if booking.check_day(a, plot, today, day) fails x
      and booking.check_day(b, plot, today, day) fails y {
    identical(x, y)
  }

  if a.last_picked(plot.id) returns picked and b.last_picked(plot.id) returns other {
    prove picked == other
    same_days(a, b, plot.id, picked, today)
    prove if booking.verdict(a, plot, today, day) returns x
        and booking.verdict(b, plot, today, day) returns y {
      x == y
    }

    prove if booking.last_offered(a, plot, today) returns x
        and booking.last_offered(b, plot, today) returns y {
      x == y
    }
  }
}

proof fn same_page(a: State, b: State, caller: Caller, today: Date, x: PlotPage, y: PlotPage) {
  require look_alike(a, b, caller.id, today)
    and x.plot.id == y.plot.id
    and facts.is_farmed_by(a, caller.id, x.plot.id)
  require facts.is_right_page(a, caller, today, x) and facts.is_right_page(b, caller, today, y)

  claim identical(x, y)

  (id, picked) = (x.plot.id, x.plot.schedule.last_picked)
  same_schedule(a, b, id, x.plot.schedule, y.plot.schedule)
  same_days(a, b, id, picked, today)
  prove identical(x.plot, y.plot)
  prove x.offers.size == y.offers.size
  prove every i in 0..x.offers.size { identical(x.offers[i], y.offers[i]) }
}

proof fn same_schedule(a: State, b: State, id: Str, x: Schedule, y: Schedule) {
  require identical(a.terms, b.terms) and has_same_rows(a, b, id) and x.today == y.today
  require facts.runs_from_last_picking(a, id, x) and facts.has_turns_as_saved(a, id, x)
  require facts.runs_from_last_picking(b, id, y) and facts.has_turns_as_saved(b, id, y)

  claim x == y
}

proof fn same_days(a: State, b: State, id: Str, picked: Date, today: Date) {
  require identical(a.terms, b.terms) and identical(a.special_days, b.special_days)
  require has_same_rows(a, b, id) and has_same_room(a, b, id, today)

  claim has_same_days(a, b, id, picked, today)
}

spec fn has_same_days(a: State, b: State, id: Str, picked: Date, today: Date) -> Bool {
  open_days.days_to_last(a, id, picked, today) == open_days.days_to_last(b, id, picked, today)
    and every day: Date {
      open_days.verdict(a, id, picked, today, day) == open_days.verdict(b, id, picked, today, day)
    }
}
