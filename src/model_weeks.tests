// The weeks in which the real book is compared with the plain model. Most are generated.
import random
import ../share/days { Weekday }
import ./model { Person, PlotNumber, Step }
import ./model_driver { play_steps }

test "the book agrees with a plain model" (steps: List<Step>) { play_steps(steps) }

test "it agrees on the weeks that once showed a mistake" {
  play_steps([:reserve(0, 1), :wait(2), :set_range(3)])
  play_steps([:recount(2, 1), :reserve(2, 2), :set_capacity(1), :wait(2), :recount(2, 2)])
  play_steps([
    :reserve(0, 1), :reserve(1, 1), :wait(1), :set_capacity(2), :reserve(0, 2), :pick(0, 2),
    :pick(0, 1), :remove_previous_picking(0), :pause(0),
  ])
}

test "a plan cancels today's turn as the clerk would, with one that a mistaken picking hides" {
  play_steps([
    :reserve(0, 1), :wait(1), :pick(0, 1), :reserve(0, 2), :wait(2), :add_special_day(0, 0),
    :catch_up(none), :remove_last_picking(0),
  ])
}

// Generated steps seldom leave a plot with several turns behind it. Here each has a reservation
// every few days, among whatever else happens.
fn busy_step(edit rng: random.Rng) -> Step {
  (n, few) = (rng.below(3), 1 + rng.below(4))
  match rng.below(24) {
    0..=6 => :reserve(n, few)
    7..=10 => :wait(1)
    11..=12 => :set_range(few)
    13..=14 => :pick(n, 1 + rng.below(2))
    15 => :remove_last_picking(n)
    16 => :cancel_upcoming(n)
    17 => :cancel_due(n)
    18 => :recount(n, few)
    19 => :pause_and_resume(n)
    20 => :remove_previous_picking(n)
    else => :set_capacity(few)
  }
}

test "a busy book agrees with a plain model" (seed: Int) {
  var rng = random.new(seed), steps = List<Step>()
  for _ in 0..150 { steps.push(busy_step(edit rng)) }
  play_steps(steps)
}

test "so does one with rest days and special days" (seed: Int) {
  var rng = random.new(seed), steps = List<Step>()
  for _ in 0..150 {
    steps.push(match rng.below(20) {
      0 => :set_rest_day(Weekday.all.get(rng.below(9)))
      1..=2 => :add_special_day(rng.below(4), rng.below(6))
      3 => :remove_special_day(rng.below(4))
      else => busy_step(edit rng)
    })
  }

  play_steps(steps)
}

test "so does one where everyone tries everything, and plots change hands" (seed: Int) {
  var rng = random.new(seed), steps = List<Step>()
  for _ in 0..150 {
    if rng.below(2) == 0 { steps.push(:next_by(Person.all[rng.below(4)])) }
    steps.push(match rng.below(26) {
      0..=1 => :hand_over(rng.below(3), Person.all.get(rng.below(5)))
      2 => :pause(rng.below(3))
      3..=5 => :resume(rng.below(3))
      6 => :set_rest_day(Weekday.all.get(rng.below(9)))
      7 => :add_special_day(rng.below(4), rng.below(6))
      8 => :remove_special_day(rng.below(4))
      9 => :pick_long_ago(rng.below(3), 1 + rng.below(4))
      else => busy_step(edit rng)
    })
  }

  play_steps(steps)
}

// Here the crew's days are nearly full, and it misses most turns, so that others have to give way.
test "so does a crowded one that the clerk keeps catching up" (seed: Int) {
  var rng = random.new(seed), steps: List<Step> = [:set_range(1)]
  for _ in 0..12 {
    steps.push(:set_capacity(4))
    for _ in 0..8 {
      if rng.below(2) == 0 { steps.push(:pick(0, 1 + rng.below(2))) }
      if rng.below(3) > 0 { steps.push(:reserve(0, 1 + rng.below(2))) }
      if rng.below(4) == 0 { steps.push(:recount(0, 1 + rng.below(2))) }
      if rng.below(6) == 0 { steps.push(busy_step(edit rng)) }
      steps.push(:rotate)
    }

    if rng.below(2) == 0 { steps.push(:wait(1)) }
    if rng.below(2) == 0 { steps.push(:pick(rng.below(3), 1)) }
    if rng.below(2) == 0 { steps.push(:set_capacity(2 + rng.below(2))) }
    if rng.below(8) == 0 { steps.push(:next_by(Person.all[rng.below(4)])) }
    steps.extend([
      :catch_up(PlotNumber.of(rng.below(8))),
      :set_range(1 + rng.below(2)),
      :wait(rng.below(2) + 1),
    ])
  }

  play_steps(steps, plot_count: 8)
}

// Here most plots have a future turn, on days that are nearly full, and many have missed one too.
test "so does one where neighbours keep swapping days" (seed: Int) {
  var rng = random.new(seed), steps: List<Step> = [:set_range(1)]
  for _ in 0..10 {
    steps.extend([:set_capacity(4), :wait(1)])
    for _ in 0..5 {
      if rng.below(3) > 0 { steps.push(:pick(0, 1 + rng.below(2))) }
      steps.extend([:reserve(0, 1 + rng.below(3)), :rotate])
    }

    for _ in 0..4 {
      if rng.below(3) == 0 { steps.push(busy_step(edit rng)) }
      if rng.below(8) == 0 { steps.push(:add_special_day(rng.below(4), rng.below(6))) }
      if rng.below(8) == 0 { steps.push(:next_by(Person.all[rng.below(4)])) }
      steps.extend([:swap(0, rng.below(3)), :rotate])
    }

    if rng.below(4) == 0 { steps.push(:catch_up(none)) }
    steps.push(:set_range(1))
  }

  play_steps(steps, plot_count: 5)
}
