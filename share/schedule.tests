import ./days { march }

// Each number is a day in March. The round is 7 to 14 days.
fn on(today: Int, picked: Int, turn: Int? = none, earlier: Int? = none) -> Schedule {
  settled = [earlier, if turn is some(day) and day < today { turn } else { none }].filter_map(
    day => SettledTurn { day: march(try day), min_days: 7 }
  )
  work_out(Terms {}, march(today), march(picked), turn.map(march), settled)
}

test "a turn is upcoming until its day, and then due until the plot is picked" {
  expect on(8, picked: 1, turn: 9) is Schedule { due: none, upcoming: some(_), .. }
  expect on(each(9, 10, 30), picked: 1, turn: 9).due == march(9)
  expect on(11, picked: each(9, 11), turn: 9) is Schedule { due: none, upcoming: none, .. }
  expect on(9, picked: 9, turn: 9).due is none
}

test "a missed turn stays due beside the day that's reserved in case" {
  waiting = on(10, picked: 1, turn: 15, earlier: 8)
  expect (waiting.due, waiting.upcoming) == (some(march(8)), some(march(15)))
  expect waiting.too_early_turn() is none
  expect on(15, picked: 1, turn: 15, earlier: 8).due == march(15)
}

test "a picking on time leaves the next turn alone, and one a day late makes it too early" {
  expect on(10, picked: 8, turn: 15, earlier: 8).too_early_turn() is none
  late = on(10, picked: 9, turn: 15, earlier: 8)
  expect late.due is none and late.too_early_turn() == march(15)
}

test "a turn that's too early is still flagged on its day, and lapses after it" {
  expect on(15, picked: 9, turn: 15).too_early_turn() == march(15)
  expect on(16, picked: 9, turn: 15) is Schedule { due: none, upcoming: none, .. }
}

test "the waiting days are today, if the plot is due, and then its future day" {
  expect on(8, picked: 1).waiting_days().is_empty()
  expect on(8, picked: 1, turn: 8).waiting_days() == [march(8)]
  expect on(8, picked: 1, turn: 15, earlier: 8).waiting_days() == [march(8), march(15)]
  expect on(9, picked: 1, turn: 15, earlier: 8).waiting_days() == [march(15)]
}
