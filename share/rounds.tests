import ./days { march }

test "both ends of the range count" {
  range = Terms {}.range_after(march(1))
  expect range == Range { first: march(8), last: march(15) }
  expect [7, 8, 15, 16].map(day => range.timing(march(day)))
    == [:too_early, :in_range, :in_range, :late]
}

test "the crew picks nothing on a rest day" {
  terms = Terms { daily_bushes: 900, rest_days: [:sunday] }
  expect [6, 7, 8].map(day => terms.usual_capacity(march(day))) == [900, 0, 900]
}
