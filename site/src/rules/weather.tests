test "about one year in seven has a storm, but never the first two" {
  forecasts = List.filled_by(7000, index => forecast(1 + index / 70, 2 + index % 70))
  expect 900 < forecasts.count(it => it.is_stormy) < 1100
  for gap in 1..=100 {
    expect not forecast(gap, 0).is_stormy and not forecast(gap, 1).is_stormy
  }
}

test "a vine finds each of the twelve in about one year in thirty" {
  forecasts = List.filled_by(30_000, index => forecast(1 + index / 80, index % 80))
  for id in 0..12 {
    expect 900 < forecasts.count(it => it.vine_target == id) < 1100
  }
}
