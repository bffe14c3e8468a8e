import ./helpers { buy, day, sell, split }
import ./lots

test "a stretch ends at each settlement, and when shares become old enough" {
  history = [
    buy(100, "2025-01-06", "2025-01-08"), split(2, 1, "2025-01-20"),
    sell(200, "2025-03-03", "2025-03-05"),
  ]
  stretches = stretches_of(history, 30, day("2025-06-01"))
  expect stretches.map(it => "{it.aged}/{it.held} until {it.until}")
    == ["0/100 until 2025-01-20", "0/200 until 2025-02-07", "200/200 until 2025-03-05"]
}

test "the levels are few, and reach the largest count" (most: lots.Shares) {
  levels = levels_up_to(most)
  expect 2 <= levels.size <= 5 and levels[levels.size - 1] >= most
}

test "the ticks are few, and lie within the span" (days: u16) {
  first = day("2000-03-15")
  span = Span.around([first, first.plus_days(days) else panic("that's a date")])
  expect span.ticks().size <= 6 and span.ticks().all(tick => span.start < tick <= span.end)
}
