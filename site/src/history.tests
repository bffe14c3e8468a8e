import ./helpers { buy, day, held_for, sell, split }
import ./share_model { Step, Tick, date_of, event_for }

fn lots_on(events: [Event], date: Str) -> List<Text> {
  match holding_on(history_of(events, 1), day(date)) {
    :known(held) => held.map(lot => "{lot.shares} since {lot.held_since}")
    :broken_at(event) => ["broken on {event.date}"]
  }
}

test "a trade counts from the day that it settles" {
  events = [buy(100, "2025-01-06", "2025-01-08"), sell(40, "2025-02-03", "2025-02-05")]
  expect lots_on(events, "2025-01-07").is_empty()
  expect lots_on(events, "2025-01-08") == ["100 since 2025-01-08"]
  expect lots_on(events, "2025-02-04") == ["100 since 2025-01-08"]
  expect lots_on(events, "2025-02-05") == ["60 since 2025-01-08"]
}

test "a split applies to trades that were still waiting to settle" {
  events = [
    buy(100, "2025-01-06", "2025-01-08"), sell(10, "2025-01-06", "2025-01-09"),
    split(2, 1, "2025-01-07"),
  ]
  expect lots_on(events, "2025-01-08") == ["200 since 2025-01-08"]
  expect lots_on(events, "2025-01-09") == ["180 since 2025-01-08"]
}

test "one day's events go in the same order however they were entered" {
  events = [
    sell(210, "2025-03-03", "2025-03-05"),
    buy(50, "2025-03-03", "2025-03-05"),
    split(2, 1, "2025-03-03"),
    buy(100, "2025-01-06", "2025-01-08"),
  ]
  expect lots_on(events, "2025-03-05") == ["0 since 2025-01-08", "40 since 2025-03-05"]
  expect balances(history_of(events, 1)) == [100, 200, 250, 40]
}

test "a sale of too many shares breaks the history from then on" {
  events = [
    buy(100, "2025-01-06", "2025-01-08"), sell(101, "2025-02-03", "2025-02-05"),
    buy(500, "2025-03-03", "2025-03-05"),
  ]
  expect lots_on(events, "2025-02-04") == ["100 since 2025-01-08"]
  expect lots_on(events, "2025-06-01") == ["broken on 2025-02-03"]
  expect balances(events) == [100]
}

test "splits that pass the limit break the history, and don't overflow" {
  events = [buy(max_shares, "2025-01-06", "2025-01-08"), split(10_000, 1, "2025-02-03")]
  expect lots_on(events, "2025-06-01") == ["broken on 2025-02-03"]
}

test "a sale takes the shares that settled first, even if they were bought later" {
  events = [
    buy(100, "2025-01-06", "2025-01-31"), buy(100, "2025-01-07", "2025-01-09"),
    sell(100, "2025-01-13", "2025-01-15"),
  ]

  // Nothing was held on January 20, so no share can have been held since the 9th.
  expect lots_on(events, "2025-01-20") == ["0 since 2025-01-09"]
  expect lots_on(events, "2025-03-03") == ["0 since 2025-01-09", "100 since 2025-01-31"]
}

test "a split's rounding makes no share older, whichever purchase was entered first" {
  (slow, quick) = (buy(1, "2025-01-06", "2025-01-31"), buy(1, "2025-01-06", "2025-01-08"))
  reverse_split = split(1, 2, "2025-02-03")
  events = each([slow, quick, reverse_split], [quick, slow, reverse_split])
  expect lots_on(events, "2025-03-03") == ["0 since 2025-01-08", "1 since 2025-01-31"]
}

test "a sale that settles before its purchase only breaks the days in between" {
  events = [buy(100, "2025-01-06", "2025-01-10"), sell(40, "2025-01-07", "2025-01-08")]
  expect lots_on(events, "2025-01-09") == ["broken on 2025-01-07"]
  expect lots_on(events, "2025-01-10") == ["60 since 2025-01-10"]
}

test "a fault is found on the first and last days of a period, and not outside it" {
  events = [buy(100, "2025-01-06", "2025-01-10"), sell(40, "2025-01-07", "2025-01-09")]
  expect fault_within(events, day("2025-01-08"), 30) is none
  expect fault_within(events, day("2025-01-09"), 30) == events[1]
  expect fault_within(events, day("2025-02-08"), 30) == events[1]
  expect fault_within(events, day("2025-02-09"), 30) is none
  expect fault_within(events, day("1900-01-01"), 30) is none
}

test "a tally has the lots' counts, and blames the same event" (steps: [Step; 8], tick: Tick) {
  (history, date) = (history_of(steps.map(event_for), 1), date_of(tick))
  expect tally_on(history, date, date.day_number() - 45) == match holding_on(history, date) {
    :known(held) => Tally.counted(held.sum(shares_in), held_for(held, 45, date))
    :broken_at(event) => Tally.broken_at(event)
  }
}
