import ./helpers { buy, day, home, june_slip, sell, split }
import ./history { history_of }
import ./share_model { Few, Lag, Step, Tick, date_of, event_for }

fn line_for(slip: Slip, events: [Event]) -> Line {
  :worked_out(line) =
    assess(slip, :aldmark, events, [home(:brevia, "2020-01-01")]) else panic("it was blocked")
  line
}

fn old_shares(count: history.Quantity) -> Event { buy(count, "2024-01-08", "2024-01-10") }

fn living_in(residences: [Residence]) -> Assessment {
  assess(june_slip(), :aldmark, [old_shares(100)], residences)
}

test "the refund is the tax withheld beyond the treaty's rate" {
  line = line_for(june_slip(), [old_shares(100)])
  expect (line.rate, line.eligible, line.refund) == (15, 100, 200)
}

test "shares held for 44 of Aldmark's 45 days are left out" {
  line = line_for(june_slip(), [
    buy(70, "2025-04-16", "2025-04-18"), buy(30, "2025-04-17", "2025-04-19"),
  ])
  expect (line.held, line.eligible, line.too_recent(), line.refund) == (100, 70, 30, 140)
}

test "a holding period is met on its last day, and not before" {
  (on, eligible) = each(("2025-03-30", 100), ("2025-03-31", 150))
  slip = Slip { ..june_slip(), qualifying_day: day(on), shares: 150 }
  events = [buy(100, "2025-01-01", "2025-01-01"), buy(50, "2025-03-01", "2025-03-01")]

  // Brevia asks for 30 days.
  assessment = assess(slip, :brevia, events, [home(:aldmark, "2020-01-01")])
  expect assessment is :worked_out(line) and line.eligible == eligible
}

test "shares that hadn't settled are left out" {
  line = line_for(june_slip(), [old_shares(60), buy(40, "2025-05-30", "2025-06-03")])
  expect (line.eligible, line.too_recent(), line.not_held(), line.refund) == (60, 0, 40, 120)
}

test "a holding that's larger than the slip earns no more" {
  line = line_for(june_slip(), [old_shares(500)])
  expect (line.eligible, line.refund) == (100, 200)
}

test "a split on the qualifying day doesn't restart the holding period" {
  expect line_for(june_slip(), [old_shares(50), split(2, 1, "2025-06-02")]).eligible == 100
}

test "nothing comes back if less than the treaty's rate was withheld" {
  expect line_for(Slip { ..june_slip(), withheld: 149 }, [old_shares(100)]).refund == 0
}

test "odd cents go to the tax office" {
  // The treaty's 15.0015 becomes 15.01, and two thirds of the other 19.99 is 13.327.
  slip = Slip { ..june_slip(), shares: 3, gross: 100.01, withheld: 35 }
  expect line_for(slip, [old_shares(3)]).refund == 19.99
  expect line_for(slip, [old_shares(2)]).refund == 13.32
}

test "the treaty is that of the residence on the day of payment" {
  :worked_out(moved) = living_in([home(:dunmoor, "2025-06-10"), home(:brevia, "2020-01-01")])
    else panic("it was blocked")
  :worked_out(stayed) = living_in([home(:brevia, "2020-01-01"), home(:dunmoor, "2025-06-11")])
    else panic("it was blocked")
  expect (moved.rate, stayed.rate) == (10, 15)
}

test "a slip needs a residence abroad, a treaty and a history that adds up" {
  expect living_in([home(:brevia, "2025-06-11")]) == :blocked(:no_residence)
  expect living_in([home(:aldmark, "2020-01-01")]) == :blocked(:domestic)

  homes = [home(:corvane, "2020-01-01")]
  oversold = sell(1, "2025-01-06", "2025-01-08")
  expect assess(june_slip(), :dunmoor, [], homes) == :blocked(:no_treaty(:corvane))
  expect assess(june_slip(), :aldmark, [oversold], homes) == :blocked(:broken_history(oversold))
}

// Trades that are close together often settle out of order.
data EarlyTrade { is_sale: Bool, tick: Lag, lag: Lag, shares: Few }

fn EarlyTrade.step(self) -> Step {
  if @is_sale { :sell(@tick, @lag, @shares) } else { :buy(@tick, @lag, @shares) }
}

fn net_settled(trades: [EarlyTrade], by: Int) -> Int {
  trades
    .filter(trade => trade.tick + trade.lag <= by)
    .sum(trade => if trade.is_sale { -trade.shares } else { Int(trade.shares) })
}

test "eligible shares were settled on each day of the period, even before a split" (
  trades: [EarlyTrade; 4],
  split_at: Tick,
  new_shares: Few,
  old_shares: Few,
) {
  steps = trades.map(trade => trade.step()) + [Step.split(split_at, new_shares, old_shares)]
  events = history_of(steps.map(event_for), 1)
  (before, after) =
    (trades.filter(it => it.tick < split_at), trades.filter(it => it.tick >= split_at))
  for tick in 3..=7 {
    slip = Slip { ..june_slip(), qualifying_day: date_of(tick) }
    :worked_out(line) = assess(slip, :aldmark, events, [home(:brevia, "2020-01-01")]) else continue
    for between in tick - 3..=tick {
      // This is the holding at `between`, counted in the shares of the qualifying day.
      var settled = net_settled(before, between)
      if split_at <= tick { settled = settled * new_shares / old_shares }
      expect line.eligible <= max(settled + net_settled(after, between), 0)
    }
  }
}
