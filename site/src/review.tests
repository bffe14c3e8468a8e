import ./helpers { day, june_slip, records_with }
import ./share_model { Few, Step, Tick, date_of, event_for, shares_at }

test "a slip's figures match the model's" (drawn: [Step; 6], tick: Tick, on_slip: Few) {
  steps = [Step.buy(0, 0, 4)] + drawn.map(step => step)
  slip = Slip { ..june_slip(), qualifying_day: date_of(tick), shares: on_slip * 3 }
  records = Records { ..records_with([slip]), events: steps.map(event_for) }
  found = review(records, day("2026-01-01"))[0].assessment

  shares = shares_at(steps, tick) else {
    expect found is :blocked(:broken_history(_))
    return
  }

  eligible = min(slip.shares, shares.count(settled => settled + 3 <= tick))
  :worked_out(line) = found else panic("the model found a holding")
  expect line.held == shares.size and line.eligible == eligible
  expect line.refund.units == 20_000 * eligible / slip.shares
}
