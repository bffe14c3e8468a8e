import ./helpers { buy, day, file_first_draft, home, june_slip, records_with }
import ./share_model { Few, Step, Tick, date_of, event_for, shares_after_period }

test "a slip's figures match the model's" (drawn: [Step; 6], tick: Tick, on_slip: Few) {
  steps = [Step.buy(0, 0, 4)] + drawn.map(step => step)
  slip = Slip { ..june_slip(), qualifying_day: date_of(tick), shares: on_slip * 3 }
  records = Records { ..records_with([slip]), events: steps.map(event_for) }
  found = review(records, day("2026-01-01"))[0].assessment

  shares = shares_after_period(steps, tick, 3) else {
    expect found is :blocked(:broken_history(_))
    return
  }

  eligible = min(slip.shares, shares.count(settled => settled + 3 <= tick))
  :worked_out(line) = found else panic("the model found a holding")
  expect line.held == shares.size and line.eligible == eligible
  expect line.refund.units == 20_000 * eligible / slip.shares
}

test "a filing stops agreeing if a correction changes its residence, eligible shares or refund" {
  today = day("2026-03-01")

  // The excess is so small that 99 shares and 98 earn the same cent.
  var records = records_with([Slip { ..june_slip(), withheld: 150.02 }])
  records.events = [buy(99, "2020-01-06", "2020-01-08")]
  file_first_draft(edit records, today)

  correction = each("same rate", "same refund", "no residence", "recent shares")
  match correction {
    "same rate" => records.residences = [home(:corvane, "2020-01-01")]
    "same refund" => records.events = [buy(98, "2020-01-06", "2020-01-08")]
    "no residence" => records.residences = []
    else => records.events.push(buy(1, "2025-05-26", "2025-05-28"))
  }

  expect still_agrees(records.register.filings[0], review(records, today))
    == (correction == "recent shares")
}
