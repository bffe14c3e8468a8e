import ./helpers { buy, day, june_slip, later_slip, records_with, sell }
import ./slips { Slip }

fn drafted(slips: List<Slip>, today: Str = "2026-03-01") -> List<Text> {
  draft_claims(records_with(slips), day(today))
    .map(draft => "{draft.country.label} {draft.refund()} by {draft.file_by()}")
}

test "each country gets one claim, which is due when its oldest payment is" {
  abroad = Slip { ..june_slip(), id: 12, company: 2, withheld: 300 }
  expect drafted([later_slip(), abroad, june_slip()])
    == ["Aldmark 400.00 by 2028-12-31", "Corvane 200.00 by 2027-06-10"]
  expect drafted([]).is_empty()
}

test "a slip that shares a number or either date with an earlier one isn't claimed" {
  first = june_slip()
  second = each(
    Slip { ..later_slip(), number: first.number },
    Slip { ..later_slip(), qualifying_day: first.qualifying_day },
    Slip { ..later_slip(), qualifying_day: day("2025-06-03"), paid_on: first.paid_on },
  )
  expect drafted([first, Slip { ..second, withheld: 999 }]) == ["Aldmark 200.00 by 2028-12-31"]
}

test "a slip can be claimed from the day it's paid through its deadline" {
  expect drafted([june_slip()], today: "2025-06-09").is_empty()
  expect drafted([june_slip()], today: "2025-06-10").size == 1
  expect drafted([june_slip()], today: "2028-12-31").size == 1
  expect drafted([june_slip()], today: "2029-01-01").is_empty()
}

test "a slip with nothing to reclaim makes no claim" {
  expect drafted([Slip { ..june_slip(), withheld: 150 }]).is_empty()
}

test "a repeat of a repeat isn't claimed, even if it shares nothing with the first slip" {
  mistyped = Slip { ..later_slip(), number: june_slip().number }
  expect drafted([june_slip(), mistyped, Slip { ..later_slip(), id: 12 }])
    == ["Aldmark 200.00 by 2028-12-31"]
}

test "shares aren't claimed if the holding was empty during their holding period" {
  var records = records_with([june_slip()])
  records.events = [
    buy(100, "2025-04-07", "2025-04-30"), sell(100, "2025-04-10", "2025-04-22"),
    buy(100, "2025-04-14", "2025-04-16"),
  ]

  // Nothing was held from April 22 to 29, and Aldmark's 45 days begin on the 18th.
  expect draft_claims(records, day("2026-03-01")).map(draft => draft.refund()) == []

  // A month later, they begin after the gap.
  records.slips[0].qualifying_day = day("2025-07-02")
  records.slips[0].paid_on = day("2025-07-10")
  expect draft_claims(records, day("2026-03-01")).map(draft => draft.refund()) == [200]
}
