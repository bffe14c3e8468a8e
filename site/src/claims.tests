import ./helpers { day, june_slip, later_slip, records_with }
import ./slips { Slip }

fn drafted(slips: List<Slip>, today: Str = "2026-03-01") -> List<Text> {
  draft_claims(records_with(slips), day(today))
    .map(draft => "{draft.country.label} {draft.refund()} by {draft.file_by()}")
}

test "each country gets one claim, which is due when its oldest payment is" {
  abroad = Slip { ..june_slip(), id: 12, company: 2, withheld: 300 }
  expect drafted([later_slip(), abroad, june_slip()])
    == ["Aldmark 400.00 by 2028-12-31", "Corvane 200.00 by 2027-06-10"]
  expect drafted([]).is_empty()
}

test "a slip that shares a number or either date with an earlier one isn't claimed" {
  first = june_slip()
  second = each(
    Slip { ..later_slip(), number: first.number },
    Slip { ..later_slip(), qualifying_day: first.qualifying_day },
    Slip { ..later_slip(), qualifying_day: day("2025-06-03"), paid_on: first.paid_on },
  )
  expect drafted([first, Slip { ..second, withheld: 999 }]) == ["Aldmark 200.00 by 2028-12-31"]
}

test "a slip can be claimed from the day it's paid through its deadline" {
  expect drafted([june_slip()], today: "2025-06-09").is_empty()
  expect drafted([june_slip()], today: "2025-06-10").size == 1
  expect drafted([june_slip()], today: "2028-12-31").size == 1
  expect drafted([june_slip()], today: "2029-01-01").is_empty()
}

test "a slip with nothing to reclaim makes no claim" {
  expect drafted([Slip { ..june_slip(), withheld: 150 }]).is_empty()
}

test "a repeat of a repeat isn't claimed, even if it shares nothing with the first slip" {
  mistyped = Slip { ..later_slip(), number: june_slip().number }
  expect drafted([june_slip(), mistyped, Slip { ..later_slip(), id: 12 }])
    == ["Aldmark 200.00 by 2028-12-31"]
}
