import ./helpers { Unseen, buy, day, home, june_slip, later_slip, records_with, split, unseen_text }
import ./history { Change, Trade }
import ./records { Claimant }
import ./slip_numbers { SlipNumber }
import ./treaties { Country, usual_settlement }

test "a company goes with its own trades and slips" {
  var records = records_with([june_slip(), Slip { ..later_slip(), company: 2 }])
  remove_company(edit records, 1)
  expect records.slips.map(slip => slip.id) == [11] and records.events.map(event => event.id) == [5]
  expect save_slip(edit records, june_slip()) fails Refusal.company_gone
  expect save_event(edit records, split(2, 1, "2025-01-06")) fails Refusal.company_gone
}

test "a slip that's saved again keeps its place, and its number has one spelling" {
  var records = records_with([june_slip(), later_slip()])
  save_slip(edit records, Slip { ..june_slip(), number: SlipNumber(" b-7 ") })
  expect records.slips.map(slip => slip.number.spelling) == ["B-7", "A-2"]
}

test "entries that contradict themselves or each other are refused" {
  var records = records_with([])
  expect save_residence(edit records, home(:dunmoor, "2020-01-01")) fails Refusal.moved_that_day
  expect save_company(edit records, Company {
    id: 9,
    name: "ALDER",
    country: :brevia,
  }) fails Refusal.name_taken

  expect save_event(edit records, buy(1, "2025-01-06", "2025-01-05")) fails Refusal.settles_early
  expect save_event(edit records, split(2, 2, "2025-01-06")) fails Refusal.even_split
  save_event(edit records, split(2, 1, "2025-01-06"))
  expect save_event(edit records, Event {
    ..split(2, 1, "2025-01-06"),
    id: 9,
  }) fails Refusal.split_that_day

  expect save_slip(edit records, Slip {
    ..june_slip(),
    paid_on: day("2025-06-01"),
  }) fails Refusal.paid_early

  expect save_slip(edit records, Slip {
    ..june_slip(),
    withheld: 1000.01,
  }) fails Refusal.withheld_too_much
}

// No country's usual day is as late as the one that's typed in.
data TypedTrade { is_sale: Bool, days_in: u8, has_own_day: Bool }

fn entered_under(country: Country, trades: [TypedTrade]) -> Records {
  var records = records_with([june_slip()])
  records.events.retain(event => event.company != 1)
  save_company(edit records, Company { id: 1, name: "Alder", country })
  for at, typed in trades {
    date = day("2025-01-01").plus_days(typed.days_in) else panic("that's a date")
    own_day = date.plus_days(9) else panic("that's a date")
    settles_on = if typed.has_own_day { own_day } else { usual_settlement(country, date) }
    trade = Trade { shares: 10, settles_on }
    change: Change = if typed.is_sale { :sale(trade) } else { :purchase(trade) }
    save_event(edit records, Event { id: 20 + at, company: 1, date, change })
  }

  save_event(edit records, split(2, 1, "2025-03-03"))
  records
}

test "correcting a company's country gives the same records as entering it right at first" (
  wrong: Country,
  right: Country,
  trades: [TypedTrade; 3],
) {
  var records = entered_under(wrong, trades)
  save_company(edit records, Company { id: 1, name: "Alder", country: right })
  expect records == entered_under(right, trades)
}

test "a name is taken exactly when its letters are another company's" (
  start: List<Unseen>,
  middle: List<Unseen>,
  end: List<Unseen>,
) {
  var records = records_with([])
  save_company(edit records, Company { id: 1, name: "Café Pacific", country: :aldmark })
  first = each("Café", "CAFE\u{301}", "Ｃａｆé", "Cafe")
  second = each("Pacific", "Paci\u{fb01}c", "Pacific B")
  name = unseen_text(start) + first + unseen_text(middle) + second + unseen_text(end)
  again = Company { id: 9, name, country: :aldmark }
  if first == "Cafe" or second == "Pacific B" {
    expect save_company(edit records, again) succeeds
  } else {
    expect save_company(edit records, again) fails Refusal.name_taken
  }
}

test "a detail that shows as nothing is missing" (marks: List<Unseen>) {
  (whole, nothing) = (records_with([]).claimant, unseen_text(marks))
  claimant = each(
    Claimant { ..whole, name: nothing },
    Claimant { ..whole, tax_number: nothing },
    Claimant { ..whole, account: nothing },
  )
  expect whole.is_complete() and not claimant.is_complete()
}
