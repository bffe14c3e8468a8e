import ./helpers { buy, day, file_first_draft, june_slip, later_slip, records_with }
import ./history { Event, Quantity, Trade }

// A browser has about 5 MB for the records, so a filing mustn't multiply what's already in them.
test "a filing takes little more room than its slips, however many trades they rest on" (
  purchases: [(u8, u32); 40],
  first: Quantity,
) {
  var records = records_with([june_slip(), later_slip()])
  records.events = [buy(first / 2 + 1, "2020-01-06", "2020-01-08")]
  for (days_in, shares) in purchases {
    date = day("2025-01-01").plus_days(days_in) else panic("that's a date")
    change = history.Change.purchase(Trade { shares: Int(shares) + 1, settles_on: date })
    records.events.push(Event { id: 0, company: 1, date, change })
  }

  (today, before) = (day("2026-03-01"), json.encode(records).size)
  file_first_draft(edit records, today)

  // The filing has a date and the claimant, and each line has its slip and a few figures.
  lines = records.register.filings[0].sent.lines
  room = 200 + lines.sum(line => json.encode(line.slip).size + 150)
  expect json.encode(records).size - before <= room
}
