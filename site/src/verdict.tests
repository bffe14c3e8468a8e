import ./helpers { buy, day, june_slip, records_with }
import ./review { review }
import ./slips { Slip }

test "an excess that's lost to recent or missing shares isn't called no excess" {
  // The one eligible share's part of the 5.00 is half a cent.
  var records = records_with([Slip { ..june_slip(), shares: 1000, withheld: 155 }])
  records.events = [buy(1, "2020-01-06", "2020-01-08")]
  expect review(records, day("2026-03-01")).map(verdict_of) == [Verdict.not_held]
  records.events.push(buy(999, "2025-05-26", "2025-05-28"))
  expect review(records, day("2026-03-01")).map(verdict_of) == [Verdict.too_recent]
}
