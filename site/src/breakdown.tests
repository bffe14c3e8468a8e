import ./accounts { account_named }
import ./helpers { buy, day, file_first_draft, june_slip, records_with, sell }
import ./records { Records }
import ./review { review }
import ./slip_numbers { SlipNumber }
import ./slips { Slip }

fn fates(records: Records, today: Str = "2026-03-01") -> List<Text> {
  breakdown(review(records, day(today)), records.register, :aldmark)
    .filter(portion => portion.amount != 0)
    .map(portion => "{portion.fate.name} {portion.amount}")
}

test "a slip's tax is divided among its eligible, recent and missing shares" {
  var records = records_with([june_slip()])
  records.events = [buy(50, "2020-01-06", "2020-01-08"), buy(30, "2025-05-26", "2025-05-28")]
  expect fates(records)
    == ["reclaimable 100.00", "agreed 150.00", "too_recent 60.00", "unsupported 40.00"]
  expect fates(records, today: "2029-01-01")
    == ["agreed 150.00", "too_recent 60.00", "unsupported 40.00", "expired 100.00"]
  expect fates(records, today: "2025-06-09").is_empty()
}

test "a slip with no residence, or with trades that don't add up, is unsupported" {
  records = records_with([june_slip()])
  expect fates(Records { ..records, residences: [] }) == ["unsupported 350.00"]
  expect fates(Records { ..records, events: [sell(1, "2025-01-06", "2025-01-08")] })
    == ["unsupported 350.00"]
}

test "if qualifying days differ, the later slip had its tax withheld, but none is ready to claim" {
  north = Slip { ..june_slip(), account: account_named("North") }
  south = Slip {
    ..north,
    id: 11,
    number: SlipNumber("A-2"),
    qualifying_day: day("2025-06-03"),
    account: account_named("South"),
  }

  expect fates(records_with([north, south]))
    == ["reclaimable 200.00", "agreed 300.00", "unsupported 200.00"]
}

test "a filed payment counts once, as it was sent, after a reissue and a correction" {
  var records = records_with([june_slip(), Slip { ..june_slip(), id: 11 }])
  file_first_draft(edit records, day("2026-03-01"))
  records.events = []
  expect fates(records) == ["filed 200.00", "agreed 150.00"]
}
