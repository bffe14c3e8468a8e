import ./claims { draft_claims }
import ./edits
import ./helpers { day, file_first_draft, june_slip, records_with }
import ./slip_numbers { SlipNumber }

const today = day("2026-03-01")

// This is June's dividend under another number, with both dates moved.
fn reissue(id: Int, days_later: Int) -> Slip {
  slip = june_slip()
  Slip {
    ..slip,
    id,
    number: SlipNumber("R-{id}"),
    qualifying_day: slip.qualifying_day.plus_days(days_later) else panic("that's a date"),
    paid_on: slip.paid_on.plus_days(days_later) else panic("that's a date"),
  }
}

fn warned(records: Records) -> List<(Int, Int)> {
  draft_claims(records, today)
    .flat_map(draft => warnings_for(draft, records))
    .map(warning => (warning.slip.id, warning.other.id))
}

test "a dividend that's entered again within a week is never claimed twice without a warning" {
  days_later = each(-9..=9)
  records = records_with([reissue(1, 0), reissue(2, days_later)])

  // On the same day it's a duplicate, and is only claimed once.
  expected: List<(Int, Int)> = if 1 <= days_later.abs() <= 7 { [(1, 2), (2, 1)] } else { [] }
  expect warned(records) == expected
}

test "a slip with another gross, or one that isn't being claimed, is no cause for a warning" {
  other = each(
    Slip { ..reissue(2, 1), gross: 1000.01 },
    Slip { ..reissue(2, 1), company: 2 },
    Slip { ..reissue(2, 1), number: SlipNumber("R-1") },
    Slip { ..reissue(2, 1), qualifying_day: day("2019-06-03") },
  )
  expect warned(records_with([reissue(1, 0), other])) == []
}

test "a warning names the first slip entered, whether that's drafted or filed" {
  var records = records_with([reissue(1, 30), reissue(2, 1)])
  records.slips[0].withheld = 150
  file_first_draft(edit records, today)
  edits.save_slip(edit records, reissue(1, 7))
  edits.save_slip(edit records, reissue(3, 0))
  expect warned(records) == [(1, 2), (3, 1)]
}
