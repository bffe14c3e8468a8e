import ./helpers { day, june_slip, later_slip, records_with }
import ./slips { Slip }

const today = day("2026-03-01")

fn with_june_filed() -> Records {
  var records = records_with([june_slip()])
  draft = draft_claims(records, today)[0]
  _ = file_claim(edit records, draft, today)
  records
}

fn drafted_numbers(records: Records) -> List<Text> {
  draft_claims(records, today).flat_map(draft => draft.lines.map(line => line.slip.number))
}

test "a filed payment stays out of later claims, even under a new slip" {
  var records = with_june_filed()
  records.slips = [Slip { ..june_slip(), id: 20, number: "Reissued" }, later_slip()]
  expect drafted_numbers(records) == ["A-2"]
}

test "a claim can't be filed twice" {
  var records = with_june_filed()
  sent = copy records.register.filings[0].sent
  expect file_claim(edit records, sent, today) fails Refusal.claim_changed
}

test "a claim can't be filed late, or without an account" {
  var records = records_with([june_slip()])
  draft = draft_claims(records, today)[0]
  expect file_claim(edit records, draft, day("2029-01-01")) fails Refusal.claim_changed
  records.claimant.account = " "
  expect file_claim(edit records, draft, today) fails Refusal.claimant_missing
}

test "a withdrawn claim can be filed again, under a new reference" {
  var records = with_june_filed()
  records.register.withdraw(1)
  draft = draft_claims(records, today)[0]
  _ = file_claim(edit records, draft, today)
  expect records.register.filings.map(filing => filing.reference()) == ["ALD-2026-002"]
}
