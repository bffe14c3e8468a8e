import ./edits { remove_company, remove_slip, save_company, save_slip }
import ./helpers { day, file_first_draft, june_slip, later_slip, records_with }
import ./records { Company }
import ./slip_numbers { SlipNumber }
import ./slips { Slip }

const today = day("2026-03-01")

fn with_june_filed() -> Records {
  var records = records_with([june_slip()])
  file_first_draft(edit records, today)
  records
}

fn drafted_numbers(records: Records) -> List<Text> {
  draft_claims(records, today).flat_map(draft => draft.lines.map(line => line.slip.number.spelling))
}

test "a filed payment stays out of later claims, even under a new slip" {
  var records = with_june_filed()
  records.slips = [Slip { ..june_slip(), id: 20, number: SlipNumber("Reissued") }, later_slip()]
  expect drafted_numbers(records) == ["A-2"]
}

test "a claim can't be filed twice" {
  var records = with_june_filed()
  sent = copy records.register.filings[0].sent
  expect file_claim(edit records, sent, today) fails Refusal.claim_changed
}

test "a claim can't be filed late, or without an account" {
  var records = records_with([june_slip()])
  draft = draft_claims(records, today)[0]
  expect file_claim(edit records, draft, day("2029-01-01")) fails Refusal.claim_changed
  records.claimant.account = " "
  expect file_claim(edit records, draft, today) fails Refusal.claimant_missing
}

test "a withdrawn claim can be filed again, under a new reference" {
  var records = with_june_filed()
  records.register.withdraw(1)
  file_first_draft(edit records, today)
  expect records.register.filings.map(filing => filing.reference()) == ["ALD-2026-002"]
}

test "a filed slip and its company are locked" {
  var records = with_june_filed()
  renamed = Company { id: 1, name: "Elder", country: :aldmark }
  expect save_slip(edit records, june_slip()) fails Refusal.slip_filed
  expect remove_slip(edit records, 10) fails Refusal.slip_filed
  expect save_company(edit records, renamed) fails Refusal.company_filed
  expect remove_company(edit records, 1) fails Refusal.company_filed
  expect records == with_june_filed()
}
