import ./claims { draft_claims }
import ./example { example_records }
import ./helpers { day, june_slip, records_with }
import ./slips { Slip }

fn example_with_filing() -> Records {
  today = day("2027-03-01")
  var records = example_records(today)
  draft = draft_claims(records, today)[0]
  _ = changes.file_claim(edit records, draft, today)
  records
}

test "records read back as they were written" {
  expect read_records(json.encode(example_with_filing())) == example_with_filing()
}

test "slips that the forms would refuse aren't read" {
  slips: List<Slip> = each(
    [Slip { ..june_slip(), company: 99 }],
    [Slip { ..june_slip(), withheld: 2000 }],
    [june_slip(), june_slip()],
  )
  expect read_records(json.encode(records_with(slips))) is none
}

test "a filing that was edited to claim too much, or to claim twice, isn't read" {
  records = example_with_filing()
  (text, filing) = (json.encode(records), json.encode(records.register.filings[0]))
  expect read_records(text.replace(`"refund":336.00`, `"refund":588.01`)) is none
  expect read_records(text.replace(filing, "{filing},{filing}")) is none
}
