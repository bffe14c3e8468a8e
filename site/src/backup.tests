import ./accounts { account_named }
import ./breakdown { amount_of, breakdown }
import ./claims { draft_claims }
import ./example { example_records }
import ./helpers { day, file_first_draft, june_slip, records_with }
import ./history { Event }
import ./records { Company }
import ./residence { Residence }
import ./review { review, still_agrees }
import ./schedule { schedule_of }
import ./slips { Slip }

fn example_with_filing() -> Records {
  today = day("2027-03-01")
  var records = example_records(today)
  file_first_draft(edit records, today)
  records
}

test "records read back as they were written" {
  expect read_records(json.encode(example_with_filing())) == example_with_filing()
}

test "any account reads back as it was typed" (name: Text) {
  records = records_with([Slip { ..june_slip(), account: account_named(name) }])
  expect read_records(json.encode(records)) == records
}

test "a backup that was edited to give a slip a blank account isn't read" {
  text = json.encode(records_with([Slip { ..june_slip(), account: account_named("North 1") }]))
  expect read_records(text.replace("North 1", each("", " "))) is none
}

test "slips that the forms would refuse aren't read" {
  slips: List<Slip> = each(
    [Slip { ..june_slip(), company: 99 }],
    [Slip { ..june_slip(), withheld: 2000 }],
    [june_slip(), june_slip()],
  )
  expect read_records(json.encode(records_with(slips))) is none
}

test "a filing that was edited to claim too much, or to claim twice, isn't read" {
  records = example_with_filing()
  (text, filing) = (json.encode(records), json.encode(records.register.filings[0]))
  expect read_records(text.replace(`"refund":336.00`, `"refund":588.01`)) is none
  expect read_records(text.replace(filing, "{filing},{filing}")) is none
}

type Entry = residence(Residence) | company(Company) | event(Event) | slip(Slip) | remove_company

fn enter(edit records: Records, entry: Entry) {
  match entry {
    :residence(home) => edits.save_residence(edit records, home)
    :company(company) => edits.save_company(edit records, company)
    :event(event) => edits.save_event(edit records, Event { ..event, company: 2 })
    :slip(slip) => edits.save_slip(edit records, Slip { ..slip, company: 2 })
    :remove_company => edits.remove_company(edit records, 3)
  }
}

test "whatever the forms accept can be reviewed and read back" (entries: [Entry; 6]) {
  var records = example_with_filing()
  for entry in entries {
    before = copy records
    enter(edit records, entry) catch _ { expect records == before }
  }

  expect not draft_claims(records, day("2027-03-01")).any(draft => draft.refund() <= 0)
  expect read_records(json.encode(records)) == records
}

test "a backup that has lost or changed what a filing locks isn't read" {
  var records = example_with_filing()
  match each("slip", "dates", "company", "country") {
    "slip" => records.slips.retain(slip => slip.id != 103)
    "dates" => records.slips[0] = Slip { ..june_slip(), id: records.slips[0].id }
    "company" => {
      // Under a new id, the company's payments would look as if they had never been claimed.
      records.companies[0].id = 9
      for edit event in records.events {
        if event.company == 1 { event.company = 9 }
      }

      for edit slip in records.slips {
        if slip.company == 1 { slip.company = 9 }
      }
    }
    else => records.companies[0].country = :dunmoor
  }

  expect read_records(json.encode(records)) is none
}

test "a backup that would give two filings one number isn't read" {
  text = json.encode(example_with_filing())
  expect read_records(text.replace(`"last_number":1`, `"last_number":0`)) is none
}

test "two companies can't share an id or a name, but saved ones may look alike" {
  (id, name, is_read) = each((1, "Elder", false), (9, "ALDER", false), (9, "Al\u{ad}der", true))
  var records = records_with([june_slip()])
  records.companies.push(Company { id, name, country: :aldmark })
  expect (read_records(json.encode(records)) == records) == is_read
}

// An earlier version of the page saved this, so don't bring it up to date. It has every kind of
// entry, a filing, and two companies whose names only differ by a space.
const sample: [u8] = embed "samples/backup.json"

test "a backup from an earlier version gives the same claims" {
  records = read_records(sample.utf8_lossy()) else panic("it wasn't read")
  (filing, today) = (records.register.filings[0], day("2027-04-01"))
  expect filing.reference() == "ALD-2027-001" and filing.sent.refund() == 160
  expect still_agrees(filing, review(records, today))
  expect draft_claims(records, today).map(draft => (draft.lines[0].slip.id, draft.refund()))
    == [(11, 160)]
}

// The page saved this just before slips had accounts, so don't bring it up to date either.
const before_accounts: [u8] = embed "samples/before_accounts.json"

test "a backup from before there were accounts has its filing, and slips with no account" {
  records = read_records(before_accounts.utf8_lossy()) else panic("it wasn't read")
  expect records == example_with_filing() and records.slips.all(slip => slip.account is none)
}

test "a backup with one wrong digit is refused, or can be shown" {
  digit_places = List.filled_by(sample.size, at => at).filter(at => sample[at].is_digit())
  var damaged = concat([sample])
  damaged[each(digit_places)] = each('0', '9', '-')
  records = read_records(damaged.utf8_lossy()) else return

  today = day("2027-04-01")
  claims = draft_claims(records, today) + records.register.filings.map(filing => filing.sent)
  expect claims.all(sent => schedule_of(sent, records).size == sent.lines.size)
  portions = breakdown(review(records, today), records.register, :aldmark)
  expect amount_of(portions, :filed) == records.register.filings[0].sent.refund()
}
