// Reads records from the browser's storage or from a file, either of which may have been edited.
import json
import unicode
import ./edits
import ./records { Company, Records }

pub fn read_records(text: Str) -> Records? {
  claim if result is some(records) { records.is_reviewable() }

  found = try json.try_decode<Records>(text)
  if not are_distinct(found.companies) { return none }
  entered = enter_again(found) catch _ { return none }
  if entered == found and has_what_is_filed(found) { found } else { none }
}

// This asks less than the form does, since saved records may have two names that only look alike.
fn are_distinct(companies: [Company]) -> Bool {
  Set.of(companies.map(company => company.id)).size == companies.size
    and Set.of(companies.map(company => unicode.name_key(company.name))).size == companies.size
}

// The forms lock these. If one had changed, its payment might not be known as filed.
fn has_what_is_filed(records: Records) -> Bool {
  records.register.filings.all(filing => filing.sent.lines.all(line => {
    records.slips.has(line.slip)
      and records.company(line.slip.company)?.country == filing.sent.country
  }))
}

// Entering the rest again holds it to the same rules as the forms, and drops any repeated id.
fn enter_again(found: Records) -> Records {
  var records = Records {
    claimant: found.claimant,
    companies: found.companies,
    is_example: found.is_example,
  }

  for home in found.residences { edits.save_residence(edit records, home) }
  for event in found.events { edits.save_event(edit records, event) }
  for slip in found.slips { edits.save_slip_as_spelled(edit records, slip) }
  Records { ..records, register: found.register }
}
