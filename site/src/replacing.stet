// Replaces all of the records, without forgetting a filing that the customer hasn't given up.
import ./records { Records }
import ./register { Filing }

// A filing's copy takes its companies' names from the records, so those are part of what was sent.
spec fn survives(filing: Filing, before: Records, after: Records) -> Bool {
  after.register.filings.has(filing) and every line in filing.sent.lines {
    after.company(line.slip.company) == before.company(line.slip.company)
  }
}

pub fn filings_lost(records: Records, replacement: Records) -> List<Filing> {
  claim result
    == records.register.filings.filter(filing => not survives(filing, records, replacement))

  records.register.filings.filter(filing => {
    not replacement.register.filings.has(filing)
      or filing.sent.lines.any(
        line => replacement.company(line.slip.company) != records.company(line.slip.company)
      )
  })
}

pub data WouldForget { filings: List<Filing> }

// `given_up` has the filings that the customer has agreed to forget.
pub fn replace_records(edit records: Records, replacement: Records, given_up: [Filing]) {
  claim every filing in old records.register.filings {
    given_up.has(filing) or survives(filing, old records, records)
  }

  claim identical(records, if fails { old records } else { replacement })
  claim succeeds == every filing in old records.register.filings {
    given_up.has(filing) or survives(filing, old records, replacement)
  }

  filings = filings_lost(records, replacement).filter(filing => not given_up.has(filing))
  if not filings.is_empty() { fail WouldForget { filings } }
  records = replacement
}
