// Files a draft, and withdraws a filing.
import time
import ./changes { Refusal }
import ./claims { Claim, draft_claims }
import ./records { Records }
import ./register { Filing }

// Takes the claim as the customer saw it, since another tab or midnight may have changed it since.
pub fn file_claim(edit records: Records, seen: Claim, today: time.Date) -> Int {
  claim if fails { identical(records, old records) }
  claim succeeds == (records.claimant.is_complete() and draft_claims(old records, today).has(seen))
  claim if succeeds {
    records.register.filings
      == old records.register.filings
        + [Filing { number: result, filed_on: today, claimant: records.claimant, sent: seen }]
  }

  claim identical(records, Records { ..old records, register: records.register })

  if not records.claimant.is_complete() { fail Refusal.claimant_missing }
  if not draft_claims(records, today).has(seen) { fail Refusal.claim_changed }
  records.register.add(seen, records.claimant, today)
}

// Takes the filing as the customer saw it, since other records may have given its number to
// another.
pub fn withdraw_claim(edit records: Records, seen: Filing) {
  claim succeeds == (old records).register.filings.has(seen)
  claim if fails { identical(records, old records) }
  claim every filing in old records.register.filings {
    records.register.filings.has(filing) == (filing != seen)
  }

  claim every filing in records.register.filings { (old records).register.filings.has(filing) }
  claim identical(records, Records { ..old records, register: records.register })

  if not records.register.filings.has(seen) { fail Refusal.filing_gone }
  records.register.withdraw(seen.number)
}
