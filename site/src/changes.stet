// The changes that can be made to the records. A change that's refused leaves them as they were.
import time
import ./claims { Claim, draft_claims }
import ./records { Records }

// `field` names the part of a form that's at fault, if there is one.
pub table Refusal  | field: Str | message: Str {
  claimant_missing | ""         | "Fill in your name, tax number and account first."
  claim_changed    | ""         | "This claim has changed, or has been filed already. Please check it again."
}

// Takes the claim as the customer saw it, since another tab or midnight may have changed it since.
pub fn file_claim(edit records: Records, seen: Claim, today: time.Date) -> Int {
  claim if fails { identical(records, old records) }
  claim if succeeds { draft_claims(old records, today).has(seen) }

  if not records.claimant.is_complete() { fail Refusal.claimant_missing }
  if not draft_claims(records, today).has(seen) { fail Refusal.claim_changed }
  records.register.add(seen, records.claimant, today)
}
