// What every change to the records shares. One that's refused leaves them as they were. The changes
// themselves are in edits.stet, importing.stet, filing.stet and replacing.stet.
import ./records { Records }

// `field` names the part of a form that's at fault, if there is one.
pub table Refusal   | field: Str   | message: Str {
  moved_that_day    | "since"      | "Another residence begins on that day."
  name_taken        | "name"       | "You already have a company of that name."
  company_gone      | ""           | "That company has been removed."
  company_filed     | ""           | "This company is in a filed claim, so it can't be changed."
  settles_early     | "settles_on" | "A trade can't settle before it's made."
  even_split        | "new_shares" | "A split has to change the number of shares."
  split_that_day    | "date"       | "This company already has a split on that day."
  paid_early        | "paid_on"    | "A dividend can't be paid before its qualifying day."
  withheld_too_much | "withheld"   | "The tax can't be more than the gross dividend."
  slip_filed        | ""           | "This slip is in a filed claim, so it can't be changed."
  claimant_missing  | ""           | "Fill in your name, tax number and account first."
  claim_changed     | ""           | "This claim has changed, or has been filed already. Please check it again."
  filing_gone       | ""           | "That claim is no longer in your records."
  records_changed   | ""           | "Your records have changed since the preview, so nothing was imported."
  import_built_on   | ""           | "Your records have changed since the import, so it wasn't undone."
}

// The filings are as they were, and so are the slips and companies that they name.
pub spec fn keeps_what_is_filed(before: Records, after: Records) -> Bool {
  identical(after.register, before.register) and every filing in before.register.filings {
    every line in filing.sent.lines {
      (every slip in before.slips { slip != line.slip or after.slips.has(slip) })
        and every company in before.companies {
          company.id != line.slip.company or after.companies.has(company)
        }
    }
  }
}

// The page makes every edit and removal through this, so the claim is proved of each handler's
// `make_change`, including one that's added later.
pub fn change_entries(edit records: Records, make_change: pure fn(edit Records) fails Refusal) {
  claim keeps_what_is_filed(old records, records)

  make_change(edit records)
}
