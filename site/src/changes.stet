// The changes that can be made to the records. A change that's refused leaves them as they were.
import time
import unicode
import ./claims { Claim, draft_claims }
import ./dates { Day }
import ./history { Event, Trade }
import ./names
import ./records { Company, Records }
import ./register { Filing }
import ./residence { Residence }
import ./slip_numbers { SlipNumber }
import ./slips { Slip }
import ./treaties { Country, usual_settlement }

// `field` names the part of a form that's at fault, if there is one.
pub table Refusal   | field: Str   | message: Str {
  moved_that_day    | "since"      | "Another residence begins on that day."
  name_taken        | "name"       | "You already have a company of that name."
  company_gone      | ""           | "That company has been removed."
  company_filed     | ""           | "This company is in a filed claim, so it can't be changed."
  settles_early     | "settles_on" | "A trade can't settle before it's made."
  even_split        | "new_shares" | "A split has to change the number of shares."
  split_that_day    | "date"       | "This company already has a split on that day."
  paid_early        | "paid_on"    | "A dividend can't be paid before its qualifying day."
  withheld_too_much | "withheld"   | "The tax can't be more than the gross dividend."
  slip_filed        | ""           | "This slip is in a filed claim, so it can't be changed."
  claimant_missing  | ""           | "Fill in your name, tax number and account first."
  claim_changed     | ""           | "This claim has changed, or has been filed already. Please check it again."
  filing_gone       | ""           | "That claim is no longer in your records."
  records_changed   | ""           | "Your records have changed since the preview, so nothing was imported."
  import_built_on   | ""           | "Your records have changed since the import, so it wasn't undone."
}

// The filings are as they were, and so are the slips and companies that they name.
spec fn keeps_what_is_filed(before: Records, after: Records) -> Bool {
  identical(after.register, before.register) and every filing in before.register.filings {
    every line in filing.sent.lines {
      (every slip in before.slips { slip != line.slip or after.slips.has(slip) })
        and every company in before.companies {
          company.id != line.slip.company or after.companies.has(company)
        }
    }
  }
}

// The page makes every edit and removal through this, so the claim is proved of each handler's
// `make_change`, including one that's added later.
pub fn change_entries(edit records: Records, make_change: pure fn(edit Records) fails Refusal) {
  claim keeps_what_is_filed(old records, records)

  make_change(edit records)
}

// Each `save_` function replaces the entry that has the same id, or else adds one.
fn put<T: Copy>(edit entries: List<T>, take entry: T, is_old_version: fn(T) -> Bool) {
  if entries.find_where(is_old_version) is some(at) {
    entries[at] = entry
  } else {
    entries.push(entry)
  }
}

pub fn save_residence(edit records: Records, home: Residence) {
  claim if fails { identical(records, old records) }
  claim keeps_what_is_filed(old records, records)
  claim if (old records).is_reviewable() { records.is_reviewable() }
  claim if succeeds { records.residences.has(home) }
  claim identical(records, Records { ..old records, residences: records.residences })
  claim every other in old records.residences {
    other.id == home.id or records.residences.has(other)
  }

  claim if succeeds {
    every other in records.residences { other.id == home.id or other.since != home.since }
  }

  if records.residences.any(other => other.id != home.id and other.since == home.since) {
    fail Refusal.moved_that_day
  }

  put(edit records.residences, home, other => other.id == home.id)
  records.residences.sort_by(other => other.since)
}

pub fn remove_residence(edit records: Records, id: Int) {
  claim records.residences == old records.residences.filter(home => home.id != id)
  claim identical(records, Records { ..old records, residences: records.residences })

  records.residences.retain(home => home.id != id)
}

// A payment is known by its company. So two companies can't share a name, and one that's in a filed
// claim can't give its name up.
pub fn save_company(edit records: Records, company: Company) {
  claim if fails { identical(records, old records) }
  claim keeps_what_is_filed(old records, records)
  claim if (old records).is_reviewable() { records.is_reviewable() }
  claim if succeeds { records.companies.has(company) }
  claim if succeeds {
    every other in records.companies {
      other.id == company.id or names.key_of(other.name) != names.key_of(company.name)
    }
  }

  if records.register.has_company(company.id) { fail Refusal.company_filed }
  name = names.key_of(company.name)
  if records.companies.any(other => other.id != company.id and names.key_of(other.name) == name) {
    fail Refusal.name_taken
  }

  if records.company(company.id)?.country is some(former) {
    for edit event in records.events {
      if event.company == company.id { move_settlement(edit event, former, company.country) }
    }
  }

  put(edit records.companies, company, other => other.id == company.id)
}

// A trade that settled on the usual day follows its company to another market. Any other day was
// typed in, and stays.
fn move_settlement(edit event: Event, from: Country, to: Country) {
  if event.settles_on() != usual_settlement(from, event.date) { return }
  settles_on = Day.of(usual_settlement(to, event.date)) else return
  event.change = match event.change {
    :purchase(trade) => :purchase(Trade { ..trade, settles_on })
    :sale(trade) => :sale(Trade { ..trade, settles_on })
    :split(_) => return
  }
}

pub fn remove_company(edit records: Records, id: Int) {
  claim if fails { identical(records, old records) }
  claim keeps_what_is_filed(old records, records)
  claim if (old records).is_reviewable() { records.is_reviewable() }
  claim fails == (old records).register.has_company(id)
  claim if succeeds {
    records.company(id) is none
      and records.slips == old records.slips.filter(slip => slip.company != id)
      and records.events == old records.events.filter(event => event.company != id)
      and records.companies == old records.companies.filter(company => company.id != id)
  }

  claim identical(records, Records {
    ..old records,
    companies: records.companies,
    events: records.events,
    slips: records.slips,
  })

  if records.register.has_company(id) { fail Refusal.company_filed }
  records.slips.retain(slip => slip.company != id)
  records.events.retain(event => event.company != id)
  records.companies.retain(company => company.id != id)
}

// A sale of shares that aren't there is let through, since its purchase may be entered next.
pub fn save_event(edit records: Records, event: Event) {
  claim if fails { identical(records, old records) }
  claim keeps_what_is_filed(old records, records)
  claim if (old records).is_reviewable() { records.is_reviewable() }
  claim if succeeds { records.events.has(event) }
  claim identical(records, Records { ..old records, events: records.events })
  claim every other in old records.events { other.id == event.id or records.events.has(other) }

  if records.company(event.company) is none { fail Refusal.company_gone }
  check_event(event)
  if event.change is :split(_) and records.events.any(other => repeats_split(other, event)) {
    fail Refusal.split_that_day
  }

  put(edit records.events, event, other => other.id == event.id)
}

// The two `check_` functions refuse values that contradict each other, in a form or a statement.
pub fn check_event(event: Event) {
  if event.settles_on() < event.date { fail Refusal.settles_early }
  if event.change is :split(ratio) and ratio.new_shares == ratio.old_shares {
    fail Refusal.even_split
  }
}

fn repeats_split(other: Event, split: Event) -> Bool {
  other.change is :split(_)
    and other.id != split.id
    and other.company == split.company
    and other.date == split.date
}

pub fn remove_event(edit records: Records, id: Int) {
  claim records.events == old records.events.filter(event => event.id != id)
  claim identical(records, Records { ..old records, events: records.events })

  records.events.retain(event => event.id != id)
}

pub fn save_slip(edit records: Records, slip: Slip) {
  claim if fails { identical(records, old records) }
  claim keeps_what_is_filed(old records, records)
  claim if (old records).is_reviewable() { records.is_reviewable() }
  claim succeeds
    == (not records.register.has_slip(slip.id)
      and records.company(slip.company) is not none
      and slip.qualifying_day <= slip.paid_on
      and slip.withheld <= slip.gross)
  claim if succeeds {
    any saved in records.slips { saved == Slip { ..slip, number: saved.number } }
  }

  claim identical(records, Records { ..old records, slips: records.slips })
  claim every other in old records.slips { other.id == slip.id or records.slips.has(other) }

  if records.register.has_slip(slip.id) { fail Refusal.slip_filed }
  if records.company(slip.company) is none { fail Refusal.company_gone }
  check_slip(slip)
  number = tidy_number(slip.number.spelling)
  put(edit records.slips, Slip { ..slip, number }, other => other.id == slip.id)
}

pub fn check_slip(slip: Slip) {
  if slip.paid_on < slip.qualifying_day { fail Refusal.paid_early }
  if slip.withheld > slip.gross { fail Refusal.withheld_too_much }
}

pub fn tidy_number(number: Str) -> SlipNumber { SlipNumber(unicode.upper(unicode.trim(number))) }

// A number that's the same as another of the company's takes its spelling, so the repeat is plain.
// This isn't part of `save_slip`, which has to leave saved records as they are when they're read.
pub fn save_typed_slip(edit records: Records, slip: Slip) {
  claim if fails { identical(records, old records) }
  claim keeps_what_is_filed(old records, records)
  claim identical(records, Records { ..old records, slips: records.slips })
  claim every other in old records.slips { other.id == slip.id or records.slips.has(other) }
  claim if succeeds {
    any saved in records.slips { saved == Slip { ..slip, number: saved.number } }
  }

  twin = records.slips.first_where(
    other => other.id != slip.id
      and other.company == slip.company
      and other.number.key == slip.number.key
  )
  save_slip(edit records, Slip { ..slip, number: twin?.number else slip.number })
}

pub fn remove_slip(edit records: Records, id: Int) {
  claim if fails { identical(records, old records) }
  claim keeps_what_is_filed(old records, records)
  claim if (old records).is_reviewable() { records.is_reviewable() }
  claim fails == (old records).register.has_slip(id)
  claim if succeeds {
    records.slips == old records.slips.filter(slip => slip.id != id)
  }

  claim identical(records, Records { ..old records, slips: records.slips })

  if records.register.has_slip(id) { fail Refusal.slip_filed }
  records.slips.retain(slip => slip.id != id)
}

pub data Additions { companies: List<Company>, events: List<Event>, slips: List<Slip> }

pub fn with_additions(take records: Records, added: Additions) -> Records {
  records.companies.extend(added.companies)
  records.events.extend(added.events)
  records.slips.extend(added.slips)
  records
}

// `seen` is the records that the customer's preview was worked out from. Against any others, the
// same statement might add other entries.
pub fn import_entries(edit records: Records, seen: Records, added: Additions) {
  claim succeeds == (old records == seen)
  claim if fails { identical(records, old records) }
  claim keeps_what_is_filed(old records, records)
  claim if succeeds {
    records.companies == old records.companies + added.companies
      and records.events == old records.events + added.events
      and records.slips == old records.slips + added.slips
  }

  claim identical(records, Records {
    ..old records,
    companies: records.companies,
    events: records.events,
    slips: records.slips,
  })

  if records != seen { fail Refusal.records_changed }
  records = with_additions(records, added)
}

// A later change may rest on what was imported, as a filing of its slips does.
pub fn undo_import(edit records: Records, before: Records, added: Additions) {
  claim succeeds == (old records == with_additions(before, added))
  claim identical(records, if fails { old records } else { before })
  claim records.register == old records.register

  if records != with_additions(before, added) { fail Refusal.import_built_on }
  records = before
}

// Takes the claim as the customer saw it, since another tab or midnight may have changed it since.
pub fn file_claim(edit records: Records, seen: Claim, today: time.Date) -> Int {
  claim if fails { identical(records, old records) }
  claim succeeds == (records.claimant.is_complete() and draft_claims(old records, today).has(seen))
  claim if succeeds {
    records.register.filings
      == old records.register.filings
        + [Filing { number: result, filed_on: today, claimant: records.claimant, sent: seen }]
  }

  claim identical(records, Records { ..old records, register: records.register })

  if not records.claimant.is_complete() { fail Refusal.claimant_missing }
  if not draft_claims(records, today).has(seen) { fail Refusal.claim_changed }
  records.register.add(seen, records.claimant, today)
}

// Takes the filing as the customer saw it, since other records may have given its number to
// another.
pub fn withdraw_claim(edit records: Records, seen: Filing) {
  claim succeeds == (old records).register.filings.has(seen)
  claim if fails { identical(records, old records) }
  claim every filing in old records.register.filings {
    records.register.filings.has(filing) == (filing != seen)
  }

  claim every filing in records.register.filings { (old records).register.filings.has(filing) }
  claim identical(records, Records { ..old records, register: records.register })

  if not records.register.filings.has(seen) { fail Refusal.filing_gone }
  records.register.withdraw(seen.number)
}

// A filing's copy takes its companies' names from the records, so those are part of what was sent.
spec fn survives(filing: Filing, before: Records, after: Records) -> Bool {
  after.register.filings.has(filing) and every line in filing.sent.lines {
    after.company(line.slip.company) == before.company(line.slip.company)
  }
}

pub fn filings_lost(records: Records, replacement: Records) -> List<Filing> {
  claim result
    == records.register.filings.filter(filing => not survives(filing, records, replacement))

  records.register.filings.filter(filing => {
    not replacement.register.filings.has(filing)
      or filing.sent.lines.any(
        line => replacement.company(line.slip.company) != records.company(line.slip.company)
      )
  })
}

pub data WouldForget { filings: List<Filing> }

// `given_up` has the filings that the customer has agreed to forget.
pub fn replace_records(edit records: Records, replacement: Records, given_up: [Filing]) {
  claim every filing in old records.register.filings {
    given_up.has(filing) or survives(filing, old records, records)
  }

  claim identical(records, if fails { old records } else { replacement })
  claim succeeds == every filing in old records.register.filings {
    given_up.has(filing) or survives(filing, old records, replacement)
  }

  filings = filings_lost(records, replacement).filter(filing => not given_up.has(filing))
  if not filings.is_empty() { fail WouldForget { filings } }
  records = replacement
}
