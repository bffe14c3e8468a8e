// Adds a statement's new entries to the records, and takes them back.
import ./changes { Refusal, keeps_what_is_filed }
import ./history { Event }
import ./records { Company, Records }
import ./slips { Slip }

pub data Additions { companies: List<Company>, events: List<Event>, slips: List<Slip> }

pub fn with_additions(take records: Records, added: Additions) -> Records {
  records.companies.extend(added.companies)
  records.events.extend(added.events)
  records.slips.extend(added.slips)
  records
}

// `seen` is the records that the customer's preview was worked out from. Against any others, the
// same statement might add other entries.
pub fn import_entries(edit records: Records, seen: Records, added: Additions) {
  claim succeeds == (old records == seen)
  claim if fails { identical(records, old records) }
  claim keeps_what_is_filed(old records, records)
  claim if succeeds {
    records.companies == old records.companies + added.companies
      and records.events == old records.events + added.events
      and records.slips == old records.slips + added.slips
  }

  claim identical(records, Records {
    ..old records,
    companies: records.companies,
    events: records.events,
    slips: records.slips,
  })

  if records != seen { fail Refusal.records_changed }
  records = with_additions(records, added)
}

// A later change may rest on what was imported, as a filing of its slips does.
pub fn undo_import(edit records: Records, before: Records, added: Additions) {
  claim succeeds == (old records == with_additions(before, added))
  claim identical(records, if fails { old records } else { before })
  claim records.register == old records.register

  if records != with_additions(before, added) { fail Refusal.import_built_on }
  records = before
}
